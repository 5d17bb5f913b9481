import test_tabs { BrowserTab, css, open_tab }
import ./steps { add_shop, cash_due, choose, fill, rows, start_invoice }

with test_tabs

fn title(tab: BrowserTab) -> Text { tab.texts(css(".return-title hgroup")).join("") }

test "a new shop begins empty, and is kept apart from the others" {
  tab = open_tab("/")
  add_shop(tab)
  expect title(tab) == "Patil Stores GST return for November 2026 · 27AAPFU0939F1ZV · Maharashtra"
  expect cash_due(tab) == "₹0.00"
  expect tab.is_visible(
    "There's no tax or credit yet. Begin by entering the month's sales and purchases."
  )
  tab.click("Questions")
  expect tab.is_visible("There's nothing to ask about this month.")
    and tab.is_disabled("Copy as a message")

  start_invoice(tab, "KC/2026/118", "100")
  fill(tab, [("Date", "2026-11-02")])
  expect tab.is_visible("Karnataka, so it's interstate")
  tab.click("Save")
  expect rows(tab, "Purchase invoices")
    == ["Kaveri Cables Interstate, Karnataka KC/2026/118 2 Nov 2026 100.00 18% 18.00 – – Claimed"]

  choose(tab, "Lakshmi Electricals (sample)")
  expect cash_due(tab) == "₹23,579.60"
}

test "a shop needs a name, a valid GSTIN, a year and readable credit" {
  tab = open_tab("/")
  tab.click("Add a shop")
  fill(tab, [("Shop's GSTIN", "27AAPFU0939F1ZW"), ("Year", "26"), ("Opening state credit", "-1")])
  tab.click("Save")
  expect tab.texts(css("dialog [role=alert]")) == [
    "Give the shop a name.",
    "That isn't a valid GSTIN. Check all 15 characters.",
    "Enter a month from July 2017 to 2099.",
    "Enter an amount such as 1,250.50, with no minus sign.",
  ]
}

test "opening credit can be corrected" {
  tab = open_tab("/")
  choose(tab, "Details and opening credit…")
  fill(tab, [("Opening state credit", "11,850.41")])
  tab.click("Save")
  expect rows(tab, "Credit ledger")[0] == "Opening credit 3,120.00 56,400.40 11,850.41 71,370.81"
  expect cash_due(tab) == "₹13,579.59"
}

test "the latest month can be removed, once that's confirmed" {
  tab = open_tab("/")
  tab.click("Start January 2027")
  choose(tab, "Remove this month…")
  tab.click("Cancel")
  expect tab.count(css(".month-picker option")) == 2
  choose(tab, "Remove this month…")
  tab.click("Remove")
  expect tab.texts(css(".month-picker option")) == ["December 2026"]
}

test "when the last shop is removed, the sample comes back" {
  tab = open_tab("/")
  add_shop(tab)
  choose(tab, "Lakshmi Electricals (sample)")
  for left in ["Patil Stores", "Lakshmi Electricals (sample)"] {
    choose(tab, "Remove this shop…")
    tab.click("Remove")
    expect tab.texts(css("h1")) == [left]
  }
}

test "a form closes if another tab removes its shop" {
  tab = open_tab("/")
  add_shop(tab)
  other = open_tab("/")
  start_invoice(tab, "1", "100")
  choose(other, "Remove this shop…")
  other.click("Remove")
  expect tab.count(css("dialog")) == 0 and rows(tab, "Purchase invoices").size == 9
}
