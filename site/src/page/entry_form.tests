import test_tabs { css, open_tab }
import ./steps { cash_due, fill, rows, start_invoice, verdict }

with test_tabs

test "a new invoice takes its tax from the rate, lowers the cash due, and outlasts a reload" {
  tab = open_tab("/")
  start_invoice(tab, "KC/2026/140", "10,000")
  expect tab.is_visible("Karnataka, so it's local")
  expect tab.attribute("State tax (SGST)", "placeholder") == "900.00"
  expect verdict(tab) == ["Claimed Cash to pay would be ₹22,679.60"]
  tab.click("Save")
  expect rows(tab, "Purchase invoices")[9]
    == "Kaveri Cables Local KC/2026/140 20 Dec 2026 10,000.00 18% – 900.00 900.00 Claimed"
  tab.reload()
  expect cash_due(tab) == "₹22,679.60"
}

test "an invoice that's typed again with other spacing is caught, and isn't claimed" {
  tab = open_tab("/")
  start_invoice(tab, "kc/2026/1 18", "2,40,000")
  expect verdict(tab) == [
    "Entered twice Cash to pay would be ₹23,579.60",
    "It repeats invoice KC/2026/118 from Kaveri Cables. Is it the same one, handed in twice?",
  ]
  tab.click("Save")
  expect cash_due(tab) == "₹23,579.60"
}

test "correcting an invoice's heading releases its credit" {
  tab = open_tab("/")
  tab.click("Purchases")
  tab.click("Change invoice CS-2210 from Chola Switchgear")
  expect verdict(tab)[0] == "Held back Cash to pay would be ₹23,579.60"
  tab.click("Take the tax from the rate")
  expect verdict(tab) == ["Claimed Cash to pay would be ₹14,219.60"]
  tab.click("Save")
  expect cash_due(tab) == "₹14,219.60" and rows(tab, "Purchase invoices").size == 9
}

test "deleting the copy that was claimed lets the other be claimed" {
  tab = open_tab("/")
  tab.click("Purchases")
  tab.click("Change invoice KC/2026/118 from Kaveri Cables")
  tab.click("Delete")
  expect tab.texts(css("td .badge"))[..3] == ["Claimed", "Claimed", "Claimed"]
  expect cash_due(tab) == "₹23,579.60" and rows(tab, "Purchase invoices").size == 8
}

test "a form that can't be read says why, and saves nothing" {
  tab = open_tab("/")
  tab.click("Sales")
  tab.click("Add a sales summary")
  fill(tab, [("Taxable value", "12,50"), ("Rate (%)", "18")])
  tab.click("Save")
  expect tab.texts(css("dialog [role=alert]"))
    == ["This can't be blank.", "Enter an amount such as 1,250.50, with no minus sign."]
  tab.click("Cancel")
  expect rows(tab, "Sales summaries").size == 5
}

test "several sales are entered in a row, and a second press adds nothing" {
  tab = open_tab("/")
  tab.click("Sales")
  tab.click("Add a sales summary")
  fill(tab, [
    ("Description", "Fair"), ("Sold to", "Goa"), ("Taxable value", "1000"), ("Rate (%)", "5"),
  ])
  tab.click("Save and add another")
  expect tab.value("Description") == "" and tab.is_focused("Description")
  tab.click("Save and add another")
  tab.click("Cancel")
  expect rows(tab, "Sales summaries")[5..] == ["Fair Interstate, Goa 1,000.00 5% 50.00 – – Counted"]
  expect cash_due(tab) == "₹23,629.60"
}

test "a credit note to a customer lowers the tax" {
  tab = open_tab("/")
  tab.click("Credit notes")
  tab.click("Add a customer's note")
  fill(tab, [
    ("Customer", "Asha"), ("Note number", "CN/015"), ("Date", "2026-12-30"),
    ("Taxable value", "500"), ("Rate (%)", "18"),
  ])
  tab.click("Save")
  expect cash_due(tab) == "₹23,534.60"
}

test "Escape asks before it throws away a half-filled form" {
  tab = open_tab("/")
  start_invoice(tab, "7", "100")
  tab.press("escape")
  tab.click("Keep editing")
  expect tab.value("Invoice number") == "7"
  tab.press("escape")
  tab.click("Discard")
  tab.click("Add a purchase invoice")
  expect tab.value("Invoice number") == ""
  tab.press("escape")
  expect tab.count(css("dialog")) == 0
}

test "a bill with several rates is entered once, with its totals" {
  tab = open_tab("/")
  start_invoice(tab, "KC/2026/118", "1,000")
  fill(tab, [("Rate (%)", "5")])
  expect verdict(tab)[1].contains("Is it one bill with several rates?")
  tab.click("Cancel")

  tab.click("Change invoice KC/2026/118 from Kaveri Cables")
  fill(tab, [("Taxable value", "2,41,000"), ("Rate (%)", "Mixed")])
  tab.click("Take the tax from the rate")
  tab.click("Save")
  expect tab.is_visible("With several rates, enter the tax as billed.")
  fill(tab, [("Central tax (CGST)", "21,625"), ("State tax (SGST)", "21,625")])
  tab.click("Save")

  // The sample's second copy now has less tax, so it's the one that's claimed until it's deleted.
  expect cash_due(tab) == "₹23,579.60"
  tab.click("Change invoice KC / 2026 / 118 from Kaveri Cables")
  tab.click("Delete")
  expect rows(tab, "Purchase invoices")[1]
    .ends_with("2,41,000.00 Mixed – 21,625.00 21,625.00 Claimed")
  expect cash_due(tab) == "₹23,554.60"
}

test "picking a known supplier fills in the GSTIN and the category" {
  tab = open_tab("/")
  tab.click("Purchases")
  tab.click("Add a purchase invoice")
  fill(tab, [("Supplier", "mys")])
  tab.click("Mysuru Properties 29AAAFM0004D1Z2")
  expect tab.value("Supplier's GSTIN") == "29AAAFM0004D1Z2" and tab.value("Category") == "services"
}

test "an invoice that isn't in GSTR-2B is held back" {
  tab = open_tab("/")
  start_invoice(tab, "KC/2026/140", "10,000")
  tab.click("It's listed in GSTR-2B")
  expect verdict(tab)[0] == "Held back Cash to pay would be ₹23,579.60"
}

test "the form says when an entry would take the place of a copy that's claimed" {
  tab = open_tab("/")
  start_invoice(tab, "KC/2026/ 118", "24,000")
  expect verdict(tab)[1..] == [
    "It takes the place of invoice KC/2026/118 from Kaveri Cables, whose question would be: It repeats invoice KC/2026/ 118 from Kaveri Cables, whose tax is ₹4,320.00, and is different from this one's. Which is right?",
  ]
}
