import test_tabs { BrowserTab, css, open_tab }
import ./steps { cash_due, fill, start_invoice }

with test_tabs

fn open_rules() -> BrowserTab {
  tab = open_tab("/")
  tab.click("Rules")
  tab
}

test "the steps are listed in order, with what each one pays" {
  expect open_rules().texts(css(".step")) == [
    "IGST pays IGST 34,762.50",
    "IGST pays CGST –",
    "IGST pays SGST 26,780.00",
    "CGST pays CGST 77,860.00",
    "CGST pays IGST –",
    "SGST pays SGST 27,500.40",
    "SGST pays IGST –",
  ]
}

test "a step that's forbidden pays nothing, and returns to its place when it's allowed again" {
  tab = open_rules()
  tab.click("Interstate credit pays state tax")
  expect cash_due(tab) == "₹50,359.60" and tab.count(css(".step")) == 6
  tab.click("Interstate credit pays state tax")
  expect cash_due(tab) == "₹23,579.60" and tab.is_disabled("Go back to the sample rules")
}

test "a step that the law forbids can be tried, with a warning" {
  warning = "GST law doesn't let central and state credit pay each other's tax."
  tab = open_rules()
  tab.click("Central credit pays state tax")
  expect cash_due(tab) == "₹19,389.20" and tab.is_visible(warning)
  tab.click("Go back to the sample rules")
  expect cash_due(tab) == "₹23,579.60" and not tab.is_visible(warning)
}

test "without sharing, the order of the steps decides the cash" {
  tab = open_rules()
  tab.click("Share credit to save cash")
  expect cash_due(tab) == "₹50,359.60"
  tab.focus(css(".steps li:nth-child(3) button"))
  for key in ["space", "up", "space"] { tab.press(key) }
  expect tab.texts(css(".step"))[1] == "IGST pays SGST 26,780.00"
  expect cash_due(tab) == "₹23,579.60"
}

test "the checks can be loosened" {
  tab = open_rules()
  tab.click("Food and catering")
  expect cash_due(tab) == "₹23,354.60"
  tab.click("Hold back invoices that aren't in GSTR-2B")
  expect cash_due(tab) == "₹20,294.60"
  tab.type("Rounding allowed on a bill (₹)", "540")
  tab.press("enter")
  expect cash_due(tab) == "₹14,804.60"
}

test "a rate that's taken off the list holds its invoices back, until it's typed in again" {
  tab = open_rules()
  tab.click("Remove: 5%")
  expect cash_due(tab) == "₹28,002.10"
  tab.type("Listed rates", "five")
  tab.press("enter")
  expect tab.is_visible("A rate is a percentage from 0 to 100.")
  tab.type("Listed rates", "5")
  tab.press("enter")
  expect cash_due(tab) == "₹23,579.60" and tab.is_disabled("Go back to the sample rules")
}

test "the worksheet says when its rules aren't the samples" {
  tab = open_tab("/")
  expect tab.has_text(css(".footnote"), "by the sample rules")
  for target in ["Rules", "Equipment", "Worksheet"] { tab.click(target) }
  expect tab.has_text(css(".footnote"), "by rules that differ from the samples")
}

test "a later closing month lets an old invoice be claimed" {
  tab = open_tab("/")
  start_invoice(tab, "KC/2025/300", "10,000")
  fill(tab, [("Date", "2026-03-31")])
  tab.click("Save")
  tab.click("Rules")
  for (month, cash) in [("November", "₹23,579.60"), ("December", "₹22,679.60")] {
    tab.type("Last return to claim the year before", month)
    expect cash_due(tab) == cash
  }
}
