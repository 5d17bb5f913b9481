// Changing or deleting an entry that has been brought forward.
import test_tabs { BrowserTab, css }
import ./patil {
  add_joshi_note, cables_invoice, header, january_with_held_invoice, now_reported, open_shop,
  start_january, start_month,
}
import ./steps {
  answer, cash_by_month, cash_due, change, correct, delete, import_lines, open_list, outcomes,
}

with test_tabs

test "January claims a held invoice as December has corrected it" {
  tab = january_with_held_invoice()
  open_list(tab, "December 2026")
  correct(tab, cables_invoice, "20,000", "1,800")
  tab.type("Month", "January 2027")
  answer(tab, now_reported)
  expect cash_by_month(tab) == ["₹72,000.00", "₹86,400.00"]
}

test "a correction reaches February after a reload, and its answer about GSTR-2B stands" {
  tab = january_with_held_invoice()
  start_month(tab, "February")
  answer(tab, now_reported)
  expect cash_due(tab) == "₹54,000.00"
  tab.reload()
  open_list(tab, "December 2026")
  correct(tab, cables_invoice, "20,000", "1,800")
  expect cash_by_month(tab) == ["₹72,000.00", "₹90,000.00", "₹86,400.00"]
}

test "January's own version stays when December's is deleted" {
  tab = january_with_held_invoice()
  tab.click("Purchases")
  correct(tab, cables_invoice, "50,000", "4,500")
  answer(tab, now_reported)
  expect cash_due(tab) == "₹81,000.00"
  open_list(tab, "December 2026")
  delete(tab, cables_invoice)
  expect cash_by_month(tab) == ["₹72,000.00", "₹81,000.00"]
}

test "an invoice is claimed once when its number and date are corrected, and not once it's deleted" {
  wires = "invoice N/17 from Nashik Wires"
  tab = open_shop()
  _ = import_lines(tab, [
    header,
    "Nashik Wires,27AAAFK0004A1ZE,N/17,07/01/2027,50000,18,,4500,4500",
  ])
  start_january(tab)
  expect cash_due(tab) == "₹81,000.00"
  open_list(tab, "December 2026")
  change(tab, wires, [("Invoice number", "N/7"), ("Date", "2026-12-07")])
  expect cash_by_month(tab) == ["₹27,000.00", "₹90,000.00"]
  tab.click("Undo")
  expect cash_by_month(tab) == ["₹36,000.00", "₹81,000.00"]
  open_list(tab, "December 2026")
  delete(tab, wires)
  expect cash_by_month(tab) == ["₹36,000.00", "₹90,000.00"]
}

test "January counts a customer's note as December has corrected it" {
  note = "credit note CN/1 to Joshi"
  tab = open_shop()
  add_joshi_note(tab, "CN/1", "10,000", date: "2027-01-15")
  start_january(tab)
  expect cash_due(tab) == "₹88,200.00"
  open_list(tab, "December 2026", list: "Credit notes")
  correct(tab, note, "1,000", "90")
  expect cash_by_month(tab) == ["₹36,000.00", "₹89,820.00"]
}

// Returns what PC/101's form says of later months, and leaves it open.
fn later_months(tab: BrowserTab, month: Str) -> List<Text> {
  open_list(tab, month)
  tab.click("Change {cables_invoice}")
  tab.texts(css(".later-months"))
}

test "the form names the months that a change will reach, and the page those that it has" {
  warning = "so changing or deleting it here does so there too."
  tab = january_with_held_invoice()
  for name in ["February", "March"] { tab.click("Start {name} 2027") }
  expect later_months(tab, "December 2026")
    == ["It was brought into January 2027, February 2027 and March 2027, {warning}"]
  tab.click("Cancel")

  open_list(tab, "February 2027")
  correct(tab, cables_invoice, "50,000", "4,500")
  expect tab.is_visible("Changed in March 2027 too.")
  expect later_months(tab, "March 2027") == []
  tab.click("Cancel")

  expect later_months(tab, "December 2026") == ["It was brought into January 2027, {warning}"]
  tab.click("Delete")
  expect tab.is_visible("Deleted in January 2027 too.")
}

test "December's answer about GSTR-2B reaches both later months, where the invoice is then a repeat" {
  tab = january_with_held_invoice()
  start_month(tab, "February")
  tab.type("Month", "December 2026")
  answer(tab, now_reported)
  expect tab.is_visible("Changed in January 2027 and February 2027 too.")
  expect cash_by_month(tab) == ["₹36,000.00", "₹90,000.00", "₹90,000.00"]
  expect outcomes(tab) == ["Entered twice"]
}

test "an invoice that January deleted can be brought forward again, and still follows December" {
  tab = january_with_held_invoice()
  start_month(tab, "February")
  open_list(tab, "January 2027")
  delete(tab, cables_invoice)
  tab.type("Month", "February 2027")
  expect outcomes(tab) == []

  tab.type("Month", "December 2026")
  expect tab.is_visible("1 entry that's held back here isn't in January 2027.")
  tab.click("Bring forward")
  tab.type("Month", "February 2027")
  answer(tab, now_reported)
  expect cash_by_month(tab) == ["₹72,000.00", "₹90,000.00", "₹54,000.00"]

  open_list(tab, "December 2026")
  correct(tab, cables_invoice, "20,000", "1,800")
  expect cash_by_month(tab) == ["₹72,000.00", "₹90,000.00", "₹86,400.00"]
}
