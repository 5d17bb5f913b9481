// What a consultant sees of a supplier's note that waits from one month to the next.
import test_tabs { BrowserTab, open_tab }
import ./patil {
  add_supplier_note, cables_note, header, january_with_waiting_note, now_reported, open_shop,
  start_january, start_month,
}
import ./steps {
  answer, asked, cash_by_month, cash_due, change, correct, import_lines, note_outcomes, open_list,
  remove_month, rows,
}

with test_tabs

fn notes(tab: BrowserTab) -> List<Text> {
  tab.click("Credit notes")
  rows(tab, "Credit notes from suppliers")
}

test "removing a month gives back a note that was changed in it" {
  tab = january_with_waiting_note()
  answer(tab, now_reported)
  expect cash_due(tab) == "₹57,600.00"
  tab.click("Credit notes")
  change(tab, cables_note, [("Date", "2026-12-21")])
  remove_month(tab)
  expect notes(tab)
    == ["Pune Cables Local CN/5 20 Dec 2026 20,000.00 18% – 1,800.00 1,800.00 Waits for invoice"]
  expect cash_due(tab) == "₹72,000.00"
  start_january(tab)
  answer(tab, now_reported)
  expect cash_due(tab) == "₹57,600.00"
}

test "a note that January deletes stays in December, and comes back if January is removed" {
  tab = january_with_waiting_note()
  answer(tab, now_reported)
  for target in ["Credit notes", "Change {cables_note}", "Delete"] { tab.click(target) }
  tab.reload()
  expect notes(tab) == [] and cash_due(tab) == "₹54,000.00"
  tab.type("Month", "December 2026")
  expect notes(tab)[0].ends_with("Waits for invoice Changed or deleted in January 2027")
  tab.type("Month", "January 2027")
  remove_month(tab)
  start_january(tab)
  answer(tab, now_reported)
  expect cash_due(tab) == "₹57,600.00"
}

test "a note that has waited can't be saved over another tab's change to it" {
  tab = january_with_waiting_note()
  answer(tab, now_reported)
  other = open_tab("/")
  for target in ["Credit notes", "Change {cables_note}"] { tab.click(target) }
  other.click("Credit notes")
  change(other, cables_note, [("Date", "2026-12-21")])
  expect tab.is_disabled("Save") and tab.is_disabled("Delete")
}

test "a waiting note is listed in January, and asked about once its invoice has gone" {
  metals = "Mysore Metals,29AAAFK0003A1ZB,M/5,05/12/2026,100000,18,,9000,9000"
  tab = open_shop()
  _ = import_lines(tab, [header, metals])
  add_supplier_note(tab, metals, "CN/9", "20,000")
  start_january(tab)
  expect cash_by_month(tab) == ["₹36,000.00", "₹90,000.00"]
  expect notes(tab) == [
    "Mysore Metals Interstate, Karnataka CN/9 20 Dec 2026 20,000.00 18% 3,600.00 – – Waits for invoice From December 2026",
  ]
  expect asked(tab) == [
    "The supplier is in Karnataka, so it should have interstate tax, but it has central or state tax. Can they send a corrected one?",
  ]

  tab.click("Purchases")
  change(tab, "invoice M/5 from Mysore Metals", [
    ("Invoice number", "M/5-R"), ("Date", "2027-01-06"), ("Interstate tax (IGST)", "18,000"),
    ("Central tax (CGST)", ""), ("State tax (SGST)", ""),
  ])
  expect cash_by_month(tab) == ["₹36,000.00", "₹72,000.00"]
  expect asked(tab) == [
    "Its invoice, M/5, hasn't been claimed, and isn't in the January 2027 return. Which invoice is it for?",
  ]
  expect not tab.is_visible("Accept as it is: credit note CN/9 from Mysore Metals")

  change(tab, "credit note CN/9 from Mysore Metals", [("Against invoice", "M/5-R")])
  expect cash_by_month(tab) == ["₹36,000.00", "₹75,600.00"]
  expect asked(tab) == []
}

test "a note that's still waiting can be changed in one later month, and deleted in the next" {
  tab = january_with_waiting_note()
  tab.click("Credit notes")
  change(tab, cables_note, [("Date", "2026-12-21")])
  tab.click("Start February 2027")
  expect notes(tab) == [
    "Pune Cables Local CN/5 21 Dec 2026 20,000.00 18% – 1,800.00 1,800.00 Waits for invoice From January 2027",
  ]
  for target in ["Change {cables_note}", "Delete"] { tab.click(target) }
  expect notes(tab) == []
  for date in ["21 Dec", "20 Dec"] {
    remove_month(tab)
    expect notes(tab).map(row => row.contains(date)) == [true]
  }
}

test "an April note stays with March's invoice, though a later invoice has its number" {
  wires = "Nashik Wires,27AAAFK0004A1ZE,7,20/03/2027,50000,18,,4500,4500"
  tab = open_shop()
  for name in ["January", "February", "March"] { start_month(tab, name) }
  _ = import_lines(tab, [header, wires])
  expect cash_due(tab) == "₹81,000.00"
  start_month(tab, "April")
  add_supplier_note(tab, wires, "CN/1", "20,000", date: "2027-04-02")
  expect cash_due(tab) == "₹93,600.00"
  _ = import_lines(tab, [
    "{header},Category",
    "Nashik Wires,27AAAFK0004A1ZE,7,25/04/2027,10000,18,,900,900,Building work",
  ])
  expect cash_due(tab) == "₹93,600.00" and note_outcomes(tab) == ["Counted"]
  change(tab, "credit note CN/1 from Nashik Wires", [("Date", "2027-04-25")])
  expect cash_due(tab) == "₹90,000.00" and note_outcomes(tab) == ["Waits for invoice"]
}

test "a note that January changed waits again once December changes it, and the larger counts" {
  tab = january_with_waiting_note()
  answer(tab, now_reported)
  expect cash_due(tab) == "₹57,600.00"
  tab.click("Credit notes")
  correct(tab, cables_note, "10,000", "900")
  expect cash_due(tab) == "₹55,800.00"

  open_list(tab, "December 2026", list: "Credit notes")
  correct(tab, cables_note, "30,000", "2,700")
  expect cash_by_month(tab) == ["₹72,000.00", "₹59,400.00"]
  expect asked(tab) == [
    "It repeats credit note CN/5 from Pune Cables, whose tax is ₹5,400.00, and is different from this one's. Which is right?",
  ]
}

test "a note waits unlisted while its invoice is too late, and counts with it if the rules change" {
  late = "Nashik Wires,27AAAFK0004A1ZE,N/3,31/03/2026,50000,18,,4500,4500"
  tab = open_shop()
  _ = import_lines(tab, [header, late])
  add_supplier_note(tab, late, "CN/3", "10,000", date: "2026-12-15")
  expect note_outcomes(tab) == ["Waits for invoice"] and cash_due(tab) == "₹36,000.00"
  start_january(tab)
  expect note_outcomes(tab) == [] and cash_due(tab) == "₹90,000.00"

  open_list(tab, "December 2026", list: "Rules")
  tab.type("Last return to claim the year before", "December")
  expect cash_by_month(tab) == ["₹28,800.00", "₹90,000.00"]
}
