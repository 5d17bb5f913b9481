// A doubt that's still open doesn't lower the cash that the page shows.
import test_tabs
import ./patil {
  add_joshi_note, add_supplier_note, answer, cables, change, december_cash, header, import_lines,
  note_outcomes, open_questions, open_shop, outcomes, start_january,
}
import ./steps { cash_due }

with test_tabs

test "a customer's note at an unlisted rate is held and brought forward until it's accepted" {
  tab = open_shop()
  add_joshi_note(tab, "CN/1", "10,000", rate: "81")
  expect cash_due(tab) == "₹36,000.00" and note_outcomes(tab) == ["Held back Unlisted rate"]
  change(tab, "credit note CN/1 to Joshi", [
    ("Rate (%)", "12"), ("Central tax (CGST)", "600"), ("State tax (SGST)", "600"),
  ])
  expect cash_due(tab) == "₹36,000.00"
  start_january(tab)
  expect cash_due(tab) == "₹90,000.00" and note_outcomes(tab) == ["Held back Unlisted rate"]
  answer(tab, "Accept as it is: credit note CN/1 to Joshi")
  expect cash_due(tab) == "₹88,800.00" and december_cash(tab) == "₹36,000.00"
}

const smaller_cables = "Pune Cables,27AAAFK0001A1ZH,PC / 101,03/12/2026,20000,18,,1800,1800"

test "of two copies of an invoice, the one with less tax is claimed" {
  tab = open_shop()
  _ = import_lines(tab, [header, smaller_cables])
  expect cash_due(tab) == "₹68,400.00" and outcomes(tab) == ["Entered twice", "Claimed", "Claimed"]
}

test "what an earlier month claimed stands, though a later copy has less tax" {
  tab = open_shop()
  start_january(tab)
  _ = import_lines(tab, [header, smaller_cables])
  expect outcomes(tab) == ["Entered twice"]
  expect cash_due(tab) == "₹90,000.00" and december_cash(tab) == "₹36,000.00"
}

test "of two copies of a supplier's note, the one with more tax is counted" {
  tab = open_shop()
  add_supplier_note(tab, cables, "CN/5", "2,000")
  add_supplier_note(tab, cables, "CN / 5", "20,000")
  expect cash_due(tab) == "₹39,600.00" and note_outcomes(tab) == ["Entered twice", "Counted"]
}

test "of two copies of a customer's note, the one with less tax is counted" {
  tab = open_shop()
  add_joshi_note(tab, "CN/1", "1,00,000")
  add_joshi_note(tab, "CN / 1", "10,000")
  expect cash_due(tab) == "₹34,200.00" and note_outcomes(tab) == ["Entered twice", "Counted"]
}

test "copies whose taxes differ only in their headings are asked about that" {
  tab = open_shop()
  _ = import_lines(tab, [header, cables.replace(",18000,18000", "36000,,")])
  expect open_questions(tab) == [
    "It repeats invoice PC/101 from Pune Cables. Both have ₹36,000.00 of tax, but the headings differ. Which is right?",
  ]
}
