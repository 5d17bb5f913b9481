// A doubt that's still open doesn't lower the cash that the page shows.
import test_tabs { css }
import ./patil {
  add_joshi_note, add_supplier_note, cables, header, motors, open_shop, start_january,
}
import ./steps {
  answer, asked, cash_by_month, cash_due, change, clear_box, import_lines, note_outcomes, outcomes,
  paste_purchases,
}

with test_tabs

test "a customer's note at an unlisted rate is held and brought forward until it's accepted" {
  tab = open_shop()
  add_joshi_note(tab, "CN/1", "10,000", rate: "81")
  expect cash_due(tab) == "₹36,000.00" and note_outcomes(tab) == ["Held back Unlisted rate"]
  change(tab, "credit note CN/1 to Joshi", [
    ("Rate (%)", "12"), ("Central tax (CGST)", "600"), ("State tax (SGST)", "600"),
  ])
  expect cash_due(tab) == "₹36,000.00"
  start_january(tab)
  expect cash_due(tab) == "₹90,000.00" and note_outcomes(tab) == ["Held back Unlisted rate"]
  answer(tab, "Accept as it is: credit note CN/1 to Joshi")
  expect cash_by_month(tab) == ["₹36,000.00", "₹88,800.00"]
}

const smaller_cables = "Pune Cables,27AAAFK0001A1ZH,PC / 101,03/12/2026,20000,18,,1800,1800"

test "of two copies of an invoice, the one with less tax is claimed" {
  tab = open_shop()
  _ = import_lines(tab, [header, smaller_cables])
  expect cash_due(tab) == "₹68,400.00" and outcomes(tab) == ["Entered twice", "Claimed", "Claimed"]
}

test "what an earlier month claimed stands, though a later copy has less tax" {
  tab = open_shop()
  start_january(tab)
  _ = import_lines(tab, [header, smaller_cables])
  expect outcomes(tab) == ["Entered twice"]
  expect cash_by_month(tab) == ["₹36,000.00", "₹90,000.00"]
}

test "of two copies of a supplier's note, the one with more tax is counted" {
  tab = open_shop()
  add_supplier_note(tab, cables, "CN/5", "2,000")
  add_supplier_note(tab, cables, "CN / 5", "20,000")
  expect cash_due(tab) == "₹39,600.00" and note_outcomes(tab) == ["Entered twice", "Counted"]
}

test "of two copies of a customer's note, the one with less tax is counted" {
  tab = open_shop()
  add_joshi_note(tab, "CN/1", "1,00,000")
  add_joshi_note(tab, "CN / 1", "10,000")
  expect cash_due(tab) == "₹34,200.00" and note_outcomes(tab) == ["Entered twice", "Counted"]
}

test "copies whose taxes differ only in their headings are asked about that" {
  tab = open_shop()
  _ = import_lines(tab, [header, cables.replace(",18000,18000", "36000,,")])
  expect asked(tab) == [
    "It repeats invoice PC/101 from Pune Cables. Both have ₹36,000.00 of tax, but the headings differ. Which is right?",
  ]
}

test "a list that's silent on GSTR-2B doesn't release a lookalike of an invoice that isn't in it" {
  tab = open_shop()
  clear_box(tab, "PC/101 from Pune Cables")
  expect cash_due(tab) == "₹72,000.00"
  dashed = cables.replace("PC/101", "PC-101")
  warnings = import_lines(tab, [header, dashed])
  expect cash_due(tab) == "₹72,000.00"
  expect warnings == ["1 would raise a question.", "1 stays out of GSTR-2B, as marked on file."]
  _ = import_lines(tab, ["{header},In GSTR-2B", "{dashed},yes"])
  expect cash_due(tab) == "₹36,000.00"
}

fn without_tax(line: Str) -> Text { line.split(',').list()[..6].join(",") }

const cables_left_out = "Invoice PC/101 from Pune Cables, 3 Dec 2026, is left out, since a copy on file has different tax."

test "a list with no tax columns doesn't correct an invoice's heading" {
  tab = open_shop()
  change(tab, "invoice PC/101 from Pune Cables", [
    ("Interstate tax (IGST)", "36,000"),
    ("Central tax (CGST)", ""),
    ("State tax (SGST)", ""),
  ])
  expect cash_due(tab) == "₹72,000.00"
  warnings = import_lines(tab, [without_tax(header), without_tax(cables), without_tax(motors)])
  expect cash_due(tab) == "₹72,000.00"
  expect warnings
    == ["1 would raise a question.", "1 may have been entered already.", cables_left_out]
  expect outcomes(tab) == ["Held back", "Claimed", "Entered twice"]
  _ = import_lines(tab, [header, cables])
  expect cash_due(tab) == "₹36,000.00" and asked(tab)[0].contains("the headings differ")
}

test "the preview says why there's nothing to add, if every row is left out" {
  tab = open_shop()
  said = paste_purchases(tab, [without_tax(header), without_tax(cables.replace(",18,", ",5,"))])
  expect said == [cables_left_out] and tab.is_disabled("Add these")
}

test "an imported invoice at an unlisted rate is held until the consultant accepts it" {
  tab = open_shop()
  _ = import_lines(tab, [header, "Nashik Wires,27AAAFK0004A1ZE,N/1,07/12/2026,10000,12,,600,600"])
  expect tab.texts(css("td:last-child"))[2] == "Held back Unlisted rate"
  expect asked(tab).size == 1 and not tab.is_visible("Accepted as they are")
  expect cash_due(tab) == "₹36,000.00"
  answer(tab, "Accept as it is: invoice N/1 from Nashik Wires")
  expect cash_due(tab) == "₹34,800.00" and tab.is_visible("Accepted as they are")
}

test "an invoice is held if its GSTIN can't be real, though the check character is right" {
  tab = open_shop()
  _ = import_lines(tab, [
    header,
    "Akash Traders,45AAAFK0001A1ZJ,X/1,08/12/2026,10000,18,1800,,",
    "Bharat Traders,27AAAF10001A1Z0,Y/1,09/12/2026,10000,18,,900,900",
  ])
  expect tab.texts(css("td:last-child"))[2..]
    == ["Held back No valid GSTIN", "Held back No valid GSTIN"]
  expect cash_due(tab) == "₹36,000.00"
}

test "tax that's imported under the portal's titles is claimed under its own headings" {
  tab = open_shop()
  _ = import_lines(tab, [
    "{without_tax(header)},Integrated tax,Central tax,State/UT tax",
    "Nashik Wires,27AAAFK0004A1ZE,N/2,07/12/2026,10000,18,,900.50,899.50",
  ])
  expect outcomes(tab)[2] == "Claimed" and cash_due(tab) == "₹34,200.00"
  tab.click("Worksheet")
  expect tab.texts(css(".cash-due dd")) == ["₹0.00", "₹17,099.50", "₹17,100.50"]
}
