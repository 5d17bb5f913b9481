// A doubt that's still open doesn't lower the cash that the page shows.
import test_tabs
import ./patil {
  add_joshi_note, answer, change, december_cash, note_outcomes, open_shop, start_january,
}
import ./steps { cash_due }

with test_tabs

test "a customer's note at an unlisted rate is held and brought forward until it's accepted" {
  tab = open_shop()
  add_joshi_note(tab, "CN/1", "10,000", rate: "81")
  expect cash_due(tab) == "₹36,000.00" and note_outcomes(tab) == ["Held back Unlisted rate"]
  change(tab, "credit note CN/1 to Joshi", [
    ("Rate (%)", "12"), ("Central tax (CGST)", "600"), ("State tax (SGST)", "600"),
  ])
  expect cash_due(tab) == "₹36,000.00"
  start_january(tab)
  expect cash_due(tab) == "₹90,000.00" and note_outcomes(tab) == ["Held back Unlisted rate"]
  answer(tab, "Accept as it is: credit note CN/1 to Joshi")
  expect cash_due(tab) == "₹88,800.00" and december_cash(tab) == "₹36,000.00"
}
