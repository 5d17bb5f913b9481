// Credit notes that are larger than what the month has to set them against.
import test_tabs
import ./patil { add_joshi_note, add_supplier_note, cables, open_shop, start_january }
import ./steps { cash_due, rows }

with test_tabs

test "a supplier's note that takes back more credit than there is adds the rest to the tax" {
  tab = open_shop()
  start_january(tab)
  add_supplier_note(tab, cables, "CN/6", "2,00,000", date: "2027-01-10")
  tab.click("Worksheet")
  expect cash_due(tab) == "₹1,26,000.00"
  expect rows(tab, "Tax on sales").has("Credit to repay – 18,000.00 18,000.00 36,000.00")
}

test "a customer's note for more than the month's tax is carried forward, beside the credit" {
  tab = open_shop()
  add_joshi_note(tab, "CN/1", "6,00,000")
  tab.click("Worksheet")
  expect cash_due(tab) == "₹0.00"
  expect rows(tab, "Tax on sales").has("Credit notes carried forward – 9,000.00 9,000.00 18,000.00")
  expect rows(tab, "Credit ledger")[3] == "Carried forward – 27,000.00 27,000.00 54,000.00"
  start_january(tab)
  expect cash_due(tab) == "₹18,000.00"
}
