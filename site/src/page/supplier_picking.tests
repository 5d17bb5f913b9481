// Picking one of the suppliers that a form suggests.
import test_tabs { css }
import ./patil { header, import_lines, open_shop }
import ./steps { cash_due, fill }

with test_tabs

const suggestion = "Pune Motors 27AAAFK0002A1ZG"

test "a car stays a car when its GSTIN is mended by picking its supplier" {
  tab = open_shop()
  _ = import_lines(tab, [
    "{header},Category",
    "Pune Motors,27AAAFK0002A1ZQ,PM/60,01/12/2026,100000,18,,9000,9000,Cars and scooters",
  ])
  tab.click("Change invoice PM/60 from Pune Motors")
  tab.click(css("#entry-name"))
  tab.click(suggestion)
  tab.click("Save")
  expect cash_due(tab) == "₹36,000.00"
  expect tab.texts(css("td:last-child"))[2] == "Not claimable Blocked category"
}

test "a new invoice keeps the category that was chosen before its supplier" {
  tab = open_shop()
  tab.click("Add a purchase invoice")
  fill(tab, [("Category", "Cars and scooters"), ("Supplier", "Pune M")])
  tab.click(suggestion)
  expect tab.value("Supplier's GSTIN") == "27AAAFK0002A1ZG" and tab.value("Category") == "vehicles"
}
