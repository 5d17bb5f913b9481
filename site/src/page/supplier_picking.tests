// Picking one of the suppliers that a form suggests.
import test_tabs { css, open_tab }
import ../tax/entries { Category }
import ./patil { header, open_shop }
import ./steps { cash_due, fill, import_lines }

with test_tabs

const suggestion = "Pune Motors 27AAAFK0002A1ZG"

test "a car stays a car when its GSTIN is mended by picking its supplier" {
  tab = open_shop()
  _ = import_lines(tab, [
    "{header},Category",
    "Pune Motors,27AAAFK0002A1ZQ,PM/60,01/12/2026,100000,18,,9000,9000,Cars and scooters",
  ])
  tab.click("Change invoice PM/60 from Pune Motors")
  tab.click(css("#entry-name"))
  tab.click(suggestion)
  tab.click("Save")
  expect cash_due(tab) == "₹36,000.00"
  expect tab.texts(css("td:last-child"))[2] == "Not claimable Blocked category"
}

test "a new invoice keeps the category that was chosen before its supplier" {
  tab = open_shop()
  tab.click("Add a purchase invoice")
  fill(tab, [("Category", "Cars and scooters"), ("Supplier", "Pune M")])
  tab.click(suggestion)
  expect tab.value("Supplier's GSTIN") == "27AAAFK0002A1ZG" and tab.value("Category") == "vehicles"
}

// Each is a suggestion, and the category of that supplier's latest invoice in the sample shop.
const suggestions: List<(Text, Text)> = [
  ("Mysuru Properties 29AAAFM0004D1Z2", "services"),
  ("Kaveri Cables 29AAAFK0001A1ZD", "stock"),
]

const other_fields: List<Text> = [
  "Invoice number", "Date", "Taxable value", "Rate (%)", "Central tax (CGST)", "State tax (SGST)",
]

type Move = pick(Bool) | choose(Category) | save_and_add_another

const all_moves: List<Move> = [
  :pick(true), :pick(false), :choose(:vehicles), :choose(:stock), :save_and_add_another,
]

test "picking a supplier changes only the name, the GSTIN and a category that nobody chose" {
  set_time_limit(120s)
  (is_new, moves) = (each(true, false), [each(all_moves), each(all_moves), Move.pick(true)])
  tab = open_tab("/")
  tab.click("Purchases")
  tab.click(if is_new { "Add a purchase invoice" } else { "Change invoice 88 from Udupi Caterers" })
  var chosen: Text? = if is_new { none } else { "food" }
  for move in moves {
    match move {
      :pick(is_first) => {
        (label, usual) = suggestions[if is_first { 0 } else { 1 }]
        before = other_fields.map(it => tab.value(it))
        fill(tab, [("Supplier", label[..4])])
        tab.click(label)
        expect label.ends_with(" {tab.value("Supplier's GSTIN")}")
        expect tab.value("Category") == (chosen else usual)
        expect other_fields.map(it => tab.value(it)) == before
      }
      :choose(category) => if tab.value("Category") != category.name {
        fill(tab, [("Category", category.label)])
        chosen = category.name
      }
      :save_and_add_another => if is_new {
        fill(tab, [
          ("Supplier", "Asha"), ("Supplier's GSTIN", "29AAGCB7383J1Z4"), ("Invoice number", "1"),
          ("Date", "2026-12-20"), ("Taxable value", "100"), ("Rate (%)", "18"),
        ])
        tab.click("Save and add another")
        chosen = none
      }
    }
  }
}
