// What a consultant sees when a shopkeeper sends the same purchase list again.
import test_tabs { BrowserTab }
import ./patil { cables, header, motors, open_shop, start_january }
import ./steps { answer, asked, cash_by_month, cash_due, clear_box, fill, import_lines, outcomes }

with test_tabs

fn type_motors(tab: BrowserTab, number: Str, category: Str) {
  tab.click("Purchases")
  tab.click("Add a purchase invoice")
  fill(tab, [
    ("Supplier", "Pune Motors"), ("Supplier's GSTIN", "27AAAFK0002A1ZG"),
    ("Invoice number", number), ("Date", "2026-12-10"), ("Category", category),
    ("Taxable value", "1,00,000"), ("Rate (%)", "18"),
  ])
  tab.click("Save")
}

fn set_category(tab: BrowserTab, number: Str, category: Str) {
  tab.click("Change invoice {number} from Pune Motors")
  fill(tab, [("Category", category)])
  tab.click("Save")
}

test "a blocked invoice stays unclaimed when its list is imported again" {
  tab = open_shop()
  set_category(tab, "PM/77", "Cars and scooters")
  expect cash_due(tab) == "₹54,000.00"
  expect import_lines(tab, [header, cables, motors])
    == ["2 would raise a question.", "2 may have been entered already."]
  expect cash_due(tab) == "₹54,000.00"
  expect outcomes(tab) == ["Claimed", "Not claimable", "Entered twice", "Entered twice"]
  expect asked(tab) == [
    "It repeats invoice PC/101 from Pune Cables. Is it the same one, handed in twice?",
    "It's entered as “Cars and scooters”, which earns no credit. Is that what it was for?",
    "It repeats invoice PM/77 from Pune Motors. Is it the same one, handed in twice?",
    "This copy is entered as “Stock for sale”, but the other as “Cars and scooters”, which earns no credit. What was it for?",
  ]

  answer(tab, "Delete this copy: invoice PC/101 from Pune Cables")
  answer(tab, "Delete this copy: invoice PM/77 from Pune Motors")
  expect cash_due(tab) == "₹54,000.00" and outcomes(tab) == ["Claimed", "Not claimable"]
  tab.click("Change invoice PM/77 from Pune Motors")
  expect tab.value("Category") == "vehicles"
}

test "a blocked copy that's typed later stops the claim, for as long as it's blocked" {
  tab = open_shop()
  type_motors(tab, "pm / 77", "Cars and scooters")
  expect outcomes(tab) == ["Claimed", "Entered twice", "Not claimable"]
  expect cash_due(tab) == "₹54,000.00"
  set_category(tab, "pm / 77", "Equipment")
  expect outcomes(tab) == ["Claimed", "Claimed", "Entered twice"]
  expect cash_due(tab) == "₹36,000.00"
}

test "an invoice that December blocked is held in January until that's accepted" {
  tab = open_shop()
  set_category(tab, "PM/77", "Cars and scooters")
  start_january(tab)
  _ = import_lines(tab, [header, motors.replace("PM/77", "PM / 77")])
  expect cash_by_month(tab) == ["₹54,000.00", "₹90,000.00"]
  expect outcomes(tab) == ["Held back"]
  expect asked(tab) == [
    "The December 2026 return has it as “Cars and scooters”, which earns no credit. Was it really for “Stock for sale”?",
  ]

  answer(tab, "Accept as it is: invoice PM / 77 from Pune Motors")
  expect cash_by_month(tab) == ["₹54,000.00", "₹72,000.00"]
  tab.reload()
  expect cash_due(tab) == "₹72,000.00"
  answer(tab, "Ask again: invoice PM / 77 from Pune Motors")
  expect cash_due(tab) == "₹90,000.00"
}

test "a blocked copy of an invoice that an earlier month claimed is only a repeat" {
  tab = open_shop()
  start_january(tab)
  type_motors(tab, "PM/77", "Cars and scooters")
  expect outcomes(tab) == ["Entered twice"]
  expect cash_by_month(tab) == ["₹36,000.00", "₹90,000.00"]
}

test "another supplier's invoice is claimed, though it has a blocked one's number" {
  tab = open_shop()
  set_category(tab, "PM/77", "Cars and scooters")
  _ = import_lines(tab, [
    header,
    "Pune Cables,27AAAFK0001A1ZH,PM/77,15/12/2026,50000,18,,4500,4500",
  ])
  expect outcomes(tab) == ["Claimed", "Not claimable", "Claimed"] and cash_due(tab) == "₹45,000.00"
}

test "an invoice stays out of GSTR-2B when its list is imported again, until a list says yes" {
  tab = open_shop()
  clear_box(tab, "PC/101 from Pune Cables")
  expect cash_due(tab) == "₹72,000.00"
  warnings = import_lines(tab, [header, cables, motors])
  expect cash_due(tab) == "₹72,000.00"
  expect warnings == [
    "2 would raise a question.",
    "2 may have been entered already.",
    "1 stays out of GSTR-2B, as marked on file.",
  ]

  _ = import_lines(tab, ["{header},In GSTR-2B", "{cables},yes"])
  expect cash_due(tab) == "₹36,000.00"
  expect outcomes(tab) == ["Entered twice", "Claimed", "Entered twice", "Entered twice", "Claimed"]
}

test "an invoice that's brought forward stays out of GSTR-2B until it's said to be in it" {
  tab = open_shop()
  clear_box(tab, "PC/101 from Pune Cables")
  start_january(tab)
  _ = import_lines(tab, [header, cables, motors])
  expect cash_by_month(tab) == ["₹72,000.00", "₹90,000.00"]
  expect outcomes(tab) == ["Held back", "Entered twice", "Entered twice"]
  answer(tab, "It's in GSTR-2B now: invoice PC/101 from Pune Cables")
  expect cash_by_month(tab) == ["₹72,000.00", "₹54,000.00"]
}

test "a typed copy with its box ticked releases an invoice that wasn't in GSTR-2B" {
  tab = open_shop()
  clear_box(tab, "PM/77 from Pune Motors")
  expect cash_due(tab) == "₹54,000.00"
  type_motors(tab, "PM/77", "Stock for sale")
  expect cash_due(tab) == "₹36,000.00" and outcomes(tab) == ["Claimed", "Entered twice", "Claimed"]
}

test "the preview counts a row that repeats an entry, even if it's the copy that gets claimed" {
  tab = open_shop()
  clear_box(tab, "PC/101 from Pune Cables")
  expect import_lines(tab, ["{header},In GSTR-2B", "{cables},yes", "{motors},yes"])
    == ["1 would raise a question.", "2 may have been entered already."]
}

test "a blocked invoice that's entered again with another mark in its number is held" {
  tab = open_shop()
  set_category(tab, "PM/77", "Cars and scooters")
  warnings = import_lines(tab, [header, motors.replace("PM/77", "PM-77")])
  expect cash_due(tab) == "₹54,000.00"
  expect warnings == ["1 would raise a question.", "1 may have been entered already."]
  expect asked(tab)[0]
    == "It looks like invoice PM/77 from Pune Motors, whose category “Cars and scooters” earns no credit. Are they really two different ones?"
  answer(tab, "Accept as it is: invoice PM-77 from Pune Motors")
  expect cash_due(tab) == "₹36,000.00"
}
