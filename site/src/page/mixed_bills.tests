// A purchase list that has a row for each rate of a bill.
import test_tabs { BrowserTab, css }
import ./patil { header, open_shop, row_c, row_m }
import ./steps {
  asked, cash_due, import_lines, import_statement, outcomes, paste_purchases, paste_rows,
  record_outcomes, rows,
}

with test_tabs

const at_18 = "Nashik Wires,27AAAFK0004A1ZE,N/8,07/12/2026,100000,18,,9000,9000"
const at_5 = "Nashik Wires,27AAAFK0004A1ZE,N/8,07/12/2026,10000,5,,250,250"
const offer = "Add each bill below into one “mixed” invoice"

fn import_as_one(tab: BrowserTab) {
  paste_purchases(tab, [header, at_18, at_5])
  expect not tab.is_checked(offer)
  tab.click(offer)
  expect tab.texts(css(".verdict p"))[0]
    == "1 entry, with ₹18,500.00 of tax. Cash to pay would be ₹17,500.00"
  tab.click("Add these")
}

test "the preview names a bill that has several rates, whose rows are copies unless it's told" {
  tab = open_shop()
  expect import_lines(tab, [header, at_18, at_5]).has(
    "Invoice N/8 from Nashik Wires, 7 Dec 2026, has a row for each rate, with ₹18,500.00 of tax in all."
  )
  expect cash_due(tab) == "₹35,500.00"
}

test "a bill's rows are added into one invoice, which matches its record and is claimed once" {
  tab = open_shop()
  import_as_one(tab)
  expect cash_due(tab) == "₹17,500.00"
    and rows(tab, "Purchase invoices")[2..]
      == ["Nashik Wires Local N/8 7 Dec 2026 1,10,000.00 Mixed – 9,250.00 9,250.00 Claimed"]
  import_statement(tab, [
    row_c,
    row_c,
    row_m,
    "27AAAFK0004A1ZE,NASHIK WIRES,N/8,07/12/2026,128500,No,100000,0,9000,9000,Yes",
    "27AAAFK0004A1ZE,NASHIK WIRES,N/8,07/12/2026,128500,No,10000,0,250,250,Yes",
  ])
  expect record_outcomes(tab) == ["Claimed", "Claimed", "Claimed"]
  expect asked(tab) == [] and cash_due(tab) == "₹17,500.00"
  import_as_one(tab)
  expect outcomes(tab)[2..] == ["Claimed", "Entered twice"] and cash_due(tab) == "₹17,500.00"
}

test "a list that repeats a row gets no offer" {
  tab = open_shop()
  paste_purchases(tab, [header, at_18, at_18])
  expect not tab.is_visible(offer)
  paste_rows(tab, [header, at_18, at_18, at_5].join("\n"))
  expect not tab.is_visible(offer)
}
