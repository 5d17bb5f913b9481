// Patil Stores imports its GSTR-2B statements.
import test_tabs { BrowserTab, css, open_tab }
import ../tax/fixtures { portal_titles }
import ./patil { add_supplier_note, cables, header, motors, open_shop, row_c, row_m, start_january }
import ./steps {
  answer, asked, cash_by_month, cash_due, change, choose, clear_box, import_lines, import_statement,
  outcomes, paste_purchases, paste_statement, portal_sheet, record_outcomes, remove_month, restore,
  rows, verdict,
}

with test_tabs

const row_n = "27AAAFK0004A1ZE,NASHIK WIRES,N/7,07/12/2026,59000,No,50000,0,4500,4500,Yes"

const accept_motors = "Accept as it is: invoice PM/77 from Pune Motors"

fn remove_statement(tab: BrowserTab) {
  tab.click("GSTR-2B")
  tab.click("Remove the statement")
}

fn offers(tab: BrowserTab) -> List<Text> {
  _ = asked(tab)
  tab.texts(css(".answers button"))
}

fn expect_motors_missing(tab: BrowserTab) {
  tab.click("Worksheet")
  expect cash_due(tab) == "₹54,000.00" and outcomes(tab) == ["Claimed", "Held back"]
  expect asked(tab)
    == ["It isn't in your GSTR-2B statement. Can you ask the supplier to report it?"]
  expect offers(tab) == ["Change"]
}

test "an invoice with no record is held though it's ticked, until the rule or the statement goes" {
  tab = open_shop()
  expect import_statement(tab, [row_c, "Total,,,,236000,,200000,0,18000,18000,"]) == [
    "1 record, with ₹36,000.00 of tax. Cash to pay would be ₹54,000.00",
    "1 invoice would be held back.",
  ]
  expect_motors_missing(tab)
  tab.reload()
  expect_motors_missing(tab)

  tab.click("Rules")
  for cash in ["₹36,000.00", "₹54,000.00"] {
    tab.click("Hold back invoices that aren't in GSTR-2B")
    expect cash_due(tab) == cash
  }

  expect import_statement(tab, [row_c, row_m])[1]
    == "It replaces the statement that this month has."
  expect cash_due(tab) == "₹36,000.00"
  tab.click("Undo")
  expect cash_due(tab) == "₹54,000.00"
  remove_statement(tab)
  expect cash_due(tab) == "₹36,000.00" and tab.is_visible("None has been imported for this month.")
}

test "a statement comes from a file, and comes back with a backup" {
  set_time_limit(120s)
  tab = open_shop()
  paste_statement(tab, "")
  expect tab.is_disabled("Use this statement") and tab.count(css(".verdict")) == 0
  tab.add_file("2b.csv", "text/csv", portal_sheet([row_c]).bytes)
  tab.drop_files(css(".drop-zone"), ["2b.csv"])
  tab.click("Use this statement")
  choose(tab, "Backups…")
  tab.click("Download a backup of all shops")

  other = open_tab("/", browser: "office")
  restore(other, tab.downloads()[0].text())
  expect_motors_missing(other)
}

const january_notice =
  "January 2027 has no GSTR-2B statement yet, so 1 invoice that has no record is held back."

test "a held invoice and its note wait for the next month's statement" {
  tab = open_shop()
  import_statement(tab, [row_c])
  add_supplier_note(tab, motors, "CN/2", "10,000")
  expect cash_due(tab) == "₹54,000.00" and tab.texts(css("td .badge")) == ["Waits for invoice"]
  start_january(tab)
  expect cash_due(tab) == "₹90,000.00" and outcomes(tab) == ["Held back"]
  expect asked(tab) == [] and tab.texts(css(".notice")) == [january_notice]
  tab.click("Worksheet")
  expect tab.is_visible(january_notice)
  expect tab.texts(css(".cash-due footer")) == ["₹18,000.00 of credit is held back on 1 invoice."]

  import_statement(tab, [row_c, row_m])
  expect cash_due(tab) == "₹73,800.00" and asked(tab) == []
  expect tab.count(css(".notice")) == 0
  expect record_outcomes(tab) == ["Claimed in December 2026", "Claimed"]
  expect cash_by_month(tab) == ["₹54,000.00", "₹73,800.00"]
}

test "a printout has the notice that stands for its questions" {
  set_time_limit(120s)
  tab = open_shop()
  import_statement(tab, [row_c])
  tab.click("Start January 2027")
  tab.click("Worksheet")
  tab.set_printing(true)
  expect tab.is_visible(january_notice)
}

fn open_with_motors_tax(central: Str, state: Str, browser: Str) -> BrowserTab {
  tab = open_shop(browser: browser)
  import_statement(tab, [row_c, row_m.replace("9000,9000", "{central},{state}")])
  tab
}

test "tax that differs from the record's is held, and once accepted counts for the lesser" {
  lower = open_with_motors_tax("8100", "8100", "first")
  expect cash_due(lower) == "₹54,000.00"
    and asked(lower) == [
      "Central tax is ₹9,000.00 on the bill, and ₹8,100.00 in GSTR-2B. State tax is ₹9,000.00 on the bill, and ₹8,100.00 in GSTR-2B. Which is right?",
    ]
  answer(lower, accept_motors)
  lower.click("Worksheet")
  expect cash_due(lower) == "₹37,800.00"
  expect rows(lower, "Credit from purchases") == [
    "Invoices entered 3,00,000.00 – 27,000.00 27,000.00 54,000.00",
    "Entered twice – – – – –",
    "Held back – – – – –",
    "Not claimable – – – – –",
    "More than GSTR-2B has – −900.00 −900.00 −1,800.00",
    "Credit notes from suppliers – – – – –",
    "New credit – 26,100.00 26,100.00 52,200.00",
  ]

  higher = open_with_motors_tax("10000", "10000", "second")
  expect cash_due(higher) == "₹54,000.00"
  answer(higher, accept_motors)
  expect cash_due(higher) == "₹36,000.00"
}

test "a record may differ by what's allowed for rounding, and not a paisa more" {
  tab = open_with_motors_tax("8999", "9001", "first")
  expect asked(tab) == []
  tab.click("Worksheet")
  expect tab.texts(css(".cash-due dd")) == ["₹0.00", "₹18,001.00", "₹18,000.00"]
  expect cash_due(open_with_motors_tax("8998.99", "9000", "second")) == "₹54,000.00"
}

test "an unavailable record can't be accepted, but a later statement's takes its place" {
  tab = open_shop()
  for row in [row_m.replace("No", "Yes"), row_m.replace("Yes", "No")] {
    import_statement(tab, [row_c, row])
    expect cash_due(tab) == "₹54,000.00" and offers(tab) == ["Change"]
    expect asked(tab)[0].contains("its credit is unavailable")
    expect record_outcomes(tab) == ["Claimed", "Held back Unavailable in GSTR-2B"]
  }

  start_january(tab)
  expect asked(tab).size == 1
  import_statement(tab, [row_m])
  expect cash_by_month(tab) == ["₹54,000.00", "₹72,000.00"]
}

test "a blocked invoice isn't claimable, though it has its record" {
  tab = open_shop()
  import_statement(tab, [row_c, row_m])
  tab.click("Purchases")
  change(tab, "invoice PM/77 from Pune Motors", [("Category", "Cars and scooters")])
  expect outcomes(tab) == ["Claimed", "Not claimable"]
  expect record_outcomes(tab) == ["Claimed", "Not claimable"] and cash_due(tab) == "₹54,000.00"
}

test "a record that isn't in the books is asked for once, and listed until it's entered" {
  tab = open_shop()
  expect import_statement(tab, [row_c, row_m, row_n])[1] == "1 record isn't in the books."
  expect cash_due(tab) == "₹36,000.00"
  expect rows(tab, "GSTR-2B records") == [
    "PUNE CABLES 27AAAFK0001A1ZH pc / 101 3 Dec 2026 2,00,000.00 – 18,000.00 18,000.00 Claimed",
    "PUNE MOTORS 27AAAFK0002A1ZG PM/77 10 Dec 2026 1,00,000.00 – 9,000.00 9,000.00 Claimed",
    "NASHIK WIRES 27AAAFK0004A1ZE N/7 7 Dec 2026 50,000.00 – 4,500.00 4,500.00 Not in the books",
  ]
  expect rows(tab, "GSTR-2B by outcome") == [
    "Claimed 3,00,000.00 – 27,000.00 27,000.00 54,000.00",
    "Not in the books 50,000.00 – 4,500.00 4,500.00 9,000.00",
    "Total 3,50,000.00 – 31,500.00 31,500.00 63,000.00",
  ]
  expect asked(tab) == [
    "GSTR-2B has it, for ₹50,000.00 before tax, but it isn't in the books. Can you send the bill?",
  ]

  start_january(tab)
  expect record_outcomes(tab) == ["Not in the books From December 2026"]
  expect asked(tab) == []
  _ = import_lines(tab, [header, "Nashik Wires,27AAAFK0004A1ZE,N/7,07/12/2026,50000,18,,4500,4500"])
  expect outcomes(tab) == ["Claimed"] and cash_due(tab) == "₹81,000.00"
  expect record_outcomes(tab) == []
  tab.type("Month", "December 2026")
  expect cash_due(tab) == "₹36,000.00" and record_outcomes(tab)[2] == "Not in the books"
}

const take_number = "Take the record's number: invoice PM/77 from Pune Motors"

test "an invoice can take its likely record's number, and a record picks among copies" {
  tab = open_shop()
  import_statement(tab, [row_c, row_m.replace("PM/77", "PM/0077/26-27")])
  expect cash_due(tab) == "₹54,000.00"
    and asked(tab) == [
      "GSTR-2B doesn't have PM/77, but has PM/0077/26-27 of 10 Dec 2026 for ₹1,00,000.00, which isn't in the books. Are they the same invoice?",
    ]
  answer(tab, take_number)
  expect cash_due(tab) == "₹36,000.00" and asked(tab) == []

  _ = import_lines(tab, [
    header,
    "Pune Cables,27AAAFK0001A1ZH,PC / 101,03/12/2026,20000,18,,1800,1800",
  ])
  expect outcomes(tab) == ["Claimed", "Claimed", "Entered twice"] and cash_due(tab) == "₹36,000.00"
  remove_statement(tab)
  expect cash_due(tab) == "₹68,400.00"
}

test "an invoice that takes a record's number keeps no acceptance" {
  tab = open_shop()
  change(tab, "invoice PM/77 from Pune Motors", [("Taxable value", "99,000")])
  answer(tab, accept_motors)
  import_statement(tab, [row_c, row_m.replace("PM/77", "PM-077")])
  answer(tab, take_number)
  expect cash_due(tab) == "₹54,000.00" and asked(tab)[0].starts_with("18% of ₹99,000.00")
}

test "an invoice that takes a record's number keeps its note, which waits until it's claimed" {
  is_in_january = each(false, true)
  tab = open_shop()
  add_supplier_note(tab, motors, "CN/2", "10,000")
  expect cash_due(tab) == "₹37,800.00"
  import_statement(tab, [row_c, row_m.replace("PM/77", "PM/0077/26-27").replace("9000", "8100")])
  expect cash_due(tab) == "₹54,000.00"
  if is_in_january { start_january(tab) }

  answer(tab, take_number)
  expect cash_due(tab) == if is_in_january { "₹90,000.00" } else { "₹54,000.00" }
  expect asked(tab) == [
    "Central tax is ₹9,000.00 on the bill, and ₹8,100.00 in GSTR-2B. State tax is ₹9,000.00 on the bill, and ₹8,100.00 in GSTR-2B. Which is right?",
  ]
  answer(tab, "Accept as it is: invoice PM/0077/26-27 from Pune Motors")
  expect cash_due(tab) == if is_in_january { "₹75,600.00" } else { "₹39,600.00" }
  expect asked(tab) == []
  if is_in_january { expect cash_by_month(tab) == ["₹54,000.00", "₹75,600.00"] }
}

test "a statement that can't be read changes nothing, and an empty one holds everything back" {
  tab = open_shop()
  import_statement(tab, [row_c])
  without_state_tax = (portal_titles + [row_c, row_m]).map(line => {
    cells = line.split(',').list()
    "{cells[..9].join(",")},{cells[10]}"
  })

  for (text, problem) in [
    (
      portal_sheet([row_c, row_m.replace("9000,9000", "9x00,9000")]),
      "Line 6, CGST: Enter an amount such as 1,250.50, with no minus sign.",
    ),
    (
      without_state_tax.join("\n"),
      "The titles need a column called “SGST” or “State tax” or “State/UT tax” or “UTGST”.",
    ),
  ] {
    expect paste_statement(tab, text) == [problem] and tab.is_disabled("Use this statement")
    tab.click("Cancel")
    expect cash_due(tab) == "₹54,000.00"
  }

  import_statement(tab, [])
  expect tab.is_visible("This month's statement is empty.") and cash_due(tab) == "₹90,000.00"
  expect outcomes(tab) == ["Held back", "Held back"] and asked(tab).size == 2
}

test "a cleared box is ignored while statements decide, and the forms don't say otherwise" {
  tab = open_shop()
  clear_box(tab, "PC/101 from Pune Cables")
  import_statement(tab, [row_c, row_m])
  expect cash_due(tab) == "₹36,000.00"
  tab.click("Purchases")
  tab.click("Change invoice PC/101 from Pune Cables")
  expect tab.is_visible("This box is ignored, since the imported statements decide.")
  tab.click("Cancel")
  expect not paste_purchases(tab, [header, cables]).any(it => it.contains("GSTR-2B"))
  tab.click("Add these")
  remove_statement(tab)
  expect cash_due(tab) == "₹72,000.00"
}

test "the forms say why an invoice is held in a month that has no statement yet" {
  tab = open_shop()
  import_statement(tab, [row_c])
  start_january(tab)
  tab.click("Purchases")
  tab.click("Change invoice PM/77 from Pune Motors")
  expect verdict(tab)[1] == "No earlier GSTR-2B statement has it, and January 2027 has none yet."
  tab.click("Cancel")
  expect import_lines(tab, [header, "Nashik Wires,27AAAFK0004A1ZE,N/7,07/01/2027,100,18,,9,9"])
    == ["1 would be held back, since the month has no GSTR-2B statement yet."]
}

test "two tabs that import at once leave one statement, and never in another month" {
  tab = open_shop()
  other = open_tab("/")
  paste_statement(other, portal_sheet([row_m]))
  import_statement(tab, [row_c])
  expect other.is_visible("It replaces the statement that this month has.")
  other.click("Use this statement")
  expect cash_due(tab) == "₹72,000.00" and tab.is_disabled("Undo")

  start_january(other)
  paste_statement(other, portal_sheet([row_c]))
  tab.type("Month", "January 2027")
  remove_month(tab)
  expect not other.is_visible("Use this statement") and cash_due(other) == "₹72,000.00"
}
