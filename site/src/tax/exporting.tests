import ./bringing_forward { start_next_month }
import ./entries { Entry }
import ./fixtures { local_gstin, purchase, reported, shop_with, supplier_note }
import ./headings { Amounts }
import ./money { Rupees }
import ./rules { Rules, sample_rules }
import ./worksheet { work_out }

// Returns the rows below a title, as far as the next blank row.
fn part(text: Str, title: Str) -> List<List<Text>> {
  rows = csv.rows(text.trim_prefix("\u{feff}"), ',')
  start = 1 + (rows.find_where(cells => cells[0] == title) else panic("it has that part"))
  count = rows[start..].find_where(cells => cells == ["", ""]) else rows.size - start
  rows[start..start + count]
}

// Reads the three headings and the total.
fn figures(cells: [Text]) -> List<Rupees> {
  cells[2..6].map(cell => Rupees.read(cell) else panic("it's an amount"))
}

test "the download reads back as the tables and the lines, whatever is entered" (
  entries: List<Entry>,
) {
  var books = shop_with(entries.map(entry => Entry { ..entry, gstin: local_gstin }))
  books.months[0].rules.order.in_whole_rupees = each(false, true)
  sheet = work_out(books)[0]
  text = worksheet_csv(books, sheet)
  for table in tables(sheet) {
    written = part(text, table.title)
    expect written.map(cells => cells[0]) == table.rows.map(row => row.label)
    expect written.map(cells => Rupees.read(cells[1])) == table.rows.map(row => row.value)
    expect written.map(cells => figures(cells))
      == table.rows.map(row => [row.interstate, row.central, row.state, row.total()].map(it => it))
  }

  listed = part(text, "Entries")
  expect listed.size == entries.size
  for at, line in sheet.lines() {
    tax = line.tax
    expect figures(listed[at]) == [tax.interstate, tax.central, tax.state, tax.total()]
    expect listed[at][7] == line.outcome.name
  }

  expect part(text, "Questions").size == sheet.lines().count(line => not line.doubts.is_empty())
}

test "the download says whether its rules are the samples, and how they round" (drawn: Rules) {
  var books = shop_with([])
  books.months[0].rules = each(sample_rules, drawn, Rules { ..sample_rules, order: drawn.order })
  books.months[0].rules.order.in_whole_rupees = false
  are_samples = books.months[0].rules == sample_rules
  is_rounded = each(false, true)
  books.months[0].rules.order.in_whole_rupees = is_rounded
  text = worksheet_csv(books, work_out(books)[0])
  expect text.contains("in whole rupees") == is_rounded
  expect text.contains("to the paisa") == not is_rounded
  expect text.contains("by the sample rules") == are_samples
  expect text.contains("by rules that differ from the samples") == not are_samples
}

test "the download says which month a waiting note came from" {
  var books = shop_with([Entry { ..purchase(), is_in_statement: false }, supplier_note()])
  for _ in 0..2 { start_next_month(edit books) }
  expect work_out(books)
      .map(sheet => part(worksheet_csv(books, sheet), "Entries")[1][7..].join(", "))
    == ["waiting", "waiting, From December 2026", "waiting, From December 2026"]
}

test "the download lists and totals the records, but only if there are any or there's a statement" {
  var books = shop_with([purchase()])
  expect not worksheet_csv(books, work_out(books)[0]).contains("GSTR-2B")

  other = Entry {
    ..purchase("K/2"),
    name: "",
    tax: Amounts { interstate: 1, central: 2, state: 3 },
  }

  books.set_statement(0, [reported(), reported(other)])
  start_next_month(edit books)
  books.set_statement(1, [reported()])
  text = worksheet_csv(books, work_out(books)[1])
  expect part(text, "GSTR-2B records").map(cells => cells.join(",")) == [
    "invoice K/2 from {local_gstin},1000.00,1.00,2.00,3.00,6.00,2026-12-04,Not in the books,From December 2026",
    "invoice K/1 from Kaveri,1000.00,0.00,90.00,90.00,180.00,2026-12-04,Claimed in December 2026",
  ]
  expect part(text, "GSTR-2B by outcome").map(cells => cells.join(",")) == [
    "Claimed in an earlier month,1000.00,0.00,90.00,90.00,180.00",
    "Not in the books,1000.00,1.00,2.00,3.00,6.00",
    "Total,2000.00,1.00,92.00,93.00,186.00",
  ]
}
