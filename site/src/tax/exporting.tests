import ./entries { Entry }
import ./fixtures { local_gstin, purchase, shop_with, supplier_note }
import ./money { Rupees }
import ./rules { Rules, sample_rules }
import ./worksheet { start_next_month, work_out }

// Returns the rows below a title, as far as the next blank row.
fn part(text: Str, title: Str) -> List<List<Text>> {
  rows = csv.rows(text.trim_prefix("\u{feff}"), ',')
  start = 1 + (rows.find_where(cells => cells[0] == title) else panic("it has that part"))
  count = rows[start..].find_where(cells => cells == ["", ""]) else rows.size - start
  rows[start..start + count]
}

// Reads the three headings and the total.
fn figures(cells: [Text]) -> List<Rupees> {
  cells[2..6].map(cell => Rupees.read(cell) else panic("it's an amount"))
}

test "the download reads back as the tables and the lines, whatever is entered" (
  entries: List<Entry>,
) {
  books = shop_with(entries.map(entry => Entry { ..entry, gstin: local_gstin }))
  sheet = work_out(books)[0]
  text = worksheet_csv(books, sheet)
  for table in tables(sheet) {
    written = part(text, table.title)
    expect written.map(cells => cells[0]) == table.rows.map(row => row.label)
    expect written.map(cells => Rupees.read(cells[1])) == table.rows.map(row => row.value)
    expect written.map(cells => figures(cells))
      == table.rows.map(row => [row.interstate, row.central, row.state, row.total()].map(it => it))
  }

  listed = part(text, "Entries")
  expect listed.size == entries.size
  for at, line in sheet.lines() {
    tax = line.tax
    expect figures(listed[at]) == [tax.interstate, tax.central, tax.state, tax.total()]
    expect listed[at][7] == line.outcome.name
  }

  expect part(text, "Questions").size == sheet.lines().count(line => not line.doubts.is_empty())
}

test "the download says whether its rules are the samples, whatever they are" (drawn: Rules) {
  var books = shop_with([])
  books.months[0].rules = each(sample_rules, drawn, Rules { ..sample_rules, order: drawn.order })
  text = worksheet_csv(books, work_out(books)[0])
  are_samples = books.months[0].rules == sample_rules
  expect text.contains("by the sample rules") == are_samples
  expect text.contains("by rules that differ from the samples") == not are_samples
}

test "the download says which month a waiting note came from" {
  var books = shop_with([Entry { ..purchase(), is_in_statement: false }, supplier_note()])
  for _ in 0..2 { start_next_month(edit books) }
  expect work_out(books)
      .map(sheet => part(worksheet_csv(books, sheet), "Entries")[1][7..].join(", "))
    == ["waiting", "waiting, From December 2026", "waiting, From December 2026"]
}
