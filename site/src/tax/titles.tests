// Whatever else a sheet has, its titles decide whether it's read as invoices.
import ./fixtures { shop_with }
import ./importing { read_batch }
import ./statement_reading { read_statement }

const plain: List<Text> = [
  "Name", "GSTIN", "Number", "Date", "Taxable value", "Rate", "IGST", "CGST", "SGST",
]

const row: List<Text> = [
  "Kaveri", "29AAGCB7383J1Z4", "K/1", "4/12/26", "1000", "18", "", "90", "90",
]

type Layout = purchase_list | one_line | upper_line | lower_line | below_a_remark
type Place = Int where 0 <= it <= 9

fn line(cells: [Text], place: Place, added: Text) -> Text {
  (cells[..place] + [added] + cells[place..]).join(",")
}

// Returns how many invoices are read from a sheet with one more column, and its problems.
fn read_with(title: Text, place: Place, layout: Layout) -> (Int, List<Text>) {
  (alone, others) = (line(plain.map(_ => ""), place, title), line(plain, place, ""))
  titles = match layout {
    :purchase_list | :one_line => line(plain, place, title)
    :upper_line => "{alone}\n{others}"
    :lower_line => "{others}\n{alone}"
    :below_a_remark => "Note: dates have the day first\n{line(plain, place, title)}"
  }

  read_as(layout, "{titles}\n{line(row, place, "Credit note date")}")
}

fn read_as(layout: Layout, text: Str) -> (Int, List<Text>) {
  if layout == :purchase_list {
    batch = read_batch(text, :purchase, shop_with([]), 0)
    (batch.entries.size, batch.problems)
  } else {
    reading = read_statement(text)
    (reading.records.size, reading.problems)
  }
}

fn seems(what: Str, read: (Int, List<Text>)) -> Bool {
  read.0 == 0 and read.1.size == 2 and read.1[0].starts_with("This seems to be a sheet of {what}")
}

const notes: List<Text> = [
  "Note", "Credit note", "DEBIT NOTE", "Credit/Debit Note", "Original note",
]

const endings: List<Text> = [" number", " No.", "_no", " date", " Date (dd/mm/yyyy)", "Type"]

test "a sheet with a title for a note's number, date or type has no invoices" (
  place: Place,
  layout: Layout,
) {
  others: List<Text> = ["Type of note", "Date of credit note", "Note Supply type"]
  for title in notes.flat_map(note => endings.map(ending => note + ending)) + others {
    expect seems("credit or debit notes", read_with(title, place, layout))
  }
}

test "a sheet of notes is named as one, though it has no column for an invoice's number" {
  titles = plain.join(",").replace("Number", each("Note no", "Credit note no"))
  text = "{titles}\n{row.join(",")}"
  expect seems("credit or debit notes", read_as(each(:purchase_list, Layout.one_line), text))
}

test "a note's number may be named across both lines of titles" {
  text = ",,Credit note/Debit note details\n{plain.join(",")}\n{row.join(",")}"
  expect seems("credit or debit notes", read_as(:one_line, text))
}

test "a sheet with a second column for the invoice's number has no invoices" (
  place: Place,
  layout: Layout,
) {
  for title in [
    "Number",
    "Invoice No.",
    "Bill no",
    "Original invoice number",
    "Revised Invoice No",
  ] {
    expect seems("amendments", read_with(title, place, layout))
  }
}

test "any other column, and whatever is below the titles, leaves the invoice to be read" (
  place: Place,
  layout: Layout,
) {
  for title in [
    "Notes", "Note", "Notes on payment", "Delivery note no", "Receipt Note Date", "Invoice type",
    "Due date", "Phone number", "Original invoice",
  ] {
    expect read_with(title, place, layout) == (1, [])
  }
}

test "a statement that begins with notes is refused, though invoices follow under their own titles" {
  (titles, cells) = (plain.join(","), row.join(","))
  of_notes = each(titles.replace("Number", "Note number"), titles.replace("Date", "Note date"))
  text = [of_notes, cells, cells, titles, cells].join("\n")
  expect seems("credit or debit notes", read_as(:one_line, text))
}

test "a list with an invoice's titles is read as invoices, even beside “Against invoice”" {
  expect read_with("Against invoice", 9, each(Layout.all)) == (1, [])
}
