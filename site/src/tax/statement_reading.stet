// Reads a GSTR-2B statement, from CSV or from cells that were copied out of a spreadsheet.
import unicode
import ./calendar { read_date }
import ./drafts { EntryDraft, Field, read_answer, read_optional_amount }
import ./entries { EntryKey, Kind }
import ./gstin
import ./headings { Amounts }
import ./identity { squeezed }
import ./money { max_entered, read_amount, rupees }
import ./spreadsheet {
  Spreadsheet, bare, cell_problem, column_names, row_problem, table_problem, usual_name,
}
import ./statement { Record }
import ./titles { why_not_invoices }

pub data StatementReading {
  records: List<Record> = [],
  problems: List<Text> = [],  // Nothing should be imported while there are any.
  remarks: List<Text> = [],   // What was assumed.
}

type Column = field(Field) | availability | reverse_charge

const needed: List<Field> = [:gstin, :number, :date, :value, :interstate, :central, :state]
const flags: List<Column> = [:availability, :reverse_charge]
const all_columns: List<Column> = [Column.field(:name)] + needed.map(it => Column.field(it)) + flags

fn Column.names(self, kind: Kind = :purchase) -> List<Text> {
  match self {
    :field(field) => column_names(field, kind)
    :availability => ["ITC Availability"]
    :reverse_charge => ["Supply Attract Reverse Charge"]
  }
}

data SheetRow { line: Int, cells: List<Text> }

pub fn read_statement(text: Str) -> StatementReading {
  rows = all_rows(Spreadsheet(text)) catch problem {
    return StatementReading { problems: [table_problem(problem)] }
  }

  (columns, first_row) = find_titles(rows)
  if why_not_invoices(title_lines(rows, first_row)) is some(reason) {
    return StatementReading {
      problems: [reason, "Import GSTR-2B's sheet of invoices (B2B) instead."],
    }
  }

  var reading = StatementReading { problems: title_problems(columns) }
  if not reading.problems.is_empty() { return reading }

  var records = Map<EntryKey, Record>(), seen = Set<List<Text>>()
  for row in rows[first_row..] {
    if row_problem(row.cells, row.line, columns.size, "the titles") is some(problem) {
      reading.problems.push(problem)
      continue
    }

    cells = List.filled_by(columns.size, at => Text(unicode.trim(row.cells.get(at) else "")))
    if seen.has(cells) { continue }
    seen.add(cells)
    record = read_row(row.line, cells, columns, edit reading.problems) else continue
    key = record.key()
    records[key] = add_row(records.get(key), record) else {
      reading.problems.push("Line {row.line} takes {record.title()} over {rupees(max_entered)}.")
      continue
    }
  }

  reading.records = records.values()
  reading.remarks = flags
    .filter(flag => not columns.has(flag))
    .map(flag => "There's no “{flag.names()[0]}” column, so nothing is held back for that.")
  reading
}

fn all_rows(sheet: Spreadsheet) -> List<SheetRow> {
  var reader = sheet.reader(), rows = List<SheetRow>()
  while reader.next() { rows.push(SheetRow { line: reader.line, cells: reader.row }) }
  rows
}

// Returns the columns, and the position of the first row below their titles. If no titles have all
// that's needed, it returns the nearest to that, so that what they lack can be named.
fn find_titles(rows: [SheetRow]) -> (List<Column?>, Size) {
  var nearest = List<Column?>(), below_nearest: Size = 0
  for at in 0..rows.size {
    columns = titles_ending_at(at, rows)
    if lacking(columns).is_empty() {
      // A line that has all that's needed may still be the upper of two.
      if at + 1 < rows.size and rows[at + 1].cells.any(cell => column_named(cell) is not none) {
        both = titles_ending_at(at + 1, rows)
        if lacking(both).is_empty() { return (both, at + 2) }
      }

      return (columns, at + 1)
    }

    if lacking(columns).size < lacking(nearest).size {
      (nearest, below_nearest) = (columns, at + 1)
    }
  }

  (nearest, below_nearest)
}

// The line below the titles is one of them too if it has no amount, even if it names no column
// that's read.
fn title_lines(rows: [SheetRow], first_row: Size) -> List<List<Text>> {
  var lines = rows[max(first_row - 2, 0)..first_row].map(row => row.cells)
  if rows.get(first_row) is some(row) and row.cells.all(cell => read_amount(cell) is none) {
    lines.push(row.cells)
  }

  lines
}

// The line above only names what this one leaves blank, and has nowhere else.
fn titles_ending_at(at: Size, rows: [SheetRow]) -> List<Column?> {
  lower = rows[at].cells
  upper: List<Text> = if at == 0 { [] } else { rows[at - 1].cells }
  own = lower.map(title => column_named(title))
  List.filled_by(max(upper.size, lower.size), place => {
    if lower.get(place) is some(title) and not title.is_blank() { return own[place] }
    above = try column_named(try upper.get(place))
    if own.has(above) { none } else { above }
  })
}

// A note's titles are found too, so that a sheet of notes is refused. Otherwise it could be skipped
// as lines above the titles of some invoices.
const columns_by_title: Map<Text, Column> =
  Map.of(titles_for(:purchase) + titles_for(:supplier_note), it => it)

fn titles_for(kind: Kind) -> List<(Text, Column)> {
  all_columns.flat_map(column => column.names(kind: kind).map(name => (bare(name), column)))
}

fn column_named(title: Str) -> Column? { columns_by_title.get(bare(title)) }

fn lacking(columns: [Column?]) -> List<Field> {
  needed.filter(field => not columns.has(Column.field(field)))
}

fn title_problems(columns: [Column?]) -> List<Text> {
  var problems = lacking(columns).map(
    field => "The titles need a column called “{column_names(field, :purchase).join("” or “")}”."
  )

  for column in all_columns {
    count = columns.count(it => it == column)
    if count > 1 {
      problems.push("The titles have {count} columns for “{column.names()[0]}”.")
    }
  }

  problems
}

// Returns none for a row that's skipped, and for one that has problems.
fn read_row(line: Int, cells: [Text], columns: [Column?], edit problems: List<Text>) -> Record? {
  var draft = EntryDraft { kind: :purchase }, is_available = true, found = List<Text>()
  for at, column in columns {
    known = column else continue
    if known is :field(field) {
      draft.texts[field] = cells[at]
    } else if not cells[at].is_empty() {
      match read_answer(cells[at]) {
        some(is_yes) => if is_yes == (known == :reverse_charge) { is_available = false }
        none => found.push(cell_problem(line, known.names()[0], "Write yes or no."))
      }
    }
  }

  // A line of totals may have its label where the GSTIN would be.
  if not gstin.is_shaped_like_one(draft.text(:gstin)) {
    if squeezed(draft.text(:number)).is_empty() { return none }
    found.push(cell_problem(line, "GSTIN", "Enter the supplier's GSTIN."))
  }

  for field in needed {
    if draft.problem(field) is some(message) {
      found.push(cell_problem(line, usual_name(field, :purchase), message))
    }
  }

  problems.extend(found)
  if not found.is_empty() { return none }
  some(record_of(draft, is_available) else panic("each field has been checked"))
}

fn record_of(draft: EntryDraft, is_available: Bool) -> Record? {
  Record {
    name: draft.text(:name),
    gstin: gstin.tidy(draft.text(:gstin)),
    number: draft.text(:number),
    date: try read_date(draft.text(:date)),
    value: try read_amount(draft.text(:value)),
    tax: Amounts {
      interstate: try read_optional_amount(draft.text(:interstate)),
      central: try read_optional_amount(draft.text(:central)),
      state: try read_optional_amount(draft.text(:state)),
    },
    is_available,
  }
}

// Returns none if the sum is more than an invoice can be entered for.
fn add_row(so_far: read Record?, row: Record) -> Record? {
  first = so_far else return row
  (value, tax) = (first.value + row.value, first.tax.plus(row.tax))
  if value > max_entered or not tax.could_be_entered() { return none }
  Record { ..first, value, tax, is_available: first.is_available and row.is_available }
}
