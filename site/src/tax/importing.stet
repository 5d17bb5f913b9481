// Reads many entries at once, from CSV or from cells that were copied out of a spreadsheet.
import ./checks { Context }
import ./copies {
  has_a_likeness, has_other_tax, is_unreported, likenesses_of, taxes_on_file, unreported_invoices,
}
import ./drafts { EntryDraft, Field, has_field, tax_fields }
import ./entries { Entry, EntryKey, Kind }
import ./several_rates { mixed_bills, with_bills }
import ./shop { Month, Shop }
import ./spreadsheet {
  Spreadsheet, bare, cell_problem, column_names, row_problem, table_problem, usual_name,
}
import ./titles { why_not_invoices }

pub data Batch {
  entries: List<Entry> = [],
  left_out: List<Entry> = [],     // Rows whose tax came from the rate, and disagrees with a copy's.
  mixed_bills: List<Entry> = [],  // What the bills that have a row for each rate add up to.
  problems: List<Text> = [],      // Nothing should be imported while there are any.
  remarks: List<Text> = [],       // What was assumed or left out.
  kept_unreported: Int = 0,       // How many rows have their GSTR-2B box cleared by what's on file.
  has_box_column: Bool = false,   // Whether it has "In GSTR-2B", which ticks or clears the box.
  has_tax_column: Bool = false,
}

pub fn suggested_columns(kind: Kind) -> List<Text> {
  Field.all.filter(field => has_field(kind, field)).map(field => usual_name(field, kind))
}

fn field_named(title: Str, kind: Kind) -> Field? {
  Field.all.first_where(
    field => has_field(kind, field)
      and column_names(field, kind).any(name => bare(name) == bare(title))
  )
}

// Reads entries that are to be added to one of the shop's months. With `joins_rates`, each of the
// `mixed_bills` takes the place of its rows.
pub fn read_batch(
  text: Str,
  kind: Kind,
  shop: Shop,
  month: Size,
  joins_rates: Bool = false,
) -> Batch {
  require month < shop.months.size
  claim result.is_faithful(kind, shop.months[..=month])

  read_entries(Spreadsheet(text), kind, shop, month, joins_rates) catch problem {
    Batch { problems: [table_problem(problem)] }
  }
}

// An import accepts no doubt. If it says nothing about GSTR-2B, it doesn't put an invoice in that
// whose copies in these months are all marked as not. If it says nothing about tax, none of its
// invoices disagrees with a copy about that.
pub spec fn Batch.is_faithful(self, kind: Kind, months: [Month]) -> Bool {
  every entry in @entries {
    entry.kind == kind
      and entry.accepted.is_empty()
      and (kind != :purchase
        or @has_box_column
        or not (entry.is_in_statement and is_unreported(entry.key(), months)))
      and (kind != :purchase or @has_tax_column or not has_other_tax(entry, months))
  }
}

const instead_of_purchases = "Import a list of invoices here instead. Suppliers' credit notes are imported under “Credit notes”."

fn read_entries(
  sheet: Spreadsheet,
  kind: Kind,
  shop: Shop,
  month: Size,
  joins_rates: Bool,
) -> Batch {
  require month < shop.months.size
  claim if succeeds { result.is_faithful(kind, shop.months[..=month]) }

  var reader = sheet.reader()
  if not reader.next() { return Batch {} }
  titles = copy reader.row
  if kind == :purchase and why_not_invoices([titles]) is some(reason) {
    return Batch { problems: [reason, instead_of_purchases] }
  }

  columns = titles.map(title => field_named(title, kind))
  var batch = Batch { problems: header_problems(columns, kind) }
  if not batch.problems.is_empty() { return batch }

  batch.has_box_column = columns.has(:in_statement)
  batch.has_tax_column = tax_fields.any(field => columns.has(field))
  context = shop.context(month)
  while reader.next() {
    invariant every entry in batch.entries { entry.kind == kind and entry.accepted.is_empty() }

    if reader.row.all(cell => cell.is_blank()) { continue }

    if row_problem(reader.row, reader.line, columns.size, "the first line") is some(problem) {
      batch.problems.push(problem)
      continue
    }

    match row_draft(reader.row, columns, kind).read(context) {
      :readable(entry) => batch.entries.push(entry)
      :unreadable(problems) => for problem in problems {
        batch.problems.push(
          cell_problem(reader.line, usual_name(problem.field, kind), problem.message)
        )
      }
    }
  }

  if kind == :purchase { batch.settle_invoices(shop, month, joins_rates) }
  batch.remarks = remarks(titles, columns, kind, batch.kept_unreported, context)
  batch
}

// Adds up the bills that have several rates if that's asked for, and keeps what the list only
// assumes from overruling what's on file.
fn Batch.settle_invoices(edit self, shop: Shop, month: Size, joins_rates: Bool) {
  require month < shop.months.size
  proved require every entry in @entries { entry.kind == :purchase and entry.accepted.is_empty() }
  claim @is_faithful(:purchase, shop.months[..=month])

  (months, context) = (shop.months[..=month], shop.context(month))
  unreported = if @has_box_column { Set<EntryKey>() } else { unreported_invoices(shop, month) }

  alike = likenesses_of(unreported, months, context)
  keep_unreported(edit @entries, unreported, alike, context)

  bills = mixed_bills(@entries, context)
  @mixed_bills = bills.values()
  if joins_rates {
    // The whole bill may look like an invoice that none of its rows does.
    @entries = with_bills(@entries, bills)
    keep_unreported(edit @entries, unreported, alike, context)
  }

  if not @has_tax_column { (@entries, @left_out) = split_off_disputed(@entries, months) }
  if not @has_box_column {
    @kept_unreported = @entries.count(it => not it.is_in_statement)
  }
}

// Tax that's only taken from the rate corrects nothing. This returns the rows that agree with their
// copies in these months, and then those that don't.
fn split_off_disputed(rows: [Entry], months: [Month]) -> (List<Entry>, List<Entry>) {
  claim result.0 == rows.filter(row => not has_other_tax(row, months))
  claim result.1 == rows.filter(row => has_other_tax(row, months))

  taxes = taxes_on_file(months)
  var agreed = List<Entry>(), disputed = List<Entry>()
  for row in rows {
    is_disputed = taxes.dispute(row)
    prove is_disputed == has_other_tax(row, months)
    if is_disputed { disputed.push(row) } else { agreed.push(row) }
  }

  (agreed, disputed)
}

// A list that says nothing about GSTR-2B is no news of an invoice that's marked as not in it, even
// if it spells that invoice differently.
fn keep_unreported(
  edit rows: List<Entry>,
  unreported: Set<EntryKey>,
  alike: Set<Text>,
  context: Context,
) {
  claim rows.size == old rows.size
  claim every at, row in old rows {
    is_kept_out = unreported.has(row.key()) or has_a_likeness(row, alike, context)
    rows[at] == Entry { ..row, is_in_statement: row.is_in_statement and not is_kept_out }
  }

  if unreported.is_empty() and alike.is_empty() { return }
  for edit row in rows {
    if unreported.has(row.key()) or has_a_likeness(row, alike, context) {
      row.is_in_statement = false
    }
  }
}

// In a column that's there, a blank cell doesn't vouch for any tax, or for the invoice's reporting.
fn row_draft(cells: [Text], columns: [Field?], kind: Kind) -> EntryDraft {
  var draft = EntryDraft { kind }
  for at, column in columns {
    field = column else continue
    cell = cells.get(at) else ""
    draft.texts[field] = match field {
      :interstate | :central | :state if cell.is_blank() => "0"
      :in_statement if cell.is_blank() => "no"
      else => cell
    }
  }

  draft
}

fn header_problems(columns: [Field?], kind: Kind) -> List<Text> {
  Field.all.filter(field => has_field(kind, field)).filter_map(field => {
    (count, name) = (columns.count(it => it == field), usual_name(field, kind))
    is_needed = field is :name | :gstin | :number | :date | :value | :rate
    if count > 1 { return "The first line has {count} columns for “{name}”." }
    if count == 0 and is_needed { "The first line needs a column called “{name}”." } else { none }
  })
}

fn remarks(
  titles: [Text],
  columns: [Field?],
  kind: Kind,
  kept_unreported: Int,
  context: Context,
) -> List<Text> {
  var found = List<Text>()
  for at, title in titles {
    if columns[at] is none and not title.is_blank() {
      found.push("The column “{title.trim()}” is left out.")
    }
  }

  if not tax_fields.any(field => columns.has(field)) {
    found.push("There's no tax column, so the tax is taken from the rate.")
  }

  for (field, assumed) in assumptions {
    if field == :in_statement and context.do_statements_decide() { continue }
    if has_field(kind, field) and not columns.has(field) {
      rows = if field == :in_statement and kept_unreported > 0 { "any other" } else { "each" }
      found.push(
        "There's no “{usual_name(field, kind)}” column, so {rows} is taken to be {assumed}."
      )
    }
  }

  found
}

const assumptions: List<(Field, Text)> = [
  (:destination, "local"), (:category, "stock"), (:in_statement, "listed"),
]
