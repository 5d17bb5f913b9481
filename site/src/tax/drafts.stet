// An entry as it's typed in the form or found in a spreadsheet, before it's known to be readable.
import unicode
import ./calendar { read_date }
import ./checks { Context }
import ./entries { Category, Entry, Kind }
import ./headings { Amounts }
import ./identity { squeezed }
import ./money { Amount, Rate, read_amount, read_rate, tax_on }
import ./states { read_state }

pub type Field =
  | name
  | gstin
  | destination
  | number
  | date
  | against
  | category
  | in_statement
  | value
  | rate
  | interstate
  | central
  | state

pub table has_field(kind: Kind, field: Field) -> Bool {
  :purchase or :supplier_note | :gstin                     => true
  :sale or :customer_note     | :destination               => true
  :purchase                   | :category or :in_statement => true
  :supplier_note              | :against                   => true
  _                           | :gstin or :destination or :category or :in_statement or :against => false
  :sale                       | :number or :date           => false
  _                           | _                          => true
}

pub const tax_fields: List<Field> = [:interstate, :central, :state]

pub data EntryDraft {
  kind: Kind,
  texts: Map<Field, Text> = Map(),
  usual_category: Category = :stock,  // It stands in until `texts` has one.
}

pub data Problem { field: Field, message: Text }
pub type EntryReading = readable(Entry) | unreadable(List<Problem>)

pub fn EntryDraft.text(self, field: Field) -> Text {
  if @texts.get(field) is some(text) { return text }
  if field == :category { @usual_category.name } else { "" }
}

fn EntryDraft.trimmed(self, field: Field) -> Text {
  if has_field(@kind, field) { unicode.trim(@text(field)) } else { "" }
}

pub fn draft_of(entry: Entry) -> EntryDraft {
  EntryDraft { kind: entry.kind, texts: Map.of(Field.all, field => (field, text_of(entry, field))) }
}

fn text_of(entry: Entry, field: Field) -> Text {
  match field {
    :name => entry.name
    :gstin => entry.gstin
    :destination => entry.destination?.name else ""
    :number => entry.number
    :date => "{entry.date}"
    :against => entry.against
    :category => entry.category.name
    :in_statement => if entry.is_in_statement { "yes" } else { "no" }
    :value => "{entry.value}"
    :rate => entry.rate_text().trim_suffix("%")
    :interstate => "{entry.tax.interstate}"
    :central => "{entry.tax.central}"
    :state => "{entry.tax.state}"
  }
}

// This refuses only what can't be read. An entry that's readable but wrong is kept, and questioned.
pub fn EntryDraft.read(self, context: Context) -> EntryReading {
  claim if result is :readable(entry) { entry.kind == @kind and entry.accepted.is_empty() }

  problems =
    Field.all.filter_map(field => @problem(field).map(message => Problem { field, message }))
  if not problems.is_empty() { return :unreadable(problems) }
  entry = @as_billed(context) else panic("each field has been checked")
  if not @is_tax_blank() { return :readable(entry) }
  tax = @tax_by_rate(context) else {
    message = "Without a valid GSTIN the heading isn't known, so enter the tax as billed."
    return :unreadable([Problem { field: :gstin, message }])
  }

  :readable(Entry { ..entry, tax })
}

pub fn EntryDraft.is_tax_blank(self) -> Bool { tax_fields.all(field => @trimmed(field).is_empty()) }

// Sales are summed up rate by rate, but a bill may have several.
fn EntryDraft.is_mixed(self) -> Bool {
  @kind != :sale and @trimmed(:rate).equals_no_case_ascii("mixed")
}

// Returns what the rate comes to under the right headings, once enough has been typed to know.
pub fn EntryDraft.tax_by_rate(self, context: Context) -> Amounts? {
  supply = try context.supply_with(@kind, @trimmed(:gstin), read_state(@trimmed(:destination)))
  supply.split(tax_on(try read_amount(@trimmed(:value)), try read_rate(@trimmed(:rate))))
}

pub fn EntryDraft.problem(self, field: Field) -> Text? {
  if not has_field(@kind, field) { return none }
  text = @trimmed(field)
  match field {
    :name if text.is_empty() => "This can't be blank."
    :number if squeezed(text).is_empty() => "Enter the number that's printed on it."
    :date if text.is_empty() => "Enter its date."
    :date if read_date(text) is none => "Enter a real date, with the day before the month."
    :destination if not text.is_empty() and read_state(text) is none => "That isn't a state."
    :category if read_category(text) is none => "That isn't one of the categories."
    :in_statement if read_answer(text) is none => "Write yes or no."
    :rate if @is_mixed() and @is_tax_blank() => "With several rates, enter the tax as billed."
    :rate if not @is_mixed() and read_rate(text) is none => "Enter a percentage, such as 18."
    :value if read_amount(text) is none => not_an_amount
    :interstate | :central | :state if read_optional_amount(text) is none => not_an_amount
    else => none
  }
}

pub const not_an_amount = "Enter an amount such as 1,250.50, with no minus sign."

fn EntryDraft.as_billed(self, context: Context) -> Entry? {
  Entry {
    id: 0,
    kind: @kind,
    name: @trimmed(:name),
    number: @trimmed(:number),
    date: if @kind == :sale { context.month.last_day() } else { try read_date(@trimmed(:date)) },
    value: try read_amount(@trimmed(:value)),
    rate: read_rate(@trimmed(:rate)),
    tax: Amounts {
      interstate: try read_optional_amount(@trimmed(:interstate)),
      central: try read_optional_amount(@trimmed(:central)),
      state: try read_optional_amount(@trimmed(:state)),
    },
    destination: read_state(@trimmed(:destination)),
    gstin: @trimmed(:gstin),
    category: try read_category(@trimmed(:category)),
    is_in_statement: try read_answer(@trimmed(:in_statement)),
    against: @trimmed(:against),
  }
}

// A blank or a dash is zero.
pub fn read_optional_amount(text: Str) -> Amount? {
  if text.trim() is "" | "-" | "–" { 0 } else { read_amount(text) }
}

fn read_category(text: Str) -> Category? {
  if text.is_empty() { return :stock }
  Category.all.first_where(
    it => text.equals_no_case_ascii(it.name) or text.equals_no_case_ascii(it.label)
  )
}

pub fn read_answer(text: Str) -> Bool? {
  match text.lower_ascii() {
    "" | "yes" | "y" | "true" => true
    "no" | "n" | "false" => false
    else => none
  }
}
