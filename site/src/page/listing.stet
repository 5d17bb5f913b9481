// What the lists of entries and of records share: their columns, most of their cells, and the
// search box and the footer around them.
import fields
import time { Date }
import extra/data_table { Column }
import ../tax/calendar { short_date }
import ../tax/headings { Amounts, Heading }
import ../tax/money { Rupees }
import ./figures { Figure }

const most_rows_without_search = 5
const usual_page_size = data_table.Query {}.page_size

// What an entry and a record both have. A list's rows have it as `bill`, beside their `name` and
// their `outcome`.
pub data Bill {
  number: Text,
  date: Date,
  value: Rupees,
  interstate: Rupees,
  central: Rupees,
  state: Rupees,
}

pub Bill is fields.Fields

pub fn Bill.new(number: Str, date: Date, value: Rupees, tax: Amounts) -> Bill {
  Bill { number, date, value, interstate: tax.interstate, central: tax.central, state: tax.state }
}

// `below` names the field that's shown under the name, so that it's searched too.
pub fn name_column(label: Str, below: Text) -> Column {
  data_table.column("name", label, cell_class: "wrap", also_shows: [below])
}

pub fn date_column() -> Column {
  data_table.column("bill.date", "Number and date", also_shows: ["bill.number"])
}

pub fn value_column() -> Column { data_table.column("bill.value", "Taxable value") }

pub fn tax_columns() -> List<Column> {
  Heading.all.map(heading => data_table.column("bill.{heading.name}", heading.code))
}

pub fn outcome_column(below: List<Text>) -> Column {
  data_table.column("outcome", "Outcome", filter: true, cell_class: "wrap", also_shows: below)
}

pub view Listing<T: fields.Fields + Owned + Copy>(
  table: data_table.table<T>,
  label: Str,
  cell: view(T, Text),
) {
  live count = table.records.size

  if @count > most_rows_without_search or table.shown_query.is_filtered() {
    <div class="row">
      <data_table.Search table={table} label="Search"/>
      <data_table.Filter table={table} field="outcome"/>
    </div>
  }
  <data_table.Table table={table} label={label} cell={cell}/>
  if table.page_count > 1 or @count > usual_page_size { <data_table.Footer table={table}/> }
}

pub view BillCell(bill: Bill, field: Str) {
  match field {
    "bill.date" => <div>{bill.number} " " <Below text={short_date(bill.date)}/></div>
    "bill.value" => <Figure amount={bill.value}/>
    "bill.interstate" => <Figure amount={bill.interstate}/>
    "bill.central" => <Figure amount={bill.central}/>
    else => <Figure amount={bill.state}/>
  }
}

// A cell's second line.
pub view Below(text: Str, is_warning: Bool = false) {
  <small class.warning={is_warning}>{text}</small>
}
