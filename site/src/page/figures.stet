// One of the worksheet's tables.
import fields
import extra/data_table
import ../tax/headings { Heading }
import ../tax/money { Rupees, figure }
import ../tax/report { Row, Table }

data Cells {
  label: Text,
  value: Text,
  interstate: Text,
  central: Text,
  state: Text,
  total: Text,
  is_sum: Bool,
}

Cells is fields.Fields

fn cells(row: Row) -> Cells {
  Cells {
    label: row.label,
    value: row.value.map(figure_or_dash) else "",
    interstate: figure_or_dash(row.interstate),
    central: figure_or_dash(row.central),
    state: figure_or_dash(row.state),
    total: figure_or_dash(row.total()),
    is_sum: row.weight == :sum,
  }
}

pub fn figure_or_dash(amount: Rupees) -> Text {
  if amount == 0 { "–" } else { figure(amount) }
}

fn columns(table: Table) -> List<data_table.Column> {
  var made: List<data_table.Column> = [data_table.column("label", "In rupees", sortable: false)]
  if table.rows.any(row => row.value is not none) {
    made.push(amount_column("value", "Taxable value"))
  }

  for heading in Heading.all {
    made.push(amount_column(heading.name, "{heading.label} ({heading.code})"))
  }

  made + [amount_column("total", "Total")]
}

fn amount_column(field: Str, label: Str) -> data_table.Column {
  data_table.column(field, label, sortable: false, numeric: true)
}

pub view Figures(figures: Table) {
  live table = data_table.table(figures.rows.map(cells), row => row.label, columns(figures))

  <data_table.Table table={@table} label={figures.title} class="figures" cards={false}>
    view row(index, row) {
      <data_table.TableRow table={@table} index={index} row={row} class.sum={row.record.is_sum}/>
    }
  </data_table.Table>
}
