// One of the worksheet's tables.
import fields
import extra/data_table
import ../tax/headings { Heading }
import ../tax/money { Rupees, figure }
import ../tax/report { Row, Table }

data Cells {
  label: Text,
  value: Rupees?,
  interstate: Rupees,
  central: Rupees,
  state: Rupees,
  total: Rupees,
  is_sum: Bool,
}

Cells is fields.Fields

fn cells(row: Row) -> Cells {
  Cells {
    label: row.label,
    value: row.value,
    interstate: row.interstate,
    central: row.central,
    state: row.state,
    total: row.total(),
    is_sum: row.weight == :sum,
  }
}

// A dash is easier to skip over than 0.00.
pub view Figure(amount: Rupees) {
  if amount == 0 { <span class="nil">"–"</span> } else { "{figure(amount)}" }
}

view Cell(row: Cells, field: Text) {
  match field {
    "label" => "{row.label}"
    "value" => if row.value is some(amount) {
      <Figure amount={amount}/>
    } else {
      <span class="nil"></span>
    }
    "interstate" => <Figure amount={row.interstate}/>
    "central" => <Figure amount={row.central}/>
    "state" => <Figure amount={row.state}/>
    else => if row.total == 0 { "–" } else { "{figure(row.total)}" }
  }
}

fn columns(table: Table) -> List<data_table.Column> {
  var made: List<data_table.Column> = [data_table.column("label", "In rupees", sortable: false)]
  if table.rows.any(row => row.value is not none) {
    made.push(amount_column("value", "Taxable value"))
  }

  for heading in Heading.all {
    made.push(amount_column(heading.name, "{heading.label} ({heading.code})"))
  }

  made + [amount_column("total", "Total")]
}

fn amount_column(field: Str, label: Str) -> data_table.Column {
  data_table.column(field, label, sortable: false, numeric: true)
}

pub view Figures(figures: Table) {
  live table = data_table.table(figures.rows.map(cells), row => row.label, columns(figures))

  <data_table.Table table={@table} label={figures.title} class="figures">
    view row(index, row) {
      <data_table.TableRow
        table={@table}
        index={index}
        row={row}
        cell={Cell}
        class.sum={row.record.is_sum}
      />
    }
  </data_table.Table>
}
