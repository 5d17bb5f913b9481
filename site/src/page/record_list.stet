// The GSTR-2B tab: each record, with what became of its invoice.
import fields
import icons { Icon }
import time { Date }
import extra/data_table
import ../tax/calendar { month_title, short_date }
import ../tax/headings { Heading }
import ../tax/money { Rupees }
import ../tax/reconciling { Fate, Finding }
import ../tax/report { record_totals }
import ./desk
import ./figures { Figure, Figures }
import ./statement_form { StatementForm }

data Listed {
  name: Text,
  gstin: Text,
  number: Text,
  date: Date,
  value: Rupees,
  interstate: Rupees,
  central: Rupees,
  state: Rupees,
  outcome: Text,
  fate: Fate,
  remarks: Text,
}

Listed is fields.Fields

fn listed(finding: Finding) -> Listed {
  record = finding.record
  Listed {
    name: record.supplier(),
    gstin: record.gstin,
    number: record.number,
    date: record.date,
    value: record.value,
    interstate: record.tax.interstate,
    central: record.tax.central,
    state: record.tax.state,
    outcome: finding.label(),
    fate: finding.fate,
    remarks: finding.remarks(desk.sheet.context.month).join(". "),
  }
}

fn columns() -> List<data_table.Column> {
  var made: List<data_table.Column> = [
    data_table.column("name", "Supplier", cell_class: "wrap", also_shows: ["gstin"]),
    data_table.column("date", "Number and date", also_shows: ["number"]),
    data_table.column("value", "Taxable value"),
  ]
  for heading in Heading.all { made.push(data_table.column(heading.name, heading.code)) }
  made + [
    data_table.column("outcome", "Outcome", filter: true, cell_class: "wrap", also_shows: [
      "remarks",
    ]),
  ]
}

pub view RecordList() {
  var is_importing = false

  live context = desk.sheet.context
  live has_statement = @context.statements == :this_month

  <section class="sheet stack records">
    <header class="sheet-title">
      <hgroup>
        <h2>"GSTR-2B for {month_title(@context.month)}"</h2>
        <p>
          if @context.rules.needs_statement {
            "From the first month with a statement, credit is claimed only as far as suppliers have reported it."
          } else {
            "This month's rules don't ask for GSTR-2B, so no invoice is held back or limited by it."
          }
        </p>
      </hgroup>
      if @has_statement {
        <button class="ghost danger" on.click={desk.set_statement(none)}>
          "Remove the statement"
        </button>
      }
      <button class="primary" on.click={@is_importing = true}>
        <Icon name={icons.sheet}/>"Import a statement"
      </button>
    </header>
    if desk.sheet.findings.is_empty() {
      <p class="empty">
        if @has_statement {
          "This month's statement is empty."
        } else {
          "None has been imported for this month."
        }
      </p>
    } else {
      <Records/>
    }
  </section>
  if not desk.sheet.findings.is_empty() {
    <section class="sheet stack">
      <hgroup>
        <h2>"Totals by outcome"</h2>
        <p>
          "These are the records' figures. An invoice that was billed for less is claimed for less."
        </p>
      </hgroup>
      <Figures figures={record_totals(desk.sheet)}/>
    </section>
  }
  if @is_importing { <StatementForm on.close={@is_importing = false}/> }
}

view Records() {
  live count = desk.sheet.findings.size
  live table = data_table.table(
    desk.sheet.findings.map(it => listed(it)),
    row => "{row.gstin} {row.date} {row.number}",
    columns(),
  )

  if @count > 5 or @table.shown_query.is_filtered() {
    <div class="row">
      <data_table.Search table={@table} label="Search"/>
      <data_table.Filter table={@table} field="outcome"/>
    </div>
  }
  <data_table.Table table={@table} label="GSTR-2B records">
    view cell(row, field) { <Cell row={row} field={field}/> }
  </data_table.Table>
  if @table.page_count > 1 or @count > 25 { <data_table.Footer table={@table}/> }
}

view Cell(row: Listed, field: Str) {
  match field {
    "name" => <div>
      <b>{row.name}</b>
      if row.gstin != row.name { " " <small>{row.gstin}</small> }
    </div>
    "date" => <div>{row.number} " " <small>{short_date(row.date)}</small></div>
    "value" => <Figure amount={row.value}/>
    "interstate" => <Figure amount={row.interstate}/>
    "central" => <Figure amount={row.central}/>
    "state" => <Figure amount={row.state}/>
    else => <div>
      <span class="badge" data-outcome={row.fate}>{row.outcome}</span> " "
      <small>{row.remarks}</small>
    </div>
  }
}
