// The GSTR-2B tab: each record, with what became of its invoice.
import fields
import icons { Icon }
import extra/data_table
import ../tax/calendar { month_title }
import ../tax/reconciling { Fate, Finding }
import ../tax/report { record_totals }
import ./commands
import ./desk
import ./figures { Figures }
import ./listing { Below, Bill, BillCell, Listing }
import ./statement_form { StatementForm }

data Listed { name: Text, gstin: Text, bill: Bill, outcome: Text, fate: Fate, remarks: Text }

Listed is fields.Fields

fn listed(finding: Finding) -> Listed {
  record = finding.record
  Listed {
    name: record.supplier(),
    gstin: record.gstin,
    bill: Bill(record.number, record.date, record.value, record.tax),
    outcome: finding.label(),
    fate: finding.fate,
    remarks: finding.remarks(desk.sheet.context.month).join(". "),
  }
}

fn columns() -> List<data_table.Column> {
  [listing.name_column("Supplier", "gstin"), listing.date_column(), listing.value_column()]
    + listing.tax_columns()
    + [listing.outcome_column(["remarks"])]
}

pub view RecordList() {
  var is_importing = false

  live context = desk.sheet.context
  live has_statement = @context.statements == :this_month

  <section class="sheet stack records">
    <header class="sheet-title">
      <hgroup>
        <h2>"GSTR-2B for {month_title(@context.month)}"</h2>
        <p>
          if @context.rules.needs_statement {
            "From the first month with a statement, credit is claimed only as far as suppliers have reported it."
          } else {
            "This month's rules don't ask for GSTR-2B, so no invoice is held back or limited by it."
          }
        </p>
      </hgroup>
      if @has_statement {
        <button class="ghost danger" on.click={commands.set_statement(none)}>
          "Remove the statement"
        </button>
      }
      <button class="primary" on.click={@is_importing = true}>
        <Icon name={icons.sheet}/>"Import a statement"
      </button>
    </header>
    if desk.sheet.findings.is_empty() {
      <p class="empty">
        if @has_statement {
          "This month's statement is empty."
        } else {
          "None has been imported for this month."
        }
      </p>
    } else {
      <Records/>
    }
  </section>
  if not desk.sheet.findings.is_empty() {
    <section class="sheet stack">
      <hgroup>
        <h2>"Totals by outcome"</h2>
        <p>
          "These are the records' figures. An invoice that was billed for less is claimed for less."
        </p>
      </hgroup>
      <Figures figures={record_totals(desk.sheet)}/>
    </section>
  }
  if @is_importing { <StatementForm on.close={@is_importing = false}/> }
}

view Records() {
  live table = data_table.table(
    desk.sheet.findings.map(it => listed(it)),
    row => "{row.gstin} {row.bill.date} {row.bill.number}",
    columns(),
  )

  <Listing table={@table} label="GSTR-2B records" cell={Cell}/>
}

view Cell(row: Listed, field: Text) {
  match field {
    "name" => <div>
      <b>{row.name}</b>
      if row.gstin != row.name { " " <Below text={row.gstin}/> }
    </div>
    "outcome" => <div>
      <span class="badge" data-outcome={row.fate}>{row.outcome}</span> " "
      <Below text={row.remarks}/>
    </div>
    else => <BillCell bill={row.bill} field={field}/>
  }
}
