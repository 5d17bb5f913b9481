// The dialog that takes a month's GSTR-2B, and shows what it would do before it's saved.
import ../tax/calendar { month_title }
import ../tax/money { rupees }
import ../tax/statement_reading { StatementReading, read_statement }
import ../tax/trials { try_statement }
import ./commands
import ./desk
import ./import_form { PasteDialog, Problems }

pub view StatementForm(on.close) {
  var text = ""

  live reading = read_statement(@text)
  live is_ready = @reading.problems.is_empty()

  <PasteDialog
    title="Import GSTR-2B for {month_title(desk.sheet.context.month)}"
    verb="Use this statement"
    text={edit @text}
    is_ready={@is_ready}
    on.import={commands.set_statement(@reading.records)}
    on.close={on.close()}
  >
    view hint() {
      "Take the sheet of invoices (B2B) with its titles. Credit notes and amendments aren't read."
    }
    if @is_ready {
      <Preview reading={@reading}/>
    } else if not @text.is_blank() {
      <Problems problems={@reading.problems}/>
    }
  </PasteDialog>
}

view Preview(reading: StatementReading) {
  live sheet = try_statement(desk.shop, desk.month, reading.records)

  records = reading.records
  held = @sheet.purchases.count(line => line.outcome == :held)
  unentered = @sheet.findings.count(it => it.fate == :unentered)

  <div class="verdict" role="status">
    <p>
      <b>{records.size.with_noun("record", "records")}</b>
      ", with {rupees(records.sum(record => record.tax.total()))} of tax. Cash to pay would be "
      <b>{rupees(@sheet.account.set_off.cash.total())}</b>
    </p>
    if held > 0 {
      <p class="warning">"{held.with_noun("invoice", "invoices")} would be held back."</p>
    }
    if unentered > 0 {
      <p class="warning">"{unentered.with_noun("record isn't", "records aren't")} in the books."</p>
    }
    if desk.sheet.context.statements == :this_month {
      <p class="muted">"It replaces the statement that this month has."</p>
    }
    for at, remark in reading.remarks key at { <p class="muted">{remark}</p> }
  </div>
}
