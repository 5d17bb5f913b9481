// Lays a worksheet out as tables of figures, which the page shows and the download repeats.
import ./entries { Kind }
import ./headings { Amounts, Heading, Supply }
import ./money { Rupees, is_whole }
import ./reconciling { Fate }
import ./register { Line, Outcome }
import ./set_off { Step }
import ./statement { Record }
import ./worksheet { Worksheet, counted_tax }

pub type Weight = plain | sum

// What's taken away is negative, so that each column adds up as it's read.
pub data Row {
  label: Text,
  value: Rupees? = none,  // The taxable value.
  interstate: Rupees,
  central: Rupees,
  state: Rupees,
  weight: Weight = :plain,
}

pub fn Row.total(self) -> Rupees {
  claim result == @under(:interstate) + @under(:central) + @under(:state)

  @interstate + @central + @state
}

pub spec fn Row.under(self, heading: Heading) -> Rupees {
  match heading {
    :interstate => @interstate
    :central => @central
    :state => @state
  }
}

pub data Table { title: Text, rows: List<Row> }

pub fn tables(sheet: Worksheet) -> List<Table> {
  spec account = sheet.account
  claim result.size == 4

  // In every table, each heading's column adds up to the last row, which is the account's figure.
  claim every heading: Heading {
    add_up_to(result[0].rows, heading, account.tax_due.under(heading))
      and add_up_to(result[1].rows, heading, account.new_credit(heading))
      and add_up_to(result[2].rows, heading, account.set_off.cash.under(heading))
      and add_up_to(result[3].rows, heading, account.set_off.credit_left.under(heading))
  }

  claim is_payment(result[2].rows, sheet) and is_ledger(result[3].rows, sheet)
  claim if sheet.context.rules.order.in_whole_rupees { have_no_paise(result[2].rows) }

  [
    Table { title: "Tax on sales", rows: tax_rows(sheet) },
    Table { title: "Credit from purchases", rows: credit_rows(sheet) },
    Table { title: "Payment", rows: payment_rows(sheet) },
    Table { title: "Credit ledger", rows: ledger_rows(sheet) },
  ]
}

spec fn add_up_to(rows: [Row], heading: Heading, sum: Rupees) -> Bool {
  rows.last() is some(last)
    and last.under(heading) == sum
    and column(rows[..rows.size - 1], heading) == sum
}

spec fn column(rows: [Row], heading: Heading) -> Rupees { rows.sum(row => row.under(heading)) }

// The payment starts from the tax due, and never shows a credit paying a tax that it may not.
spec fn is_payment(rows: [Row], sheet: Worksheet) -> Bool {
  rows.size == 5 and every tax: Heading {
    rows[0].under(tax) == sheet.account.tax_due.under(tax) and every credit: Heading {
      paid = rows[1 + Int(credit)]
      paid.under(tax) == 0 or sheet.context.rules.order.steps.has(Step { credit, tax })
    }
  }
}

spec fn have_no_paise(rows: [Row]) -> Bool {
  every row in rows {
    row.value is none and every heading: Heading { is_whole(row.under(heading)) }
  }
}

// Its rows are the opening credit, the new credit, the credit used and what's carried forward.
spec fn is_ledger(rows: [Row], sheet: Worksheet) -> Bool {
  rows.size == 4 and every heading: Heading {
    rows[0].under(heading) == sheet.account.opening.credit.under(heading)
      and rows[1].under(heading) == sheet.account.new_credit(heading)
      and rows[2].under(heading) == -sheet.account.set_off.credit_used.under(heading)
  }
}

fn tax_rows(sheet: Worksheet) -> List<Row> {
  claim every heading: Heading {
    add_up_to(result, heading, sheet.account.tax_due.under(heading))
  }

  account = sheet.account
  var rows = sales_rows(sheet)
  rows.push(notes_row("Credit notes to customers", sheet.notes, :customer_note))
  add_unless_nil(
    edit rows,
    row("Credit notes brought forward", account.opening.unused_notes).negated(),
  )
  add_unless_nil(edit rows, row("Credit to repay", account.credit_repaid))
  add_unless_nil(edit rows, row("Credit notes carried forward", account.unused_notes))
  add_unless_nil(edit rows, rounding_row(sheet))
  ending_with(rows, row("Tax due", account.tax_due))
}

fn rounding_row(sheet: Worksheet) -> Row {
  Row {
    label: "Rounding",
    interstate: sheet.account.rounding(:interstate),
    central: sheet.account.rounding(:central),
    state: sheet.account.rounding(:state),
  }
}

fn sales_rows(sheet: Worksheet) -> List<Row> {
  claim every heading: Heading {
    column(result, heading) == sheet.account.totals.sales.under(heading)
  }

  proof every_sale_is_in_a_row(sheet.sales)
  Supply.all.map(supply => {
    lines_row("{supply.label} sales", sheet.sales.filter(line => line.supply == supply))
  })
}

fn credit_rows(sheet: Worksheet) -> List<Row> {
  claim every heading: Heading {
    add_up_to(result, heading, sheet.account.new_credit(heading))
  }

  var rows = invoice_rows(sheet)
  rows.push(notes_row("Credit notes from suppliers", sheet.notes, :supplier_note))
  add_unless_nil(edit rows, row("Repaid as tax", sheet.account.credit_repaid))
  ending_with(rows, new_credit_row(sheet))
}

fn invoice_rows(sheet: Worksheet) -> List<Row> {
  claim every heading: Heading {
    column(result, heading) == sheet.account.totals.purchases.under(heading)
  }

  proof every_invoice_is_in_a_row(sheet.purchases)
  excess = beyond_records(sheet.purchases)
  var rows: List<Row> = [
    lines_row("Invoices entered", sheet.purchases).plus(excess),
    lines_row("Entered twice", with_outcome(sheet.purchases, :duplicate)).negated(),
    lines_row("Held back", with_outcome(sheet.purchases, :held)).negated(),
    lines_row("Not claimable", with_outcome(sheet.purchases, :refused)).negated(),
  ]
  add_unless_nil(edit rows, row("More than GSTR-2B has", excess).negated())
  rows
}

// Returns the tax that was billed and isn't claimed, on the invoices that are.
fn beyond_records(invoices: [Line]) -> Amounts {
  var excess = Amounts {}
  for line in invoices {
    if line.record is not none { excess = excess.plus(line.entry.tax.beyond(line.tax)) }
  }

  excess
}

fn payment_rows(sheet: Worksheet) -> List<Row> {
  claim is_payment(result, sheet)
  claim if sheet.context.rules.order.in_whole_rupees { have_no_paise(result) }
  claim every heading: Heading {
    add_up_to(result, heading, sheet.account.set_off.cash.under(heading))
  }

  done = sheet.account.set_off
  by_credit =
    Heading.all.map(credit => row("Paid by {credit.word} credit", done.paid_by(credit)).negated())
  proof set_off.payments_add_up(done.transfers, sheet.context.rules.order)
  proof if sheet.account.in_whole_rupees { set_off.whole_payments_add_up(done.transfers) }
  ending_with([row("Tax due", sheet.account.tax_due)] + by_credit, row("Cash to pay", done.cash))
}

fn ledger_rows(sheet: Worksheet) -> List<Row> {
  [
    row("Opening credit", sheet.account.opening.credit),
    new_credit_row(sheet),
    row("Credit used", sheet.account.set_off.credit_used).negated(),
    row("Carried forward", sheet.account.set_off.credit_left).as_sum(),
  ]
}

fn new_credit_row(sheet: Worksheet) -> Row {
  Row {
    label: "New credit",
    interstate: sheet.account.new_credit(:interstate),
    central: sheet.account.new_credit(:central),
    state: sheet.account.new_credit(:state),
  }
}

fn notes_row(label: Str, notes: [Line], kind: Kind) -> Row {
  claim every heading: Heading { result.under(heading) == -counted_tax(notes, kind, heading) }

  lines_row(label, notes.filter(line => line.is_counted() and line.entry.kind == kind)).negated()
}

fn with_outcome(lines: [Line], outcome: Outcome) -> List<Line> {
  lines.filter(line => line.outcome == outcome)
}

fn add_unless_nil(edit rows: List<Row>, added: Row) {
  claim every heading: Heading {
    column(rows, heading) == column(old rows, heading) + added.under(heading)
  }

  if added.interstate != 0 or added.central != 0 or added.state != 0 { rows.push(added) }
}

fn ending_with(rows: [Row], sum: Row) -> List<Row> { rows + [sum.as_sum()] }

pub fn lines_row(label: Str, lines: [Line]) -> Row {
  claim every heading: Heading { result.under(heading) == tax_of(lines, heading) }

  var tax = Amounts {}
  for line in lines { tax = tax.plus(line.tax) }
  Row { ..row(label, tax), value: lines.sum(line => line.entry.value) }
}

// Adds up the records that a month lists, by what became of their invoices.
pub fn record_totals(sheet: Worksheet) -> Table {
  rows = Fate.all.filter_map(fate => {
    records = sheet.findings.filter(it => it.fate == fate).map(it => it.record)
    if records.is_empty() { none } else { some(records_row(fate.label, records)) }
  })

  total = records_row("Total", sheet.findings.map(it => it.record))
  Table { title: "GSTR-2B by outcome", rows: ending_with(rows, total) }
}

pub fn records_row(label: Str, records: [Record]) -> Row {
  var tax = Amounts {}
  for record in records { tax = tax.plus(record.tax) }
  Row { ..row(label, tax), value: records.sum(record => record.value) }
}

fn row(label: Str, tax: Amounts) -> Row {
  Row { label, interstate: tax.interstate, central: tax.central, state: tax.state }
}

fn Row.plus(self, tax: Amounts) -> Row {
  Row {
    ..self,
    interstate: @interstate + tax.interstate,
    central: @central + tax.central,
    state: @state + tax.state,
  }
}

fn Row.negated(self) -> Row {
  Row {
    ..self,
    value: @value.map(it => -it),
    interstate: -@interstate,
    central: -@central,
    state: -@state,
  }
}

fn Row.as_sum(self) -> Row { Row { ..self, weight: :sum } }

spec fn tax_of(lines: [Line], heading: Heading) -> Rupees {
  lines.sum(line => line.tax.under(heading))
}

proof fn every_sale_is_in_a_row(sales: [Line]) {
  require every line in sales {
    line.entry.kind == :sale and line.is_counted() and line.supply is not none
  }

  claim every heading: Heading {
    counted_tax(sales, :sale, heading)
      == tax_of(sales.filter(line => line.supply == Supply.local), heading)
        + tax_of(sales.filter(line => line.supply == Supply.interstate), heading)
  }

  if sales.size > 0 { every_sale_is_in_a_row(sales[..sales.size - 1]) }
}

proof fn every_invoice_is_in_a_row(invoices: [Line]) {
  require every line in invoices { line.entry.kind == :purchase and line.outcome != :waiting }
  claim every heading: Heading {
    counted_tax(invoices, :purchase, heading)
      == tax_of(invoices, heading)
        - tax_of(invoices.filter(line => line.outcome == :duplicate), heading)
        - tax_of(invoices.filter(line => line.outcome == :held), heading)
        - tax_of(invoices.filter(line => line.outcome == :refused), heading)
  }

  if invoices.size > 0 { every_invoice_is_in_a_row(invoices[..invoices.size - 1]) }
}
