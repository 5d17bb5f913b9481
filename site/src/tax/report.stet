// Lays a worksheet out as tables of figures, which the page shows and the download repeats.
import ./entries { Kind }
import ./headings { Amounts, Heading, Supply }
import ./money { Rupees }
import ./register { Line, Outcome }
import ./worksheet { Worksheet }

pub type Weight = plain | sum

// What's taken away is negative, so that each column adds up as it's read.
pub data Row {
  label: Text,
  value: Rupees? = none,  // The taxable value.
  interstate: Rupees,
  central: Rupees,
  state: Rupees,
  weight: Weight = :plain,
}

pub fn Row.total(self) -> Rupees { @interstate + @central + @state }

pub data Table { title: Text, rows: List<Row> }

pub fn tables(sheet: Worksheet) -> List<Table> {
  [
    Table { title: "Tax on sales", rows: tax_rows(sheet) },
    Table { title: "Credit from purchases", rows: credit_rows(sheet) },
    Table { title: "Payment", rows: payment_rows(sheet) },
    Table { title: "Credit ledger", rows: ledger_rows(sheet) },
  ]
}

fn tax_rows(sheet: Worksheet) -> List<Row> {
  account = sheet.account
  var rows = Supply.all.map(supply => {
    counted_row("{supply.label} sales", sheet.sales.filter(line => line.supply == supply))
  })

  rows.push(
    counted_row("Credit notes to customers", of_kind(sheet.notes, :customer_note)).negated()
  )
  rows.extend(
    [
      row("Credit notes brought forward", account.opening.unused_notes).negated(),
      row("Credit to repay", account.credit_repaid),
      row("Credit notes carried forward", account.unused_notes),
    ].filter(it => it.total() != 0)
  )
  rows + [row("Tax due", account.tax_due).as_sum()]
}

fn credit_rows(sheet: Worksheet) -> List<Row> {
  var rows: List<Row> = [lines_row("Invoices entered", sheet.purchases)]
  for (label, outcome) in [
    ("Entered twice", Outcome.duplicate),
    ("Held back", :held),
    ("Not claimable", :refused),
  ] {
    rows.push(lines_row(label, sheet.purchases.filter(line => line.outcome == outcome)).negated())
  }

  rows.push(
    counted_row("Credit notes from suppliers", of_kind(sheet.notes, :supplier_note)).negated()
  )
  repaid = row("Repaid as tax", sheet.account.credit_repaid)
  if repaid.total() != 0 { rows.push(repaid) }
  rows + [new_credit_row(sheet).as_sum()]
}

fn payment_rows(sheet: Worksheet) -> List<Row> {
  done = sheet.account.set_off
  by_credit = Heading.all.map(credit => {
    var paid = Amounts {}
    for transfer in done.transfers {
      if transfer.step.credit == credit { paid.add(transfer.step.tax, transfer.amount) }
    }

    row("Paid by {credit.word} credit", paid).negated()
  })

  [row("Tax due", sheet.account.tax_due)] + by_credit + [row("Cash to pay", done.cash).as_sum()]
}

fn ledger_rows(sheet: Worksheet) -> List<Row> {
  [
    row("Opening credit", sheet.account.opening.credit),
    new_credit_row(sheet),
    row("Credit used", sheet.account.set_off.credit_used).negated(),
    row("Carried forward", sheet.account.set_off.credit_left).as_sum(),
  ]
}

fn new_credit_row(sheet: Worksheet) -> Row {
  Row {
    label: "New credit",
    interstate: sheet.account.new_credit(:interstate),
    central: sheet.account.new_credit(:central),
    state: sheet.account.new_credit(:state),
  }
}

fn of_kind(lines: [Line], kind: Kind) -> List<Line> {
  lines.filter(line => line.entry.kind == kind)
}

fn counted_row(label: Str, lines: [Line]) -> Row {
  lines_row(label, lines.filter(line => line.is_counted()))
}

pub fn lines_row(label: Str, lines: [Line]) -> Row {
  var tax = Amounts {}
  for line in lines { tax = tax.plus(line.tax) }
  Row { ..row(label, tax), value: lines.sum(line => line.entry.value) }
}

fn row(label: Str, tax: Amounts) -> Row {
  Row { label, interstate: tax.interstate, central: tax.central, state: tax.state }
}

fn Row.negated(self) -> Row {
  Row {
    ..self,
    value: @value.map(it => -it),
    interstate: -@interstate,
    central: -@central,
    state: -@state,
  }
}

fn Row.as_sum(self) -> Row { Row { ..self, weight: :sum } }
