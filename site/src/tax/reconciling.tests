import ./bringing_forward { start_next_month }
import ./entries { Entry }
import ./fixtures { purchase, reported, shop_reporting, supplier_note }
import ./money { Rupees }
import ./periods { Periods, shop_of }
import ./report { record_totals }
import ./worksheet { Worksheet, work_out }

// The invoice's fate and the month that decided it, as the purchases in these months show them.
fn expected_fate(invoice: Int, sheets: [Worksheet]) -> (Fate, YearMonth?) {
  var found: (Fate, YearMonth?) = (:unentered, none)
  for at, sheet in sheets {
    outcomes = sheet.purchases.filter(it => it.entry.number == "K/{invoice}").map(it => it.outcome)
    month = sheet.context.month
    if outcomes.has(:counted) {
      return (if at == sheets.size - 1 { :claimed } else { :claimed_earlier }, month)
    }

    if outcomes.has(:refused) { found = (:refused, month) }
    if outcomes.has(:held) { found = (:held, month) }
  }

  found
}

test "a month lists its own records, and earlier ones until they're entered" (periods: Periods) {
  sheets = work_out(shop_of(periods))
  for at, sheet in sheets {
    for invoice in 1..=2 {
      listed = sheet.findings.filter(it => it.record.number == "k / {invoice}")
      is_entered = periods[..=at].any(period => period.copies.any(it => it.invoice == invoice))
      latest = periods[..=at].find_last_where(it => it.record(invoice) is not none)
      if latest is some(own) and (own == at or not is_entered) {
        expect listed.map(it => (it.fate, it.decided_in)) == [expected_fate(invoice, sheets[..=at])]
        expect listed[0].reported_in == sheets[own].context.month
        expect listed[0].record.tax.state == periods[own].record(invoice)?.state.amount
        expect (listed[0].fate == :unentered) == not is_entered
      } else {
        expect listed == []
      }
    }
  }
}

test "each outcome's total is that of its records, and they add up" (periods: Periods) {
  for sheet in work_out(shop_of(periods)) {
    for row in record_totals(sheet).rows {
      own = sheet.findings.filter(it => row.label == "Total" or it.fate.label == row.label)
      expect row.central == own.sum(it => Rupees(it.record.tax.central))
      expect row.state == own.sum(it => Rupees(it.record.tax.state))
      expect row.value == own.sum(it => Rupees(it.record.value))
    }

    expect record_totals(sheet).rows.sum(row => row.total())
      == sheet.findings.sum(it => Rupees(it.record.tax.total())) * 2
  }
}

test "a note or a lookalike doesn't put a record in the books" {
  books =
    shop_reporting([purchase("K-1"), Entry { ..supplier_note(), number: "K/1" }], [reported()])
  expect work_out(books)[0].findings.map(it => it.fate) == [:unentered]
}

test "a record names any other month that it's from, or that last had its invoice" {
  (car, other) = (Entry { ..purchase("K/2"), value: 1_001, category: :vehicles }, purchase("K/3"))
  var books = shop_reporting([purchase(), car], [reported(), reported(other)])
  start_next_month(edit books)
  books.set_statement(1, [reported(), Record { ..reported(car), is_available: false }])
  sheet = work_out(books)[1]
  expect sheet.findings.map(it => ([it.label()] + it.remarks(sheet.context.month)).join(". ")) == [
    "Not in the books. From December 2026",
    "Claimed in December 2026",
    "Not claimable. Unavailable in GSTR-2B. Last entered in December 2026",
  ]
}
