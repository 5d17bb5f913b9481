// What becomes of invoices once a shop has statements, which is compared with a plain model.
import json
import ./book { Book, Client, read_backup }
import ./bringing_forward { start_next_month }
import ./entries { Entry }
import ./fixtures { day, distant_gstin, purchase, reported, shop_reporting, supplier_note }
import ./headings { Amounts }
import ./money { Rupees }
import ./periods { Period, Periods, Typed, shop_of }
import ./questions { asks }
import ./register { Outcome }
import ./report { tables }
import ./results { outcomes }
import ./shop { Shop }
import ./statement { Record }
import ./worksheet { work_out }

// Returns the central and state tax that a copy in the last of these months could be claimed for.
fn claimable(typed: Typed, periods: [Period]) -> (Rupees, Rupees)? {
  was_blocked = periods.any(
    period => period.copies.any(it => it.invoice == typed.invoice and it.category == :food)
  )
  if was_blocked and not typed.is_accepted { return none }

  billed: Rupees = typed.half.amount
  if periods[periods.size - 1].is_rule_off { return (billed, billed) }
  if periods.all(it => it.statement is none) {
    return if typed.is_ticked { (billed, billed) } else { none }
  }

  record = try periods.filter_map(it => it.record(typed.invoice)).last()
  (central, state) = (record.central.amount, record.state.amount)
  agrees = (billed - central).abs() <= 1 and (billed - state).abs() <= 1
  if not record.is_available or not (agrees or typed.is_accepted) { return none }
  (min(billed, central), min(billed, state))
}

test "an invoice is claimed once, in the first month that can, for the least that it could be" (
  periods: Periods,
) {
  var claimed = Set<Int>()
  for at, sheet in work_out(shop_of(periods)) {
    var expected = Amounts {}
    for invoice in 1..=2 {
      copies = periods[at].copies.filter(it => it.invoice == invoice)
      least = copies.filter_map(it => claimable(it, periods[..=at])).min_by(it => it.0 + it.1)
      standing =
        sheet.purchases.filter(it => it.entry.number == "K/{invoice}" and it.outcome != :duplicate)
      if claimed.has(invoice) or copies.is_empty() {
        expect standing == []
      } else if copies.any(it => it.category == :food) {
        expect standing.map(it => it.outcome) == [:refused]
      } else if least is some((central, state)) {
        expect standing.map(it => it.outcome) == [:counted]
        expected = expected.plus(Amounts { central, state })
        claimed.add(invoice)
      } else {
        expect standing.map(it => it.outcome) == [:held]
      }
    }

    expect sheet.account.totals.purchases == expected
  }
}

test "giving a month a statement, or taking it away, leaves the earlier months as they were" (
  periods: Periods,
  other: Period,
) {
  sheets = work_out(shop_of(periods))
  for at in 0..periods.size {
    var books = shop_of(periods)
    books.set_statement(at, other.month().statement)
    expect work_out(books)[..at] == sheets[..at]
  }
}

test "the worksheet starts from what was billed, whatever the records take off" (periods: Periods) {
  for at, sheet in work_out(shop_of(periods)) {
    expect tables(sheet)[1].rows[0].central == periods[at].copies.sum(it => Rupees(it.half.amount))
  }
}

fn backup_of(books: Shop) -> Text {
  json.encode(Book { clients: [Client { id: 1, shop: books }], next_id: 2 })
}

test "a backup keeps each statement, and tells an empty one from none" (periods: Periods) {
  expect read_backup(backup_of(shop_of(periods))) == some([shop_of(periods)])
}

test "a backup is refused if a statement has an invoice twice" {
  expect read_backup(backup_of(shop_reporting([], [reported(), reported(purchase("k/ 1"))])))
    is none
}

test "a record is for one supplier's invoice, of one number and one financial year" {
  other = each(
    Record { ..reported(), gstin: distant_gstin },
    Record { ..reported(), number: "K-1" },
    Record { ..reported(), date: day("2026-03-31") },
  )
  expect outcomes(shop_reporting([purchase()], [other])) == [:held]
  expect outcomes(shop_reporting([purchase()], [Record { ..reported(), date: day("2026-04-01") }]))
    == [:counted]
}

test "a record under another heading holds its invoice, which earns nothing if that's accepted" {
  record = Record { ..reported(), tax: Amounts { interstate: 180 } }
  sheet = work_out(shop_reporting([purchase()], [record]))[0]
  expect asks(sheet.purchases[0], sheet.context) == [
    "Interstate tax is ₹0.00 on the bill, and ₹180.00 in GSTR-2B. Central tax is ₹90.00 on the bill, and ₹0.00 in GSTR-2B. State tax is ₹90.00 on the bill, and ₹0.00 in GSTR-2B. Which is right?",
  ]

  accepted =
    work_out(shop_reporting([Entry { ..purchase(), accepted: [:unlike_record] }], [record]))
  expect accepted[0].purchases[0].is_counted() and accepted[0].account.totals.purchases.total() == 0
}

test "a record doesn't excuse an invoice's other faults" {
  for (invoice, outcome) in [
    (Entry { ..purchase(), tax: Amounts { interstate: 180 } }, Outcome.held),
    (Entry { ..purchase(), date: day("2027-01-01") }, Outcome.held),
    (Entry { ..purchase(), date: day("2025-01-01") }, Outcome.refused),
  ] {
    expect outcomes(shop_reporting([invoice], [reported(invoice)])) == [outcome]
  }

  alike = [purchase(), purchase("K/2")]
  expect outcomes(shop_reporting(alike, alike.map(it => reported(it)))) == [:counted, :held]
}

test "a corrected bill is the one that's held, whatever GSTR-2B has so far" {
  wrong = Entry { ..purchase(), tax: Amounts { interstate: 180 } }
  records: List<Record> = each(
    [],
    [reported(wrong)],
    [Record { ..reported(), is_available: false }],
    [Record { ..reported(), tax: Amounts { central: 81, state: 81 } }],
  )
  var books = shop_reporting([wrong, purchase()], records)
  expect outcomes(books) == [:duplicate, :held]
  start_next_month(edit books)
  books.set_statement(1, [reported()])
  expect work_out(books)[1].account.totals.purchases == purchase().tax
}

test "a supplier's note needs no record, and isn't limited by one that has its number" {
  record = Record { ..reported(supplier_note()), tax: Amounts {} }
  sheet = work_out(shop_reporting([purchase(), supplier_note()], [reported(), record]))[0]
  expect sheet.account.totals.supplier_notes == supplier_note().tax
}
