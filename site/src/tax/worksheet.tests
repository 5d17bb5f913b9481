import ./bringing_forward { start_next_month }
import ./fixtures {
  customer_note, day, distant_gstin, purchase, sale, shop_with, supplier_note, unreported,
}
import ./results { notes_counted }

fn carried(shop: Shop) -> List<Amounts> {
  work_out(shop).map(sheet => sheet.account.set_off.credit_left)
}

test "each kind of entry goes to its own total" {
  large_sale = Entry { ..sale(), value: 3_000, tax: Amounts { central: 270, state: 270 } }
  sheet = work_out(shop_with([supplier_note(), large_sale, customer_note(), purchase()]))[0]
  expect sheet.account.tax_due == Amounts { central: 180, state: 180 }
  expect sheet.account.set_off.cash == Amounts { central: 99, state: 94 }
}

test "credit is carried into the next month, where the same invoice adds nothing" {
  var books = shop_with([purchase()])
  start_next_month(edit books)
  books.add(1, [purchase("K / 1")])
  expect carried(books) == [Amounts { central: 90, state: 95 }, Amounts { central: 90, state: 95 }]
}

test "a held invoice is brought forward, and its credit note follows it when it's claimed" {
  var books = shop_with([unreported(), supplier_note()])
  for _ in 0..3 { start_next_month(edit books) }
  books.mark_reported(books.months[2].entries[0].id)
  (before, after) = (Amounts { state: 5 }, Amounts { central: 81, state: 86 })
  expect carried(books) == [before, before, after, after]
  expect work_out(books).map(sheet => sheet.notes.map(line => line.outcome))
    == [[:waiting], [:waiting], [:counted], []]
}

test "settling both an invoice and its follower claims the invoice once" {
  var books = shop_with([unreported()])
  start_next_month(edit books)
  books.mark_reported(1)
  books.mark_reported(2)
  expect work_out(books).map(sheet => sheet.purchases[0].outcome) == [:counted, :duplicate]
}

test "a waiting note that's entered again takes the credit back once" {
  var books = shop_with([unreported(), supplier_note()])
  start_next_month(edit books)
  books.add(1, [supplier_note()])
  start_next_month(edit books)
  books.mark_reported(books.months[2].entries[0].id)
  expect carried(books)[2] == Amounts { central: 81, state: 86 }
}

test "copies of a note that name different invoices both wait, and the first to be claimed takes it" {
  other = Entry { ..unreported(), number: "K/2", value: 1_001 }
  var books = shop_with([unreported(), other, supplier_note("K/1"), supplier_note("K/2")])
  start_next_month(edit books)
  books.mark_reported(books.months[1].entries[1].id)
  start_next_month(edit books)
  books.mark_reported(books.months[2].entries[0].id)
  expect work_out(books).map(sheet => sheet.notes.map(line => line.outcome))
    == [[:waiting, :waiting], [:duplicate, :counted], []]
}

fn note_outcomes(shop: Shop) -> List<List<register.Outcome>> {
  work_out(shop).map(sheet => sheet.notes.sorted_by(it => it.entry.id).map(it => it.outcome))
}

test "a note isn't listed again while its invoice is refused, but is once that's held" {
  var books = shop_with([Entry { ..purchase(), category: :food }, supplier_note()])
  for _ in 0..2 { start_next_month(edit books) }
  books.add(2, [purchase()])
  expect note_outcomes(books) == [[:waiting], [], [:waiting]]
}

test "a held invoice's note is listed, though the month refuses a lookalike of that invoice" {
  var books = shop_with([unreported(), supplier_note()])
  start_next_month(edit books)
  books.add(1, [Entry { ..purchase("K-1"), category: :food }])
  expect note_outcomes(books) == [[:waiting], [:waiting]]
}

fn larger_note() -> Entry {
  Entry { ..supplier_note(), value: 200, tax: Amounts { central: 18, state: 18 } }
}

test "a note's larger copy counts, whichever months the copies have waited from" {
  var books = shop_with([unreported()])
  for _ in 0..2 { start_next_month(edit books) }
  books.mark_reported(3)
  books.add(each(0..=2), [supplier_note()])
  books.add(each(0..=2), [larger_note()])
  expect notes_counted(books) == [0, 0, 36]
}

test "a waiting note's copy that's dated next month is brought forward, and may be the one to count" {
  var books = shop_with([unreported(), supplier_note()])
  start_next_month(edit books)
  books.add(1, [Entry { ..larger_note(), date: day("2027-02-01") }])
  start_next_month(edit books)
  books.mark_reported(books.months[2].entries[0].id)
  expect note_outcomes(books) == [[:waiting], [:waiting, :held], [:duplicate, :counted]]
}

test "a note counts though its invoice has been entered again with a date in the next year" {
  var books = shop_with([purchase()])
  for _ in 0..4 { start_next_month(edit books) }
  april = day("2027-04-01")
  books.add(4, [Entry { ..purchase(), date: april }, Entry { ..supplier_note(), date: april }])
  expect carried(books)[4] == Amounts { central: 81, state: 86 }
}

// What GSTR-2B turns out to have differently from the bill.
type Difference = nothing | number | day | year | gstin
type Way = by_changing | by_adding | by_adding_and_deleting

fn as_reported(difference: Difference) -> Entry {
  match difference {
    :nothing => purchase()
    :number => purchase("K/26/1")
    :day => Entry { ..purchase(), date: day("2026-12-09") }
    :year => Entry { ..purchase(), date: day("2027-04-01") }
    :gstin => Entry { ..purchase(), gstin: distant_gstin, tax: Amounts { interstate: 180 } }
  }
}

test "however a held invoice is put right, its note counts in the month that claims it" {
  (reported, way, note_month) = (as_reported(each(Difference.all)), each(Way.all), each(0..=5))
  var books = shop_with([unreported()])
  for month in 0..=5 {
    if month == note_month { books.add(month, [supplier_note()]) }
    if month == 4 {
      held = books.months[month].entries[0].id
      books.save(month, if way == :by_changing { held } else { none }, reported)
      if way == :by_adding_and_deleting { books.remove(month, held) }
    }

    start_next_month(edit books)
  }

  for month, sheet in work_out(books) {
    expect sheet.account.totals.purchases.total() == if month == 4 { 180 } else { 0 }
    expect sheet.account.totals.supplier_notes.total()
      == if month == max(note_month, 4) { 18 } else { 0 }
  }
}

test "a note takes nothing back for a blocked invoice, though a lookalike of that is claimed" {
  (car, other) = (Entry { ..purchase(), category: :vehicles }, purchase("K/2"))
  books = shop_with([car, Entry { ..other, accepted: [:lookalike] }, supplier_note()])
  expect carried(books) == [Amounts { central: 90, state: 95 }]
}

test "a change to one month's rules leaves the months before it alone" {
  var books = shop_with([purchase(), sale()])
  start_next_month(edit books)
  books.months[1].rules.order.steps.clear()
  books.add(1, [sale()])
  expect work_out(books).map(sheet => sheet.account.set_off.cash.total()) == [0, 180]
}
