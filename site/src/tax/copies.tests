// Compares what becomes of an invoice's copies with a plain model, over generated months.
import ./bringing_forward { start_next_month }
import ./entries { Category, Doubt, Entry }
import ./fixtures { local_gstin, purchase, shop_with }
import ./headings { Amounts }
import ./importing { Batch, read_batch }
import ./money { Rupees }
import ./register { Outcome }
import ./results { outcomes }
import ./rules { Rules, sample_rules }
import ./shop { Month, Shop }
import ./trials { try_adding }
import ./worksheet { work_out }

type Invoice = Int where 1 <= it <= 2
type Use = Category where it is :stock | :equipment | :vehicles
type Flaw = sound | unreported | wrong_heading

data Typed { invoice: Invoice, is_spaced: Bool, category: Use, flaw: Flaw, is_accepted: Bool }
data Period { blocked: List<Use>, copies: List<Typed> } where copies.size <= 5
type Periods = List<Period> where 1 <= it.size <= 4

fn Typed.entry(self) -> Entry {
  Entry {
    ..purchase(if @is_spaced { "k / {@invoice}" } else { "K/{@invoice}" }),
    value: 1_000 + Rupees(@invoice),  // This keeps the two from looking alike.
    tax: if @flaw == :wrong_heading { Amounts { interstate: 180 } } else { purchase().tax },
    category: @category,
    is_in_statement: @flaw != :unreported,
    accepted: if @is_accepted { [:blocked_earlier] } else { [] },
  }
}

fn shop_of(periods: [Period]) -> Shop {
  var books = shop_with([])
  books.months = periods.map(period => Month {
    rules: Rules { ..sample_rules, blocked: period.blocked.map(it => it) },
  })

  for at, period in periods { books.add(at, period.copies.map(it => it.entry())) }
  books
}

// Returns the position of the one copy that isn't "Entered twice", and what becomes of it, in a
// month that has some copy of an invoice which hasn't been claimed yet.
fn standing_copy(period: Period, invoice: Invoice, earlier: [Typed]) -> (Int?, Outcome) {
  copies = period.copies
  blocked = copies.find_where(it => it.invoice == invoice and period.blocked.has(it.category))
  if blocked is some(at) { return (at, :refused) }

  was_blocked = earlier.any(it => it.invoice == invoice and period.blocked.has(it.category))
  claimable = copies.find_where(
    it => it.invoice == invoice and it.flaw == :sound and (it.is_accepted or not was_blocked)
  )
  if claimable is some(at) { return (at, :counted) }
  (copies.find_where(it => it.invoice == invoice and it.flaw == :sound), :held)
}

test "of an invoice's copies, the right one is claimed, held or refused" (periods: Periods) {
  var earlier = List<Typed>(), claimed = Set<Int>()
  for month, sheet in work_out(shop_of(periods)) {
    period = periods[month]
    lines = sheet.purchases.sorted_by(line => line.entry.id)
    for invoice in 1..=2 {
      var standing = List<Int>()
      for at, line in lines {
        if period.copies[at].invoice == invoice and line.outcome != :duplicate { standing.push(at) }
      }

      if claimed.has(invoice) or period.copies.all(it => it.invoice != invoice) {
        expect standing == []
        continue
      }

      (position, outcome) = standing_copy(period, invoice, earlier)
      expect standing.map(at => lines[at].outcome) == [outcome]
      if position is some(at) { expect standing == [at] }
      if outcome == :counted { claimed.add(invoice) }
    }

    earlier.extend(period.copies)
  }
}

test "a wrong bill is held and brought forward only if the month has no right one" (
  periods: Periods,
) {
  for sheet in work_out(shop_of(periods)) {
    for line in sheet.purchases {
      if line.outcome != :held { continue }
      copies = sheet.purchases.filter(other => other.entry.value == line.entry.value)
      expect (line.entry.tax == purchase().tax) == copies.any(it => it.entry.tax == purchase().tax)
    }
  }
}

test "nothing in a later month changes an earlier month's return" (periods: Periods) {
  sheets = work_out(shop_of(periods))
  for count in 1..=periods.size {
    expect work_out(shop_of(periods[..count])) == sheets[..count]
  }
}

test "the first blocked copy is the one that's refused, whatever has been accepted about it" {
  car = Entry { ..purchase(), category: :vehicles }
  expect outcomes(shop_with([purchase(), Entry { ..car, accepted: Doubt.all.map(it => it) }, car]))
    == [:duplicate, :refused, :duplicate]
}

type Said = nothing | yes | no
type Rows = List<Invoice> where it.size <= 3

// The numbers are spaced as no copy on file has them.
fn batch_of(rows: [Invoice], said: Said, books: Shop, month: Size) -> Batch {
  (title, cell) = if said == :nothing { ("", "") } else { (",In GSTR-2B", ",{said.name}") }
  lines = rows.map(it => "Kaveri,{local_gstin},K /{it},04/12/2026,100{it},18,90,90{cell}")
  text = "Name,GSTIN,Number,Date,Taxable value,Rate,CGST,SGST{title}\n{lines.join("\n")}"
  read_batch(text, :purchase, books, month)
}

fn is_known_unreported(invoice: Invoice, periods: [Period]) -> Bool {
  on_file = periods.flat_map(period => period.copies.filter(it => it.invoice == invoice))
  not on_file.is_empty() and on_file.all(it => it.flaw == :unreported)
}

test "an imported row is in GSTR-2B as its list says, or else as its copies so far do" (
  periods: Periods,
  rows: Rows,
  said: Said,
) {
  books = shop_of(periods)
  for month in 0..periods.size {
    listed = rows.map(it => match said {
      :yes => true
      :no => false
      :nothing => not is_known_unreported(it, periods[..=month])
    })

    expect batch_of(rows, said, books, month).entries.map(it => it.is_in_statement) == listed
  }
}

test "a list that's silent on GSTR-2B never gets an invoice claimed that was marked as not in it" (
  periods: Periods,
  rows: Rows,
) {
  var books = shop_of(periods)
  month = periods.size - 1
  books.add(month, batch_of(rows, :nothing, books, month).entries)
  claimed = work_out(books)[month].purchases.filter(line => line.is_counted())
  for invoice in 1..=2 {
    if is_known_unreported(invoice, periods) {
      expect claimed.all(line => line.entry.value != 1_000 + Rupees(invoice))
    }
  }
}

test "a corrected bill takes the wrong one's place while both wait for GSTR-2B" {
  var books =
    shop_with([Entry { ..purchase(), tax: Amounts { interstate: 180 }, is_in_statement: false }])
  books.add(0, batch_of([1], :nothing, books, 0).entries)
  expect outcomes(books) == [:duplicate, :held]
  start_next_month(edit books)
  books.mark_reported(3)
  expect outcomes(books, month: 1) == [:counted]
}

test "a corrected bill that isn't in GSTR-2B yet takes the place of a wrong one that is" {
  var books = shop_with([
    Entry { ..purchase(), tax: Amounts { interstate: 180 } },
    Entry { ..purchase(), is_in_statement: false },
  ])
  expect outcomes(books) == [:duplicate, :held]
  start_next_month(edit books)
  books.mark_reported(3)
  expect outcomes(books, month: 1) == [:counted]
}

test "every row of an import is counted as a repeat, but for one of each invoice that's new" (
  periods: Periods,
  rows: Rows,
  said: Said,
) {
  books = shop_of(periods)
  on_file = periods.flat_map(period => period.copies.map(it => it.invoice))
  new_invoices = Set.of(rows.filter(it => not on_file.has(it)))
  for month in 0..periods.size {
    (_, added) = try_adding(books, month, batch_of(rows, said, books, month).entries)
    expect count_repeats(books, added) == rows.size - new_invoices.size
  }
}
