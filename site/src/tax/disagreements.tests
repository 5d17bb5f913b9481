// Which copy of an invoice or a note stands, when the copies disagree about its tax.
import ./entries { Entry }
import ./fixtures { customer_note, day, purchase, shop_with, supplier_note }
import ./headings { Amounts }
import ./money { Rupees }
import ./register { Outcome }
import ./results { outcomes }
import ./rules { sample_rules }
import ./shop { Month }
import ./worksheet { work_out }

type Few = Int where 1 <= it <= 3

// An early copy is dated March, so each of these months holds it back.
data Typed { document: Few, hundreds: Few, is_early: Bool }
data Period { copies: List<Typed> } where copies.size <= 6
type Periods = List<Period> where 1 <= it.size <= 3

fn sized(entry: Entry, hundreds: Int) -> Entry {
  half = Rupees(9 * hundreds)
  Entry { ..entry, value: Rupees(100 * hundreds), tax: Amounts { central: half, state: half } }
}

fn Typed.entry(self, sound: Entry) -> Entry {
  month = if @is_early { "2027-03" } else { "2026-12" }
  Entry { ..sized(sound, @hundreds), number: "N/{@document}", date: day("{month}-0{@document}") }
}

test "the copy that stands is the first of those that leave the most to pay" (periods: Periods) {
  sound = each(purchase(), customer_note(), supplier_note())
  var books = shop_with([]), counted = Set<Text>()
  books.months = periods.map(_ => Month { rules: sample_rules })
  for at, period in periods { books.add(at, period.copies.map(it => it.entry(sound))) }
  for at, sheet in work_out(books) {
    for number in ["N/1", "N/2", "N/3"] {
      copies = books.months[at].entries.filter(it => it.number == number)
      standing = sheet.lines().filter(it => it.entry.number == number and it.outcome != :duplicate)
      if copies.is_empty() or counted.has(number) {
        expect standing == []
        continue
      }

      due = copies.filter(it => it.date.year == 2026)
      (choices, outcome) = if due.is_empty() {
        (copies, Outcome.held)
      } else {
        (due, Outcome.counted)
      }

      taxes = choices.map(it => it.tax.total())
      safest = if sound.kind == :supplier_note { taxes.max() } else { taxes.min() }
      expect standing.map(it => it.outcome) == [outcome]
      expect standing[0].entry == choices.first_where(it => it.tax.total() == safest)
      if outcome == :counted { counted.add(number) }
    }
  }
}

test "a customer's notes are compared by what they'd count for, and not by what was billed" {
  overbilled = Entry { ..sized(customer_note(), 3), value: 100 }
  expect outcomes(shop_with([sized(customer_note(), 2), overbilled])) == [:duplicate, :counted]
}

test "of two lookalikes the first is claimed, whatever tax they and their copies have" {
  (first, other, again) = (each(1..=3), each(1..=3), each(1..=3))
  entries = [sized(purchase(), first), sized(purchase("K-1"), other), sized(purchase(), again)]
  expect outcomes(shop_with(entries))[1] == :held
}

test "a lookalike stays held when a smaller copy takes the place of the entry that it's like" {
  first = sized(each(purchase(), customer_note()), 2)
  expect outcomes(shop_with([first, Entry { ..first, number: "N/9" }, sized(first, 1)]))
    == [:duplicate, :held, :counted]
}

test "a note's larger copy is only a repeat if it would have to wait, and the smaller needn't" {
  unreported = Entry { ..sized(purchase("K/2"), 5), is_in_statement: false }
  notes = [supplier_note("K/1"), sized(supplier_note("K/2"), 2)]
  expect outcomes(shop_with([purchase(), unreported] + notes))
    == [:counted, :held, :counted, :duplicate]
}
