// Which entries are doubted because they may be another one, entered with a slip.
import ./entries { Entry }
import ./fixtures { customer_note, day, purchase, sale, shop_with }
import ./money { Rupees }
import ./results { lines, outcomes }
import ./rules { sample_rules }
import ./shop { Month, Shop }
import ./states { State }

// Only its number can make this look like `purchase`.
fn later_purchase(number: Str) -> Entry {
  Entry { ..purchase(number), date: day("2026-12-05"), value: 1_001 }
}

test "an invoice that's entered again with other punctuation is held" {
  for (first, again) in [("26-27/001", "2627001"), ("1001", "1,001"), ("1001", "'1001")] {
    expect outcomes(shop_with([purchase(first), later_purchase(again)])) == [:counted, :held]
  }
}

test "a local sale that's entered again is doubted, though only one names the shop's state" {
  books = shop_with([sale(), Entry { ..sale(), destination: :karnataka }])
  expect lines(books).map(line => line.doubts) == [[], [:lookalike]]
}

const characters = "A0012"
const marks = `!"#$%&'()*+,-./:;<=>?@[\]^_{|}~ –—−’“”·•`

// A character of an invoice's number, and the mark that goes before it in each of two entries.
data Written { character: u8, one: u8?, other: u8? }
type Number = List<Written> where 1 <= it.size <= 6

fn pick(choices: Str, place: u8?) -> Text {
  all = choices.char_list()
  if place is some(at) { "{all[Int(at) % all.size]}" } else { "" }
}

test "an invoice is claimed once, however its number is punctuated" (number: Number) {
  one = number.map(it => pick(marks, it.one) + pick(characters, it.character)).join("")
  other = number.map(it => pick(marks, it.other) + pick(characters, it.character)).join("")
  expect outcomes(shop_with([purchase(one), later_purchase(other)])).count(it => it == :counted)
    == 1
}

test "invoices whose numbers are different numbers are both claimed" (one: u16, other: u16) {
  expect (outcomes(shop_with([purchase("K/{one}"), later_purchase("K/{other}")]))
      == [:counted, :counted])
    == (one != other)
}

test "a sale or a customer's note looks like another just if the goods went to the same state" {
  places: List<State?> = [none, :karnataka, :goa, :kerala]
  (one, other, entry) = (each(places), each(places), each(sale(), customer_note()))
  books = shop_with([
    Entry { ..entry, destination: one },
    Entry { ..entry, destination: other, number: entry.number.replace("1", "2") },
  ])

  is_same_state = (one else State.karnataka) == (other else State.karnataka)
  expect lines(books)[1].doubts.has(:lookalike) == is_same_state
}

type Few = Int where 1 <= it <= 3
data Typed { number: Few, has_dash: Bool, day: Few, amount: Few, is_blocked: Bool }
data Period { invoices: List<Typed> } where invoices.size <= 4
type Periods = List<Period> where 1 <= it.size <= 3

fn Typed.entry(self) -> Entry {
  Entry {
    ..purchase("K{if @has_dash { "-" } else { "/" }}{@number}"),
    date: day("2026-12-0{@day}"),
    value: 1_000 + Rupees(@amount),
    category: if @is_blocked { :vehicles } else { :stock },
  }
}

// They're all from one supplier, and in one financial year.
fn Typed.looks_like(self, other: Typed) -> Bool {
  @number == other.number or (@day == other.day and @amount == other.amount)
}

fn shop_of(periods: [Period]) -> Shop {
  var books = shop_with([])
  books.months = periods.map(_ => Month { rules: sample_rules })
  for at, period in periods { books.add(at, period.invoices.map(it => it.entry())) }
  books
}

test "an invoice is claimed just if it looks like none that's been claimed or blocked" (
  periods: Periods,
) {
  books = shop_of(periods)
  var claimed = List<Typed>(), blocked = Map<Text, Typed>()
  for month, period in periods {
    // The month's first blocked copy of an invoice stands for the others.
    for typed in period.invoices.reversed() {
      if typed.is_blocked { blocked[typed.entry().number] = typed }
    }

    for at, line in lines(books, month) {
      typed = period.invoices[at]
      expect line.is_counted() == not (claimed + blocked.values()).any(it => it.looks_like(typed))
      if line.is_counted() { claimed.push(typed) }
    }
  }
}

test "an invoice that was accepted as a lookalike is still claimed only once" {
  accepted = Entry { ..purchase("K/2"), accepted: [:lookalike] }
  expect outcomes(shop_with([purchase(), accepted, later_purchase("K-2")]))
    == [:counted, :counted, :held]
}

fn claimed_ids(books: Shop, month: Size) -> List<Int> {
  lines(books, month).filter(line => line.is_counted()).map(line => line.entry.id)
}

test "whatever has been accepted, adding a lookalike of a claimed invoice changes no claim" (
  periods: Periods,
  answers: List<u8>,
  added: Typed,
) {
  var books = shop_of(periods)
  month = periods.size - 1
  for answer in answers[..min(answers.size, 3)] {
    held = lines(books, month).filter(line => line.doubts == [:lookalike])
    if held.is_empty() { break }
    books.set_accepted(month, held[Int(answer) % held.size].entry.id, [:lookalike])
  }

  before = claimed_ids(books, month)
  for at, line in lines(books, month) {
    if not line.is_counted() { continue }
    again = Typed { ..added, number: periods[month].invoices[at].number, is_blocked: false }
    var with_copy = copy books
    with_copy.add(month, [again.entry()])
    expect claimed_ids(with_copy, month) == before
  }
}

test "a held lookalike is only a repeat once a corrected copy of it is claimed" {
  expect outcomes(shop_with([purchase(), purchase("K/2"), later_purchase("K/2")]))
    == [:counted, :duplicate, :counted]
}
