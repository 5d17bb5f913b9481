// Plays drawn sessions of what the page lets a consultant do, and checks the shop after each step.
import ./fixtures { customer_note, day, purchase, sale, shop_with, supplier_note }
import ./money { Rupees }
import ./register { Line }
import ./report { Table, tables }
import ./worksheet { start_next_month, work_out }

type Number = Int where 1 <= it <= 2
type Flaw = sound | unreported | blocked | odd_amount | next_month

type Typed =
  | sale
  | invoice(Number, Flaw)
  | customer_note(Number, Flaw)
  | supplier_note(Number, against: Number)

// A step's number picks one of the lines that the open month shows.
type Action =
  | add(Typed)
  | change(u8, Typed)
  | delete(u8)
  | accept(u8)
  | mark_reported(u8)
  | need_statement(Bool)
  | start_next_month

type Actions = List<Action> where it.size <= 20

fn Typed.entry(self) -> Entry {
  match self {
    :sale => sale()
    :invoice(number, flaw) => spoiled(purchase("K/{number}"), number, flaw)
    :customer_note(number, flaw) =>
      spoiled(Entry { ..customer_note(), number: "CN/{number}" }, number, flaw)
    :supplier_note(number, against) =>
      spoiled(Entry { ..supplier_note("K/{against}"), number: "KC/{number}" }, number, :sound)
  }
}

fn spoiled(sound: Entry, number: Number, flaw: Flaw) -> Entry {
  entry = Entry { ..sound, value: sound.value + Rupees(number) }  // So that no two look alike.
  match flaw {
    :sound => entry
    :unreported => Entry { ..entry, is_in_statement: false }
    :blocked => Entry { ..entry, category: :food }
    :odd_amount => Entry { ..entry, value: entry.value * 2 }
    :next_month => Entry { ..entry, date: day("2027-01-04") }
  }
}

// Takes the step in the latest month, if that has a line to take it on.
fn take_step(edit books: Shop, action: Action) {
  month = books.months.size - 1
  lines = work_out(books)[month].lines()
  match action {
    :add(typed) => books.save(month, none, typed.entry())
    :change(place, typed) => {
      entry = typed.entry()
      line = pick(lines.filter(it => it.entry.kind == entry.kind), place) else return
      books.save(month, line.entry.id, entry)
    }
    :delete(place) => if pick(lines, place) is some(line) { books.remove(line.entry.id) }
    :mark_reported(place) => {
      line = pick(lines.filter(it => it.outcome == :held), place) else return
      books.mark_reported(line.entry.id)
    }
    :accept(place) => {
      doubtful = lines.filter(it => it.doubts.any(doubt => doubt.can_be_accepted))
      line = pick(doubtful, place) else return
      books.set_accepted(line.entry.id, line.entry.accepted + line.doubts)
    }
    :need_statement(is_needed) => books.months[month].rules.needs_statement = is_needed
    :start_next_month => start_next_month(edit books)
  }
}

fn pick(lines: [Line], place: u8) -> Line? { lines.get(Int(place) % max(lines.size, 1)) }

fn figures(books: Shop) -> List<List<Table>> { work_out(books).map(sheet => tables(sheet)) }

// December has two invoices that aren't in GSTR-2B and these notes, and January claims the first.
fn with_waiting_notes(notes: [(Number, Number)]) -> Shop {
  invoices = [Typed.invoice(1, :unreported).entry(), Typed.invoice(2, :unreported).entry()]
  var books = shop_with(
    invoices + notes.map(((number, against)) => Typed.supplier_note(number, against).entry())
  )
  start_next_month(edit books)
  books.mark_reported(books.months[1].entries[0].id)
  books
}

type Notes = List<(Number, Number)> where it.size <= 3

test "nothing that's done in the latest month changes an earlier month's figures" (
  notes: Notes,
  actions: Actions,
) {
  var books = with_waiting_notes(notes)
  for action in actions {
    (before, earlier) = (figures(books), books.months.size - 1)
    take_step(edit books, action)
    expect figures(books)[..earlier] == before[..earlier]
    expect books.has_no_repeats()
  }
}

test "a note that has waited moves to the month in which it's changed" {
  var books = shop_with([Entry { ..purchase(), is_in_statement: false }, supplier_note()])
  start_next_month(edit books)
  books.mark_reported(3)
  (unchanged, december) = (copy books, figures(books)[0])
  books.save(1, 2, supplier_note())
  expect books == unchanged

  books.save(1, 2, supplier_note("K/9"))
  expect figures(books)[0] == december
  expect work_out(books).map(sheet => sheet.account.totals.supplier_notes.total()) == [0, 18]
}
