// Plays drawn sessions of what the page lets a consultant do, and checks the shop after each step.
import json
import ./book { Book, Client, has_no_repeats, read_backup }
import ./bringing_forward { start_next_month }
import ./entries { Kind }
import ./fixtures { customer_note, day, purchase, reported, sale, shop_with, supplier_note }
import ./money { Rupees }
import ./questions { asks }
import ./register { Line, Outcome }
import ./report { Table, tables }
import ./results { notes_counted }
import ./worksheet { work_out }

type Number = Int where 1 <= it <= 2
type Flaw = sound | unreported | blocked | odd_amount | next_month

type Typed =
  | sale
  | invoice(Number, Flaw)
  | customer_note(Number, Flaw)
  | supplier_note(Number, against: Number)

// A step's number picks one of the lines that the open month shows.
type Action =
  | add(Typed)
  | change(u8, Typed)
  | delete(u8)
  | accept(u8)
  | mark_reported(u8)
  | need_statement(Bool)
  | set_statement(Set<Number>?)
  | start_next_month

type Actions = List<Action> where it.size <= 20

fn Typed.entry(self) -> Entry {
  match self {
    :sale => sale()
    :invoice(number, flaw) => spoiled(purchase("K/{number}"), number, flaw)
    :customer_note(number, flaw) =>
      spoiled(Entry { ..customer_note(), number: "CN/{number}" }, number, flaw)
    :supplier_note(number, against) =>
      spoiled(Entry { ..supplier_note("K/{against}"), number: "KC/{number}" }, number, :sound)
  }
}

fn spoiled(sound: Entry, number: Number, flaw: Flaw) -> Entry {
  entry = Entry { ..sound, value: sound.value + Rupees(number) }  // So that no two look alike.
  match flaw {
    :sound => entry
    :unreported => Entry { ..entry, is_in_statement: false }
    :blocked => Entry { ..entry, category: :food }
    :odd_amount => Entry { ..entry, value: entry.value * 2 }
    :next_month => Entry { ..entry, date: day("2027-01-04") }
  }
}

fn take_step(edit books: Shop, action: Action) {
  take_step_in(edit books, books.months.size - 1, action)
}

// This does nothing if the month has no line to take the step on.
fn take_step_in(edit books: Shop, month: Size, action: Action) {
  lines = work_out(books)[month].lines()
  match action {
    :add(typed) => books.save(month, none, typed.entry())
    :change(place, typed) => {
      entry = typed.entry()
      line = pick(lines.filter(it => it.entry.kind == entry.kind), place) else return
      books.save(month, line.entry.id, entry)
    }
    :delete(place) => if pick(lines, place) is some(line) { books.remove(month, line.entry.id) }
    :mark_reported(place) => {
      line = pick(lines.filter(it => it.outcome == :held), place) else return
      books.mark_reported(line.entry.id)
    }
    :accept(place) => {
      doubtful = lines.filter(it => it.doubts.any(doubt => doubt.can_be_accepted))
      line = pick(doubtful, place) else return
      books.set_accepted(month, line.entry.id, line.entry.accepted + line.doubts)
    }
    :need_statement(is_needed) => books.months[month].rules.needs_statement = is_needed
    :set_statement(invoices) => books.set_statement(
      month,
      invoices.map(them => them.keys().map(it => reported(Typed.invoice(it, :sound).entry()))),
    )
    :start_next_month => start_next_month(edit books)
  }
}

fn pick(lines: [Line], place: u8) -> Line? { lines.get(Int(place) % max(lines.size, 1)) }

fn figures(books: Shop) -> List<List<Table>> { work_out(books).map(sheet => tables(sheet)) }

// December has two invoices that aren't in GSTR-2B and these notes, and January claims the first.
fn with_waiting_notes(notes: [(Number, Number)]) -> Shop {
  invoices = [Typed.invoice(1, :unreported).entry(), Typed.invoice(2, :unreported).entry()]
  var books = shop_with(
    invoices + notes.map(((number, against)) => Typed.supplier_note(number, against).entry())
  )
  start_next_month(edit books)
  books.mark_reported(books.months[1].entries[0].id)
  books
}

type Notes = List<(Number, Number)> where it.size <= 3

test "nothing that's done in the latest month changes an earlier month's figures" (
  notes: Notes,
  actions: Actions,
) {
  var books = with_waiting_notes(notes)
  for action in actions {
    (before, earlier) = (figures(books), books.months.size - 1)
    take_step(edit books, action)
    expect figures(books)[..earlier] == before[..earlier]
    expect has_no_repeats(books)
  }
}

test "whatever was done in the later months, removing them leaves the first as it was" (
  notes: Notes,
  actions: Actions,
) {
  var books = after(notes, actions)
  for month in reverse 1..books.months.size { books.remove_if_latest(month) }
  expect books.months == with_waiting_notes(notes).months[..1]
}

// A visit's number picks the month in which its step is taken.
type Visits = List<(u8, Action)> where it.size <= 12

test "in whatever order the months are worked on, none changes an earlier one, even by going" (
  notes: Notes,
  visits: Visits,
) {
  var books = with_waiting_notes(notes)
  for (place, action) in visits {
    (before, month) = (work_out(books), Int(place) % books.months.size)
    take_step_in(edit books, month, action)
    expect work_out(books)[..month] == before[..month]
  }

  sheets = work_out(books)
  for month in reverse 1..sheets.size {
    books.remove_if_latest(month)
    expect work_out(books) == sheets[..month]
  }
}

test "a note that has waited moves to the month in which it's changed" {
  var books = shop_with([Entry { ..purchase(), is_in_statement: false }, supplier_note()])
  start_next_month(edit books)
  books.mark_reported(3)
  (unchanged, december) = (copy books, figures(books)[0])
  books.save(1, 2, supplier_note())
  expect books == unchanged

  books.save(1, 2, supplier_note("K/9"))
  expect figures(books)[0] == december
  expect notes_counted(books) == [0, 18]
}

test "a note's repeat takes its place in the month that deletes it or gives it another number" {
  var books = with_waiting_notes([(1, 1), (1, 1)])
  is_deleted = each(true, false)
  if is_deleted { books.remove(1, 3) } else { books.save(1, 3, Typed.supplier_note(2, 1).entry()) }
  expect notes_counted(books) == [0, if is_deleted { 18 } else { 36 }]
}

test "a note that January changed counts once, in December, if that claims its invoice after all" {
  var books = with_waiting_notes([(1, 1)])
  books.save(1, 3, supplier_note())
  books.mark_reported(1)
  expect notes_counted(books) == [18, 0]
  books.remove_if_latest(1)
  expect notes_counted(books) == [18]
}

test "a note that January deleted waits again if it's then changed in December" {
  var books = with_waiting_notes([(1, 1)])
  books.remove(1, 3)
  books.set_accepted(0, 3, [:wrong_amount])
  expect notes_counted(books) == [0, 0]
  books.save(0, 3, Typed.supplier_note(2, 1).entry())
  expect notes_counted(books) == [0, 18]
}

test "what January accepts about December's note is kept in January" {
  var books = shop_with([
    Entry { ..purchase(), is_in_statement: false },
    Entry { ..supplier_note(), value: 200 },
  ])
  start_next_month(edit books)
  books.mark_reported(3)
  books.set_accepted(1, 2, [:wrong_amount])
  expect work_out(books).map(sheet => sheet.notes.map(line => line.doubts))
    == [[[:wrong_amount]], [[]]]
  expect notes_counted(books) == [0, 18]
}

fn after(notes: [(Number, Number)], actions: [Action]) -> Shop {
  var books = with_waiting_notes(notes)
  for action in actions { take_step(edit books, action) }
  books
}

fn numbers(entries: [Entry], kind: Kind) -> List<Text> {
  Set.of(entries.filter(it => it.kind == kind).map(it => it.number)).keys().sorted()
}

test "a supplier's note has been counted just if its invoice is claimed or wasn't on file" (
  notes: Notes,
  actions: Actions,
) {
  books = after(notes, actions)
  var on_file = List<Entry>(), counted = List<Entry>(), without_invoice = List<Entry>()
  for at, sheet in work_out(books) {
    entered = books.months[at].entries
    on_file.retain(it => not books.months[at].withdrawn.has(it))
    on_file.extend(entered)
    counted.extend(sheet.lines().filter(line => line.is_counted()).map(line => line.entry))
    (invoices, claimed) = (numbers(on_file, :purchase), numbers(counted, :purchase))
    without_invoice.extend(entered.filter(it => not invoices.has(it.against)))
    due = without_invoice + on_file.filter(it => claimed.has(it.against))
    expect numbers(counted, :supplier_note) == numbers(due, :supplier_note)
  }
}

test "each month lists the notes that still wait, and asks about those whose invoice it lacks" (
  notes: Notes,
  visits: Visits,
) {
  var books = with_waiting_notes(notes)
  for (place, action) in visits {
    take_step_in(edit books, Int(place) % books.months.size, action)
  }

  var waiting = List<Entry>(), invoices = Map<Text, Outcome>()
  for at, sheet in work_out(books) {
    month = books.months[at]
    for line in sheet.purchases {
      if line.outcome != :duplicate { invoices[line.entry.number] = line.outcome }
    }

    waiting.retain(note => not month.withdrawn.has(note))
    for note in waiting {
      expect sheet.notes.any(it => it.entry == note) == (invoices.get(note.against) != :refused)
    }

    for line in sheet.notes {
      note = line.entry
      lacks_invoice = line.outcome == :waiting
        and invoices.get(note.against) == :held
        and not numbers(month.entries, :purchase).has(note.against)
      is_asked = asks(line, sheet.context).any(it => it.ends_with("Which invoice is it for?"))
      expect is_asked == lacks_invoice

      waiting.retain(it => it != note and not (line.is_counted() and it.number == note.number))
      if line.outcome == :waiting { waiting.push(note) }
    }
  }
}

test "a note to a customer has been counted just if it's entered between its month and October" (
  actions: Actions,
) {
  // December has a note that's dated January, which has to be brought forward.
  early = Typed.customer_note(1, :next_month).entry()
  var books = shop_with([early]), counted = List<Entry>(), due = List<Entry>()
  for action in actions { take_step(edit books, action) }
  for at, sheet in work_out(books) {
    counted.extend(sheet.notes.filter(line => line.is_counted()).map(line => line.entry))
    if sheet.context.month <= fixtures.month("2027-10") {
      due.extend(books.months[at].entries.filter(it => at > 0 or it.date != early.date))
    }

    expect numbers(counted, :customer_note) == numbers(due, :customer_note)
  }
}

test "a new month starts with the last one's rules, and just the entries that it held" (
  notes: Notes,
  actions: Actions,
) {
  var books = after(notes, actions)
  last = books.months.size - 1
  held = work_out(books)[last].lines().filter(line => line.outcome == :held)
  start_next_month(edit books)
  expect books.months[last + 1].rules == books.months[last].rules
  expect books.months[last + 1].entries.map(it => Entry { ..it, id: 0 }) == held.map(line => Entry {
    ..line.entry,
    id: 0,
    brought: Brought { origin: line.entry.origin() },
  })
}

test "a shop's backup reads back as it was" (notes: Notes, actions: Actions) {
  books = after(notes, actions)
  saved = Book { clients: [Client { id: 1, shop: books }], next_id: 2 }
  expect read_backup(json.encode(saved)) == some([books])
}
