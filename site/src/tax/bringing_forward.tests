// An entry that's brought forward is one entry, whichever months are then worked on.
import ./entries { Entry }
import ./fixtures { customer_note, day, purchase, shop_with, supplier_note }
import ./headings { Amounts }
import ./money { Amount, Rupees }
import ./results { notes_counted }
import ./shop { Shop }
import ./worksheet { work_out }
import ./drafts

table Dated | text: Str {
  december  | "2026-12-04"
  january   | "2027-01-04"
  february  | "2027-02-04"
}

type Deed =
  | correct(Dated)
  | flip_box
  | mark_reported
  | accept
  | delete
  | bring_forward
  | start_month
  | remove_month

// The numbers pick the month, and one of the entries that it shows.
data Visit { month: u8, place: u8, deed: Deed }
type Visits = List<Visit> where it.size <= 12

// Each version of an entry has a name and a value of its own, and the odd ones a number too.
fn version(entry: Entry, count: Int, dated: Dated) -> Entry {
  Entry {
    ..purchase(),
    kind: entry.kind,
    name: "Version {count}",
    number: if count % 2 == 1 { "V/{count}" } else { entry.number },
    date: day(dated.text),
    value: 2_000 + Rupees(count),
    rate: entry.rate,
    gstin: entry.gstin,
    is_in_statement: entry.is_in_statement,
    against: entry.against,
  }
}

// Returns the entry as the form would save it with its box the other way.
fn flipped(entry: Entry) -> Entry {
  draft = drafts.draft_of(Entry { ..entry, is_in_statement: not entry.is_in_statement })
  :readable(typed) = draft.read(fixtures.context()) else panic("it was on file")
  typed
}

fn take_step(edit books: Shop, month: Size, entry: Entry, deed: Deed, count: Int) {
  match deed {
    :correct(dated) => books.save(month, entry.id, version(entry, count, dated))
    :flip_box => if entry.kind == :purchase { books.save(month, entry.id, flipped(entry)) }
    :mark_reported => if entry.kind == :purchase { books.mark_reported(entry.id) }
    :accept => books.set_accepted(month, entry.id, [:wrong_amount])
    :delete => books.remove(month, entry.id)
    :bring_forward => bring_forward(edit books, month)
    :start_month => start_next_month(edit books)
    :remove_month => books.remove_if_latest(books.months.size - 1)
  }
}

// What the consultant knows of an entry in one month.
data Known {
  id: Int,
  month: Int,
  name: Text,
  number: Text,
  value: Rupees,
  is_ticked: Bool,
  has_accepted: Bool,
  from: Int? = none,  // The last month's entry that it came from, until its details are changed.
  is_answered: Bool = false,
}

fn known(entry: Entry, month: Int) -> Known {
  Known {
    id: entry.id,
    month,
    name: entry.name,
    number: entry.number,
    value: entry.value,
    is_ticked: entry.is_in_statement,
    has_accepted: not entry.accepted.is_empty(),
  }
}

fn on_file(books: Shop) -> List<Known> {
  var found = List<Known>()
  for at, month in books.months { found.extend(month.entries.map(entry => known(entry, at))) }
  found.sorted_by(it => it.id)
}

// Hands a change on from an entry to the next month's, and from that to the one after.
fn hand_on(edit model: Map<Int, Known>, changed: Known, keeps_accepted: Bool) {
  model[changed.id] = changed
  next = model.values().first_where(it => it.from == changed.id) else return
  followed = Known {
    ..next,
    name: changed.name,
    number: changed.number,
    value: changed.value,
    is_ticked: if next.is_answered { next.is_ticked } else { changed.is_ticked },
    has_accepted: keeps_accepted and next.has_accepted,
  }

  hand_on(edit model, followed, keeps_accepted)
}

fn forget(edit model: Map<Int, Known>, id: Int) {
  _ = model.swap_remove(id)
  if model.values().first_where(it => it.from == id) is some(next) { forget(edit model, next.id) }
}

// Which entries are brought forward is checked elsewhere, so this takes the shop's word for it.
fn follow_months(edit model: Map<Int, Known>, books: Shop) {
  model.retain((_, it) => it.month < books.months.size)
  for added in on_file(books) {
    if model.has(added.id) { continue }
    from = model.values().first_where(it => it.month == added.month - 1 and it.name == added.name)
    model[added.id] = Known { ..added, from: from?.id }
  }
}

test "a change reaches just the followers, which keep their own answers about GSTR-2B" (
  visits: Visits,
) {
  var books = shop_with([
    Entry { ..purchase(), is_in_statement: false, value: 1_500 },
    Entry { ..customer_note(), rate: 12 },
  ])
  for _ in 0..3 { start_next_month(edit books) }
  var model = Map<Int, Known>()
  follow_months(edit model, books)

  for count, visit in visits {
    month = Int(visit.month) % books.months.size
    entries = copy books.months[month].entries
    entry = entries.get(Int(visit.place) % max(entries.size, 1)) else continue
    was = copy model[entry.id]
    take_step(edit books, month, entry, visit.deed, count)
    match visit.deed {
      :correct(dated) => hand_on(
        edit model,
        known(Entry { ..version(entry, count, dated), id: was.id }, month),
        false,
      )
      :flip_box => if entry.kind == :purchase {
        hand_on(
          edit model,
          Known { ..was, is_ticked: not was.is_ticked, is_answered: true, has_accepted: false },
          false,
        )
      }
      :mark_reported => if entry.kind == :purchase {
        hand_on(edit model, Known { ..was, is_ticked: true, is_answered: true }, true)
      }
      :accept => model[was.id].has_accepted = true
      :delete => forget(edit model, was.id)
      :bring_forward | :start_month | :remove_month => follow_months(edit model, books)
    }

    expect on_file(books)
      == model.values()
        .map(it => Known { ..it, from: none, is_answered: false })
        .sorted_by(it => it.id)
  }
}

// Returns how many times each month lists a version.
fn listings(books: Shop, name: Str) -> List<Int> {
  work_out(books).map(sheet => sheet.lines().count(line => line.entry.name == name))
}

// A supplier's note is brought forward while it's dated after the month, and then it waits. The
// month that accepts a doubt about it gets a follower too.
test "once a supplier's note or its invoice is changed or deleted, no later month has it as it was" (
  dated: Dated,
  visits: Visits,
) {
  note = Entry { ..supplier_note(), name: "Note", date: day(dated.text) }
  var books = shop_with([Entry { ..purchase(), is_in_statement: false }, note])
  for _ in 0..3 { start_next_month(edit books) }
  for count, visit in visits {
    (before, month) = (work_out(books), Int(visit.month) % books.months.size)
    lines = before[month].lines()
    entry = (lines.get(Int(visit.place) % max(lines.size, 1)) else continue).entry
    take_step(edit books, month, entry, visit.deed, count)

    // If the month showed it twice, the other is still there to be seen.
    if visit.deed is :correct(_) | :delete and lines.count(it => it.entry.name == entry.name) == 1 {
      expect listings(books, entry.name)[month..].sum() == 0
    }

    if visit.deed != :remove_month { expect work_out(books)[..month] == before[..month] }
  }
}

fn note_of(half: Amount, date: Str) -> Entry {
  Entry {
    ..supplier_note(),
    date: day(date),
    value: 300,
    tax: Amounts { central: half, state: half },
  }
}

// The note is entered in December, and February claims its invoice.
fn with_note(note: Entry) -> Shop {
  var books = shop_with([Entry { ..purchase(), is_in_statement: false }, note])
  for _ in 0..2 { start_next_month(edit books) }
  books.mark_reported(books.months[2].entries[0].id)
  books
}

test "February's own version of a note stays, though the one that it came from follows December" {
  var books = with_note(note_of(9, "2027-01-04"))
  books.save(2, work_out(books)[2].notes[0].entry.id, note_of(10, "2027-01-04"))
  books.save(0, 2, Entry { ..note_of(20, "2027-01-04"), number: each("KC/1", "KC/2") })
  expect notes_counted(books) == [0, 0, 20] and work_out(books)[2].notes.size == 1
}

test "a note that a later month has accepted follows its own month, and is asked about again" {
  var books = with_note(note_of(9, "2026-12-04"))
  books.set_accepted(2, 2, [:wrong_amount])
  books.save(0, 2, note_of(20, "2026-12-04"))
  expect notes_counted(books) == [0, 0, 40]
  expect work_out(books)[2].notes.map(line => line.doubts) == [[:wrong_amount]]
  books.remove(0, 2)
  expect notes_counted(books) == [0, 0, 0]
}
