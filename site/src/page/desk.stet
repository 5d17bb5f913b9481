// The page's state: the saved shops, and which return is open. Every change goes through here.
import json { Json }
import storage
import extra/undo
import widgets/toasts
import ../tax/book { Book, sample_book }
import ../tax/calendar { month_titles }
import ../tax/entries { Doubt, Entry }
import ../tax/questions
import ../tax/rules { Rules }
import ../tax/shop { Profile, Shop }
import ../tax/statement { Record }
import ../tax/worksheet

// A shop's id, and the index of one of its months.
pub data Place { client: Int, month: Size }
pub Place is Json

// Undo goes back to where the change was made, so that it can be seen.
data Snapshot { book: Book, place: Place }

var history = undo.History<Snapshot>.new(max_steps: 50)

// Undo would erase what another tab has saved since, so its history ends there.
live store = storage.slot(
  "shops",
  sample_book(),
  area: :unsent,
  shows_notice: false,
  on.outside_change: @history.clear(),
)

// Each tab has its own place, which outlasts a reload.
live chosen = storage.slot<Place?>("place", none, area: :session)

pub live book = @store.value
pub live is_unreadable = @store.is_unreadable
pub live has_save_failed = @store.has_failed
pub live can_undo = @history.can_undo()
pub live can_redo = @history.can_redo()
pub live place = nearest_place(@book, @chosen.value)
pub live shop = @book.shop(@place.client) else panic("the place is in the book")
pub live month = @place.month
pub live is_latest_month = @month == @shop.months.size - 1
pub live sheets = worksheet.work_out(@shop)
pub live sheet = @sheets[@month]
pub live open_questions = questions.questions(@sheet)

// If what was chosen has gone, this falls back on the newest shop and its latest month.
fn nearest_place(saved: Book, wanted: Place?) -> Place {
  if wanted is some(it) and saved.shop(it.client) is some(found) {
    return Place { client: it.client, month: min(it.month, found.months.size - 1) }
  }

  newest = saved.clients[saved.clients.size - 1]
  Place { client: newest.id, month: newest.shop.months.size - 1 }
}

// This keeps the tab where it is when another tab adds a shop or a month.
task remember_place {
  restart on @place

  @chosen.set(@place)
}

pub fn open_month(index: Size) { @chosen.set(Place { ..@place, month: index }) }

pub fn open_shop(id: Int) {
  found = @book.shop(id) else return
  @chosen.set(Place { client: id, month: found.months.size - 1 })
}

fn change_book<R: Owned>(make_change: pure fn(edit Book) -> R) -> R {
  before = snapshot()
  answer = @store.change(make_change)
  if @book != before.book { @history.record(before) }
  answer
}

fn snapshot() -> Snapshot { Snapshot { book: @book, place: @place } }

pub fn undo_change() {
  var now = snapshot()
  if @history.undo(edit now) { go_to(now) }
}

pub fn redo_change() {
  var now = snapshot()
  if @history.redo(edit now) { go_to(now) }
}

fn go_to(wanted: Snapshot) {
  @store.set(wanted.book)
  @chosen.set(wanted.place)
}

fn change_shop(make_change: pure fn(edit Shop)) {
  id = @place.client
  change_book(saved => saved.change(id, make_change))
}

// Changes or deletes an entry, and names the later months whose copies that has reached.
fn change_entry(verb: Str, make_change: pure fn(edit Shop)) {
  (before, at) = (copy @shop, @month)
  change_shop(make_change)
  reached = @shop.changed_after(at, before)
  if not reached.is_empty() { toasts.show("{verb} in {month_titles(reached)} too.") }
}

pub fn add_shop(profile: Profile) { open_shop(change_book(saved => saved.add(Shop { profile }))) }

// Opens the first shop that's added, and returns how many were.
pub fn add_missing_shops(shops: List<Shop>) -> Int {
  ids = change_book(saved => saved.add_missing(shops))
  if ids.first() is some(id) { open_shop(id) }
  ids.size
}

pub fn set_profile(profile: Profile) { change_shop(it => it.profile = profile) }

pub fn remove_shop(id: Int) { change_book(saved => saved.remove(id)) }

pub fn remove_month(at: Place) {
  change_book(saved => saved.change(at.client, it => it.remove_if_latest(at.month)))
}

pub fn start_next_month() {
  change_shop(it => worksheet.start_next_month(edit it))
  open_month(@shop.months.size - 1)
}

pub fn bring_forward() {
  at = @month
  change_shop(it => worksheet.bring_forward(edit it, at))
}

pub fn save_entry(id: Int?, entry: Entry) {
  require entry.accepted.is_empty()

  at = @month
  change_entry("Changed", it => _ = it.save(at, id, entry))
}

pub fn take_number(id: Int, number: Text) {
  at = @month
  change_entry("Changed", it => it.take_number(at, id, number))
}

pub fn add_entries(entries: List<Entry>) {
  require entries.all(entry => entry.accepted.is_empty())

  at = @month
  change_shop(it => it.add(at, entries))
}

pub fn remove_entry(id: Int) {
  at = @month
  change_entry("Deleted", it => it.remove(at, id))
}

pub fn set_statement(records: List<Record>?) {
  at = @month
  change_shop(it => it.set_statement(at, records))
}

pub fn mark_reported(id: Int) { change_entry("Changed", it => it.mark_reported(id)) }

pub fn set_accepted(id: Int, doubts: List<Doubt>) {
  at = @month
  change_shop(it => it.set_accepted(at, id, doubts))
}

pub fn change_rules(make_change: pure fn(edit Rules)) {
  at = @month
  change_shop(it => it.change_rules(at, make_change))
}
