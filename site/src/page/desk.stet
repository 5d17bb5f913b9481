// The page's state: the saved shops, and which return is open. This saves each change, undoes it,
// and keeps it from erasing another tab's. The changes themselves are in commands.stet.
import json { Json }
import storage
import extra/undo
import widgets/toasts
import ../tax/book { Book, sample_book }
import ../tax/questions
import ../tax/worksheet

// A shop's id, and the index of one of its months.
pub data Place { client: Int, month: Size }
pub Place is Json

// Undo goes back to where the change was made, so that it can be seen.
data Snapshot { book: Book, place: Place }

var history = undo.History<Snapshot>.new(max_steps: 50)

// Whether another tab's save has ended the history, and this tab has made no change since.
pub var is_history_cut = false

const shops_key = "shops"

live store = storage.slot(
  shops_key,
  sample_book(),
  area: :unsent,
  shows_notice: false,
  on.outside_change: cut_history(),
)

// Once a save has failed, the slot hears of no other tab, and won't save over one. So this compares
// what the browser held then with what it holds now.
var stored_at_failure: Text? = none
pub var is_other_tab_in_the_way = false
live other_tabs = storage.watch(shops_key, on.outside_change: look_for_other_tab())

// Each tab has its own place, which outlasts a reload.
live chosen = storage.slot<Place?>("place", none, area: :session)

pub live book = @store.value
pub live is_unreadable = @store.is_unreadable
pub live has_save_failed = @store.has_failed
pub live can_undo = @history.can_undo() and not @is_other_tab_in_the_way
pub live can_redo = @history.can_redo() and not @is_other_tab_in_the_way
pub live place = nearest_place(@book, @chosen.value)
pub live shop = @book.shop(@place.client) else panic("the place is in the book")
pub live month = @place.month
pub live is_latest_month = @month == @shop.months.size - 1
pub live sheets = worksheet.work_out(@shop)
pub live sheet = @sheets[@month]
pub live open_questions = questions.questions(@sheet)

// If what was chosen has gone, this falls back on the newest shop and its latest month.
fn nearest_place(saved: Book, wanted: Place?) -> Place {
  if wanted is some(it) and saved.shop(it.client) is some(found) {
    return Place { client: it.client, month: min(it.month, found.months.size - 1) }
  }

  newest = saved.clients[saved.clients.size - 1]
  Place { client: newest.id, month: newest.shop.months.size - 1 }
}

// This keeps the tab where it is when another tab adds a shop or a month.
task remember_place {
  restart on @place

  @chosen.set(@place)
}

pub fn open_month(index: Size) { @chosen.set(Place { ..@place, month: index }) }

pub fn open_shop(id: Int) {
  found = @book.shop(id) else return
  @chosen.set(Place { client: id, month: found.months.size - 1 })
}

// Every change goes through here, so that it starts from the newest save and can be undone.
pub fn change_book<R: Owned>(make_change: pure fn(edit Book) -> R) -> R {
  catch_up()
  before = snapshot()
  answer = save(make_change)
  if @book != before.book {
    @history.record(before)
    @is_history_cut = false
  }

  answer
}

// Nothing else writes the shops. The slot's `set` would replace whatever another tab had saved.
fn save<R: Owned>(make_change: pure fn(edit Book) -> R) -> R {
  had_failed = @has_save_failed
  answer = @store.change(make_change)
  if @has_save_failed and not had_failed { @stored_at_failure = Storage.get(:unsent, shops_key) }
  look_for_other_tab()
  answer
}

fn look_for_other_tab() {
  @is_other_tab_in_the_way =
    @has_save_failed and Storage.get(:unsent, shops_key) != @stored_at_failure
}

// A tab that was frozen in the background may have missed another's save.
fn catch_up() {
  @store.read_again()
  look_for_other_tab()
}

// Undo would erase what another tab has saved since, so its history ends there.
fn cut_history() {
  if @history.can_undo() or @history.can_redo() { @is_history_cut = true }
  @history.clear()
}

fn snapshot() -> Snapshot { Snapshot { book: @book, place: @place } }

pub const why_no_undo = "Another tab has saved since, so this one can't undo or redo. Your work is saved, and can be changed back by hand."

pub fn undo_change() { retrace((edit steps, edit now) => steps.undo(edit now)) }

pub fn redo_change() { retrace((edit steps, edit now) => steps.redo(edit now)) }

// Takes a step back or forward through the history, unless that would erase another tab's save.
fn retrace(step: fn(edit undo.History<Snapshot>, edit Snapshot) -> Bool) {
  catch_up()
  if @is_other_tab_in_the_way { return }
  if @is_history_cut { return toasts.show(why_no_undo, kind: :warning) }
  shown = copy @book
  var wanted = snapshot()
  if not step(edit @history, edit wanted) { return }
  save(saved => if saved == shown { saved = copy wanted.book })
  @chosen.set(wanted.place)
}
