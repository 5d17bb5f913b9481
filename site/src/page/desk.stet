// The page's state: the saved shops, and which return is open. Every change goes through here.
import storage
import ../tax/book { sample_book }
import ../tax/entries { Doubt, Entry }
import ../tax/questions
import ../tax/rules { Rules }
import ../tax/shop { Shop }
import ../tax/worksheet

live store = storage.slot("shops", sample_book(), area: :unsent)

pub live shop = @store.value.clients[0].shop
pub live month: Size = @shop.months.size - 1
pub live sheets = worksheet.work_out(@shop)
pub live sheet = @sheets[@month]
pub live open_questions = questions.questions(@sheet)

fn change_shop(make_change: pure fn(edit Shop)) {
  @store.change(book => make_change(edit book.clients[0].shop))
}

pub fn save_entry(id: Int?, entry: Entry) {
  at = @month
  change_shop(it => _ = it.save(at, id, entry))
}

pub fn remove_entry(id: Int) { change_shop(it => it.remove(id)) }

pub fn mark_reported(id: Int) {
  change_shop(it => _ = it.change(id, entry => entry.is_in_statement = true))
}

pub fn set_accepted(id: Int, doubts: List<Doubt>) {
  change_shop(it => _ = it.change(id, entry => entry.accepted = doubts))
}

pub fn change_rules(make_change: pure fn(edit Rules)) {
  at = @month
  change_shop(it => make_change(edit it.months[at].rules))
}
