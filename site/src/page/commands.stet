// What the views can do to the shops. Each command is saved, and undone, as one change.
import widgets/toasts
import ../tax/bringing_forward
import ../tax/calendar { month_titles }
import ../tax/entries { Doubt, Entry }
import ../tax/rules { Rules }
import ../tax/shop { Profile, Shop }
import ../tax/statement { Record }
import ./desk { Place }

// Changes the open shop. The change is also given the index of the open month.
fn change_shop(make_change: pure fn(edit Shop, Size)) {
  open = copy desk.place
  desk.change_book(saved => saved.change(open.client, it => make_change(edit it, open.month)))
}

// Changes or deletes an entry, and names the later months whose followers that has reached.
fn change_entry(verb: Str, make_change: pure fn(edit Shop, Size)) {
  (before, month) = (copy desk.shop, desk.month)
  change_shop(make_change)
  reached = desk.shop.changed_after(month, before)
  if not reached.is_empty() { toasts.show("{verb} in {month_titles(reached)} too.") }
}

pub fn add_shop(profile: Profile) {
  desk.open_shop(desk.change_book(saved => saved.add(Shop { profile })))
}

// Opens the first shop that's added, and returns how many were.
pub fn add_missing_shops(shops: List<Shop>) -> Int {
  ids = desk.change_book(saved => saved.add_missing(shops))
  if ids.first() is some(id) { desk.open_shop(id) }
  ids.size
}

pub fn set_profile(profile: Profile) { change_shop((it, _) => it.profile = profile) }

pub fn remove_shop(id: Int) { desk.change_book(saved => saved.remove(id)) }

pub fn start_next_month() {
  change_shop((it, _) => bringing_forward.start_next_month(edit it))
  desk.open_month(desk.shop.months.size - 1)
}

pub fn remove_month(at: Place) {
  desk.change_book(saved => saved.change(at.client, it => it.remove_if_latest(at.month)))
}

pub fn bring_forward() {
  change_shop((it, month) => bringing_forward.bring_forward(edit it, month))
}

pub fn set_statement(records: List<Record>?) {
  change_shop((it, month) => it.set_statement(month, records))
}

pub fn change_rules(make_change: pure fn(edit Rules)) {
  change_shop((it, month) => it.change_rules(month, make_change))
}

pub fn add_entries(entries: List<Entry>) {
  require entries.all(entry => entry.accepted.is_empty())

  change_shop((it, month) => it.add(month, entries))
}

pub fn save_entry(id: Int?, entry: Entry) {
  require entry.accepted.is_empty()

  change_entry("Changed", (it, month) => _ = it.save(month, id, entry))
}

pub fn take_number(id: Int, number: Text) {
  change_entry("Changed", (it, month) => it.take_number(month, id, number))
}

pub fn mark_reported(id: Int) { change_entry("Changed", (it, _) => it.mark_reported(id)) }

pub fn remove_entry(id: Int) { change_entry("Deleted", (it, month) => it.remove(month, id)) }

pub fn set_accepted(id: Int, doubts: List<Doubt>) {
  change_shop((it, month) => it.set_accepted(month, id, doubts))
}
