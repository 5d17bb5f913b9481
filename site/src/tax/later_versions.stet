// How a later month has an earlier month's entry, and what a change to that entry then reaches.
//
// Two words are kept apart, here and everywhere else. A *copy* has the same `Entry.key`, so it's
// the same document, however it came to be entered. A *follower* has the same `Entry.origin`, so it
// was brought forward from the entry, and takes its changes, even to its number.
//
// An entry reaches a later month in one of two ways, and each is saved in a shape of its own.
//
// - One that's held back is brought forward. The later month gets a follower, which has an id of
//   its own and is marked by `Entry.brought`. If its details are changed there, it loses that mark,
//   and becomes the origin of the followers after it.
// - A supplier's note that waits stays where it is, and each later worksheet lists that very entry.
//   A later month mustn't change it, since its own may have been filed. So the later one puts it in
//   `Month.withdrawn`, which ends its wait, and adds what takes its place. That's nothing if it's
//   deleted, a new entry if it's changed, and a follower if a doubt about it is accepted.
//
// A note is withdrawn as it then is, so changing it in its own month sets it waiting again. But a
// change that comes down to followers mustn't do that, and the two shapes meet in two places.
//
// - The withdrawn note may be a follower itself, if it was held for its date before it waited.
//   `is_changed_in_own_month` doesn't count the changes that it follows.
// - The month that withdrew it may have a follower in its place, which takes the change.
//   `Month.renew_withdrawal` then withdraws the changed note too, or the month would list both.
part of shop

pub fn Month.has_withdrawn(self, note: Entry) -> Bool {
  withdrawn = @withdrawn.last_where(it => it.id == note.id) else return false
  not is_changed_in_own_month(note, withdrawn)
}

// A note that's still a follower has only followed an earlier month's change.
fn is_changed_in_own_month(note: Entry, was: Entry) -> Bool {
  note.brought is none and not was.has_details_of(note)
}

pub fn Month.has_withdrawn_a_copy_of(self, note: Entry) -> Bool {
  @withdrawn.any(it => it.key() == note.key())
}

fn Month.has_a_follower_of(self, entry: Entry) -> Bool {
  @entries.any(it => it.origin() == entry.origin())
}

// Changes an entry and its followers, and takes back what was accepted about them.
fn Shop.change(edit self, month: Size, place: Size, version: Entry) {
  spec origin = (old @months[month].entries[place]).origin()
  claim reaches_followers(month, origin, version, self, old self)
  claim @months[month].entries.get(place) is some(it)
    and it == Entry { ..version, accepted: [], brought: it.brought }
  claim accepts_no_more(self, old self)

  was = @months[month].entries[place]
  var changed = Entry { ..version, accepted: [] }
  if not was.has_details_of(version) { changed.brought = none }
  @months[month].entries[place] = changed
  for at in month + 1..@months.size {
    @months[at].renew_withdrawal(was, changed)
    @months[at].follow(was, changed)
  }
}

// This has to come before `follow`, which may give the follower another origin.
fn Month.renew_withdrawal(edit self, was: Entry, changed: Entry) {
  if @has_withdrawn(was) and @has_a_follower_of(was) { @withdrawn.push(changed) }
}

fn Month.follow(edit self, was: Entry, changed: Entry) {
  proved require changed.accepted.is_empty()
  claim @has_followed(old self, was.origin(), changed)

  for edit entry in @entries {
    if entry.origin() == was.origin() {
      brought = Brought { origin: changed.origin(), has_own_box: entry.has_own_box() }
      entry = Entry { ..changed, id: entry.id, is_in_statement: entry.is_in_statement, brought }
    }
  }
}

// Ticks or clears an invoice's GSTR-2B box, and its followers' up to a month with an answer of its
// own.
fn Shop.set_box(edit self, month: Size, place: Size, is_ticked: Bool) {
  claim changes_only_boxes(month, (old @months[month].entries[place]).origin(), self, old self)
  claim @months[month].entries[place].is_in_statement == is_ticked

  edit invoice = @months[month].entries[place]
  invoice.is_in_statement = is_ticked
  if edit invoice.brought is some(brought) { brought.has_own_box = true }

  origin = invoice.origin()
  for at in month + 1..@months.size {
    edit later = @months[at].entries.first_where(it => it.origin() == origin) else continue
    if later.has_own_box() { return }
    later.is_in_statement = is_ticked
  }
}

// Ends the wait of the note with this origin. It may be waiting from more than one earlier month.
fn Shop.withdraw(edit self, month: Size, origin: Int) {
  notes = @months[..month].flat_map(earlier => earlier.entries.filter(it => it.origin() == origin))
  @months[month].withdrawn.extend(notes)
}

fn Shop.remove_followers(edit self, month: Size, origin: Int) {
  for later in month + 1..@months.size {
    @months[later].entries.retain(it => it.origin() != origin)
  }
}

// Returns the month of a note that has waited for a later one, or none for that one's own entry.
pub fn Shop.came_from(self, entry: Entry, listed_in: YearMonth) -> YearMonth? {
  if entry.kind != :supplier_note { return none }
  own = @profile.month_at((try @find(entry.id)).0)
  if own == listed_in { none } else { own }
}

// Returns the first month, from this one on, that has changed or deleted a note that was waiting.
pub fn Shop.withdrawn_in(self, from: Size, note: Entry) -> YearMonth? {
  @profile.month_at(from + try @months[from..].find_where(month => month.has_withdrawn(note)))
}

// Returns the months after this one that have a follower of the entry.
pub fn Shop.brought_into(self, month: Size, entry: Entry) -> List<YearMonth> {
  var found = List<YearMonth>()
  for at in month + 1..@months.size {
    if @months[at].has_a_follower_of(entry) { found.push(@profile.month_at(at)) }
  }

  found
}

// Returns the months after this one whose entries aren't as they were.
pub fn Shop.changed_after(self, month: Size, before: Shop) -> List<YearMonth> {
  var found = List<YearMonth>()
  for at in month + 1..min(@months.size, before.months.size) {
    if @months[at].entries != before.months[at].entries { found.push(@profile.month_at(at)) }
  }

  found
}
