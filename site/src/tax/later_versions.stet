// A later month's versions of an entry.
part of shop

// Changes an entry and its later copies, and takes back what was accepted about them. A copy whose
// details are changed becomes its month's own, and the later ones are copies of that.
fn Shop.change(edit self, month: Size, place: Size, version: Entry) {
  claim reaches_copies(month, (old @months[month].entries[place]).origin(), version, self, old self)
  claim @months[month].entries.get(place) is some(it)
    and it == Entry { ..version, accepted: [], brought: it.brought }
  claim accepts_no_more(self, old self)

  was = @months[month].entries[place]
  var changed = Entry { ..version, accepted: [] }
  if not was.has_details_of(version) { changed.brought = none }
  @months[month].entries[place] = changed
  for at in month + 1..@months.size { @months[at].follow(was, changed) }
}

fn Month.follow(edit self, was: Entry, changed: Entry) {
  proved require changed.accepted.is_empty()
  claim @has_followed(old self, was.origin(), changed)

  // The copy that was made by accepting a doubt goes on standing in for the note that had waited.
  if @has_withdrawn(was) and @has_a_copy_of(was) { @withdrawn.push(changed) }

  for edit entry in @entries {
    if entry.origin() == was.origin() {
      brought = Brought { origin: changed.origin(), has_own_box: entry.has_own_box() }
      entry = Entry { ..changed, id: entry.id, is_in_statement: entry.is_in_statement, brought }
    }
  }
}

// Ticks or clears an invoice's GSTR-2B box, and its copies' up to a month with an answer of its
// own.
fn Shop.set_box(edit self, month: Size, place: Size, is_ticked: Bool) {
  claim changes_only_boxes(month, (old @months[month].entries[place]).origin(), self, old self)
  claim @months[month].entries[place].is_in_statement == is_ticked

  edit invoice = @months[month].entries[place]
  invoice.is_in_statement = is_ticked
  if edit invoice.brought is some(brought) { brought.has_own_box = true }

  origin = invoice.origin()
  for at in month + 1..@months.size {
    edit later = @months[at].entries.first_where(it => it.origin() == origin) else continue
    if later.has_own_box() { return }
    later.is_in_statement = is_ticked
  }
}

fn Month.has_a_copy_of(self, entry: Entry) -> Bool {
  @entries.any(it => it.origin() == entry.origin())
}

// A note that its own month has changed since then is no longer the one that was withdrawn. One
// that's still a copy has only followed an earlier month's change.
pub fn Month.has_withdrawn(self, note: Entry) -> Bool {
  was = @withdrawn.last_where(it => it.id == note.id) else return false
  note.brought is not none or was.has_details_of(note)
}

pub fn Month.has_withdrawn_a_copy(self, note: Entry) -> Bool {
  @withdrawn.any(it => it.key() == note.key())
}

// Returns the month of a note that has waited for a later one, or none for that one's own entry.
pub fn Shop.came_from(self, entry: Entry, listed_in: YearMonth) -> YearMonth? {
  if entry.kind != :supplier_note { return none }
  own = @profile.month_at((try @find(entry.id)).0)
  if own == listed_in { none } else { own }
}

// Returns the first month, from this one on, that has changed or deleted a note that was waiting.
pub fn Shop.withdrawn_in(self, from: Size, note: Entry) -> YearMonth? {
  @profile.month_at(from + try @months[from..].find_where(month => month.has_withdrawn(note)))
}

// Returns the months after this one that have a copy of the entry.
pub fn Shop.brought_into(self, month: Size, entry: Entry) -> List<YearMonth> {
  var found = List<YearMonth>()
  for at in month + 1..@months.size {
    if @months[at].has_a_copy_of(entry) { found.push(@profile.month_at(at)) }
  }

  found
}

// Returns the months after this one whose entries aren't as they were.
pub fn Shop.changed_after(self, month: Size, before: Shop) -> List<YearMonth> {
  var found = List<YearMonth>()
  for at in month + 1..min(@months.size, before.months.size) {
    if @months[at].entries != before.months[at].entries { found.push(@profile.month_at(at)) }
  }

  found
}
