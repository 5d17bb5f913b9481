// All that has been entered for one shop. Its returns are worked out from this, and aren't stored.
import time { YearMonth }
import ./checks { Context, Statements }
import ./entries { Brought, Doubt, Entry }
import ./gstin
import ./headings { Amounts }
import ./rules { Rules, sample_rules }
import ./statement { Record }
import ./states { State }

// Each month has its own rules, so that changing them doesn't rewrite a return that's been filed.
pub data Month {
  rules: Rules,
  entries: List<Entry> = [],

  // The earlier months' waiting notes that were changed or deleted in this one, as they then were.
  // Their own months keep them, but they wait no longer.
  withdrawn: List<Entry> = [],

  statement: List<Record>? = none,  // Its GSTR-2B, which may be empty.
}

pub fn Month.records(self) -> List<Record> { @statement else [] }

// A note that its own month has changed since then is no longer the one that was withdrawn. One
// that's still a copy has only followed an earlier month's change.
pub fn Month.has_withdrawn(self, note: Entry) -> Bool {
  was = @withdrawn.last_where(it => it.id == note.id) else return false
  note.brought is not none or was.has_details_of(note)
}

pub fn Month.has_withdrawn_a_copy(self, note: Entry) -> Bool {
  @withdrawn.any(it => it.key() == note.key())
}

fn Month.has_a_copy_of(self, entry: Entry) -> Bool {
  @entries.any(it => it.origin() == entry.origin())
}

pub data Profile {
  name: Text,
  gstin: Text,
  home: State,
  first_month: YearMonth,
  opening_credit: Amounts,
} where is_in_range(first_month) and opening_credit.could_be_entered()

// GST began in July 2017.
pub fn is_in_range(month: YearMonth) -> Bool {
  month.year <= 2099 and (month.year > 2017 or (month.year == 2017 and month.month >= 7))
}

pub data Shop {
  profile: Profile,
  // They run on from the first, with no gap.
  months: List<Month> = [Month { rules: sample_rules }],
  next_id: Int = 1,
} where months.size >= 1

pub fn Profile.month_at(self, index: Int) -> YearMonth {
  claim (Int(result.year) - Int(@first_month.year)) * 12 + Int(result.month)
    == Int(@first_month.month) + index

  @first_month.plus_months(index) else panic("a shop's first month is in this century")
}

// Returns the context of the last of these months.
pub fn Profile.context(self, months: [Month]) -> Context {
  require months.size >= 1
  claim result.rules == months[months.size - 1].rules and is_context_of(result, self, months)

  last = months.size - 1
  statements: Statements = if months[last].statement is not none {
    :this_month
  } else if months.any(month => month.statement is not none) {
    :only_earlier
  } else {
    :none_yet
  }

  Context {
    shop_gstin: gstin.tidy(@gstin),
    home: @home,
    month: @month_at(last),
    rules: months[last].rules,
    statements,
  }
}

pub spec fn is_context_of(context: Context, profile: Profile, months: [Month]) -> Bool {
  context.home == profile.home
    and context.shop_gstin == gstin.tidy(profile.gstin)
    and context.month == profile.month_at(months.size - 1)
    and (context.statements != :none_yet) == has_a_statement(months)
}

pub spec fn has_a_statement(months: [Month]) -> Bool {
  any month in months { month.statement is not none }
}

pub fn Shop.context(self, index: Size) -> Context {
  claim result.rules == @months[index].rules

  @profile.context(@months[..=index])
}

// Months have no gaps, so only the latest can go, and not if it's the only one.
pub fn Shop.remove_if_latest(edit self, month: Int) {
  claim accepts_no_more(self, old self)
  claim @profile == old @profile and @months == (old @months)[..@months.size]

  if month > 0 and month == @months.size - 1 { @months.pop() }
}

// Adds the entries to a month, each with a new id.
pub fn Shop.add(edit self, month: Int, entries: [Entry]) {
  require 0 <= month < @months.size
  claim changes_only(month, self, old self)
  spec had = old @months[month].entries
  claim @months[month].entries.size == had.size + entries.size
  claim every at, entry in had { @months[month].entries[at] == entry }
  claim every at, entry in entries {
    added = @months[month].entries[had.size + at]
    added.id == old @next_id + at and Entry { ..added, id: entry.id } == entry
  }

  claim if every entry in entries { was_accepted(entry, old self) } {
    accepts_no_more(self, old self)
  }

  for entry in entries {
    @months[month].entries.push(Entry { ..entry, id: @next_id })
    @next_id += 1
  }
}

// Puts the entry in place of the one with this id, or else adds it, and returns its id. What was
// accepted about an entry no longer stands once it's been changed, here or in its later copies.
//
// A month may show a supplier's note that has waited since an earlier one. If that's changed, it's
// withdrawn and entered in this month, or else it might count in a return that's been filed.
pub fn Shop.save(edit self, month: Int, id: Int?, entry: Entry) -> ignorable Int {
  require 0 <= month < @months.size
  claim any saved_in in @months {
    any saved in saved_in.entries {
      saved.id == result
        and saved.has_details_of(entry)
        and saved.is_in_statement == entry.is_in_statement
    }
  }

  claim if entry.accepted.is_empty() { accepts_no_more(self, old self) }
  claim if id is some(known) and (old self).entry(known) is some(was) {
    if was.has_details_of(entry) and was.is_in_statement == entry.is_in_statement {
      self == old self
    } else {
      reaches_copies(month, was.origin(), entry, self, old self)
    }
  } else {
    changes_only(month, self, old self)
  }

  if id is some(known) and @find(known) is some((at, place)) {
    was = @months[at].entries[place]
    if was.has_details_of(entry) and was.is_in_statement == entry.is_in_statement { return known }
    if at == month {
      if was.is_in_statement != entry.is_in_statement {
        @set_box(month, place, entry.is_in_statement)
      }

      @change(month, place, @months[month].entries[place].with_details_of(entry))
      return known
    }

    @remove(month, known)
  }

  @add(month, [Entry { ..entry, brought: none }])
  @next_id - 1
}

// Gives one of the month's invoices the number that its record in GSTR-2B has. Its notes are left
// as they are, in whichever months, and find it by the number that it had.
pub fn Shop.take_number(edit self, month: Int, id: Int, number: Str) {
  require 0 <= month < @months.size
  claim accepts_no_more(self, old self)
  claim if (old @months[month].entries).first_where(it => it.id == id) is some(was) {
    reaches_copies(month, was.origin(), Entry { ..was, number }, self, old self)
  } else {
    self == old self
  }

  place = @months[month].entries.find_where(it => it.id == id) else return
  invoice = @months[month].entries[place]
  @change(month, place, Entry { ..invoice, number, former_numbers: invoice.numbers() })
}

// Changes an entry and its later copies, and takes back what was accepted about them. A copy whose
// details are changed becomes its month's own, and the later ones are copies of that.
fn Shop.change(edit self, month: Size, place: Size, version: Entry) {
  claim reaches_copies(month, (old @months[month].entries[place]).origin(), version, self, old self)
  claim @months[month].entries.get(place) is some(it)
    and it == Entry { ..version, accepted: [], brought: it.brought }
  claim accepts_no_more(self, old self)

  was = @months[month].entries[place]
  var changed = Entry { ..version, accepted: [] }
  if not was.has_details_of(version) { changed.brought = none }
  @months[month].entries[place] = changed
  for at in month + 1..@months.size { @months[at].follow(was, changed) }
}

fn Month.follow(edit self, was: Entry, changed: Entry) {
  proved require changed.accepted.is_empty()
  claim @has_followed(old self, was.origin(), changed)

  // The copy that was made by accepting a doubt goes on standing in for the note that had waited.
  if @has_withdrawn(was) and @has_a_copy_of(was) { @withdrawn.push(changed) }

  for edit entry in @entries {
    if entry.origin() == was.origin() {
      brought = Brought { origin: changed.origin(), has_own_box: entry.has_own_box() }
      entry = Entry { ..changed, id: entry.id, is_in_statement: entry.is_in_statement, brought }
    }
  }
}

// Ticks or clears an invoice's GSTR-2B box, and its copies' up to a month with an answer of its
// own.
fn Shop.set_box(edit self, month: Size, place: Size, is_ticked: Bool) {
  claim changes_only_boxes(month, (old @months[month].entries[place]).origin(), self, old self)
  claim @months[month].entries[place].is_in_statement == is_ticked

  edit invoice = @months[month].entries[place]
  invoice.is_in_statement = is_ticked
  if edit invoice.brought is some(brought) { brought.has_own_box = true }

  origin = invoice.origin()
  for at in month + 1..@months.size {
    edit later = @months[at].entries.first_where(it => it.origin() == origin) else continue
    if later.has_own_box() { return }
    later.is_in_statement = is_ticked
  }
}

// Deletes one of the month's entries, or withdraws a note that has waited since an earlier month.
// Either way, its copies in later months go too.
pub fn Shop.remove(edit self, month: Int, id: Int) {
  require 0 <= month < @months.size
  claim accepts_no_more(self, old self)
  claim if (old self).entry(id) is some(was) {
    reaches_copies(month, was.origin(), none, self, old self)
  } else {
    self == old self
  }

  (at, place) = @find(id) else return
  origin = @months[at].entries[place].origin()
  if at == month {
    @months[month].entries.retain(entry => entry.id != id)
  } else {
    // More than one month's copy of it may be waiting.
    notes =
      @months[..month].flat_map(earlier => earlier.entries.filter(it => it.origin() == origin))
    @months[month].withdrawn.extend(notes)
  }

  for later in month + 1..@months.size {
    @months[later].entries.retain(it => it.origin() != origin)
  }
}

// Gives a month its GSTR-2B in place of any that it had, or with none takes that away.
pub fn Shop.set_statement(edit self, month: Int, take records: List<Record>?) {
  require 0 <= month < @months.size
  claim @months[month] == Month { ..old @months[month], statement: old records }
  claim changes_only(month, self, old self)
  claim accepts_no_more(self, old self)

  @months[month].statement = records
}

pub fn Shop.change_rules(edit self, month: Int, make_change: pure fn(edit Rules)) {
  require 0 <= month < @months.size
  claim changes_only(month, self, old self)

  make_change(edit @months[month].rules)
}

// Ticks an invoice's GSTR-2B box.
pub fn Shop.mark_reported(edit self, id: Int) {
  claim accepts_no_more(self, old self)

  (month, place) = @find(id) else return
  @set_box(month, place, true)
}

// Records the consultant's answer. Nothing else accepts a doubt. A note that has waited is
// withdrawn, and the answer is kept on a copy in this month.
pub fn Shop.set_accepted(edit self, month: Int, id: Int, doubts: List<Doubt>) {
  require 0 <= month < @months.size
  claim changes_only(month, self, old self)
  claim every entry in @months[month].entries {
    was_accepted(entry, old self) or any before in old @months {
      any answered in before.entries {
        answered.id == id
          and entry.has_details_of(answered)
          and entry.is_in_statement == answered.is_in_statement
      }
    }
  }

  (at, place) = @find(id) else return
  answered = Entry { ..@months[at].entries[place], accepted: doubts }
  if at == month {
    @months[month].entries[place] = answered
  } else {
    @months[month].withdrawn.push(@months[at].entries[place])
    @add(month, [answered.brought_forward()])
  }
}

// Returns the month of a note that has waited for a later one, or none for that one's own entry.
pub fn Shop.came_from(self, entry: Entry, listed_in: YearMonth) -> YearMonth? {
  if entry.kind != :supplier_note { return none }
  own = @profile.month_at((try @find(entry.id)).0)
  if own == listed_in { none } else { own }
}

// Returns the first month, from this one on, that has changed or deleted a note that was waiting.
pub fn Shop.withdrawn_in(self, from: Size, note: Entry) -> YearMonth? {
  @profile.month_at(from + try @months[from..].find_where(month => month.has_withdrawn(note)))
}

// Returns the months after this one that have a copy of the entry.
pub fn Shop.brought_into(self, month: Size, entry: Entry) -> List<YearMonth> {
  var found = List<YearMonth>()
  for at in month + 1..@months.size {
    if @months[at].has_a_copy_of(entry) { found.push(@profile.month_at(at)) }
  }

  found
}

// Returns the months after this one whose entries aren't as they were.
pub fn Shop.changed_after(self, month: Size, before: Shop) -> List<YearMonth> {
  var found = List<YearMonth>()
  for at in month + 1..min(@months.size, before.months.size) {
    if @months[at].entries != before.months[at].entries { found.push(@profile.month_at(at)) }
  }

  found
}

pub fn Shop.entry(self, id: Int) -> Entry? {
  (month, place) = try @find(id)
  @months[month].entries[place]
}

// Returns the index of the month that has this entry, and its place in that month.
fn Shop.find(self, id: Int) -> (Size, Size)? {
  claim if result is some((month, place)) {
    month < @months.size and @months[month].entries.get(place)?.id == id
  }

  for at, month in @months {
    if month.entries.find_where(entry => entry.id == id) is some(place) { return (at, place) }
  }

  none
}

pub spec fn Shop.has(self, entry: Entry) -> Bool {
  any month in @months { month.entries.has(entry) }
}

// What's done in a month is kept in that month, and so goes with it if it's removed.
spec fn changes_only(month: Int, now: Shop, before: Shop) -> Bool {
  now.profile == before.profile
    and now.months.size == before.months.size
    and every at, was in before.months { at == month or now.months[at] == was }
}

// No earlier month changes, and a later one only in its copies of the entry with this origin. Any
// that are left have the new details, if there are any, and nothing accepted.
spec fn reaches_copies(month: Int, origin: Int, details: Entry?, now: Shop, before: Shop) -> Bool {
  now.profile == before.profile
    and now.months.size == before.months.size
    and (every at in 0..month { now.months[at] == before.months[at] })
    and every at in month + 1..now.months.size {
      now.months[at].has_followed(before.months[at], origin, details)
    }
}

spec fn Month.has_followed(self, was: Month, origin: Int, details: Entry?) -> Bool {
  @rules == was.rules
    and @statement == was.statement
    and (every entry in was.entries { entry.origin() == origin or @entries.has(entry) })
    and every entry in @entries {
      (entry.origin() != origin and was.entries.has(entry))
        or (details is some(it) and entry.has_details_of(it) and entry.accepted.is_empty())
    }
}

// No earlier month changes, and the others only in the boxes of the entries with this origin.
spec fn changes_only_boxes(month: Int, origin: Int, now: Shop, before: Shop) -> Bool {
  now.profile == before.profile
    and now.months.size == before.months.size
    and (every at in 0..month { now.months[at] == before.months[at] })
    and every at in month..now.months.size {
      now.months[at].has_all_but_boxes(before.months[at], origin)
    }
}

spec fn Month.has_all_but_boxes(self, was: Month, origin: Int) -> Bool {
  Month { ..self, entries: was.entries } == was
    and @entries.size == was.entries.size
    and every place, entry in was.entries {
      now = @entries[place]
      now == entry
        or (entry.origin() == origin
          and now.origin() == origin
          and Entry { ..now, is_in_statement: entry.is_in_statement, brought: entry.brought }
            == entry)
    }
}

pub spec fn accepts_no_more(now: Shop, before: Shop) -> Bool {
  every month in now.months {
    every entry in month.entries { was_accepted(entry, before) }
  }
}

// If anything is accepted about the entry, the shop has one with the same acceptances and the same
// details. It may be a copy of that one, and its GSTR-2B box may differ.
pub spec fn was_accepted(entry: Entry, shop: Shop) -> Bool {
  entry.accepted.is_empty() or any month in shop.months {
    any other in month.entries {
      other.accepted == entry.accepted and entry.has_details_of(other)
    }
  }
}

// The page never repeats an id, a rate, a step or a record, but a file that's been edited by hand
// may.
pub fn Shop.has_no_repeats(self) -> Bool {
  ids = @months.flat_map(month => month.entries.map(entry => entry.id))
  are_distinct(ids)
    and ids.all(id => id < @next_id)
    and @months.all(
      month => are_distinct(month.rules.rates)
        and are_distinct(month.rules.order.steps)
        and are_distinct(month.records().map(record => record.key()))
    )
}

fn are_distinct<T: Key + Copy + Owned>(items: [T]) -> Bool { Set.of(items).size == items.size }
