// What the consultant can do to a shop. later_versions.stet explains followers and withdrawn notes.
part of shop

// Adds the entries to a month, each with a new id.
pub fn Shop.add(edit self, month: Int, entries: [Entry]) {
  require 0 <= month < @months.size
  claim changes_only(month, self, old self)
  spec had = old @months[month].entries
  claim @months[month].entries.size == had.size + entries.size
  claim every at, entry in had { @months[month].entries[at] == entry }
  claim every at, entry in entries {
    added = @months[month].entries[had.size + at]
    added.id == old @next_id + at and Entry { ..added, id: entry.id } == entry
  }

  claim if every entry in entries { was_accepted(entry, old self) } {
    accepts_no_more(self, old self)
  }

  for entry in entries {
    @months[month].entries.push(Entry { ..entry, id: @next_id })
    @next_id += 1
  }
}

// Puts the entry in place of the one with this id, or else adds it, and returns its id. What was
// accepted about an entry no longer stands once it's been changed, here or in its followers.
//
// A month may show a supplier's note that has waited since an earlier one. If that's changed, it's
// withdrawn and entered in this month, or else it might count in a return that's been filed.
pub fn Shop.save(edit self, month: Int, id: Int?, entry: Entry) -> ignorable Int {
  require 0 <= month < @months.size
  claim any saved_in in @months {
    any saved in saved_in.entries {
      saved.id == result
        and saved.has_details_of(entry)
        and saved.is_in_statement == entry.is_in_statement
    }
  }

  claim if entry.accepted.is_empty() { accepts_no_more(self, old self) }
  claim if id is some(known) and (old self).entry(known) is some(was) {
    if was.has_details_of(entry) and was.is_in_statement == entry.is_in_statement {
      self == old self
    } else {
      reaches_followers(month, was.origin(), entry, self, old self)
    }
  } else {
    changes_only(month, self, old self)
  }

  if id is some(known) and @find(known) is some((at, place)) {
    was = @months[at].entries[place]
    if was.has_details_of(entry) and was.is_in_statement == entry.is_in_statement { return known }
    if at == month {
      // The box goes first, while the entry has the origin by which its followers are found. New
      // details can make its id the origin, and in damaged storage that may be another entry's too.
      if was.is_in_statement != entry.is_in_statement {
        @set_box(month, place, entry.is_in_statement)
      }

      @change(month, place, @months[month].entries[place].with_details_of(entry))
      return known
    }

    @remove(month, known)
  }

  @add(month, [Entry { ..entry, brought: none }])
  @next_id - 1
}

// Gives one of the month's invoices the number that its record in GSTR-2B has. Its notes are left
// as they are, in whichever months, and find it by the number that it had.
pub fn Shop.take_number(edit self, month: Int, id: Int, number: Str) {
  require 0 <= month < @months.size
  claim accepts_no_more(self, old self)
  claim if (old @months[month].entries).first_where(it => it.id == id) is some(was) {
    reaches_followers(month, was.origin(), Entry { ..was, number }, self, old self)
  } else {
    self == old self
  }

  place = @months[month].entries.find_where(it => it.id == id) else return
  invoice = @months[month].entries[place]
  @change(month, place, Entry { ..invoice, number, former_numbers: invoice.numbers() })
}

// Deletes one of the month's entries, or withdraws a note that has waited since an earlier month.
// Either way, its followers in later months go too.
pub fn Shop.remove(edit self, month: Int, id: Int) {
  require 0 <= month < @months.size
  claim accepts_no_more(self, old self)
  claim if (old self).entry(id) is some(was) {
    reaches_followers(month, was.origin(), none, self, old self)
  } else {
    self == old self
  }

  (at, place) = @find(id) else return
  origin = @months[at].entries[place].origin()
  if at == month {
    @months[month].entries.retain(entry => entry.id != id)
  } else {
    @withdraw(month, origin)
  }

  @remove_followers(month, origin)
}

// Ticks an invoice's GSTR-2B box.
pub fn Shop.mark_reported(edit self, id: Int) {
  claim accepts_no_more(self, old self)

  (month, place) = @find(id) else return
  @set_box(month, place, true)
}

// Records the consultant's answer. Nothing else accepts a doubt. A note that has waited is
// withdrawn, and the answer is kept on a follower in this month.
pub fn Shop.set_accepted(edit self, month: Int, id: Int, doubts: List<Doubt>) {
  require 0 <= month < @months.size
  claim changes_only(month, self, old self)
  claim every entry in @months[month].entries {
    was_accepted(entry, old self) or any before in old @months {
      any answered in before.entries {
        answered.id == id
          and entry.has_details_of(answered)
          and entry.is_in_statement == answered.is_in_statement
      }
    }
  }

  (at, place) = @find(id) else return
  answered = Entry { ..@months[at].entries[place], accepted: doubts }
  if at == month {
    @months[month].entries[place] = answered
  } else {
    @months[month].withdrawn.push(@months[at].entries[place])
    @add(month, [answered.brought_forward()])
  }
}

// Gives a month its GSTR-2B in place of any that it had, or with none takes that away.
pub fn Shop.set_statement(edit self, month: Int, take records: List<Record>?) {
  require 0 <= month < @months.size
  claim @months[month] == Month { ..old @months[month], statement: old records }
  claim changes_only(month, self, old self)
  claim accepts_no_more(self, old self)

  @months[month].statement = records
}

pub fn Shop.change_rules(edit self, month: Int, make_change: pure fn(edit Rules)) {
  require 0 <= month < @months.size
  claim changes_only(month, self, old self)

  make_change(edit @months[month].rules)
}

// Months have no gaps, so only the latest can go, and not if it's the only one.
pub fn Shop.remove_if_latest(edit self, month: Int) {
  claim accepts_no_more(self, old self)
  claim @profile == old @profile and @months == (old @months)[..@months.size]

  if month > 0 and month == @months.size - 1 { @months.pop() }
}
