// What the claims about a shop and its edits mean. None of this runs.
part of shop

pub spec fn is_context_of(context: Context, profile: Profile, months: [Month]) -> Bool {
  context.home == profile.home
    and context.shop_gstin == gstin.tidy(profile.gstin)
    and context.month == profile.month_at(months.size - 1)
    and (context.statements != :none_yet) == has_a_statement(months)
}

pub spec fn has_a_statement(months: [Month]) -> Bool {
  any month in months { month.statement is not none }
}

pub spec fn Shop.has(self, entry: Entry) -> Bool {
  any month in @months { month.entries.has(entry) }
}

// What's done in a month is kept in that month, and so goes with it if it's removed.
spec fn changes_only(month: Int, now: Shop, before: Shop) -> Bool {
  now.profile == before.profile
    and now.months.size == before.months.size
    and every at, was in before.months { at == month or now.months[at] == was }
}

// No earlier month changes, and a later one only in its followers of the entry with this origin.
// Any that are left have the new details, if there are any, and nothing accepted.
spec fn reaches_followers(
  month: Int,
  origin: Int,
  details: Entry?,
  now: Shop,
  before: Shop,
) -> Bool {
  now.profile == before.profile
    and now.months.size == before.months.size
    and (every at in 0..month { now.months[at] == before.months[at] })
    and every at in month + 1..now.months.size {
      now.months[at].has_followed(before.months[at], origin, details)
    }
}

spec fn Month.has_followed(self, was: Month, origin: Int, details: Entry?) -> Bool {
  @rules == was.rules
    and @statement == was.statement
    and (every entry in was.entries { entry.origin() == origin or @entries.has(entry) })
    and every entry in @entries {
      (entry.origin() != origin and was.entries.has(entry))
        or (details is some(it) and entry.has_details_of(it) and entry.accepted.is_empty())
    }
}

// No earlier month changes, and the others only in the boxes of the entries with this origin.
spec fn changes_only_boxes(month: Int, origin: Int, now: Shop, before: Shop) -> Bool {
  now.profile == before.profile
    and now.months.size == before.months.size
    and (every at in 0..month { now.months[at] == before.months[at] })
    and every at in month..now.months.size {
      now.months[at].has_all_but_boxes(before.months[at], origin)
    }
}

spec fn Month.has_all_but_boxes(self, was: Month, origin: Int) -> Bool {
  Month { ..self, entries: was.entries } == was
    and @entries.size == was.entries.size
    and every place, entry in was.entries {
      now = @entries[place]
      now == entry
        or (entry.origin() == origin
          and now.origin() == origin
          and Entry { ..now, is_in_statement: entry.is_in_statement, brought: entry.brought }
            == entry)
    }
}

pub spec fn accepts_no_more(now: Shop, before: Shop) -> Bool {
  every month in now.months {
    every entry in month.entries { was_accepted(entry, before) }
  }
}

// If anything is accepted about the entry, the shop has one with the same acceptances and the same
// details. It may be a follower of that one, and its GSTR-2B box may differ.
pub spec fn was_accepted(entry: Entry, shop: Shop) -> Bool {
  entry.accepted.is_empty() or any month in shop.months {
    any other in month.entries {
      other.accepted == entry.accepted and entry.has_details_of(other)
    }
  }
}
