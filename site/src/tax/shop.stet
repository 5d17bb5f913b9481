// All that has been entered for one shop. Its returns are worked out from this, and aren't stored.
import time { YearMonth }
import ./checks { Context, Statements }
import ./entries { Brought, Doubt, Entry }
import ./gstin
import ./headings { Amounts }
import ./rules { Rules, sample_rules }
import ./statement { Record }
import ./states { State }

part later_versions, shop_claims, shop_edits

// Each month has its own rules, so that changing them doesn't rewrite a return that's been filed.
pub data Month {
  rules: Rules,
  entries: List<Entry> = [],

  // The earlier months' waiting notes that were changed or deleted in this one, as they then were.
  // Their own months keep them, but they wait no longer. See later_versions.stet.
  withdrawn: List<Entry> = [],

  statement: List<Record>? = none,  // Its GSTR-2B, which may be empty.
}

pub fn Month.records(self) -> List<Record> { @statement else [] }

pub data Profile {
  name: Text,
  gstin: Text,
  home: State,
  first_month: YearMonth,
  opening_credit: Amounts,
} where is_in_range(first_month) and opening_credit.could_be_entered()

// GST began in July 2017.
pub fn is_in_range(month: YearMonth) -> Bool {
  month.year <= 2099 and (month.year > 2017 or (month.year == 2017 and month.month >= 7))
}

pub data Shop {
  profile: Profile,
  // They run on from the first, with no gap.
  months: List<Month> = [Month { rules: sample_rules }],
  next_id: Int = 1,
} where months.size >= 1

pub fn Profile.month_at(self, index: Int) -> YearMonth {
  claim (Int(result.year) - Int(@first_month.year)) * 12 + Int(result.month)
    == Int(@first_month.month) + index

  @first_month.plus_months(index) else panic("a shop's first month is in this century")
}

// Returns the context of the last of these months.
pub fn Profile.context(self, months: [Month]) -> Context {
  require months.size >= 1
  claim result.rules == months[months.size - 1].rules and is_context_of(result, self, months)

  last = months.size - 1
  statements: Statements = if months[last].statement is not none {
    :this_month
  } else if months.any(month => month.statement is not none) {
    :only_earlier
  } else {
    :none_yet
  }

  Context {
    shop_gstin: gstin.tidy(@gstin),
    home: @home,
    month: @month_at(last),
    rules: months[last].rules,
    statements,
  }
}

pub fn Shop.context(self, index: Size) -> Context {
  claim result.rules == @months[index].rules

  @profile.context(@months[..=index])
}

pub fn Shop.entry(self, id: Int) -> Entry? {
  (month, place) = try @find(id)
  @months[month].entries[place]
}

// Returns the index of the month that has this entry, and its place in that month.
fn Shop.find(self, id: Int) -> (Size, Size)? {
  claim if result is some((month, place)) {
    month < @months.size and @months[month].entries.get(place)?.id == id
  }

  for at, month in @months {
    if month.entries.find_where(entry => entry.id == id) is some(place) { return (at, place) }
  }

  none
}
