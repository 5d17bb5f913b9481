// Looks up the copies of an invoice that a shop has on file, so that entering it again is noticed,
// and doesn't undo what the consultant has decided about it.
import ./checks { Context }
import ./entries { Entry, EntryKey }
import ./headings { Amounts }
import ./register { Line, Twin, is_filed_by_key, likenesses }
import ./shop { Month, Profile, Shop }

// Returns a copy of each invoice that these months have in a category that the last one's rules
// block. It's the first such copy in the latest month that has one.
pub fn blocked_copies(profile: Profile, months: [Month]) -> Map<EntryKey, Twin> {
  require months.size >= 1
  claim is_filed_by_key(result)
  claim every _, twin in result {
    months[months.size - 1].rules.blocked.has(twin.entry.category)
  }

  claim every at, month in months {
    every entry in month.entries { is_found(entry, at, result, profile, months) }
  }

  last = months.size - 1
  blocked = months[last].rules.blocked
  var found = Map<EntryKey, Twin>()
  for at in reverse 0..=last {
    for place, entry in months[at].entries {
      invariant at < last or every _, twin in found { twin.month == profile.month_at(last) }
      invariant every done in at + 1..=last {
        every other in months[done].entries { is_found(other, done, found, profile, months) }
      }

      invariant every other in months[at].entries[..place] {
        is_found(other, at, found, profile, months)
      }

      if entry.kind == :purchase and blocked.has(entry.category) {
        _ = found.get_or_insert(entry.key(), Twin { entry, month: profile.month_at(at) })
      }
    }
  }

  found
}

// An invoice in a blocked category has a copy in `found`, which is the last month's if the invoice
// is.
pub spec fn is_found(
  entry: Entry,
  at: Int,
  found: Map<EntryKey, Twin>,
  profile: Profile,
  months: [Month],
) -> Bool {
  last = months.size - 1
  if entry.kind == :purchase and months[last].rules.blocked.has(entry.category) {
    found.get(entry.key()) is some(twin) and (at < last or twin.month == profile.month_at(last))
  }
}

// Returns the invoices whose copies in this and earlier months are all marked as not in GSTR-2B.
pub fn unreported_invoices(shop: Shop, month: Size) -> Set<EntryKey> {
  claim every key: EntryKey { result.has(key) == is_unreported(key, shop.months[..=month]) }

  var found = invoices_marked(shop.months[..=month], false)
  for key in invoices_marked(shop.months[..=month], true) { _ = found.swap_remove(key) }
  found
}

fn invoices_marked(months: [Month], is_ticked: Bool) -> Set<EntryKey> {
  claim every key: EntryKey { result.has(key) == has_copy(key, months, is_ticked) }

  var found = Set<EntryKey>()
  for at, month in months {
    for place, entry in month.entries {
      invariant every key: EntryKey {
        found.has(key)
          == (has_copy(key, months[..at], is_ticked)
            or is_among(key, month.entries[..place], is_ticked))
      }

      if entry.kind == :purchase and entry.is_in_statement == is_ticked { found.add(entry.key()) }
    }
  }

  found
}

// These months have the invoice, and no copy of it has its GSTR-2B box ticked.
pub spec fn is_unreported(key: EntryKey, months: [Month]) -> Bool {
  has_copy(key, months, false) and not has_copy(key, months, true)
}

spec fn has_copy(key: EntryKey, months: [Month], is_ticked: Bool) -> Bool {
  any month in months { is_among(key, month.entries, is_ticked) }
}

spec fn is_among(key: EntryKey, entries: [Entry], is_ticked: Bool) -> Bool {
  any entry in entries {
    entry.kind == :purchase and entry.key() == key and entry.is_in_statement == is_ticked
  }
}

// Returns the likenesses of every copy that these months have of these invoices.
pub fn likenesses_of(invoices: Set<EntryKey>, months: [Month], context: Context) -> Set<Text> {
  found = months.flat_map(month => month.entries.filter(entry => invoices.has(entry.key())))
  Set.of(found.flat_map(entry => likenesses(entry, context)))
}

pub fn has_a_likeness(entry: Entry, among: Set<Text>, context: Context) -> Bool {
  likenesses(entry, context).any(it => among.has(it))
}

// The taxes that each entry's copies were billed with.
pub type Taxes { by_key: Map<EntryKey, List<Amounts>> }

pub fn taxes_on_file(months: [Month]) -> Taxes {
  claim every key: EntryKey {
    every tax: Amounts {
      result.has(key, tax) == any month in months { is_billed(key, tax, month.entries) }
    }
  }

  entries = months.flat_map(month => month.entries)
  var found = Taxes { by_key: Map() }
  for at, entry in entries {
    invariant every key: EntryKey {
      every tax: Amounts { found.has(key, tax) == is_billed(key, tax, entries[..at]) }
    }

    found.by_key.get_or_insert(entry.key(), []).push(entry.tax)
  }

  found
}

spec fn Taxes.has(self, key: EntryKey, tax: Amounts) -> Bool {
  @by_key.get(key) is some(taxes) and taxes.has(tax)
}

spec fn is_billed(key: EntryKey, tax: Amounts, entries: [Entry]) -> Bool {
  any entry in entries { entry.key() == key and entry.tax == tax }
}

pub fn Taxes.dispute(self, entry: Entry) -> Bool {
  @by_key.get(entry.key()) is some(taxes) and taxes.any(tax => tax != entry.tax)
}

// These months have a copy of the invoice whose tax differs from it under some heading.
pub spec fn has_other_tax(invoice: Entry, months: [Month]) -> Bool {
  any month in months {
    any other in month.entries { other.key() == invoice.key() and other.tax != invoice.tax }
  }
}

// Counts the lines of an import that may have been entered already, in a shop that doesn't have
// them yet. A line that takes the place of a copy on file has no twin, but is still a repeat.
pub fn count_repeats(shop: Shop, added: [Line]) -> Int {
  on_file = Set.of(shop.months.flat_map(month => month.entries.map(entry => entry.key())))
  added.count(line => line.twin is not none or on_file.has(line.entry.key()))
}
