// Looks up the copies of an invoice that a shop has on file, so that entering it again is noticed,
// and doesn't undo what the consultant has decided about it.
import ./entries { Entry, EntryKey }
import ./register { Line, Twin, is_filed_by_key }
import ./shop { Shop }

// Returns a copy of each invoice that this month or an earlier one has in a category that this
// month's rules block. It's the first such copy in the latest of those months.
pub fn blocked_copies(shop: Shop, month: Size) -> Map<EntryKey, Twin> {
  claim is_filed_by_key(result)
  claim every _, twin in result { shop.months[month].rules.blocked.has(twin.entry.category) }
  claim every at in 0..=month {
    every entry in shop.months[at].entries { is_found(entry, at, result, shop, month) }
  }

  blocked = shop.months[month].rules.blocked
  var found = Map<EntryKey, Twin>()
  for at in reverse 0..=month {
    invariant at < month or found.is_empty()
    invariant every done in at + 1..=month {
      every entry in shop.months[done].entries { is_found(entry, done, found, shop, month) }
    }

    for place, entry in shop.months[at].entries {
      invariant at < month or every _, twin in found { twin.month == shop.month_at(month) }
      invariant every done in at + 1..=month {
        every other in shop.months[done].entries { is_found(other, done, found, shop, month) }
      }

      invariant every other in shop.months[at].entries[..place] {
        is_found(other, at, found, shop, month)
      }

      if entry.kind == :purchase and blocked.has(entry.category) {
        _ = found.get_or_insert(entry.key(), Twin { entry, month: shop.month_at(at) })
      }
    }
  }

  found
}

// An invoice in a blocked category has a copy in `found`, which is this month's if the invoice is.
pub spec fn is_found(
  entry: Entry,
  at: Int,
  found: Map<EntryKey, Twin>,
  shop: Shop,
  month: Size,
) -> Bool {
  if entry.kind == :purchase and shop.months[month].rules.blocked.has(entry.category) {
    found.get(entry.key()) is some(twin) and (at < month or twin.month == shop.month_at(month))
  }
}

// Returns the invoices whose copies in this and earlier months are all marked as not in GSTR-2B.
pub fn unreported_invoices(shop: Shop, month: Size) -> Set<EntryKey> {
  invoices =
    shop.months[..=month].flat_map(it => it.entries.filter(entry => entry.kind == :purchase))
  var found = Set.of(invoices.filter(it => not it.is_in_statement).map(it => it.key()))
  for invoice in invoices {
    if invoice.is_in_statement { _ = found.swap_remove(invoice.key()) }
  }

  found
}

// Counts the lines of an import that may have been entered already, in a shop that doesn't have
// them yet. A line that takes the place of a copy on file has no twin, but is still a repeat.
pub fn count_repeats(shop: Shop, added: [Line]) -> Int {
  on_file = Set.of(shop.months.flat_map(month => month.entries.map(entry => entry.key())))
  added.count(line => line.twin is not none or on_file.has(line.entry.key()))
}
