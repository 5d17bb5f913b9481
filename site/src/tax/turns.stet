// The order in which a month's entries are judged, which decides between copies and lookalikes.
part of register

// Of two copies, the one that's ahead is counted or asked about, and the other repeats it. Within a
// turn, an entry moves only to get ahead of a copy that saves more tax. Sorting them all by their
// tax would change which of two lookalikes is counted.
fn queue_up(
  entries: [Entry],
  blocked_copies: Map<EntryKey, Twin>,
  records: Map<EntryKey, Record>,
  context: Context,
) -> List<Entry> {
  claim is_permutation(result, entries)

  var queue = List<(Rank, Entry)>(), ranks = Map<EntryKey, List<Rank>>()
  for place, entry in entries {
    invariant queue.map(it => it.1) == entries[..place]

    key = entry.key()
    record = record_of(key, records, context)
    var rank = Rank {
      turn: turn_of(entry, record, blocked_copies.get(key), context),
      place,
      tax_saved: tax_saved(entry, record, context),
    }

    edit copies = ranks.get_or_insert(key, [])
    riskier = copies.first_where(it => it.turn == rank.turn and it.tax_saved > rank.tax_saved)
    rank.place = riskier?.place else place
    copies.push(rank)
    queue.push((rank, entry))
  }

  queue.sorted_by(it => it.0).map(it => it.1)
}

data Rank { turn: Turn, place: Int, tax_saved: Rupees }
Rank is Ordered

// Each of these sends an entry back in the queue, and the first counts for the most.
data Turn {
  is_doubtful: Bool,

  // A corrected bill goes before a wrong one, even if it isn't in GSTR-2B yet.
  has_own_fault: Bool,

  // An earlier month has a blocked copy, and that hasn't been accepted on this one.
  has_open_block: Bool,
}

Turn is Ordered

fn turn_of(entry: Entry, record: read Record?, blocked_copy: read Twin?, context: Context) -> Turn {
  doubts = open_doubts(entry, own_doubts(entry, record, context))
  Turn {
    is_doubtful: is_held(entry, doubts),
    has_own_fault: is_held(entry, doubts.filter(doubt => not doubt.is_about_gstr2b())),
    has_open_block: is_earlier(blocked_copy, context) and not entry.has_accepted(:blocked_earlier),
  }
}

fn tax_saved(entry: Entry, record: read Record?, context: Context) -> Rupees {
  tax = within(record, context.tax_to_count(entry)).total()
  if entry.kind is :purchase | :customer_note { tax } else { -tax }
}
