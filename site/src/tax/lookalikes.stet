// Finds the entries that aren't copies, but may be one document that was entered with a slip.
part of register

// Two entries that share any of these may be one document, with a slip in its number, its year or
// its GSTIN.
pub fn likenesses(entry: Entry, context: Context) -> List<Text> {
  (kind, issuer, year) = (entry.kind.name, gstin.tidy(entry.gstin), financial_year(entry.date))
  party = if entry.kind.is_from_supplier { issuer } else { outline(entry.name) }
  destination = entry.destination else context.home
  amounts = "{entry.value} {entry.rate_text()} {destination.code}"
  same_day = "{kind} day {party} {entry.date} {amounts}"
  if entry.kind == :sale { return [same_day] }
  numbers = spellings(entry.number)
  numbers.map(number => "{kind} issuer {issuer} {number} {year}")
    + numbers.map(number => "{kind} number {number} {amounts}")
    + [same_day]
}

// Returns the entry that shares the first of these likenesses.
fn lookalike(own: [Text], others: Map<Text, Twin>) -> Twin? {
  for likeness in own {
    if others.get(likeness) is some(twin) { return twin }
  }

  none
}

fn by_likeness(twins: [Twin], context: Context) -> Map<Text, Twin> {
  var found = Map<Text, Twin>()
  for twin in twins {
    for likeness in likenesses(twin.entry, context) { found[likeness] = twin }
  }

  found
}

// The entry is sound, but the month has counted a later copy, for saving less tax.
fn Register.is_displaced(self, entry: Entry, record: read Record?, context: Context) -> Bool {
  other = @counted.get(entry.key()) else return false
  other.month == context.month
    and other.entry.id > entry.id
    and tax_saved(other.entry, record, context) < tax_saved(entry, record, context)
    and not is_held(entry, open_doubts(entry, own_doubts(entry, record, context)))
}
