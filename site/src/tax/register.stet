// Decides what becomes of each entry, and remembers from month to month what has been counted, so
// that nothing is counted twice.
import time { YearMonth }
import ./checks { Context, holds_back }
import ./entries { Doubt, Entry, EntryKey }
import ./faults {
  counts_for, goes_by_boxes, goes_by_record, has_open_fault, has_record_fault, is_overruled,
  is_the_lesser, most_paise_due, paise, true_supply,
}
import ./gstin
import ./headings { Amounts, Supply }
import ./identity { financial_year, outline, spellings }
import ./money { Rupees }
import ./statement { Record }

pub type Outcome =
  | counted
  | held     // It can be counted once its doubts are settled.
  | refused  // The rules will never let it be counted.
  | duplicate
  | waiting  // A supplier's credit note waits until its invoice has been claimed.

// Another entry, and the return that it's in.
pub data Twin { entry: Entry, month: YearMonth }

// An entry, and what was decided about it.
pub data Line {
  entry: Entry,
  outcome: Outcome,
  supply: Supply?,
  tax: Amounts,         // What it counts for. An invoice that isn't claimed has what was billed.
  doubts: List<Doubt>,  // Those that haven't been accepted.
  twin: Twin?,          // The entry that it repeats or looks like.
  blocked_copy: Twin?,  // The invoice's copy in a blocked category, which may be this one.
  record: Record?,      // The invoice's record in GSTR-2B, if statements decide and have one.
}

pub fn Line.is_counted(self) -> Bool { @outcome == :counted }

// What has become of an invoice so far, and the copy that decided it.
data Standing { outcome: Outcome, invoice: Twin }

pub type Register {
  pub readonly counted: Map<EntryKey, Twin> = Map(),
  uncounted: Map<EntryKey, Twin> = Map(),
  refused: Set<EntryKey> = Set(),  // Those in `uncounted` whose latest copy was refused.
  likenesses: Map<Text, Twin> = Map(),

  // The invoices on file that go by each `reference`, or did before they took a record's number.
  invoices: Map<Text, Set<EntryKey>> = Map(),
}
  claim is_filed_by_key(@counted) and is_filed_by_key(@uncounted)

pub spec fn is_filed_by_key(twins: Map<EntryKey, Twin>) -> Bool {
  every key, twin in twins { twin.entry.key() == key }
}

pub fn Register.new() -> Register { Register {} }

// Reviews one month's entries, and returns a line for each. Only invoices have `blocked_copies` and
// `records`.
pub fn Register.review(
  edit self,
  entries: [Entry],
  context: Context,
  blocked_copies: Map<EntryKey, Twin> = Map(),
  records: Map<EntryKey, Record> = Map(),
) -> List<Line> {
  proved require is_filed_by_key(blocked_copies)
  claim is_permutation(result.map(line => line.entry), entries)
  claim every line in result { line.is_fair(context) }
  claim counts_once(result)
  claim every line in result {
    if line.is_counted_document() { is_new(line.entry.key(), old self, self) }
  }

  // Nothing is shown as held back or waiting if a copy of it has been counted.
  claim every line in result {
    line.outcome is not :held | :waiting or not @counted.has(line.entry.key())
  }

  claim every key, _ in old @counted { @counted.has(key) }
  claim every line in result { line.is_sound(context) }
  claim every line in result { line.heeds(blocked_copies.get(line.entry.key()), context) }
  claim every line in result { line.is_matched_in(records, context) }

  in_turn = queue_up(entries, blocked_copies, records, context)
  blocked_likenesses = by_likeness(blocked_copies.values(), context)
  var lines = List<Line>()
  for entry in in_turn {
    key = entry.key()
    record = record_of(key, records, context)
    line = @judge(entry, record, blocked_copies.get(key), blocked_likenesses, context)
    @record(line, context)
    lines.push(line)
  }

  // A lookalike or a wait is found only in its turn, so another copy may have been counted since.
  for edit line in lines {
    if line.outcome is :held | :waiting and @counted.get(line.entry.key()) is some(twin) {
      line.make_repeat_of(twin)
    }
  }

  lines
}

fn record_of(key: EntryKey, records: Map<EntryKey, Record>, context: Context) -> read Record? {
  if context.do_statements_decide() and key is :document(:purchase, _) {
    records.get(key)
  } else {
    none
  }
}

fn Line.make_repeat_of(edit self, twin: Twin) {
  (@outcome, @doubts, @twin) = (:duplicate, [:duplicate], twin)
}

// Of two copies, the one that's ahead is counted or asked about, and the other repeats it. Within a
// turn, an entry moves only to get ahead of a copy that saves more tax. Sorting them all by their
// tax would change which of two lookalikes is counted.
fn queue_up(
  entries: [Entry],
  blocked_copies: Map<EntryKey, Twin>,
  records: Map<EntryKey, Record>,
  context: Context,
) -> List<Entry> {
  claim is_permutation(result, entries)

  var queue = List<(Rank, Entry)>(), ranks = Map<EntryKey, List<Rank>>()
  for place, entry in entries {
    invariant queue.map(it => it.1) == entries[..place]

    key = entry.key()
    record = record_of(key, records, context)
    var rank = Rank {
      turn: turn(entry, record, blocked_copies.get(key), context),
      place,
      tax_saved: tax_saved(entry, record, context),
    }

    edit copies = ranks.get_or_insert(key, [])
    riskier = copies.first_where(it => it.turn == rank.turn and it.tax_saved > rank.tax_saved)
    rank.place = riskier?.place else place
    copies.push(rank)
    queue.push((rank, entry))
  }

  queue.sorted_by(it => it.0).map(it => it.1)
}

data Rank { turn: (Bool, Bool, Bool), place: Int, tax_saved: Rupees }
Rank is Ordered

fn tax_saved(entry: Entry, record: read Record?, context: Context) -> Rupees {
  tax = within(record, context.tax_to_count(entry)).total()
  if entry.kind is :purchase | :customer_note { tax } else { -tax }
}

fn within(record: read Record?, tax: Amounts) -> Amounts {
  if record is some(it) { tax.at_most(it.tax) } else { tax }
}

// Returns the doubts that it takes no other entry to find.
fn own_doubts(entry: Entry, record: read Record?, context: Context) -> List<Doubt> {
  context.doubts(entry) + context.record_doubts(entry, record)
}

fn turn(
  entry: Entry,
  record: read Record?,
  blocked_copy: read Twin?,
  context: Context,
) -> (Bool, Bool, Bool) {
  doubts = open_doubts(entry, own_doubts(entry, record, context))
  (
    // Sound entries go first.
    is_held(entry, doubts),
    // A corrected bill goes before a wrong one, even if it isn't in GSTR-2B yet.
    is_held(entry, doubts.filter(doubt => not doubt.is_about_gstr2b())),
    // A copy on which an earlier month's block has been accepted goes before one on which it
    // hasn't.
    is_earlier(blocked_copy, context) and not entry.has_accepted(:blocked_earlier),
  )
}

fn is_earlier(twin: read Twin?, context: Context) -> Bool {
  twin is some(it) and it.month != context.month
}

// No two lines that are counted are the same document.
pub spec fn counts_once(lines: [Line]) -> Bool {
  every later in 0..lines.size {
    every earlier in 0..later { are_apart(lines[earlier], lines[later]) }
  }
}

pub spec fn are_apart(one: Line, other: Line) -> Bool {
  not (one.is_counted_document() and other.is_counted_document())
    or one.entry.key() != other.entry.key()
}

// An invoice or a credit note is a document, and a sales summary isn't.
pub spec fn Line.is_counted_document(self) -> Bool { @outcome == :counted and @entry.kind != :sale }

pub spec fn is_new(key: EntryKey, before: Register, after: Register) -> Bool {
  not before.counted.has(key) and after.counted.has(key)
}

// An invoice that's claimed has no open doubt. It's claimed for just what was billed, or where
// statements decide, for as much of that as its record makes available.
pub spec fn Line.is_sound(self, context: Context) -> Bool {
  if @is_counted() and @entry.kind == :purchase {
    (every doubt: Doubt { not has_open_fault(@entry, doubt, context) })
      and if goes_by_record(@entry, context) {
        @record is some(it) and it.is_available and is_the_lesser(@tax, @entry, it)
      } else {
        @tax == @entry.tax
      }
  }
}

pub spec fn Line.is_matched_in(self, records: Map<EntryKey, Record>, context: Context) -> Bool {
  if goes_by_record(@entry, context) {
    @record == records.get(@entry.key())
  } else {
    @record is none
  }
}

// A line has its entry's own figures, and leaves the entry out only for a reason that it gives.
pub spec fn Line.is_fair(self, context: Context) -> Bool {
  opaque
  @supply == true_supply(@entry, context)
    and (@record is none or goes_by_record(@entry, context))
    and (if @is_counted() and @record is some(it) {
      is_the_lesser(@tax, @entry, it)
    } else {
      counts_for(@entry, @tax, context)
    })
    and (@entry.kind != :sale or @outcome == :counted)
    and if @outcome == :duplicate {
      @doubts == [:duplicate] and @twin is some(twin) and twin.entry.key() == @entry.key()
    } else {
      @has_true_doubts(context) and @follows_from_doubts()
    }
}

// Every open fault is among the doubts, and each other doubt is about some other entry.
spec fn Line.has_true_doubts(self, context: Context) -> Bool {
  every doubt: Doubt {
    is_open = not is_overruled(@entry, doubt)
    match doubt {
      :lookalike => @doubts.has(doubt) == (is_open and @twin is not none)
      :blocked_earlier => not @doubts.has(doubt) or (is_open and @blocked_copy is not none)
      :unknown_invoice => not @doubts.has(doubt) or (is_open and @entry.kind == :supplier_note)
      :missing_invoice => not @doubts.has(doubt) or @outcome == :waiting
      :no_record | :unavailable | :unlike_record =>
        @doubts.has(doubt) == (is_open and has_record_fault(@entry, @record, doubt, context))
      else => @doubts.has(doubt) == has_open_fault(@entry, doubt, context)
    }
  }
}

// A doubt holds back only what would lower the tax, unless the entry belongs to a later month.
spec fn Line.follows_from_doubts(self) -> Bool {
  if @doubts.has(:blocked) or @doubts.has(:too_late) { return @outcome == :refused }
  is_early = @doubts.has(:too_early)
  match @entry.kind {
    :sale => @outcome == :counted
    :purchase => @outcome == if @doubts.is_empty() { :counted } else { :held }
    :customer_note => @outcome == if @has_safe_figure() { :counted } else { :held }
    :supplier_note => if is_early { @outcome == :held } else { @outcome is :counted | :waiting }
  }
}

// Its only doubts are those for which `counts_for` has a figure that can't leave the tax underpaid.
spec fn Line.has_safe_figure(self) -> Bool {
  every doubt: Doubt {
    not @doubts.has(doubt) or doubt is :wrong_heading | :uneven_halves | :wrong_amount
  }
}

// An invoice that has a blocked copy is claimed only if that copy is in another month, and the
// consultant has accepted it.
pub spec fn Line.heeds(self, blocked_copy: Twin?, context: Context) -> Bool {
  if @is_counted()
      and @entry.kind == :purchase
      and blocked_copy is some(twin)
      and context.rules.blocked.has(twin.entry.category) {
    twin.month != context.month and @entry.accepted.has(:blocked_earlier)
  }
}

// The shop never claims credit that an officer would strike out at a glance, whatever has been
// accepted: from a supplier with no valid GSTIN, under the wrong heading, for a blocked category,
// missing from GSTR-2B, or dated in the future or before last year.
pub proof fn claims_stand_up(line: Line, context: Context) {
  require line.is_sound(context) and line.is_counted() and line.entry.kind == :purchase

  claim if context.supply(line.entry) returns supply {
    (supply == :local and line.tax.interstate == 0)
      or (supply == :interstate and line.tax.central == 0 and line.tax.state == 0)
  }

  claim not context.rules.blocked.has(line.entry.category)
  claim if context.rules.needs_statement {
    if goes_by_boxes(context) {
      line.entry.is_in_statement
    } else {
      line.record?.is_available == true
    }
  }

  claim line.entry.date.year_month() <= context.month
  claim Int(line.entry.date.year) >= Int(context.month.year) - 1

  // Nor does it claim more than the rate gives, unless the consultant has accepted that.
  claim line.entry.accepted.has(:wrong_amount)
    or paise(line.tax) <= most_paise_due(line.entry, context) + context.rules.tolerance.units
}

fn Register.judge(
  self,
  entry: Entry,
  record: read Record?,
  blocked_copy: read Twin?,
  blocked_likenesses: Map<Text, Twin>,
  context: Context,
) -> Line {
  proved require if blocked_copy is some(twin) { twin.entry.key() == entry.key() }
  proved require record is none or goes_by_record(entry, context)
  claim result.entry == entry and result.record == record
  claim result.is_sound(context) and result.heeds(blocked_copy, context)
  claim result.is_fair(context)
  claim if result.is_counted_document() { not @counted.has(entry.key()) }

  var line = @judge_as_new(entry, record, blocked_copy, blocked_likenesses, context)
  if entry.kind != :sale and @original(line, context.month) is some(twin) {
    line.make_repeat_of(twin)
  }

  if line.is_counted() { line.tax = within(record, line.tax) }
  line
}

fn Register.judge_as_new(
  self,
  entry: Entry,
  record: read Record?,
  blocked_copy: read Twin?,
  blocked_likenesses: Map<Text, Twin>,
  context: Context,
) -> Line {
  claim result.entry == entry and result.record == record and result.blocked_copy == blocked_copy
  claim result.supply == true_supply(entry, context) and counts_for(entry, result.tax, context)
  claim entry.kind != :sale or result.outcome == :counted
  claim result.has_true_doubts(context) and result.follows_from_doubts()
  claim if result.is_counted() and entry.kind == :purchase { result.doubts.is_empty() }
  claim if blocked_copy is some(it) and it.month != context.month {
    result.doubts.has(:blocked_earlier) or entry.accepted.has(:blocked_earlier)
  }

  own = likenesses(entry, context)

  // An invoice that has a blocked copy of its own is asked about that instead.
  twin = lookalike(own, @likenesses)
    else if blocked_copy is none { lookalike(own, blocked_likenesses) } else { none }
  var found = own_doubts(entry, record, context)
  if is_earlier(blocked_copy, context) { found.push(:blocked_earlier) }
  if twin is not none { found.push(:lookalike) }
  if entry.kind == :supplier_note and @is_invoice_claimed(entry, context) is none {
    found.push(:unknown_invoice)
  }

  var doubts = open_doubts(entry, found)
  outcome = @outcome(entry, doubts, context)
  if outcome == :waiting and @is_invoice_missing(entry, context.month) {
    doubts.push(:missing_invoice)
  }

  Line {
    entry,
    outcome,
    supply: context.supply(entry),
    tax: context.tax_to_count(entry),
    doubts,
    twin,
    blocked_copy,
    record,
  }
}

// Returns the entry that shares the first of these likenesses.
fn lookalike(own: [Text], others: Map<Text, Twin>) -> Twin? {
  for likeness in own {
    if others.get(likeness) is some(twin) { return twin }
  }

  none
}

fn by_likeness(twins: [Twin], context: Context) -> Map<Text, Twin> {
  var found = Map<Text, Twin>()
  for twin in twins {
    for likeness in likenesses(twin.entry, context) { found[likeness] = twin }
  }

  found
}

fn Register.outcome(self, entry: Entry, doubts: [Doubt], context: Context) -> Outcome {
  if doubts.has(:blocked) or doubts.has(:too_late) { return :refused }
  if is_held(entry, doubts) { return :held }
  is_early = entry.kind == :supplier_note and @is_invoice_claimed(entry, context) == false

  // Without a valid GSTIN the note might never meet its invoice, so it isn't left to wait.
  if is_early and not doubts.has(:bad_gstin) { :waiting } else { :counted }
}

fn open_doubts(entry: Entry, found: [Doubt]) -> List<Doubt> {
  claim every doubt: Doubt {
    result.has(doubt) == (found.has(doubt) and not is_overruled(entry, doubt))
  }

  found.filter(doubt => not entry.has_accepted(doubt))
}

fn is_held(entry: Entry, doubts: [Doubt]) -> Bool {
  doubts.any(doubt => holds_back(entry.kind, doubt))
}

// Returns the entry that this one repeats. One that was held in an earlier month doesn't stand in
// the way, since entering it again is how it comes to be claimed. A month's blocked copy stands for
// all its others, however sound they are.
fn Register.original(self, line: Line, month: YearMonth) -> Twin? {
  key = line.entry.key()
  if @counted.get(key) is some(twin) { return twin }
  if line.blocked_copy is some(twin) and twin.month == month and twin.entry != line.entry {
    return twin
  }

  twin = try @uncounted.get(key)
  if twin.month != month or line.is_counted() { return none }

  // A note that's dated after the month is brought forward, since a copy that waits may meet it.
  is_early_note = line.entry.kind == :supplier_note and line.outcome == :held
  if is_early_note and twin.entry.date.year_month() <= month { return none }

  // If copies of a note name different invoices, both wait, since either may be claimed first.
  is_against_another = outline(line.entry.against) != outline(twin.entry.against)
  if line.outcome == :waiting and is_against_another { none } else { twin }
}

// Says whether the invoice that a note is against has been claimed, or none if it isn't on file.
// A held invoice may have been claimed as a lookalike, such as one with its number corrected.
fn Register.is_invoice_claimed(self, note: Entry, context: Context) -> Bool? {
  standing = try @invoice_of(note)
  if standing.outcome != :held { return standing.outcome == :counted }
  lookalike(likenesses(standing.invoice.entry, context), @likenesses) is not none
}

// Says what has become of an invoice, and in which month, or none if there's been no copy of it.
pub fn Register.decision(self, invoice: EntryKey) -> (Outcome, YearMonth)? {
  if @counted.get(invoice) is some(twin) { return (:counted, twin.month) }
  (if @refused.has(invoice) { :refused } else { :held }, (try @uncounted.get(invoice)).month)
}

pub fn Register.is_invoice_refused(self, note: Entry) -> Bool {
  @invoice_of(note)?.outcome == :refused
}

// An earlier month held the note's invoice, and this one has no copy of it.
fn Register.is_invoice_missing(self, note: Entry, month: YearMonth) -> Bool {
  @invoice_of(note) is some(it) and it.outcome == :held and it.invoice.month != month
}

// Numbers start again each April. If the note's year and the one before both have its invoice's
// number, it's against the later invoice, unless that's dated after it.
fn Register.invoice_of(self, note: Entry) -> Standing? {
  year = financial_year(note.date)
  (later, earlier) = (@standings(note, year), @standings(note, year - 1))
  is_later = earlier.is_empty() or later.any(it => it.invoice.entry.date <= note.date)

  // Lookalikes such as K/1 and K-1 share a reference, and the note goes by one that's claimed, or
  // else by the latest. If a month refuses one and holds another, it goes by the held one, and so
  // stays in sight.
  (if is_later { later } else { earlier })
    .sorted_by(it => (it.outcome == :counted, it.invoice.month, it.outcome == :held))
    .last()
}

// Returns the standing of each of a year's invoices that has the number which the note names.
fn Register.standings(self, note: Entry, year: Int) -> List<Standing> {
  keys = @invoices.get(reference(note.gstin, note.against, year)) else return []
  keys.keys().filter_map(key => Standing {
    outcome: (try @decision(key)).0,
    invoice: try (@counted.get(key) else @uncounted.get(key)),
  })
}

fn Register.record(edit self, line: Line, context: Context) {
  claim every key: EntryKey {
    @counted.has(key)
      == ((old @counted).has(key) or (line.is_counted() and key == line.entry.key()))
  }

  // A copy that's left out may be the one that has the invoice's former numbers.
  if line.entry.kind == :purchase { file_invoice(edit @invoices, line.entry) }

  twin = Twin { entry: line.entry, month: context.month }
  if line.outcome == :duplicate {
    // This may yet prove to be the right copy, so what looks like it is still in doubt.
    if @is_displaced(line.entry, line.record, context) {
      for likeness in likenesses(line.entry, context) {
        _ = @likenesses.get_or_insert(likeness, twin)
      }
    }

    return
  }

  if not line.is_counted() {
    key = line.entry.key()
    if line.outcome == :refused { @refused.add(key) } else { _ = @refused.swap_remove(key) }
    @uncounted[key] = twin
    return
  }

  @counted[line.entry.key()] = twin
  for likeness in likenesses(line.entry, context) { @likenesses[likeness] = twin }
}

// The entry is sound, but the month has counted a later copy, for saving less tax.
fn Register.is_displaced(self, entry: Entry, record: read Record?, context: Context) -> Bool {
  other = @counted.get(entry.key()) else return false
  other.month == context.month
    and other.entry.id > entry.id
    and tax_saved(other.entry, record, context) < tax_saved(entry, record, context)
    and not is_held(entry, open_doubts(entry, own_doubts(entry, record, context)))
}

fn file_invoice(edit invoices: Map<Text, Set<EntryKey>>, invoice: Entry) {
  for number in invoice.numbers() {
    name = reference(invoice.gstin, number, financial_year(invoice.date))
    invoices.get_or_insert(name, Set()).add(invoice.key())
  }
}

fn reference(issuer: Str, number: Str, year: Int) -> Text {
  "{gstin.tidy(issuer)} {outline(number)} {year}"
}

// Two entries that share any of these may be one document, with a slip in its number, its year or
// its GSTIN.
pub fn likenesses(entry: Entry, context: Context) -> List<Text> {
  (kind, issuer, year) = (entry.kind.name, gstin.tidy(entry.gstin), financial_year(entry.date))
  party = if entry.kind.is_from_supplier { issuer } else { outline(entry.name) }
  destination = entry.destination else context.home
  amounts = "{entry.value} {entry.rate_text()} {destination.code}"
  same_day = "{kind} day {party} {entry.date} {amounts}"
  if entry.kind == :sale { return [same_day] }
  numbers = spellings(entry.number)
  numbers.map(number => "{kind} issuer {issuer} {number} {year}")
    + numbers.map(number => "{kind} number {number} {amounts}")
    + [same_day]
}
