// Decides what becomes of each entry, and remembers from month to month what has been counted, so
// that nothing is counted twice. turns.stet has the order in which entries are judged, and
// lookalikes.stet and note_invoices.stet have what one entry is compared with.
import time { YearMonth }
import ./checks { Context, holds_back }
import ./entries { Doubt, Entry, EntryKey }
import ./faults {
  counts_for, goes_by_boxes, goes_by_record, has_open_fault, has_record_fault, is_overruled,
  is_the_lesser, most_paise_due, paise, true_supply,
}
import ./gstin
import ./headings { Amounts, Supply }
import ./identity { financial_year, outline, spellings }
import ./money { Rupees }
import ./statement { Record }

part lookalikes, note_invoices, register_claims, turns

pub type Outcome =
  | counted
  | held     // It can be counted once its doubts are settled.
  | refused  // The rules will never let it be counted.
  | duplicate
  | waiting  // A supplier's credit note waits until its invoice has been claimed.

// Another entry, and the return that it's in.
pub data Twin { entry: Entry, month: YearMonth }

// An entry, and what was decided about it.
pub data Line {
  entry: Entry,
  outcome: Outcome,
  supply: Supply?,
  tax: Amounts,         // What it counts for. An invoice that isn't claimed has what was billed.
  doubts: List<Doubt>,  // Those that haven't been accepted.
  twin: Twin?,          // The entry that it repeats or looks like.
  blocked_copy: Twin?,  // The invoice's copy in a blocked category, which may be this one.
  record: Record?,      // The invoice's record in GSTR-2B, if statements decide and have one.
}

pub fn Line.is_counted(self) -> Bool { @outcome == :counted }

fn Line.make_repeat_of(edit self, twin: Twin) {
  (@outcome, @doubts, @twin) = (:duplicate, [:duplicate], twin)
}

// What has become of an invoice so far, which is that it's counted, held or refused. `decided_by`
// is the copy that was claimed, or else the latest.
pub data Standing { outcome: Outcome, decided_by: read Twin }

pub type Register {
  pub readonly counted: Map<EntryKey, Twin> = Map(),
  uncounted: Map<EntryKey, Twin> = Map(),
  refused: Set<EntryKey> = Set(),  // Those in `uncounted` whose latest copy was refused.
  likenesses: Map<Text, Twin> = Map(),

  // The invoices on file that go by each `reference`, or did before they took a record's number.
  invoices: Map<Text, Set<EntryKey>> = Map(),
}
  claim is_filed_by_key(@counted) and is_filed_by_key(@uncounted)

pub fn Register.new() -> Register { Register {} }

// Reviews one month's entries, and returns a line for each. Only invoices have `blocked_copies` and
// `records`.
pub fn Register.review(
  edit self,
  entries: [Entry],
  context: Context,
  blocked_copies: Map<EntryKey, Twin> = Map(),
  records: Map<EntryKey, Record> = Map(),
) -> List<Line> {
  proved require is_filed_by_key(blocked_copies)
  claim is_permutation(result.map(line => line.entry), entries)
  claim every line in result { line.is_fair(context) }
  claim counts_once(result)
  claim every line in result {
    if line.is_counted_document() { is_new(line.entry.key(), old self, self) }
  }

  // Nothing is shown as held back or waiting if a copy of it has been counted.
  claim every line in result {
    line.outcome is not :held | :waiting or not @counted.has(line.entry.key())
  }

  claim every key, _ in old @counted { @counted.has(key) }
  claim every line in result { line.is_sound(context) }
  claim every line in result { line.heeds(blocked_copies.get(line.entry.key()), context) }
  claim every line in result { line.is_matched_in(records, context) }

  in_turn = queue_up(entries, blocked_copies, records, context)
  blocked_likenesses = by_likeness(blocked_copies.values(), context)
  var lines = List<Line>()
  for entry in in_turn {
    key = entry.key()
    record = record_of(key, records, context)
    line = @judge(entry, record, blocked_copies.get(key), blocked_likenesses, context)
    @remember(line, context)
    lines.push(line)
  }

  // A lookalike or a wait is found only in its turn, so another copy may have been counted since.
  for edit line in lines {
    if line.outcome is :held | :waiting and @counted.get(line.entry.key()) is some(twin) {
      line.make_repeat_of(twin)
    }
  }

  lines
}

fn Register.judge(
  self,
  entry: Entry,
  record: read Record?,
  blocked_copy: read Twin?,
  blocked_likenesses: Map<Text, Twin>,
  context: Context,
) -> Line {
  proved require if blocked_copy is some(twin) { twin.entry.key() == entry.key() }
  proved require record is none or goes_by_record(entry, context)
  claim result.entry == entry and result.record == record
  claim result.is_sound(context) and result.heeds(blocked_copy, context)
  claim result.is_fair(context)
  claim if result.is_counted_document() { not @counted.has(entry.key()) }

  var line = @judge_as_new(entry, record, blocked_copy, blocked_likenesses, context)
  if entry.kind != :sale and @original(line, context.month) is some(twin) {
    line.make_repeat_of(twin)
  }

  if line.is_counted() { line.tax = within(record, line.tax) }
  line
}

fn Register.judge_as_new(
  self,
  entry: Entry,
  record: read Record?,
  blocked_copy: read Twin?,
  blocked_likenesses: Map<Text, Twin>,
  context: Context,
) -> Line {
  claim result.entry == entry and result.record == record and result.blocked_copy == blocked_copy
  claim result.supply == true_supply(entry, context) and counts_for(entry, result.tax, context)
  claim entry.kind != :sale or result.outcome == :counted
  claim result.has_true_doubts(context) and result.follows_from_doubts()
  claim if result.is_counted() and entry.kind == :purchase { result.doubts.is_empty() }
  claim if blocked_copy is some(it) and it.month != context.month {
    result.doubts.has(:blocked_earlier) or entry.accepted.has(:blocked_earlier)
  }

  own = likenesses(entry, context)

  // An invoice that has a blocked copy of its own is asked about that instead.
  twin = lookalike(own, @likenesses)
    else if blocked_copy is none { lookalike(own, blocked_likenesses) } else { none }
  var found = own_doubts(entry, record, context)
  if is_earlier(blocked_copy, context) { found.push(:blocked_earlier) }
  if twin is not none { found.push(:lookalike) }
  invoice = @look_for_invoice(entry, context)
  if invoice == :not_on_file { found.push(:unknown_invoice) }

  var doubts = open_doubts(entry, found)
  outcome = outcome_of(entry, doubts, invoice)
  if outcome == :waiting and invoice == :left_behind { doubts.push(:missing_invoice) }

  Line {
    entry,
    outcome,
    supply: context.supply(entry),
    tax: context.tax_to_count(entry),
    doubts,
    twin,
    blocked_copy,
    record,
  }
}

fn outcome_of(entry: Entry, doubts: [Doubt], invoice: NoteInvoice) -> Outcome {
  if doubts.has(:blocked) or doubts.has(:too_late) { return :refused }
  if is_held(entry, doubts) { return :held }

  // Without a valid GSTIN the note might never meet its invoice, so it isn't left to wait.
  is_unclaimed = invoice is :unclaimed | :left_behind
  if is_unclaimed and not doubts.has(:bad_gstin) { :waiting } else { :counted }
}

// Returns the entry that this one repeats. One that was held in an earlier month doesn't stand in
// the way, since entering it again is how it comes to be claimed. A month's blocked copy stands for
// all its others, however sound they are.
fn Register.original(self, line: Line, month: YearMonth) -> Twin? {
  key = line.entry.key()
  if @counted.get(key) is some(twin) { return twin }
  if line.blocked_copy is some(twin) and twin.month == month and twin.entry != line.entry {
    return twin
  }

  twin = try @uncounted.get(key)
  if twin.month != month or line.is_counted() { return none }

  // A note that's dated after the month is brought forward, since a copy that waits may meet it.
  is_dated_later = line.entry.kind == :supplier_note and line.outcome == :held
  if is_dated_later and twin.entry.date.year_month() <= month { return none }

  // If copies of a note name different invoices, both wait, since either may be claimed first.
  is_against_another = outline(line.entry.against) != outline(twin.entry.against)
  if line.outcome == :waiting and is_against_another { none } else { twin }
}

fn Register.remember(edit self, line: Line, context: Context) {
  claim every key: EntryKey {
    @counted.has(key)
      == ((old @counted).has(key) or (line.is_counted() and key == line.entry.key()))
  }

  // A copy that's left out may be the one that has the invoice's former numbers.
  if line.entry.kind == :purchase { file_invoice(edit @invoices, line.entry) }

  twin = Twin { entry: line.entry, month: context.month }
  if line.outcome == :duplicate {
    // This may yet prove to be the right copy, so what looks like it is still in doubt.
    if @is_displaced(line.entry, line.record, context) {
      for likeness in likenesses(line.entry, context) {
        _ = @likenesses.get_or_insert(likeness, twin)
      }
    }

    return
  }

  if not line.is_counted() {
    key = line.entry.key()
    if line.outcome == :refused { @refused.add(key) } else { _ = @refused.swap_remove(key) }
    @uncounted[key] = twin
    return
  }

  @counted[line.entry.key()] = twin
  for likeness in likenesses(line.entry, context) { @likenesses[likeness] = twin }
}

// Returns none if there's been no copy of the invoice.
pub fn Register.standing(self, invoice: EntryKey) -> Standing? {
  from self

  if @counted.get(invoice) is some(twin) { return Standing { outcome: :counted, decided_by: twin } }
  latest = try @uncounted.get(invoice)
  Standing { outcome: if @refused.has(invoice) { :refused } else { :held }, decided_by: latest }
}

fn record_of(key: EntryKey, records: Map<EntryKey, Record>, context: Context) -> read Record? {
  if context.do_statements_decide() and key is :document(:purchase, _) {
    records.get(key)
  } else {
    none
  }
}

fn within(record: read Record?, tax: Amounts) -> Amounts {
  if record is some(it) { tax.at_most(it.tax) } else { tax }
}

// Returns the doubts that it takes no other entry to find.
fn own_doubts(entry: Entry, record: read Record?, context: Context) -> List<Doubt> {
  context.doubts(entry) + context.record_doubts(entry, record)
}

fn open_doubts(entry: Entry, found: [Doubt]) -> List<Doubt> {
  claim every doubt: Doubt {
    result.has(doubt) == (found.has(doubt) and not is_overruled(entry, doubt))
  }

  found.filter(doubt => not entry.has_accepted(doubt))
}

fn is_held(entry: Entry, doubts: [Doubt]) -> Bool {
  doubts.any(doubt => holds_back(entry.kind, doubt))
}

fn is_earlier(twin: read Twin?, context: Context) -> Bool {
  twin is some(it) and it.month != context.month
}
