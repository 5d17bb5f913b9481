// What the claims in worksheet.stet mean, and what follows from them. None of this runs.
part of worksheet

// Nothing that a later month has, or whether there is one, changes an earlier month's return.
pub proof fn later_months_change_nothing(one: Shop, other: Shop, at: Size) {
  require at < one.months.size and at < other.months.size
  require one.profile == other.profile and one.months[..=at] == other.months[..=at]

  claim if work_out(one) returns ones and work_out(other) returns others { ones[at] == others[at] }
}

// The shop claims only invoices that it has entered in the month. While the rules ask for GSTR-2B
// and there's no statement yet, it claims only those whose boxes are ticked. It always counts at
// least the tax that it collected.
pub proof fn returns_stand_up(sheet: Worksheet, month: Month, waiting: [Entry]) {
  require sheet.keeps_to(month) and sheet.lists(month.entries, waiting)

  claim every line in sheet.purchases { month.entries.has(line.entry) }
  claim every line in sheet.purchases {
    if line.is_counted() and goes_by_boxes(sheet.context) { line.entry.is_in_statement }
  }

  claim paise(sheet.account.totals.sales)
    >= month.entries.filter(entry => entry.kind == :sale).sum(entry => paise(entry.tax))

  sales_are_not_understated(sheet.sales, sheet.context)
}

spec fn Worksheet.is_on_file(self, shop: Shop) -> Bool {
  opaque
  (every line in @sales + @purchases + @notes { shop.has(line.entry) })
    and every note in @unlisted + @spares { shop.has(note) }
}

spec fn Worksheet.follows_on(self, last: Worksheet) -> Bool {
  @account.opening.credit == last.account.set_off.credit_left
    and @account.opening.unused_notes == last.account.unused_notes
}

spec fn Worksheet.is_in(self, register: Register) -> Bool {
  (every line in @purchases {
    if line.is_counted() { register.counted.has(line.entry.key()) }
  })
    and every line in @notes {
      if line.is_counted() { register.counted.has(line.entry.key()) }
    }
}

spec fn Worksheet.left_waiting(self) -> [Entry] {
  @unlisted + entries_of(@notes.filter(line => line.outcome == :waiting))
}

// A note goes on waiting unless the next month withdraws it, and then its spares take its place.
spec fn Worksheet.passed_to(self, next: Month) -> [Entry] {
  (@left_waiting() + @spares.filter(note => next.has_withdrawn_a_copy_of(note))).filter(
    note => not next.has_withdrawn(note)
  )
}

spec fn waiting_for(month: Month, sheets: [Worksheet], at: Int) -> [Entry] {
  if at == 0 { [] } else { sheets[at - 1].passed_to(month) }
}

spec fn spares_before(sheets: [Worksheet], at: Int) -> [Entry] {
  if at == 0 { [] } else { sheets[at - 1].spares }
}

spec fn Worksheet.has_spares_from(self, earlier: [Entry]) -> Bool {
  opaque
  every note in @spares { earlier.has(note) or entries_of(@notes).has(note) }
}

spec fn entries_of(lines: [Line]) -> [Entry] { lines.map(line => line.entry) }

spec fn Worksheet.lists(self, entries: [Entry], waiting: [Entry]) -> Bool {
  opaque
  notes = entries.filter(entry => entry.kind is :customer_note | :supplier_note)
  is_permutation(entries_of(@sales), entries.filter(entry => entry.kind == :sale))
    and is_permutation(entries_of(@purchases), entries.filter(entry => entry.kind == :purchase))
    and is_permutation(entries_of(@notes) + @unlisted, waiting + notes)
    and every note in @unlisted { waiting.has(note) }
}

// Credit is applied as the month's rules allow, and comes only from sound invoices, each once.
spec fn Worksheet.keeps_to(self, month: Month) -> Bool {
  @context.rules == month.rules and @is_sound()
}

spec fn Worksheet.is_sound(self) -> Bool {
  @account.set_off.follows(@context.rules.order)
    and counts_once(@purchases)
    and counts_once(@notes)
    and every line in @purchases { line.is_sound(@context) }
}

// This is the worksheet of the last of these months.
spec fn Worksheet.heeds_blocked_copies(self, months: [Month]) -> Bool {
  at = months.size - 1
  rules = months.last()?.rules else return false
  every line in @purchases {
    if line.is_counted() {
      not has_blocked_copy(months[at], line.entry, rules) and every earlier in 0..at {
        if has_blocked_copy(months[earlier], line.entry, rules) {
          line.entry.accepted.has(:blocked_earlier)
        }
      }
    }
  }
}

// This is the worksheet of the last of these months. Where statements decide, each invoice is
// compared with its latest record. However it's ticked and whatever has been accepted, it's claimed
// only if that's available, and for no more than that has under any heading.
spec fn Worksheet.heeds_statements(self, months: [Month]) -> Bool {
  opaque
  if months.last()?.rules.needs_statement == true and has_a_statement(months) {
    every line in @purchases {
      line.record == latest_record(line.entry.key(), months)
        and if line.is_counted() {
          line.record is some(record)
            and record.is_available
            and every heading: Heading { line.tax.under(heading) <= record.tax.under(heading) }
        }
    }
  }
}

spec fn latest_record(key: EntryKey, months: [Month]) -> Record? {
  months.flat_map(month => month.records()).last_where(it => it.key() == key)
}

spec fn are_latest(records: Map<EntryKey, Record>, months: [Month]) -> Bool {
  every key: EntryKey { records.get(key) == latest_record(key, months) }
}

spec fn has_blocked_copy(month: Month, invoice: Entry, rules: Rules) -> Bool {
  any other in month.entries {
    other.kind == :purchase and other.key() == invoice.key() and rules.blocked.has(other.category)
  }
}

spec fn share_no_document(earlier: Worksheet, later: Worksheet) -> Bool {
  (every one in earlier.purchases {
    every other in later.purchases { are_apart(one, other) }
  })
    and every one in earlier.notes {
      every other in later.notes { are_apart(one, other) }
    }
}

spec fn is_total(sum: Amounts, lines: [Line], kind: Kind) -> Bool {
  every heading: Heading { sum.under(heading) == counted_tax(lines, kind, heading) }
}

pub spec fn counted_tax(lines: [Line], kind: Kind, heading: Heading) -> Rupees {
  lines.sum(it => if it.outcome == :counted and it.entry.kind == kind {
    it.tax.under(heading)
  } else {
    0
  })
}

spec fn progress_through(profile: Profile, months: [Month]) -> Progress? {
  if months.is_empty() { return first_stage() }
  next_stage(try progress_through(profile, months[..months.size - 1]), profile, months)
}

// A recursive spec can call code only if its result is optional, which to a proof is none if the
// call doesn't return. Nothing else uses these two.
fn first_stage() -> Progress? { Progress {} }

fn next_stage(done: Progress, profile: Profile, months: [Month]) -> Progress? {
  if months.size == done.sheets.size + 1 { with_last_month(done, profile, months) } else { none }
}

proof fn sales_are_not_understated(sales: [Line], context: Context) {
  require every line in sales { line.entry.kind == :sale and line.is_fair(context) }
  claim counted_tax(sales, :sale, :interstate).units
      + counted_tax(sales, :sale, :central).units
      + counted_tax(sales, :sale, :state).units
    >= entries_of(sales).sum(entry => paise(entry.tax))

  if sales.size > 0 { sales_are_not_understated(sales[..sales.size - 1], context) }
}

proof fn lists_only_whats_on_file(sheets: [Worksheet], shop: Shop, at: Size) {
  require at < sheets.size and at < shop.months.size
  require at == 0 or sheets[at - 1].is_on_file(shop)

  spec waiting = waiting_for(shop.months[at], sheets, at)

  require sheets[at].lists(shop.months[at].entries, waiting)
  require sheets[at].has_spares_from(spares_before(sheets, at))

  claim sheets[at].is_on_file(shop)

  prove every note in waiting { shop.has(note) }
  prove every entry in shop.months[at].entries { shop.has(entry) }
  prove every entry in entries_of(sheets[at].notes) + sheets[at].unlisted { shop.has(entry) }
}
