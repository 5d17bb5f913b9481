// Works out a shop's returns, each month from the one before.
import ./account { Account, Balance, Totals }
import ./checks { Context }
import ./copies { blocked_copies }
import ./entries { Entry, EntryKey, Kind }
import ./faults { goes_by_boxes, paise }
import ./headings { Amounts, Heading }
import ./money { Rupees }
import ./reconciling { Finding, reconcile }
import ./register { Line, Register, Twin, are_apart, counts_once, is_filed_by_key, is_new }
import ./rules { Rules }
import ./shop { Month, Profile, Shop, has_a_statement, is_context_of }
import ./statement { Record }

part waiting_notes, worksheet_claims

pub type Worksheet {
  pub readonly context: Context,
  pub readonly sales: List<Line>,
  pub readonly purchases: List<Line>,
  pub readonly notes: List<Line>,

  // Suppliers' notes that are handed on to the next month too. See waiting_notes.stet.
  unlisted: List<Entry>,
  spares: List<Entry>,

  // The month's records in GSTR-2B, after any earlier ones that aren't in the books.
  pub readonly findings: List<Finding>,

  pub readonly account: Account,
}
  claim every line in @sales { line.entry.kind == :sale and line.is_fair(@context) }
  claim every line in @purchases { line.entry.kind == :purchase and line.is_fair(@context) }
  claim every line in @notes {
    line.entry.kind is :customer_note | :supplier_note and line.is_fair(@context)
  }
  claim every note in @unlisted { note.kind == :supplier_note }
  claim every note in @spares { note.kind == :supplier_note }
  // The account is worked out from the lines that are counted, and from nothing else.
  claim is_total(@account.totals.sales, @sales, :sale)
  claim is_total(@account.totals.customer_notes, @notes, :customer_note)
  claim is_total(@account.totals.purchases, @purchases, :purchase)
  claim is_total(@account.totals.supplier_notes, @notes, :supplier_note)
  claim @account.set_off.follows(@context.rules.order)
  claim @account.in_whole_rupees == @context.rules.order.in_whole_rupees

pub fn Worksheet.lines(self) -> List<Line> {
  claim is_permutation(result, @sales + @purchases + @notes)

  @sales + @purchases + @notes
}

pub fn Worksheet.shows_gstr2b(self) -> Bool {
  @context.statements == :this_month or not @findings.is_empty()
}

pub fn work_out(shop: Shop) -> List<Worksheet> {
  claim result.size == shop.months.size

  // Each month opens with the credit that the one before carried forward.
  claim result[0].account.opening == Balance { credit: shop.profile.opening_credit }
  claim every at in 1..result.size { result[at].follows_on(result[at - 1]) }
  claim every at, sheet in result {
    is_context_of(sheet.context, shop.profile, shop.months[..=at])
      and sheet.keeps_to(shop.months[at])
  }

  // A month lists each of its entries once, and nothing else but notes that have waited for it.
  claim every at, sheet in result {
    sheet.lists(shop.months[at].entries, waiting_for(shop.months[at], result, at))
  }

  claim every sheet in result { sheet.is_on_file(shop) }

  // No invoice is claimed in two months, and no credit note is counted in two.
  claim every later in 0..result.size {
    every earlier in 0..later { share_no_document(result[earlier], result[later]) }
  }

  // A month never claims an invoice that it also has in a blocked category. If an earlier month has
  // it so, it's claimed only once the consultant has accepted that.
  claim every at, sheet in result { sheet.heeds_blocked_copies(shop.months[..=at]) }

  // Where statements decide, no invoice is claimed for more than its record makes available.
  claim every at, sheet in result { sheet.heeds_statements(shop.months[..=at]) }

  // A month's worksheet depends only on the shop's details and on the months up to it.
  claim every at, sheet in result {
    progress_through(shop.profile, shop.months[..=at]) is some(it)
      and identical(it.sheets[at], sheet)
  }

  var done = Progress {}
  for at in 0..shop.months.size {
    invariant every sheet in done.sheets { sheet.is_on_file(shop) }
    invariant are_latest(done.records, shop.months[..at])

    // Without this, the claim about the first month needs the prover's longer search.
    invariant at == 0
      or done.sheets[0].account.opening == Balance { credit: shop.profile.opening_credit }
    invariant identical(progress_through(shop.profile, shop.months[..at]), some(done))

    done = with_last_month(done, shop.profile, shop.months[..=at])
    prove done.sheets[at].heeds_blocked_copies(shop.months[..=at])
    proof lists_only_whats_on_file(done.sheets, shop, at)
  }

  done.sheets
}

// The months that have been worked out so far.
type Progress {
  sheets: List<Worksheet> = [],
  register: Register = Register(),
  // Each invoice's, from the latest statement that has one.
  records: Map<EntryKey, Record> = Map(),
}
  // The register has every document counted so far, and a month counts only those that it hasn't.
  claim every sheet in @sheets { sheet.is_in(@register) }

// Works out the last of these months. It isn't given any later one, so none can affect it.
fn with_last_month(take done: Progress, profile: Profile, months: [Month]) -> Progress {
  require months.size == done.sheets.size + 1
  spec before = old done.sheets
  claim result.sheets.size == months.size and identical(result.sheets[..before.size], before)
  claim is_context_of(result.sheets[before.size].context, profile, months)
  claim result.sheets[before.size].keeps_to(months[before.size])
  claim result.sheets[before.size].heeds_blocked_copies(months)
  claim if are_latest(old done.records, months[..before.size]) {
    are_latest(result.records, months) and result.sheets[before.size].heeds_statements(months)
  }

  claim every sheet in before { share_no_document(sheet, result.sheets[before.size]) }
  claim result.sheets[before.size].has_spares_from(spares_before(before, before.size))
  claim if before.last() is some(last) {
    result.sheets[before.size].follows_on(last)
      and result.sheets[before.size].lists(
        months[before.size].entries,
        last.passed_to(months[before.size]),
      )
  } else {
    result.sheets[0].account.opening == Balance { credit: profile.opening_credit }
      and result.sheets[0].lists(months[0].entries, [])
  }

  at = done.sheets.size
  (context, blocked) = (profile.context(months), blocked_copies(profile, months))
  take_in(edit done.records, months[at].records())
  opening = opening_of(profile, months[at], done.sheets, at)
  sheet = work_out_month(months[at], context, opening, blocked, done.records, edit done.register)
  done.sheets.push(sheet)
  done
}

fn take_in(edit records: Map<EntryKey, Record>, statement: [Record]) {
  claim every key: EntryKey {
    records.get(key) == (statement.last_where(it => it.key() == key) else (old records).get(key))
  }

  for record in statement { records[record.key()] = record }
}

// What a month takes over from the worksheet before it.
data Opening { balance: Balance, waiting: Waiting, findings: [Finding] }

fn opening_of(profile: Profile, month: Month, sheets: [Worksheet], at: Size) -> Opening {
  waiting = waiting_at(month, sheets, at)
  if at == 0 {
    Opening { balance: Balance { credit: profile.opening_credit }, waiting, findings: [] }
  } else {
    Opening {
      balance: sheets[at - 1].account.closing(),
      waiting,
      findings: sheets[at - 1].findings,
    }
  }
}

fn work_out_month(
  month: Month,
  context: Context,
  opening: Opening,
  blocked: Map<EntryKey, Twin>,
  records: Map<EntryKey, Record>,
  edit register: Register,
) -> Worksheet {
  proved require is_filed_by_key(blocked)
  claim result.context == context
    and result.account.opening == opening.balance
    and result.is_sound()
  claim result.lists(month.entries, opening.waiting.notes)
  claim result.has_spares_from(opening.waiting.spares)
  claim every line in result.purchases {
    if line.is_counted() { is_new(line.entry.key(), old register, register) }
  }

  claim every line in result.notes {
    if line.is_counted() { is_new(line.entry.key(), old register, register) }
  }

  claim every line in result.purchases {
    line.entry.kind == :purchase and line.heeds(blocked.get(line.entry.key()), context)
  }

  claim every line in result.purchases { line.is_matched_in(records, context) }
  claim every key, _ in old register.counted { register.counted.has(key) }

  entries = month.entries
  purchases = register.review(
    entries.filter(entry => entry.kind == :purchase),
    context,
    blocked_copies: blocked,
    records: records,
  )
  notes = review_notes(opening.waiting, entries, context, edit register)
  sales = register.review(entries.filter(entry => entry.kind == :sale), context)

  totals = Totals {
    sales: total(sales, :sale),
    customer_notes: total(notes.lines, :customer_note),
    purchases: total(purchases, :purchase),
    supplier_notes: total(notes.lines, :supplier_note),
  }

  Worksheet {
    context,
    sales,
    purchases,
    notes: notes.lines,
    unlisted: notes.unlisted,
    spares: notes.spares,
    findings: reconcile(opening.findings, month.records(), context.month, register),
    account: account.settle(opening.balance, totals, context.rules.order),
  }
}

fn total(lines: [Line], kind: Kind) -> Amounts {
  claim is_total(result, lines, kind)

  var sum = Amounts {}
  for line in lines {
    if line.is_counted() and line.entry.kind == kind { sum = sum.plus(line.tax) }
  }

  sum
}
