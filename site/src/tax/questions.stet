// Turns the doubts about a month's entries into questions that a shopkeeper can answer.
import ./calendar { month_title, short_date }
import ./checks { Context }
import ./entries { Doubt, Entry }
import ./headings { Heading }
import ./money { percent, rupees }
import ./reconciling { likely_records }
import ./register { Line, Twin }
import ./statement { Record }
import ./worksheet { Worksheet }

// A question is about an entry, a record that isn't in the books, or both if they may be the same.
pub data Question {
  line: Line?,
  record: Record?,
  subject: Text,
  asks: List<Text>,
  meanwhile: Text,  // What the return does until there's an answer.
}

// No two of a month's questions have the same.
pub fn Question.id(self) -> Text {
  if @line is some(line) { return "{line.entry.id}" }
  record = @record else panic("a question is about something")
  "{record.gstin} {record.date} {record.number}"
}

// Returns a question for each doubtful entry. Those that are held back come first, the largest at
// the top, since their answers can lower the cash due. Last come the bills that are missing.
pub fn questions(sheet: Worksheet) -> List<Question> {
  context = sheet.context
  likely = likely_records(sheet.purchases, sheet.findings)
  doubtful = sheet.lines().filter(line => not line.doubts.is_empty())
  in_order =
    doubtful.sorted_by(line => (line.outcome != :held, -line.tax.total().units, line.entry.id))

  named = Set.of(likely.values())
  missing = sheet.findings
    .filter(it => it.fate == :unentered and it.reported_in == context.month)
    .filter(it => not named.has(it.record))
    .sorted_by(it => -it.record.tax.total().units)

  in_order.filter_map(line => entry_question(line, likely.get(line.entry.id), context))
    + missing.map(it => bill_question(it.record))
}

// Returns none if the month's notice says all that there is to.
fn entry_question(line: Line, likely: read Record?, context: Context) -> Question? {
  var doubts = line.doubts, asked = List<Text>()
  if likely is some(record) { asked.push(ask_same(line.entry, record)) }
  if likely is not none or context.awaits_statement() { doubts.retain(it => it != :no_record) }
  asked.append(asks(Line { ..line, doubts }, context))
  if asked.is_empty() { return none }
  Question {
    line,
    record: likely,
    subject: subject(line.entry),
    asks: asked,
    meanwhile: meanwhile(line),
  }
}

fn ask_same(invoice: Entry, record: Record) -> Text {
  "GSTR-2B doesn't have {invoice.number}, but has {record.number} of {short_date(record.date)} for {rupees(record.value)}, which isn't in the books. Are they the same invoice?"
}

fn bill_question(record: Record) -> Question {
  Question {
    line: none,
    record,
    subject: "{capitalized(record.title())}, {short_date(record.date)}",
    asks: [
      "GSTR-2B has it, for {rupees(record.value)} before tax, but it isn't in the books. Can you send the bill?",
    ],
    meanwhile: "Its {rupees(record.tax.total())} of tax earns no credit.",
  }
}

// This takes the place of the questions about missing records, until the month has its statement.
pub fn statement_notice(sheet: Worksheet) -> Text? {
  if not sheet.context.awaits_statement() { return none }
  lack = "{month_title(sheet.context.month)} has no GSTR-2B statement yet"
  held = sheet.purchases.count(line => line.outcome == :held and line.doubts.has(:no_record))
  if held == 0 { return "{lack}." }
  "{lack}, so {held.with_noun("invoice that has no record is", "invoices that have no record are")} held back."
}

// Writes the questions as a message that can be sent as it is.
pub fn message(shop_name: Str, sheet: Worksheet) -> Text {
  var text = "Questions for {shop_name}, {month_title(sheet.context.month)} GST return\n"
  for at, question in questions(sheet) {
    text.add("\n{at + 1}. {question.subject}\n{question.asks.join("\n")}\n")
  }

  text
}

pub fn subject(entry: Entry) -> Text {
  dated = if entry.kind == :sale { "" } else { ", {short_date(entry.date)}" }
  "{capitalized(entry.title())}{dated}"
}

fn capitalized(title: Str) -> Text { "{title[..1].upper_ascii()}{title[1..]}" }

pub fn asks(line: Line, context: Context) -> List<Text> {
  // If it can never be counted, there's no point in having its other faults put right.
  doubts = line.doubts.filter(doubt => line.outcome != :refused or doubt is :blocked | :too_late)
  var asked = doubts.map(doubt => ask(doubt, line, context))
  if ask_category(line, context) is some(text) { asked.push(text) }
  asked
}

fn ask(doubt: Doubt, line: Line, context: Context) -> Text {
  entry = line.entry
  match doubt {
    :duplicate => ask_duplicate(line, context)
    :lookalike => ask_lookalike(line, context)
    :blocked =>
      "It's entered as “{entry.category.label}”, which earns no credit. Is that what it was for?"
    :blocked_earlier => ask_blocked_earlier(line)
    :too_late => "The last return that could include it has passed. Is its date right?"
    :too_early => "It's dated after {month_title(context.month)}. Is its date right?"
    :bad_gstin if entry.gstin.is_blank() => "It has no GSTIN. What is the supplier's GSTIN?"
    :bad_gstin => "“{entry.gstin}” can't be the supplier's GSTIN. What is printed on the bill?"
    :wrong_heading => ask_heading(line, context)
    :no_record if context.awaits_statement() =>
      "No earlier GSTR-2B statement has it, and {month_title(context.month)} has none yet."
    :not_in_statement | :no_record =>
      "It isn't in your GSTR-2B statement. Can you ask the supplier to report it?"
    :unavailable => "GSTR-2B has it, but its credit is unavailable or under reverse charge. Can you ask the supplier whether that's right?"
    :unlike_record => ask_record(line)
    :uneven_halves => "Central tax is {rupees(entry.tax.central)} and state tax is {rupees(entry.tax.state)}, but they should be equal. What does the bill say?"
    :wrong_amount => ask_amount(entry, context)
    :unknown_rate => "{entry.rate_text()} isn't one of the listed rates. Is that the right rate?"
    :unknown_invoice if entry.against.is_blank() => "It names no invoice. Which invoice is it for?"
    :unknown_invoice =>
      "Its invoice, {entry.against}, isn't on file. Was credit claimed on that invoice?"
    :missing_invoice => "Its invoice, {entry.against}, hasn't been claimed, and isn't in the {month_title(context.month)} return. Which invoice is it for?"
  }
}

fn ask_amount(entry: Entry, context: Context) -> Text {
  rate = entry.rate.map(percent) else "The highest listed rate"
  "{rate} of {rupees(entry.value)} is {rupees(context.expected_tax(entry))}, but the tax billed is {rupees(entry.tax.total())}. Which is right?"
}

fn ask_record(line: Line) -> Text {
  (billed, reported) = (line.entry.tax, line.record?.tax else panic("only a record can differ"))
  differences = Heading.all
    .filter(it => billed.under(it) != reported.under(it))
    .map(
      it => "{it.label} tax is {rupees(billed.under(it))} on the bill, and {rupees(reported.under(it))} in GSTR-2B."
    )
  "{differences.join(" ")} Which is right?"
}

fn ask_heading(line: Line, context: Context) -> Text {
  state = context.other_state(line.entry) else panic("only a known state makes a heading wrong")
  (due, billed) = if line.supply == :local {
    ("central and state tax", "interstate tax")
  } else {
    ("interstate tax", "central or state tax")
  }

  if line.entry.kind.is_from_supplier {
    "The supplier is in {state.label}, so it should have {due}, but it has {billed}. Can they send a corrected one?"
  } else {
    "The goods went to {state.label}, so it should have {due}, but it has {billed}. Is the state right, and if so can you correct the bill?"
  }
}

fn ask_duplicate(line: Line, context: Context) -> Text {
  other = twin(line).entry
  repeats = "It repeats {twin_title(line, context)}"
  if other.tax == line.entry.tax { return "{repeats}. Is it the same one, handed in twice?" }
  if other.tax.total() == line.entry.tax.total() {
    return "{repeats}. Both have {rupees(other.tax.total())} of tax, but the headings differ. Which is right?"
  }

  if other.rate != line.entry.rate {
    return "{repeats}, at another rate. Is it one bill with several rates? If so it's entered once, with its totals and the rate “mixed”."
  }

  "{repeats}, whose tax is {rupees(other.tax.total())}, and is different from this one's. Which is right?"
}

fn ask_lookalike(line: Line, context: Context) -> Text {
  other = twin(line).entry
  blocked = if context.raises(other, :blocked) {
    ", whose category “{other.category.label}” earns no credit"
  } else {
    ""
  }

  "It looks like {twin_title(line, context)}{blocked}. Are they really two different ones?"
}

// This is asked only of a repeat of the month's blocked copy, if their categories differ.
fn ask_category(line: Line, context: Context) -> Text? {
  blocked = try line.blocked_copy
  (own, other) = (line.entry.category, blocked.entry.category)
  if line.twin != blocked or blocked.month != context.month or own == other { return none }
  "This copy is entered as “{own.label}”, but the other as “{other.label}”, which earns no credit. What was it for?"
}

fn ask_blocked_earlier(line: Line) -> Text {
  blocked = line.blocked_copy else panic("only a blocked copy raises this doubt")
  "The {month_title(blocked.month)} return has it as “{blocked.entry.category.label}”, which earns no credit. Was it really for “{line.entry.category.label}”?"
}

fn twin(line: Line) -> Twin {
  line.twin else panic("a duplicate or a lookalike has a twin")
}

fn twin_title(line: Line, context: Context) -> Text {
  other = twin(line)
  if other.month == context.month { return other.entry.title() }
  "{other.entry.title()} in the {month_title(other.month)} return"
}

fn meanwhile(line: Line) -> Text {
  tax = rupees(line.tax.total())
  match (line.outcome, line.entry.kind) {
    (:duplicate, _) => "This copy, with {tax} of tax, is left out."
    (:waiting, _) => "It waits until its invoice is claimed."
    (:held, :purchase) => "{tax} of credit is held back."
    (:refused, :purchase) => "{tax} of credit isn't claimed."
    (:held | :refused, _) => "Its {tax} of tax is left out of this return."
    (:counted, :supplier_note) => "{tax} of credit is given back."
    (:counted, _) => "{tax} is counted, as {if line.supply == :local { "central and state" } else { "interstate" }} tax."
  }
}
