// Says what became of the invoices that GSTR-2B has, and finds those that aren't in the books.
import time { Date, YearMonth }
import ./calendar { month_title }
import ./gstin
import ./identity { financial_year, spellings }
import ./money { Amount }
import ./register { Line, Register }
import ./statement { Record }

pub table Fate    | label: Str {
  claimed         | "Claimed"
  claimed_earlier | "Claimed in an earlier month"
  held            | "Held back"
  refused         | "Not claimable"
  unentered       | "Not in the books"
}

// A record, and what has become of its invoice by some month.
pub data Finding {
  record: Record,
  reported_in: YearMonth,
  fate: Fate,
  decided_in: YearMonth?,  // The month that claimed the invoice, or else the last that had it.
}

// Returns the last month's records that still aren't in the books, and then this month's own. The
// register has to have reviewed this month's invoices.
pub fn reconcile(
  earlier: [Finding],
  statement: [Record],
  month: YearMonth,
  register: Register,
) -> List<Finding> {
  own = Set.of(statement.map(record => record.key()))
  carried = earlier.filter(it => {
    it.fate == :unentered
      and not own.has(it.record.key())
      and register.standing(it.record.key()) is none
  })

  carried + statement.map(record => finding(record, month, register))
}

fn finding(record: Record, month: YearMonth, register: Register) -> Finding {
  standing = register.standing(record.key())
  decided_in = standing?.decided_by.month
  fate: Fate = match standing?.outcome {
    none => :unentered
    some(:counted) => if decided_in == month { :claimed } else { :claimed_earlier }
    some(:refused) => :refused
    some(_) => :held
  }

  Finding { record, reported_in: month, fate, decided_in }
}

pub fn Finding.label(self) -> Text {
  if @fate == :claimed_earlier and @decided_in is some(month) {
    "Claimed in {month_title(month)}"
  } else {
    @fate.label
  }
}

pub fn Finding.remarks(self, listed_in: YearMonth) -> List<Text> {
  var found = List<Text>()
  if not @record.is_available { found.push("Unavailable in GSTR-2B") }
  if @reported_in != listed_in { found.push("From {month_title(@reported_in)}") }
  if @fate is :held | :refused and @decided_in is some(month) and month != listed_in {
    found.push("Last entered in {month_title(month)}")
  }

  found
}

// Returns the first record that isn't in the books and may be its own, by the id of each invoice
// that's held for having none.
pub fn likely_records(invoices: [Line], findings: [Finding]) -> Map<Int, Record> {
  var first_with = Map<Text, Size>(), found = Map<Int, Record>()
  for at, finding in findings {
    if finding.fate != :unentered { continue }
    record = finding.record
    for clue in clues(record.gstin, record.number, record.date, record.value) {
      _ = first_with.get_or_insert(clue, at)
    }
  }

  for line in invoices {
    if line.outcome != :held or not line.doubts.has(:no_record) { continue }
    entry = line.entry
    own = clues(entry.gstin, entry.number, entry.date, entry.value)
    at = own.filter_map(clue => first_with.get(clue).map(it => it)).min() else continue
    found[entry.id] = findings[at].record
  }

  found
}

// An invoice and a record that share any of these may be the same.
fn clues(issuer: Str, number: Str, date: Date, value: Amount) -> List<Text> {
  supplier = gstin.tidy(issuer)
  spellings(number).map(it => "number {supplier} {financial_year(date)} {it}")
    + ["day {supplier} {date} {value}"]
}
