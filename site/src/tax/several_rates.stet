// A purchase list may have a row for each rate of one bill, and those would be taken for copies.
import ./checks { Context }
import ./entries { Entry, EntryKey }
import ./headings { Amounts }
import ./money { max_entered }

// Returns each bill whose rows can be added into one "mixed" invoice, as that invoice.
pub fn mixed_bills(rows: [Entry], context: Context) -> Map<EntryKey, Entry> {
  proved require every row in rows { is_new_invoice(row) }
  claim every _, bill in result { is_new_invoice(bill) }

  var copies = Map<EntryKey, List<Entry>>(), bills = Map<EntryKey, Entry>()
  for row in rows {
    invariant every _, own in copies {
      every it in own { is_new_invoice(it) }
    }

    copies.get_or_insert(row.key(), []).push(row)
  }

  for key, own in copies {
    invariant every _, bill in bills { is_new_invoice(bill) }

    if are_one_bill(own, context) and added_up(own) is some(bill) { bills[key] = bill }
  }

  bills
}

spec fn is_new_invoice(entry: Entry) -> Bool {
  entry.kind == :purchase and entry.accepted.is_empty()
}

fn are_one_bill(rows: [Entry], context: Context) -> Bool {
  if rows.size < 2 { return false }
  first = rows[0]
  Set.of(rows.filter_map(row => row.rate)).size == rows.size and rows.all(row => {
    row.date == first.date
      and row.category == first.category
      and row.is_in_statement == first.is_in_statement
      and not context.raises(row, :unknown_rate)
      and not context.raises(row, :wrong_amount)
  })
}

// Returns none if the sum is more than an invoice can be entered for.
fn added_up(rows: [Entry]) -> Entry? {
  value = rows.sum(row => row.value)
  var tax = Amounts {}
  for row in rows { tax = tax.plus(row.tax) }
  if value > max_entered or not tax.could_be_entered() { return none }
  Entry { ..try rows.first(), value, rate: none, tax }
}

// Puts each bill in the place of its first row, and drops its other rows.
pub fn with_bills(rows: [Entry], bills: Map<EntryKey, Entry>) -> List<Entry> {
  claim every entry in result {
    rows.has(entry) or any _, bill in bills { bill == entry }
  }

  var entries = List<Entry>(), placed = Set<EntryKey>()
  for row in rows {
    key = row.key()
    if placed.has(key) { continue }
    if bills.get(key) is some(bill) {
      entries.push(bill)
      placed.add(key)
    } else {
      entries.push(row)
    }
  }

  entries
}
