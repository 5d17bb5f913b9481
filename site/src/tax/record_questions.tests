// The questions about records that are missing, and records that aren't in the books.
import ./bringing_forward { start_next_month }
import ./entries { Entry }
import ./exporting { worksheet_csv }
import ./fixtures { day, distant_gstin, local_gstin, purchase, reported, shop_reporting }
import ./money { Rupees }
import ./periods { Periods, shop_of }
import ./questions { Question, message, questions, statement_notice }
import ./shop { Shop }
import ./statement { Record }
import ./worksheet { work_out }

fn asked(books: Shop, month: Size = 0) -> List<Question> { questions(work_out(books)[month]) }

// Numbers with the same `kin` differ only in punctuation and leading zeros.
table Number | text: Str | kin: Int {
  plain      | "K/1"     | 1
  padded     | "k-001"   | 1
  bare       | "K1"      | 1
  tenth      | "K/10"    | 2
  second     | "K/2"     | 3
}

table Day    | text: Str    | year: Int {
  fourth     | "2026-12-04" | 2026
  fifth      | "2026-12-05" | 2026
  last_march | "2026-03-04" | 2025
}

data Bill { is_local: Bool, number: Number, day: Day, is_dearer: Bool }
type Bills = List<Bill> where it.size <= 5

fn Bill.entry(self) -> Entry {
  Entry {
    ..purchase(@number.text),
    gstin: if @is_local { local_gstin } else { distant_gstin },
    date: day(@day.text),
    value: Rupees(if @is_dearer { 1_001 } else { 1_000 }),
  }
}

fn Bill.identity(self) -> (Bool, Number, Int) { (@is_local, @number, @day.year) }

fn Bill.may_be(self, other: Bill) -> Bool {
  @is_local == other.is_local
    and @day.year == other.day.year
    and (@number.kin == other.number.kin or (@day == other.day and @is_dearer == other.is_dearer))
}

fn one_of_each(bills: [Bill]) -> List<Bill> { Map.of(bills, it => (it.identity(), it)).values() }

test "a held invoice's question names the first record that it may be, and the rest ask for bills" (
  typed: Bills,
  listed: Bills,
) {
  (invoices, records) = (one_of_each(typed), one_of_each(listed))
  found =
    asked(shop_reporting(invoices.map(it => it.entry()), records.map(it => reported(it.entry()))))
  unentered = records.filter(record => invoices.all(it => it.identity() != record.identity()))
  var named = List<Bill>()
  for at, invoice in invoices {
    // Last March's invoices are too late, and so aren't held.
    is_held = invoice.day.year == 2026 and records.all(it => it.identity() != invoice.identity())
    likely = unentered.first_where(it => is_held and invoice.may_be(it))
    question = found.first_where(it => it.line?.entry.id == at + 1)
    expect question?.record == likely.map(it => reported(it.entry()))
    if likely is some(record) { named.push(record) }
  }

  expect found.filter(it => it.line is none).filter_map(it => it.record)
    == unentered.filter(it => not named.has(it)).map(it => reported(it.entry()))
  expect Set.of(found.map(it => it.id())).size == found.size
}

test "whatever is held is asked about, unless it only lacks a record and the notice says so" (
  periods: Periods,
) {
  for at, sheet in work_out(shop_of(periods)) {
    is_awaited = not periods[at].is_rule_off
      and periods[at].statement is none
      and periods[..at].any(it => it.statement is not none)
    expect (statement_notice(sheet) is not none) == is_awaited
    for line in sheet.purchases {
      if line.outcome != :held { continue }
      is_asked = questions(sheet).any(it => it.line == line)
      expect is_asked == not (is_awaited and line.doubts == [:no_record])
    }
  }
}

test "the message says what's missing from GSTR-2B, what's unavailable and what isn't in the books" {
  (second, third) = (
    Entry { ..purchase("K/2"), date: day("2026-12-05") },
    Entry { ..purchase("K/3"), date: day("2026-12-06") },
  )
  books = shop_reporting(
    [purchase(), second, third],
    [
      Record { ..reported(second), is_available: false },
      Record { ..reported(third), number: "K/26/3" },
      Record { ..reported(purchase("D/9")), name: "", gstin: distant_gstin },
    ],
  )
  expect message("Shop", work_out(books)[0]) == """
    Questions for Shop, December 2026 GST return

    1. Invoice K/1 from Kaveri, 4 Dec 2026
    It isn't in your GSTR-2B statement. Can you ask the supplier to report it?

    2. Invoice K/2 from Kaveri, 5 Dec 2026
    GSTR-2B has it, but its credit is unavailable or under reverse charge. Can you ask the supplier whether that's right?

    3. Invoice K/3 from Kaveri, 6 Dec 2026
    GSTR-2B doesn't have K/3, but has K/26/3 of 6 Dec 2026 for ₹1,000.00, which isn't in the books. Are they the same invoice?

    4. Invoice D/9 from 27AAPFU0939F1ZV, 4 Dec 2026
    GSTR-2B has it, for ₹1,000.00 before tax, but it isn't in the books. Can you send the bill?

    """
}

test "a month with no statement yet still asks about other faults, and about a likely record" {
  odd = Entry { ..purchase("K/2"), value: 2_000 }
  var books = shop_reporting([purchase(), odd], [reported(purchase("K-01"))])
  start_next_month(edit books)
  expect asked(books, month: 1).flat_map(it => it.asks) == [
    "GSTR-2B doesn't have K/1, but has K-01 of 4 Dec 2026 for ₹1,000.00, which isn't in the books. Are they the same invoice?",
    "18% of ₹2,000.00 is ₹360.00, but the tax billed is ₹180.00. Which is right?",
  ]
  expect worksheet_csv(books, work_out(books)[1]).contains(
    "January 2027 has no GSTR-2B statement yet, so 2 invoices that have no record are held back."
  )
}

test "an earlier statement's record is named before this month's, whose bill is then asked for" {
  var books = shop_reporting([purchase()], [reported(purchase("K/8"))])
  start_next_month(edit books)
  books.set_statement(1, [reported(purchase("K-1"))])
  expect asked(books, month: 1)
      .map(it => (it.line?.entry.number else "", it.record?.number else ""))
    == [("K/1", "K/8"), ("", "K-1")]
}

test "an invoice is claimed once, though two months give it the numbers of different records" {
  var books = shop_reporting([purchase()], [reported(purchase("K/8"))])
  start_next_month(edit books)
  books.set_statement(1, [reported(purchase("K/9"))])
  books.save(1, 2, purchase(each("K/8", "K/9")))
  books.save(0, 1, purchase("K/8"))
  expect work_out(books).map(sheet => sheet.account.totals.purchases.total()) == [180, 0]
}
