import ./fixtures {
  context, customer_note, day, distant_gstin, purchase, sale, supplier_note, unreported,
}
import ./money { Rupees }

// Reviews the entries as one month's, and returns their lines in the order that they were entered.
fn lines_of(edit register: Register, entries: [Entry], month: Str = "2026-12") -> List<Line> {
  var numbered = List<Entry>()
  for id, entry in entries { numbered.push(Entry { ..entry, id }) }
  register.review(numbered, context(month)).sorted_by(line => line.entry.id)
}

// Returns what a new register makes of the entries, in one review and with no shop around it.
fn reviewed(entries: [Entry]) -> List<Outcome> {
  var register = Register()
  lines_of(edit register, entries).map(line => line.outcome)
}

test "an invoice entered twice is claimed once, however it's spaced" {
  expect reviewed([purchase("K/1"), purchase(" k / 1"), purchase("K/ 1")])
    == [:counted, :duplicate, :duplicate]
}

test "an invoice is claimed once, though a chat program wraps its number in invisible marks" {
  copied = Entry { ..purchase("\u{2066}K/1\u{2069}"), date: day("2026-12-05") }
  expect reviewed([purchase("K/1"), copied]) == [:counted, :duplicate]
}

test "a second copy can't be accepted" {
  expect reviewed([purchase(), Entry { ..purchase(), accepted: Doubt.all.map(it => it) }])
    == [:counted, :duplicate]
}

test "of two copies the sound one is claimed, and two doubtful ones are held as one" {
  expect reviewed([unreported(), purchase()]) == [:duplicate, :counted]
  expect reviewed([unreported(), unreported()]) == [:held, :duplicate]
}

test "an invoice that was held can be claimed in a later month, but only in one" {
  var register = Register()
  expect lines_of(edit register, [unreported()], "2026-12")[0].outcome == :held
  expect lines_of(edit register, [unreported()], "2027-01")[0].outcome == :held
  expect lines_of(edit register, [purchase()], "2027-02")[0].outcome == :counted
  again = lines_of(edit register, [purchase("K / 1")], "2027-04")[0]
  expect again.outcome == :duplicate
    and "{again.twin?.month else panic("it has a twin")}" == "2027-02"
}

test "a lookalike is held until it's accepted" {
  other_day = Entry { ..purchase(), date: day("2026-12-09") }
  for other in [
    Entry { ..other_day, number: "K-001", value: 1_001 },
    Entry { ..other_day, gstin: distant_gstin, tax: Amounts { interstate: 180 } },
    purchase("K/2"),
  ] {
    expect reviewed([purchase(), other]) == [:counted, :held]
    expect reviewed([purchase(), Entry { ..other, accepted: [:lookalike] }]) == [:counted, :counted]

    // An acceptance says nothing about an entry that comes after it.
    expect reviewed([Entry { ..other, accepted: [:lookalike] }, purchase()]) == [:counted, :held]
  }

  expect reviewed([purchase(), Entry { ..other_day, number: "K/2" }]) == [:counted, :counted]
}

test "a number may come again in the next financial year, but is doubted if the amount does too" {
  var register = Register()
  _ = lines_of(edit register, [purchase()])
  again = Entry { ..purchase(), date: day("2027-04-01") }
  expect lines_of(edit register, [again], "2027-04")[0].doubts == [:lookalike]
  expect lines_of(edit register, [Entry { ..again, value: 1_001 }], "2027-05")[0].is_counted()
}

test "a credit note entered twice is counted once" {
  expect reviewed([customer_note(), Entry { ..customer_note(), number: "cn / 1" }])
    == [:counted, :duplicate]
  expect reviewed([purchase(), supplier_note(), supplier_note()])
    == [:counted, :counted, :duplicate]
}

test "a supplier's note waits only if its invoice is on file and unclaimed" {
  var register = Register()
  _ = lines_of(edit register, [unreported()])
  expect lines_of(edit register, [supplier_note("k-01")])[0].outcome == :waiting
  unknown = lines_of(edit register, [supplier_note("K/9")])[0]
  expect unknown.is_counted() and unknown.doubts == [:unknown_invoice]
}

test "a sale is always counted, though one that repeats another is doubted" {
  var register = Register()
  lines = lines_of(edit register, [sale(), sale(), Entry { ..sale(), rate: 12 }])
  expect lines.all(line => line.is_counted())
  expect lines.map(line => line.doubts) == [[], [:lookalike], [:wrong_amount, :unknown_rate]]
}

test "a sale is counted even if damaged storage gives it another's id" {
  var register = Register()
  lines = register.review([sale(), Entry { ..sale(), value: 1_001 }], context())
  expect lines.map(line => line.outcome) == [:counted, :counted]
}

type Invoice = Int where 1 <= it <= 4
data Typed { invoice: Invoice, spaces: Invoice, is_reported: Bool }

fn Typed.entry(self) -> Entry {
  number = "K{" ".repeat(@spaces - 1)}{@invoice}"
  Entry { ..purchase(number), value: 1_000 + Rupees(@invoice), is_in_statement: @is_reported }
}

test "over any months, each invoice that has a sound copy is claimed exactly once" (
  months: List<List<Typed>>,
) {
  var register = Register(), claimed = List<Rupees>()
  for at, copies in months[..min(months.size, 9)] {
    for line in lines_of(edit register, copies.map(it => it.entry()), "2027-0{at + 1}") {
      if line.is_counted() { claimed.push(line.entry.value - 1_000) }
    }
  }

  for invoice in 1..=4 {
    is_sound = months[..min(months.size, 9)].any(
      copies => copies.any(it => it.invoice == invoice and it.is_reported)
    )
    expect claimed.count(it => it == Rupees(invoice)) == if is_sound { 1 } else { 0 }
  }
}

test "a doubtful note to a customer doesn't lower the tax" {
  expect reviewed([Entry { ..customer_note(), date: day("2027-01-01") }]) == [:held]
  expect reviewed([Entry { ..customer_note(), date: day("2026-03-31") }]) == [:refused]
  expect reviewed([customer_note(), Entry { ..customer_note(), number: "CN-1" }])
    == [:counted, :held]
}

test "a supplier's note takes credit back however old it is, but not before its month" {
  expect reviewed([Entry { ..supplier_note(), date: day("2025-01-01") }]) == [:counted]
  expect reviewed([Entry { ..supplier_note(), date: day("2027-01-01") }]) == [:held]
}

test "a supplier's note finds an invoice of the financial year before" {
  var register = Register()
  _ = lines_of(edit register, [unreported()])
  april = Entry { ..supplier_note(), date: day("2027-04-02") }
  expect lines_of(edit register, [april], "2027-04")[0].outcome == :waiting
}

test "a supplier's note doesn't wait on a lookalike, or without a valid GSTIN" {
  expect reviewed([purchase(), purchase("K-1"), supplier_note()]) == [:counted, :held, :counted]

  var register = Register()
  _ = lines_of(edit register, [Entry { ..purchase(), gstin: "" }])
  expect lines_of(edit register, [Entry { ..supplier_note(), gstin: "" }])[0].is_counted()
}

test "at an unlisted rate, only what would lower the tax is held" {
  entries = [sale(), purchase(), customer_note(), supplier_note("K/9")]
  expect reviewed(entries.map(it => Entry { ..it, value: it.value * 2, rate: 9 }))
    == [:counted, :held, :held, :counted]
}
