// Generated months of invoices and statements, which several files of tests draw.
import ./entries { Category, Doubt, Entry }
import ./fixtures { day, purchase, reported, shop_with }
import ./headings { Amounts }
import ./money { Amount }
import ./rules { Rules, sample_rules }
import ./shop { Month, Shop }
import ./statement { Record }

pub type Invoice = Int where 1 <= it <= 2
type Use = Category where it is :stock | :services | :equipment | :food

// Central or state tax. The rules allow ₹1 for rounding.
pub table Half | amount: Amount {
  usual        | 90
  rupee_less   | 89
  just_too_low | 88.99
  rupee_more   | 91
  double       | 180
}

pub data Typed { invoice: Invoice, half: Half, is_ticked: Bool, is_accepted: Bool, category: Use }
pub data Reported { central: Half, state: Half, is_available: Bool }

// A statement has a place for each invoice's record.
pub data Period { is_rule_off: Bool, copies: List<Typed>, statement: (Reported?, Reported?)? }
  where copies.size <= 4

pub type Periods = List<Period> where 1 <= it.size <= 4

// Each invoice has a day of its own, so that the two don't look alike.
fn bill(invoice: Invoice, number: Str) -> Entry {
  Entry { ..purchase(number), date: day("2026-12-0{invoice}"), rate: none }
}

fn Typed.entry(self) -> Entry {
  Entry {
    ..bill(@invoice, "K/{@invoice}"),
    tax: Amounts { central: @half.amount, state: @half.amount },
    category: @category,
    is_in_statement: @is_ticked,
    accepted: if @is_accepted { Doubt.all.map(it => it) } else { [] },
  }
}

pub fn Period.record(self, invoice: Invoice) -> Reported? {
  (first, second) = try @statement
  if invoice == 1 { first } else { second }
}

pub fn Period.month(self) -> Month {
  records = [Invoice(1), 2].filter_map(invoice => @record(invoice).map(it => Record {
    ..reported(bill(invoice, "k / {invoice}")),
    tax: Amounts { central: it.central.amount, state: it.state.amount },
    is_available: it.is_available,
  }))

  Month {
    rules: Rules { ..sample_rules, needs_statement: not @is_rule_off },
    statement: if @statement is none { none } else { records },
  }
}

pub fn shop_of(periods: [Period]) -> Shop {
  var books = shop_with([])
  books.months = periods.map(period => period.month())
  for at, period in periods { books.add(at, period.copies.map(it => it.entry())) }
  books
}
