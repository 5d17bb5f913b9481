// Says what's wrong with an entry, and what it counts for. Only claims use this. It shares
// nothing with checks.stet but the reading of a GSTIN, so that a slip in either is caught. Don't
// merge the two.
import ./checks { Context }
import ./entries { Doubt, Entry }
import ./gstin
import ./headings { Amounts, Heading, Supply }
import ./money { Rate }
import ./statement { Record }

pub spec fn has_fault(entry: Entry, doubt: Doubt, context: Context) -> Bool {
  opaque
  (rules, supply) = (context.rules, true_supply(entry, context))
  match doubt {
    :blocked => entry.kind == :purchase and rules.blocked.has(entry.category)
    :too_late => entry.kind is :purchase | :customer_note and is_out_of_time(entry, context)
    :too_early => entry.kind != :sale and age_in_months(entry, context) < 0
    :bad_gstin => supply is none
    :wrong_heading => not is_under_right_headings(entry.tax, supply)
    :not_in_statement =>
      entry.kind == :purchase and goes_by_boxes(context) and not entry.is_in_statement
    :uneven_halves => supply == :local
      and (entry.tax.central.units - entry.tax.state.units).abs() > rules.tolerance.units
    :wrong_amount => is_overbilled(entry, context) or is_underbilled(entry, context)
    :unknown_rate => entry.rate is some(rate) and not rules.rates.has(rate)
    :duplicate | :blocked_earlier | :lookalike | :unknown_invoice | :missing_invoice => false
    :no_record | :unavailable | :unlike_record => false
  }
}

pub spec fn goes_by_boxes(context: Context) -> Bool {
  context.rules.needs_statement and context.statements is :none_yet
}

pub spec fn goes_by_record(entry: Entry, context: Context) -> Bool {
  entry.kind == :purchase
    and context.rules.needs_statement
    and context.statements is :only_earlier | :this_month
}

pub spec fn has_record_fault(
  entry: Entry,
  record: Record?,
  doubt: Doubt,
  context: Context,
) -> Bool {
  goes_by_record(entry, context) and match doubt {
    :no_record => record is none
    :unavailable => record is some(it) and not it.is_available
    :unlike_record => record is some(it) and any heading: Heading {
      (entry.tax.under(heading).units - it.tax.under(heading).units).abs()
        > context.rules.tolerance.units
    }
    else => false
  }
}

// Under each heading, this is the lesser of what was billed and what was reported.
pub spec fn is_the_lesser(tax: Amounts, entry: Entry, record: Record) -> Bool {
  every heading: Heading {
    tax.under(heading) == min(entry.tax.under(heading), record.tax.under(heading))
  }
}

// The consultant may overrule a matter of judgment, and nothing else.
pub spec fn is_overruled(entry: Entry, doubt: Doubt) -> Bool {
  entry.accepted.has(doubt)
    and doubt is :wrong_amount | :uneven_halves | :unknown_rate | :lookalike | :blocked_earlier
      | :unknown_invoice | :unlike_record
}

pub spec fn has_open_fault(entry: Entry, doubt: Doubt, context: Context) -> Bool {
  has_fault(entry, doubt, context) and not is_overruled(entry, doubt)
}

// This is none for a supplier whose GSTIN is invalid, or is the shop's own.
pub spec fn true_supply(entry: Entry, context: Context) -> Supply? {
  if entry.kind is :sale | :customer_note {
    is_local = entry.destination is none or entry.destination == context.home
    return if is_local { :local } else { :interstate }
  }

  if gstin.tidy(entry.gstin) == context.shop_gstin { return none }
  state = gstin.home_state(entry.gstin) else return none
  if state == context.home { :local } else { :interstate }
}

spec fn is_under_right_headings(tax: Amounts, supply: Supply?) -> Bool {
  (supply != :local or tax.interstate == 0)
    and (supply != :interstate or (tax.central == 0 and tax.state == 0))
}

// How long before the return's month the entry is dated.
spec fn age_in_months(entry: Entry, context: Context) -> Int {
  (Int(context.month.year) - Int(entry.date.year)) * 12
    + (Int(context.month.month) - Int(entry.date.month))
}

// An entry has until the March that ends its year, and then until the closing month.
spec fn is_out_of_time(entry: Entry, context: Context) -> Bool {
  until_march = (15 - Int(entry.date.month)) % 12
  age_in_months(entry, context) > until_march + (context.rules.closing_month - 3)
}

pub spec fn paise(tax: Amounts) -> Int {
  tax.interstate.units + tax.central.units + tax.state.units
}

// The tax at a rate, in paise. Half a paisa goes up.
spec fn paise_at(rate: Rate, entry: Entry) -> Int {
  (entry.value.units * rate.units + 5_000) / 10_000
}

// A bill with several rates can't have more tax than the highest listed rate would give.
pub spec fn most_paise_due(entry: Entry, context: Context) -> Int {
  paise_at(entry.rate else context.rules.rates.max() else 0, entry)
}

spec fn is_overbilled(entry: Entry, context: Context) -> Bool {
  paise(entry.tax) > most_paise_due(entry, context) + context.rules.tolerance.units
}

spec fn is_underbilled(entry: Entry, context: Context) -> Bool {
  entry.rate is some(rate)
    and paise(entry.tax) < paise_at(rate, entry) - context.rules.tolerance.units
}

// What an entry adds to the return, unless a record limits that. An invoice counts as it was
// billed, and so does anything else that has no open fault in its tax. Otherwise the tax goes under
// the right headings, and where it doesn't match the rate, it's whichever figure can't leave the
// shop's tax underpaid.
pub spec fn counts_for(entry: Entry, tax: Amounts, context: Context) -> Bool {
  opaque
  supply = true_supply(entry, context)
  if entry.kind == :purchase or supply is none { return tax == entry.tax }
  (billed, due) = (paise(entry.tax), most_paise_due(entry, context))
  total = if not has_open_fault(entry, :wrong_amount, context) {
    billed
  } else {
    match entry.kind {
      :sale => max(billed, due)
      :customer_note => min(billed, due)
      else => billed
    }
  }

  is_as_billed = total == billed
    and is_under_right_headings(entry.tax, supply)
    and not has_open_fault(entry, :uneven_halves, context)
  if is_as_billed { return tax == entry.tax }
  paise(tax) == total
    and is_under_right_headings(tax, supply)
    and 0 <= tax.central.units - tax.state.units <= 1
}
