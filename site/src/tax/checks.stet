// Checks one entry on its own, and says what tax it counts for.
import time { YearMonth }
import ./entries { Doubt, Entry, Kind }
import ./faults { counts_for, has_fault, has_record_fault, true_supply }
import ./gstin
import ./headings { Amounts, Heading, Supply }
import ./identity { financial_year }
import ./money { Amount, tax_on }
import ./rules { Rules }
import ./statement { Record }
import ./states { State }

// Which of the months so far have a GSTR-2B statement.
pub type Statements = none_yet | only_earlier | this_month

// The return that an entry is being checked for.
pub data Context {
  shop_gstin: Text,
  home: State,
  month: YearMonth,
  rules: Rules,
  statements: Statements = :none_yet,
}

// Whether invoices go by their records, and not by their boxes.
pub fn Context.do_statements_decide(self) -> Bool {
  @rules.needs_statement and @statements != :none_yet
}

pub fn Context.awaits_statement(self) -> Bool {
  @rules.needs_statement and @statements == :only_earlier
}

// Returns the other party's state, or none for a supplier who has no valid GSTIN of their own.
pub fn Context.other_state(self, entry: Entry) -> State? {
  @state_of(entry.kind, entry.gstin, entry.destination)
}

fn Context.state_of(self, kind: Kind, supplier: Str, destination: State?) -> State? {
  if not kind.is_from_supplier { return destination else @home }
  if gstin.tidy(supplier) == @shop_gstin { return none }
  gstin.home_state(supplier)
}

pub fn Context.supply(self, entry: Entry) -> Supply? {
  claim result == true_supply(entry, self)

  @supply_with(entry.kind, entry.gstin, entry.destination)
}

pub fn Context.supply_with(self, kind: Kind, supplier: Str, destination: State?) -> Supply? {
  // A supply from a supplier is local just if their GSTIN is registered in the shop's state.
  claim if kind.is_from_supplier and result is not none {
    gstin.home_state(supplier) is some(state) and (result == :local) == (state == @home)
  }

  if try @state_of(kind, supplier, destination) == @home { :local } else { :interstate }
}

// Returns the doubts that the entry raises by itself, the gravest first.
pub fn Context.doubts(self, entry: Entry) -> List<Doubt> {
  claim every doubt: Doubt { result.has(doubt) == has_fault(entry, doubt, self) }

  Doubt.all.filter(doubt => @raises(entry, doubt))
}

pub fn Context.raises(self, entry: Entry, doubt: Doubt) -> Bool {
  claim result == has_fault(entry, doubt, self)

  is_purchase = entry.kind == :purchase
  match doubt {
    :blocked => is_purchase and @rules.blocked.has(entry.category)
    :too_late => (is_purchase or entry.kind == :customer_note) and @is_closed(entry)
    :bad_gstin => @supply(entry) is none
    :wrong_heading => @supply(entry) is some(supply) and not entry.tax.suits(supply)
    :too_early => entry.kind != :sale and entry.date.year_month() > @month
    :not_in_statement => is_purchase
      and @rules.needs_statement
      and @statements == :none_yet
      and not entry.is_in_statement
    :uneven_halves => @supply(entry) == :local and @differ(entry.tax.central, entry.tax.state)
    :wrong_amount => @differ(entry.tax.total(), @expected_tax(entry))
    :unknown_rate => entry.rate is some(rate) and not @rules.rates.has(rate)
    // These take other entries to find, which is the register's job.
    :duplicate | :blocked_earlier | :lookalike | :unknown_invoice | :missing_invoice => false
    :no_record | :unavailable | :unlike_record => false  // See `record_doubts`.
  }
}

// Returns the doubts that come of comparing an invoice with its record in GSTR-2B.
pub fn Context.record_doubts(self, entry: Entry, record: read Record?) -> List<Doubt> {
  claim every doubt: Doubt {
    result.has(doubt) == has_record_fault(entry, record, doubt, self)
  }

  if entry.kind != :purchase or not @do_statements_decide() { return [] }
  reported = record else return [:no_record]
  var found = List<Doubt>()
  if not reported.is_available { found.push(:unavailable) }
  if Heading.all.any(it => @differ(entry.tax.under(it), reported.tax.under(it))) {
    found.push(:unlike_record)
  }

  found
}

// Of a bill with several rates, all that's known is that its tax can't be above the highest one's.
pub fn Context.expected_tax(self, entry: Entry) -> Amount {
  if entry.rate is some(rate) { return tax_on(entry.value, rate) }
  min(entry.tax.total(), tax_on(entry.value, @rules.rates.max() else 0))
}

fn Context.differ(self, one: Amount, other: Amount) -> Bool {
  (one - other).abs() > @rules.tolerance
}

fn Context.is_closed(self, entry: Entry) -> Bool {
  (Int(@month.year), Int(@month.month))
    > (financial_year(entry.date) + 1, Int(@rules.closing_month))
}

// A doubt holds back what would lower the tax, unless `tax_to_count` has a safe figure for it. What
// raises the tax is counted in the meantime.
pub table holds_back(kind: Kind, doubt: Doubt) -> Bool {
  :purchase      | _          => true
  :customer_note | :wrong_heading or :uneven_halves or :wrong_amount => false
  :customer_note | _          => true
  :supplier_note | :too_early => true
  _              | _          => false
}

// Returns the tax that an entry adds to the return if it's counted, unless a record limits that. A
// purchase is claimed as it was billed, and anything else is moved to the right headings.
pub fn Context.tax_to_count(self, entry: Entry) -> Amounts {
  claim counts_for(entry, result, self)
  claim if entry.kind == :purchase { result == entry.tax }
  claim if entry.kind != :purchase and @supply(entry) is some(supply) { result.suits(supply) }

  // The shop always hands over at least the tax that it collected.
  claim if entry.kind == :sale { result.total() >= entry.tax.total() }

  if entry.kind == :purchase { return entry.tax }
  supply = @supply(entry) else return entry.tax
  total = @total_to_count(entry)
  is_as_billed = total == entry.tax.total() and entry.tax.suits(supply)
  if is_as_billed and not @is_open(entry, :uneven_halves) { entry.tax } else { supply.split(total) }
}

// Where the bill and the rate disagree, this takes whichever can't leave the tax underpaid.
fn Context.total_to_count(self, entry: Entry) -> Amount {
  billed = entry.tax.total()
  if not @is_open(entry, :wrong_amount) { return billed }
  match entry.kind {
    :sale => max(billed, @expected_tax(entry))
    :customer_note => min(billed, @expected_tax(entry))
    :purchase | :supplier_note => billed
  }
}

fn Context.is_open(self, entry: Entry, doubt: Doubt) -> Bool {
  @raises(entry, doubt) and not entry.has_accepted(doubt)
}
