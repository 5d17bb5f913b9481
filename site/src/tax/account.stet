// A month's arithmetic: from what was brought forward and what was counted, to the cash that's due.
import ./headings { Amounts, Heading }
import ./money { Rupees, rounds_to }
import ./set_off { Order, SetOff }

// What one month hands on to the next.
pub data Balance {
  credit: Amounts,

  // Credit notes to customers that were more than the tax that they could be taken from.
  unused_notes: Amounts = Amounts {},
}

// The tax on the entries that were counted, by their kind.
pub data Totals {
  sales: Amounts,
  customer_notes: Amounts,
  purchases: Amounts,
  supplier_notes: Amounts,
}

pub type Account {
  pub readonly opening: Balance,
  pub readonly totals: Totals,

  // What suppliers' credit notes took back beyond the credit that there was. It's owed as tax.
  pub readonly credit_repaid: Amounts,

  pub readonly in_whole_rupees: Bool,
  pub readonly unrounded_tax: Amounts,
  pub readonly tax_due: Amounts,
  pub readonly unused_notes: Amounts,
  pub readonly set_off: SetOff,
}
  // Opening credit plus new credit equals credit used plus credit carried forward.
  claim every heading: Heading {
    @opening.credit.under(heading) + new_credit(@totals, @credit_repaid, heading)
      == @set_off.credit_used.under(heading) + @set_off.credit_left.under(heading)
  }
  // The tax that's due is all paid, by credit or in cash.
  claim every heading: Heading {
    @tax_due.under(heading) == @set_off.paid_by_credit.under(heading) + @set_off.cash.under(heading)
  }
  // Credit is repaid only as far as suppliers' notes go beyond the credit under their own heading.
  claim every heading: Heading {
    credit = @opening.credit.under(heading) + @totals.purchases.under(heading)
    @credit_repaid.under(heading) == max(@totals.supplier_notes.under(heading) - credit, 0)
  }
  // The tax is that on sales and the credit repaid, less the notes to customers under the same
  // heading. What's left of those notes is carried forward.
  claim every heading: Heading {
    owed = @totals.sales.under(heading) + @credit_repaid.under(heading)
    notes = @totals.customer_notes.under(heading) + @opening.unused_notes.under(heading)
    @unrounded_tax.under(heading) == max(owed - notes, 0)
      and @unused_notes.under(heading) == max(notes - owed, 0)
  }
  // That tax is what's due, to the nearest rupee or else to the paisa.
  claim every heading: Heading {
    (exact, due) = (@unrounded_tax.under(heading), @tax_due.under(heading))
    if @in_whole_rupees { rounds_to(exact, due) } else { due == exact }
  }

fn new_credit(totals: Totals, repaid: Amounts, heading: Heading) -> Rupees {
  totals.purchases.under(heading) - totals.supplier_notes.under(heading) + repaid.under(heading)
}

// This is negative if suppliers took back more than the month's invoices brought.
pub fn Account.new_credit(self, heading: Heading) -> Rupees {
  claim result
    == @totals.purchases.under(heading)
      - @totals.supplier_notes.under(heading)
      + @credit_repaid.under(heading)

  new_credit(@totals, @credit_repaid, heading)
}

// This is negative if the tax was rounded down.
pub fn Account.rounding(self, heading: Heading) -> Rupees {
  @tax_due.under(heading) - @unrounded_tax.under(heading)
}

pub fn Account.closing(self) -> Balance {
  claim result.credit == @set_off.credit_left and result.unused_notes == @unused_notes

  Balance { credit: @set_off.credit_left, unused_notes: @unused_notes }
}

pub fn settle(opening: Balance, totals: Totals, order: Order) -> Account {
  claim result.opening == opening and result.totals == totals
  claim result.set_off.follows(order) and result.in_whole_rupees == order.in_whole_rupees

  // Neither the shop nor the government gains a paisa, except by rounding the tax: the cash, less
  // what's carried forward, is the tax on sales less the tax on purchases and what was brought
  // forward.
  spec rounding = result.tax_due.total() - result.unrounded_tax.total()
  claim result.set_off.cash.total() - worth(result.closing()) - rounding
    == totals.sales.total()
      - totals.customer_notes.total()
      - (totals.purchases.total() - totals.supplier_notes.total())
      - worth(opening)

  credit = opening.credit.plus(totals.purchases)
  credit_repaid = totals.supplier_notes.beyond(credit)
  owed = totals.sales.plus(credit_repaid)
  notes = totals.customer_notes.plus(opening.unused_notes)
  unrounded_tax = owed.beyond(notes)
  tax_due = if order.in_whole_rupees { unrounded_tax.to_nearest_rupees() } else { unrounded_tax }
  Account {
    opening,
    totals,
    credit_repaid,
    in_whole_rupees: order.in_whole_rupees,
    unrounded_tax,
    tax_due,
    unused_notes: notes.beyond(owed),
    set_off: set_off.apply(order, credit.beyond(totals.supplier_notes), tax_due),
  }
}

spec fn worth(balance: Balance) -> Rupees { balance.credit.total() + balance.unused_notes.total() }
