// Applies credit to tax, a step at a time, and leaves the rest of the tax to be paid in cash.
import ./headings { Amounts, Heading }
import ./money { Amount, Rupees, is_whole, without_paise }

// Credit under one heading pays tax under the same or another.
pub data Step { credit: Heading, tax: Heading }

pub data Order {
  // The permitted steps, first to last. A step that isn't listed is forbidden.
  steps: List<Step>,

  // Whether a credit that goes to both of the other headings is shared so as to save cash.
  shares_to_save_cash: Bool,

  // Whether the tax due, and what each step pays of it, are whole rupees as the GST portal needs.
  in_whole_rupees: Bool = false,
}

// This follows sections 49 and 49A of the CGST Act, and rule 88A.
pub const sample_order = Order {
  steps: [
    Step { credit: :interstate, tax: :interstate },
    Step { credit: :interstate, tax: :central },
    Step { credit: :interstate, tax: :state },
    Step { credit: :central, tax: :central },
    Step { credit: :central, tax: :interstate },
    Step { credit: :state, tax: :state },
    Step { credit: :state, tax: :interstate },
  ],
  shares_to_save_cash: true,
}

// Allows a step or forbids it. A newly allowed step goes where the sample order has it, or else
// last.
pub fn Order.permit(edit self, step: Step, is_allowed: Bool) {
  claim @steps.has(step) == is_allowed
  claim every other: Step {
    other == step or @steps.has(other) == (old @steps).has(other)
  }

  if not is_allowed { return @steps.retain(other => other != step) }
  if @steps.has(step) { return }
  place = @steps.find_where(other => usual_place(other) > usual_place(step)) else @steps.size
  @steps.insert(place, step)
}

fn usual_place(step: Step) -> Int { sample_order.steps.find(step) else sample_order.steps.size }

pub data Transfer { step: Step, amount: Amount }

pub type SetOff {
  pub readonly transfers: List<Transfer> = [],
  pub readonly credit_used: Amounts = Amounts {},
  pub readonly credit_left: Amounts,
  pub readonly paid_by_credit: Amounts = Amounts {},
  pub readonly cash: Amounts,
}
  // The totals are made of the listed transfers, and of nothing else.
  claim every heading: Heading {
    @credit_used.under(heading)
        == @transfers.sum(it => if it.step.credit == heading { it.amount } else { 0 })
      and @paid_by_credit.under(heading)
        == @transfers.sum(it => if it.step.tax == heading { it.amount } else { 0 })
  }

pub fn apply(order: Order, credit: Amounts, tax: Amounts) -> SetOff {
  proved require not order.in_whole_rupees or tax.are_whole()
  claim result.accounts_for(credit, tax) and result.follows(order)
  claim result.credit_used.total() == result.paid_by_credit.total()

  var done = SetOff { credit_left: credit, cash: tax }
  for at, step in order.steps {
    invariant not order.in_whole_rupees or done.is_in_whole_rupees()

    // Only the latest step can have kept credit back, and then this one takes all of it.
    invariant every earlier in 0..at {
      done.is_spent(order, order.steps[earlier])
        or (earlier == at - 1 and done.has_kept_back_for(order, earlier))
    }

    // No step of the sample order adds to the cash that will be needed.
    invariant not order.is_the_sample()
      or order.least_cash(done.credit_left, done.cash) == order.least_cash(credit, tax)
    invariant not order.is_the_sample() or done.is_ready_for(order, at)

    amount = done.amount_for(order, at)
    spec before = done
    if amount > 0 { done.transfer(step, amount) }
    proof sample_step_loses_nothing(order, at, before, done, amount)
  }

  done
}

// Under the sample rules, however much central credit the shop has, its state tax is paid in cash
// once its state and interstate credit have run out. The same goes the other way round.
pub proof fn local_credits_never_cross(done: SetOff, order: Order, credit: Amounts, tax: Amounts) {
  require order.steps == sample_order.steps
  require done.accounts_for(credit, tax) and done.follows(order)

  claim done.cash.state >= tax.state - credit.state - credit.interstate
  claim done.cash.central >= tax.central - credit.central - credit.interstate
}

// Under the sample order, no lawful way of paying needs less cash. In whole rupees, that's of the
// ways that pay whole rupees. The other way is given by the tax that each heading's credit pays.
pub proof fn no_lawful_way_needs_less_cash(
  done: SetOff,
  order: Order,
  credit: Amounts,
  tax: Amounts,
  by_interstate: Amounts,
  by_central: Amounts,
  by_state: Amounts,
) {
  require order.is_the_sample() and done.accounts_for(credit, tax) and done.follows(order)
  require not order.in_whole_rupees
    or (by_interstate.are_whole() and by_central.are_whole() and by_state.are_whole())

  // It uses no more credit than there is, and pays no more tax than is due.
  require by_interstate.total() <= credit.interstate
  require by_central.total() <= credit.central and by_state.total() <= credit.state
  require every it: Heading {
    by_interstate.under(it) + by_central.under(it) + by_state.under(it) <= tax.under(it)
  }

  // Central and state credit never cross, and interstate credit goes first to interstate tax.
  require by_central.state == 0 and by_state.central == 0
  require by_interstate.interstate == min(order.usable(credit.interstate), tax.interstate)

  claim done.cash.total()
    <= tax.total() - by_interstate.total() - by_central.total() - by_state.total()
}

// `after` is `before` once the step at this place has paid its amount.
proof fn sample_step_loses_nothing(
  order: Order,
  at: Size,
  before: SetOff,
  after: SetOff,
  amount: Amount,
) {
  require at < order.steps.size and amount == before.amount_for(order, at)
  require not order.in_whole_rupees or is_whole(amount)

  spec step = order.steps[at]

  require every it: Heading {
    after.credit_left.under(it)
        == before.credit_left.under(it) - (if it == step.credit { amount } else { 0 })
      and after.cash.under(it) == before.cash.under(it) - (if it == step.tax { amount } else { 0 })
  }

  claim if order.is_the_sample() and before.is_ready_for(order, at) {
    order.least_cash(after.credit_left, after.cash)
        == order.least_cash(before.credit_left, before.cash)
      and after.is_ready_for(order, at + 1)
  }

  prove every it: Heading {
    order.usable(after.credit_left.under(it))
      == order.usable(before.credit_left.under(it)) - (if it == step.credit { amount } else { 0 })
  }
}

// As the sample order reaches a step, each credit has paid its own tax before going to another's.
// And interstate credit goes to state tax only once central tax has what it lacks.
spec fn SetOff.is_ready_for(self, order: Order, at: Int) -> Bool {
  (at < 1 or @is_spent(order, Step { credit: :interstate, tax: :interstate }))
    and (at != 2
      or @cash.central <= order.usable(@credit_left.central)
      or order.usable(@credit_left.interstate) == 0)
    and (at < 4 or @is_spent(order, Step { credit: :central, tax: :central }))
    and (at < 6 or @is_spent(order, Step { credit: :state, tax: :state }))
}

// Returns the tax that one heading's credit paid.
pub fn SetOff.paid_by(self, credit: Heading) -> Amounts {
  claim every tax: Heading { result.under(tax) == moved(@transfers, Step { credit, tax }) }

  var paid = Amounts {}
  for transfer in @transfers {
    if transfer.step.credit == credit { paid.add(transfer.step.tax, transfer.amount) }
  }

  paid
}

pub spec fn moved(transfers: [Transfer], step: Step) -> Rupees {
  transfers.sum(it => if it.step == step { it.amount } else { 0 })
}

pub proof fn payments_add_up(transfers: [Transfer], order: Order) {
  require every transfer in transfers { order.steps.has(transfer.step) }
  claim every step: Step { order.steps.has(step) or moved(transfers, step) == 0 }
  claim every tax: Heading {
    transfers.sum(it => if it.step.tax == tax { it.amount } else { 0 })
      == moved(transfers, Step { credit: :interstate, tax })
        + moved(transfers, Step { credit: :central, tax })
        + moved(transfers, Step { credit: :state, tax })
  }

  if transfers.size > 0 { payments_add_up(transfers[..transfers.size - 1], order) }
}

pub proof fn whole_payments_add_up(transfers: [Transfer]) {
  require every transfer in transfers { is_whole(transfer.amount) }
  claim every step: Step { is_whole(moved(transfers, step)) }

  if transfers.size > 0 { whole_payments_add_up(transfers[..transfers.size - 1]) }
}

fn SetOff.transfer(edit self, step: Step, amount: Amount) {
  @transfers.push(Transfer { step, amount })
  @credit_used.add(step.credit, amount)
  @credit_left.add(step.credit, -amount)
  @paid_by_credit.add(step.tax, amount)
  @cash.add(step.tax, -amount)
}

// Every paisa of credit is used or left, and every paisa of tax is paid by credit or in cash.
pub spec fn SetOff.accounts_for(self, credit: Amounts, tax: Amounts) -> Bool {
  every heading: Heading {
    credit.under(heading) == @credit_used.under(heading) + @credit_left.under(heading)
      and tax.under(heading) == @paid_by_credit.under(heading) + @cash.under(heading)
  }
}

// Credit never offsets a heading that the order forbids. And the shop never pays cash for tax while
// it keeps credit that's allowed to pay that tax, apart from paise when it pays in whole rupees.
// The sample order leaves the least cash.
pub spec fn SetOff.follows(self, order: Order) -> Bool {
  (every transfer in @transfers { order.steps.has(transfer.step) })
    and (every step in order.steps { @is_spent(order, step) })
    and (not order.in_whole_rupees or @is_in_whole_rupees())
    and (not order.is_the_sample() or @leaves_least_cash(order))
}

spec fn Order.is_the_sample(self) -> Bool { @steps == sample_order.steps and @shares_to_save_cash }

spec fn SetOff.leaves_least_cash(self, order: Order) -> Bool {
  opaque
  every credit: Amounts {
    every tax: Amounts {
      if @accounts_for(credit, tax) {
        @cash.interstate + @cash.central + @cash.state == order.least_cash(credit, tax)
      }
    }
  }
}

// A heading's gap is its tax less its own credit. Spare interstate credit fills the other headings'
// gaps, and their spare credit fills the interstate gap.
spec fn Order.least_cash(self, credit: Amounts, tax: Amounts) -> Rupees {
  interstate = tax.interstate - @usable(credit.interstate)
  central = tax.central - @usable(credit.central)
  state = tax.state - @usable(credit.state)
  max(max(central, 0) + max(state, 0) - max(-interstate, 0), 0)
    + max(max(interstate, 0) - max(-central, 0) - max(-state, 0), 0)
}

spec fn SetOff.is_in_whole_rupees(self) -> Bool {
  @cash.are_whole() and every transfer in @transfers { is_whole(transfer.amount) }
}

spec fn SetOff.is_spent(self, order: Order, step: Step) -> Bool {
  left = @credit_left.under(step.credit)
  left == 0 or (order.in_whole_rupees and left < 1) or @cash.under(step.tax) == 0
}

spec fn SetOff.has_kept_back_for(self, order: Order, at: Size) -> Bool {
  next = order.sharer(at) else return false
  order.usable(@credit_left.under(next.credit)) <= @shortfall(order, next.tax)
}

// A step usually takes all that it can. But if interstate credit paid all of the central tax, the
// shop might carry central credit forward while it paid state tax in cash. So a shared credit keeps
// back what the next heading lacks, once this one has what it lacks.
fn SetOff.amount_for(self, order: Order, at: Size) -> Amount {
  step = order.steps[at]
  (credit, tax) = (order.usable(@credit_left.under(step.credit)), @cash.under(step.tax))
  next = order.sharer(at) else return min(credit, tax)
  spare = credit - @shortfall(order, next.tax)
  min(min(credit, tax), max(@shortfall(order, step.tax), spare))
}

// In whole rupees, a credit's paise can't be used, and are carried forward.
fn Order.usable(self, credit: Amount) -> Amount {
  claim if @in_whole_rupees {
    is_whole(result) and 0 <= credit - result < 1
  } else {
    result == credit
  }

  if @in_whole_rupees { without_paise(credit) } else { credit }
}

// Returns the step after this one, if the two share a credit between the other headings.
fn Order.sharer(self, at: Size) -> Step? {
  step = @steps[at]
  next = try @steps.get(at + 1)
  is_shared = next.credit == step.credit and next.tax != step.tax
  is_across = step.tax != step.credit and next.tax != next.credit
  if @shares_to_save_cash and is_shared and is_across { next } else { none }
}

// The unpaid tax under a heading that its own credit won't cover.
fn SetOff.shortfall(self, order: Order, heading: Heading) -> Amount {
  unpaid = @cash.under(heading)
  if not order.steps.has(Step { credit: heading, tax: heading }) { return unpaid }
  max(unpaid - order.usable(@credit_left.under(heading)), 0)
}
