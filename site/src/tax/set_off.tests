fn moves(done: SetOff) -> List<Text> {
  done.transfers.map(it => "{it.step.credit.code} to {it.step.tax.code} {it.amount}")
}

const in_strict_order = Order { ..sample_order, shares_to_save_cash: false }

test "interstate credit goes first, and central credit before state credit" {
  credit = Amounts { interstate: 100, central: 90, state: 90 }
  done = apply(sample_order, credit, Amounts { interstate: 150, central: 60, state: 60 })
  expect moves(done) == [
    "IGST to IGST 100.00",
    "CGST to CGST 60.00",
    "CGST to IGST 30.00",
    "SGST to SGST 60.00",
    "SGST to IGST 20.00",
  ]
  expect done.credit_left == Amounts { state: 10 } and done.cash == Amounts {}
}

test "central credit can't pay state tax, unless the rules are changed to let it" {
  (credit, tax) = (Amounts { central: 500 }, Amounts { central: 100, state: 100 })
  expect apply(sample_order, credit, tax).cash == Amounts { state: 100 }

  var lenient = copy sample_order
  lenient.steps.push(Step { credit: :central, tax: :state })
  expect apply(lenient, credit, tax).cash == Amounts {}
}

test "sharing interstate credit saves cash that the strict order would cost" {
  credit = Amounts { interstate: 100, central: 50, state: 50 }
  tax = Amounts { central: 100, state: 100 }
  expect apply(in_strict_order, credit, tax).cash == Amounts { state: 50 }
  expect apply(in_strict_order, credit, tax).credit_left == Amounts { central: 50 }
  expect apply(sample_order, credit, tax).cash == Amounts {}
}

test "interstate credit is kept back for a tax whose own credit may not pay it" {
  var order = copy sample_order
  order.permit(Step { credit: :state, tax: :state }, false)
  credit = Amounts { interstate: 100, central: 100, state: 100 }
  done = apply(order, credit, Amounts { central: 100, state: 100 })
  expect moves(done) == ["IGST to SGST 100.00", "CGST to CGST 100.00"]
}

test "with no permitted step, all the tax is paid in cash" (credit: Few, tax: Few) {
  done = apply(Order { ..sample_order, steps: [] }, credit.amounts(), tax.amounts())
  expect done.cash == tax.amounts() and done.credit_left == credit.amounts()
}

type Paise = Int where 0 <= it <= 12
data Few { interstate: Paise, central: Paise, state: Paise }

fn Few.amounts(self) -> Amounts {
  Amounts {
    interstate: Rupees.units(@interstate),
    central: Rupees.units(@central),
    state: Rupees.units(@state),
  }
}

// Interstate credit has to pay interstate tax first. This tries every way to divide the rest of it,
// and returns the least cash that any of them leaves.
fn least_cash(credit: Few, tax: Few) -> Int {
  to_divide = max(credit.interstate - tax.interstate, 0)
  interstate_gap = max(tax.interstate - credit.interstate, 0)
  var least = tax.interstate + tax.central + tax.state
  for to_central in 0..=min(to_divide, tax.central) {
    for to_state in 0..=min(to_divide - to_central, tax.state) {
      central_gap = tax.central - to_central - credit.central
      state_gap = tax.state - to_state - credit.state
      spare = max(-central_gap, 0) + max(-state_gap, 0)
      least = min(least, max(interstate_gap - spare, 0) + max(central_gap, 0) + max(state_gap, 0))
    }
  }

  least
}

test "no lawful set-off leaves less cash than the sample order does" (credit: Few, tax: Few) {
  done = apply(sample_order, credit.amounts(), tax.amounts())
  expect done.cash.total().units == least_cash(credit, tax)
}

test "the sample order uses up interstate credit before any other" (credit: Few, tax: Few) {
  done = apply(sample_order, credit.amounts(), tax.amounts())
  if done.credit_used.central + done.credit_used.state > 0 {
    expect done.credit_left.interstate == 0
  }
}

test "a strict order gives each step all that it can" (steps: List<Step>, credit: Few, tax: Few) {
  var left = [credit.interstate, credit.central, credit.state]
  var unpaid = [tax.interstate, tax.central, tax.state]
  var expected = List<Transfer>()
  for step in steps {
    paise = min(left[Int(step.credit)], unpaid[Int(step.tax)])
    left[Int(step.credit)] -= paise
    unpaid[Int(step.tax)] -= paise
    if paise > 0 {
      expected.push(Transfer { step, amount: Rupees.units(paise) })
    }
  }

  order = Order { steps, shares_to_save_cash: false }
  expect apply(order, credit.amounts(), tax.amounts()).transfers == expected
}

test "a step that's listed twice keeps nothing back for itself" {
  across = Step { credit: :state, tax: :central }
  order = Order {
    ..sample_order,
    steps: [across, across, Step { credit: :central, tax: :central }],
  }

  done = apply(order, Amounts { central: 1, state: 2 }, Amounts { central: 2 })
  expect moves(done) == ["SGST to CGST 2.00"]
}

const in_rupees = Order { ..sample_order, in_whole_rupees: true }

test "in whole rupees, a shared credit makes up for the paise of a heading's own credit" {
  credit = Amounts { interstate: 60, central: each(59, 59.5, 59.51, 59.99) }
  done = apply(in_rupees, credit, Amounts { central: 100, state: 100 })
  expect moves(done) == ["IGST to CGST 41.00", "IGST to SGST 19.00", "CGST to CGST 59.00"]
}

test "a step isn't rounded up to more credit than there is" {
  credit = Amounts { interstate: 0.5, central: 27_000.9, state: 44_999.99 }
  done = apply(in_rupees, credit, Amounts { central: 45_000, state: 45_000 })
  expect moves(done) == ["CGST to CGST 27000.00", "SGST to SGST 44999.00"]
  expect done.credit_left == Amounts { interstate: 0.5, central: 0.9, state: 0.99 }
  expect done.cash == Amounts { central: 18_000, state: 1 }
}

// Each amount times a number of paise.
fn Few.times(self, paise: Int) -> Amounts {
  Amounts {
    interstate: Rupees.units(@interstate * paise),
    central: Rupees.units(@central * paise),
    state: Rupees.units(@state * paise),
  }
}

test "in whole rupees, each step pays what it would if no credit had paise" (
  steps: List<Step>,
  shares_to_save_cash: Bool,
  credit: Few,
  odd: Few,
  tax: Few,
) {
  order = Order { steps: each(steps, sample_order.steps), shares_to_save_cash }
  (whole, paise, due) = (credit.times(100), odd.times(8), tax.times(100))
  without = apply(order, whole, due)
  expect apply(Order { ..order, in_whole_rupees: true }, whole.plus(paise), due)
    == SetOff { ..without, credit_left: without.credit_left.plus(paise) }
}

test "in whole rupees, no lawful set-off leaves less cash than the sample order does" (
  credit: Few,
  odd: Few,
  tax: Few,
) {
  done = apply(in_rupees, credit.times(100).plus(odd.times(8)), tax.times(100))
  expect done.cash.total() == Rupees(least_cash(credit, tax))
}

test "interstate credit goes to the tax whose own credit is short by its paise" {
  credit = Amounts { interstate: 3.56, central: 2, state: 2.96 }
  done = apply(in_rupees, credit, Amounts { central: 2, state: 5 })
  expect done.cash == Amounts {}
  expect done.credit_left == Amounts { interstate: 0.56, state: 0.96 }
}
