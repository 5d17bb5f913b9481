import ./set_off { sample_order }

const nothing = Totals {
  sales: Amounts {},
  customer_notes: Amounts {},
  purchases: Amounts {},
  supplier_notes: Amounts {},
}

test "credit notes come off the tax and the credit before the credit is applied" {
  totals = Totals {
    sales: Amounts { central: 900, state: 900 },
    customer_notes: Amounts { central: 100, state: 100 },
    purchases: Amounts { central: 500, state: 500 },
    supplier_notes: Amounts { central: 20, state: 20 },
  }

  account = settle(Balance { credit: Amounts { central: 400.01 } }, totals, sample_order)
  expect account.tax_due == Amounts { central: 800, state: 800 }
  expect account.new_credit(:central) == 480
  expect account.set_off.cash == Amounts { state: 320 }
  expect account.closing() == Balance { credit: Amounts { central: 80.01 } }
}

test "a supplier's note takes opening credit first, and then becomes tax" {
  totals = Totals { ..nothing, supplier_notes: Amounts { interstate: 100 } }
  account = settle(Balance { credit: Amounts { interstate: 30 } }, totals, sample_order)
  expect account.new_credit(:interstate) == -30
  expect account.credit_repaid == Amounts { interstate: 70 }
  expect account.set_off.cash == Amounts { interstate: 70 }
}

test "notes to customers beyond the month's tax lower the next month's, under the same heading" {
  returns = Totals { ..nothing, customer_notes: Amounts { interstate: 50 } }
  first = settle(Balance { credit: Amounts {} }, returns, sample_order)
  expect first.closing() == Balance { credit: Amounts {}, unused_notes: Amounts { interstate: 50 } }

  sales = Totals { ..nothing, sales: Amounts { interstate: 45, central: 9, state: 9 } }
  second = settle(first.closing(), sales, sample_order)
  expect second.set_off.cash == Amounts { central: 9, state: 9 }
  expect second.unused_notes == Amounts { interstate: 5 }
}

test "in whole rupees, the tax is rounded after the notes and the credit repaid, and only the tax" {
  totals = Totals {
    sales: Amounts { interstate: 10.3, central: 10.6, state: 10 },
    customer_notes: Amounts { central: 0.1, state: 10.9 },
    purchases: Amounts { state: 0.7 },
    supplier_notes: Amounts { interstate: 0.2 },
  }

  opening = Balance { credit: Amounts {}, unused_notes: Amounts { central: 0.01 } }
  account = settle(opening, totals, Order { ..sample_order, in_whole_rupees: true })
  expect account.credit_repaid == Amounts { interstate: 0.2 }
  expect account.set_off.cash == Amounts { interstate: 11, central: 10 }
  expect Heading.all.map(heading => account.rounding(heading)) == [0.5, -0.49, 0]
  expect account.closing()
    == Balance { credit: Amounts { state: 0.7 }, unused_notes: Amounts { state: 0.9 } }
}
