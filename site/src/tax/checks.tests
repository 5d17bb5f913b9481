import ./fixtures {
  context, customer_note, day, distant_gstin, purchase, sale, shop_gstin, supplier_note,
}

fn doubts(entry: Entry) -> List<Doubt> { context().doubts(entry) }

test "sound entries raise no doubt, and count as billed" {
  for entry in [sale(), purchase(), customer_note(), supplier_note()] {
    expect doubts(entry) == [] and context().tax_to_count(entry) == entry.tax
  }
}

test "a purchase's heading follows the state in its supplier's GSTIN" {
  across = Amounts { interstate: 180 }
  expect doubts(Entry { ..purchase(), tax: across }) == [:wrong_heading]
  expect doubts(Entry { ..purchase(), gstin: distant_gstin }) == [:wrong_heading]
  expect doubts(Entry { ..purchase(), gstin: distant_gstin, tax: across }) == []
}

test "a supplier needs a valid GSTIN that isn't the shop's own" {
  expect gstin.home_state(shop_gstin) == :karnataka
  for typed in ["", "29AAGCB7383J1Z5", shop_gstin.lower_ascii()] {
    expect doubts(Entry { ..purchase(), gstin: typed }) == [:bad_gstin]
  }
}

test "tax may be off by the tolerance, and not a paisa more" {
  expect doubts(Entry { ..purchase(), tax: Amounts { central: 91, state: 90 } }) == []
  expect doubts(Entry { ..purchase(), tax: Amounts { central: 89.5, state: 89.49 } })
    == [:wrong_amount]
  expect doubts(Entry { ..purchase(), tax: Amounts { central: 90.51, state: 89.5 } })
    == [:uneven_halves]
}

test "an invoice can be claimed from its own month until the next financial year's October" {
  march = Entry { ..purchase(), date: day("2026-03-31") }
  expect context("2026-02").doubts(march) == [:too_early]
  expect context("2026-03").doubts(march) == [] and context("2026-10").doubts(march) == []
  expect context("2026-11").doubts(march) == [:too_late]
  expect context("2027-01").doubts(march) == [:too_late]
  expect context("2027-10").doubts(Entry { ..march, date: day("2026-04-01") }) == []
}

test "the rules decide which rates, categories and statements are needed" {
  entry = Entry { ..purchase(), category: :food, is_in_statement: false, value: 1_500, rate: 12 }
  expect doubts(entry) == [:blocked, :not_in_statement, :unknown_rate]

  rules = Rules { ..context().rules, blocked: [], needs_statement: false, rates: [12] }
  expect Context { ..context(), rules }.doubts(entry) == []
}

test "a sale under the wrong heading is counted under the right one" {
  expect context().tax_to_count(Entry { ..sale(), destination: :goa })
    == Amounts { interstate: 180 }
  for tax in [Amounts { interstate: 180 }, Amounts { central: 180 }] {
    expect context().tax_to_count(Entry { ..sale(), destination: :karnataka, tax }) == sale().tax
  }
}

test "where the bill and the rate disagree, the tax isn't underpaid" {
  (low, high) = (Amounts { central: 50, state: 50 }, Amounts { central: 99, state: 99 })
  expect context().tax_to_count(Entry { ..sale(), tax: low }) == sale().tax
  expect context().tax_to_count(Entry { ..sale(), tax: high }) == high
  expect context().tax_to_count(Entry { ..customer_note(), tax: low }) == low
  expect context().tax_to_count(Entry { ..customer_note(), tax: high }) == sale().tax
  expect context().tax_to_count(Entry { ..sale(), tax: low, accepted: [:wrong_amount] }) == low
}

test "a bill with several rates is doubted only if its tax is above the highest listed rate" {
  mixed = Entry { ..purchase(), rate: none }
  expect doubts(Entry { ..mixed, tax: Amounts { central: 200, state: 200 } }) == []
  expect doubts(Entry { ..mixed, tax: Amounts { central: 201, state: 201 } }) == [:wrong_amount]
}
