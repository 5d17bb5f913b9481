import ./fixtures { customer_note, day, purchase, sale, shop_with, supplier_note }

fn carried(shop: Shop) -> List<Amounts> {
  work_out(shop).map(sheet => sheet.account.set_off.credit_left)
}

fn unreported() -> Entry { Entry { ..purchase(), is_in_statement: false } }

test "each kind of entry goes to its own total" {
  large_sale = Entry { ..sale(), value: 3_000, tax: Amounts { central: 270, state: 270 } }
  sheet = work_out(shop_with([supplier_note(), large_sale, customer_note(), purchase()]))[0]
  expect sheet.account.tax_due == Amounts { central: 180, state: 180 }
  expect sheet.account.set_off.cash == Amounts { central: 99, state: 94 }
}

test "credit is carried into the next month, where the same invoice adds nothing" {
  var books = shop_with([purchase()])
  start_next_month(edit books)
  books.add(1, [purchase("K / 1")])
  expect carried(books) == [Amounts { central: 90, state: 95 }, Amounts { central: 90, state: 95 }]
}

test "a held invoice is brought forward, and its credit note follows it when it's claimed" {
  var books = shop_with([unreported(), supplier_note()])
  for _ in 0..3 { start_next_month(edit books) }
  books.mark_reported(books.months[2].entries[0].id)
  (before, after) = (Amounts { state: 5 }, Amounts { central: 81, state: 86 })
  expect carried(books) == [before, before, after, after]
  expect work_out(books).map(sheet => sheet.notes.map(line => line.outcome))
    == [[:waiting], [], [:counted], []]
}

test "settling both the original and its copy claims the invoice once" {
  var books = shop_with([unreported()])
  start_next_month(edit books)
  books.mark_reported(1)
  books.mark_reported(2)
  expect work_out(books).map(sheet => sheet.purchases[0].outcome) == [:counted, :duplicate]
}

test "a waiting note that's entered again takes the credit back once" {
  var books = shop_with([unreported(), supplier_note()])
  start_next_month(edit books)
  books.add(1, [supplier_note()])
  start_next_month(edit books)
  books.mark_reported(books.months[2].entries[0].id)
  expect carried(books)[2] == Amounts { central: 81, state: 86 }
}

test "copies of a note that name different invoices both wait, and the first to be claimed takes it" {
  other = Entry { ..unreported(), number: "K/2", value: 1_001 }
  var books = shop_with([unreported(), other, supplier_note("K/1"), supplier_note("K/2")])
  start_next_month(edit books)
  books.mark_reported(books.months[1].entries[1].id)
  start_next_month(edit books)
  books.mark_reported(books.months[2].entries[0].id)
  expect work_out(books).map(sheet => sheet.notes.map(line => line.outcome))
    == [[:waiting, :waiting], [:counted], [:duplicate]]
}

test "a note counts though its invoice has been entered again with a date in the next year" {
  var books = shop_with([purchase()])
  for _ in 0..4 { start_next_month(edit books) }
  april = day("2027-04-01")
  books.add(4, [Entry { ..purchase(), date: april }, Entry { ..supplier_note(), date: april }])
  expect carried(books)[4] == Amounts { central: 81, state: 86 }
}

test "a change to one month's rules leaves the months before it alone" {
  var books = shop_with([purchase(), sale()])
  start_next_month(edit books)
  books.months[1].rules.order.steps.clear()
  books.add(1, [sale()])
  expect work_out(books).map(sheet => sheet.account.set_off.cash.total()) == [0, 180]
}
