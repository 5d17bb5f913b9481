import ./bringing_forward { start_next_month }
import ./entries { Entry }
import ./fixtures { customer_note, distant_gstin, local_gstin, purchase, sale, shop_with }
import ./money { tax_on }
import ./shop { Shop }
import ./worksheet { work_out }

test "in every table, each column adds up to the last row" (
  first: List<Entry>,
  second: List<Entry>,
) {
  var books =
    shop_with(first.map(entry => Entry { ..entry, gstin: local_gstin }) + [customer_note()])
  books.months[0].rules.order.in_whole_rupees = each(false, true)
  start_next_month(edit books)
  books.add(1, second)
  for table in work_out(books).flat_map(sheet => tables(sheet)) {
    (parts, sum) = (table.rows[..table.rows.size - 1], table.rows[table.rows.size - 1])
    expect parts.sum(row => row.interstate) == sum.interstate
    expect parts.sum(row => row.central) == sum.central
    expect parts.sum(row => row.state) == sum.state
  }
}

// The taxable values are in paise.
data Trade { in_whole_rupees: Bool, sold: u16, returned: u16, local: u16, interstate: u16 }
type Trades = List<Trade> where 1 <= it.size <= 4

fn billed(entry: Entry, supply: Supply, paise: u16) -> Entry {
  value = Rupees.units(paise)
  Entry { ..entry, value, tax: supply.split(tax_on(value, 18)), accepted: [:lookalike] }
}

fn trading(months: [Trade]) -> Shop {
  var books = shop_with([])
  for at, trade in months {
    if at > 0 { start_next_month(edit books) }
    books.change_rules(at, it => it.order.in_whole_rupees = trade.in_whole_rupees)
    books.add(at, [
      billed(sale(), :local, trade.sold),
      billed(Entry { ..customer_note(), number: "CN/{at}" }, :local, trade.returned),
      billed(purchase("K/{at}"), :local, trade.local),
      billed(Entry { ..purchase("D/{at}"), gstin: distant_gstin }, :interstate, trade.interstate),
    ])
  }

  books
}

test "a month that pays in whole rupees shows no paise in its payment, and loses no credit" (
  months: Trades,
) {
  var used: Rupees = 0, earned: Rupees = 5
  for at, sheet in work_out(trading(months)) {
    (trade, payment) = (months[at], tables(sheet)[2].rows)
    if trade.in_whole_rupees {
      for row in payment {
        expect [row.interstate, row.central, row.state].all(it => "{it}".ends_with(".00"))
      }
    } else {
      expect not tables(sheet)[0].rows.any(row => row.label == "Rounding")
    }

    used -= payment[1..4].sum(row => row.total())
    earned += [trade.local, trade.interstate].sum(paise => tax_on(Rupees.units(paise), 18))
    expect sheet.account.set_off.credit_left.total() == earned - used
  }
}

test "turning whole rupees on or off changes no earlier month" (months: Trades, place: u8) {
  var books = trading(months)
  (before, at) = (work_out(books), Int(place) % months.size)
  books.change_rules(at, it => it.order.in_whole_rupees = not it.order.in_whole_rupees)
  expect work_out(books)[..at] == before[..at]
}
