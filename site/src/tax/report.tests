import ./entries { Entry }
import ./fixtures { customer_note, local_gstin, shop_with }
import ./worksheet { start_next_month, work_out }

test "in every table, each column adds up to the last row" (
  first: List<Entry>,
  second: List<Entry>,
) {
  var books =
    shop_with(first.map(entry => Entry { ..entry, gstin: local_gstin }) + [customer_note()])
  books.months[0].rules.order.in_whole_rupees = each(false, true)
  start_next_month(edit books)
  books.add(1, second)
  for table in work_out(books).flat_map(sheet => tables(sheet)) {
    (parts, sum) = (table.rows[..table.rows.size - 1], table.rows[table.rows.size - 1])
    expect parts.sum(row => row.interstate) == sum.interstate
    expect parts.sum(row => row.central) == sum.central
    expect parts.sum(row => row.state) == sum.state
  }
}
