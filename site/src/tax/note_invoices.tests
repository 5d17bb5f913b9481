// Which invoice a supplier's note is against.
import ./bringing_forward { start_next_month }
import ./entries { Entry }
import ./fixtures { day, purchase, reported, shop_with, supplier_note }
import ./headings { Amounts }
import ./money { Rupees }
import ./statement { Record }
import ./worksheet { work_out }

table Day    | text: Str {
  in_march   | "2027-03-20"
  april_1st  | "2027-04-01"
  april_2nd  | "2027-04-02"
  april_25th | "2027-04-25"
}

type Fate = claimed | held | blocked
data Bill { day: Day, fate: Fate }

fn Bill.entry(self) -> Entry {
  Entry {
    ..purchase("7"),
    date: day(@day.text),
    value: 1_000 + Rupees(Int(@day)),  // So that no two look alike.
    is_in_statement: @fate != :held,
    category: if @fate == :blocked { :building } else { :stock },
  }
}

test "a note goes by the latest invoice of its number that isn't dated after it" {
  old_bill = Bill { day: :in_march, fate: each(Fate.all) }
  new_bill = Bill { day: each(Day.all[1..]), fate: each(Fate.all) }
  (bills, noted) = ([old_bill, new_bill][each(0, 1)..], each(Day.all))

  // Months 3 and 4 are March and April.
  var books = shop_with([])
  for month in 1..=4 {
    start_next_month(edit books)
    if month == 3 and bills.has(old_bill) { books.add(3, [old_bill.entry()]) }
  }

  books.add(4, [new_bill.entry(), Entry { ..supplier_note("7"), date: day(noted.text) }])

  // An invoice that's dated after the note will do if it's the only one, and of the note's year.
  against = bills.last_where(it => Int(it.day) <= Int(noted))
    else if noted == :in_march { none } else { new_bill }
  line = work_out(books)[4].notes[0]
  expect line.is_counted() == (against is none or against?.fate == :claimed)
  expect line.doubts == if against is none { [:unknown_invoice] } else { [] }
}

type Way = accepted | corrected | entered_again
type Month = Int where 0 <= it <= 2

// K/1 is held from December on, since its record has another number and less tax. Then it takes
// that number, perhaps after a wrong one, and is put right. Its note may name either number.
test "a note waits for an invoice that takes a record's number, and counts once that's claimed" (
  entered: Month,
  renumbered: Month,
  put_right: Month,
  way: Way,
  is_renumbered_twice: Bool,
  names_new_number: Bool,
) {
  (noted, claimed) =
    (if names_new_number { max(entered, renumbered) } else { entered }, max(renumbered, put_right))
  corrected = Entry { ..purchase("K/26/9"), value: 900, tax: Amounts { central: 81, state: 81 } }
  var books = shop_with([purchase()])
  books.set_statement(0, [Record { ..reported(corrected), value: 1_000 }])
  for _ in 0..3 { start_next_month(edit books) }
  books.add(noted, [supplier_note(if names_new_number { "K/26/9" } else { "K/1" })])

  invoices = books.months.map(month => month.entries[0].id)
  if is_renumbered_twice {
    books.take_number(renumbered, invoices[renumbered], "K/26/8")
  }

  books.take_number(renumbered, invoices[renumbered], "K/26/9")
  match way {
    :accepted => books.set_accepted(claimed, invoices[claimed], [:unlike_record])
    :corrected => books.save(claimed, invoices[claimed], corrected)
    :entered_again => books.save(claimed, none, corrected)
  }

  for month, sheet in work_out(books) {
    expect sheet.account.totals.purchases.total() == if month == claimed { 162 } else { 0 }
    due = max(noted, claimed)
    expect sheet.notes.map(line => (line.is_counted(), line.doubts.size))
      == if noted <= month <= due { [(month == due, 0)] } else { [] }
  }
}
