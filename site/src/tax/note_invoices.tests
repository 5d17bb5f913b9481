// Which invoice a supplier's note is against.
import ./entries { Entry }
import ./fixtures { day, purchase, shop_with, supplier_note }
import ./money { Rupees }
import ./worksheet { start_next_month, work_out }

table Day    | text: Str {
  in_march   | "2027-03-20"
  april_1st  | "2027-04-01"
  april_2nd  | "2027-04-02"
  april_25th | "2027-04-25"
}

type Fate = claimed | held | blocked
data Bill { day: Day, fate: Fate }

fn Bill.entry(self) -> Entry {
  Entry {
    ..purchase("7"),
    date: day(@day.text),
    value: 1_000 + Rupees(Int(@day)),  // So that no two look alike.
    is_in_statement: @fate != :held,
    category: if @fate == :blocked { :building } else { :stock },
  }
}

test "a note goes by the latest invoice of its number that isn't dated after it" {
  old_bill = Bill { day: :in_march, fate: each(Fate.all) }
  new_bill = Bill { day: each(Day.all[1..]), fate: each(Fate.all) }
  (bills, noted) = ([old_bill, new_bill][each(0, 1)..], each(Day.all))

  // Months 3 and 4 are March and April.
  var books = shop_with([])
  for month in 1..=4 {
    start_next_month(edit books)
    if month == 3 and bills.has(old_bill) { books.add(3, [old_bill.entry()]) }
  }

  books.add(4, [new_bill.entry(), Entry { ..supplier_note("7"), date: day(noted.text) }])

  // An invoice that's dated after the note will do if it's the only one, and of the note's year.
  against = bills.last_where(it => Int(it.day) <= Int(noted))
    else if noted == :in_march { none } else { new_bill }
  line = work_out(books)[4].notes[0]
  expect line.is_counted() == (against is none or against?.fate == :claimed)
  expect line.doubts == if against is none { [:unknown_invoice] } else { [] }
}
