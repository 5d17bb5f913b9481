// What the tests read off a shop's worksheets.
import ./money { Rupees }
import ./register { Line, Outcome }
import ./shop { Shop }
import ./worksheet { work_out }

// Returns a month's lines, in the order that they were entered.
pub fn lines(books: Shop, month: Size = 0) -> List<Line> {
  work_out(books)[month].lines().sorted_by(line => line.entry.id)
}

pub fn outcomes(books: Shop, month: Size = 0) -> List<Outcome> {
  lines(books, month).map(line => line.outcome)
}

// Returns the credit that suppliers' notes take back in each month.
pub fn notes_counted(books: Shop) -> List<Rupees> {
  work_out(books).map(sheet => sheet.account.totals.supplier_notes.total())
}
