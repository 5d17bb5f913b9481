// Which entries are doubted because they may be another one, entered with a slip.
import ./entries { Entry }
import ./fixtures { day, purchase, sale, shop_with }
import ./register { Line, Outcome }
import ./shop { Shop }
import ./worksheet { work_out }

fn lines(books: Shop, month: Size = 0) -> List<Line> {
  work_out(books)[month].lines().sorted_by(line => line.entry.id)
}

fn outcomes(entries: [Entry]) -> List<Outcome> {
  lines(shop_with(entries)).map(line => line.outcome)
}

// Only its number can make this look like `purchase`.
fn later_purchase(number: Str) -> Entry {
  Entry { ..purchase(number), date: day("2026-12-05"), value: 1_001 }
}

test "an invoice that's entered again with other punctuation is held" {
  for (first, again) in [("26-27/001", "2627001"), ("1001", "1,001"), ("1001", "'1001")] {
    expect outcomes([purchase(first), later_purchase(again)]) == [:counted, :held]
  }
}

test "a local sale that's entered again is doubted, though only one names the shop's state" {
  books = shop_with([sale(), Entry { ..sale(), destination: :karnataka }])
  expect lines(books).map(line => line.doubts) == [[], [:lookalike]]
}
