import ./fixtures { local_gstin, purchase, shop_with }
import ./importing { Batch, read_batch }
import ./money { Rupees }

// The tax under each of two headings, on ₹1,000.
table Billed  | rate: Str | half: Int | is_sound: Bool {
  at_5        | "5"       | 25        | true
  at_18       | "18"      | 90        | true
  at_40       | "40"      | 200       | true
  unlisted    | "12"      | 60        | false
  ill_fitting | "3"       | 16        | false
  mixed       | "mixed"   | 50        | false
}

type Oddity = usual | respaced | other_day | other_category | unticked
type Few = Int where 1 <= it <= 2
data Typed { bill: Few, billed: Billed, oddity: Oddity }
type Rows = List<Typed> where it.size <= 5

fn Typed.text(self) -> Text {
  number = if @oddity == :respaced { "k / {@bill}" } else { "K/{@bill}" }
  day = if @oddity == :other_day { 5 } else { 4 }
  category = if @oddity == :other_category { "food" } else { "stock" }
  tax = "{@billed.rate},{@billed.half},{@billed.half}"
  "Kaveri,{local_gstin},{number},{day}/12/26,1000,{tax},{category},{@oddity != :unticked}"
}

fn batch_of(rows: [Typed], joins_rates: Bool) -> Batch {
  titles = "Name,GSTIN,Number,Date,Taxable value,Rate,CGST,SGST,Category,In GSTR-2B"
  text = "{titles}\n{rows.map(it => it.text()).join("\n")}"
  read_batch(text, :purchase, shop_with([]), 0, joins_rates: joins_rates)
}

fn can_join(rows: [Typed]) -> Bool {
  oddities = Set.of(rows.map(it => if it.oddity == :respaced { Oddity.usual } else { it.oddity }))
  rows.size > 1
    and oddities.size == 1
    and rows.all(row => row.billed.is_sound and rows.count(it => it.billed == row.billed) == 1)
}

fn expect_joined_as_the_rule_says(rows: [Typed]) {
  (apart, joined) = (batch_of(rows, false), batch_of(rows, true))
  expect apart.entries.size == rows.size and apart.mixed_bills == joined.mixed_bills
  var offered = 0
  for bill in 1..=2 {
    own = rows.filter(it => it.bill == bill)
    before = apart.entries.filter(it => it.number.ends_with("{bill}"))
    after = joined.entries.filter(it => it.number.ends_with("{bill}"))
    if can_join(own) {
      half = Rupees(own.sum(it => it.billed.half))
      tax = Amounts { central: half, state: half }
      expect after == [Entry { ..before[0], value: Rupees(1_000 * own.size), rate: none, tax }]
      expect apart.mixed_bills.has(after[0])
      offered += 1
    } else {
      expect after == before
    }
  }

  expect apart.mixed_bills.size == offered
}

test "a bill's rows are added up just if they agree, and have different rates that fit" (
  rows: Rows,
) {
  expect_joined_as_the_rule_says(rows)
}

test "so is every pair of rows, with another bill's between them" {
  (billed, oddity) = (each(Billed.all), each(Oddity.all))
  expect_joined_as_the_rule_says([
    Typed { bill: 1, billed: :at_18, oddity: each(Oddity.all) },
    Typed { bill: 2, billed: :at_40, oddity: :usual },
    Typed { bill: 1, billed, oddity },
  ])
}

// The list has neither tax nor boxes, and comes to ₹230 of tax on ₹2,000.
fn joined_beside(on_file: [Entry], value: Str = "1000") -> Batch {
  rows = ["18", "5"].map(rate => "Kaveri,{local_gstin},K/1,4/12/26,{value},{rate}")
  text = "Name,GSTIN,Number,Date,Taxable value,Rate\n{rows.join("\n")}"
  read_batch(text, :purchase, shop_with(on_file), 0, joins_rates: true)
}

fn whole(number: Str) -> Entry {
  Entry {
    ..purchase(number),
    id: 0,
    value: 2_000,
    rate: none,
    tax: Amounts { central: 115, state: 115 },
  }
}

test "a bill whose tax is taken from its rates is compared whole with the copies on file" {
  expect joined_beside([whole("K/1")]).entries == [whole("K/1")]
  disputed = joined_beside([purchase()])
  expect disputed.entries == [] and disputed.left_out == [whole("K/1")]
}

test "adding a bill up doesn't tick the box of one that it, or a row of it, is like" {
  batch = joined_beside([Entry { ..whole(each("K/1", "K-1", "K/9")), is_in_statement: false }])
  expect batch.entries.map(it => it.is_in_statement) == [false] and batch.kept_unreported == 1
  expect joined_beside([Entry { ..purchase("K/9"), is_in_statement: false }]).mixed_bills == []
}

test "a bill isn't offered if it's too large to enter, and nor is a credit note" {
  expect joined_beside([], value: "6000000000").mixed_bills == []
  notes = "Name,Number,Date,Taxable value,Rate\nAsha,1,4/12/26,100,18\nAsha,1,4/12/26,100,5"
  batch = read_batch(notes, :customer_note, shop_with([]), 0, joins_rates: true)
  expect batch.entries.size == 2 and batch.mixed_bills == []
}
