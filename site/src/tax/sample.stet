// A made-up shop for the first visit, whose month has the usual slips in it.
import time { Date, YearMonth }
import ./entries { Entry }
import ./headings { Amounts }
import ./money { Amount, Rate }
import ./shop { Profile, Shop }

const december = YearMonth { year: 2026, month: 12 }

pub fn sample_shop() -> Shop {
  profile = Profile {
    name: "Lakshmi Electricals (sample)",
    gstin: "29ABCPL1234F1Z0",
    home: :karnataka,
    first_month: december,
    opening_credit: Amounts { interstate: 3_120, central: 56_400.4, state: 1_850.4 },
  }

  var made = Shop { profile }
  made.add(0, sales() + purchases() + notes())
  made
}

fn sales() -> List<Entry> {
  [
    sale("Counter sales, fans and fittings", 842_000, 18, each_half(75_780)),
    sale("Counter sales, solar lamps", 126_400, 5, each_half(3_160)),
    Entry { ..sale("Online orders, fans", 118_500, 18, across(21_330)), destination: :tamil_nadu },
    Entry {
      ..sale("Online orders, solar lamps", 38_250, 5, across(1_912.5)),
      destination: :kerala,
    },
    Entry { ..sale("Hotel order", 64_000, 18, each_half(5_760)), destination: :goa },
  ]
}

table Supplier | label: Str          | gstin: Str {
  kaveri       | "Kaveri Cables"     | "29AAAFK0001A1ZD"
  deccan       | "Deccan Fans"       | "27AAACD0002B1ZR"
  chola        | "Chola Switchgear"  | "33AAAFC0003C1ZQ"
  mysuru       | "Mysuru Properties" | "29AAAFM0004D1Z2"
  surya        | "Surya Solar"       | "24AAACS0005E1Z9"
  nandi        | "Nandi Lighting"    | "29AAAFN0006F1ZV"
  udupi        | "Udupi Caterers"    | "29AAAFU0007G1ZL"
  yamuna       | "Yamuna Wires"      | "07AAACY0008H1ZQ"
}

fn purchases() -> List<Entry> {
  [
    Entry { ..bill(:mysuru, "R-12", 1, 45_000, 18, each_half(4_050)), category: :services },
    bill(:kaveri, "KC/2026/118", 3, 240_000, 18, each_half(21_600)),
    bill(:kaveri, "KC / 2026 / 118", 3, 240_000, 18, each_half(21_600)),
    bill(:deccan, "DF-7741", 7, 315_000, 18, across(56_700)),
    bill(:chola, "CS-2210", 10, 52_000, 18, each_half(4_680)),
    bill(:surya, "SS/0932", 14, 88_450, 5, across(4_422.5)),
    bill(:yamuna, "YW-3067", 18, 27_500, 18, across(5_490)),
    Entry { ..bill(:nandi, "NL/455", 22, 36_500, 18, each_half(3_285)), is_in_statement: false },
    Entry { ..bill(:udupi, "88", 26, 9_000, 5, each_half(225)), category: :food },
  ]
}

fn notes() -> List<Entry> {
  returned = sale("Anand Traders", 12_000, 18, each_half(1_080))
  [
    Entry { ..returned, kind: :customer_note, number: "CN/014", date: day(12) },
    note(bill(:deccan, "DF-CN-61", 19, 15_000, 18, across(2_700)), "DF-7741"),
    note(bill(:nandi, "NL/CN/9", 28, 2_500, 18, each_half(225)), "NL/455"),
  ]
}

fn sale(name: Str, value: Amount, rate: Rate, tax: Amounts) -> Entry {
  Entry { id: 0, kind: :sale, name, date: december.last_day(), value, rate, tax }
}

fn bill(
  from: Supplier,
  number: Str,
  on_day: Int,
  value: Amount,
  rate: Rate,
  tax: Amounts,
) -> Entry {
  Entry {
    id: 0,
    kind: :purchase,
    name: from.label,
    gstin: from.gstin,
    number,
    date: day(on_day),
    value,
    rate,
    tax,
  }
}

fn note(billed: Entry, against: Str) -> Entry { Entry { ..billed, kind: :supplier_note, against } }

fn day(of_month: Int) -> Date { december.first_day().with_day(of_month) }

fn each_half(tax: Amount) -> Amounts { Amounts { central: tax, state: tax } }

fn across(tax: Amount) -> Amounts { Amounts { interstate: tax } }
