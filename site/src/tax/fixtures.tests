// What the tests start from: a shop in Karnataka, and sound entries to spoil in one way or another.
import time { Date, YearMonth }
import ./checks { Context }
import ./entries { Entry }
import ./headings { Amounts }
import ./rules { sample_rules }
import ./shop { Profile, Shop }
import ./statement { Record }

pub const shop_gstin = "29ABCPL1234F1Z0"
pub const local_gstin = "29AAGCB7383J1Z4"
pub const distant_gstin = "27AAPFU0939F1ZV"

pub fn day(text: Str) -> Date { Date.parse(text) else panic("that's a date") }

pub fn month(text: Str) -> YearMonth { YearMonth.parse(text) else panic("that's a month") }

pub fn context(of_month: Str = "2026-12") -> Context {
  Context { shop_gstin, home: :karnataka, month: month(of_month), rules: sample_rules }
}

pub fn sale() -> Entry {
  Entry {
    id: 1,
    kind: :sale,
    name: "Counter",
    date: day("2026-12-04"),
    value: 1_000,
    rate: 18,
    tax: Amounts { central: 90, state: 90 },
  }
}

pub fn purchase(number: Str = "K/1") -> Entry {
  Entry { ..sale(), kind: :purchase, name: "Kaveri", gstin: local_gstin, number }
}

// Its GSTR-2B box is cleared.
pub fn unreported(number: Str = "K/1") -> Entry {
  Entry { ..purchase(number), is_in_statement: false }
}

pub fn customer_note() -> Entry {
  Entry { ..sale(), kind: :customer_note, name: "Asha", number: "CN/1" }
}

pub fn supplier_note(against: Str = "K/1") -> Entry {
  Entry {
    ..purchase("KC/1"),
    kind: :supplier_note,
    against,
    value: 100,
    tax: Amounts { central: 9, state: 9 },
  }
}

// The invoice, as a statement that agrees with it would have it.
pub fn reported(invoice: Entry = purchase()) -> Record {
  Record {
    name: invoice.name,
    gstin: invoice.gstin,
    number: invoice.number,
    date: invoice.date,
    value: invoice.value,
    tax: invoice.tax,
    is_available: true,
  }
}

// Its first month is December 2026, and opens with ₹5 of state credit.
pub fn shop_with(entries: [Entry]) -> Shop {
  profile = Profile {
    name: "Shop",
    gstin: shop_gstin,
    home: :karnataka,
    first_month: month("2026-12"),
    opening_credit: Amounts { state: 5 },
  }

  var made = Shop { profile }
  made.add(0, entries)
  made
}

// The same, with a statement in that month.
pub fn shop_reporting(entries: [Entry], records: [Record]) -> Shop {
  var books = shop_with(entries)
  books.set_statement(0, records.map(it => it))
  books
}

// The lines above the rows of a statement, as the GST portal writes them.
pub const portal_titles: List<Text> = [
  "Goods and Services Tax - GSTR-2B,,,,,,,,,,",
  "Taxable inward supplies received from registered persons,,,,,,,,,,",
  "GSTIN of supplier,Trade/Legal name,Invoice Details,,,Supply Attract Reverse Charge,Taxable Value (₹),Tax Amount,,,ITC Availability",
  ",,Invoice number,Invoice Date,Invoice Value(₹),,,Integrated Tax(₹),Central Tax(₹),State/UT Tax(₹),",
]
