import ./bringing_forward { start_next_month }
import ./entries { Entry }
import ./fixtures { customer_note, day, purchase, sale, shop_with, supplier_note }
import ./headings { Amounts }
import ./sample { sample_shop }
import ./worksheet { work_out }

fn asked(entries: [Entry]) -> List<Text> {
  questions(work_out(shop_with(entries))[0]).flat_map(question => question.asks)
}

test "the sample's questions begin with the most credit that's held back" {
  expect questions(work_out(sample_shop())[0]).map(it => "{it.subject}: {it.meanwhile}") == [
    "Invoice CS-2210 from Chola Switchgear, 10 Dec 2026: ₹9,360.00 of credit is held back.",
    "Invoice NL/455 from Nandi Lighting, 22 Dec 2026: ₹6,570.00 of credit is held back.",
    "Invoice YW-3067 from Yamuna Wires, 18 Dec 2026: ₹5,490.00 of credit is held back.",
    "Invoice KC / 2026 / 118 from Kaveri Cables, 3 Dec 2026: This copy, with ₹43,200.00 of tax, is left out.",
    "Sale “Hotel order”: ₹11,520.00 is counted, as interstate tax.",
    "Invoice 88 from Udupi Caterers, 26 Dec 2026: ₹450.00 of credit isn't claimed.",
  ]
}

test "sound entries raise no question" {
  expect asked([sale(), purchase(), customer_note(), supplier_note()]) == []
}

test "a question gives the figures and the states that disagree" {
  expect asked([Entry { ..purchase(), tax: Amounts { interstate: 108 } }]) == [
    "The supplier is in Karnataka, so it should have central and state tax, but it has interstate tax. Can they send a corrected one?",
    "18% of ₹1,000.00 is ₹180.00, but the tax billed is ₹108.00. Which is right?",
  ]
}

test "an invoice that can never be claimed is asked about only for that" {
  expect asked([Entry { ..purchase(), date: day("2025-01-01"), gstin: "" }])
    == ["The last return that could include it has passed. Is its date right?"]
}

test "a duplicate names the return that claimed it, and any other amount" {
  var books = shop_with([purchase()])
  start_next_month(edit books)
  books.add(1, [Entry { ..purchase("K / 1"), tax: Amounts { central: 9, state: 9 } }])
  expect message("Shop", work_out(books)[1]) == """
    Questions for Shop, January 2027 GST return

    1. Invoice K / 1 from Kaveri, 4 Dec 2026
    It repeats invoice K/1 from Kaveri in the December 2026 return, whose tax is ₹180.00, and is different from this one's. Which is right?

    """
}

test "a repeat is asked about its headings just if they're all that's different about its tax" {
  taxes = [
    Amounts { central: 90, state: 90 },
    Amounts { central: 90.5, state: 89.5 },
    Amounts { interstate: 180 },
    Amounts { interstate: 18 },
  ]
  one = Entry { ..purchase(), tax: each(taxes) }
  other = Entry { ..purchase(), tax: each(taxes), rate: each(one.rate, none) }
  is_split_otherwise = one.tax != other.tax and one.tax.total() == other.tax.total()
  expect asked([one, other]).any(it => it.contains("the headings differ")) == is_split_otherwise
}

test "a repeat of a blocked copy names both categories if they differ, whatever else does" {
  (car, lunch) =
    (Entry { ..purchase(), category: :vehicles }, Entry { ..purchase(), category: :food })
  expect asked([car, car]).size == 2
  expect asked([car, Entry { ..lunch, tax: Amounts { central: 9, state: 9 } }])[1..] == [
    "It repeats invoice K/1 from Kaveri, whose tax is ₹180.00, and is different from this one's. Which is right?",
    "This copy is entered as “Food and catering”, but the other as “Cars and scooters”, which earns no credit. What was it for?",
  ]
}

test "a repeat of an invoice that was claimed isn't asked about a category that's blocked since" {
  var books = shop_with([Entry { ..purchase(), category: :equipment }])
  start_next_month(edit books)
  books.months[1].rules.block(:equipment, true)
  books.add(1, [purchase()])
  expect questions(work_out(books)[1]).flat_map(it => it.asks) == [
    "It repeats invoice K/1 from Kaveri in the December 2026 return. Is it the same one, handed in twice?",
  ]
}

test "an invoice that's brought forward still names the month that blocked it, and any lookalike" {
  var books = shop_with([Entry { ..purchase(), category: :food }])
  start_next_month(edit books)
  books.add(1, [purchase(), Entry { ..purchase("K/2"), accepted: [:lookalike] }])
  start_next_month(edit books)
  expect questions(work_out(books)[2]).flat_map(it => it.asks) == [
    "The December 2026 return has it as “Food and catering”, which earns no credit. Was it really for “Stock for sale”?",
    "It looks like invoice K/2 from Kaveri in the January 2027 return. Are they really two different ones?",
  ]
}

test "whatever is left out of a return is asked about, or waits for its invoice" (
  entries: List<Entry>,
) {
  sheet = work_out(shop_with(entries))[0]
  asked_ids =
    questions(sheet).filter(it => not it.asks.is_empty()).filter_map(it => it.line?.entry.id)
  expect sheet.lines().size == entries.size
  for line in sheet.lines() {
    expect line.outcome is :counted | :waiting or asked_ids.has(line.entry.id)
  }
}
