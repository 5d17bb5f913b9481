// Starting a month, and bringing what one month holds back into the next.
import ./entries { Entry }
import ./shop { Month, Shop, accepts_no_more }
import ./worksheet { Worksheet, work_out }

// Starts the next month with the last one's rules, and a follower of each entry that it held back.
// If that entry is counted after all, its follower becomes a duplicate.
pub fn start_next_month(edit shop: Shop) {
  claim shop.profile == old shop.profile and shop.months.size == old shop.months.size + 1
  claim every at, before in old shop.months { shop.months[at] == before }
  claim accepts_no_more(shop, old shop)

  last = work_out(shop).pop() else panic("a shop has a month")
  held = held_in(last)
  prove every entry in held { shop.has(entry) }
  shop.months.push(Month { rules: last.context.rules })
  shop.add(shop.months.size - 1, held.map(entry => entry.brought_forward()))
}

// Returns the entries that a month holds back and the next has no copy of, as happens if they came
// to be held after it was started.
pub fn left_behind(sheet: Worksheet, next: Month) -> List<Entry> {
  claim every entry in result {
    any line in sheet.sales + sheet.purchases + sheet.notes { line.entry == entry }
  }

  copies = Set.of(next.entries.map(entry => entry.key()))
  held_in(sheet).filter(entry => not copies.has(entry.key()))
}

// Brings what a month has left behind into the next, and on for as long as it's held.
pub fn bring_forward(edit shop: Shop, month: Size) {
  claim accepts_no_more(shop, old shop)

  var first_id = 0
  for at in month..shop.months.size - 1 {
    invariant accepts_no_more(shop, old shop)

    held = left_behind_by(shop, at).filter(entry => entry.id >= first_id)
    if held.is_empty() { return }
    first_id = shop.next_id
    shop.add(at + 1, held.map(entry => entry.brought_forward()))
  }
}

fn left_behind_by(shop: Shop, month: Size) -> List<Entry> {
  claim every entry in result { shop.has(entry) }

  sheet = work_out(shop)[month]
  left_behind(sheet, shop.months[month + 1])
}

fn held_in(sheet: Worksheet) -> List<Entry> {
  sheet.lines().filter(line => line.outcome == :held).map(line => line.entry)
}
