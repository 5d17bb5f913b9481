// What the lists of entries and of records have in common.
import test_tabs { BrowserTab, css, wait }
import ./patil { header, open_shop, row_c, row_m }
import ./steps { cash_due, portal_sheet, rows }

with test_tabs

// Each is a tab, and the label of its table.
const lists: List<(Text, Text)> = [
  ("Purchases", "Purchase invoices"), ("GSTR-2B", "GSTR-2B records"),
]

// Adds W/1, W/2 and so on until the shop has this many invoices, and a statement that has them all.
fn open_with_invoices(count: Int) -> BrowserTab {
  var invoices = List<Text>(), records = List<Text>()
  for number in 1..=count - 2 {
    (bill, value, half) = ("W/{number},07/12/2026", number * 1_000, number * 90)
    invoices.push("Nashik Wires,27AAAFK0004A1ZE,{bill},{value},18,,{half},{half}")
    records.push("27AAAFK0004A1ZE,NASHIK WIRES,{bill},,No,{value},0,{half},{half},Yes")
  }

  tab = open_shop()

  // The shared steps type a key at a time, which is too slow for lists this long.
  tab.click("Import purchase invoices")
  tab.paste("Rows to import", "{header}\n{invoices.join("\n")}")
  for target in ["Add these", "GSTR-2B", "Import a statement"] { tab.click(target) }
  tab.paste("Rows to import", portal_sheet([row_c, row_m] + records))
  tab.click("Use this statement")
  tab
}

test "a list has a search box from six rows on" {
  set_time_limit(120s)
  (count, cash) = each((5, "₹34,920.00"), (6, "₹34,200.00"))
  tab = open_with_invoices(count)
  for (list, label) in lists {
    tab.click(list)
    expect rows(tab, label).size == count and cash_due(tab) == cash
    expect tab.is_visible("Search") == (count == 6)
  }
}

test "a list has a footer once its rows take more than a page" {
  set_time_limit(120s)
  count = each(25, 26)
  tab = open_with_invoices(count)
  for (list, label) in lists {
    tab.click(list)
    expect rows(tab, label).size == 25
    expect tab.screen().contains("1–25 of") == (count == 26)
    expect tab.screen().contains("1–25 of 26") == (count == 26)
  }
}

fn numbers(tab: BrowserTab, label: Str) -> List<Text> {
  cells = tab.texts(css("table[aria-label='{label}'] td:nth-child(2)"))
  cells.map(cell => Text(cell.replace("pc / ", "PC/").cut(' ').0))
}

test "a list is sorted by a figure or by its dates, and searched by a number or an amount" {
  set_time_limit(120s)
  (list, label) = each(lists)
  tab = open_with_invoices(6)
  tab.click(list)
  for (title, last) in [
    ("Taxable value", "PC/101"), ("Number and date", "PM/77"), ("SGST", "PC/101"),
  ] {
    tab.click(css("table[aria-label='{label}'] th button", text: title))
    expect numbers(tab, label)[5] == last
  }

  for (search, found) in [("w/3", "W/3"), ("360", "W/4")] {
    tab.type("Search", search)
    wait(1s)
    expect numbers(tab, label) == [found]
  }
}
