// Patil Stores pays in whole rupees.
import test_tabs { BrowserTab, css, open_tab }
import ./patil { add_joshi_note, header, open_shop, start_january }
import ./steps {
  add_sale, cash_by_month, cash_due, choose, fill, import_lines, paste_purchases, restore, rows,
  verdict,
}

with test_tabs

const box = "Pay in whole rupees"
const wires_with_paise = "Nashik Wires,27AAAFK0004A1ZE,N/1,07/12/2026,1012,5,,25.30,25.30"

fn click_box(tab: BrowserTab) {
  tab.click("Rules")
  tab.click(box)
}

fn open_rounding_shop() -> BrowserTab {
  tab = open_shop()
  click_box(tab)
  tab
}

fn figures(tab: BrowserTab, title: Str) -> List<Text> {
  tab.click("Worksheet")
  rows(tab, title)
}

// These are the rows after the sales and the month's notes to customers.
fn end_of_tax(tab: BrowserTab) -> List<Text> { figures(tab, "Tax on sales")[3..] }

fn carried(tab: BrowserTab) -> Text { figures(tab, "Credit ledger")[3] }

test "the box rounds the tax due, and is undone, saved and backed up like any rule" {
  set_time_limit(120s)
  tab = open_shop()
  add_sale(tab, value: "1,012", rate: "5")
  tab.click("Worksheet")
  expect cash_due(tab) == "₹36,050.60"
  expect tab.has_text(css(".footnote"), "Worked out by the sample rules, to the paisa.")

  click_box(tab)
  expect cash_due(tab) == "₹36,050.00"
  expect end_of_tax(tab)
    == ["Rounding – −0.30 −0.30 −0.60", "Tax due – 45,025.00 45,025.00 90,050.00"]
  expect tab.has_text(css(".footnote"), "Worked out by the sample rules, in whole rupees.")

  tab.click("Undo")
  expect cash_due(tab) == "₹36,050.60"
  tab.click("Redo")
  expect cash_due(tab) == "₹36,050.00"
  tab.reload()
  expect cash_due(tab) == "₹36,050.00"

  choose(tab, "Backups…")
  tab.click("Download a backup of all shops")
  other = open_tab("/", browser: "office")
  restore(other, tab.downloads()[0].text())
  expect cash_due(other) == "₹36,050.00"
}

test "whole tax has no row for rounding, and 50 paise go up but 49 don't" {
  set_time_limit(120s)
  tab = open_rounding_shop()
  expect cash_due(tab) == "₹36,000.00"
  expect end_of_tax(tab) == ["Tax due – 45,000.00 45,000.00 90,000.00"]
  (value, cash) = each(("1,020", "₹36,052.00"), ("1,019.60", "₹36,050.00"))
  add_sale(tab, value: value, rate: "5")
  expect cash_due(tab) == cash
}

test "credit keeps its paise into the next month, whose box is its own" {
  set_time_limit(120s)
  tab = open_rounding_shop()
  paste_purchases(tab, [header, wires_with_paise])
  expect verdict(tab)[0] == "1 entry, with ₹50.60 of tax. Cash to pay would be ₹35,950.00"
  tab.click("Add these")
  expect figures(tab, "Credit ledger")[1..] == [
    "New credit – 27,025.30 27,025.30 54,050.60",
    "Credit used – −27,025.00 −27,025.00 −54,050.00",
    "Carried forward – 0.30 0.30 0.60",
  ]
  expect cash_due(tab) == "₹35,950.00"

  start_january(tab)
  _ = import_lines(tab, [header, "Nashik Wires,27AAAFK0004A1ZE,N/2,07/01/2027,2004,5,,50.10,50.10"])
  expect cash_due(tab) == "₹89,900.00" and carried(tab) == "Carried forward – 0.40 0.40 0.80"
  tab.click("Rules")
  expect tab.is_checked(box)
  tab.click(box)
  expect cash_by_month(tab) == ["₹35,950.00", "₹89,899.20"]
}

test "credit pays tax that has been rounded up" {
  tab = open_shop()
  add_sale(tab, value: "1,020", rate: "5")
  large = "Nashik Wires,27AAAFK0004A1ZE,N/3,07/12/2026,300010,18,,27000.90,27000.90"
  _ = import_lines(tab, [header, large])
  expect cash_due(tab) == "₹0.00"
  expect carried(tab) == "Carried forward – 8,975.40 8,975.40 17,950.80"
  click_box(tab)
  expect cash_due(tab) == "₹0.00"
  expect figures(tab, "Credit ledger")[2..] == [
    "Credit used – −45,026.00 −45,026.00 −90,052.00",
    "Carried forward – 8,974.90 8,974.90 17,949.80",
  ]
}

test "interstate credit is shared in whole rupees, and the picture says why paise are left" {
  tab = open_shop()
  metals = "Mysore Metals,29AAAFK0003A1ZB,M/5,05/12/2026,150001,18,27000.18,,"
  _ = import_lines(tab, [header, wires_with_paise, metals])
  expect cash_due(tab) == "₹8,949.22"
  click_box(tab)
  expect figures(tab, "Payment") == [
    "Tax due – 45,000.00 45,000.00 90,000.00",
    "Paid by interstate credit – −17,975.00 −9,025.00 −27,000.00",
    "Paid by central credit – −27,025.00 – −27,025.00",
    "Paid by state credit – – −27,025.00 −27,025.00",
    "Cash to pay – – 8,950.00 8,950.00",
  ]
  expect cash_due(tab) == "₹8,950.00" and carried(tab) == "Carried forward 0.18 0.30 0.30 0.78"
  expect tab.texts(css(".sources li")) == [
    "Interstate credit ₹27,000.18",
    "Central credit ₹27,025.30",
    "State credit ₹27,025.30",
    "Cash ₹8,950.00",
  ]
  expect tab.texts(css(".reason")) == [
    "₹0.18 of interstate credit is carried forward, since tax is paid in whole rupees.",
    "₹0.30 of central credit is carried forward, since tax is paid in whole rupees.",
    "₹0.30 of state credit is carried forward, since tax is paid in whole rupees.",
  ]
}

test "the tax is rounded after a note to a customer" {
  tab = open_rounding_shop()
  add_joshi_note(tab, "CN/1", "1,012", rate: "5")
  expect cash_due(tab) == "₹35,950.00" and end_of_tax(tab)[0] == "Rounding – 0.30 0.30 0.60"
}

test "an unused note keeps its paise" {
  tab = open_rounding_shop()
  add_joshi_note(tab, "CN/1", "5,00,010")
  expect cash_due(tab) == "₹0.00"
  expect end_of_tax(tab) == ["Credit notes carried forward – 0.90 0.90 1.80", "Tax due – – – –"]
  start_january(tab)
  expect cash_due(tab) == "₹35,998.00"
}

test "the download has a sale's paise, the rounding and the whole rupees to pay" {
  tab = open_rounding_shop()
  tab.click("Sales")
  tab.click("Add a sales summary")
  fill(tab, [
    ("Description", "Panaji"), ("Sold to", "Goa"),
    ("Taxable value", "10,003"), ("Rate (%)", "18"),
  ])
  expect verdict(tab) == ["Counted Cash to pay would be ₹37,801.00"]
  tab.click("Save")
  tab.click("Worksheet")
  expect cash_due(tab) == "₹37,801.00"

  tab.click("Download CSV")
  lines = tab.downloads()[0].text().lines()
  for line in [
    `"Worked out by the sample rules, in whole rupees."`,
    "sale “Panaji”,10003.00,1800.54,0.00,0.00,1800.54,2026-12-31,counted",
    "Rounding,,0.46,0.00,0.00,0.46",
    "Tax due,,1801.00,45000.00,45000.00,91801.00",
    "Cash to pay,,1801.00,18000.00,18000.00,37801.00",
  ] {
    expect lines.has(line)
  }
}

test "90 paise of credit don't pay a rupee of tax" {
  tab = open_rounding_shop()
  _ = import_lines(tab, [header, "Nashik Wires,27AAAFK0004A1ZE,N/4,07/12/2026,10,18,,0.90,0.90"])
  expect cash_due(tab) == "₹36,000.00" and carried(tab) == "Carried forward – 0.90 0.90 1.80"
}

test "the sample shop pays in whole rupees until it goes back to the sample rules" {
  tab = open_tab("/")
  click_box(tab)
  tab.click("Worksheet")

  // Of ₹77,860 of state tax, ₹26,779.50 of interstate credit and ₹27,500.40 of state pay ₹54,279.
  expect cash_due(tab) == "₹23,581.00"
  expect tab.texts(css(".reason")) == [
    "₹0.50 of interstate credit is carried forward, since tax is paid in whole rupees.",
    "₹4,190.40 of central credit is carried forward, since the rules don't let it pay state tax.",
    "₹0.40 of state credit is carried forward, since tax is paid in whole rupees.",
  ]
  tab.click("Rules")
  tab.click("Go back to the sample rules")
  expect cash_due(tab) == "₹23,579.60" and not tab.is_checked(box)
}

test "paise that can't be used don't leave a rupee to pay" {
  tab = open_rounding_shop()
  _ = import_lines(tab, [
    header,
    "Nashik Wires,27AAAFK0004A1ZE,N/1,07/12/2026,1024,5,,25.60,25.60",
    "Mysore Metals,29AAAFK0003A1ZB,M/5,05/12/2026,250000,18,45000,,",
  ])
  expect cash_due(tab) == "₹0.00"
  expect figures(tab, "Payment")[1]
    == "Paid by interstate credit – −27,025.00 −17,975.00 −45,000.00"
  expect carried(tab) == "Carried forward – 9,050.60 0.60 9,051.20"
}

test "nor do the paise of opening credit" {
  tab = open_rounding_shop()
  choose(tab, "Details and opening credit…")
  fill(tab, [
    ("Opening interstate credit", "2.51"),
    ("Opening central credit", "18,000"),
    ("Opening state credit", "17,998.99"),
  ])
  tab.click("Save")
  expect cash_due(tab) == "₹0.00" and carried(tab) == "Carried forward 0.51 – 0.99 1.50"
}
