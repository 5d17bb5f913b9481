// Patil Stores, the small shop that several files of page tests start from.
import test_tabs { BrowserTab, open_tab }
import ./steps { add_sale, add_shop, cash_due, clear_box, fill, import_lines }

pub const header = "Name,GSTIN,Number,Date,Taxable value,Rate,IGST,CGST,SGST"
pub const cables = "Pune Cables,27AAAFK0001A1ZH,PC/101,03/12/2026,200000,18,,18000,18000"
pub const motors = "Pune Motors,27AAAFK0002A1ZG,PM/77,10/12/2026,100000,18,,9000,9000"

// The same two invoices, as a statement has them.
pub const row_c =
  "27AAAFK0001A1ZH,PUNE CABLES,pc / 101,03/12/2026,236000,No,200000,0,18000,18000,Yes"

pub const row_m = "27AAAFK0002A1ZG,PUNE MOTORS,PM/77,10/12/2026,118000,No,100000,0,9000,9000,Yes"

pub const cables_invoice = "invoice PC/101 from Pune Cables"
pub const cables_note = "credit note CN/5 from Pune Cables"
pub const now_reported = "It's in GSTR-2B now: {cables_invoice}"

// It's December 2026, with one sale, and both invoices have been imported once.
pub fn open_shop(browser: Str = "tab") -> BrowserTab {
  tab = open_tab("/", browser: browser)
  add_shop(tab, first_month: "December")
  add_sale(tab)
  _ = import_lines(tab, [header, cables, motors])
  expect cash_due(tab) == "₹36,000.00"
  tab
}

// PC/101 isn't in GSTR-2B, and has been brought into January.
pub fn january_with_held_invoice() -> BrowserTab {
  tab = open_shop()
  clear_box(tab, "PC/101 from Pune Cables")
  start_january(tab)
  tab
}

// The same, and CN/5 has waited for it since December.
pub fn january_with_waiting_note() -> BrowserTab {
  tab = open_shop()
  clear_box(tab, "PC/101 from Pune Cables")
  add_supplier_note(tab, cables, "CN/5", "20,000")
  start_january(tab)
  tab
}

pub fn start_january(tab: BrowserTab) { start_month(tab, "January") }

pub fn start_month(tab: BrowserTab, name: Str) {
  tab.click("Start {name} 2027")
  add_sale(tab)
}

pub fn add_joshi_note(
  tab: BrowserTab,
  number: Str,
  value: Str,
  rate: Str = "18",
  date: Str = "2026-12-15",
) {
  tab.click("Credit notes")
  tab.click("Add a customer's note")
  fill(tab, [
    ("Customer", "Joshi"), ("Note number", number), ("Date", date),
    ("Taxable value", value), ("Rate (%)", rate),
  ])
  tab.click("Save")
}

// The note is against the invoice in this row of a list.
pub fn add_supplier_note(
  tab: BrowserTab,
  invoice_row: Str,
  number: Str,
  value: Str,
  date: Str = "2026-12-20",
) {
  cells = invoice_row.split(',').list()
  tab.click("Credit notes")
  tab.click("Add a supplier's note")
  fill(tab, [
    ("Supplier", cells[0]), ("Supplier's GSTIN", cells[1]), ("Against invoice", cells[2]),
    ("Note number", number), ("Date", date), ("Taxable value", value), ("Rate (%)", "18"),
  ])
  tab.click("Save")
}
