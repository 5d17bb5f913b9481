// Patil Stores, the small shop that several files of page tests start from.
import test_tabs { BrowserTab, css, open_tab, wait }
import ./steps { add_shop, cash_due, choose, fill }

pub const header = "Name,GSTIN,Number,Date,Taxable value,Rate,IGST,CGST,SGST"
pub const cables = "Pune Cables,27AAAFK0001A1ZH,PC/101,03/12/2026,200000,18,,18000,18000"
pub const motors = "Pune Motors,27AAAFK0002A1ZG,PM/77,10/12/2026,100000,18,,9000,9000"

// It's December 2026, with one sale, and both invoices have been imported once.
pub fn open_shop(browser: Str = "tab") -> BrowserTab {
  tab = open_tab("/", browser: browser)
  add_shop(tab, first_month: "December")
  add_sale(tab)
  _ = import_lines(tab, [header, cables, motors])
  expect cash_due(tab) == "₹36,000.00"
  tab
}

pub fn add_sale(tab: BrowserTab, value: Str = "5,00,000", rate: Str = "18") {
  tab.click("Sales")
  tab.click("Add a sales summary")
  fill(tab, [("Description", "Counter"), ("Taxable value", value), ("Rate (%)", rate)])
  tab.click("Save")
}

pub fn start_january(tab: BrowserTab) { start_month(tab, "January") }

pub fn start_month(tab: BrowserTab, name: Str) {
  tab.click("Start {name} 2027")
  add_sale(tab)
}

pub fn remove_month(tab: BrowserTab) {
  choose(tab, "Remove this month…")
  tab.click("Remove")
}

// Returns the warnings that the preview gave.
pub fn import_lines(tab: BrowserTab, lines: [Str]) -> List<Text> {
  tab.click("Purchases")
  tab.click("Import purchase invoices")
  tab.type("Rows to import", lines.join("\n"))
  warnings = tab.texts(css(".verdict .warning"))
  tab.click("Add these")
  warnings
}

pub fn clear_box(tab: BrowserTab, invoice: Str) {
  tab.click("Change invoice {invoice}")
  tab.click("It's listed in GSTR-2B")
  tab.click("Save")
}

pub fn outcomes(tab: BrowserTab) -> List<Text> {
  tab.click("Purchases")
  tab.texts(css("td .badge"))
}

pub fn open_questions(tab: BrowserTab) -> List<Text> {
  tab.click(css("[role=tab]:nth-of-type(5)"))
  tab.texts(css(".ask"))
}

pub fn answer(tab: BrowserTab, label: Str) {
  _ = open_questions(tab)
  tab.click(label)
  wait(1s)
}

pub fn december_cash(tab: BrowserTab) -> Text {
  tab.type("Month", "December 2026")
  cash = cash_due(tab)
  tab.type("Month", "January 2027")
  cash
}

// The entry has to be in the list that's showing.
pub fn change(tab: BrowserTab, title: Str, fields: [(Str, Str)]) {
  tab.click("Change {title}")
  fill(tab, fields)
  tab.click("Save")
}

pub fn add_joshi_note(
  tab: BrowserTab,
  number: Str,
  value: Str,
  rate: Str = "18",
  date: Str = "2026-12-15",
) {
  tab.click("Credit notes")
  tab.click("Add a customer's note")
  fill(tab, [
    ("Customer", "Joshi"), ("Note number", number), ("Date", date),
    ("Taxable value", value), ("Rate (%)", rate),
  ])
  tab.click("Save")
}

// The note is against the invoice in this row of a list.
pub fn add_supplier_note(
  tab: BrowserTab,
  invoice_row: Str,
  number: Str,
  value: Str,
  date: Str = "2026-12-20",
) {
  cells = invoice_row.split(',').list()
  tab.click("Credit notes")
  tab.click("Add a supplier's note")
  fill(tab, [
    ("Supplier", cells[0]), ("Supplier's GSTIN", cells[1]), ("Against invoice", cells[2]),
    ("Note number", number), ("Date", date), ("Taxable value", value), ("Rate (%)", "18"),
  ])
  tab.click("Save")
}

pub fn note_outcomes(tab: BrowserTab) -> List<Text> {
  tab.click("Credit notes")
  tab.texts(css("td:last-child"))
}
