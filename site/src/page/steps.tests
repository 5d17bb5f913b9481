// The steps that the page tests share, in whichever shop: first what they do, and then what they
// read back.
import test_tabs { BrowserTab, css, wait }
import ../tax/fixtures { portal_titles }

pub fn fill(tab: BrowserTab, fields: [(Str, Str)]) {
  for (label, text) in fields { tab.type(css("dialog [aria-label=\"{label}\"]"), text) }
}

pub fn choose(tab: BrowserTab, item: Str) {
  tab.click("Shops")
  tab.click(css("[role^=menuitem]", text: item))
}

pub fn add_shop(tab: BrowserTab, first_month: Str = "November") {
  tab.click("Add a shop")
  fill(tab, [
    ("Shop's name", " Patil Stores"),
    ("Shop's GSTIN", "27 aapfu0939f1zv"),
    ("First month to prepare", first_month),
    ("Year", "2026"),
  ])
  tab.click("Save")
}

pub fn remove_month(tab: BrowserTab) {
  choose(tab, "Remove this month…")
  tab.click("Remove")
}

pub fn restore(tab: BrowserTab, text: Str) {
  choose(tab, "Backups…")
  tab.add_file("backup.json", "application/json", text.bytes)
  tab.drop_files(css(".drop-zone p"), ["backup.json"])
  tab.click("Close")
}

pub fn open_list(tab: BrowserTab, month: Str, list: Str = "Purchases") {
  tab.type("Month", month)
  tab.click(list)
}

pub fn add_sale(tab: BrowserTab, value: Str = "5,00,000", rate: Str = "18") {
  tab.click("Sales")
  tab.click("Add a sales summary")
  fill(tab, [("Description", "Counter"), ("Taxable value", value), ("Rate (%)", rate)])
  tab.click("Save")
}

// Fills in the form for an invoice from a local supplier at 18%, without saving it.
pub fn start_invoice(tab: BrowserTab, number: Str, value: Str) {
  tab.click("Purchases")
  tab.click("Add a purchase invoice")
  fill(tab, [
    ("Supplier", "Kaveri Cables"),
    ("Supplier's GSTIN", "29AAAFK0001A1ZD"),
    ("Invoice number", number),
    ("Date", "2026-12-20"),
    ("Taxable value", value),
    ("Rate (%)", "18"),
  ])
}

// The entry has to be in the list that's showing.
pub fn change(tab: BrowserTab, title: Str, fields: [(Str, Str)]) {
  tab.click("Change {title}")
  fill(tab, fields)
  tab.click("Save")
}

// Gives a local entry another value, with this much each of central and state tax.
pub fn correct(tab: BrowserTab, title: Str, value: Str, half: Str) {
  change(tab, title, [
    ("Taxable value", value),
    ("Central tax (CGST)", half),
    ("State tax (SGST)", half),
  ])
}

pub fn delete(tab: BrowserTab, title: Str) {
  tab.click("Change {title}")
  tab.click("Delete")
}

pub fn clear_box(tab: BrowserTab, invoice: Str) {
  tab.click("Change invoice {invoice}")
  tab.click("It's listed in GSTR-2B")
  tab.click("Save")
}

pub fn answer(tab: BrowserTab, label: Str) {
  _ = asked(tab)
  tab.click(label)
  wait(1s)
}

// Returns what the dialog says of the list, and leaves it open.
pub fn paste_purchases(tab: BrowserTab, lines: [Str]) -> ignorable List<Text> {
  tab.click("Purchases")
  tab.click("Import purchase invoices")
  paste_rows(tab, lines.join("\n"))
}

// The same for a statement.
pub fn paste_statement(tab: BrowserTab, text: Str) -> ignorable List<Text> {
  tab.click("GSTR-2B")
  tab.click("Import a statement")
  paste_rows(tab, text)
}

// The same for whichever dialog is open.
pub fn paste_rows(tab: BrowserTab, text: Str) -> ignorable List<Text> {
  tab.type("Rows to import", text)
  tab.texts(css(".verdict p"))
}

// Adds a list of purchases, and returns the warnings that the preview gave.
pub fn import_lines(tab: BrowserTab, lines: [Str]) -> List<Text> {
  paste_purchases(tab, lines)
  warnings = tab.texts(css(".verdict .warning"))
  tab.click("Add these")
  warnings
}

pub fn portal_sheet(lines: [Text]) -> Text { (portal_titles + lines).join("\n") }

// Gives the month a statement with these rows, and returns what the preview said.
pub fn import_statement(tab: BrowserTab, lines: [Text]) -> ignorable List<Text> {
  preview = paste_statement(tab, portal_sheet(lines))
  tab.click("Use this statement")
  preview
}

// The worksheet shows this in its own box, and the other tabs show it beside their bar.
pub fn cash_due(tab: BrowserTab) -> Text {
  tab.texts(css(".cash-due .amount, .running-total b")).join("")
}

// Returns each month's cash to pay, and leaves the last one open. The month that was open has to
// have shown its figure already, without being opened again.
pub fn cash_by_month(tab: BrowserTab) -> List<Text> {
  (open, shown) = (tab.value("Month").to_int() else panic("it's a month's index"), cash_due(tab))
  figures = tab.texts(css(".month-picker option")).map(month => {
    tab.type("Month", month)
    cash_due(tab)
  })

  expect figures[open] == shown
  figures
}

// Returns the rows of the table that has this label.
pub fn rows(tab: BrowserTab, label: Str) -> List<Text> {
  tab.texts(css("table[aria-label='{label}'] tbody tr"))
}

// Returns what the entry form says of its entry, once the typing has paused.
pub fn verdict(tab: BrowserTab) -> List<Text> {
  wait(1s)
  tab.texts(css(".verdict p"))
}

pub fn outcomes(tab: BrowserTab) -> List<Text> {
  tab.click("Purchases")
  tab.texts(css("td .badge"))
}

pub fn note_outcomes(tab: BrowserTab) -> List<Text> {
  tab.click("Credit notes")
  tab.texts(css("td:last-child"))
}

pub fn record_outcomes(tab: BrowserTab) -> List<Text> {
  tab.click("GSTR-2B")
  tab.texts(css(".records td:last-child"))
}

// Opens the questions, and returns what they ask.
pub fn asked(tab: BrowserTab) -> List<Text> {
  tab.click(css("[role=tab]:nth-of-type(5)"))
  tab.texts(css(".ask"))
}
