// What the page tests share.
import test_tabs { BrowserTab, css, wait }

// The worksheet shows this in its own box, and the other tabs show it beside their bar.
pub fn cash_due(tab: BrowserTab) -> Text {
  tab.texts(css(".cash-due .amount, .running-total b")).join("")
}

pub fn fill(tab: BrowserTab, fields: [(Str, Str)]) {
  for (label, text) in fields { tab.type(css("dialog [aria-label=\"{label}\"]"), text) }
}

// Fills in the form for an invoice from a local supplier at 18%, without saving it.
pub fn start_invoice(tab: BrowserTab, number: Str, value: Str) {
  tab.click("Purchases")
  tab.click("Add a purchase invoice")
  fill(tab, [
    ("Supplier", "Kaveri Cables"),
    ("Supplier's GSTIN", "29AAAFK0001A1ZD"),
    ("Invoice number", number),
    ("Date", "2026-12-20"),
    ("Taxable value", value),
    ("Rate (%)", "18"),
  ])
}

// Returns the rows of the table that has this label.
pub fn rows(tab: BrowserTab, label: Str) -> List<Text> {
  tab.texts(css("table[aria-label='{label}'] tbody tr"))
}

pub fn choose(tab: BrowserTab, item: Str) {
  tab.click("Shops")
  tab.click(css("[role^=menuitem]", text: item))
}

pub fn add_shop(tab: BrowserTab, first_month: Str = "November") {
  tab.click("Add a shop")
  fill(tab, [
    ("Shop's name", " Patil Stores"),
    ("Shop's GSTIN", "27 aapfu0939f1zv"),
    ("First month to prepare", first_month),
    ("Year", "2026"),
  ])
  tab.click("Save")
}

// Returns what the entry form says of its entry, once the typing has paused.
pub fn verdict(tab: BrowserTab) -> List<Text> {
  wait(1s)
  tab.texts(css(".verdict p"))
}
