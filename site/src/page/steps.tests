// What the page tests share.
import test_tabs { BrowserTab, css }

// The worksheet shows this in its own box, and the other tabs show it beside their bar.
pub fn cash_due(tab: BrowserTab) -> Text {
  tab.texts(css(".cash-due .amount, .running-total b")).join("")
}

pub fn fill(tab: BrowserTab, fields: [(Str, Str)]) {
  for (label, text) in fields { tab.type(css("dialog [aria-label=\"{label}\"]"), text) }
}

// Fills in the form for an invoice from a local supplier at 18%, without saving it.
pub fn start_invoice(tab: BrowserTab, number: Str, value: Str) {
  tab.click("Purchases")
  tab.click("Add a purchase invoice")
  fill(tab, [
    ("Supplier", "Kaveri Cables"),
    ("Supplier's GSTIN", "29AAAFK0001A1ZD"),
    ("Invoice number", number),
    ("Date", "2026-12-20"),
    ("Taxable value", value),
    ("Rate (%)", "18"),
  ])
}

// Returns the rows of the table that has this label.
pub fn rows(tab: BrowserTab, label: Str) -> List<Text> {
  tab.texts(css("table[aria-label='{label}'] tbody tr"))
}
