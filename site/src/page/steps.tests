// What the page tests share.
import test_tabs { BrowserTab, css }

pub fn cash_due(tab: BrowserTab) -> Text { tab.texts(css(".cash-due .amount")).join("") }

// Returns the rows of the table that has this label.
pub fn rows(tab: BrowserTab, label: Str) -> List<Text> {
  tab.texts(css("table[aria-label='{label}'] tbody tr"))
}
