import test_tabs { css, open_tab, wait }
import ./steps { rows }

with test_tabs

test "each entry is listed as it was billed, with what became of it" {
  tab = open_tab("/")
  tab.click("Sales")
  expect rows(tab, "Sales summaries")[3..] == [
    "Online orders, solar lamps Interstate, Kerala 38,250.00 5% 1,912.50 – – Counted",
    "Hotel order Interstate, Goa 64,000.00 18% – 5,760.00 5,760.00 Counted Wrong heading",
  ]

  tab.click("Purchases")
  expect tab.texts(css("td:last-child")) == [
    "Claimed",
    "Claimed",
    "Entered twice",
    "Claimed",
    "Held back Wrong heading",
    "Claimed",
    "Held back Tax doesn't match rate",
    "Held back Not in GSTR-2B",
    "Not claimable Blocked category",
  ]

  tab.click("Credit notes")
  expect rows(tab, "Credit notes to customers")
    == ["Anand Traders Local CN/014 12 Dec 2026 12,000.00 18% – 1,080.00 1,080.00 Counted"]
  expect rows(tab, "Credit notes from suppliers") == [
    "Deccan Fans Interstate, Maharashtra DF-CN-61 19 Dec 2026 15,000.00 18% 2,700.00 – – Counted",
    "Nandi Lighting Local NL/CN/9 28 Dec 2026 2,500.00 18% – 225.00 225.00 Waits for invoice",
  ]
}

test "invoices can be searched by their numbers" {
  tab = open_tab("/")
  tab.click("Purchases")
  tab.type("Search", "118")
  wait(1s)
  expect tab.texts(css("td .badge")) == ["Claimed", "Entered twice"]
}
