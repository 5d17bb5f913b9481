import test_tabs { BrowserTab, css, open_tab, wait }
import ./steps { cash_due, fill }

with test_tabs

fn sample_at_questions() -> BrowserTab {
  tab = open_tab("/")
  tab.click("Answer 6 questions")
  tab
}

test "the worksheet says what's held back, and leads to the questions" {
  tab = open_tab("/")
  expect tab.is_visible("₹21,420.00 of credit is held back on 3 invoices.")
  tab.click("Answer 6 questions")
  expect tab.texts(css(".ask")) == [
    "The supplier is in Tamil Nadu, so it should have interstate tax, but it has central or state tax. Can they send a corrected one?",
    "It isn't in your GSTR-2B statement. Can you ask the supplier to report it?",
    "18% of ₹27,500.00 is ₹4,950.00, but the tax billed is ₹5,490.00. Which is right?",
    "It repeats invoice KC/2026/118 from Kaveri Cables. Is it the same one, handed in twice?",
    "The goods went to Goa, so it should have interstate tax, but it has central or state tax. Is the state right, and if so can you correct the bill?",
    "It's entered as “Food and catering”, which earns no credit. Is that what it was for?",
  ]
}

test "an invoice that reaches GSTR-2B is claimed, less its credit note" {
  tab = sample_at_questions()
  tab.click("It's in GSTR-2B now: invoice NL/455 from Nandi Lighting")
  expect cash_due(tab) == "₹20,519.60" and tab.is_visible("Questions 5")
}

test "only a matter of judgment can be accepted, and that can be taken back" {
  tab = sample_at_questions()
  expect tab.count(css("button", text: "Accept as it is")) == 1
  tab.click("Accept as it is: invoice YW-3067 from Yamuna Wires")
  expect cash_due(tab) == "₹18,089.60"
  expect tab.texts(css(".accepted div"))
    == ["Invoice YW-3067 from Yamuna Wires, 18 Dec 2026 Tax doesn't match rate"]
  wait(1s)
  tab.click("Ask again: invoice YW-3067 from Yamuna Wires")
  expect cash_due(tab) == "₹23,579.60"
}

test "an acceptance lasts until the entry is changed" {
  tab = sample_at_questions()
  tab.click("Accept as it is: invoice YW-3067 from Yamuna Wires")
  tab.click("Purchases")
  tab.click("Change invoice YW-3067 from Yamuna Wires")
  tab.click("Save")
  expect cash_due(tab) == "₹18,089.60"
  tab.click("Change invoice YW-3067 from Yamuna Wires")
  fill(tab, [("Interstate tax (IGST)", "54,900")])
  tab.click("Save")
  expect cash_due(tab) == "₹23,579.60"
}

test "deleting a second copy leaves the first one claimed" {
  tab = sample_at_questions()
  tab.click("Delete this copy: invoice KC / 2026 / 118 from Kaveri Cables")
  expect cash_due(tab) == "₹23,579.60" and tab.count(css(".question")) == 5
}

test "the questions are copied as a numbered message" {
  tab = sample_at_questions()
  tab.click("Copy as a message")
  lines = (tab.copied() else "").lines().map(line => Text(line))
  expect lines[0] == "Questions for Lakshmi Electricals (sample), December 2026 GST return"
  expect lines[17] == "6. Invoice 88 from Udupi Caterers, 26 Dec 2026" and lines.size == 19
}

test "a double click answers one question, and not the one that moves up in its place" {
  tab = sample_at_questions()
  tab.resize(1280, 900)
  tab.point_at("It's in GSTR-2B now: invoice NL/455 from Nandi Lighting", 100.0, 10.0)
  for _ in 0..2 {
    tab.pointer_down()
    tab.pointer_up()
    wait(100ms)
  }

  expect cash_due(tab) == "₹20,519.60" and tab.count(css(".question")) == 5
}
