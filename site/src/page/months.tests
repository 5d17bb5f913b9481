import test_tabs { BrowserTab, css, open_tab }
import ./steps { cash_due, fill, rows, start_invoice, verdict }

with test_tabs

test "the next month opens with the credit carried forward and the invoices that were held" {
  tab = open_tab("/")
  tab.click("Start January 2027")
  expect tab.is_visible("Brought forward 3 entries that were held back.")
  expect cash_due(tab) == "₹0.00" and tab.is_visible("Usually due by 20 Feb 2027")
  expect tab.is_visible("No tax is due so far, so all ₹4,190.40 of credit is carried forward.")
  expect rows(tab, "Credit ledger")[0] == "Opening credit – 4,190.40 – 4,190.40"

  tab.click("Answer 3 questions")
  tab.click("It's in GSTR-2B now: invoice NL/455 from Nandi Lighting")
  tab.click("Worksheet")
  expect rows(tab, "Credit ledger")[3] == "Carried forward – 7,250.40 3,060.00 10,310.40"

  tab.type("Month", "December 2026")
  expect cash_due(tab) == "₹23,579.60" and tab.count(css(".notice")) == 1
  tab.reload()
  expect cash_due(tab) == "₹23,579.60"
}

test "an invoice that December claimed is caught in January" {
  tab = open_tab("/")
  tab.click("Start January 2027")
  start_invoice(tab, "KC/ 2026/ 118", "2,40,000")
  expect verdict(tab)[1]
    == "It repeats invoice KC/2026/118 from Kaveri Cables in the December 2026 return. Is it the same one, handed in twice?"
  tab.click("Save")
  tab.click("Worksheet")
  expect rows(tab, "Credit ledger")[1] == "New credit – – – –"
}

test "changing a note in January that had waited since December leaves December's cash alone" {
  tab = open_tab("/")
  tab.click("Start January 2027")
  tab.click("Answer 3 questions")
  tab.click("It's in GSTR-2B now: invoice NL/455 from Nandi Lighting")
  tab.click("Credit notes")
  tab.click("Change credit note NL/CN/9 from Nandi Lighting")
  fill(tab, [("Against invoice", "NL/454")])
  tab.click("Save")
  tab.click("Worksheet")
  expect rows(tab, "Credit ledger")[3] == "Carried forward – 7,250.40 3,060.00 10,310.40"
  tab.type("Month", "December 2026")
  expect cash_due(tab) == "₹23,579.60"
}

test "a note that has waited still counts once its invoice's number has been corrected" {
  tab = open_tab("/")
  tab.click("Start January 2027")
  tab.click("Purchases")
  tab.click("Change invoice NL/455 from Nandi Lighting")
  fill(tab, [("Invoice number", "NL/26-27/455")])
  tab.click("It's listed in GSTR-2B")
  tab.click("Save")
  tab.click("Worksheet")
  expect rows(tab, "Credit ledger")[3] == "Carried forward – 7,250.40 3,060.00 10,310.40"
}

test "a double click starts one month" {
  tab = open_tab("/")
  tab.double_click("Start January 2027")
  expect tab.texts(css(".month-picker option")) == ["December 2026", "January 2027"]
}

test "a form is saved in the month that it was opened in, whatever another tab does meanwhile" {
  (tab, other) = (open_tab("/"), open_tab("/"))
  start_invoice(tab, "KC/2026/140", "10,000")
  other.click("Start January 2027")
  tab.click("Save")
  expect cash_due(tab) == "₹22,679.60"
  expect rows(other, "Credit ledger")[0] == "Opening credit – 5,090.40 – 5,090.40"
}

test "a month's rules pass to the next, and not to the one before" {
  tab = open_tab("/")
  for target in ["Start January 2027", "Rules", "Equipment", "Start February 2027"] {
    tab.click(target)
  }

  expect tab.is_checked("Equipment")
  tab.type("Month", "December 2026")
  expect not tab.is_checked("Equipment")
}

fn add_january_note(tab: BrowserTab) {
  tab.click("Credit notes")
  tab.click("Add a supplier's note")
  fill(tab, [
    ("Supplier", "Kaveri Cables"), ("Supplier's GSTIN", "29AAAFK0001A1ZD"),
    ("Note number", "KC/CN/3"), ("Date", "2027-01-04"), ("Against invoice", "KC/2026/118"),
    ("Taxable value", "1,000"), ("Rate (%)", "18"),
  ])
  tab.click("Save")
}

test "a note that December holds after January was started can still be counted in January" {
  tab = open_tab("/")
  tab.click("Start January 2027")
  tab.type("Month", "December 2026")
  expect not tab.is_visible("Bring forward")
  add_january_note(tab)
  expect tab.is_visible("1 entry that's held back here isn't in January 2027.")
  tab.click("Bring forward")
  expect not tab.is_visible("Bring forward") and cash_due(tab) == "₹23,579.60"
  tab.type("Month", "January 2027")
  tab.click("Worksheet")
  expect rows(tab, "Credit from purchases")[4]
    == "Credit notes from suppliers −1,000.00 – −90.00 −90.00 −180.00"
}

type Cause = new_invoice | cleared_box | changed_rule

// Returns the invoice that the open month now holds.
fn hold_an_invoice(tab: BrowserTab, cause: Cause) -> Text {
  match cause {
    :new_invoice => {
      start_invoice(tab, "KC/2026/140", "10,000")
      tab.click("It's listed in GSTR-2B")
      tab.click("Save")
      "KC/2026/140 from Kaveri Cables"
    }
    :cleared_box => {
      tab.click("Purchases")
      tab.click("Change invoice DF-7741 from Deccan Fans")
      tab.click("It's listed in GSTR-2B")
      tab.click("Save")
      "DF-7741 from Deccan Fans"
    }
    :changed_rule => {
      // Once it isn't blocked, the caterer's bill is held for its GSTR-2B box.
      tab.click("Purchases")
      tab.click("Change invoice 88 from Udupi Caterers")
      tab.click("It's listed in GSTR-2B")
      tab.click("Save")
      tab.click("Rules")
      tab.click("Food and catering")
      "88 from Udupi Caterers"
    }
  }
}

test "whatever makes an earlier month hold an invoice, it can be brought to the months after" {
  (cause, later) = (each(Cause.all), ["January 2027", "February 2027"][..each(1, 2)])
  tab = open_tab("/")
  for month in later { tab.click("Start {month}") }
  tab.type("Month", "December 2026")
  invoice = hold_an_invoice(tab, cause)
  tab.click("Bring forward")

  // January's rules still block the caterer's bill, so it goes no further.
  for at, month in later {
    tab.type("Month", month)
    tab.click("Purchases")
    has_it = at == 0 or cause != :changed_rule
    expect tab.is_visible("Change invoice {invoice}") == has_it
    expect rows(tab, "Purchase invoices").size == if has_it { 4 } else { 3 }
    expect not tab.is_visible("Bring forward")
  }
}
