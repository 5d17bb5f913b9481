// Sheets of notes or of amendments, offered where invoices are asked for.
import test_tabs
import ./patil { header, open_shop, row_c, row_m, start_january }
import ./steps {
  cash_due, import_lines, import_statement, paste_purchases, paste_rows, paste_statement,
  record_outcomes,
}

with test_tabs

test "a sheet of credit notes isn't a statement, and releases no invoice" {
  tab = open_shop()
  _ = import_lines(tab, [header, "Nashik Wires,27AAAFK0004A1ZE,9,07/12/2026,50000,18,,4500,4500"])
  import_statement(tab, [row_c, row_m])
  start_january(tab)
  notes = """
    GSTIN of supplier,Trade/Legal name,Note number,Note type,Note date,Taxable Value (₹),Integrated Tax(₹),Central Tax(₹),State/UT Tax(₹)
    27AAAFK0004A1ZE,NASHIK WIRES,9,Credit Note,07/01/2027,50000,0,4500,4500
    """
  expect paste_statement(tab, notes) == [
    "This seems to be a sheet of credit or debit notes, since it has the title “Note number”.",
    "Import GSTR-2B's sheet of invoices (B2B) instead.",
  ]
  expect tab.is_disabled("Use this statement")
  tab.click("Cancel")
  expect cash_due(tab) == "₹90,000.00"
}

test "a sheet of amendments doesn't replace the month's statement" {
  tab = open_shop()
  import_statement(tab, [row_c, row_m])
  amendments = """
    Invoice number,Invoice Date,GSTIN of supplier,Invoice Details,,Taxable Value (₹),Tax Amount,,
    ,,,Invoice number,Invoice Date,,Integrated Tax(₹),Central Tax(₹),State/UT Tax(₹)
    PC/101,03/12/2026,27AAAFK0001A1ZH,PC/101A,03/12/2026,200000,0,18000,18000
    """
  expect paste_statement(tab, amendments) == [
    "This seems to be a sheet of amendments, since it has 2 columns for the invoice's number.",
    "Import GSTR-2B's sheet of invoices (B2B) instead.",
  ]
  expect tab.is_disabled("Use this statement")
  tab.click("Cancel")
  expect cash_due(tab) == "₹36,000.00" and record_outcomes(tab) == ["Claimed", "Claimed"]
}

test "a list of notes is refused under Purchases, and taken under Credit notes" {
  tab = open_shop()
  notes = """
    Name,GSTIN,Note number,Note date,Taxable value,Rate,IGST,CGST,SGST,Against invoice
    Pune Cables,27AAAFK0001A1ZH,CN/5,20/12/2026,20000,18,,1800,1800,PC/101
    """
  expect paste_purchases(tab, [notes]) == [
    "This seems to be a sheet of credit or debit notes, since it has the title “Note number”.",
    "Import a list of invoices here instead. Suppliers' credit notes are imported under “Credit notes”.",
  ]
  expect tab.is_disabled("Add these")
  for target in ["Cancel", "Credit notes", "Import credit notes from suppliers"] {
    tab.click(target)
  }

  paste_rows(tab, notes)
  tab.click("Add these")
  expect cash_due(tab) == "₹39,600.00"
}

test "a purchase list may have a column of remarks called Notes" {
  tab = open_shop()
  _ = import_lines(tab, [
    "{header},Notes",
    "Nashik Wires,27AAAFK0004A1ZE,9,07/12/2026,50000,18,,4500,4500,Note date",
  ])
  expect cash_due(tab) == "₹27,000.00"
}

test "a purchase list may have a column for a delivery note, which is left out" {
  tab = open_shop()
  said = paste_purchases(tab, [
    "Name;GSTIN;Bill no;Date;Taxable value;Rate;Delivery note no",
    "Nashik Wires;27AAAFK0004A1ZE;N/4;7-Dec-26;50,000;18;D/9",
  ])
  expect said.has("The column “Delivery note no” is left out.")
  tab.click("Add these")
  expect cash_due(tab) == "₹27,000.00"
}

test "a sheet with no column for the number is told only the titles that an invoice's may have" {
  tab = open_shop()
  expect paste_purchases(tab, ["Name,GSTIN,Date,Taxable value,Rate"])
    == ["The first line needs a column called “Number”."]
  tab.click("Cancel")
  expect paste_statement(tab, "GSTIN,Date,Taxable value,IGST,CGST,SGST") == [
    "The titles need a column called “Number” or “Invoice number” or “Invoice no” or “Bill no”.",
  ]
}
