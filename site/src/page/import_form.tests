import test_tabs { BrowserTab, css, open_tab }
import ./steps { cash_due, paste_rows, rows }

with test_tabs

const invoices = """
  Name,GSTIN,Number,Date,Taxable value,Rate,IGST,CGST,SGST,Category,In GSTR-2B
  Deccan Fans,27AAACD0002B1ZR,DF-7790,21/12/2026,"10,000",18,"1,800",,,Stock,Y
  Deccan Fans,27AAACD0002B1ZR,DF - 7741,07/12/2026,"3,15,000",18,"56,700",,,Stock,Y
  """

fn open_import() -> BrowserTab {
  tab = open_tab("/")
  tab.click("Purchases")
  tab.click("Import purchase invoices")
  tab
}

test "pasted invoices are previewed, added, and undone in one step" {
  tab = open_import()
  expect tab.is_disabled("Add these")
  expect paste_rows(tab, invoices) == [
    "2 entries, with ₹58,500.00 of tax. Cash to pay would be ₹21,779.60",
    "1 would raise a question.",
    "1 may have been entered already.",
  ]
  tab.click("Add these")
  expect cash_due(tab) == "₹21,779.60"
    and tab.texts(css("td .badge"))[9..] == ["Claimed", "Entered twice"]
  tab.click("Undo")
  expect rows(tab, "Purchase invoices").size == 9
}

test "a file that's imported twice is claimed once" {
  tab = open_import()
  tab.add_file("december.csv", "text/csv", invoices.bytes)
  for again in [true, false] {
    tab.drop_files(css(".drop-zone"), ["december.csv"])
    tab.click("Add these")
    expect cash_due(tab) == "₹21,779.60"
    if again { tab.click("Import purchase invoices") }
  }
}

test "one bad row stops the import, and is named" {
  tab = open_import()
  expect paste_rows(tab, invoices.replace("07/12", "12/17"))
    == ["Line 3, Date: Enter a real date, with the day before the month."]
  expect tab.is_disabled("Add these")
}

test "a file that isn't text is turned away" {
  tab = open_import()
  tab.add_file("december.xlsx", "application/zip", [0x50, 0x4b, 0xff, 0xfe])
  tab.drop_files(css(".drop-zone"), ["december.xlsx"])
  expect tab.is_visible("That isn't a text file. Save the sheet as CSV UTF-8, or paste its cells.")
}

test "two files that are dropped together are turned away, and neither is half imported" {
  tab = open_import()
  for name in ["first.csv", "second.csv"] { tab.add_file(name, "text/csv", invoices.bytes) }
  tab.drop_files(css(".drop-zone"), ["first.csv", "second.csv"])
  expect tab.is_visible("Drop one file at a time.") and tab.is_disabled("Add these")
}
