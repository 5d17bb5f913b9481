import csv
import test_tabs { css, open_tab }
import ./steps { cash_due, choose, restore, start_invoice }

with test_tabs

test "the download has the worksheet's figures, each entry's outcome and the questions" {
  tab = open_tab("/")
  tab.click("Download CSV")
  expect tab.downloads()[0].name == "29ABCPL1234F1Z0-2026-12.csv"
  lines = csv.rows(tab.downloads()[0].text(), ',').map(cells => cells.join(","))
  for line in [
    "Payment,Taxable value,IGST,CGST,SGST,Total",
    "Held back,-116000.00,-5490.00,-7965.00,-7965.00,-21420.00",
    "Cash to pay,,0.00,0.00,23579.60,23579.60",
    "invoice KC / 2026 / 118 from Kaveri Cables,240000.00,0.00,21600.00,21600.00,43200.00,2026-12-03,duplicate",
    "Invoice NL/455 from Nandi Lighting, 22 Dec 2026,It isn't in your GSTR-2B statement. Can you ask the supplier to report it?",
  ] {
    expect lines.has(line)
  }
}

test "the download says so if its rules aren't the samples" {
  tab = open_tab("/")
  for target in ["Rules", "Central credit pays state tax", "Worksheet", "Download CSV"] {
    tab.click(target)
  }

  expect tab.downloads()[0].text().contains("Worked out by rules that differ from the samples")
}

test "a printout has the questions, and none of the controls" {
  tab = open_tab("/")
  expect not tab.is_visible("Questions for the shopkeeper")
  tab.set_printing(true)
  expect tab.is_visible("Questions for the shopkeeper")
    and tab.count(css(".printed-questions li")) == 6
  expect not tab.is_visible(css("button"))
}

fn backup_of_changed_sample() -> Text {
  tab = open_tab("/")
  start_invoice(tab, "KC/2026/140", "10,000")
  tab.click("Save")
  choose(tab, "Backups…")
  tab.click("Download a backup of all shops")
  tab.downloads()[0].text()
}

test "a backup adds its shops to another browser's, once" {
  set_time_limit(120s)
  backup = backup_of_changed_sample()
  tab = open_tab("/", browser: "office")
  restore(tab, backup)
  expect tab.is_visible("Added 1 shop from the backup.") and cash_due(tab) == "₹22,679.60"
  restore(tab, backup)
  expect tab.is_visible("Everything in that backup is here already.")
  tab.click("Shops")
  expect tab.count(css("[role=menuitemradio]")) == 2
}

test "a damaged backup changes nothing" {
  set_time_limit(120s)
  backup = backup_of_changed_sample()
  tab = open_tab("/", browser: "office")
  for damaged in [
    backup[..200],
    backup.replace(`"id":3,`, `"id":2,`),
    backup.replace("3120.00", "90000000000000000"),
  ] {
    restore(tab, damaged)
    expect tab.is_visible("That isn't a backup from this page.") and tab.is_disabled("Undo")
  }
}

test "two backups that are dropped together are turned away" {
  set_time_limit(120s)
  backup = backup_of_changed_sample()
  tab = open_tab("/", browser: "office")
  choose(tab, "Backups…")
  for name in ["first.json", "second.json"] { tab.add_file(name, "application/json", backup.bytes) }
  tab.drop_files(css(".drop-zone p"), ["first.json", "second.json"])
  expect tab.is_visible("Drop one file at a time.") and cash_due(tab) == "₹23,579.60"
}
