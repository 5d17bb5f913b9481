// No tab erases what another has saved, even once the browser has been full.
import test_tabs { BrowserTab, css, open_tab }
import ./files { restore }
import ./patil { add_sale, header, import_lines, open_shop, outcomes }
import ./steps { cash_due, choose }

with test_tabs

const wires = "Nashik Wires,27AAAFK0004A1ZE,N/1,07/12/2026,50000,18,,4500,4500"

const in_the_way = "Another tab has saved since this one last could, so this one can't save or undo without erasing that. To keep your work, download a backup here, reload this tab, and restore the backup. It adds your version of each shop that differs, so make room first if the storage is still full."

fn notices(tab: BrowserTab) -> List<Text> { tab.texts(css(".notice[role=alert]")) }

// The first tab has failed to save an invoice, and the second has then saved a sale.
fn parted_tabs() -> (BrowserTab, BrowserTab) {
  tab = open_shop()
  other = open_tab("/")
  tab.set_storage_full(true)
  _ = import_lines(tab, [header, wires])
  expect notices(tab)[0].contains("storage is full")
  tab.set_storage_full(false)
  add_sale(other, value: "1,00,000")
  expect cash_due(other) == "₹54,000.00"
  (tab, other)
}

test "a tab that has failed to save can't undo another tab's sale, and says so" {
  (tab, other) = parted_tabs()
  tab.press("ctrl+z")
  expect cash_due(other) == "₹54,000.00"
  other.reload()
  expect cash_due(other) == "₹54,000.00"
  expect notices(tab) == [in_the_way] and tab.is_disabled("Undo")
}

test "making room doesn't leave it saying that the storage is full, and its advice keeps both tabs' work" {
  (tab, other) = parted_tabs()
  choose(tab, "Lakshmi Electricals (sample)")
  choose(tab, "Remove this shop…")
  tab.click("Remove")
  expect notices(tab) == [in_the_way]

  choose(tab, "Backups…")
  tab.click("Download a backup of all shops")
  backup = tab.downloads()[0].text()
  tab.reload()
  restore(tab, backup)
  expect cash_due(tab) == "₹27,000.00" and cash_due(other) == "₹54,000.00" and notices(tab) == []
}

test "a form doesn't bring back an entry that another tab has deleted" {
  motors = "Change invoice PM/77 from Pune Motors"
  tab = open_shop()
  other = open_tab("/")
  tab.click(motors)
  for target in ["Purchases", motors, "Delete"] { other.click(target) }
  tab.press_in("Taxable value", "enter")
  expect outcomes(other) == ["Claimed"] and tab.is_disabled("Save")
}
