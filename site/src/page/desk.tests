import test_tabs { BrowserTab, css, open_tab }
import ./steps { cash_due, choose, fill, rows, start_invoice }

with test_tabs

test "a change can be undone and redone, by button or by key" {
  tab = open_tab("/")
  expect tab.is_disabled("Undo") and tab.is_disabled("Redo")
  start_invoice(tab, "KC/2026/140", "10,000")
  tab.click("Save")
  tab.click("Undo")
  expect cash_due(tab) == "₹23,579.60" and tab.is_disabled("Undo")
  tab.press("ctrl+shift+z")
  expect cash_due(tab) == "₹22,679.60"
  tab.press("ctrl+z")
  tab.reload()
  expect cash_due(tab) == "₹23,579.60"
}

test "undo brings a removed shop back, and opens it" {
  tab = open_tab("/")
  steps.add_shop(tab)
  choose(tab, "Remove this shop…")
  tab.click("Remove")
  tab.click("Undo")
  expect tab.texts(css("h1")) == ["Patil Stores"]
}

test "saving an entry unchanged leaves nothing to undo" {
  tab = open_tab("/")
  tab.click("Sales")
  tab.click("Change sale “Hotel order”")
  tab.click("Save")
  expect tab.is_disabled("Undo")
}

test "two tabs that enter the same invoice claim it once, and neither can undo the other's work" {
  (tab, other) = (open_tab("/"), open_tab("/"))
  start_invoice(tab, "KC/140", "10,000")
  start_invoice(other, "KC / 140", "10,000")
  tab.click("Save")
  other.click("Save")
  expect rows(tab, "Purchase invoices").size == 11
  expect cash_due(tab) == "₹22,679.60" and cash_due(other) == "₹22,679.60"
  expect tab.is_disabled("Undo") and not other.is_disabled("Undo")
}

test "a form that was left open doesn't replace another entry that has taken its id" {
  (tab, other) = (open_tab("/"), open_tab("/"))
  start_invoice(tab, "KC/140", "1,000")
  tab.click("Save")
  other.click("Purchases")
  other.click("Change invoice KC/140 from Kaveri Cables")
  tab.click("Undo")
  start_invoice(tab, "KC/141", "2,000")
  tab.click("Save")
  other.press_in("Taxable value", "enter")
  expect tab.is_visible("Change invoice KC/141 from Kaveri Cables")
}

table Form | field: Str {
  sale     | "Taxable value"
  invoice  | "Interstate tax (IGST)"
  shop     | "Opening state credit"
}

fn open_form(tab: BrowserTab, form: Form) {
  match form {
    :sale => {
      tab.click("Sales")
      tab.click("Change sale “Hotel order”")
    }
    :invoice => {
      tab.click("Purchases")
      tab.click("Change invoice DF-7741 from Deccan Fans")
    }
    :shop => choose(tab, "Details and opening credit…")
  }
}

test "a form is saved just if no other tab has changed what it shows" {
  set_time_limit(120s)
  (form, changed) = (each(Form.all), each(Form.all))
  (tab, other) = (open_tab("/"), open_tab("/"))
  open_form(tab, form)
  fill(tab, [(form.field, "111")])
  open_form(other, changed)
  fill(other, [(changed.field, "222")])
  other.click("Save")

  tab.press_in(form.field, "enter")
  open_form(other, form)
  expect other.value(form.field) == if form == changed { "222.00" } else { "111.00" }
  expect tab.count(css("dialog [role=alert]")) == if form == changed { 1 } else { 0 }
}

test "the page says so if what was saved can't be read" {
  tab = open_tab("/")
  expect tab.count(css(".notice")) == 0
  tab.store(:unsent, "shops", `{"clients":[],"next_id":1}`)
  tab.reload()
  expect tab.has_text(css(".notice"), "can't be read")
}

test "a full browser is reported, and the work can still be backed up" {
  tab = open_tab("/")
  tab.set_storage_full(true)
  start_invoice(tab, "KC/2026/140", "10,000")
  tab.click("Save")
  expect tab.is_visible(
    "The last change isn't saved, since this browser's storage is full or off. Download a backup, and then remove a shop that's no longer needed."
  )
  choose(tab, "Backups…")
  tab.click("Download a backup of all shops")
  expect tab.downloads()[0].text().contains("KC/2026/140")
}
