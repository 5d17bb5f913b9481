// No tab erases what another has saved, even once the browser has been full.
import json
import test_tabs { BrowserTab, css, open_tab }
import ../tax/book { Book, Client }
import ../tax/fixtures { shop_with }
import ./desk { why_no_undo }
import ./patil { header, open_shop }
import ./steps { add_sale, cash_due, choose, import_lines, outcomes, restore }

with test_tabs

const wires = "Nashik Wires,27AAAFK0004A1ZE,N/1,07/12/2026,50000,18,,4500,4500"

const in_the_way = "Another tab has saved since this one last could, so this one can't save or undo without erasing that. To keep your work, download a backup here, reload this tab, and restore the backup. It adds your version of each shop that differs, so make room first if the storage is still full."

fn notices(tab: BrowserTab) -> List<Text> { tab.texts(css(".notice[role=alert]")) }

// The first tab has failed to save an invoice, and the second has then saved a sale.
fn parted_tabs() -> (BrowserTab, BrowserTab) {
  tab = open_shop()
  other = open_tab("/")
  tab.set_storage_full(true)
  _ = import_lines(tab, [header, wires])
  expect notices(tab)[0].contains("storage is full")
  tab.set_storage_full(false)
  add_sale(other, value: "1,00,000")
  expect cash_due(other) == "₹54,000.00"
  (tab, other)
}

test "a tab that has failed to save can't undo another tab's sale, and says so" {
  (tab, other) = parted_tabs()
  tab.press("ctrl+z")
  expect cash_due(other) == "₹54,000.00"
  other.reload()
  expect cash_due(other) == "₹54,000.00"
  expect notices(tab) == [in_the_way] and tab.is_disabled("Undo")
}

test "making room doesn't leave it saying that the storage is full, and its advice keeps both tabs' work" {
  set_time_limit(120s)
  (tab, other) = parted_tabs()
  choose(tab, "Lakshmi Electricals (sample)")
  choose(tab, "Remove this shop…")
  tab.click("Remove")
  expect notices(tab) == [in_the_way]

  choose(tab, "Backups…")
  tab.click("Download a backup of all shops")
  backup = tab.downloads()[0].text()
  tab.reload()
  restore(tab, backup)
  expect cash_due(tab) == "₹27,000.00" and cash_due(other) == "₹54,000.00" and notices(tab) == []
}

test "Undo says that another tab's save has ended it, until this tab makes another change" {
  tab = open_shop()
  add_sale(open_tab("/"), value: "1,00,000")
  tab.press("ctrl+z")
  expect tab.is_visible(why_no_undo) and tab.attribute("Undo", "data-tip") == why_no_undo
  _ = import_lines(tab, [header, wires])
  tab.click("Undo")
  expect cash_due(tab) == "₹54,000.00" and tab.attribute("Undo", "data-tip") == "Undo"
}

test "a tab that's alone saves again once it has undone what didn't fit" {
  tab = open_shop()
  add_sale(tab, value: "1,00,000")
  tab.set_storage_full(true)
  _ = import_lines(tab, [header, wires])
  tab.set_storage_full(false)
  tab.click("Undo")
  expect notices(tab) == [] and cash_due(tab) == "₹54,000.00"
  tab.click("Redo")
  tab.reload()
  expect cash_due(tab) == "₹45,000.00"
}

test "a form doesn't bring back an entry that another tab has deleted" {
  change_motors = "Change invoice PM/77 from Pune Motors"
  tab = open_shop()
  other = open_tab("/")
  tab.click(change_motors)
  for target in ["Purchases", change_motors, "Delete"] { other.click(target) }
  tab.press_in("Taxable value", "enter")
  expect outcomes(other) == ["Claimed"] and tab.is_disabled("Save")
}

// A tab that's frozen in the background doesn't hear of another's save.
type Event = change | undo | redo | change_when_full | undo_when_full | other_saves(is_heard: Bool)
type Events = List<Event> where it.size <= 6

fn saved(tab: BrowserTab) -> Book {
  json.decode<Book>(tab.stored(:unsent, "shops") else "") catch _ { panic("it's a book") }
}

test "whatever a tab does, another's save stays, and the tab says why if its own work isn't saved" (
  events: Events,
) {
  set_time_limit(120s)
  var book = Book { clients: [Client { id: 1, shop: shop_with([]) }], next_id: 2 }
  tab = open_tab("/")
  tab.store(:unsent, "shops", json.encode(book))
  tab.reload()
  tab.click("Rules")
  for count, event in events {
    tab.set_storage_full(event is :change_when_full | :undo_when_full)
    was_checked = tab.is_checked("Equipment")
    match event {
      :change | :change_when_full => tab.click("Equipment")
      :undo | :undo_when_full => tab.press("ctrl+z")
      :redo => tab.press("ctrl+shift+z")
      :other_saves(is_heard) => {
        book = saved(tab)
        book.clients[0].shop.profile.name = "Saved at step {count}"
        tab.store(:unsent, "shops", json.encode(book), is_heard: is_heard)
        if not is_heard { continue }
      }
    }

    shop = saved(tab).clients[0].shop
    expect shop.profile == book.clients[0].shop.profile
    if event is :change | :change_when_full | :other_saves(_) {
      expect (tab.is_checked("Equipment") == was_checked) == (event is :other_saves(_))
    }

    if tab.texts(css("h1")) != [shop.profile.name] {
      expect notices(tab) == [in_the_way]
    } else if shop.months[0].rules.blocked.has(:equipment) != tab.is_checked("Equipment") {
      expect notices(tab).map(it => it.contains("storage is full or off")) == [true]
    } else if event == :change {
      expect notices(tab) == []
    }
  }
}

test "a tab that takes back its unsaved change by hand catches up, and can't undo past that" {
  tab = open_shop()
  other = open_tab("/")
  tab.click("Rules")
  tab.set_storage_full(true)
  tab.click("Equipment")
  tab.set_storage_full(false)
  add_sale(other, value: "1,00,000")
  tab.click("Equipment")
  expect cash_due(tab) == "₹54,000.00" and notices(tab) == []
  tab.press("ctrl+z")
  expect cash_due(other) == "₹54,000.00"
}
