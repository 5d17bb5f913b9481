// What goes into files, and comes back from them.
import browser
import json
import widgets/toasts
import ../tax/book { read_backup }
import ../tax/exporting { worksheet_csv }
import ./commands
import ./desk

pub fn download_worksheet() {
  name = "{desk.shop.profile.gstin}-{desk.sheet.context.month}.csv"
  Files.download(File([worksheet_csv(desk.shop, desk.sheet)], name))
}

pub fn download_backup() {
  Files.download(File([json.encode(desk.book)], "shop-returns.json"))
}

// Returns the text of the one file that was chosen or dropped, or else says what's wrong.
pub fn read_one(files: List<File>, if_not_text: Text) -> Text? {
  if files.size > 1 {
    toasts.show("Drop one file at a time.", kind: :error)
    return none
  }

  text = await Files.read_text(try files.first())
  if text is none { toasts.show(if_not_text, kind: :error) }
  text
}

const not_a_backup = "That isn't a backup from this page."

pub action restore_backup(files: List<File>) {
  queue if running

  text = await read_one(files, not_a_backup) else return
  shops = read_backup(text) else return toasts.show(not_a_backup, kind: :error)

  added = commands.add_missing_shops(shops)
  if added == 0 {
    return toasts.show("Everything in that backup is here already.")
  }

  toasts.show("Added {added.with_noun("shop", "shops")} from the backup.", kind: :success)
}
