// What a change would do to a month's return, which the forms show before it's saved.
import ./entries { Entry }
import ./register { Line }
import ./shop { Shop }
import ./statement { Record }
import ./worksheet { Worksheet, work_out }

// Returns the month's worksheet as it would be after a change. Later months can't affect it, so
// they aren't worked out.
fn try_change(take shop: Shop, month: Size, make_change: fn(edit Shop)) -> Worksheet {
  shop.months.truncate(month + 1)
  make_change(edit shop)
  work_out(shop).pop() else panic("a shop has a month")
}

// Returns the entry's line too.
pub fn try_saving(shop: Shop, month: Size, id: Int?, entry: Entry) -> (Worksheet, Line?) {
  var saved_id: Int? = none
  sheet = try_change(shop, month, it => saved_id = it.save(month, id, entry))
  (sheet, sheet.lines().first_where(line => line.entry.id == saved_id))
}

// Returns the new entries' lines too.
pub fn try_adding(shop: Shop, month: Size, entries: [Entry]) -> (Worksheet, List<Line>) {
  sheet = try_change(shop, month, it => it.add(month, entries))
  (sheet, sheet.lines().filter(line => line.entry.id >= shop.next_id))
}

pub fn try_statement(shop: Shop, month: Size, records: List<Record>) -> Worksheet {
  try_change(shop, month, it => it.set_statement(month, records))
}

// Returns the line in a trial for a copy of the entry that's counted now, and no longer would be.
pub fn displaced_by(entry: Entry, now: Worksheet, trial: Worksheet) -> Line? {
  counted = Set.of(now.lines().filter(line => line.is_counted()).map(line => line.entry.id))
  trial.lines().first_where(
    line => line.outcome == :duplicate and line.twin?.entry == entry and counted.has(line.entry.id)
  )
}
