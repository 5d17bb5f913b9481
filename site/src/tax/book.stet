// Every shop that the consultant looks after. This is what the browser saves.
import json { Json }
import ./sample { sample_shop }
import ./shop { Shop }

pub data Client { id: Int, shop: Shop }

pub data Book { clients: List<Client>, next_id: Int } where clients.size >= 1
pub Book is Json

pub fn sample_book() -> Book {
  Book { clients: [Client { id: 1, shop: sample_shop() }], next_id: 2 }
}

pub fn Book.shop(self, id: Int) -> Shop? { @clients.first_where(client => client.id == id)?.shop }

// This does nothing if the shop has gone.
pub fn Book.change(edit self, id: Int, make_change: fn(edit Shop)) {
  if edit @clients.first_where(client => client.id == id) is some(client) {
    make_change(edit client.shop)
  }
}

// Returns the new shop's id.
pub fn Book.add(edit self, take added: Shop) -> Int {
  @clients.push(Client { id: @next_id, shop: added })
  @next_id += 1
  @next_id - 1
}

// The page always has a shop to show, so the sample takes the place of the last one.
pub fn Book.remove(edit self, id: Int) {
  if @clients.all(client => client.id == id) { _ = @add(sample_shop()) }
  @clients.retain(client => client.id != id)
}

// Returns the shops in a backup, or none if it's damaged or isn't one.
pub fn read_backup(text: Str) -> List<Shop>? {
  shops = (try json.try_decode<Book>(text)).clients.map(client => client.shop)
  if shops.all(it => has_no_repeats(it)) { shops } else { none }
}

// The page never repeats an id, a rate, a step or a record, but a file that's been edited by hand
// may.
pub fn has_no_repeats(shop: Shop) -> Bool {
  ids = shop.months.flat_map(month => month.entries.map(entry => entry.id))
  are_distinct(ids)
    and ids.all(id => id < shop.next_id)
    and shop.months.all(
      month => are_distinct(month.rules.rates)
        and are_distinct(month.rules.order.steps)
        and are_distinct(month.records().map(record => record.key()))
    )
}

fn are_distinct<T: Key + Copy + Owned>(items: [T]) -> Bool { Set.of(items).size == items.size }

// Adds each shop that isn't here already just as it is, and returns their ids.
pub fn Book.add_missing(edit self, shops: [Shop]) -> List<Int> {
  var ids = List<Int>()
  for other in shops {
    if not @clients.any(client => client.shop == other) { ids.push(@add(other)) }
  }

  ids
}
