// Every shop that the consultant looks after. This is what the browser saves.
import json { Json }
import ./sample { sample_shop }
import ./shop { Shop }

pub data Client { id: Int, shop: Shop }

pub data Book { clients: List<Client>, next_id: Int } where clients.size >= 1
pub Book is Json

pub fn sample_book() -> Book {
  Book { clients: [Client { id: 1, shop: sample_shop() }], next_id: 2 }
}
