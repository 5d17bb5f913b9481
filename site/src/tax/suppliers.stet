// Finds the suppliers that a shop has bought from before, to save typing their GSTINs again.
import text_search
import ./entries { Category }
import ./gstin
import ./shop { Shop }

pub data Supplier { name: Text, gstin: Text, category: Category }

// Returns one for each valid GSTIN, as it was on its latest invoice.
pub fn known_suppliers(shop: Shop) -> List<Supplier> {
  var latest = Map<Text, Supplier>()
  for month in shop.months {
    for entry in month.entries {
      if entry.kind != :purchase { continue }
      number = gstin.tidy(entry.gstin)
      latest[number] = Supplier { name: entry.name, gstin: number, category: entry.category }
    }
  }

  latest.values().filter(supplier => gstin.home_state(supplier.gstin) is not none)
}

const most_offered = 8

pub fn matching(suppliers: [Supplier], typed: Str) -> List<Supplier> {
  if typed.is_blank() { return [] }
  var found = suppliers.filter(supplier => text_search.contains(supplier.name, typed))
  found.truncate(most_offered)
  found
}
