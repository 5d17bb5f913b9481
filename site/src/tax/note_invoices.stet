// Finds the invoice that a supplier's note is against.
part of register

// Says whether the invoice that a note is against has been claimed, or none if it isn't on file.
// A held invoice may have been claimed as a lookalike, such as one with its number corrected.
fn Register.is_invoice_claimed(self, note: Entry, context: Context) -> Bool? {
  standing = try @invoice_of(note)
  if standing.outcome != :held { return standing.outcome == :counted }
  lookalike(likenesses(standing.invoice.entry, context), @likenesses) is not none
}

pub fn Register.is_invoice_refused(self, note: Entry) -> Bool {
  @invoice_of(note)?.outcome == :refused
}

// An earlier month held the note's invoice, and this one has no copy of it.
fn Register.is_invoice_missing(self, note: Entry, month: YearMonth) -> Bool {
  @invoice_of(note) is some(it) and it.outcome == :held and it.invoice.month != month
}

// Numbers start again each April. If the note's year and the one before both have its invoice's
// number, it's against the later invoice, unless that's dated after it.
fn Register.invoice_of(self, note: Entry) -> Standing? {
  year = financial_year(note.date)
  (later, earlier) = (@standings(note, year), @standings(note, year - 1))
  is_later = earlier.is_empty() or later.any(it => it.invoice.entry.date <= note.date)

  // Lookalikes such as K/1 and K-1 share a reference, and the note goes by one that's claimed, or
  // else by the latest. If a month refuses one and holds another, it goes by the held one, and so
  // stays in sight.
  (if is_later { later } else { earlier })
    .sorted_by(it => (it.outcome == :counted, it.invoice.month, it.outcome == :held))
    .last()
}

// Returns the standing of each of a year's invoices that has the number which the note names.
fn Register.standings(self, note: Entry, year: Int) -> List<Standing> {
  keys = @invoices.get(reference(note.gstin, note.against, year)) else return []
  keys.keys().filter_map(key => Standing {
    outcome: (try @decision(key)).0,
    invoice: try (@counted.get(key) else @uncounted.get(key)),
  })
}

fn file_invoice(edit invoices: Map<Text, Set<EntryKey>>, invoice: Entry) {
  for number in invoice.numbers() {
    name = reference(invoice.gstin, number, financial_year(invoice.date))
    invoices.get_or_insert(name, Set()).add(invoice.key())
  }
}

fn reference(issuer: Str, number: Str, year: Int) -> Text {
  "{gstin.tidy(issuer)} {outline(number)} {year}"
}
