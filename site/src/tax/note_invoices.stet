// Finds the invoice that a supplier's note is against.
part of register

// What an entry finds when it looks for the invoice that it's against.
type NoteInvoice =
  | not_needed  // The entry isn't a supplier's note.
  | not_on_file
  | claimed
  | unclaimed
  | left_behind  // It's unclaimed too. An earlier month held it, and this one has no copy.

fn Register.look_for_invoice(self, entry: Entry, context: Context) -> NoteInvoice {
  claim (result == :not_needed) == (entry.kind != :supplier_note)

  if entry.kind != :supplier_note { return :not_needed }
  standing = @invoice_of(entry) else return :not_on_file
  if standing.outcome == :counted { return :claimed }
  if standing.outcome == :refused { return :unclaimed }

  // A held invoice may have been claimed as a lookalike, such as one with its number corrected.
  held = standing.decided_by
  if lookalike(likenesses(held.entry, context), @likenesses) is not none { return :claimed }
  if held.month == context.month { :unclaimed } else { :left_behind }
}

pub fn Register.is_invoice_refused(self, note: Entry) -> Bool {
  @invoice_of(note)?.outcome == :refused
}

// Numbers start again each April. If the note's year and the one before both have its invoice's
// number, it's against the later invoice, unless that's dated after it.
fn Register.invoice_of(self, note: Entry) -> Standing? {
  year = financial_year(note.date)
  (later, earlier) = (@standings(note, year), @standings(note, year - 1))
  is_later = earlier.is_empty() or later.any(it => it.decided_by.entry.date <= note.date)

  // Lookalikes such as K/1 and K-1 share a reference, and the note goes by one that's claimed, or
  // else by the latest. If a month refuses one and holds another, it goes by the held one, and so
  // stays in sight.
  (if is_later { later } else { earlier })
    .sorted_by(it => (it.outcome == :counted, it.decided_by.month, it.outcome == :held))
    .last()
}

// Returns the standing of each of a year's invoices that has the number which the note names.
fn Register.standings(self, note: Entry, year: Int) -> List<Standing> {
  keys = @invoices.get(reference(note.gstin, note.against, year)) else return []
  keys.keys().filter_map(key => @standing(key))
}

fn file_invoice(edit invoices: Map<Text, Set<EntryKey>>, invoice: Entry) {
  for number in invoice.numbers() {
    name = reference(invoice.gstin, number, financial_year(invoice.date))
    invoices.get_or_insert(name, Set()).add(invoice.key())
  }
}

fn reference(issuer: Str, number: Str, year: Int) -> Text {
  "{gstin.tidy(issuer)} {outline(number)} {year}"
}
