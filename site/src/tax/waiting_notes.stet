// The way of a supplier's note from month to month, while its invoice is unclaimed.
//
// The note stays among its own month's entries. Each later month takes it over from the worksheet
// before (`waiting_at`), and judges it again beside its own notes (`review_notes`). That ends when
// a month claims the invoice, and so counts the note, or when one withdraws it, as
// later_versions.stet explains. A worksheet hands a note on in one of three ways.
//
// - It's listed in `notes`, as waiting.
// - It's `unlisted` while its invoice is refused, in case a later month claims that after all.
// - It's one of the `spares` if it repeats a note that hasn't been counted. A spare isn't listed
//   again, unless a month withdraws a copy of it. It then waits in that one's place.
part of worksheet

// The notes that a month takes over from the one before.
type Waiting { notes: List<Entry> = [], spares: List<Entry> = [] }
  claim every note in @notes { note.kind == :supplier_note }
  claim every note in @spares { note.kind == :supplier_note }

fn waiting_at(month: Month, sheets: [Worksheet], at: Size) -> Waiting {
  claim identical(result.notes, waiting_for(month, sheets, at))
  claim every note in result.spares { spares_before(sheets, at).has(note) }

  if at == 0 { return Waiting {} }
  last = sheets[at - 1]
  listed = last.notes.filter(it => it.outcome == :waiting).map(it => it.entry)
  prove every note in listed { note.kind == :supplier_note }
  left = last.unlisted + listed
  stand_ins = last.spares.filter(note => month.has_withdrawn_a_copy_of(note))
  prove every note in left + stand_ins { note.kind == :supplier_note }
  notes = (left + stand_ins).filter(note => not month.has_withdrawn(note))
  prove identical(notes, last.passed_to(month))
  Waiting { notes, spares: last.spares.filter(note => not month.has_withdrawn_a_copy_of(note)) }
}

data ReviewedNotes { lines: List<Line>, unlisted: List<Entry>, spares: List<Entry> }

// Reviews the notes that have waited, and then those among the month's entries, of both kinds. The
// register has to have reviewed the month's invoices.
fn review_notes(
  waiting: Waiting,
  entries: [Entry],
  context: Context,
  edit register: Register,
) -> ReviewedNotes {
  claim every line in result.lines { line.entry.kind is :customer_note | :supplier_note }

  listed = waiting.notes.filter(note => not register.is_invoice_refused(note))
  unlisted = waiting.notes.filter(note => register.is_invoice_refused(note))
  lines = register.review(listed + entries.filter(entry => entry.kind.is_note()), context)
  repeats = lines.filter(line => is_a_spare(line, context)).map(line => line.entry)
  spares = (waiting.spares + repeats).filter(note => not register.counted.has(note.key()))
  ReviewedNotes { lines, unlisted, spares }
}

fn is_a_spare(line: Line, context: Context) -> Bool {
  line.entry.kind == :supplier_note
    and line.outcome == :duplicate
    and not context.raises(line.entry, :too_early)
}
