import ./fixtures { context, customer_note, day, distant_gstin, purchase, sale, supplier_note }

fn retyped(entry: Entry, changes: [(Field, Str)]) -> EntryReading {
  var draft = draft_of(entry)
  for (field, text) in changes { draft.texts[field] = text }
  draft.read(context())
}

fn faulty_fields(reading: EntryReading) -> List<Field> {
  if reading is :unreadable(problems) { problems.map(it => it.field) } else { [] }
}

test "an entry that's opened and saved is unchanged" {
  for entry in [
    Entry { ..sale(), date: day("2026-12-31"), destination: :goa, rate: 0.25 },
    Entry { ..purchase(), category: :food, is_in_statement: false, rate: none },
    customer_note(),
    supplier_note(),
  ] {
    expect retyped(entry, []) == :readable(Entry { ..entry, id: 0 })
  }
}

test "tax that's left blank comes from the rate, under the right heading" {
  expect retyped(purchase(), [
    (:gstin, distant_gstin),
    (:interstate, ""),
    (:central, " "),
    (:state, ""),
  ])
    == :readable(Entry {
      ..purchase(),
      id: 0,
      gstin: distant_gstin,
      tax: Amounts { interstate: 180 },
    })

  expect faulty_fields(retyped(purchase(), [
    (:gstin, ""), (:interstate, ""), (:central, ""), (:state, ""),
  ])) == [:gstin]
}

test "a blank draft lacks only what its kind needs" {
  expect faulty_fields(EntryDraft { kind: :sale }.read(context())) == [:name, :value, :rate]
  expect faulty_fields(EntryDraft { kind: :purchase }.read(context()))
    == [:name, :number, :date, :value, :rate]
}

test "each field that can't be read is named" {
  changes: List<(Field, Str)> = [
    (:number, "\u{200b}"),
    (:category, "misc"),
    (:in_statement, "maybe"),
    (:state, "-9"),
  ]
  expect faulty_fields(retyped(purchase(), changes)) == [:number, :category, :in_statement, :state]
  expect faulty_fields(retyped(sale(), [(:destination, "Atlantis")])) == [:destination]
}

test "whatever is typed in a field, it's read or blamed" (field: Field, text: Text) {
  for entry in [sale(), purchase(), customer_note(), supplier_note()] {
    expect faulty_fields(retyped(entry, [(field, text)])).all(it => it == field)
  }
}
