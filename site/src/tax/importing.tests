import ./fixtures { day, local_gstin, purchase, shop_with }
import ./headings { Amounts }
import ./money { Rupees }

fn invoices(lines: [Str]) -> Batch { read_batch(lines.join("\n"), :purchase, shop_with([]), 0) }

test "columns are found by the names that the GST portal uses, in any order" {
  batch = invoices([
    "\u{feff}GSTIN of supplier,Trade/Legal name,Invoice number,Invoice Date,Rate(%),Taxable Value (₹),Cess(₹),Integrated Tax(₹),Central Tax(₹),State/UT Tax(₹)",
    `29AAGCB7383J1Z4,Kaveri,K/1,04/12/2026,18,"1,000.00",0,,90,90`,
    ",,,",
  ])

  expect batch.entries == [Entry { ..purchase(), id: 0 }] and batch.problems == []
  expect batch.remarks == [
    "The column “Cess(₹)” is left out.",
    "There's no “Category” column, so each is taken to be stock.",
    "There's no “In GSTR-2B” column, so each is taken to be listed.",
  ]
}

// A cell, and the titles that its column may have. No two cells agree, and none is what a missing
// column would be taken for. The titles are written out again, to catch a slip in the code's.
const titled_cells: List<(Text, List<Text>)> = [
  (
    "Kaveri",
    [
      "Name", "Supplier", "Customer", "Description", "Party", "Supplier name", "Party name",
      "Trade/Legal name",
    ],
  ),
  (local_gstin, ["GSTIN", "Supplier's GSTIN", "Supplier GSTIN", "GSTIN of supplier"]),
  ("Goa", ["Sold to", "Place of supply"]),
  ("N/7", ["Number", "Invoice number", "Invoice no", "Bill no", "Note number", "Note no"]),
  ("9/12/26", ["Date", "Invoice date", "Note date"]),
  ("K/3", ["Against invoice", "Original invoice"]),
  ("Equipment", ["Category"]),
  ("no", ["In GSTR-2B", "GSTR-2B"]),
  ("500", ["Taxable value", "Taxable amount"]),
  ("5", ["Rate", "Tax rate", "GST rate"]),
  ("1", ["IGST", "Interstate tax", "Integrated tax"]),
  ("2", ["CGST", "Central tax"]),
  ("3", ["SGST", "State tax", "State/UT tax", "UTGST"]),
]

fn entry_in_cells(kind: Kind) -> Entry {
  tax = Amounts { interstate: 1, central: 2, state: 3 }
  entry = Entry {
    id: 0,
    kind,
    name: "Kaveri",
    number: "N/7",
    date: day("2026-12-09"),
    value: 500,
    rate: 5,
    tax,
  }

  match kind {
    :sale => Entry { ..entry, number: "", date: day("2026-12-31"), destination: :goa }
    :purchase => Entry { ..entry, gstin: local_gstin, category: :equipment, is_in_statement: false }
    :customer_note => Entry { ..entry, destination: :goa }
    :supplier_note => Entry { ..entry, gstin: local_gstin, against: "K/3" }
  }
}

test "each column goes to its own field, by any of its names" {
  kind = each(Kind.all)
  known = Field.all.flat_map(field => Kind.all.flat_map(it => column_names(field, it)))
  expect Set.of(titled_cells.flat_map(it => it.1)) == Set.of(known)
  for at, (_, names) in titled_cells {
    for name in names {
      var titles = titled_cells.map(it => it.1[0])
      titles[at] = name
      text = "{titles.join(",")}\n{titled_cells.map(it => it.0).join(",")}"
      entries = read_batch(text, kind, shop_with([]), 0).entries

      // A note's own number and date can't come from an invoice's columns, nor the other way round.
      if (kind.is_note() and name.starts_with("Invoice"))
          or (kind == :purchase and name.starts_with("Note")) {
        expect entries == []
      } else {
        expect entries == [entry_in_cells(kind)]
      }
    }
  }
}

test "pasted cells are read, and without tax columns the tax comes from the rate" {
  batch = read_batch(
    "Description\tSold to\tTaxable value\tRate\n12\" fans\t30-Goa\t1,000\t18%",
    :sale,
    shop_with([]),
    0,
  )
  expect batch.entries.map(it => (it.name, it.tax)) == [("12\" fans", Amounts { interstate: 180 })]
}

test "a blank cell claims no tax, and doesn't put an invoice in GSTR-2B" {
  batch = invoices([
    "Name,GSTIN,Number,Date,Taxable value,Rate,CGST,GSTR-2B",
    "Kaveri,29AAGCB7383J1Z4,1,4/12/26,100,18",
  ])
  expect batch.entries.map(it => (it.tax, it.is_in_statement)) == [(Amounts {}, false)]
}

test "the rows that stay out of GSTR-2B are counted, and aren't said to be listed" {
  rows = ["k / 1", "K/1", "K/2", "K/3"].map(it => "Kaveri,29AAGCB7383J1Z4,{it},9/12/26,1000,18")
  batch = read_batch(
    "Name,GSTIN,Number,Date,Taxable value,Rate\n{rows.join("\n")}",
    :purchase,
    shop_with([Entry { ..purchase(), is_in_statement: false }, purchase("K/2")]),
    0,
  )
  expect batch.entries.map(it => it.is_in_statement) == [false, false, true, true]
  expect batch.kept_unreported == 2
  expect batch.remarks[2] == "There's no “In GSTR-2B” column, so any other is taken to be listed."
}

test "a problem names its line and its column" {
  expect invoices([
    "Name,GSTIN,Number,Date,Taxable value,Rate",
    "",
    "Kaveri,29AAGCB7383J1Z4,1,12/31/26,100,18",
    "Kaveri,29AAGCB7383J1Z4,2,1/12/26,1,000,18",
  ]).problems
    == [
      "Line 3, Date: Enter a real date, with the day before the month.",
      "Line 4 has more cells than the first line.",
    ]
}

fn pasted_sales(rows: [Text]) -> Batch {
  read_batch(
    "Description\tTaxable value\tRate\tRemarks\n{rows.join("\n")}",
    :sale,
    shop_with([]),
    0,
  )
}

test "ditto marks in pasted cells don't make two rows into one" {
  expect pasted_sales(["Fans\t500\t18", "\"\t1,000\t5", "\"\t2,000\t40"]).problems
    == ["Line 3 runs on into the next, since a cell begins with a \". Take that mark out."]
}

// A spreadsheet copies a cell as it is, unless it has a line break.
table Pasted | text: Str {
  plain      | "Fans, lamps"
  inches     | "Pipes 12\""
  two_lines  | "\"Shop 4,\nMG Road\""
  ditto      | "\""
  unclosed   | "\"Best fans"
}

// A row's name and its remark. A longer list would nearly always be refused.
type PastedRows = List<(Pasted, Pasted)> where it.size <= 3

test "every pasted row is read with its own amount, unless the list is refused" (
  cells: PastedRows,
) {
  var rows = List<Text>(), values = List<Rupees>()
  for at, (name, remark) in cells {
    rows.push("{name.text}\t{at}\t18\t{remark.text}")
    values.push(Rupees(at))
  }

  batch = pasted_sales(rows)
  if batch.problems.is_empty() {
    expect batch.entries.map(it => Rupees.units(it.value.units)) == values
  } else {
    expect cells.any(((name, remark)) => [name, remark].any(it => it is :ditto | :unclosed))
  }
}

test "a missing or repeated column stops the import" {
  expect invoices(["Supplier,Party,GSTIN,Number,Date,Rate", "a,b,c,d,e,f"]).problems == [
    "The first line has 2 columns for “Name”.",
    "The first line needs a column called “Taxable value”.",
  ]
}

test "a list that can't be split into cells is refused, unless its titles already are" {
  broken = "Kaveri,29AAGCB7383J1Z4,1,4/12/26,100,\"18"
  problems = invoices(["Name,GSTIN,Number,Date,Taxable value,Rate", broken]).problems
  expect problems.size == 1 and problems[0].starts_with("This isn't a table: ")
  expect invoices(["Name,GSTIN,Number,Date,Taxable value", broken]).problems
    == ["The first line needs a column called “Rate”."]
}

test "the suggested columns are all understood" (kind: Kind) {
  expect read_batch(suggested_columns(kind).join(","), kind, shop_with([]), 0)
    == Batch { has_box_column: kind == :purchase, has_tax_column: true }
}

test "no text makes the reader panic" (kind: Kind, text: Text) {
  _ = read_batch(text, kind, shop_with([]), 0)
  _ = read_batch("{suggested_columns(kind).join(",")}\n{text}", kind, shop_with([]), 0)
}
