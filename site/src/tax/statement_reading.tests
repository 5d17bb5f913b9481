import ./fixtures { day, distant_gstin, local_gstin, portal_titles }
import ./money { Rupees }

const row = "29AAGCB7383J1Z4,Kaveri,K/1,04/12/2026,1006,No,1000,1,2,3,Yes"

fn record() -> Record {
  Record {
    name: "Kaveri",
    gstin: local_gstin,
    number: "K/1",
    date: day("2026-12-04"),
    value: 1_000,
    tax: Amounts { interstate: 1, central: 2, state: 3 },
    is_available: true,
  }
}

fn with_rows(rows: [Text]) -> StatementReading { read_statement((portal_titles + rows).join("\n")) }

test "the portal's layout is read, from a file or from pasted cells, and may be empty" {
  separator = each(",", "\t", ";")
  rows = portal_titles + [row, ",,,,,,,,,,", "Total,,,,1006,,1000,1,2,3,", ",Total,,,1006"]
  expect read_statement(rows.join("\r\n").replace(",", separator))
    == StatementReading { records: [record()] }
  expect read_statement(portal_titles.join("\n").replace(",", separator)) == StatementReading {}
}

const plain_titles = "GSTIN,Number,Date,Taxable value,IGST,CGST,SGST"
const plain_row = "29aagcb7383j 1z4,K/1,4/12/26,1000,1,2,3"

test "one line of titles will do, with no name, whatever is above it" {
  above = each("", "\u{feff}", "GSTR-2B\n\n", "GSTIN,{distant_gstin}\nDate,14/01/2027\n")
  expect read_statement("{above}{plain_titles}\n{plain_row}") == StatementReading {
    records: [Record { ..record(), name: "" }],
    remarks: [
      "There's no “ITC Availability” column, so nothing is held back for that.",
      "There's no “Supply Attract Reverse Charge” column, so nothing is held back for that.",
    ],
  }
}

test "a title on either line is found, though the other has all that's needed" {
  flag = ",,,,,,,ITC Availability"
  titles = each("{flag}\n{plain_titles}", "{plain_titles}\n{flag}")
  expect read_statement("{titles}\n{plain_row},No").records.map(it => it.is_available) == [false]
}

test "the lower title wins" {
  reading = read_statement("{plain_titles}\n,,,,,SGST,CGST\n{plain_row}")
  expect reading.records.map(it => it.tax) == [Amounts { interstate: 1, central: 3, state: 2 }]
}

test "a missing or repeated column is named" {
  expect read_statement(
    "{portal_titles.join("\n").replace("State/UT Tax(₹)", "Cess")}\n{row}"
  ).problems
    == ["The titles need a column called “SGST” or “State tax” or “State/UT tax” or “UTGST”."]
  expect read_statement("{plain_titles},Central tax").problems
    == ["The titles have 2 columns for “CGST”."]
  expect read_statement(row).problems.size == 7
  for title in plain_titles.split(',') {
    problems = read_statement(plain_titles.replace(title, "Other")).problems
    expect problems.size == 1 and problems[0].contains("“{title}”")
  }
}

test "an unreadable row is named by its line" {
  for (from, to, problem) in [
    ("1,2,3", "1,2x,3", "Line 6, CGST: Enter an amount such as 1,250.50, with no minus sign."),
    (
      "1000",
      "-1000",
      "Line 6, Taxable value: Enter an amount such as 1,250.50, with no minus sign.",
    ),
    ("04/12", "12/31", "Line 6, Date: Enter a real date, with the day before the month."),
    ("K/1", " ", "Line 6, Number: Enter the number that's printed on it."),
    ("29AAGCB7383J1Z4", "", "Line 6, GSTIN: Enter the supplier's GSTIN."),
    ("Yes", "Maybe", "Line 6, ITC Availability: Write yes or no."),
    ("No", "Maybe", "Line 6, Supply Attract Reverse Charge: Write yes or no."),
    ("1000", "1,000", "Line 6 has more cells than the titles."),
    ("1000", "10000000000", "Line 6 takes invoice K/1 from Kaveri over ₹10,00,00,00,000.00."),
  ] {
    expect with_rows([row, row.replace(from, to)]).problems == [problem]
  }
}

test "ditto marks in pasted cells don't hide a row" {
  ditto = row.replace("Kaveri", "\"")
  text = (portal_titles + [ditto, ditto.replace("K/1", "K/2")]).join("\n").replace(",", "\t")
  expect read_statement(text).problems
    == ["Line 5 runs on into the next, since a cell begins with a \". Take that mark out."]
}

type Few = Int where 1 <= it <= 2

table Said | text: Str {
  blank    | ""
  yes      | "Yes"
  no       | "NO"
}

data Typed {
  is_local: Bool,
  number: Few,
  is_spaced: Bool,
  year: Few,
  tax: Few,
  availability: Said,
  reverse_charge: Said,
}

fn Typed.text(self) -> Text {
  supplier = if @is_local { local_gstin } else { distant_gstin }
  number = if @is_spaced { "k / {@number}" } else { "K/{@number}" }
  "{supplier},,{number},04/12/202{@year},,{@reverse_charge.text},100,,{@tax},,{@availability.text}"
}

fn Typed.invoice(self) -> (Bool, Int, Int) { (@is_local, @number, @year) }

test "an invoice's different rows are added up, and any of them can make it unavailable" (
  typed: List<Typed>,
) {
  rows = typed + typed[..typed.size / 2]
  different = Set.of(typed.map(it => it.text()))
    .keys()
    .map(text => typed.first_where(it => it.text() == text) else panic("it's one of them"))
  expected = Set.of(typed.map(it => it.invoice())).keys().map(invoice => {
    own = different.filter(it => it.invoice() == invoice)
    is_available = own.all(it => it.availability != :no and it.reverse_charge != :yes)
    (Rupees(100 * own.size), Rupees(own.sum(it => it.tax)), is_available)
  })

  reading = with_rows(rows.map(it => it.text()))
  expect reading.problems == []
  expect reading.records.map(it => (Rupees(it.value), Rupees(it.tax.central), it.is_available))
    == expected
}

test "no text makes the reader panic" (text: Text) {
  _ = read_statement(text)
  _ = with_rows([text])
}
