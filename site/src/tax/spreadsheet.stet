// What the readers of lists and of statements share: splitting text into cells, the names that a
// column may have, and the wording of a problem.
import csv
import ./drafts { Field }
import ./entries { Kind }

// CSV, or cells that were copied out of a spreadsheet, rewritten as strict CSV.
pub type Spreadsheet { text: Text, separator: csv.Separator }

pub fn Spreadsheet.new(pasted: Str) -> Spreadsheet {
  separator = csv.guess_separator(pasted)
  text = csv.repair(pasted, separator, csv.Leniency { quotes: :allow_bare })
  Spreadsheet { text, separator }
}

pub fn Spreadsheet.reader(self) -> csv.Reader { csv.reader(@text, @separator) }

// The first name is the one that the page suggests, and the rest are those that other software
// uses.
pub fn column_names(field: Field, kind: Kind) -> List<Text> {
  match field {
    :name => [
      "Name", "Supplier", "Customer", "Description", "Party", "Supplier name", "Party name",
      "Trade/Legal name",
    ]
    :gstin => ["GSTIN", "Supplier's GSTIN", "Supplier GSTIN", "GSTIN of supplier"]
    :destination => ["Sold to", "Place of supply"]
    // On a credit note, an invoice's number or date wouldn't be the note's own.
    :number if kind.is_note() => ["Number", "Bill no", "Note number", "Note no"]
    :date if kind.is_note() => ["Date", "Note date"]
    :number => ["Number", "Invoice number", "Invoice no", "Bill no"]
    :date => ["Date", "Invoice date"]
    :against => ["Against invoice", "Original invoice"]
    :category => ["Category"]
    :in_statement => ["In GSTR-2B", "GSTR-2B"]
    :value => ["Taxable value", "Taxable amount"]
    :rate => ["Rate", "Tax rate", "GST rate"]
    :interstate => ["IGST", "Interstate tax", "Integrated tax"]
    :central => ["CGST", "Central tax"]
    :state => ["SGST", "State tax", "State/UT tax", "UTGST"]
  }
}

pub fn usual_name(field: Field, kind: Kind) -> Text { column_names(field, kind)[0] }

// Keeps just the letters and digits, so that "Rate (%)" is "rate".
pub fn bare(title: Str) -> Text {
  var kept = ""
  for c in title.lower_ascii().chars {
    if c is 'a'..='z' | '0'..='9' { kept.push_char(c) }
  }

  kept
}

pub fn table_problem(problem: csv.ParseError) -> Text { "This isn't a table: {problem}" }

// Says why a row's cells may not be under the right titles.
pub fn row_problem(cells: [Text], line: Int, width: Size, titles: Str) -> Text? {
  // A spreadsheet doesn't escape a ditto mark, so two of them quote the rows in between.
  if cells.any(cell => cell.has('\t') and (cell.has('\n') or cell.has('\r'))) {
    return "Line {line} runs on into the next, since a cell begins with a \". Take that mark out."
  }

  if cells.size > width { "Line {line} has more cells than {titles}." } else { none }
}

pub fn cell_problem(line: Int, column: Str, message: Str) -> Text {
  "Line {line}, {column}: {message}"
}
