// Tells from its titles that a sheet lists something other than invoices.
import ./spreadsheet { bare, column_names }

// Says what the sheet seems to be, if it isn't one of invoices. Its titles may take several lines.
pub fn why_not_invoices(lines: [List<Text>]) -> Text? {
  var numbers = 0
  for place in 0..(lines.map(line => line.size).max() else 0) {
    titles = lines
      .filter_map(line => line.get(place).map(it => Text(it.trim())))
      .filter(title => not title.is_empty())
    lowest = titles.last() else continue
    if (titles + [titles.join(" ")]).first_where(title => is_about_a_note(title)) is some(title) {
      return "This seems to be a sheet of credit or debit notes, since it has the title “{title}”."
    }

    if is_a_number(lowest) { numbers += 1 }
  }

  if numbers < 2 { return none }
  "This seems to be a sheet of amendments, since it has {numbers} columns for the invoice's number."
}

// The title names a note's number, date or type, as "Credit note no." and "Type of note" do.
fn is_about_a_note(title: Str) -> Bool {
  [bare(title), bare(title.cut('(').0)].any(whole => {
    var words = whole
    for filler in fillers { words = words.replace(filler, "") }
    not goods_notes.any(it => words.contains(it))
      and details.any(it => words.ends_with("note{it}") or words.ends_with("{it}ofnote"))
  })
}

const details: List<Text> = ["number", "no", "date", "type"]

// The portal has these between "note" and the detail, as in "Note Supply type".
const fillers: List<Text> = ["credit", "debit", "details", "supply", "refundvoucher"]

// These go with the goods, so a list of invoices may well have them.
const goods_notes: List<Text> = ["deliverynote", "receiptnote"]

fn is_a_number(title: Str) -> Bool {
  words = bare(title)
  name = words.trim_prefix("original").trim_prefix("revised")
  column_names(:number, :purchase).any(it => bare(it) == name)
}
