// Writes a worksheet for a spreadsheet: its tables, what became of each entry and each record in
// GSTR-2B, and the questions.
import csv
import ./calendar { month_title }
import ./headings { Heading }
import ./questions { questions, statement_notice }
import ./register { Line }
import ./report { Row, Table, record_totals, records_row, tables }
import ./shop { Shop }
import ./worksheet { Worksheet }

pub fn worksheet_csv(shop: Shop, sheet: Worksheet) -> Text {
  profile = shop.profile
  var out = csv.Writer.for_people(',')
  out.write_row([profile.name, profile.gstin, "GST return for {month_title(sheet.context.month)}"])
  out.write_row([sheet.context.rules.remark()])
  if statement_notice(sheet) is some(notice) { out.write_row([notice]) }
  for table in tables(sheet) { write_table(edit out, table) }

  begin_part(edit out, ["Entries"] + amount_titles() + ["Date", "Outcome"])
  for line in sheet.lines() {
    var row = entry_cells(line)
    if shop.came_from(line.entry, sheet.context.month) is some(earlier) {
      row.push("From {month_title(earlier)}")
    }

    out.write_row(row)
  }

  if sheet.shows_gstr2b() { write_records(edit out, sheet) }

  begin_part(edit out, ["Questions"])
  for question in questions(sheet) { out.write_row([question.subject, question.asks.join(" ")]) }

  // Excel needs this mark to read the file as UTF-8.
  "\u{feff}{out.take_text()}"
}

fn write_table(edit out: csv.Writer, table: Table) {
  begin_part(edit out, [table.title] + amount_titles())
  for row in table.rows { out.write_row(cells(row)) }
}

fn write_records(edit out: csv.Writer, sheet: Worksheet) {
  begin_part(edit out, ["GSTR-2B records"] + amount_titles() + ["Date", "Outcome"])
  for finding in sheet.findings {
    record = finding.record
    out.write_row(
      cells(records_row(record.title(), [record]))
        + ["{record.date}", finding.label()]
        + finding.remarks(sheet.context.month)
    )
  }

  write_table(edit out, record_totals(sheet))
}

fn amount_titles() -> List<Text> {
  ["Taxable value"] + Heading.all.map(heading => Text(heading.code)) + ["Total"]
}

fn begin_part(edit out: csv.Writer, titles: [Text]) {
  out.write_row(["", ""])
  out.write_row(titles)
}

fn cells(row: Row) -> List<Text> {
  value = row.value.map(it => "{it}") else ""
  [row.label, value, "{row.interstate}", "{row.central}", "{row.state}", "{row.total()}"]
}

fn entry_cells(line: Line) -> List<Text> {
  cells(report.lines_row(line.entry.title(), [line])) + ["{line.entry.date}", line.outcome.name]
}
