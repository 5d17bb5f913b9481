// What an import only assumes, for want of a column, is no news of an invoice that's on file.
import ./entries { Entry }
import ./fixtures { day, purchase, shop_with }
import ./headings { Amounts }
import ./importing { read_batch }
import ./money { Rupees }
import ./rules { sample_rules }
import ./shop { Month }

type Few = Int where 1 <= it <= 2
type Billed = by_rate | wrong_heading | a_paisa_more

data Typed { number: Few, has_dash: Bool, day: Few, hundreds: Few, billed: Billed, is_ticked: Bool }
data Period { invoices: List<Typed> } where invoices.size <= 3
type Periods = List<Period> where 1 <= it.size <= 3

fn Typed.entry(self) -> Entry {
  half = Rupees(9 * @hundreds)
  Entry {
    ..purchase("K{if @has_dash { "-" } else { "/" }}{@number}"),
    id: 0,
    date: day("2026-12-0{@day}"),
    value: Rupees(100 * @hundreds),
    tax: match @billed {
      :by_rate => Amounts { central: half, state: half }
      :wrong_heading => Amounts { interstate: half * 2 }
      :a_paisa_more => Amounts { central: half, state: half + 0.01 }
    },
    is_in_statement: @is_ticked,
  }
}

fn Typed.repeats(self, other: Typed) -> Bool {
  @number == other.number and @has_dash == other.has_dash
}

// They're all from one supplier, and in one financial year.
fn Typed.looks_like(self, other: Typed) -> Bool {
  @number == other.number or (@day == other.day and @hundreds == other.hundreds)
}

fn list_of(rows: [Typed], has_tax: Bool, has_box: Bool) -> Text {
  var text = "Name,GSTIN,Number,Date,Taxable value,Rate"
  if has_tax { text.add(",IGST,CGST,SGST") }
  if has_box { text.add(",In GSTR-2B") }
  for row in rows.map(it => it.entry()) {
    text.add("\n{row.name},{row.gstin},{row.number},{row.date},{row.value},18")
    if has_tax {
      text.add(",{row.tax.interstate},{row.tax.central},{row.tax.state}")
    }

    if has_box { text.add(",{row.is_in_statement}") }
  }

  text
}

test "a row comes in as its list says, and what's assumed never overrules what's on file" (
  periods: Periods,
  imported: Period,
) {
  (has_tax, has_box) = (each(true, false), each(true, false))
  var books = shop_with([])
  books.months = periods.map(_ => Month { rules: sample_rules })
  for at, period in periods { books.add(at, period.invoices.map(it => it.entry())) }

  for month in 0..periods.size {
    on_file = periods[..=month].flat_map(period => period.invoices)
    unreported = on_file.filter(one => not on_file.any(it => it.repeats(one) and it.is_ticked))
    expected = imported.invoices.filter_map(row => {
      if not has_tax
          and on_file.any(
            it => it.repeats(row) and (it.billed != :by_rate or it.hundreds != row.hundreds)
          ) {
        return none
      }

      billed = if has_tax { row.billed } else { Billed.by_rate }
      is_ticked = if has_box { row.is_ticked } else { not unreported.any(it => it.looks_like(row)) }
      some(Typed { ..row, billed, is_ticked }.entry())
    })

    batch = read_batch(list_of(imported.invoices, has_tax, has_box), :purchase, books, month)
    expect batch.entries == expected
    expect batch.kept_unreported == expected.count(it => not has_box and not it.is_in_statement)
  }
}
