// A month's entries of one kind, as they were billed, with what became of each.
import fields
import icons { Icon }
import time { Date }
import extra/data_table
import ../tax/calendar { month_title, short_date }
import ../tax/checks { Context }
import ../tax/entries { Entry, Kind }
import ../tax/headings { Heading }
import ../tax/money { Percent, Rupees, percent }
import ../tax/register { Line, Outcome }
import ./desk
import ./entry_form
import ./figures { Figure }
import ./import_form { ImportForm }
import ./wording { outcome_label, words_for }

data Listed {
  id: Int,
  title: Text,
  name: Text,
  place: Text,
  number: Text,
  date: Date,
  value: Rupees,
  rate: Percent?,
  interstate: Rupees,
  central: Rupees,
  state: Rupees,
  outcome: Text,
  result: Outcome,
  doubts: Text,
  other_months: Text,
}

Listed is fields.Fields

fn listed(line: Line, context: Context) -> Listed {
  entry = line.entry
  Listed {
    id: entry.id,
    title: entry.title(),
    name: entry.name,
    place: place(line, context),
    number: entry.number,
    date: entry.date,
    value: entry.value,
    rate: entry.rate,
    interstate: entry.tax.interstate,
    central: entry.tax.central,
    state: entry.tax.state,
    outcome: outcome_label(line),
    result: line.outcome,
    doubts: line.doubts.filter(it => it != :duplicate).map(it => Text(it.label)).join(", "),
    other_months: other_months(entry),
  }
}

fn other_months(entry: Entry) -> Text {
  var parts = List<Text>()
  if desk.shop.came_from(entry, desk.sheet.context.month) is some(earlier) {
    parts.push("From {month_title(earlier)}")
  }

  if desk.shop.withdrawn_in(desk.month, entry) is some(later) {
    parts.push("Changed or deleted in {month_title(later)}")
  }

  parts.join(". ")
}

fn place(line: Line, context: Context) -> Text {
  state = context.other_state(line.entry) else return "State unknown"
  if line.supply == :local { "Local" } else { "Interstate, {state.label}" }
}

fn columns(kind: Kind) -> List<data_table.Column> {
  var made: List<data_table.Column> = [
    data_table.column("name", words_for(kind).name, cell_class: "wrap", also_shows: ["place"]),
  ]
  if kind != :sale {
    made.push(data_table.column("date", "Number and date", also_shows: ["number"]))
  }

  made.push(data_table.column("value", "Taxable value"))
  made.push(data_table.column("rate", "Rate"))
  for heading in Heading.all { made.push(data_table.column(heading.name, heading.code)) }
  made + [
    data_table.column("outcome", "Outcome", filter: true, cell_class: "wrap", also_shows: [
      "doubts", "other_months",
    ]),
  ]
}

pub view EntryList(kind: Kind) {
  var is_importing = false

  live words = words_for(kind)
  live lines =
    desk.sheet.lines().filter(line => line.entry.kind == kind).sorted_by(line => line.entry.id)
  live table = data_table.table(
    @lines.map(line => listed(line, desk.sheet.context)),
    row => "{row.id}",
    columns(kind),
  )

  <section class="sheet stack entries">
    <header class="sheet-title">
      <hgroup><h2>{@words.title}</h2><p>{@words.about}</p></hgroup>
      <button aria-label="Import {@words.title.lower_ascii()}" on.click={@is_importing = true}>
        <Icon name={icons.sheet}/>"Import"
      </button>
      <button class="primary" on.click={entry_form.open_new(kind)}>
        <Icon name={icons.plus}/>"Add a {@words.one}"
      </button>
    </header>
    if @lines.is_empty() {
      <p class="empty">"There are none in this month yet."</p>
    } else {
      if @lines.size > 5 or @table.shown_query.is_filtered() {
        <div class="row">
          <data_table.Search table={@table} label="Search"/>
          <data_table.Filter table={@table} field="outcome"/>
        </div>
      }
      <data_table.Table table={@table} label={@words.title}>
        view cell(row, field) { <Cell row={row} field={field}/> }
      </data_table.Table>
      if @table.page_count > 1 or @lines.size > 25 { <data_table.Footer table={@table}/> }
    }
  </section>
  if @is_importing {
    <ImportForm kind={kind} on.close={@is_importing = false}/>
  }
}

fn open(id: Int) {
  if desk.sheet.lines().first_where(line => line.entry.id == id) is some(line) {
    entry_form.open(line.entry)
  }
}

view Cell(row: Listed, field: Str) {
  match field {
    "name" => <div>
      <button class="plain row-link" aria-label="Change {row.title}" on.click={open(row.id)}>
        {row.name}
      </button>
      " " <small>{row.place}</small>
    </div>
    "date" => <div>{row.number} " " <small>{short_date(row.date)}</small></div>
    "value" => <Figure amount={row.value}/>
    "rate" => if row.rate is some(rate) { "{percent(rate)}" } else { "Mixed" }
    "interstate" => <Figure amount={row.interstate}/>
    "central" => <Figure amount={row.central}/>
    "state" => <Figure amount={row.state}/>
    else => <div>
      <span class="badge" data-outcome={row.result}>{row.outcome}</span> " "
      <small class="warning">{row.doubts}</small>
      if not row.other_months.is_empty() { " " <small>{row.other_months}</small> }
    </div>
  }
}
