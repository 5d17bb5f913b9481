// A month's entries of one kind, as they were billed, with what became of each.
import fields
import icons { Icon }
import extra/data_table
import ../tax/calendar { month_title }
import ../tax/checks { Context }
import ../tax/entries { Entry, Kind }
import ../tax/money { Percent, percent }
import ../tax/register { Line, Outcome }
import ./desk
import ./entry_form
import ./import_form { ImportForm }
import ./listing { Below, Bill, BillCell, Listing }
import ./wording { outcome_label, words_for }

data Listed {
  id: Int,
  title: Text,
  name: Text,
  place: Text,
  bill: Bill,
  rate: Percent?,
  outcome: Text,
  result: Outcome,
  doubts: Text,
  other_months: Text,
}

Listed is fields.Fields

fn listed(line: Line, context: Context) -> Listed {
  entry = line.entry
  Listed {
    id: entry.id,
    title: entry.title(),
    name: entry.name,
    place: place(line, context),
    bill: Bill(entry.number, entry.date, entry.value, entry.tax),
    rate: entry.rate,
    outcome: outcome_label(line),
    result: line.outcome,
    doubts: line.doubts.filter(it => it != :duplicate).map(it => Text(it.label)).join(", "),
    other_months: other_months(entry),
  }
}

fn other_months(entry: Entry) -> Text {
  var parts = List<Text>()
  if desk.shop.came_from(entry, desk.sheet.context.month) is some(earlier) {
    parts.push("From {month_title(earlier)}")
  }

  if desk.shop.withdrawn_in(desk.month, entry) is some(later) {
    parts.push("Changed or deleted in {month_title(later)}")
  }

  parts.join(". ")
}

fn place(line: Line, context: Context) -> Text {
  state = context.other_state(line.entry) else return "State unknown"
  if line.supply == :local { "Local" } else { "Interstate, {state.label}" }
}

fn columns(kind: Kind) -> List<data_table.Column> {
  var made: List<data_table.Column> = [listing.name_column(words_for(kind).name, "place")]
  if kind != :sale { made.push(listing.date_column()) }
  made
    + [listing.value_column(), data_table.column("rate", "Rate")]
    + listing.tax_columns()
    + [listing.outcome_column(["doubts", "other_months"])]
}

pub view EntryList(kind: Kind) {
  var is_importing = false

  live words = words_for(kind)
  live lines =
    desk.sheet.lines().filter(line => line.entry.kind == kind).sorted_by(line => line.entry.id)
  live table = data_table.table(
    @lines.map(line => listed(line, desk.sheet.context)),
    row => "{row.id}",
    columns(kind),
  )

  <section class="sheet stack entries">
    <header class="sheet-title">
      <hgroup><h2>{@words.title}</h2><p>{@words.about}</p></hgroup>
      <button aria-label="Import {@words.title.lower_ascii()}" on.click={@is_importing = true}>
        <Icon name={icons.sheet}/>"Import"
      </button>
      <button class="primary" on.click={entry_form.open_new(kind)}>
        <Icon name={icons.plus}/>"Add a {@words.one}"
      </button>
    </header>
    if @lines.is_empty() {
      <p class="empty">"There are none in this month yet."</p>
    } else {
      <Listing table={@table} label={@words.title} cell={Cell}/>
    }
  </section>
  if @is_importing {
    <ImportForm kind={kind} on.close={@is_importing = false}/>
  }
}

fn open(id: Int) {
  if desk.sheet.lines().first_where(line => line.entry.id == id) is some(line) {
    entry_form.open(line.entry)
  }
}

view Cell(row: Listed, field: Text) {
  match field {
    "name" => <div>
      <button class="plain row-link" aria-label="Change {row.title}" on.click={open(row.id)}>
        {row.name}
      </button>
      " " <Below text={row.place}/>
    </div>
    "rate" => if row.rate is some(rate) { "{percent(rate)}" } else { "Mixed" }
    "outcome" => <div>
      <span class="badge" data-outcome={row.result}>{row.outcome}</span> " "
      <Below text={row.doubts} is_warning/>
      if not row.other_months.is_empty() { " " <Below text={row.other_months}/> }
    </div>
    else => <BillCell bill={row.bill} field={field}/>
  }
}
