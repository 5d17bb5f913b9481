// The dialog in which an entry is added or changed. It checks the entry while it's being typed.
import widgets/toasts
import ../tax/calendar { month_titles }
import ../tax/drafts { EntryDraft, Problem, draft_of }
import ../tax/entries { Entry, Kind }
import ../tax/money { rupees }
import ../tax/questions
import ../tax/trials { displaced_by, try_saving }
import ./commands
import ./controls { FormDialog, OutOfDate }
import ./desk
import ./entry_fields { EntryFields }
import ./wording { outcome_label, words_for }

// `id` is none for a new entry.
data Opened { id: Int?, draft: EntryDraft }

var opened: Opened? = none

pub fn open_new(kind: Kind) { @opened = Opened { id: none, draft: EntryDraft { kind } } }

pub fn open(entry: Entry) { @opened = Opened { id: entry.id, draft: draft_of(entry) } }

// If another tab removes the shop or the month, the entry mustn't be saved in a different one.
task close_on_leaving {
  restart on desk.place

  @opened = none
}

pub view EntryDialog() {
  if @opened is some(it) {
    <EntryForm id={it.id} start={it.draft} on.close={@opened = none}/>
  }
}

view EntryForm(id: Int?, start: EntryDraft, on.close) {
  var draft = start
  var has_tried = false

  live reading = @draft.read(desk.sheet.context)
  live problems: List<Problem> = if @has_tried and @reading is :unreadable(found) {
    found
  } else {
    []
  }

  live title = "{if id is none { "Add a" } else { "Change the" }} {words_for(start.kind).one}"

  live is_out_of_date = id is some(known) and not is_still_shown(known, start)

  fn save() -> Bool {
    @has_tried = true
    :readable(entry) = copy @reading else return false
    commands.save_entry(id, entry)
    true
  }

  fn save_and_add_another() {
    if not save() { return }
    toasts.show("Added. Here's a blank form for the next.", kind: :success)
    (@draft, @has_tried) = (start, false)
    Window.focus("entry-name")
  }

  <FormDialog title={@title} is_dirty={@draft != start} on.close={on.close()}>
    <form novalidate on.submit={if save() { on.close() }}>
      <EntryFields draft={edit @draft} problems={@problems}/>
      <div class="verdict" role="status">
        if @reading is :readable(entry) {
          <Verdict id={id} entry={entry}/>
        } else {
          <p class="muted">"The entry is checked here once it's filled in."</p>
        }
      </div>
      if id is some(known) { <LaterMonths id={known}/> }
      if @is_out_of_date { <OutOfDate/> }
      <footer>
        if id is some(saved_id) {
          <button
            type="button"
            class="ghost danger apart"
            disabled={@is_out_of_date}
            on.click={
              commands.remove_entry(saved_id)
              on.close()
            }
          >
            "Delete"
          </button>
        }
        <button type="button" class="ghost" on.click={on.close()}>"Cancel"</button>
        if id is none {
          <button type="button" on.click={save_and_add_another()}>"Save and add another"</button>
        }
        <button class="primary" disabled={@is_out_of_date}>"Save"</button>
      </footer>
    </form>
  </FormDialog>
}

// Another tab may have changed the entry since its form was opened, or deleted it.
fn is_still_shown(id: Int, start: EntryDraft) -> Bool {
  on_file = desk.shop.entry(id) else return false
  draft_of(on_file) == start
    and not desk.shop.months[..=desk.month].any(it => it.has_withdrawn(on_file))
}

view LaterMonths(id: Int) {
  entry = desk.shop.entry(id) else return
  months = desk.shop.brought_into(desk.month, entry)

  if not months.is_empty() {
    <p class="alert later-months">
      "It was brought into {month_titles(months)}, so changing or deleting it here does so there too."
    </p>
  }
}

// What saving the entry would do to the return.
view Verdict(id: Int?, entry: Entry) {
  var tried = entry

  live trial = try_saving(desk.shop, desk.month, id, @tried)

  // A trial works out every month again, which is too slow for each key once a shop is large.
  task follow_typing {
    restart on entry

    await sleep(250ms)
    @tried = entry
  }

  (sheet, found) = @trial

  <p class="row">
    if found is some(line) {
      <span class="badge" data-outcome={line.outcome}>{outcome_label(line)}</span> " "
    }
    <span class="end">
      "Cash to pay would be " <b>{rupees(sheet.account.set_off.cash.total())}</b>
    </span>
  </p>
  if found is some(line) {
    for ask in questions.asks(line, sheet.context) { <p>{ask}</p> }
    if displaced_by(line.entry, desk.sheet, sheet) is some(other) {
      <p>
        "It takes the place of {other.entry.title()}, whose question would be: "
        {questions.asks(other, sheet.context).join(" ")}
      </p>
    }
  }
}
