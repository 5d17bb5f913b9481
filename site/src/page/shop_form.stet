// The dialog for a new shop, or for the open shop's details.
import locale
import ../tax/calendar { month_names }
import ../tax/gstin
import ../tax/profile_draft { ProfileDraft, amount_problem, blank_profile, draft_of }
import ./commands
import ./controls { FormDialog, OutOfDate, Remark }
import ./desk

data Opened { is_new: Bool, draft: ProfileDraft }

var opened: Opened? = none

// A return is prepared in the month after the one that it's for.
pub fn open_new() {
  today = locale.local_date(Clock.now()) else panic("today is a date")
  last_month = today.year_month().plus_months(-1) else panic("there was a month before this")
  @opened = Opened { is_new: true, draft: blank_profile(last_month) }
}

pub fn open() {
  @opened = Opened { is_new: false, draft: draft_of(desk.shop.profile) }
}

// If another tab removes the shop, its details mustn't be saved over a different one's.
task close_on_leaving {
  restart on desk.place.client

  @opened = none
}

pub view ShopDialog() {
  if @opened is some(it) {
    <ShopForm is_new={it.is_new} start={it.draft} on.close={@opened = none}/>
  }
}

view ShopForm(is_new: Bool, start: ProfileDraft, on.close) {
  var draft = start
  var has_tried = false

  live is_out_of_date = not is_new and draft_of(desk.shop.profile) != start

  fn shown(problem: Text?) -> Text? {
    if @has_tried { problem } else { none }
  }

  fn save() {
    @has_tried = true
    profile = @draft.read() else return
    if is_new { commands.add_shop(profile) } else { commands.set_profile(profile) }
    on.close()
  }

  <FormDialog
    title={if is_new { "Add a shop" } else { "Shop details" }}
    is_dirty={@draft != start}
    on.close={on.close()}
  >
    <form novalidate on.submit={save()}>
      <div class="fields">
        <TextField
          label="Shop's name"
          text={edit @draft.name}
          problem={shown(@draft.name_problem())}
          autofocus
        />
        <TextField
          label="Shop's GSTIN"
          text={edit @draft.gstin}
          problem={shown(@draft.gstin_problem())}
          hint={gstin.home_state(@draft.gstin)?.label else "It gives the shop's state."}
          spellcheck="false"
        />
      </div>
      <div class="fields">
        <label>
          "First month to prepare"
          <select aria-label="First month to prepare" value={edit @draft.month}>
            for at, name in month_names key at { <option value="{at + 1}">{name}</option> }
          </select>
        </label>
        <TextField
          label="Year"
          text={edit @draft.year}
          problem={shown(@draft.year_problem())}
          inputmode="numeric"
        />
      </div>
      <div class="fields">
        <TextField
          label="Opening interstate credit"
          text={edit @draft.interstate}
          problem={shown(amount_problem(@draft.interstate))}
          inputmode="decimal"
        />
        <TextField
          label="Opening central credit"
          text={edit @draft.central}
          problem={shown(amount_problem(@draft.central))}
          inputmode="decimal"
        />
        <TextField
          label="Opening state credit"
          text={edit @draft.state}
          problem={shown(amount_problem(@draft.state))}
          inputmode="decimal"
        />
      </div>
      <p class="muted tax-hint">
        "This is the credit at the start of the first month. Later months open with what's carried forward."
      </p>
      if @is_out_of_date { <OutOfDate/> }
      <footer>
        <button type="button" class="ghost" on.click={on.close()}>"Cancel"</button>
        <button class="primary" disabled={@is_out_of_date}>"Save"</button>
      </footer>
    </form>
  </FormDialog>
}

view TextField(label: Str, edit text: Text, problem: Text?, hint: Str = "", ...input) {
  <label>
    {label}
    <input
      aria-label={label}
      aria-invalid={if problem is not none { "true" }}
      autocomplete="off"
      value={edit @text}
      ...
    />
    <Remark problem={problem} hint={hint}/>
  </label>
}
