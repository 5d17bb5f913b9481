// Moving between a shop's months, and starting the next.
import icons { Icon }
import widgets/toasts
import ../tax/bringing_forward { left_behind }
import ../tax/calendar { month_after, month_title }
import ./commands
import ./desk

pub view MonthPicker() {
  live next = month_title(month_after(desk.sheet.context.month))

  fn start_next() {
    commands.start_next_month()
    brought = desk.shop.months[desk.month].entries.size
    if brought > 0 {
      toasts.show(
        "Brought forward {brought.with_noun("entry that was", "entries that were")} held back."
      )
    }
  }

  <div class="row month-picker">
    <select
      aria-label="Month"
      value="{desk.month}"
      on.change={desk.open_month(value.to_int() else panic("the options are numbers"))}
    >
      for at, sheet in desk.sheets key at {
        <option value="{at}">{month_title(sheet.context.month)}</option>
      }
    </select>
    if desk.is_latest_month {
      // The second click of a double click would start yet another month.
      <button on.click={if event.click_count <= 1 { start_next() }}>
        <Icon name={icons.calendar_plus}/>"Start {@next}"
      </button>
    }
  </div>
}

pub view EarlierMonthNotice() {
  if not desk.is_latest_month {
    <p class="alert notice">
      "A later month has been started, so a change here alters its return too. If this one has been filed, settle its questions in the latest month."
    </p>
    <LeftBehindNotice/>
  }
}

view LeftBehindNotice() {
  live count =
    desk.shop.months.get(desk.month + 1).map(next => left_behind(desk.sheet, next).size) else 0

  if @count > 0 {
    next = month_title(month_after(desk.sheet.context.month))
    entries = @count.with_noun(
      "entry that's held back here isn't",
      "entries that are held back here aren't",
    )
    <div class="alert warning notice row" role="status">
      <p>"{entries} in {next}."</p>
      <button class="small end" on.click={commands.bring_forward()}>"Bring forward"</button>
    </div>
  }
}
