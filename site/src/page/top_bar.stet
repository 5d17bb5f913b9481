// The bar along the top, with the menu of shops.
import icons { Icon }
import widgets/dialog
import widgets/menus
import ../tax/calendar { month_title }
import ./backup_form { BackupForm }
import ./commands
import ./desk
import ./shop_form

pub view TopBar() {
  <header class="top-bar">
    <span class="brand">
      <Icon name={icons.receipt_indian_rupee}/><span>"Shop Tax Return Worksheet"</span>
    </span>
    <button
      class="on-cover icon"
      aria-label="Undo"
      data-tip={if desk.is_history_cut { desk.why_no_undo } else { "Undo" }}
      disabled={not desk.can_undo}
      on.click={desk.undo_change()}
    >
      <Icon name={icons.undo_2}/>
    </button>
    <button
      class="on-cover icon"
      aria-label="Redo"
      data-tip="Redo"
      disabled={not desk.can_redo}
      on.click={desk.redo_change()}
    >
      <Icon name={icons.redo_2}/>
    </button>
    <ShopMenu/>
    <button class="on-cover wide-only" on.click={shop_form.open_new()}>
      <Icon name={icons.plus}/>"Add a shop"
    </button>
  </header>
}

view ShopMenu() {
  var shows_backups = false

  <menus.Menu class="on-cover" aria-label="Shops">
    view label() {
      <Icon name={icons.store}/> "Shops" <Icon name={icons.chevron_down}/>
    }
    for client in desk.book.clients key client.id {
      <menus.RadioItem
        checked={client.id == desk.place.client}
        on.click={desk.open_shop(client.id)}
      >
        {client.shop.profile.name}
      </menus.RadioItem>
    }
    <menus.MenuItem on.click={shop_form.open_new()}>"Add a shop…"</menus.MenuItem>
    <hr/>
    <menus.MenuItem on.click={shop_form.open()}>"Details and opening credit…"</menus.MenuItem>
    if desk.is_latest_month and desk.month > 0 {
      <menus.MenuItem on.click={remove_month()}>"Remove this month…"</menus.MenuItem>
    }
    <menus.MenuItem on.click={remove_shop()}>"Remove this shop…"</menus.MenuItem>
    <hr/>
    <menus.MenuItem on.click={@shows_backups = true}>"Backups…"</menus.MenuItem>
  </menus.Menu>
  if @shows_backups { <BackupForm on.close={@shows_backups = false}/> }
}

action remove_month() {
  skip if running

  place = copy desk.place
  title = month_title(desk.sheet.context.month)
  statement = if desk.sheet.context.statements == :this_month { ", its GSTR-2B" } else { "" }
  if await is_sure("Remove {title}?", "Its entries{statement} and its rules go with it.") {
    commands.remove_month(place)
  }
}

action remove_shop() {
  skip if running

  id = desk.place.client
  if await is_sure("Remove {desk.shop.profile.name}?", "All of its months go with it.") {
    commands.remove_shop(id)
  }
}

fn is_sure(question: Str, detail: Str) -> Bool {
  await dialog.confirm(question, detail: detail, accept: "Remove", is_destructive: true)
}
