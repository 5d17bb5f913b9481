// A worksheet for a shop's monthly GST return. The rules are in tax/, and the views in page/.
import site
import widgets/dialog
import widgets/shortcuts
import widgets/toasts
import widgets/tooltips
import ./page/desk
import ./page/files
import ./page/question_list
import ./page/return_page { ReturnPage }
import ./page/shop_form { ShopDialog }
import ./page/top_bar { TopBar }
import ./tax/shop { Shop }

const config = site.Config { base: "./" }

// A shop's figures stay in this browser.
claim never uses network

// Only the buttons under the questions record what the consultant accepts.
claim never uses Shop.set_accepted except [question_list.Answers, question_list.Accepted]

// No file is passed over without a word.
claim never uses Files.read_text except [files.read_one]

type Shortcut = undo | redo

const shortcut_keys = [
  shortcuts.Command { id: Shortcut.undo, label: "Undo", keys: "mod+z" },
  shortcuts.Command { id: Shortcut.redo, label: "Redo", keys: "mod+shift+z" },
]

view Page() {
  var listener = shortcuts.Listener()

  <div on.keydown={if @listener.press(event, shortcut_keys) is some(shortcut) { run(shortcut) }}>
    <TopBar/>
    <ReturnPage/>
    <ShopDialog/>
    <dialog.ConfirmDialog/>
    <toasts.ToastList/>
    <tooltips.Tooltips/>
  </div>
}

fn run(shortcut: Shortcut) {
  match shortcut {
    :undo => desk.undo_change()
    :redo => desk.redo_change()
  }
}
