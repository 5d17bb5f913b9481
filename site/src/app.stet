// A worksheet for a shop's monthly GST return. The rules are in tax/, and the views in page/.
import icons { Icon }
import site
import widgets/dialog
import widgets/toasts
import ./page/return_page { ReturnPage }

const config = site.Config { base: "./" }

view Page() {
  <header class="top-bar">
    <span class="brand"><Icon name={icons.receipt_indian_rupee}/>"Shop Tax Return Worksheet"</span>
  </header>
  <ReturnPage/>
  <dialog.ConfirmDialog/>
  <toasts.ToastList/>
}
