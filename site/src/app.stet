// A worksheet for a shop's monthly GST return. The rules are in tax/, and the views in page/.
import site
import widgets/dialog
import widgets/toasts
import ./page/return_page { ReturnPage }
import ./page/shop_form { ShopDialog }
import ./page/top_bar { TopBar }

const config = site.Config { base: "./" }

view Page() {
  <TopBar/>
  <ReturnPage/>
  <ShopDialog/>
  <dialog.ConfirmDialog/>
  <toasts.ToastList/>
}
