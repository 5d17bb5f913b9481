// A worksheet for a shop's monthly GST return. The rules are in tax/, and the views in page/.
import icons { Icon }
import site
import ./page/desk
import ./page/overview { Overview }
import ./tax/calendar { month_title }

const config = site.Config { base: "./" }

view Page() {
  <header class="top-bar">
    <span class="brand"><Icon name={icons.receipt_indian_rupee}/>"Shop Tax Return Worksheet"</span>
  </header>
  <main>
    <header class="return-title">
      <hgroup>
        <h1>{desk.shop.profile.name}</h1>
        <p>
          "GST return for {month_title(desk.sheet.context.month)} · {desk.shop.profile.gstin} · {desk.shop.profile.home.label}"
        </p>
      </hgroup>
    </header>
    <Overview/>
  </main>
}
