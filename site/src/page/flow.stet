// The picture of what pays what.
import ../tax/headings { Heading }
import ../tax/money { rupees }
import ../tax/set_off { SetOff }
import ./flow_layout { Band, Bar, lay_out }

pub view Flow(done: SetOff, in_whole_rupees: Bool) {
  live layout = lay_out(done)

  <section class="sheet flow-chart">
    <h2>"What pays what"</h2>
    if @layout.bands.is_empty() {
      <p class="empty">
        "There's no tax or credit yet. Begin by entering the month's sales and purchases."
      </p>
    } else if done.transfers.is_empty() and done.cash.total() == 0 {
      <p class="empty">
        "No tax is due so far, so all {rupees(done.credit_left.total())} of credit is carried forward."
      </p>
    } else {
      <div class="picture" style.height="{@layout.height}px">
        <Bars bars={@layout.sources} class="sources" aria-label="Paid from"/>
        <svg
          viewBox="0 0 100 {@layout.height}"
          preserveAspectRatio="none"
          role="img"
          aria-label="Bands from credit and cash to tax. The Payment table has their figures."
        >
          for at, band in @layout.bands key at { <Ribbon band={band}/> }
        </svg>
        <Bars bars={@layout.uses} class="uses" aria-label="Paid to"/>
      </div>
    }
    for reason in stranded_credit(done, in_whole_rupees) { <p class="reason">{reason}</p> }
  </section>
}

view Bars(bars: [Bar], ...ul) {
  <ul ...>
    for bar in bars key bar.end.label {
      <li style.top="{bar.top}px" style.height="{bar.height}px" data-tone={bar.end.tone}>
        {bar.end.label} " " <b>{rupees(bar.amount)}</b>
      </li>
    }
  </ul>
}

view Ribbon(band: Band) {
  // However small an amount is, its band can be seen.
  thickness = max(band.thickness, 1.0)
  (left, right) = (band.left_top, band.right_top)
  (low_left, low_right) = (left + thickness, right + thickness)

  <path
    data-tone={band.from.tone}
    d="M0 {left} C50 {left} 50 {right} 100 {right} V{low_right} C50 {low_right} 50 {low_left} 0 {low_left} Z"
  >
    <title>"{band.from.label} → {band.to.label}: {rupees(band.amount)}"</title>
  </path>
}

// Answers what a shopkeeper asks first: why pay cash, when there's credit left?
fn stranded_credit(done: SetOff, in_whole_rupees: Bool) -> List<Text> {
  unpaid = Heading.all.filter(it => done.cash.under(it) > 0).map(it => Text(it.word))
  if unpaid.is_empty() { return [] }
  Heading.all.filter(it => done.credit_left.under(it) > 0).map(it => {
    left = done.credit_left.under(it)
    reason: Text = if in_whole_rupees and left < 1 {
      "tax is paid in whole rupees"
    } else {
      "the rules don't let it pay {unpaid.join(" or ")} tax"
    }

    "{rupees(left)} of {it.word} credit is carried forward, since {reason}."
  })
}
