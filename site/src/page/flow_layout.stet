// Lays out the picture of what pays what. Credit and cash are on the left, tax and what's carried
// forward are on the right, and a band's thickness is its amount.
import ../tax/headings { Heading }
import ../tax/money { Rupees }
import ../tax/set_off { SetOff }

// All the bands together are this thick, in pixels.
const full_thickness = 200.0

// A bar gets at least this much room, so that the labels of thin ones don't overlap.
const label_height = 38.0
const gap = 12.0

// `tone` names a color in the style sheet.
pub data End { label: Text, tone: Text }
pub data Bar { end: End, amount: Rupees, top: F64, height: F64 }
pub data Band { from: End, to: End, amount: Rupees, left_top: F64, right_top: F64, thickness: F64 }
pub data Layout { sources: List<Bar>, uses: List<Bar>, bands: List<Band>, height: F64 }

data Move { from: End, to: End, amount: Rupees }

fn credit_end(heading: Heading) -> End {
  End { label: "{heading.label} credit", tone: heading.name }
}

fn tax_end(heading: Heading) -> End { End { label: "{heading.label} tax", tone: heading.name } }

const cash_end = End { label: "Cash", tone: "cash" }
const carried_end = End { label: "Carried forward", tone: "carried" }

pub fn lay_out(done: SetOff) -> Layout {
  (froms, tos) =
    (Heading.all.map(credit_end) + [cash_end], Heading.all.map(tax_end) + [carried_end])

  // With the bands in the order of their ends, they cross no more than they have to.
  all = moves(done).sorted_by(move => (froms.find(move.from) else 0, tos.find(move.to) else 0))
  scale = if all.is_empty() { 0.0 } else { full_thickness / F64(all.sum(move => move.amount)) }
  sources = stack(froms, scale, end => all.filter(it => it.from == end).sum(it => it.amount))
  uses = stack(tos, scale, end => all.filter(it => it.to == end).sum(it => it.amount))

  var bands = List<Band>()
  for move in all {
    left_top =
      top_of(sources, move.from) + bands.filter(it => it.from == move.from).sum(it => it.thickness)
    right_top = top_of(uses, move.to) + bands.filter(it => it.to == move.to).sum(it => it.thickness)
    thickness = F64(move.amount) * scale
    bands.push(Band {
      from: move.from,
      to: move.to,
      amount: move.amount,
      left_top,
      right_top,
      thickness,
    })
  }

  height = max(bottom_of(sources), bottom_of(uses))
  Layout { sources, uses, bands, height }
}

fn moves(done: SetOff) -> List<Move> {
  var all = done.transfers.map(it => Move {
    from: credit_end(it.step.credit),
    to: tax_end(it.step.tax),
    amount: it.amount,
  })

  for heading in Heading.all {
    all.push(Move { from: cash_end, to: tax_end(heading), amount: done.cash.under(heading) })
    all.push(Move {
      from: credit_end(heading),
      to: carried_end,
      amount: done.credit_left.under(heading),
    })
  }

  all.filter(move => move.amount > 0)
}

fn stack(ends: [End], scale: F64, amount_at: fn(End) -> Rupees) -> List<Bar> {
  var bars = List<Bar>(), top = 0.0
  for end in ends {
    amount = amount_at(end)
    if amount == 0 { continue }
    height = F64(amount) * scale
    room = max(height, label_height)
    bars.push(Bar { end, amount, top: top + (room - height) / 2.0, height })
    top += room + gap
  }

  bars
}

fn top_of(bars: [Bar], end: End) -> F64 {
  bars.first_where(bar => bar.end == end)?.top else panic("each band's ends have bars")
}

fn bottom_of(bars: [Bar]) -> F64 {
  last = bars.last() else return 0.0
  last.middle() + max(last.height, label_height) / 2.0
}

pub fn Bar.middle(self) -> F64 { @top + @height / 2.0 }
