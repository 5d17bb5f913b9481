import ../tax/headings { Amounts }
import ../tax/set_off { apply, sample_order }

test "each band is as thick as its amount, and sits in its own part of both bars" {
  done = apply(
    sample_order,
    Amounts { interstate: 50, central: 110 },
    Amounts { interstate: 20, central: 100, state: 70 },
  )
  layout = lay_out(done)
  expect layout.bands.map(
    it => ("{it.from.label} to {it.to.label}", it.left_top, it.right_top, it.thickness)
  )
    == [
      ("Interstate credit to Interstate tax", 0.0, 9.0, 20.0),
      ("Interstate credit to State tax", 20.0, 162.0, 30.0),
      ("Central credit to Central tax", 62.0, 50.0, 100.0),
      ("Central credit to Carried forward", 162.0, 258.0, 10.0),
      ("Cash to State tax", 184.0, 192.0, 40.0),
    ]
  expect layout.height == 282.0
}

test "a month with no tax and no credit has nothing to draw" {
  expect lay_out(apply(sample_order, Amounts {}, Amounts {})).bands.is_empty()
}
