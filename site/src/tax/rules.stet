// The rules that a month's return is worked out by. The consultant can edit all of them.
import ./entries { Category }
import ./money { Amount, Rate }
import ./set_off { Order, sample_order }

// A month from April to December.
pub type ClosingMonth = Int where 4 <= it <= 12

pub data Rules {
  order: Order,
  rates: List<Rate>,
  blocked: List<Category>,
  needs_statement: Bool,

  // How far billed tax may be from the rate times the value, since bills are often rounded.
  tolerance: Amount,

  // The last return that may claim a document of the financial year before.
  closing_month: ClosingMonth,
}

pub const sample_rules = Rules {
  order: sample_order,
  rates: [0, 0.25, 3, 5, 18, 40],
  blocked: [:vehicles, :food, :building, :personal],
  needs_statement: true,
  tolerance: 1,
  closing_month: 10,
}

pub fn Rules.block(edit self, category: Category, is_blocked: Bool) {
  @blocked = Category.all.filter(it => if it == category { is_blocked } else { @blocked.has(it) })
}

// Every copy of a worksheet says this, since the rules can be set to what the law forbids.
pub fn Rules.remark(self) -> Text {
  unrounded = Rules { ..self, order: Order { ..@order, in_whole_rupees: false } }
  which = if unrounded == sample_rules {
    "the sample rules"
  } else {
    "rules that differ from the samples"
  }

  precision = if @order.in_whole_rupees { "in whole rupees" } else { "to the paisa" }
  "Worked out by {which}, {precision}."
}
