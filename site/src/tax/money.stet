// Sums of money, exact to the paisa, and how they're written in India.

pub type Rupees = Decimal(2)
pub type Amount = Rupees where it >= 0

// The most that may be typed in one field, ₹1,000 crore, which keeps every total far from overflow.
pub const max_entered: Rupees = 10_000_000_000

// A rate of tax, as a percentage.
pub type Percent = Decimal(2)
pub type Rate = Percent where 0 <= it <= 100

// Returns the tax on `value`, to the nearest paisa.
pub fn tax_on(value: Amount, rate: Rate) -> Amount {
  Rupees.units((value.units * rate.units + 5_000) / 10_000)
}

pub spec fn is_whole(amount: Rupees) -> Bool { amount.units % 100 == 0 }

pub fn without_paise(amount: Amount) -> Amount { Rupees.units(amount.units / 100 * 100) }

pub fn nearest_rupee(amount: Amount) -> Amount {
  claim rounds_to(amount, result)

  without_paise(amount + 0.5)
}

// It's the nearest whole rupee, and 50 paise go up.
pub spec fn rounds_to(exact: Rupees, rounded: Rupees) -> Bool {
  is_whole(rounded) and -0.5 < rounded - exact <= 0.5
}

// Writes "12,34,567.80", in lakhs and crores whatever the browser's language is.
pub fn figure(amount: Rupees) -> Text {
  paise = amount.abs().units
  sign = if amount < 0 { "−" } else { "" }
  "{sign}{in_lakhs(paise / 100)}.{(paise % 100).zero_pad(2)}"
}

// Writes "₹12,34,567.80".
pub fn rupees(amount: Rupees) -> Text {
  if amount < 0 { "−₹{figure(-amount)}" } else { "₹{figure(amount)}" }
}

// Writes "18%" or "0.25%".
pub fn percent(rate: Percent) -> Text { "{rate.text().without_trailing_zeros()}%" }

fn in_lakhs(whole: Int) -> Text {
  if whole < 1_000 { return "{whole}" }
  var text = (whole % 1_000).zero_pad(3), rest = whole / 1_000
  while rest >= 100 {
    text = "{(rest % 100).zero_pad(2)},{text}"
    rest /= 100
  }

  "{rest},{text}"
}

// Reads an amount as a person or a spreadsheet writes it, such as "₹ 1,23,456.50". It refuses
// commas that don't group digits, since "12,50" may have been meant as 12.50.
pub fn read_amount(typed: Str) -> Amount? {
  text = typed.trim().trim_prefix("₹").trim_prefix("Rs.").trim_prefix("Rs").trim()
  (whole, paise) = text.cut('.')
  if whole.has(',') and not is_grouped(whole) { return none }
  if paise is some(digits) and digits.has(',') { return none }
  amount = try Rupees.read(text.replace(",", ""))
  if 0 <= amount <= max_entered { amount } else { none }
}

fn is_grouped(whole: Str) -> Bool {
  groups = whole.split(',').list()
  last = groups.size - 1
  1 <= groups[0].size <= 3
    and groups[last].size == 3
    and groups[1..last].all(group => 2 <= group.size <= 3)
}

// Reads "18" or "18%".
pub fn read_rate(typed: Str) -> Rate? {
  Rate.of(try Percent.read(typed.trim().trim_suffix("%").trim()))
}
