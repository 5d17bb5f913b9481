// Follows the example in README.md, with the rows and the figures that it has.
import test_tabs { open_tab }
import ./steps {
  add_shop, answer, asked, cash_due, import_lines, outcomes, paste_rows, paste_statement,
}

with test_tabs

const readme: Str = embed "../../../README.md"

// Returns each piece of README.md that's between these two marks.
fn pieces(start: Str, end: Str) -> List<Text> {
  readme.split_text(start).list()[1..].map(rest => Text(rest.cut_text(end).0))
}

test "the example in README.md runs as it's shown" {
  [sales, purchases, statement] = pieces("```csv\n", "```") else panic("it has three lists")
  tab = open_tab("/")
  add_shop(tab, first_month: "December")

  for target in ["Sales", "Import sales summaries"] { tab.click(target) }
  paste_rows(tab, sales)
  tab.click("Add these")
  var cash: List<Text> = [cash_due(tab)]

  _ = import_lines(tab, [purchases])
  expect outcomes(tab) == ["Claimed", "Entered twice", "Claimed"]
  cash.push(cash_due(tab))

  paste_statement(tab, statement)
  tab.click("Use this statement")
  cash.push(cash_due(tab))
  expect cash == pieces("**₹", "**").map(figure => "₹{figure}")

  expect asked(tab).size == 2
  answer(tab, "Delete this copy: invoice PC / 101 from Pune Cables")
  expect asked(tab).size == 1 and cash_due(tab) == cash[2]
  tab.click("Start January 2027")
  expect outcomes(tab) == ["Held back"] and tab.is_visible("Change invoice PM/77 from Pune Motors")
}
