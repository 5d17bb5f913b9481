import test_tabs { css, open_tab }
import ./page/steps { cash_due, rows }

with test_tabs

test "the sample's worksheet matches one that was worked by hand" {
  tab = open_tab("/")
  expect cash_due(tab) == "₹23,579.60"
  expect tab.texts(css(".cash-due dd")) == ["₹0.00", "₹0.00", "₹23,579.60"]
  expect tab.is_visible("Usually due by 20 Jan 2027")
  expect rows(tab, "Tax on sales") == [
    "Local sales 9,68,400.00 – 78,940.00 78,940.00 1,57,880.00",
    "Interstate sales 2,20,750.00 34,762.50 – – 34,762.50",
    "Credit notes to customers −12,000.00 – −1,080.00 −1,080.00 −2,160.00",
    "Tax due 34,762.50 77,860.00 77,860.00 1,90,482.50",
  ]
  expect rows(tab, "Credit from purchases") == [
    "Invoices entered 10,53,450.00 66,612.50 55,440.00 55,440.00 1,77,492.50",
    "Entered twice −2,40,000.00 – −21,600.00 −21,600.00 −43,200.00",
    "Held back −1,16,000.00 −5,490.00 −7,965.00 −7,965.00 −21,420.00",
    "Not claimable −9,000.00 – −225.00 −225.00 −450.00",
    "Credit notes from suppliers −15,000.00 −2,700.00 – – −2,700.00",
    "New credit 58,422.50 25,650.00 25,650.00 1,09,722.50",
  ]
  expect rows(tab, "Payment") == [
    "Tax due 34,762.50 77,860.00 77,860.00 1,90,482.50",
    "Paid by interstate credit −34,762.50 – −26,780.00 −61,542.50",
    "Paid by central credit – −77,860.00 – −77,860.00",
    "Paid by state credit – – −27,500.40 −27,500.40",
    "Cash to pay – – 23,579.60 23,579.60",
  ]
  expect rows(tab, "Credit ledger") == [
    "Opening credit 3,120.00 56,400.40 1,850.40 61,370.80",
    "New credit 58,422.50 25,650.00 25,650.00 1,09,722.50",
    "Credit used −61,542.50 −77,860.00 −27,500.40 −1,66,902.90",
    "Carried forward – 4,190.40 – 4,190.40",
  ]
}

test "the picture shows what pays what, and says why credit is left" {
  tab = open_tab("/")
  expect tab.texts(css(".sources li")) == [
    "Interstate credit ₹61,542.50",
    "Central credit ₹82,050.40",
    "State credit ₹27,500.40",
    "Cash ₹23,579.60",
  ]
  expect tab.texts(css(".uses li")) == [
    "Interstate tax ₹34,762.50",
    "Central tax ₹77,860.00",
    "State tax ₹77,860.00",
    "Carried forward ₹4,190.40",
  ]
  expect tab.count(css(".picture path")) == 6
  expect tab.texts(css(".reason")) == [
    "₹4,190.40 of central credit is carried forward, since the rules don't let it pay state tax.",
  ]
}

test "the band of cash runs from its bar to the bar of the tax that it pays" {
  tab = open_tab("/")
  band = tab.bounding_box(css("path[data-tone=cash]"))
  cash = tab.bounding_box(css(".sources [data-tone=cash]"))
  tax = tab.bounding_box(css(".uses [data-tone=state]"))
  expect (band.y + band.height - (cash.y + cash.height)).abs() < 1.0
  expect (band.y + cash.height - (tax.y + tax.height)).abs() < 1.0

  // It starts at the left, level with the cash, which is below the tax.
  path = tab.attribute(css("path[data-tone=cash]"), "d") else ""
  start = path.words().list()[1].to_float() else panic("a path begins with a point")
  expect (tab.bounding_box(css(".picture")).y + start - cash.y).abs() < 1.0
}

test "every tab fits a phone" {
  tab = open_tab("/")
  tab.resize(360, 740)
  for name in [
    "Sales", "Purchases", "Credit notes", "Questions 6", "GSTR-2B", "Rules", "Worksheet",
  ] {
    tab.click(name)
    expect not tab.overflows_horizontally(css("html"))
  }
}

test "clicking and typing at random never breaks the page" {
  set_time_limit(180s)
  tab = open_tab("/")
  for name in ["Purchases", "Credit notes", "Rules"] {
    tab.reload()
    tab.click(name)
    tab.run_random_steps(40)
  }
}
