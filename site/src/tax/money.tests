test "amounts are written in lakhs and crores" {
  expect figure(0) == "0.00"
  expect figure(999.05) == "999.05"
  expect figure(1_000) == "1,000.00"
  expect rupees(100_000) == "₹1,00,000.00"
  expect rupees(120_304_005.6) == "₹12,03,04,005.60"
  expect rupees(-0.5) == "−₹0.50"
}

test "an amount is read with or without its sign and commas" {
  for typed in ["123456.5", "1,23,456.50", "123,456.50", " ₹ 1,23,456.50 ", "Rs. 123456.50"] {
    expect read_amount(typed) == 123_456.5
  }
}

test "an amount that's unclear, negative or too large is refused" {
  for typed in ["", "ten", "12,50", "1.2,3", ",100", "1,,000", "1.005", "-5", "10000000000.01"] {
    expect read_amount(typed) is none
  }
}

test "what's written reads back" (paise: u32) {
  amount = Rupees.units(paise)
  expect read_amount(rupees(amount)) == amount
}

test "tax is rounded to the nearest paisa, and a half goes up" {
  expect tax_on(0.1, 5) == 0.01
  expect tax_on(0.09, 5) == 0
  expect tax_on(1_234.56, 18) == 222.22
  expect tax_on(9_999_999_999.99, 100) == 9_999_999_999.99
}

test "an amount is rounded to the nearest rupee, and 50 paise go up" {
  expect nearest_rupee(0.49) == 0 and nearest_rupee(0.5) == 1
  expect nearest_rupee(2.5) == 3 and nearest_rupee(3) == 3
  expect nearest_rupee(9_999_999_999.99) == 10_000_000_000
}

test "rates are read and written" {
  expect read_rate("18 %") == 18 and read_rate("0.25") == 0.25 and read_rate("101") is none
  expect percent(40) == "40%" and percent(0.25) == "0.25%" and percent(0) == "0%"
}
