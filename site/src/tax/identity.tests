import unicode
import ./fixtures { day }

fn key(number: Str, date: Str = "2026-12-04") -> DocumentKey {
  document_key("29AAGCB7383J1Z4", number, day(date))
}

test "spacing and capitals don't make another document" {
  for typed in ["KE / 42", " k e/4 2 ", "KE/\t42", "KE/\u{a0}42", "\u{feff}KE/4\u{200b}2"] {
    expect key(typed) == key("KE/42")
  }

  expect document_key(" 29 aagcb7383j 1z4", "KE/42", day("2026-12-04")) == key("KE/42")
}

test "another number, supplier or financial year does" {
  expect key("1/23") != key("12/3") and key("बिल १") != key("बिल २")
  expect document_key("27AAPFU0939F1ZV", "7", day("2026-12-04")) != key("7")
  expect key("7", "2026-04-01") == key("7", "2027-03-31")
  expect key("7", "2026-04-01") != key("7", "2026-03-31")
}

test "an outline drops punctuation and the zeros before a number" {
  expect outline("ke/0042") == "KE42" and outline("KE – 42") == "KE42"
  expect outline("26-27/0100") == "2627100"
}

// Unicode says which characters are spaces, and which are drawn as nothing at all.
test "a character is dropped from a number just if it's a space or can't be seen" {
  var mistaken = List<Int>()
  for code in 0..=0x10ffff {
    c = Char.of(u32(code)) else continue
    is_unseen = unicode.trim("{c}").is_empty() or unicode.is_default_ignorable(c)
    if is_spacing(c) != is_unseen { mistaken.push(code) }
  }

  expect mistaken == []
}
