// A GSTIN is a business's registration number: its state's code, its PAN, two more characters and a
// check character.
import ./identity { squeezed }
import ./states { State }

const alphabet = "0123456789ABCDEFGHIJKLMNOPQRSTUVWXYZ"

// A 9 stands for a digit, an A for a letter, and a ? for either.
const shape = "99AAAAA9999A???"

// Returns the GSTIN in capitals and without spaces, as it's printed.
pub fn tidy(typed: Str) -> Text {
  var text = ""
  for c in squeezed(typed) { text.push_char(c) }
  text
}

// Returns the state that a GSTIN is registered in, or none if it isn't a valid GSTIN.
pub fn home_state(typed: Str) -> State? {
  text = tidy(typed)
  if not has_shape(text) or text[14] != check_character(text[..14]) { return none }
  State.all.first_where(state => text.starts_with(state.code))
}

pub fn is_shaped_like_one(typed: Str) -> Bool { has_shape(tidy(typed)) }

fn has_shape(text: Str) -> Bool {
  if text.size != shape.size { return false }
  for at, c in text.bytes {
    fits = match shape[at] {
      '9' => c.is_digit()
      'A' => c is 'A'..='Z'
      else => alphabet.has(c)
    }

    if not fits { return false }
  }

  true
}

// This is Luhn's check in base 36, which catches any one mistyped character.
fn check_character(front: Str) -> u8 {
  var sum = 0
  for at, c in front.bytes {
    value = c.to_digit(36) else panic("the shape has been checked")
    weighted = value * (at % 2 + 1)
    sum += weighted / 36 + weighted % 36
  }

  alphabet[(36 - sum % 36) % 36]
}

test "published examples are valid, however they're spaced" {
  expect home_state("27AAPFU0939F1ZV") == :maharashtra
  expect home_state(" 29 aagcb7383j 1z4") == :karnataka
}

test "what isn't shaped like a GSTIN is refused" {
  for typed in ["", "27AAPFU0939F1Z", "27AAPFU0939F1ZVV", "27AAPFU0939F1é", "000000000000000"] {
    expect home_state(typed) is none
  }
}

test "any one mistyped character is caught" {
  valid = "27AAPFU0939F1ZV"
  for at in 0..valid.size {
    for c in alphabet.chars {
      typed = "{valid[..at]}{c}{valid[at + 1..]}"
      expect (home_state(typed) is none) == (typed != valid)
    }
  }
}

test "only a state's code can begin a GSTIN, and it gives that state" {
  for number in 0..=99 {
    front = "{number.zero_pad(2)}AAPFU0939F1Z"
    state = home_state("{front}{Char(check_character(front))}")

    // 25 and 28 are no longer in use.
    expect (state is not none) == (number is 1..=24 | 26 | 27 | 29..=38)
    if state is some(found) { expect found.code == number.zero_pad(2) }
  }
}

test "each place takes only its own kind of character, even with the right check character" {
  valid = "27AAPFU0939F1Z"
  for at in 2..valid.size {
    for c in alphabet.chars {
      front = "{valid[..at]}{c}{valid[at + 1..]}"
      fits = match at {
        2..=6 | 11 => not c.is_digit()
        7..=10 => c.is_digit()
        else => true
      }

      expect (home_state("{front}{Char(check_character(front))}") is not none) == fits
    }
  }
}
