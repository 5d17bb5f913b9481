// Decides when two entries are the same document, however each was typed.
import time { Date }
import unicode

// A supplier may use a number again in another financial year, so the year is part of the key.
pub data DocumentKey { issuer: List<Char>, number: List<Char>, year: Int }

pub fn document_key(gstin: Str, number: Str, date: Date) -> DocumentKey {
  DocumentKey { issuer: squeezed(gstin), number: squeezed(number), year: financial_year(date) }
}

// Returns the year in whose April the date's financial year began.
pub fn financial_year(date: Date) -> Int {
  claim 4 <= (Int(date.year) - result) * 12 + Int(date.month) <= 12 + 3

  if date.month >= 4 { date.year } else { date.year - 1 }
}

// Returns the characters in capitals, without any spacing.
pub fn squeezed(text: Str) -> List<Char> {
  text.char_list().filter(c => not is_spacing(c)).map(c => c.upper_ascii())
}

// This has the no-break spaces and the invisible marks too, which come along with text that's
// copied from a PDF or a chat. They're what Unicode calls white space or default ignorable.
fn is_spacing(c: Char) -> Bool {
  if c <= '~' { return c is ' ' | '\t'..='\r' }
  c is '\u{85}' | '\u{a0}' | '\u{ad}' | '\u{34f}' | '\u{61c}' | '\u{115f}'..='\u{1160}' | '\u{1680}'
    | '\u{17b4}'..='\u{17b5}' | '\u{180b}'..='\u{180f}' | '\u{2000}'..='\u{200f}'
    | '\u{2028}'..='\u{202f}' | '\u{205f}'..='\u{206f}' | '\u{3000}' | '\u{3164}'
    | '\u{fe00}'..='\u{fe0f}' | '\u{feff}' | '\u{ffa0}' | '\u{fff0}'..='\u{fff8}'
    | '\u{1bca0}'..='\u{1bca3}' | '\u{1d173}'..='\u{1d17a}' | '\u{e0000}'..='\u{e0fff}'
}

// Returns just the letters and the numbers, without zeros in front, so "KE/0042" gives "KE42". That
// may confuse two real invoices, so it's only grounds for a question.
pub fn outline(number: Str) -> Text {
  var kept = "", is_in_number = false
  for c in squeezed(number) {
    if c == '0' and not is_in_number { continue }
    is_in_number = c.is_digit()
    if not unicode.is_punctuation_or_symbol(c) { kept.push_char(c) }
  }

  kept
}

// Returns the outline, and the number with only its punctuation dropped if that's different. Zeros
// that were in front may not be once a mark has gone, as in "26/001" and "26001".
pub fn spellings(number: Str) -> List<Text> {
  var unpunctuated = ""
  for c in squeezed(number) {
    if not unicode.is_punctuation_or_symbol(c) { unpunctuated.push_char(c) }
  }

  outlined = outline(number)
  if outlined == unpunctuated { [outlined] } else { [outlined, unpunctuated] }
}

// Tabs, line breaks, Unicode's spaces, and the invisible marks that are commonly pasted with them.
pub spec fn is_a_space(c: Char) -> Bool {
  c is ' ' | '\t'..='\r' | '\u{85}' | '\u{a0}' | '\u{ad}' | '\u{1680}' | '\u{180e}'
    | '\u{2000}'..='\u{200f}' | '\u{2028}'..='\u{202f}' | '\u{205f}'..='\u{2069}' | '\u{3000}'
    | '\u{feff}'
}

// The two differ only in their spacing and their capitals.
pub spec fn is_respaced(one: Str, other: Str) -> Bool {
  one.char_list().filter(c => not is_a_space(c)).map(c => c.upper_ascii())
    == other.char_list().filter(c => not is_a_space(c)).map(c => c.upper_ascii())
}

// The two have the same English letters, digits and punctuation, in the same order.
pub spec fn reads_alike(one: Str, other: Str) -> Bool {
  one.char_list().filter(c => c is '!'..='~').map(c => c.upper_ascii())
    == other.char_list().filter(c => c is '!'..='~').map(c => c.upper_ascii())
}

// No April begins after one of the two days and by the other.
pub spec fn share_a_financial_year(one: Date, other: Date) -> Bool {
  (Int(one.year) * 12 + Int(one.month) - 4).floor_div(12)
    == (Int(other.year) * 12 + Int(other.month) - 4).floor_div(12)
}

pub proof fn squeezing_drops_only_spacing(one: Str, other: Str) {
  claim if is_respaced(one, other) { squeezed(one) == squeezed(other) }
  claim if squeezed(one) == squeezed(other) { reads_alike(one, other) }

  filters_agree(one.char_list())
  filters_agree(other.char_list())
}

proof fn filters_agree(chars: [Char]) {
  claim chars
      .filter(c => not is_a_space(c))
      .map(c => c.upper_ascii())
      .filter(c => not is_spacing(c))
    == chars.filter(c => not is_spacing(c)).map(c => c.upper_ascii())
  claim chars.filter(c => not is_spacing(c)).map(c => c.upper_ascii()).filter(c => c is '!'..='~')
    == chars.filter(c => c is '!'..='~').map(c => c.upper_ascii())

  if chars.size > 0 { filters_agree(chars[..chars.size - 1]) }
}
