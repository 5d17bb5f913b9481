// Decides when two entries are the same document, however each was typed.
import time { Date }

// A supplier may use a number again in another financial year, so the year is part of the key.
pub data DocumentKey { issuer: List<Char>, number: List<Char>, year: Int }

pub fn document_key(gstin: Str, number: Str, date: Date) -> DocumentKey {
  DocumentKey { issuer: squeezed(gstin), number: squeezed(number), year: financial_year(date) }
}

// Returns the year in whose April the date's financial year began.
pub fn financial_year(date: Date) -> Int {
  if date.month >= 4 { date.year } else { date.year - 1 }
}

// Returns the characters in capitals, without any spacing.
pub fn squeezed(text: Str) -> List<Char> {
  text.char_list().filter(c => not is_spacing(c)).map(c => c.upper_ascii())
}

// This has the no-break spaces and the invisible marks too, which come along with text that's
// copied from a PDF or a chat. They're what Unicode calls white space or default ignorable.
fn is_spacing(c: Char) -> Bool {
  if c <= '~' { return c is ' ' | '\t'..='\r' }
  c is '\u{85}' | '\u{a0}' | '\u{ad}' | '\u{34f}' | '\u{61c}' | '\u{115f}'..='\u{1160}' | '\u{1680}'
    | '\u{17b4}'..='\u{17b5}' | '\u{180b}'..='\u{180f}' | '\u{2000}'..='\u{200f}'
    | '\u{2028}'..='\u{202f}' | '\u{205f}'..='\u{206f}' | '\u{3000}' | '\u{3164}'
    | '\u{fe00}'..='\u{fe0f}' | '\u{feff}' | '\u{ffa0}' | '\u{fff0}'..='\u{fff8}'
    | '\u{1bca0}'..='\u{1bca3}' | '\u{1d173}'..='\u{1d17a}' | '\u{e0000}'..='\u{e0fff}'
}

// Returns just the letters and the numbers, without zeros in front, so "KE/0042" gives "KE42". That
// may confuse two real invoices, so it's only grounds for a question.
pub fn outline(number: Str) -> Text {
  var kept = "", is_in_number = false
  for c in squeezed(number) {
    if c == '0' and not is_in_number { continue }
    is_in_number = c.is_digit()
    if c is not '-' | '/' | '\\' | '.' | '_' | '#' | '\u{2010}'..='\u{2015}' { kept.push_char(c) }
  }

  kept
}

// Putting spaces anywhere in a number, or taking them out, leaves it the same document.
pub proof fn spacing_is_ignored(gstin: Str, one: Str, other: Str, date: Date) {
  require one.char_list().filter(c => c != ' ') == other.char_list().filter(c => c != ' ')
  claim document_key(gstin, one, date) == document_key(gstin, other, date)

  drops_spaces(one.char_list())
  drops_spaces(other.char_list())
}

proof fn drops_spaces(chars: [Char]) {
  claim chars.filter(c => c != ' ').filter(c => not is_spacing(c))
    == chars.filter(c => not is_spacing(c))

  if chars.size > 0 { drops_spaces(chars[..chars.size - 1]) }
}
