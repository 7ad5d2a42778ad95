// What makes a unit valid.
//
// A unit is written between a number and the next field, so it mustn't look like part of either.
import unicode

// This much keeps the program from reading a unit as more of a number. `parse` also refuses
// look-alikes, which would only mislead a person.
pub type Unit = Text where it.get(0) is not some('0'..='9' | '.')

// Returns a declared unit as it's shown and typed, or none if it isn't valid.
pub fn parse(data: [u8]) -> Unit? {
  declared = try data.utf8()

  // 800 in 1/min would be shown as 8001/min. Without the 1 it's 800/min, which means the same.
  text = if declared.starts_with("1/") { declared.trim_prefix("1") } else { declared }
  if text.chars.any(char => looks_blank(char) or char.is_unsafe_to_print()) { return none }
  if text.char_list().first() is some(first) and not ends_number(first) { return none }
  Unit.of(text)
}

// Whether this character shows as a gap.
fn looks_blank(char: Char) -> Bool {
  // An ignorable character isn't drawn, so it leaves a gap if it has a width. Those with no width
  // are allowed, since some languages need them inside a word.
  is_filler = unicode.is_default_ignorable(char) and unicode.char_width(char) > 0
  is_empty_braille_cell = char == '\u{2800}'
  char.is_space() or is_filler or is_empty_braille_cell
}

// Whether a reader can see that a number stops before this character.
fn ends_number(char: Char) -> Bool {
  if unicode.char_width(char) == 0 or looks_numeric(char) { return false }

  // The normal form has a plain digit or point in place of a raised or full-width one. It says
  // nothing about width, since it turns some visible letters into combining marks.
  not (unicode.nfkd("{char}").char_list().first() is some(plain) and looks_numeric(plain))
}

// Whether it's a digit or another numeral, or is drawn as a point or a comma.
fn looks_numeric(char: Char) -> Bool {
  match char {
    '.' | ',' => true
    '\u{b8}' | '\u{201a}' | '\u{1d16d}' => true  // A cedilla, a low quote and a musical dot.
    '\u{60c}' | '\u{60d}' | '\u{66b}' | '\u{66c}' | '\u{6d4}' => true  // Arabic separators.
    '\u{701}' | '\u{702}' | '\u{a60e}' | '\u{10a50}' => true  // Full stops in other scripts.
    '\u{318d}' | '\u{a4f8}'..='\u{a4fb}' => true  // Hangul and Lisu letters.
    else => unicode.category(char) is :decimal_number | :other_number
  }
}
