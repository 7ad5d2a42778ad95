import unicode

const separator_look_alikes =
  "¸‚ㆍꓸꓹꓺꓻ꘎\u{60c}\u{60d}\u{66c}\u{6d4}\u{701}\u{702}\u{10a50}\u{1d16d}"

// What a reader takes a character for on a terminal. Every digit is given as 0, and every decimal
// separator as a point.
fn appearance(char: Char) -> Str {
  if unicode.char_width(char) == 0 { return "" }
  if char.is_space() or unicode.is_default_ignorable(char) or char == '\u{2800}' { return " " }
  if separator_look_alikes.contains("{char}") { return "." }
  if unicode.category(char).label == "No" { return "0" }
  plain = unicode.nfkd("{char}").char_list()[0]
  if unicode.is_digit(plain) { "0" } else if plain is '.' | ',' | '\u{66b}' { "." } else { "x" }
}

test "whatever its characters, a unit stands apart from its value and is one word" {
  for code in 0..=0x10ffff {
    char = Char.of(u32(code)) else continue
    may_begin = appearance(char) == "x" and not char.is_unsafe_to_print()
    expect parse("{char}5") == if may_begin { some("{char}5") } else { none }
    if parse("C{char}b=1") is not none { expect appearance(char) != " " }
  }
}

test "units in other scripts are accepted, with their marks and joiners" {
  text = each("℃", "ºC", "µg/m³", "‰", "/min", "分", "万", "นาที", "मिनट", "میلی\u{200c}متر")
  expect parse(text) == text
}

test "a visible letter may begin a unit, even if its normal form has no width" {
  text = each("\u{ff9e}", "\u{ff9f}", "\u{e33}", "\u{eb3}", "\u{314f}")
  expect parse(text) == text
}

test "a unit that begins with 1/ is just as if it began with /" (rest: Text) {
  expect parse("1/{rest}") == parse("/{rest}")
}

test "no other unit may begin with a digit" {
  expect parse(
    each("1", "1min", "2/min", "11/min", "01/min", "1./min", "１/min", "1\u{2044}min", "⅟min")
  ) is none
}
