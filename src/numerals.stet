// Reads and writes decimal numbers exactly.
//
// A number is held as a count of its last decimal place, so 21.5 is 215 if there's one decimal.
part proofs/numerals

import decimal as std_decimal  // The lemmas use the prelude's `decimal`.

pub type Decimals = Int where 0 <= it <= 9

// Whether the text is a numeral for exactly count / 10^decimals. A numeral is an optional sign, and
// then digits with at most one point.
pub spec fn spells(text: [u8], decimals: Int, count: Int) -> Bool {
  match text.first() {
    some('-') => spells_unsigned(text[1..], decimals, -count)
    some('+') => spells_unsigned(text[1..], decimals, count)
    else => spells_unsigned(text, decimals, count)
  }
}

spec fn spells_unsigned(text: [u8], decimals: Int, count: Int) -> Bool {
  (whole, after_point) = text.cut('.')
  fraction = after_point else []
  digits = whole + fraction
  digits.size > 0
    and (every digit in digits { '0' <= digit <= '9' })
    and is_same_amount(value_of_digits(digits, 10), fraction.size, count, decimals)
}

// Whether a / 10^a_places is b / 10^b_places. It's multiplied out, so nothing is rounded.
spec fn is_same_amount(a: Int, a_places: Int, b: Int, b_places: Int) -> Bool {
  a * pow10(b_places) == b * pow10(a_places)
}

// Returns none unless the text is a numeral whose count is whole, and isn't too large for an Int.
pub fn read(text: [u8], decimals: Decimals) -> Int? {
  claim every count: Int {
    if count > Int.min_value() { (result == count) == spells(text, decimals, count) }
  }

  match text.first() {
    some('-') => -(try read_unsigned(text[1..], decimals))
    some('+') => read_unsigned(text[1..], decimals)
    else => read_unsigned(text, decimals)
  }
}

fn read_unsigned(text: [u8], decimals: Decimals) -> Int? {
  claim every count: Int { (result == count) == spells_unsigned(text, decimals, count) }

  (whole, after_point) = text.cut('.')
  fraction = after_point else []
  digits = concat([whole, fraction])
  if digits.is_empty() or not digits.all(digit => digit.is_digit()) { return none }
  rescale(digits, fraction.size, decimals)
}

// Moves the point of digits that have `places` decimals, by dropping or adding zeros.
fn rescale(digits: [u8], places: Size, decimals: Decimals) -> Int? {
  proved require places <= digits.size, every digit in digits { '0' <= digit <= '9' }

  claim every count: Int {
    (result == count) == is_same_amount(value_of_digits(digits, 10), places, count, decimals)
  }

  spec written = value_of_digits(digits, 10)
  var scaled = copy digits, scale = places
  while scale > decimals {
    invariant scale <= scaled.size

    // The digits that are left still stand for the amount that was written.
    invariant is_same_amount(written, places, value_of_digits(scaled, 10), scale)

    spec before = value_of_digits(scaled, 10)
    if scaled.pop() != '0' {
      prove every count: Int { not is_same_amount(written, places, count, decimals) } by {
        extra_place_is_zero(before, scale, count, decimals)
      }

      return none
    }

    scale -= 1
  }

  while scale < decimals {
    invariant every digit in scaled { '0' <= digit <= '9' }
    invariant is_same_amount(written, places, value_of_digits(scaled, 10), scale)

    scaled.push('0')
    scale += 1
  }

  if scaled.is_empty() { 0 } else { scaled.parse_digits(10) }
}

// Writes a count with all of its decimals, as in "-0.50".
pub fn write(count: Int, decimals: Decimals) -> Text {
  proved require count > Int.min_value()
  claim result == fixed_point_text(count, decimals)
  claim spells(result, decimals, count)

  proof fixed_point_spells(count, decimals)
  std_decimal.text(count, decimals)
}
