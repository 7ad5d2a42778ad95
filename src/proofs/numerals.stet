// Lemmas about decimal digits.
part of numerals

// An amount only fits in fewer places if its last digit is zero.
proof fn extra_place_is_zero(a: Int, a_places: Int, b: Int, b_places: Int) {
  require a_places > b_places >= 0
  claim if is_same_amount(a, a_places, b, b_places) { a % 10 == 0 }
}

proof fn fixed_point_spells(count: Int, decimals: Decimals) {
  require Int.min_value() < count <= Int.max_value()
  claim spells(fixed_point_text(count, decimals), decimals, count)

  magnitude = max(count, -count)
  whole = decimal(magnitude / pow10(decimals))
  if decimals > 0 {
    rest = magnitude % pow10(decimals)
    fraction = zero_padded(rest, decimals)
    number_reads_back(rest, decimals)
    joined_digits(whole, fraction)
    prove value_of_digits(whole + fraction, 10) == magnitude
    unsigned = whole + "." + fraction
    prove unsigned.find('.') == whole.size
  }
}

proof fn joined_digits(high: [u8], low: [u8]) {
  claim value_of_digits(high + low, 10)
    == value_of_digits(high, 10) * pow10(low.size) + value_of_digits(low, 10)

  if low.size > 0 { joined_digits(high, low[..low.size - 1]) }
}
