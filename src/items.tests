import ./helpers { bytes_of }

// Reads an item, which has to use all of the bytes.
fn item(hex: Str) -> Item {
  bytes = bytes_of(hex)
  var input = cursor.new(bytes)
  found = read(edit input)
  expect input.is_at_end()
  found
}

test "each kind of item is read" {
  expect item("11 ff") == :set(:report(255))
  expect item("21 20") == :set(:width(32))
  expect item("31 10") == :set(:minimum(16))
  expect item("42 2c 01") == :set(:maximum(300))
  expect item("51 05") == :set(:step(5))
  expect item("61 09") == :set(:decimals(9))
  expect item("73 c2 b0 43") == :set(:unit("°C"))
  expect item("70") == :set(:unit(""))
  expect item("80") == :save
  expect item("90") == :restore
  expect item("a4 61 5f 2d 31") == :name("a_-1")
  expect item("b2 ff ff") == :padding(65535)
  expect item("c0") == :field(:status)
  expect item("d0") == :field(:setting)
  expect item("e0") == :end
}

test "only a minimum or a maximum has a sign" {
  expect item("30") == :set(:minimum(0))
  expect item("31 d8") == :set(:minimum(-40))
  expect item("34 00 00 00 80") == :set(:minimum(-0x8000_0000))
  expect item("41 ff") == :set(:maximum(-1))
  expect item("42 ff 00") == :set(:maximum(255))
  expect item("45 ff ff ff ff 00") == :set(:maximum(0xffff_ffff))
  expect item("54 ff ff ff ff") == :set(:step(0xffff_ffff))
}

test "a size of 15 or more has a byte of its own" {
  expect item("ae " + "61".repeat(14)) == :name("a".repeat(14))
  expect item("af 0f " + "61".repeat(15)) == :name("a".repeat(15))
  expect item("af ff " + "61".repeat(255)) == :name("a".repeat(255))
}

test "a number outside its item's range is refused" {
  expect item("12 00 01") fails :bad_report
  expect item(each("20", "21 21")) fails :bad_width
  expect item(each("35 ff ff ff 7f ff", "45 00 00 00 00 01")) fails :bad_bound
  expect item(each("50", "55 00 00 00 00 01")) fails :bad_step
  expect item("61 0a") fails :bad_decimals
  expect item("b3 00 00 01") fails :bad_padding
  expect item("36 00 00 00 00 00 00") fails :long_number
}

test "a malformed item is refused" {
  expect item(each("", "21", "42 01", "af", "af 02 61")) fails :truncated
  expect item("00") fails :unknown_tag
  expect item(each("81 00", "91 00", "c1 00", "d1 00", "e1 00")) fails :unexpected_data
}

test "a choice is a number's size, the number and a label" {
  (hex, number) = each(
    ("f3 00", 0),
    ("f4 01 01", 1),
    ("f4 01 ff", -1),
    ("f5 02 ff 00", 255),
    ("f7 04 00 00 00 80", -0x8000_0000),
    ("f8 05 ff ff ff ff 00", 0xffff_ffff),
  )
  expect item("{hex} 6f 6e") == :set(:choice(Choice { number, label: "on" }))
}

test "a choice's data may be empty, or as long as any item's" {
  expect item(each("f0", "ff 00")) == :set(:no_choices)
  expect item("ff ff 00 " + "41".repeat(254))
    == :set(:choice(Choice { number: 0, label: "A".repeat(254) }))
}

test "a malformed choice is refused" {
  expect item(each("f1 00", "f2 01 61", "f2 02 61", "f3 ff 01 61")) fails :short_choice
  expect item("f8 06 00 00 00 00 00 00 61") fails :long_number
  expect item(each("f7 05 ff ff ff 7f ff 61", "f7 05 00 00 00 00 01 61")) fails :bad_choice
  expect item(
    each("f2 00 31", "f2 00 2d", "f3 00 61 3d", "f3 00 61 20", "f3 00 c3 a9")
  ) fails :bad_label
  expect item("f4 01 01 6f") fails :truncated
}

test "a name or a unit can't disguise the output" {
  expect item(each("a0", "a1 31", "a1 2d", "a2 61 3d", "a2 61 20", "a3 61 c3 a9")) fails :bad_name
  expect item(each("71 30", "71 2e", "72 43 20", "71 0a", "71 1b", "71 ff")) fails :bad_unit
  expect item(each("72 c2 a0", "73 e2 80 ae")) fails :bad_unit
}

test "a unit can't make 2 look like another value, or like two fields" {
  expect item("74 e2 80 8b 35") fails :bad_unit  // A zero-width space and 5, which shows as 25.
  expect item("73 ef bc 95") fails :bad_unit  // A full-width 5.
  expect item("72 2c 35") fails :bad_unit  // A decimal comma and 5.
  expect item("74 e2 80 9a 35") fails :bad_unit  // A low quotation mark and 5, which shows as 2,5.
  expect item("76 e3 85 a4 62 3d 31") fails :bad_unit  // A blank Hangul filler and b=1.
}
