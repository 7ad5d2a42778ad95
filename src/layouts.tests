const switch = Format { width: 1, minimum: 0, maximum: 1 }
const signed = Format { width: 8, minimum: -40, maximum: 60 }

// Bit 0 is power, bits 1 to 3 are padding, bits 4 to 11 are room, and bits 12 to 19 are target.
fn sample() -> Layout {
  var layout = Layout.new()
  layout.add_field("power", :setting, switch)
  layout.add_padding(3)
  layout.add_field("room", :status, signed)
  layout.add_field("target", :setting, signed)
  layout
}

test "fields are packed in the order they're added, around any padding" {
  expect sample().fields.map(field => field.offset) == [0, 4, 12]
  expect sample().bit_count == 20
}

test "a payload is rounded up to whole bytes" {
  var layout = sample()
  expect layout.byte_count() == 3
  layout.add_padding(4)
  expect layout.byte_count() == 3
  layout.add_padding(1)
  expect layout.byte_count() == 4
}

test "each field is read from its own bits" {
  expect sample().fields.map(field => field.read([0xbf, 0x5f, 0xf1])) == [1, -5, 21]
}
