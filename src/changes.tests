import ./formats { Format }
import ./helpers { choices_of }

// Bit 0 is power, bits 1 to 3 are padding, bits 4 to 11 are target, and bits 12 to 15 are fault.
fn change(pairs: [(Text, Text)], latest: [u8]) -> List<u8> {
  var layout = Layout.new()
  layout.add_field("power", :setting, Format { width: 1, minimum: 0, maximum: 1 })
  layout.add_padding(3)
  layout.add_field("target", :setting, Format { width: 8, minimum: -25, maximum: 25, step: 5 })
  layout.add_field("fault", :status, Format { width: 4, minimum: 0, maximum: 3 })
  changed_payload(layout, Map.of_pairs(pairs), latest)
}

test "a change keeps padding, and even values that are out of range" {
  expect change([("power", "0")], [0xff, 0xff]) == [0xfe, 0xff]
  expect change([("target", "0")], [0xff, 0xff]) == [0x0f, 0xf0]
}

test "a negative value stays inside its field" {
  expect change([("target", "-5")], [0, 0]) == [0xb0, 0x0f]
}

test "two settings may share a byte" {
  expect change([("target", "25"), ("power", "1")], [0, 0]) == [0x91, 0x01]
}

test "a status, or a value that the model doesn't take, is refused" {
  expect change([("fault", "0")], [0, 0]) fails :read_only("fault")
  expect change(
    [("target", each("-30", "30", "1", "0.5", "256", "warm", ""))],
    [0, 0],
  ) fails :not_allowed(_, _)
}

test "a field with choices takes just those, by label or by number" {
  choices = choices_of([("auto", 0), ("heat", 4)])
  format = Format { width: 3, minimum: 0, maximum: 5, choices }
  mode = Field { name: "mode", role: :setting, offset: 0, format }
  expect accepted_value(mode, each("heat", "4", "+04.0"), 0) == 4
  expect accepted_value(mode, each("2", "6", "cool", "Heat", ""), 0) fails :not_allowed(_, _)
  expect accepted_value(Field { ..mode, role: :status }, "heat", 0) fails :read_only("mode")
}

test "a plain number that the model doesn't take is stepped, and never rounded" {
  format = Format { width: 8, minimum: 10, maximum: 32, step: 5 }
  delay = Field { name: "delay", role: :setting, offset: 0, format }
  expect accepted_value(delay, "up", 5) == 10 and accepted_value(delay, "down", 35) == 30
  expect accepted_value(delay, "up", each(0, 9, 11, 29)) fails :bad_start(_, :up, _)
  expect accepted_value(delay, "down", each(11, 29, 32, 40)) fails :bad_start(_, :down, _)
  expect accepted_value(delay, "up", each(32, 255)) fails :at_limit(_, :up, _)
  expect accepted_value(delay, "down", each(0, 9)) fails :at_limit(_, :down, _)
}
