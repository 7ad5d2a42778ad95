import ./helpers { choices_of }

const celsius = Format { width: 9, minimum: 160, maximum: 300, step: 5, decimals: 1, unit: "°C" }

test "steps count from the minimum, and needn't land on the maximum" {
  format = Format { width: 4, minimum: -5, maximum: 6, step: 3 }
  allowed = List.filled_by(41, i => i - 20).filter(value => format.violation(value) is none)
  expect allowed == [-5, -2, 1, 4]
  expect format.violation(6) == :off_step
  expect format.violation(each(Int.min_value(), -8, 7, Int.max_value())) == :out_of_range
}

test "a range has to fit its width" {
  expect range_fits_width(8, 0, 255) and not range_fits_width(8, 0, 256)
  expect range_fits_width(8, -128, 127)
    and not range_fits_width(8, -129, 0)
    and not range_fits_width(8, -1, 128)
  expect range_fits_width(1, -1, 0) and not range_fits_width(1, -1, 1)
  expect range_fits_width(32, 0, 0xffff_ffff) and range_fits_width(32, -0x8000_0000, 0x7fff_ffff)
}

test "the top bit is a sign only if the minimum is negative" {
  signed = Format { width: 8, minimum: -128, maximum: 127 }
  expect signed.encode(-1) == 0xff and signed.encode(-128) == 0x80
  expect signed.decode(0x80) == -128 and signed.decode(0x7f) == 127
  expect Format { width: 8, minimum: 0, maximum: 255 }.decode(0x80) == 128
}

test "a value is read exactly, or not at all" {
  expect celsius.parse(each("21.5", "21.50", "+21.5", "21.5°C")) == 215
  expect celsius.parse("21") == 210
  expect celsius.parse(each("21.55", "21.5°F", "21.5°C°C", "21,5", "°C", "", "9".repeat(30)))
    is none
}

test "a unit is never taken for part of the number" {
  thousands = Format { ..celsius, unit: "e3" }
  expect thousands.parse("2e3") == 20
  expect thousands.parse("2e1") is none

  signed = Format { ..celsius, unit: "-5" }
  expect signed.parse(each("-5", "-5-5")) == -50
}

test "values and ranges are shown in the format's unit" {
  expect celsius.show(-5) == "-0.5°C"
  expect celsius.show_allowed() == "16.0°C to 30.0°C in steps of 0.5°C"
  expect Format { width: 1, minimum: 0, maximum: 1 }.show_allowed() == "0 to 1"
}

test "a value that was shown can be typed back in" (value: Value, decimals: Decimals) {
  format = Format { ..celsius, decimals, unit: each("", "°C", "e3") }
  expect format.parse(format.show(value)) == value
}

fn presets() -> Format {
  Format { ..celsius, choices: choices_of([("warm", 245), ("eco", 180)]) }
}

test "choices are shown in place of the range, lowest first" {
  expect presets().show_allowed() == "one of eco=18.0°C, warm=24.5°C"
}

test "a label is read exactly as it's spelled, with no unit" {
  expect presets().parse(each("warm", "24.5", "+24.50°C")) == 245
  expect presets().parse(each("Warm", "warm°C", "war", "warm ", "+warm", "")) is none
  expect celsius.parse("warm") is none
}

test "a value is only called not a choice if it's in range and on a step" {
  expect presets().violation(each(180, 245)) is none
  expect presets().violation(301) == :out_of_range
  expect presets().violation(181) == :off_step
  expect presets().violation(185) == :not_a_choice
}
