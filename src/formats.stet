// How a field's value is stored and shown, and which values it may have.
//
// A value is a whole number of the format's smallest unit, so 21.5 is 215 if there's one decimal.
import ./bits { Width }
import ./choices { Choices }
import ./numerals { Decimals }
import ./units { Unit }

// Every value that the widest field can hold, whether it's signed or not.
pub type Value = Int where -(1 << 31) <= it < 1 << 32
pub type Step = Int where 1 <= it < 1 << 32

pub data Format {
  width: Width,
  minimum: Value,
  maximum: Value,
  step: Step = 1,
  decimals: Decimals = 0,
  unit: Unit = "",
  choices: Choices = Choices.new(),
}
  where minimum <= maximum,
    range_fits_width(width, minimum, maximum),
    choices.are_all_on_step(minimum, maximum, step)

pub table Violation | description: Str {
  out_of_range      | "out of range"
  off_step          | "off step"
  not_a_choice      | "not a choice"
}

// A range that has negative values is stored in two's complement. Any other is unsigned.
pub fn range_fits_width(width: Width, minimum: Value, maximum: Value) -> Bool {
  claim if minimum <= maximum {
    spec lowest = if minimum < 0 { -(1 << width) / 2 } else { 0 }
    result == (lowest <= minimum and maximum < lowest + (1 << width))
  }

  if minimum < 0 {
    -(1 << (width - 1)) <= minimum and maximum < 1 << (width - 1)
  } else {
    maximum < 1 << width
  }
}

// Whether a value is in the range, and a whole number of steps above the minimum.
pub spec fn Format.is_on_step(self, value: Int) -> Bool {
  @minimum <= value <= @maximum and (value - @minimum) % @step == 0
}

pub spec fn Format.allows(self, value: Int) -> Bool {
  @is_on_step(value) and (@choices.items().is_empty() or @choices.has_number(value))
}

pub fn Format.violation(self, value: Int) -> Violation? {
  claim (result is none) == @allows(value)
  claim (result == :out_of_range) == (value < @minimum or value > @maximum)
  claim (result == :not_a_choice) == (@is_on_step(value) and not @allows(value))

  if value < @minimum or value > @maximum { return :out_of_range }
  if (value - @minimum) % @step != 0 { return :off_step }
  if not @choices.is_empty() and @choices.label_of(value) is none { return :not_a_choice }
  none
}

// The value that a field's bits stand for, given the unsigned number that they spell.
pub spec fn Format.meaning(self, stored: Int) -> Int {
  if @minimum < 0 and 2 * stored >= 1 << @width { stored - (1 << @width) } else { stored }
}

pub fn Format.decode(self, stored: Int) -> Int {
  require 0 <= stored < 1 << @width

  claim result == @meaning(stored)

  has_sign_bit = @minimum < 0 and stored >= 1 << (@width - 1)
  if has_sign_bit { stored - (1 << @width) } else { stored }
}

pub fn Format.encode(self, value: Int) -> Int {
  require @minimum <= value <= @maximum

  claim 0 <= result < 1 << @width
  claim @meaning(result) == value

  if value < 0 { value + (1 << @width) } else { value }
}

// Whether the text is a numeral for exactly this value, alone or followed by the unit.
pub spec fn Format.spells(self, text: [u8], value: Int) -> Bool {
  numerals.spells(text, @decimals, value)
    or (text.ends_with(@unit) and numerals.spells(text[..text.size - @unit.size], @decimals, value))
}

// Writes a value with its decimals and its unit, as in "21.5°C".
pub fn Format.show(self, value: Value) -> Text {
  claim result == fixed_point_text(value, @decimals) + @unit
  claim @spells(result, value)

  numerals.write(value, @decimals) + @unit
}

// Whether the text is this value's label, or a numeral for it.
pub spec fn Format.denotes(self, text: [u8], value: Int) -> Bool {
  @choices.means(text, value) or @spells(text, value)
}

// Reads a label, or a number with or without its unit. Returns none if it would have to be rounded.
pub fn Format.parse(self, text: Str) -> Value? {
  claim every value: Value { (result == value) == @denotes(text, value) }

  if @choices.number_of(text) is some(number) { return number }

  // The whole text comes first, since a unit such as "-5" is also a numeral.
  count = numerals.read(text, @decimals) else numerals.read(text.trim_suffix(@unit), @decimals)
  Value.of(try count)
}

// Describes the values that are allowed, as in "16.0°C to 30.0°C in steps of 0.5°C".
pub fn Format.show_allowed(self) -> Text {
  if not @choices.is_empty() { return "one of " + @show_choices().join(", ") }
  range = "{@show(@minimum)} to {@show(@maximum)}"
  if @step == 1 and @decimals == 0 { range } else { "{range} in steps of {@show(@step)}" }
}

// Writes each choice, as in "high=1.5h".
fn Format.show_choices(self) -> List<Text> {
  claim result.size == @choices.items().size
  claim every at, choice in @choices.lowest_first() {
    result[at] == choice.label + "=" + fixed_point_text(choice.number, @decimals) + @unit
  }

  @choices.lowest_first().map(choice => "{choice.label}={@show(choice.number)}")
}
