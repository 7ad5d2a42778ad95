// Where a step up or down leads, from the value that a field has now.
import ./formats { Format, Value }

// A direction's name is the word that's typed for it.
pub table Direction | limit: Str {
  up                | "highest"
  down              | "lowest"
}

// The step that this text asks for, if any. A format with a choice that's labeled like a direction
// has no steps, since its `up` may be the lower number.
pub fn parse(format: Format, text: Str) -> Direction? {
  spec has_steps = not format.choices.has_label("up") and not format.choices.has_label("down")
  claim (result == :up) == (text == "up" and has_steps)
  claim (result == :down) == (text == "down" and has_steps)

  direction = try Direction.from_name(text)
  if Direction.all.any(word => format.choices.number_of(word.name) is not none) { return none }
  direction
}

spec fn Direction.leads(self, from: Int, to: Int) -> Bool {
  if self is :up { to > from } else { to < from }
}

// Whether the format allows no value in this direction.
pub spec fn is_at_limit(format: Format, present: Int, direction: Direction) -> Bool {
  every value: Int {
    not (format.allows(value) and direction.leads(present, value))
  }
}

// Whether going to this value is a move in this direction, past no value that the format allows.
pub spec fn skips_nothing(format: Format, present: Int, direction: Direction, value: Int) -> Bool {
  direction.leads(present, value) and every other: Int {
    not (format.allows(other) and direction.leads(present, other) and direction.leads(other, value))
  }
}

// Whether this value is one step away, or else is the next choice, if there are any.
pub spec fn is_next(format: Format, present: Int, direction: Direction, value: Int) -> Bool {
  if format.choices.items().is_empty() {
    value - present == if direction is :up { format.step } else { -format.step }
  } else {
    format.choices.has_number(value) and skips_nothing(format, present, direction, value)
  }
}

// Returns none if there's nowhere to go. Nothing is rounded, so if a plain number's present value
// isn't allowed, the result may not be either.
pub fn next_value(format: Format, present: Value, direction: Direction) -> Int? {
  claim (result is none) == is_at_limit(format, present, direction)
  claim every value: Int {
    if format.allows(value) {
      (result == value) == is_next(format, present, direction, value)
    }
  }

  claim if result is some(value) and format.allows(present) { format.allows(value) }
  claim if result is some(value) and format.allows(value) {
    skips_nothing(format, present, direction, value)
  }

  Format { minimum, maximum, step, choices, .. } = format
  highest = maximum - (maximum - minimum) % step  // The maximum needn't be on a step.
  prove if choices.is_empty() { format.allows(minimum) and format.allows(highest) }

  match direction {
    :up if not choices.is_empty() => choices.number_above(present)
    :down if not choices.is_empty() => choices.number_below(present)
    :up => if present < highest { present + step } else { none }
    :down => if present > minimum { present - step } else { none }
  }
}
