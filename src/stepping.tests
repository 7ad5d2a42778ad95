import ./helpers { choices_of }

// It takes -5, -2, 1 and 4.
const trim = Format { width: 5, minimum: -5, maximum: 6, step: 3 }

fn with_choices(pairs: [(Text, Int)]) -> Format { Format { ..trim, choices: choices_of(pairs) } }

test "the two words are in lower case, with nothing after them" {
  expect parse(trim, "up") == :up and parse(trim, "down") == :down
  expect parse(Format { ..trim, unit: "h" }, each("Up", "DOWN", "uph", "up2", "up ", "+up", ""))
    is none
}

test "if either word is a label, neither is a direction" {
  direction = each(Direction.all)
  expect parse(with_choices([(each("up", "down"), -5), ("Down", 4)]), direction.name) is none
  expect parse(with_choices([("upper", -5), ("Down", 4)]), direction.name) == direction
}

test "a plain number moves by its step, as far as the last value that's on one" {
  expect [-5, -2, 1, 4].map(present => next_value(trim, present, :up)) == [-2, 1, 4, none]
  expect [-5, -2, 1, 4].map(present => next_value(trim, present, :down)) == [none, -5, -2, 1]
  expect next_value(Format { ..trim, step: 12 }, -5, each(Direction.all)) is none
}

test "a range that fills its width doesn't wrap round" {
  (minimum, maximum) = each((0, 0xffff_ffff), (-0x8000_0000, 0x7fff_ffff))
  format = Format { width: 32, minimum, maximum, step: each(1, 0xffff_ffff) }
  expect next_value(format, maximum - format.step, :up) == maximum
  expect next_value(format, maximum, :up) is none
  expect next_value(format, minimum, :down) is none
}

test "choices go by their numbers, even from a value that isn't one of them" {
  mode = with_choices([("heat", 4), ("auto", -5), ("cool", -2)])
  starts = [-9, -5, -2, 0, 1, 4, 9]
  expect starts.map(present => next_value(mode, present, :up)) == [-5, -2, 4, 4, 4, none, none]
  expect starts.map(present => next_value(mode, present, :down)) == [none, none, -5, -2, -2, -2, 4]
}
