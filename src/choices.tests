import ./helpers { choices_of }

// Each number once, labeled as in "n-5".
fn numbered(numbers: [Int]) -> Choices {
  choices_of(Set.of(numbers).map(number => ("n{number}", number)))
}

test "a label is found only as it's spelled" {
  choices = choices_of([("on", 1), ("On", -1)])
  expect choices.number_of("on") == 1 and choices.number_of("On") == -1
  expect choices.number_of(each("ON", "o", "onn", "1", "")) is none
  expect choices.label_of(-1) == "On"
  expect choices.label_of(each(0, 0xffff_ffff)) is none
}

test "every choice is found both ways, and listed lowest first" (values: List<Value>) {
  numbers = values.map(value => Int(value))
  choices = numbered(numbers)
  expect choices.is_empty() == numbers.is_empty()
  expect choices.lowest_first().map(choice => Int(choice.number)) == Set.of(numbers).keys().sorted()
  for number in numbers {
    expect choices.label_of(number) == "n{number}" and choices.number_of("n{number}") == number
  }
}

test "a list fits a range and a step just when each of its numbers does" {
  numbers = [each(-6..=6), each(-6..=6), each(-6..=6)]
  choices = numbered(numbers)
  for minimum in -7..=0 {
    for step in 1..=6 {
      expect choices.are_all_on_step(minimum, 5, step)
        == numbers.all(number => minimum <= number <= 5 and (number - minimum) % step == 0)
    }
  }
}

test "the nearest number is found on each side" (values: List<Value>, other: Value) {
  numbers = values.map(value => Int(value))
  choices = numbered(numbers)
  for start in numbers + [Int(other)] {
    expect choices.number_above(start) == numbers.filter(number => number > start).min()
    expect choices.number_below(start) == numbers.filter(number => number < start).max()
  }
}
