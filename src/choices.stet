// A list of the values that a field may have, each with a label.
//
// Each field and each save keeps the list as it stood, and a descriptor may have any number of
// those and of choices. So copying a list, adding to it and checking it never visit all of it.
part proofs/choices

import siphash
import ./formats { Step, Value }
import ./trie { Trie }

// A label is typed and shown in place of a number, so it mustn't read as one.
pub type Label = Text where it.get(0) is some('a'..='z' | 'A'..='Z')

pub data Choice { number: Value, label: Label }

// `spacing` is the greatest common divisor of the gaps between the numbers, or 0 if there's no gap.
data Span { lowest: Value, highest: Value, spacing: Size }

pub type Choices {
  by_number: Trie<Choice> = :empty,
  by_label: Trie<Choice> = :empty,
  span: Span? = none,
}
  // No number has two labels, and no label has two numbers.
  claim every a in @by_number.items() {
    every b in @by_number.items() { (a.number == b.number) == (a.label == b.label) }
  }

  // Both tries have the same choices, each where a search will find it.
  claim every choice in @by_label.items() { @by_number.items().has(choice) }
  claim every choice in @by_number.items() {
    @by_number.path(number_hash(choice.number)).has(choice)
      and @by_label.path(label_hash(choice.label)).has(choice)
  }

  claim if @span is some(span) {
    span.describes(@by_number.items())
  } else {
    @by_number.items().is_empty()
  }

// The choices, in no particular order.
pub spec fn Choices.items(self) -> [Choice] { @by_number.items() }

pub spec fn Choices.has_number(self, number: Int) -> Bool {
  any choice in @items() { choice.number == number }
}

pub spec fn Choices.has_label(self, label: [u8]) -> Bool {
  any choice in @items() { choice.label == label }
}

pub spec fn Choices.means(self, label: [u8], number: Int) -> Bool {
  any choice in @items() { choice.label == label and choice.number == number }
}

// Whether the choice repeats neither a number nor a label.
pub spec fn Choices.can_add(self, choice: Choice) -> Bool {
  not @has_number(choice.number) and not @has_label(choice.label)
}

pub fn Choices.new() -> Choices {
  claim result.items().is_empty()

  Choices {}
}

pub fn Choices.is_empty(self) -> Bool {
  claim result == @items().is_empty()

  @span is none
}

pub fn Choices.with_choice(self, choice: Choice) -> Choices {
  proved require @can_add(choice)

  claim is_permutation(result.items(), @items() + [choice])

  number = choice.number
  span = @span else Span { lowest: number, highest: number, spacing: 0 }
  proof span_grows(span, @items(), choice)
  Choices {
    by_number: @by_number.with_item(number_hash(number), choice),
    by_label: @by_label.with_item(label_hash(choice.label), choice),
    span: span.including(number),
  }
}

pub fn Choices.label_of(self, number: Int) -> Str? {
  claim if result is some(label) { @means(label, number) } else { not @has_number(number) }

  found = try @by_number.find(number_hash(number), choice => choice.number == number)
  found.label
}

pub fn Choices.number_of(self, label: Str) -> Value? {
  claim (result is not none) == @has_label(label)
  claim every number: Value { (result == number) == @means(label, number) }

  found = try @by_label.find(label_hash(label), choice => choice.label == label)
  found.number
}

// The lowest of the choices' numbers that's above `start`, which needn't be one of them.
pub fn Choices.number_above(self, start: Int) -> Int? {
  claim if result is some(number) { @has_number(number) and number > start }
  claim every choice in @items() {
    if choice.number > start { result is some(number) and number <= choice.number }
  }

  @by_number.least(choice => if choice.number > start { choice.number } else { none })
}

// The highest of the choices' numbers that's below `start`, which needn't be one of them.
pub fn Choices.number_below(self, start: Int) -> Int? {
  claim if result is some(number) { @has_number(number) and number < start }
  claim every choice in @items() {
    if choice.number < start { result is some(number) and number >= choice.number }
  }

  -(try @by_number.least(choice => if choice.number < start { -choice.number } else { none }))
}

// Whether every choice is in this range, and on its step.
pub fn Choices.are_all_on_step(self, minimum: Value, maximum: Value, step: Step) -> Bool {
  claim result == every choice in @items() {
    minimum <= choice.number <= maximum and (choice.number - minimum) % step == 0
  }

  span = @span else return true
  minimum <= span.lowest
    and span.highest <= maximum
    and (span.lowest - minimum) % step == 0
    and span.spacing % step == 0
}

pub fn Choices.lowest_first(self) -> List<Choice> {
  claim is_permutation(result, @items())
  claim every at in 1..result.size { result[at - 1].number <= result[at].number }

  @by_number.list().sorted_by(choice => choice.number)
}

fn number_hash(number: Int) -> u64 { u64.wrap(number) }

// The key needn't be secret, since a trie only gets deep if many hashes agree in all 64 bits.
fn label_hash(label: [u8]) -> u64 { siphash.siphash([0; 16], label) }

spec fn Span.describes(self, choices: [Choice]) -> Bool {
  (any choice in choices { choice.number == @lowest })
    and (any choice in choices { choice.number == @highest })
    and (every choice in choices { @lowest <= choice.number <= @highest })
    and every step: Step {
      (@spacing % step == 0)
        == every choice in choices { are_in_step(choice.number, @lowest, step) }
    }
}

fn Span.including(self, number: Value) -> Span {
  Span {
    lowest: min(@lowest, number),
    highest: max(@highest, number),
    spacing: @spacing.gcd(number - @lowest),
  }
}

// Whether two numbers are a whole number of steps apart.
spec fn are_in_step(a: Int, b: Int, step: Step) -> Bool {
  claim result == ((a - b) % step == 0)

  a.floor_mod(step) == b.floor_mod(step)
}
