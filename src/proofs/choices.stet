// Lemmas about the span of a list's numbers.
part of choices

proof fn span_grows(span: Span, choices: [Choice], new: Choice) {
  claim if span.describes(choices) { span.including(new.number).describes(choices + [new]) }

  wider = span.including(new.number)
  if span.describes(choices) {
    prove every step: Step {
      (wider.spacing % step == 0)
        == every choice in choices + [new] { are_in_step(choice.number, wider.lowest, step) }
    } by {
      divides_gcd(span.spacing, new.number - span.lowest, step)
      prove (wider.spacing % step == 0)
        == (span.spacing % step == 0 and are_in_step(new.number, span.lowest, step))
      prove (choices + [new]).has(new)
      prove every choice in choices { (choices + [new]).has(choice) }
    }
  }
}

proof fn divides_gcd(a: Size, b: Int, step: Step) {
  require Int.min_value() < b <= Int.max_value()
  claim (a.gcd(b) % step == 0) == (a % step == 0 and b % step == 0)

  if a.gcd(b) > 0 {
    divides_multiple(a, a.gcd(b), step)
    divides_multiple(b, a.gcd(b), step)
  }
}

proof fn divides_multiple(multiple: Int, factor: Int, step: Step) {
  require factor > 0, multiple % factor == 0
  claim if factor % step == 0 { multiple % step == 0 }

  if factor % step == 0 {
    size = max(multiple, -multiple)
    multiply_both_sides(factor, factor / step * step, size / factor)
    division_is_unique(size, step, size / factor * (factor / step), 0)
  }
}
