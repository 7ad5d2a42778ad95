// A lemma about the span of a list's numbers.
part of choices

proof fn span_grows(span: Span, choices: [Choice], new: Choice) {
  claim if span.describes(choices) { span.including(new.number).describes(choices + [new]) }

  wider = span.including(new.number)
  if span.describes(choices) {
    prove every step: Step {
      (wider.spacing % step == 0)
        == every choice in choices + [new] { are_in_step(choice.number, wider.lowest, step) }
    } by {
      // A step divides a greatest common divisor just when it divides both numbers.
      prove (wider.spacing % step == 0)
        == (span.spacing % step == 0 and are_in_step(new.number, span.lowest, step))
    }
  }
}
