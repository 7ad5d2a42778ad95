// The descriptor lines that a capture begins with.
import ./descriptor { Model }
import ./lines { Lines }
import ./syntax { BadCapture, Line, are_all_known, descriptor_in, reports_in }

// The descriptor's bytes, and where each line's share of them begins.
pub type Preamble { pub bytes: List<u8>, starts: List<Start> }

data Start { offset: Size, line_number: Int }

// Also returns the first report, if there is one, since it has to be read to find the end.
pub fn read(edit input: Lines) -> (Preamble, Line?) {
  proved require input.seen.is_empty()

  claim if succeeds {
    result.0.bytes == descriptor_in(input.seen) and are_all_known(input.seen)
  }

  claim if succeeds {
    reports_in(input.seen) == if result.1 is some(line) { [line.bytes] } else { [] }
  }

  var bytes = List<u8>(), starts = List<Start>(), first_report: Line? = none
  while syntax.next_line(edit input) is some(line) {
    invariant bytes == descriptor_in(input.seen)
      and reports_in(input.seen).is_empty()
      and first_report is none
      and are_all_known(input.seen)

    if line.kind is :report {
      first_report = line
      break
    }

    starts.push(Start { offset: bytes.size, line_number: line.number })
    bytes.extend(line.bytes else fail syntax.fault(line.number, "expected bytes in hex"))
  }

  if starts.is_empty() {
    fail BadCapture { message: "the capture has to begin with a descriptor" }
  }

  (Preamble { bytes, starts }, first_report)
}

// If the descriptor is malformed, this blames the line where the item at fault begins.
pub fn Preamble.model(self) -> Model {
  claim if succeeds {
    descriptor.parse(@bytes) returns model and identical(result, model)
  }

  descriptor.parse(@bytes) catch e {
    start =
      @starts.last_where(start => start.offset <= e.offset) else panic("the first line starts at 0")
    fail syntax.fault(start.line_number, "{e}")
  }
}
