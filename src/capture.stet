// Reads a capture: the text of one connection, with descriptor lines and then report lines.
import io
import ./descriptor { Model }
import ./lines { Lines }
import ./preamble
import ./syntax { BadCapture, Line, are_all_known, descriptor_in, reports_in }

// `ahead` is the first report, which has to be read to find where the descriptor's lines end.
// `file` is there if it's a named, ordinary file. It's kept open, since another may take its name.
pub type Capture {
  pub readonly lines: Lines,
  ahead: Line? = none,
  file: io.File? = none,
  used_descriptor: List<u8> = [],
}
  claim if @ahead is some(line) { reports_in(@lines.seen) == [line.bytes] }

// The reports that `next_report` has returned so far.
pub spec fn Capture.reports_returned(self) -> [List<u8>?] {
  reports = reports_in(@lines.seen)
  if @ahead is none or reports.is_empty() { reports } else { reports[..reports.size - 1] }
}

// Reads standard input if there's no path.
pub fn Capture.open(path: Path?) -> Capture {
  file = io.open(path else return Capture { lines: Lines.new(io.stdin()) })
  if file.stat().kind is not :file { return Capture { lines: Lines.new(file.into_reader()) } }
  Capture { lines: Lines.new(file.reader()), file }
}

pub fn Capture.read_model(edit self) -> Model {
  proved require @lines.seen.is_empty()

  claim if succeeds {
    descriptor.parse(descriptor_in(@lines.seen)) returns model and identical(result, model)
  }

  claim if succeeds { descriptor.has_unique_names(result) }
  claim if succeeds {
    @reports_returned().is_empty() and are_all_known(@lines.seen)
  }

  (found, first_report) = preamble.read(edit @lines)
  @ahead = first_report
  @used_descriptor = found.bytes
  found.model()
}

// Returns none at the end of the capture.
pub fn Capture.next_report(edit self) -> Line? {
  // Each report is returned once, in order, and none only at the end of the input.
  claim if succeeds {
    @reports_returned()
      == (old self).reports_returned() + if result is some(line) { [line.bytes] } else { [] }
  }

  claim if succeeds and result is none {
    @lines.has_ended and @reports_returned() == reports_in(@lines.seen)
  }

  claim if succeeds { descriptor_in(@lines.seen) == descriptor_in(old @lines.seen) }

  claim if succeeds and are_all_known(old @lines.seen) { are_all_known(@lines.seen) }

  if @ahead.take() is some(first) { return first }

  // An overwrite may first show as a broken line, or as a file that ends too soon.
  report = read_report(edit @lines) catch e {
    @fail_if_changed()
    fail e
  }

  if report is none { @fail_if_changed() }
  report
}

// Returns none at the end of the input. A second descriptor may be another model's, so the reports
// after it can't be read as this one's.
fn read_report(edit input: Lines) -> Line? {
  line = syntax.next_line(edit input) else return none
  match line.kind {
    :report => line
    :descriptor => fail syntax.fault(
      line.number,
      "a descriptor can't follow a report, since a capture is one connection",
    )
  }
}

// If the file no longer begins with the descriptor that was used, its reports may be another
// model's. It's read no further than before, since half of a line may have been appended.
fn Capture.fail_if_changed(self) {
  file = @file else return
  is_same = has_descriptor(file.reader(max_bytes: @lines.bytes_read()), @used_descriptor) catch e {
    match e {
      // It's busy if it has just shrunk.
      BadCapture(_) | io.Error { reason: :busy, .. } => false
      io.Error(error) => fail error
    }
  }

  if not is_same {
    fail BadCapture { message: "the capture changed while it was being read" }
  }
}

fn has_descriptor(take reader: io.Reader, expected: [u8]) -> Bool {
  var input = Lines.new(reader)
  (found, _) = preamble.read(edit input)
  found.bytes == expected
}
