// Reads a capture: the text of one connection, with descriptor lines and then report lines.
import io
import ./descriptor { Model }
import ./lines { Lines }
import ./overwrites { Watch }
import ./preamble
import ./syntax { Line, are_all_known, descriptor_in, reports_in }

// `ahead` is the first report, which has to be read to find where the descriptor's lines end.
pub type Capture { pub readonly lines: Lines, ahead: Line?, watch: Watch? }
  claim if @ahead is some(line) { reports_in(@lines.seen) == [line.bytes] }

// The reports that `next_report` has returned so far.
pub spec fn Capture.reports_returned(self) -> [List<u8>?] {
  reports = reports_in(@lines.seen)
  if @ahead is none or reports.is_empty() { reports } else { reports[..reports.size - 1] }
}

// Reads a capture's descriptor. Returns its model, and the capture with every report still to come.
pub fn open(path: Path?) -> (Model, Capture) {
  claim if succeeds {
    descriptor.parse(descriptor_in(result.1.lines.seen)) returns model
      and identical(result.0, model)
  }

  // This lets a caller's claim pass those bytes to `descriptor.parse`.
  claim if succeeds { descriptor_in(result.1.lines.seen).size <= Size.max_items() }

  claim if succeeds { descriptor.has_unique_names(result.0) }
  claim if succeeds {
    result.1.reports_returned().is_empty() and are_all_known(result.1.lines.seen)
  }

  (reader, file) = open_input(path)
  var input = Lines.new(reader)
  (found, first_report) = preamble.read(edit input)
  model = found.model()
  watch = match take file {
    some(open_file) => Watch { file: open_file, descriptor: found.bytes }
    none => none
  }

  (model, Capture { lines: input, ahead: first_report, watch })
}

// Reads standard input if there's no path. Also returns the file if it's a named, ordinary one,
// since only those are checked for an overwrite.
fn open_input(path: Path?) -> (io.Reader, io.File?) {
  file = io.open(path else return (io.stdin(), none))
  if file.stat().kind is not :file { return (file.into_reader(), none) }
  (file.reader(), file)
}

// Returns none at the end of the capture.
pub fn Capture.next_report(edit self) -> Line? {
  // Each report is returned once, in order, and none only at the end of the input.
  claim if succeeds {
    @reports_returned()
      == (old self).reports_returned() + if result is some(line) { [line.bytes] } else { [] }
  }

  claim if succeeds and result is none {
    @lines.has_ended and @reports_returned() == reports_in(@lines.seen)
  }

  claim if succeeds { descriptor_in(@lines.seen) == descriptor_in(old @lines.seen) }

  claim if succeeds and are_all_known(old @lines.seen) { are_all_known(@lines.seen) }

  if @ahead.take() is some(first) { return first }

  // An overwrite may first show as a broken line, or as a file that ends too soon.
  report = read_report(edit @lines) catch e {
    @fail_if_changed()
    fail e
  }

  if report is none { @fail_if_changed() }
  report
}

// Returns none at the end of the input. A second descriptor may be another model's, so the reports
// after it can't be read as this one's.
fn read_report(edit input: Lines) -> Line? {
  line = syntax.next_line(edit input) else return none
  match line.kind {
    :report => line
    :descriptor => fail syntax.fault(
      line.number,
      "a descriptor can't follow a report, since a capture is one connection",
    )
  }
}

fn Capture.fail_if_changed(self) {
  if @watch is some(watch) { watch.check(@lines.bytes_read()) }
}
