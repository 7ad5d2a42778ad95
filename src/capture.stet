// Reads a capture: the text of one connection, with descriptor lines and then report lines.
import codec
import io
import ./descriptor { Model }
import ./lines { Lines }

// These don't end a capture's lines, but Unicode says that they end a line of text.
const other_line_endings: List<Text> = ["\r", "\u{b}", "\u{c}", "\u{85}", "\u{2028}", "\u{2029}"]

// A fault after which the rest of the capture can't be trusted.
pub data BadCapture { message: Text }

// `bytes` is none if the line's hex is damaged.
pub data Line { number: Int, kind: Kind, bytes: List<u8>? }
pub type Kind = descriptor | report

// `ahead` is the first report, which has to be read to find where the descriptor's lines end.
// `file` is there if it's a named, ordinary file. It's kept open, since another may take its name.
pub type Capture {
  pub readonly lines: Lines,
  ahead: Line? = none,
  file: io.File? = none,
  used_descriptor: List<u8> = [],
}
  claim if @ahead is some(line) { reports_in(@lines.seen) == [line.bytes] }

// The bytes of each report in these lines of text, or none where its hex is bad.
pub spec fn reports_in(texts: [List<u8>]) -> [List<u8>?] {
  texts.filter(text => words_in(text).first() == "report").map(text => bytes_in(text))
}

// The bytes of the descriptor in these lines of text.
pub spec fn descriptor_in(texts: [List<u8>]) -> [u8] {
  texts
    .filter(text => words_in(text).first() == "descriptor")
    .flat_map(text => bytes_in(text) else [])
}

// Whether every line is blank, a descriptor or a report. Any other may have been a newer report.
pub spec fn are_all_known(texts: [List<u8>]) -> Bool {
  every text in texts { is_known(text) }
}

spec fn is_known(text: [u8]) -> Bool {
  words = words_in(text)
  (words.is_empty() or words[0] == "descriptor" or words[0] == "report")
    and is_one_line(text.cut('#').1 else [])
}

// Whether a comment is blank from any line ending on, so that no report can be hidden in it.
spec fn is_one_line(comment: [u8]) -> Bool {
  every at, byte in comment {
    byte.is_space() or every ending in other_line_endings { not comment[..at + 1].contains(ending) }
  }
}

spec fn words_in(text: [u8]) -> [[u8]] { text.cut('#').0.word_list() }

// What the words after the first one spell in hex.
spec fn bytes_in(text: [u8]) -> List<u8>? {
  words = words_in(text)
  if words.is_empty() { none } else { hex_bytes(words[1..]) }
}

spec fn hex_bytes(words: [[u8]]) -> List<u8>? {
  if every word in words { codec.is_hex(word) } {
    words.flat_map(word => codec.hex_decoded(word) else [])
  } else {
    none
  }
}

// The reports that `next_report` has returned so far.
pub spec fn Capture.reports_returned(self) -> [List<u8>?] {
  reports = reports_in(@lines.seen)
  if @ahead is none or reports.is_empty() { reports } else { reports[..reports.size - 1] }
}

// Reads standard input if there's no path.
pub fn Capture.open(path: Path?) -> Capture {
  file = io.open(path else return Capture { lines: Lines.new(io.stdin()) })
  if file.stat().kind is not :file { return Capture { lines: Lines.new(file.into_reader()) } }
  Capture { lines: Lines.new(file.reader()), file }
}

pub fn Capture.read_model(edit self) -> Model {
  proved require @lines.seen.is_empty()

  claim if succeeds {
    descriptor.parse(descriptor_in(@lines.seen)) returns model and identical(result, model)
  }

  claim if succeeds { descriptor.has_unique_names(result) }
  claim if succeeds {
    @reports_returned().is_empty() and are_all_known(@lines.seen)
  }

  var bytes = List<u8>(), starts = List<(Size, Int)>()  // Each line's first offset and its number.
  while next_line(edit @lines) is some(line) {
    invariant bytes == descriptor_in(@lines.seen)
      and reports_in(@lines.seen).is_empty()
      and @ahead is none
      and are_all_known(@lines.seen)

    if line.kind is :report {
      @ahead = line
      break
    }

    starts.push((bytes.size, line.number))
    bytes.extend(line.bytes else fail fault(line.number, "expected bytes in hex"))
  }

  if starts.is_empty() {
    fail BadCapture { message: "the capture has to begin with a descriptor" }
  }

  @used_descriptor = bytes
  descriptor.parse(bytes) catch e {
    (_, number) =
      starts.last_where(((start, _)) => start <= e.offset) else panic("the first line starts at 0")
    fail fault(number, "{e}")
  }
}

// A second descriptor may be another model's, so the reports after it can't be read as this one's.
pub fn Capture.next_report(edit self) -> Line? {
  // Each report is returned once, in order, and none only at the end of the input.
  claim if succeeds {
    @reports_returned()
      == (old self).reports_returned() + if result is some(line) { [line.bytes] } else { [] }
  }

  claim if succeeds and result is none {
    @lines.has_ended and @reports_returned() == reports_in(@lines.seen)
  }

  claim if succeeds { descriptor_in(@lines.seen) == descriptor_in(old @lines.seen) }
  claim if succeeds and are_all_known(old @lines.seen) { are_all_known(@lines.seen) }

  if @ahead.take() is some(first) { return first }

  // An overwrite may first show as a broken line, or as a file that ends too soon.
  next = next_line(edit @lines) catch e {
    @fail_if_changed()
    fail e
  }

  if next?.kind == :report { return next }
  @fail_if_changed()
  line = try next
  fail fault(line.number, "a descriptor can't follow a report, since a capture is one connection")
}

// If the file no longer begins with the descriptor that was used, its reports may be another
// model's. It's read no further than before, since half of a line may have been appended.
fn Capture.fail_if_changed(self) {
  file = @file else return
  is_same = has_descriptor(file.reader(max_bytes: @lines.bytes_read()), @used_descriptor) catch e {
    match e {
      BadCapture(_) | io.Error { reason: :busy, .. } => false  // It's busy if it has just shrunk.
      io.Error(error) => fail error
    }
  }

  if not is_same {
    fail BadCapture { message: "the capture changed while it was being read" }
  }
}

fn has_descriptor(take reader: io.Reader, expected: [u8]) -> Bool {
  var input = Lines.new(reader), found = List<u8>()
  while next_line(edit input) is some(line) and line.kind is :descriptor {
    found.extend(line.bytes else return false)
  }

  found == expected
}

// Returns the next line that isn't blank or just a comment.
fn next_line(edit input: Lines) -> Line? {
  claim if succeeds and result is none { input.has_ended }
  claim if succeeds and are_all_known(old input.seen) { are_all_known(input.seen) }
  claim if succeeds {
    reports_in(input.seen)
      == reports_in(old input.seen)
        + if result is some(line) and line.kind is :report { [line.bytes] } else { [] }
  }

  claim if succeeds {
    descriptor_in(input.seen)
      == descriptor_in(old input.seen)
        + if result is some(line) and line.kind is :descriptor { line.bytes else [] } else { [] }
  }

  loop {
    invariant reports_in(input.seen) == reports_in(old input.seen)
    invariant descriptor_in(input.seen) == descriptor_in(old input.seen)
    invariant if are_all_known(old input.seen) { are_all_known(input.seen) }

    text = try input.next()
    if parse_line(text, input.count) is some(line) { return line }
  }
}

// Returns none if the line is blank or just a comment.
fn parse_line(text: [u8], number: Int) -> Line? {
  claim succeeds == is_known(text)
  claim if succeeds {
    if result is some(line) {
      words_in(text).first() == line.kind.name and line.bytes == bytes_in(text)
    } else {
      words_in(text).is_empty()
    }
  }

  (content, comment) = text.cut('#')
  trimmed = (comment else []).trim_end()  // Serial consoles may end a line with CR CR LF.
  if other_line_endings.any(ending => trimmed.contains(ending)) {
    fail fault(number, "a comment has to end with LF or CR LF")
  }

  words = content.words().list()
  keyword = try words.first()
  kind = Kind.from_name(keyword.utf8_lossy())
    else fail fault(number, `expected "descriptor" or "report"`)
  Line { number, kind, bytes: from_hex(words[1..]) }
}

// Each word has to be whole bytes, so that a lost digit can't shift the ones after it.
fn from_hex(words: [[u8]]) -> List<u8>? {
  claim result == hex_bytes(words)

  var bytes = List<u8>()
  for word in words { bytes.append(try codec.from_hex(word)) }
  bytes
}

fn fault(line_number: Int, reason: Str) -> BadCapture {
  BadCapture { message: "line {line_number}: {reason}" }
}
