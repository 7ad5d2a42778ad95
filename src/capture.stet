// Reads a capture: the text of one connection, with descriptor lines and then report lines.
import codec
import io
import ./descriptor { Model }

// A fault after which the rest of the capture can't be trusted.
pub data BadCapture { message: Text }

// `bytes` is none if the line's hex is damaged.
pub data Line { number: Int, kind: Kind, bytes: List<u8>? }
pub type Kind = descriptor | report

// `ahead` is the first report, which has to be read to find where the descriptor's lines end.
pub type Capture { reader: io.Reader, lines_read: Int = 0, ahead: Line? = none }

pub fn Capture.new(take reader: io.Reader) -> Capture { Capture { reader } }

pub fn Capture.read_model(edit self) -> Model {
  var bytes = List<u8>(), starts = List<(Size, Int)>()  // Each line's first offset and its number.
  while @next_line() is some(line) {
    if line.kind is :report {
      @ahead = line
      break
    }

    starts.push((bytes.size, line.number))
    bytes.extend(line.bytes else fail fault(line.number, "expected bytes in hex"))
  }

  if starts.is_empty() {
    fail BadCapture { message: "the capture has to begin with a descriptor" }
  }

  descriptor.parse(bytes) catch e {
    (_, number) =
      starts.last_where(((start, _)) => start <= e.offset) else panic("the first line starts at 0")
    fail fault(number, "{e}")
  }
}

// A second descriptor may be another model's, so the reports after it can't be read as this one's.
pub fn Capture.next_report(edit self) -> Line? {
  line = try @next_line()
  if line.kind is :descriptor {
    fail fault(line.number, "a descriptor can't follow a report, since a capture is one connection")
  }

  line
}

// Returns the next line that isn't blank or just a comment.
fn Capture.next_line(edit self) -> Line? {
  if @ahead.take() is some(line) { return line }
  loop {
    text = try @reader.read_line()
    @lines_read += 1
    (content, _) = text.cut('#')
    words = content.words().list()
    keyword = words.first() else continue
    kind = Kind.from_name(keyword.utf8_lossy())
      else fail fault(@lines_read, `expected "descriptor" or "report"`)
    return Line { number: @lines_read, kind, bytes: from_hex(words[1..]) }
  }
}

// Each word has to be whole bytes, so that a lost digit can't shift the ones after it.
fn from_hex(words: [[u8]]) -> List<u8>? {
  var bytes = List<u8>()
  for word in words { bytes.append(try codec.from_hex(word)) }
  bytes
}

fn fault(line_number: Int, reason: Str) -> BadCapture {
  BadCapture { message: "line {line_number}: {reason}" }
}
