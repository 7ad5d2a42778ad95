// The syntax of one line of a capture: a keyword, bytes in hex, and perhaps a comment.
import codec
import ./lines { Lines }

// These don't end a capture's lines, but Unicode says that they end a line of text.
const other_line_endings: List<Text> = ["\r", "\u{b}", "\u{c}", "\u{85}", "\u{2028}", "\u{2029}"]

// A fault after which the rest of the capture can't be trusted.
pub data BadCapture { message: Text }

// `bytes` is none if the line's hex is damaged.
pub data Line { number: Int, kind: Kind, bytes: List<u8>? }
pub type Kind = descriptor | report

// The bytes of each report in these lines of text, or none where its hex is bad.
pub spec fn reports_in(texts: [List<u8>]) -> [List<u8>?] {
  texts.filter(text => words_in(text).first() == "report").map(text => bytes_in(text))
}

// The bytes of the descriptor in these lines of text.
pub spec fn descriptor_in(texts: [List<u8>]) -> [u8] {
  texts
    .filter(text => words_in(text).first() == "descriptor")
    .flat_map(text => bytes_in(text) else [])
}

// Whether every line is blank, a descriptor or a report. Any other may have been a newer report.
pub spec fn are_all_known(texts: [List<u8>]) -> Bool {
  every text in texts { is_known(text) }
}

spec fn is_known(text: [u8]) -> Bool {
  words = words_in(text)
  (words.is_empty() or words[0] == "descriptor" or words[0] == "report")
    and is_one_line(text.cut('#').1 else [])
}

// Whether a comment is blank from any line ending on, so that no report can be hidden in it.
spec fn is_one_line(comment: [u8]) -> Bool {
  every at, byte in comment {
    byte.is_space() or every ending in other_line_endings { not comment[..at + 1].contains(ending) }
  }
}

spec fn words_in(text: [u8]) -> [[u8]] { text.cut('#').0.word_list() }

// What the words after the first one spell in hex.
spec fn bytes_in(text: [u8]) -> List<u8>? {
  words = words_in(text)
  if words.is_empty() { none } else { hex_bytes(words[1..]) }
}

spec fn hex_bytes(words: [[u8]]) -> List<u8>? {
  if every word in words { codec.is_hex(word) } {
    words.flat_map(word => codec.hex_decoded(word) else [])
  } else {
    none
  }
}

// Returns the next line that isn't blank or just a comment.
pub fn next_line(edit input: Lines) -> Line? {
  claim if succeeds and result is none { input.has_ended }
  claim if succeeds and are_all_known(old input.seen) { are_all_known(input.seen) }
  claim if succeeds {
    reports_in(input.seen)
      == reports_in(old input.seen)
        + if result is some(line) and line.kind is :report { [line.bytes] } else { [] }
  }

  claim if succeeds {
    descriptor_in(input.seen)
      == descriptor_in(old input.seen)
        + if result is some(line) and line.kind is :descriptor { line.bytes else [] } else { [] }
  }

  loop {
    invariant reports_in(input.seen) == reports_in(old input.seen)
    invariant descriptor_in(input.seen) == descriptor_in(old input.seen)
    invariant if are_all_known(old input.seen) { are_all_known(input.seen) }

    text = try input.next()
    if parse_line(text, input.count) is some(line) { return line }
  }
}

// Returns none if the line is blank or just a comment.
fn parse_line(text: [u8], number: Int) -> Line? {
  claim succeeds == is_known(text)
  claim if succeeds {
    if result is some(line) {
      words_in(text).first() == line.kind.name and line.bytes == bytes_in(text)
    } else {
      words_in(text).is_empty()
    }
  }

  (content, comment) = text.cut('#')
  trimmed = (comment else []).trim_end()  // Serial consoles may end a line with CR CR LF.
  if other_line_endings.any(ending => trimmed.contains(ending)) {
    fail fault(number, "a comment has to end with LF or CR LF")
  }

  words = content.words().list()
  keyword = try words.first()
  kind = Kind.all.first_where(known => known.name == keyword)
    else fail fault(number, `expected "descriptor" or "report"`)
  Line { number, kind, bytes: from_hex(words[1..]) }
}

// Each word has to be whole bytes, so that a lost digit can't shift the ones after it.
fn from_hex(words: [[u8]]) -> List<u8>? {
  claim result == hex_bytes(words)

  var bytes = List<u8>()
  for word in words { bytes.append(try codec.from_hex(word)) }
  bytes
}

pub fn fault(line_number: Int, reason: Str) -> BadCapture {
  BadCapture { message: "line {line_number}: {reason}" }
}
