// Reads lines of text, and remembers them for the proofs.
import io

// The reader is private, so no line can be read without being in `seen`.
pub type Lines {
  reader: io.Reader,
  pub readonly count: Int = 0,
  pub readonly seen: ProofOnly<List<List<u8>>> = proof_only([]),
  pub readonly has_ended: ProofOnly<Bool> = proof_only(false),
}

pub fn Lines.new(take reader: io.Reader) -> Lines {
  claim result.seen.is_empty()

  Lines { reader }
}

pub fn Lines.bytes_read(self) -> Size { @reader.position() }

pub fn Lines.next(edit self) -> List<u8>? {
  claim io.Reader.read_line.calls.size == 1
  claim if succeeds { io.Reader.read_line returned result }
  claim if succeeds { @has_ended == (result is none) }
  claim if succeeds {
    @seen == if result is some(text) { old @seen + [text] } else { old @seen }
  }

  line = @reader.read_line()
  @has_ended = proof_only(line is none)
  if line is some(text) {
    @count += 1
    @seen = proof_only(@seen + [text])
  }

  line
}
