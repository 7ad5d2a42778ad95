// Notices that a capture's file was overwritten during a run, so that its reports may be another
// model's.
import io
import ./lines { Lines }
import ./preamble
import ./syntax { BadCapture }

// A file, and the descriptor that was read from it. The file is kept open, since another may take
// its name.
pub data Watch { file: io.File, descriptor: List<u8> }

// Fails unless the file still begins with that descriptor. It's read no further than before, since
// half of a line may have been appended.
pub fn Watch.check(self, bytes_read: Size) {
  is_same = begins_with(@file.reader(max_bytes: bytes_read), @descriptor) catch e {
    match e {
      BadCapture(_) | io.Error { reason: :busy, .. } => false  // It's busy if it has just shrunk.
      io.Error(error) => fail error
    }
  }

  if not is_same {
    fail BadCapture { message: "the capture changed while it was being read" }
  }
}

fn begins_with(take reader: io.Reader, descriptor: [u8]) -> Bool {
  var input = Lines.new(reader)
  (found, _) = preamble.read(edit input)
  found.bytes == descriptor
}
