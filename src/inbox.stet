// Cuts what a client sends into lines.
import ./refusal { Refusal }

pub const max_line_size = 1_024

pub type Inbox {
  bytes: List<u8> = [],
  position: Size = 0,   // How many of them have been taken.
  line: List<u8> = [],  // What has been taken of the next line.
}

pub fn Inbox.new() -> Inbox { Inbox {} }

pub fn Inbox.add(edit self, bytes: [u8]) { @bytes.extend(bytes) }

// Returns the next line without its LF or CR LF, or none if its end hasn't arrived.
pub fn Inbox.next_line(edit self) -> List<u8>? {
  (part, rest) = @bytes[@position..].cut('\n')

  // A line that's two bytes over is too long even without a CR, so no more of it is kept.
  @line.extend(part.first_items(max_line_size + 2 - @line.size))
  if rest is none {
    @bytes = []
    @position = 0
    return none
  }

  @position += part.size + 1
  var line = replace(edit @line, [])
  if line.last() == '\r' { line.pop() }
  if line.size > max_line_size { fail Refusal(:line_too_long) }
  line
}
