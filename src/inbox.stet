// What a client has sent and the server hasn't yet answered, which is taken out a line at a time.
import ./refusal { Refusal }

pub const max_line_size = 1_024

// A chunk that's smaller than this takes the next bytes too.
const min_chunk_size = 4 << 10

// It's kept in chunks, since one list would need three times its size to grow.
pub type Inbox {
  chunks: Deque<List<u8>> = Deque(),
  position: Size = 0,   // How much of the first chunk has been taken.
  line: List<u8> = [],  // What has been taken of the next line.
}

pub fn Inbox.new() -> Inbox { Inbox {} }

pub fn Inbox.add(edit self, bytes: [u8]) {
  if edit @chunks.last() is some(last) and last.size < min_chunk_size {
    last.extend(bytes)
  } else {
    @chunks.push_back(copy bytes)
  }
}

// Returns the next line without its LF or CR LF, or none if its end hasn't arrived.
pub fn Inbox.next_line(edit self) -> List<u8>? {
  while @chunks.first() is some(chunk) {
    (part, rest) = chunk[@position..].cut('\n')

    // A line that's two bytes over is too long even without a CR, so no more of it is kept.
    @line.extend(part.first_items(max_line_size + 2 - @line.size))
    if rest is none {
      @chunks.pop_front()
      @position = 0
      continue
    }

    @position += part.size + 1
    var line = replace(edit @line, [])
    if line.last() == '\r' { line.pop() }
    if line.size > max_line_size { fail Refusal(:line_too_long) }
    return line
  }

  none
}
