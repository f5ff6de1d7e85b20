// Holds what a client sends while it isn't reading its replies.
//
// Most of that waits in a file that has no name. In memory, it could get a session ended when
// memory is short, and a few paused clients could keep it short for hours.
import file_changes
import io
import ./memory

// How much a client may send before it reads its replies. A full draft's lines take under 13 MB.
const max_size = 16 << 20
const block_size = 64 << 10

// The file's slots are used in turn, so it doesn't grow while a client goes on sending.
const slot_count = max_size / block_size

// A block is only held in memory if it couldn't be written.
type Block = stored(at: Size) | held(List<u8>)

pub type Backlog {
  folder: Path,
  file: io.File? = none,
  next_slot: Size = 0,
  blocks: Deque<Block> = Deque(),
  rest: List<u8> = [],  // What has come since the last whole block.
}

pub fn Backlog.new(take folder: Path) -> Backlog { Backlog { folder } }

// How many bytes may be added now.
pub fn Backlog.room(self) -> Size {
  if @blocks.size >= slot_count { return 0 }
  if @blocks.last() is some(:held(_)) and memory.spare_bytes() == 0 { return 0 }
  block_size - @rest.size
}

pub fn Backlog.add(edit self, bytes: [u8]) {
  require @rest.size + bytes.size <= block_size

  @rest.extend(bytes)
  if @rest.size < block_size { return }
  whole = replace(edit @rest, [])
  block: Block = :stored(@store(whole)) catch _ { :held(whole) }
  @blocks.push_back(block)
}

// Returns where it's stored.
fn Backlog.store(edit self, block: [u8]) -> Size {
  if @file is none { @file = file_changes.create_unnamed(@folder) }
  at = @next_slot * block_size
  (@file else panic("it has just been made")).write_at(at, block)
  @next_slot = (@next_slot + 1) % slot_count
  at
}

// Takes out some of the oldest bytes, and only returns none of them if it's empty.
pub fn Backlog.next(edit self) -> List<u8> {
  match @blocks.pop_front() {
    some(:stored(at)) => {
      file = @file else panic("a stored block has its file")
      file.read_exact(at, block_size) else panic("a block is stored whole")
    }
    some(:held(bytes)) => bytes
    none => {
      @file = none
      @next_slot = 0
      replace(edit @rest, [])
    }
  }
}
