import random
import system { FakeDisk }

with Fs, Disk, FileInfo, FileControl = FakeDisk.new()

// Each block of a stream differs from all the others.
fn stream_block(number: Int) -> List<u8> {
  "{number.zero_pad(7)} ".repeat(block_size / 8).into_bytes()
}

test "a backlog holds 16 MiB, and gives it back in order while its slots are used again" (
  seed: u32,
) {
  set_time_limit(120s)

  // Nothing can be stored in a folder that isn't there.
  io.make_folders("data")
  var backlog = Backlog(each<Path>("data", "missing")), rng = random.new(seed), added = 0, taken = 0
  for _ in 0..3 {
    while backlog.room() > 0 {
      (block, cut) = (stream_block(added), rng.below(block_size))
      backlog.add(block[..cut])
      expect backlog.room() == block_size - cut
      backlog.add(block[cut..])
      added += 1
    }

    expect (added - taken) * block_size == 16 << 20
    expect backlog.file?.size()
      == if backlog.folder.display() == "data" { some(16 << 20) } else { none }
    for _ in 0..=rng.below(added - taken) {
      expect backlog.next() == stream_block(taken)
      taken += 1
    }
  }

  backlog.add("end")
  for number in taken..added { expect backlog.next() == stream_block(number) }
  expect backlog.next() == "end" and backlog.next().is_empty() and backlog.file is none
  expect io.list_names("data").is_empty()
}
