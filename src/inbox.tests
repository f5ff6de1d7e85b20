import random

test "lines come out whole and in order, however they arrive" (seed: u32) {
  var rng = random.new(seed), sent = "", expected = List<Text>()
  for i in 0..30 {
    line = "{i}".pad_end([0, 40, 1_023, 1_024, 1_025, 1_026, 9_000][rng.below(7)])
    sent.add(line + ["\n", "\r\n"][rng.below(2)])
    expected.push(if line.size > 1_024 { "ERR line_too_long" } else { line })
  }

  sent.add("unfinished")
  var inbox = Inbox(), at = 0, found = List<Text>()
  while at < sent.size {
    piece = sent.bytes[at..].first_items(1 + rng.below([2, 1_100, 6_000][rng.below(3)]))
    inbox.add(piece)
    at += piece.size
    while at == sent.size or rng.below(2) == 0 {
      line = (inbox.next_line() catch refusal { some(refusal.reply().into_bytes()) }) else break
      found.push(line.utf8_lossy())
    }
  }

  expect found == expected
}
