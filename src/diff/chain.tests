import random

test "both ways of finding the longest chain give the same totals" (
  seed: u64,
  count: u16,
  longest_block: u8,
) {
  var rng = random.new(seed)
  var blocks =
    List.filled_by(count % 2000, i => block(300 * i, 1 + rng.below(Int(longest_block) + 1)))
  rng.shuffle(edit blocks[rng.below(blocks.size + 1)..])
  var by_block = blocks.chunks(100).map(chunk => copy chunk)
  var by_line = copy by_block
  expect totals_by_block(edit by_block) == totals_by_line(edit by_line, 300 * blocks.size)
  expect by_block == by_line
}
