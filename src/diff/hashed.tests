import ./plain_diff { Pair }

test "each line is in its shard, or is a true copy of one that is" (pair: Pair) {
  text = pair.files().1
  lines = text.split_inclusive('\n')
  seed = each(u64(0), pair.seed | 1)
  var collector = Collector.new(seed, pair.widest), seen = Set<Int>()
  collector.add_all(text)
  found = collector.finish()
  for shard in 0..shard_count {
    for entry in found.shard(shard) {
      hash = LineHasher.new(seed).of(lines[position(entry)])
      expect seen.add(position(entry)) and shard_of(hash) == shard and key(hash) == key(entry)
    }
  }

  for at, number in found.copies.numbers {
    if number == 0 { continue }
    original = try found.copies.originals[Int(number) - 1]
    expect seen.add(at) and lines[at] == lines[original] and found.copies.numbers[original] == 0
  }

  expect seen.size == lines.size and found.count == lines.size
}

test "a line that keeps coming up takes two entries" {
  var collector = Collector.new(1, 0)
  collector.add_all("{"x".repeat(each(0, 31, 32, 100))}\n".repeat(5000))
  expect collector.finish().entries.size == 2
}

test "once there are too many common lines, the rest are just hashed" {
  var collector = Collector.new(1, 0)
  count = max_common_lines + 10
  for k in 0..count { collector.add_all("{k}\n".repeat(3)) }
  found = collector.finish()
  expect found.count == 3 * count and found.entries.size == 2 * count + 10
}
