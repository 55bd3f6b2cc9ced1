test "a set of bits agrees with a list of counts" (
  ranges: List<(u8, u8)>,
  asked: (u8, u8),
  mask: u64,
) {
  var bits = Bits.new(400), again = Bits.new(400), counts = List.filled(400, 0)
  bits.add_mask(asked.1, mask)
  for k in 0..64 { counts[Int(asked.1) + k] = Int((mask >> k) & 1) }
  for (at, size) in ranges {
    end = Int(at) + size / 2
    bits.add_range_noting(at, end, edit again)
    for edit count in counts[at..end] { count += 1 }
  }

  for line, count in counts {
    expect (bits.has(line), again.has(line)) == (count > 0, count > 1)
  }

  (at, end) = (Int(asked.0), Int(asked.0) + asked.1 / 2)
  expect bits.count_in(at, end) == counts[at..end].count(n => n > 0)
  expect bits.first_in(at, end) == at + (counts[at..end].find_where(n => n > 0) else (end - at))
  if counts[..end].find_last_where(n => n > 0) is some(last) {
    expect bits.last_before(end) == last
  }

  expect Ranked.new(bits).rank(at) == bits.list().find(at)
  bits.remove_range(at, end)
  expect bits.count_in(0, 400) == (counts[..at] + counts[end..]).count(n => n > 0)
}
