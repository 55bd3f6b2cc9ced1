// A bit for each line of a file. Unlike lib/bitset's, every search stops at the end of a range.
import ./lists

pub type Bits { words: List<u64> }

pub fn Bits.new(lines: Size) -> Bits { Bits { words: List.filled(lines / 64 + 1, u64(0)) } }

pub inline fn Bits.has(self, line: Int) -> Bool { (@words[line >> 6] >> (line & 63)) & 1 != 0 }

pub inline fn Bits.prefetch(self, line: Int) { @words.prefetch(line >> 6) }

pub inline fn Bits.add(edit self, line: Int) { @words[line >> 6] |= u64(1) << (line & 63) }

// Calls `visit` with each word that `at..end` touches, and a mask of its bits in that range.
inline fn each_word(at: Int, end: Int, visit: fn(Int, u64)) {
  var mask = u64.max_value() <<% (at & 63)
  for word in at >> 6..end >> 6 {
    visit(word, mask)
    mask = u64.max_value()
  }

  visit(end >> 6, mask & ~(u64.max_value() <<% (end & 63)))
}

pub inline fn Bits.add_range(edit self, at: Int, end: Int) {
  each_word(at, end, (word, mask) => { @words[word] |= mask })
}

pub fn Bits.remove_range(edit self, at: Int, end: Int) {
  each_word(at, end, (word, mask) => { @words[word] &= ~mask })
}

// Also adds to `again` those that were there already.
pub inline fn Bits.add_range_noting(edit self, at: Int, end: Int, edit again: Bits) {
  each_word(at, end, (word, mask) => {
    if @words[word] & mask != 0 { again.words[word] |= @words[word] & mask }
    @words[word] |= mask
  })
}

// Adds line `at + k` for each bit k of the mask.
pub inline fn Bits.add_mask(edit self, at: Int, mask: u64) {
  @words[at >> 6] |= mask <<% (at & 63)
  rest = (mask >> 1) >> (63 - (at & 63))
  if rest != 0 { @words[(at >> 6) + 1] |= rest }
}

pub simd fn Bits.add_all(edit self, other: Bits) {
  for i, word in other.words { @words[i] |= word }
}

pub simd fn Bits.add_all_noting(edit self, other: Bits, edit again: Bits) {
  for i, word in other.words { again.words[i] |= @words[i] & word }
  @add_all(other)
}

pub simd fn Bits.remove_all(edit self, other: Bits) {
  for i, word in other.words { @words[i] &= ~word }
}

pub inline fn Bits.count_in(self, at: Int, end: Int) -> Int {
  var count = 0
  each_word(at, end, (word, mask) => { count += (@words[word] & mask).count_ones() })
  count
}

pub fn Bits.list(self) -> List<Int> {
  var lines = List<Int>()
  for i, word in @words {
    var rest = word
    while rest != 0 {
      lines.push(64 * i + rest.trailing_zeros())
      rest &= rest - 1
    }
  }

  lines
}

// Returns `end` if there's none.
pub inline fn Bits.first_in(self, at: Int, end: Int) -> Int {
  var line = at
  while line < end {
    rest = @words[line >> 6] >> (line & 63)
    if rest != 0 { return min(line + rest.trailing_zeros(), end) }
    line = (line | 63) + 1
  }

  end
}

// There has to be one.
pub inline fn Bits.last_before(self, end: Int) -> Int {
  var line = end - 1
  loop {
    rest = @words[line >> 6] <<% (63 - (line & 63))
    if rest != 0 { return line - rest.leading_zeros() }
    line = (line & ~63) - 1
  }
}

// Bits that can quickly say how many of them come before a line.
pub type Ranked { pub readonly bits: Bits, before_word: List<Int> }

pub fn Ranked.new(take bits: Bits) -> Ranked {
  Ranked { before_word: lists.running_totals(bits.words, word => word.count_ones()), bits }
}

// It only takes space for the lines up to the last of these.
pub fn Ranked.of(lines: [Int]) -> Ranked {
  var bits = Bits.new(lines.max() else 0)
  for line in lines { bits.add(line) }
  Ranked.new(bits)
}

pub inline fn Ranked.count_before(self, line: Int) -> Int {
  @before_word[line >> 6] + @bits.count_in(line & ~63, line)
}

// Returns none if the line isn't one of them.
pub inline fn Ranked.rank(self, line: Int) -> Int? {
  if (line >> 6) < @bits.words.size and @bits.has(line) { @count_before(line) } else { none }
}
