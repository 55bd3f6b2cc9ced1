// Hashes a batch's lines, and sorts them into shards by hash. Each shard can then be searched for
// equal lines in a table that fits in the cache.
//
// A line that keeps coming up in the batch, such as a closing brace, becomes a *common line*. Its
// later copies are compared with it at once, and go in no shard.
import masks
import cpu/simd512
import ../bits { Bits }
import ../hashing { LineHasher, Words }
import ../newlines
import ../scanning { Scanned }
import ../source { Source }
import ../tuning { Tuning, batch_bits }

pub const shard_count = 1 << 9

// An entry has a line's position among those that were hashed, and the top of its hash above that.
// The shard comes from the hash's low bits, which the entry leaves out.
const position_mask: u64 = (1 << batch_bits) - 1

pub inline fn position(entry: u64) -> Int { Int(entry & position_mask) }

pub inline fn key(entry_or_hash: u64) -> Int { Int(entry_or_hash >> batch_bits) }

pub inline fn shard_of(hash: u64) -> Int { Int(hash % shard_count) }

// If `numbers[i]` is n and not 0, line i is a copy of the line at `originals[n - 1]`. The list
// stops at the last such line, or soon after it. A common line with no copies has no original.
pub data Copies { numbers: List<u16> = [], originals: List<Int?> = [] }

pub fn Copies.original(self, number: u16) -> Int {
  @originals[Int(number) - 1] else panic("a copy has an original")
}

// Adds the copies and their originals, for a batch whose first line is `first`.
pub simd fn Copies.add_to(self, edit lines: Bits, first: Int) {
  var at: Size = 0
  while at + 64 <= @numbers.size {
    lines.add_mask(first + at, masks.bitmask_x64(k => @numbers[at + k] != 0))
    at += 64
  }

  for i in at..@numbers.size {
    if @numbers[i] != 0 { lines.add(first + i) }
  }

  for original in @originals {
    if original is some(place) { lines.add(first + place) }
  }
}

pub data Hashed { count: Int, entries: List<u64>, shard_starts: List<u32>, copies: Copies }

pub inline fn Hashed.shard(self, shard: Int) -> [u64] {
  @entries[@shard_starts[shard]..@shard_starts[shard + 1]]
}

// Scans a file and hashes all of its lines, on all cores.
pub fn read_file(source: Source, tuning: Tuning) -> (Scanned, List<Hashed>) {
  from source
  claim if succeeds { result.0.covers(source) }

  scanning.scan_all_with(source, tuning, (edit scanner) => {
    var collector = Collector.new(tuning.seed, scanner.batch.from_byte / tuning.batch_bytes)
    while scanner.advance() { collector.add_all(scanner.text()) }

    collector.finish()
  })
}

const max_common_lines = 1 << 13
const common_slots = 4 * max_common_lines
const recent_slots = 1 << 11

type CommonLine { hash: u64, words: Words, text: List<u8>, at: Int, has_copies: Bool = false }

// `hashes` has an item for each line that isn't a copy. `recent` has some of the latest of them,
// and `slots` is a hash table of the common lines' numbers.
pub type Collector {
  hasher: LineHasher,
  recent_shift: Int where 0 <= it < 48,
  pub readonly count: Size = 0,
  hashes: List<u64> = [],
  recent: [u64; recent_slots] = [1; recent_slots],
  slots: List<u16> = [],
  common: List<CommonLine> = [],
  numbers: List<u16> = [],
}

// Two lines that keep pushing each other out of `recent` in one batch won't do so in the next.
pub fn Collector.new(seed: u64, batch: Size) -> Collector {
  Collector { hasher: LineHasher.new(seed), recent_shift: batch * 11 % 48 }
}

// A block's lines are found, hashed and stored in three loops, so that none waits for another.
const block_bytes = 1 << 12

// Until a common line turns up, only one block in this many is searched for one.
const blocks_per_sample = 8

pub simd fn Collector.add_all(edit self, text: [u8]) {
  var at: Size = if text.size < block_bytes / 2 { 0 } else { @add_blocks(text) }
  while at < text.size {
    end = newlines.line_end(text, at)
    @add(text, replace(edit at, end), end)
  }
}

// Adds the lines that end in an LF, and returns their size.
simd fn Collector.add_blocks(edit self, text: [u8]) -> Size {
  simd512.enable()
  var ends = [u16(0); block_bytes + 8], hashes = [u64(0); block_bytes], start: Size = 0
  for block_at in 0..text.size by block_bytes {
    found = newlines.find_ends(text[block_at..].first_items(block_bytes), edit ends)
    var at = start
    for i, end in ends[..found] {
      hashes[i] = @hasher.of_line(text, replace(edit start, block_at + end), block_at + end)
    }

    if @common.is_empty() and block_at % (blocks_per_sample * block_bytes) != 0 {
      @hashes.extend(hashes[..found])
      @count += found
      continue
    }

    for i, end in ends[..found] {
      @store(hashes[i], text, replace(edit at, block_at + end), block_at + end)
    }
  }

  start
}

// Adds the line in `text[at..end]`.
pub inline fn Collector.add(edit self, text: [u8], at: Size, end: Size) {
  @store(@hasher.of_line(text, at, end), text, at, end)
}

inline fn Collector.store(edit self, hash: u64, text: [u8], at: Size, end: Size) {
  if not @common.is_empty() and @add_copy(hash, text, at, end) { return }
  if replace(edit @recent[Int((hash >> @recent_shift) % recent_slots)], hash) == hash {
    @make_common(hash, text[at..end])
  }

  @hashes.push(hash)
  @count += 1
}

// Looks among the last `lines` for the latest that's in one of the first `shards`. Returns its
// hash, and how many lines came after it.
pub fn Collector.latest_in(self, shards: Int, lines: Int) -> (u64, Int)? {
  var index = @hashes.size
  for since in 0..lines {
    if (@numbers.get(@count - 1 - since) else 0) != 0 { continue }
    index -= 1
    if shard_of(@hashes[index]) < shards { return (@hashes[index], since) }
  }

  none
}

// Returns the slot that has this hash, or the empty one where it would go.
inline fn Collector.slot(self, hash: u64) -> Int {
  var slot = key(hash) & (common_slots - 1)
  while @slots[slot] != 0 and @common[Int(@slots[slot]) - 1].hash != hash {
    slot = (slot + 1) & (common_slots - 1)
  }

  slot
}

inline fn Collector.add_copy(edit self, hash: u64, text: [u8], at: Size, end: Size) -> Bool {
  number = @slots[@slot(hash)]
  if number == 0 { return false }
  edit common = @common[Int(number) - 1]
  if not common.is_at(text, at, end) { return false }
  if not common.has_copies { common.has_copies = true }
  if @numbers.size <= @count { @numbers.grow_to(@count + block_bytes, 0) }
  @numbers[@count] = number
  @count += 1
  true
}

inline fn CommonLine.is_at(self, text: [u8], at: Size, end: Size) -> Bool {
  if end - at > hashing.max_short_line { return @text == text[at..end] }
  words = hashing.first_words(text, at, end)
  var differences = u64(@text.size ^ (end - at))
  for k in 0..4 { differences |= words[k] ^ @words[k] }
  differences == 0
}

fn Collector.make_common(edit self, hash: u64, line: [u8]) {
  if @common.size == max_common_lines { return }
  @slots.grow_to(common_slots, 0)
  slot = @slot(hash)
  if @slots[slot] != 0 { return }
  words = hashing.first_words(line, 0, line.size)
  @common.push(CommonLine { hash, words, text: copy line, at: @count })
  @slots[slot] = u16(@common.size)
}

pub fn Collector.finish(take self) -> Hashed {
  var next = [u32(0); shard_count + 1]
  for hash in @hashes { next[shard_of(hash) + 1] += 1 }
  for shard in 0..shard_count { next[shard + 1] += next[shard] }
  shard_starts = next.list()

  var entries = List.filled(@hashes.size, u64(0)), at: Size = 0
  for hash in @hashes {
    while at < @numbers.size and @numbers[at] != 0 { at += 1 }
    edit place = next[shard_of(hash)]
    entries[place] = (hash & ~position_mask) | u64(at)
    place += 1
    at += 1
  }

  originals: List<Int?> = @common.map(line => if line.has_copies { line.at } else { none })
  copies = Copies { numbers: copy @numbers.first_items(@count), originals }
  Hashed { count: @count, entries, shard_starts, copies }
}
