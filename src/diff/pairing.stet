// Finds the lines that share a hash, a shard on each core.
//
// If just one old line and one new line have a hash, they may be *presumed* to be equal, since
// comparing every line of a shuffled file would take longer than all the rest. Any other line that
// has an earlier old line's hash is a *suspect*, whose bytes have to be compared.
import parallel
import ../bits { Bits, Ranked }
import ../tuning { batch_bits }
import ./hashed { Hashed, shard_count }
import ./suspects { Suspects }

// A pair is an entry that has the first old line with its hash in place of a key. A suspect's also
// has this bit.
const suspect_bit: u64 = 1 << 63

inline fn pair_of(entry: u64, old_line: Int) -> u64 {
  u64((old_line << batch_bits) | hashed.position(entry))
}

// The pairs are moved into the space of used entries after this many shards.
const shards_per_round = 64

// Replaces each side's entries with its pairs, and returns the old lines that suspects are paired
// with. No line is presumed to equal one in `taken`, and a shard presumes `min_pairs` or none.
pub fn find(edit before: [Hashed], edit after: [Hashed], taken: Bits, min_pairs: Size) -> Bits {
  var originals = Bits.new(before.sum(batch => batch.count))
  var old_stored = List.filled(before.size, 0), new_stored = List.filled(after.size, 0)
  for first in 0..shard_count by shards_per_round {
    shards = parallel.filled_by(shards_per_round, k => {
      search(before, after, first + k, taken, min_pairs)
    })

    var olds = List<Pairs>(), news = List<Pairs>()
    for shard in take shards {
      for line in shard.originals { originals.add(line) }
      if not shard.before.all.is_empty() { olds.push(take shard.before) }
      if not shard.after.all.is_empty() { news.push(take shard.after) }
    }

    store(olds, edit before, edit old_stored)
    store(news, edit after, edit new_stored)
  }

  for k, edit batch in before { batch.entries.truncate(old_stored[k]) }
  for k, edit batch in after { batch.entries.truncate(new_stored[k]) }
  originals
}

// Adds some shards' pairs to the `stored[k]` that batch k has.
fn store(shards: [Pairs], edit batches: [Hashed], edit stored: [Int]) {
  if shards.is_empty() { return }
  parallel.each_index(batches.size, k => {
    var at = stored[k]
    for shard in shards {
      pairs = shard.all[shard.starts[k]..shard.starts[k + 1]]
      batches[k].entries[at..at + pairs.size].copy_from(pairs)
      at += pairs.size
    }

    stored[k] = at
  })
}

// Takes the suspects out of a batch's pairs. Returns their positions among its hashed lines, and
// their old lines in that order.
pub fn take_suspects(edit batch: Hashed) -> Suspects {
  if not has_suspect(batch.entries) { return Suspects {} }
  pairs = batch.entries.filter(pair => pair >= suspect_bit)
  batch.entries.retain(pair => pair < suspect_bit)
  batch.entries.shrink_to_fit()
  lines = Ranked.of(pairs.map(pair => hashed.position(pair)))
  var partners = List.filled(pairs.size, 0)
  for pair in pairs {
    partners[lines.count_before(hashed.position(pair))] = hashed.key(pair - suspect_bit)
  }

  Suspects { lines, partners }
}

simd fn has_suspect(pairs: [u64]) -> Bool {
  var all: u64 = 0
  for pair in pairs { all |= pair }
  all >= suspect_bit
}

// What a shard has on each side.
type Found { before: Pairs = Pairs {}, after: Pairs = Pairs {}, originals: List<Int> = [] }

// Those from batch k begin at `starts[k]`.
type Pairs { all: List<u64> = [], starts: List<Int> = [0] }

// Adds the pair of each of a shard's entries that has one. `pair` is given the entry's index.
inline fn Pairs.fill(edit self, batches: [Hashed], shard: Int, pair: fn(Int) -> u64?) {
  var at = 0
  @starts.reserve_exact(batches.size)
  for batch in batches {
    end = at + batch.shard(shard).size
    for i in replace(edit at, end)..end {
      if pair(i) is some(found) { @all.push(found) }
    }

    @starts.push(@all.size)
  }
}

// One side's entries in a shard, in order, with where each one's batch starts.
type Gathered { entries: List<u64>, firsts: List<Int> }

inline fn Gathered.line(self, index: Int) -> Int {
  @firsts[index] + hashed.position(@entries[index])
}

const batches_ahead = 4

simd fn gather(batches: [Hashed], shard: Int) -> Gathered {
  count = batches.sum(batch => batch.shard(shard).size)
  var entries = List<u64>(), firsts = List<Int>(), first = 0
  entries.reserve_exact(count)
  firsts.reserve_exact(count)
  for k, batch in batches {
    if batches.get(k + batches_ahead) is some(later) {
      wanted = later.shard(shard)
      for i in 0..wanted.size + 7 by 8 { wanted.prefetch(i) }
    }

    part = batch.shard(shard)
    entries.extend(part)
    firsts.grow_by(part.size, first)
    first += batch.count
  }

  Gathered { entries, firsts }
}

// A hash table of the first old entry with each key. A slot has its index plus 1, or else 0.
type Table { entries: [u64], slots: List<u32> }

inline fn Table.slot(self, entry: u64) -> Int {
  key = hashed.key(entry)
  var slot = key & (@slots.size - 1)
  while @slots[slot] != 0 and hashed.key(@entries[Int(@slots[slot]) - 1]) != key {
    slot = (slot + 1) & (@slots.size - 1)
  }

  slot
}

inline fn Table.prefetch(self, entries: [u64], index: Int) {
  @slots.prefetch(hashed.key(entries.get(index + 12) else 0) & (@slots.size - 1))
}

fn search(before: [Hashed], after: [Hashed], shard: Int, taken: Bits, min_pairs: Size) -> Found {
  var found = Found {}
  olds = gather(before, shard)
  if olds.entries.is_empty() { return found }

  // Most slots stay empty, so that the first one that's tried usually settles it.
  slot_count = 4 << u64(olds.entries.size).bit_width()
  var table = Table { entries: olds.entries, slots: List.filled(slot_count, u32(0)) }

  // For each slot's number, how many other lines have its key, as far as 2.
  var others = List.filled(olds.entries.size + 1, u8(0))
  found.before.fill(before, shard, i => {
    table.prefetch(olds.entries, i)
    slot = table.slot(olds.entries[i])
    first = table.slots[slot]
    if first == 0 {
      table.slots[slot] = u32(i + 1)
      return none
    }

    others[first] = 2
    pair_of(olds.entries[i], olds.line(Int(first) - 1)) | suspect_bit
  })

  news = gather(after, shard)
  firsts = List.filled_by(news.entries.size, i => {
    table.prefetch(news.entries, i)
    table.slots[table.slot(news.entries[i])]
  })

  var paired = 0
  for first in firsts {
    if first == 0 { continue }
    others[first] = min(others[first] + 1, 2)
    paired += 1
  }

  // In this order, `taken` is read from start to end.
  var presumable = 0
  for i, edit count in others[1..] {
    if count == 0 { continue }
    if count == 1 and not taken.has(olds.line(i)) {
      presumable += 1
    } else {
      count = 2
      found.originals.push(olds.line(i))
    }
  }

  presumes = presumable >= min_pairs
  if presumable > 0 and not presumes {
    for i, count in others[1..] {
      if count == 1 { found.originals.push(olds.line(i)) }
    }
  }

  found.after.all.reserve_exact(paired)
  found.after.fill(after, shard, i => {
    if firsts[i] == 0 { return none }
    pair = pair_of(news.entries[i], olds.line(Int(firsts[i]) - 1))
    if presumes and others[firsts[i]] == 1 { pair } else { pair | suspect_bit }
  })

  found
}
