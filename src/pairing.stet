// Finds the lines that share a hash, a shard on each core.
//
// If just one old line and one new line have a hash, they may be *presumed* to be equal, since
// comparing every line of a shuffled file would take longer than all the rest. Any other lines that
// share an old line's hash are *suspects*, whose bytes have to be compared.
import parallel
import ./bits { Bits }
import ./hashed { Hashed, shard_count }
import ./tuning { batch_bits }

// Each side's positions count its hashed lines, from batch to batch.
pub data Suspects { before: Bits, after: Bits }

// The pairs are moved into the space of used entries after this many shards.
const shards_per_round = 64

// Replaces the entries in `after` with the presumed pairs, each of which has the old line in place
// of a key. An old line in `taken` is never in a pair, and a shard has `min_pairs` of them or none.
pub fn find(before: [Hashed], edit after: [Hashed], taken: Bits, min_pairs: Size) -> Suspects {
  old_count = before.sum(batch => batch.count)
  var suspects = Suspects { before: Bits.new(old_count), after: Bits.new(after.sum(b => b.count)) }
  var stored = List.filled(after.size, 0)
  for first in 0..shard_count by shards_per_round {
    shards = parallel.filled_by(shards_per_round, k => {
      search(before, after, first + k, taken, min_pairs)
    })

    after.parallel_each((k, edit batch) => {
      var at = stored[k]
      for shard in shards {
        pairs = shard.pairs_in(k)
        batch.entries[at..at + pairs.size].copy_from(pairs)
        at += pairs.size
      }
    })

    for shard in shards {
      for k in 0..shard.starts.size - 1 { stored[k] += shard.pairs_in(k).size }
      for line in shard.old_suspects { suspects.before.add(line) }
      for line in shard.new_suspects { suspects.after.add(line) }
    }
  }

  for k, edit batch in after { batch.entries.truncate(stored[k]) }
  suspects
}

// The pairs from new batch k begin at `starts[k]`.
type Found {
  pairs: List<u64> = [],
  starts: List<Int> = [],
  old_suspects: List<Int> = [],
  new_suspects: List<Int> = [],
}

inline fn Found.pairs_in(self, batch: Int) -> [u64] {
  if @pairs.is_empty() { [] } else { @pairs[@starts[batch]..@starts[batch + 1]] }
}

// One side's entries in a shard, in order, with where each one's batch starts.
type Gathered { entries: List<u64>, firsts: List<Int> }

inline fn Gathered.line(self, index: Int) -> Int {
  @firsts[index] + hashed.position(@entries[index])
}

const batches_ahead = 4

simd fn gather(batches: [Hashed], shard: Int) -> Gathered {
  count = batches.sum(batch => batch.shard(shard).size)
  var entries = List<u64>(), firsts = List<Int>(), first = 0
  entries.reserve_exact(count)
  firsts.reserve_exact(count)
  for k, batch in batches {
    if batches.get(k + batches_ahead) is some(later) {
      wanted = later.shard(shard)
      for i in 0..wanted.size + 7 by 8 { wanted.prefetch(i) }
    }

    part = batch.shard(shard)
    entries.extend(part)
    firsts.grow_by(part.size, first)
    first += batch.count
  }

  Gathered { entries, firsts }
}

// A hash table of the first old entry with each key. A slot has its index plus 1, or else 0.
type Table { entries: [u64], slots: List<u32> }

inline fn Table.slot(self, entry: u64) -> Int {
  key = hashed.key(entry)
  var slot = key & (@slots.size - 1)
  while @slots[slot] != 0 and hashed.key(@entries[Int(@slots[slot]) - 1]) != key {
    slot = (slot + 1) & (@slots.size - 1)
  }

  slot
}

inline fn Table.prefetch(self, entries: [u64], index: Int) {
  @slots.prefetch(hashed.key(entries.get(index + 12) else 0) & (@slots.size - 1))
}

fn search(before: [Hashed], after: [Hashed], shard: Int, taken: Bits, min_pairs: Size) -> Found {
  var found = Found {}
  olds = gather(before, shard)
  if olds.entries.is_empty() { return found }

  // Most slots stay empty, so that the first one that's tried usually settles it.
  slot_count = 4 << u64(olds.entries.size).bit_width()
  var table = Table { entries: olds.entries, slots: List.filled(slot_count, u32(0)) }

  // For each slot's number, how many other lines have its key, as far as 2.
  var others = List.filled(olds.entries.size + 1, u8(0))
  for i, entry in olds.entries {
    table.prefetch(olds.entries, i)
    slot = table.slot(entry)
    first = table.slots[slot]
    if first == 0 {
      table.slots[slot] = u32(i + 1)
    } else {
      if replace(edit others[first], 2) == 0 { found.old_suspects.push(olds.line(Int(first) - 1)) }
      found.old_suspects.push(olds.line(i))
    }
  }

  news = gather(after, shard)
  firsts = List.filled_by(news.entries.size, i => {
    table.prefetch(news.entries, i)
    table.slots[table.slot(news.entries[i])]
  })

  for first in firsts {
    if first != 0 { others[first] = min(others[first] + 1, 2) }
  }

  // In this order, `taken` is read from start to end.
  var pair_count = 0
  for i, edit count in others[1..] {
    if count != 1 { continue }
    if taken.has(olds.line(i)) { count = 2 } else { pair_count += 1 }
  }

  presumes = pair_count >= min_pairs
  if presumes { found.pairs.reserve_exact(pair_count) }
  var at = 0
  found.starts.push(0)
  for batch in after {
    end = at + batch.shard(shard).size
    for i in replace(edit at, end)..end {
      if firsts[i] == 0 { continue }
      line = olds.line(Int(firsts[i]) - 1)
      if presumes and others[firsts[i]] == 1 {
        found.pairs.push(u64((line << batch_bits) | hashed.position(news.entries[i])))
      } else {
        found.old_suspects.push(line)
        found.new_suspects.push(news.line(i))
      }
    }

    found.starts.push(found.pairs.size)
  }

  found
}
