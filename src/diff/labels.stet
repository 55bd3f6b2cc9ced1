// Gives each item a label, which is the position of the first item that equals it. After that,
// comparing two lines is comparing two numbers.
//
// One large hash table would miss the cache on every line, and threads couldn't share it. So there
// are three parallel phases, each of which works on a piece that fits in the cache:
// 1. Each batch of neighboring items is hashed, and sorted into shards by hash.
// 2. Each shard goes through its items in order, and finds the first with each hash.
// 3. Each batch puts those answers in order, and compares every item with the one that it was
//    matched to.
//
// The few items that only shared a hash are then labeled again by their contents. So the labels
// depend on neither the hash nor the threads.
import parallel

// More shards than this would leave too few of a batch's items in each.
const max_shard_bits = 10

// The shards' answers are moved into the space of their entries after this many shards.
const shards_per_round = 32

// An entry is a positive Int with an item's position in its low bits, and part of its hash above.
// An answer has the item's place in its batch in its low bits, and its label above.
type Layout { position_bits: Width, place_bits: Width, shard_count: Size }

type Width = Int where 0 <= it <= 57

const empty_slot = 0

// For each of a shard's entries, the position of the first item with the same hash. Those from
// batch b begin at `batch_starts[b]`.
type Shard { firsts: List<Int>, batch_starts: List<Int> }

// Returns the labels of `item(0)` to `item(count - 1)`. Equal items need equal hashes, and any such
// hash gives the same result. So does any `batch_size`.
pub inline fn assign<T: Key + Plain>(
  count: Size,
  item: pure fn(Int) -> [T],
  hash: pure fn([T]) -> u64,
  batch_size: Size = 1 << 16,
) -> List<Int> {
  require batch_size > 0

  batch_count = count.ceil_div(batch_size)
  layout = Layout {
    position_bits: u64(count).bit_width(),
    place_bits: u64(batch_size).bit_width(),
    shard_count: 1 << min(u64(count / batch_size).bit_width(), max_shard_bits),
  }

  // This holds entries, and then answers, until the third phase replaces them with labels.
  var labels = List.filled(count, 0)
  batch_bounds = List.filled_by(batch_count + 1, batch => min(batch * batch_size, count))
  shard_bounds = parallel.map_parts(edit labels, batch_bounds, (batch, edit entries) => {
    start = batch_bounds[batch]
    hashes = List.filled_by(entries.size, i => hash(item(start + i)))
    layout.sort_into_shards(hashes, start, edit entries)
  })

  for first in 0..layout.shard_count by shards_per_round {
    shards = parallel.filled_by(min(shards_per_round, layout.shard_count), k => {
      layout.match_hashes(labels, shard_bounds, first + k)
    })

    parallel.parts(edit labels, batch_bounds, (batch, edit part) => {
      start = batch_bounds[batch]
      layout.store(shards, batch, start, edit part[shard_bounds[batch][first] - start..])
    })
  }

  collisions = parallel.map_parts(edit labels, batch_bounds, (batch, edit part) => {
    start = batch_bounds[batch]
    layout.collect(edit part)
    var collided = List<Int>()
    for i, label in part {
      if label != start + i and item(label) != item(start + i) { collided.push(start + i) }
    }

    collided
  })

  // If an item differs from the first with its hash, so do all its copies, so they're all here.
  var first_copies = Map<List<T>, Int>()
  for position in collisions.flatten() {
    labels[position] = first_copies.get_or_insert(copy item(position), position)
  }

  labels
}

inline fn Layout.position(self, entry: Int) -> Int { entry & ((1 << @position_bits) - 1) }

inline fn Layout.hash_part(self, entry: Int) -> Int { entry >> @position_bits }

// The shard comes from the hash's low bits, which the entry leaves out.
inline fn Layout.shard(self, hash: u64) -> Int { Int.wrap(hash) & (@shard_count - 1) }

inline fn Layout.entry(self, hash: u64, position: Int) -> Int {
  bits = Int(hash >> 1) | (1 << 62)
  bits - @position(bits) + position
}

// Fills in the entries of the batch that begins at `start`, by shard and then by position. Returns
// where each shard's entries begin in the list of all entries, and where the last ones end.
fn Layout.sort_into_shards(self, hashes: [u64], start: Int, edit entries: [Int]) -> List<Int> {
  var next = List.filled(@shard_count + 1, 0)
  for hash in hashes { next[@shard(hash) + 1] += 1 }
  for shard in 0..@shard_count { next[shard + 1] += next[shard] }
  bounds = next.map(offset => start + offset)
  for i, hash in hashes {
    shard = @shard(hash)
    entries[next[shard]] = @entry(hash, start + i)
    next[shard] += 1
  }

  bounds
}

fn Layout.match_hashes(self, entries: [Int], shard_bounds: [List<Int>], shard: Int) -> Shard {
  var batch_starts: List<Int> = [0], total = 0
  for bounds in shard_bounds {
    total += bounds[shard + 1] - bounds[shard]
    batch_starts.push(total)
  }

  // Over half of the slots stay empty, so a search soon reaches one.
  var slots = List.filled(2 << u64(total).bit_width(), empty_slot), firsts = List<Int>()
  firsts.reserve_exact(total)
  for bounds in shard_bounds {
    for entry in entries[bounds[shard]..bounds[shard + 1]] {
      var slot = @hash_part(entry) & (slots.size - 1)
      while slots[slot] != empty_slot and @hash_part(slots[slot]) != @hash_part(entry) {
        slot = (slot + 1) & (slots.size - 1)
      }

      if slots[slot] == empty_slot { slots[slot] = entry }
      firsts.push(@position(slots[slot]))
    }
  }

  Shard { firsts, batch_starts }
}

// Replaces a batch's entries in these shards, which `part` starts with, by their answers.
fn Layout.store(self, shards: [Shard], batch: Int, start: Int, edit part: [Int]) {
  var next = 0
  for shard in shards {
    for first in shard.firsts[shard.batch_starts[batch]..shard.batch_starts[batch + 1]] {
      part[next] = (first << @place_bits) + (@position(part[next]) - start)
      next += 1
    }
  }
}

// Replaces a batch's answers with their labels, in the items' own order.
fn Layout.collect(self, edit part: [Int]) {
  for answer in copy part {
    part[answer & ((1 << @place_bits) - 1)] = answer >> @place_bits
  }
}
