// Sorts a file's rows into groups by the hashes of their keys. Rows that have the same key are in
// the same group, but so are a few that don't.
import parallel

// An entry has a row's number in its lowest `row_bits`, and part of its hash above those.
pub type Groups { entries: List<u64>, row_bits: RowBits }

type RowBits = Int where 0 <= it <= 57

// Groups the rows that are wanted. Two files' groups can only be compared if they have the same
// `max_rows`.
pub fn Groups.new(take hashes: List<u64>, max_rows: Size, is_wanted: fn(Int) -> Bool) -> Groups {
  require hashes.size <= max_rows

  row_bits: RowBits = u64(max_rows).bit_width()
  var entries = hashes
  entries.parallel_chunks(1 << 16, (first, edit part) => {
    for i, edit entry in part {
      entry = ((entry <<% row_bits) & (u64.max_value() >> 1)) | u64(first + i)
    }
  })

  entries.retain(entry => is_wanted(row_of(entry, row_bits)))
  parallel.sort_by_int(edit entries, entry => Int(entry >> row_bits))
  Groups { entries, row_bits }
}

inline fn row_of(entry: u64, row_bits: RowBits) -> Int { Int(entry & ((u64(1) << row_bits) - 1)) }

// Some rows that share a hash, in the file's order.
pub type Group { entries: [u64], row_bits: RowBits }

pub inline fn Group.size(self) -> Size { @entries.size }

pub inline fn Group.row(self, k: Int) -> Int { row_of(@entries[k], @row_bits) }

pub fn Group.rows(self) -> List<Int> { List.filled_by(@size(), k => @row(k)) }

inline fn Groups.hash_at(self, at: Int) -> u64 { @entries[at] >> @row_bits }

// Returns the group that starts at `at`, and moves that past it.
inline fn Groups.next(self, edit at: Size) -> Group {
  start = at
  while at < @entries.size and @hash_at(at) == @hash_at(start) { at += 1 }
  Group { entries: @entries[start..at], row_bits: @row_bits }
}

pub inline fn Groups.each<E>(self, visit: fn(Group) fails E) {
  var at: Size = 0
  while at < @entries.size { visit(@next(edit at)) }
}

// Visits the two groups of each hash that's in both files.
pub inline fn each_shared<E>(before: Groups, after: Groups, visit: fn(Group, Group) fails E) {
  require before.row_bits == after.row_bits

  var old_at: Size = 0, new_at: Size = 0
  while old_at < before.entries.size and new_at < after.entries.size {
    (old_hash, new_hash) = (before.hash_at(old_at), after.hash_at(new_at))
    if old_hash == new_hash {
      visit(before.next(edit old_at), after.next(edit new_at))
    } else {
      old_at += Int(old_hash < new_hash)
      new_at += Int(new_hash < old_hash)
    }
  }
}
