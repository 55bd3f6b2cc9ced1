// Helpers for lists that are made in batches.
import parallel

// Returns the total size of none of the items, of the first, of the first two, and so on.
pub fn running_totals<T>(items: [T], size: fn(T) -> Int) -> List<Int> {
  var totals: List<Int> = [0]
  for k, item in items { totals.push(totals[k] + size(item)) }
  totals
}

// Like `flatten`, on all cores. The result is first filled with `zero`.
pub fn joined<T: Plain>(parts: [[T]], zero: T) -> List<T> {
  starts = running_totals(parts, part => part.size)
  var all = List.filled(starts[parts.size], zero)
  parallel.parts(edit all, starts, (k, edit part) => part.copy_from(parts[k]))
  all
}

expect joined(["ab".bytes, "".bytes, "c".bytes], u8(0)) == "abc".bytes
