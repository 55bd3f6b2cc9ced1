// Helpers for lists that are made in batches.
import parallel

// Returns the total size of none of the items, of the first, of the first two, and so on.
pub fn running_totals<T>(items: [T], size: fn(T) -> Int) -> List<Int> {
  var totals: List<Int> = [0]
  for k, item in items { totals.push(totals[k] + size(item)) }
  totals
}

// Like `flatten`, on all cores. The result is first filled with `zero`.
pub fn flattened<T: Plain>(parts: [[T]], zero: T) -> List<T> {
  starts = running_totals(parts, part => part.size)
  var all = List.filled(starts[parts.size], zero)
  parallel.parts(edit all, starts, (k, edit part) => part.copy_from(parts[k]))
  all
}

expect flattened(["ab".bytes, "".bytes, "c".bytes], u8(0)) == "abc".bytes

// Returns the first halves of some pairs, and then the second halves.
pub fn unzip<A: Copy + Owned, B: Copy + Owned>(take pairs: List<(A, B)>) -> (List<A>, List<B>) {
  spec all = old pairs
  claim result.0.size == result.1.size == all.size
  claim every k, pair in all {
    identical(result.0[k], pair.0) and identical(result.1[k], pair.1)
  }

  var firsts = List<A>(), seconds = List<B>()
  for (first, second) in take pairs {
    firsts.push(first)
    seconds.push(second)
  }

  (firsts, seconds)
}
