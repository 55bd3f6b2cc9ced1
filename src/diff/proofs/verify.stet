// Shows that checking each batch of the new file is checking all of it.
part of verify

spec fn all_agree(files: Sides, runs: [Run]) -> Bool {
  every run in runs { agrees(files, run) }
}

// Whether a run's lines agree, as far as they're among the new lines `first..limit`.
spec fn agrees_in(files: Sides, run: Run, first: Int, limit: Int) -> Bool {
  files.agree(run.old_at - run.new_at, max(run.new_at, first), min(run.new_at + run.size, limit))
}

spec fn are_same_in(files: Sides, all: [Change], blocks: [Run], first: Int, limit: Int) -> Bool {
  opaque

  (every k in 0..all.size + 1 { is_kept(files, all, k, first, limit) })
    and every block in blocks { agrees_in(files, block, first, limit) }
}

// Whether each block comes after those before it, in the new file.
spec fn rise(blocks: [Run]) -> Bool {
  (every block in blocks { block.size > 0 }) and every j, b in blocks {
    every i in 0..j { blocks[i].new_at + blocks[i].size <= b.new_at }
  }
}

proof fn same_in_batches(files: Sides, all: [Change], blocks: [Run], firsts: [Size], count: Int) {
  require 0 <= count < firsts.size, firsts[0] == 0
  require every k in 0..count { are_same_in(files, all, blocks, firsts[k], firsts[k + 1]) }
  decreases count
  claim are_same_in(files, all, blocks, 0, firsts[count])

  if count > 0 {
    (middle, limit) = (firsts[count - 1], firsts[count])
    same_in_batches(files, all, blocks, firsts, count - 1)
    prove are_same_in(files, all, blocks, middle, limit)
  }
}

proof fn same_in_all(
  files: Sides,
  all: [Change],
  blocks: [Run],
  moved: [Run],
  old_count: Int,
  firsts: [Size],
) {
  require firsts.size > 0, firsts[0] == 0, are_in_order(all, old_count, firsts[firsts.size - 1])
  require every k in 0..firsts.size - 1 {
    are_same_in(files, all, blocks, firsts[k], firsts[k + 1])
  }

  require is_permutation(blocks, moved), every block in moved { is_removed_and_added(all, block) }
  claim keep_only_equal_lines(files, all, firsts[firsts.size - 1])
  claim every block in moved { agrees(files, block) }

  new_count = firsts[firsts.size - 1]
  same_in_batches(files, all, blocks, firsts, firsts.size - 1)
  prove every k, change in all { 0 <= change.new_at and change.new_end <= new_count } by {
    changes.ends_fit(all, old_count, new_count, k)
  }
}
