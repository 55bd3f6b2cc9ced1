// Checks that the bytes have been compared for all that a report will call the same: every line
// outside the changes, and every moved block. So neither a hash nor a bug in the search can leave a
// difference out of a report.
//
// Most lines were compared as the new file was read. The others are read again here.
part proofs/verify

import cores
import ../rereading { LineReader }
import ../scanning { Scanned }
import ./changes {
  Change, are_in_order, follows, is_kept, keep_only_equal_lines, new_after, old_after,
}
import ./matching { Matching }
import ./moves { min_block }
import ./runs { Run, append_run }
import ./sides { Sides }
import ./spans { Spans }

pub data Checker { lines: read Matching, before: read Scanned, after: read Scanned }

// Whether each block was removed at one place and added, unchanged, at the other, and no line is in
// two of them.
pub spec fn have_moved(files: Sides, all: [Change], moved: [Run]) -> Bool {
  (every block in moved { is_removed_and_added(all, block) and agrees(files, block) })
    and every i, a in moved {
      every j, b in moved { i >= j or (ends_before(a, b) and not share_new_lines(a, b)) }
    }
}

spec fn is_removed_and_added(all: [Change], block: Run) -> Bool {
  block.size >= 3
    and (any change in all { change.old_at <= block.old_at <= change.old_end - block.size })
    and (any change in all { change.new_at <= block.new_at <= change.new_end - block.size })
}

spec fn agrees(files: Sides, run: Run) -> Bool {
  files.agree(run.old_at - run.new_at, run.new_at, run.new_at + run.size)
}

spec fn ends_before(a: Run, b: Run) -> Bool { a.old_at + a.size <= b.old_at }

spec fn share_new_lines(a: Run, b: Run) -> Bool {
  a.new_at < b.new_at + b.size and b.new_at < a.new_at + a.size
}

// How many lines are read at a time.
const piece_lines = 1 << 11

pub fn Checker.confirm(self, all: [Change], moved: [Run]) -> Bool {
  spec files = Sides.of(@before.source, @after.source)
  proved require @lines.is_of(@before, @after)
  claim if succeeds and result {
    are_in_order(all, @before.count(), @after.count())
      and keep_only_equal_lines(files, all, @after.count())
      and have_moved(files, all, moved)
  }

  if not check_order(all, @before.count(), @after.count()) { return false }
  if not moved.all(block => is_changed(all, block)) { return false }
  blocks = moved.sorted_by(block => block.new_at)
  if not are_apart(moved, blocks) { return false }
  prove rise(blocks)
  batches = List.filled_by(@lines.after.batches(), k => k)
  verdicts = cores.map(batches, k => @confirm_batch(all, blocks, k))

  // Each verdict is about its own batch's lines, and the batches cover the file.
  prove every k, verdict in verdicts {
    not verdict
      or are_same_in(files, all, blocks, @after.lines.firsts[k], @after.lines.firsts[k + 1])
  }

  is_right = verdicts.all(verdict => verdict)
  proof if is_right {
    same_in_all(files, all, blocks, moved, @before.count(), @after.lines.firsts)
  }

  is_right
}

fn check_order(all: [Change], old_count: Size, new_count: Size) -> Bool {
  claim result == are_in_order(all, old_count, new_count)

  var old_line = 0, new_line = 0
  for change in all {
    kept = change.old_at - old_line
    if kept < 0 or change.new_at - new_line != kept { return false }
    if change.removed() < 0 or change.added() < 0 or change.size() == 0 { return false }
    (old_line, new_line) = (change.old_end, change.new_end)
  }

  old_line <= old_count and old_count - old_line == new_count - new_line
}

// Returns true if a block is long enough, and is within a change on each side.
fn is_changed(all: [Change], block: Run) -> Bool {
  claim if result { is_removed_and_added(all, block) }

  removal =
    all.get(all.partition_point(change => change.old_at <= block.old_at) - 1) else return false
  addition =
    all.get(all.partition_point(change => change.new_at <= block.new_at) - 1) else return false
  block.size >= min_block
    and block.old_end() <= removal.old_end
    and block.new_end() <= addition.new_end
}

// The lists have the same blocks, in the old file's order and in the new one's.
fn are_apart(moved: [Run], blocks: [Run]) -> Bool {
  proved require moved.size == blocks.size
  claim result == every k in 1..moved.size {
    ends_before(moved[k - 1], moved[k])
      and blocks[k - 1].new_at + blocks[k - 1].size <= blocks[k].new_at
  }

  for k in 1..moved.size {
    if moved[k - 1].old_end() > moved[k].old_at or blocks[k - 1].new_end() > blocks[k].new_at {
      return false
    }
  }

  true
}

fn Checker.confirm_batch(self, all: [Change], blocks: [Run], batch: Int) -> Bool {
  spec files = Sides.of(@before.source, @after.source)
  require 0 <= batch < @after.lines.batches()
  proved require @lines.is_of(@before, @after)
    and are_in_order(all, @before.count(), @after.count())
  proved require rise(blocks)
  claim if succeeds and result {
    are_same_in(files, all, blocks, @after.lines.firsts[batch], @after.lines.firsts[batch + 1])
  }

  (first, limit) = (@lines.after.firsts[batch], @lines.after.firsts[batch + 1])
  var runs = List<Run>()
  stretch = Stretch { spans: @lines.spans[batch], first, limit }
  stretch.add_kept(edit runs, all, proof_only(@before.count()), proof_only(@after.count()))
  stretch.add_moved(edit runs, blocks)
  @are_equal(runs)
}

// A batch of the new file, which has the lines in `first..limit`. Its methods list what's still to
// be compared there.
type Stretch { spans: read Spans, first: Size, limit: Size }
  claim not @spans.origin.sides.are_known or @spans.origin.first == @first

fn Stretch.add_kept(
  self,
  edit runs: List<Run>,
  all: [Change],
  old_count: ProofOnly<Size>,
  new_count: ProofOnly<Size>,
) {
  spec files = @spans.origin.sides
  proved require are_in_order(all, old_count, new_count)
  claim if all_agree(files, runs) {
    every k in 0..all.size + 1 { is_kept(files, all, k, @first, @limit) }
  }

  var span = 0
  start = all.partition_point(change => change.new_at <= @first)
  prove every k in 0..start { is_kept(files, all, k, @first, @limit) } by {
    changes.ends_rise(all, old_count, new_count, min(k + 1, start - 1), start - 1)
  }

  for k in start..all.size + 1 {
    (old_at, new_at) = if all.get(k - 1) is some(last) {
      (last.old_end, last.new_end)
    } else {
      (0, 0)
    }

    if new_at >= @limit {
      prove every i in k..all.size + 1 { is_kept(files, all, i, @first, @limit) } by {
        changes.ends_rise(all, old_count, new_count, k, i)
      }

      return
    }

    size = (all.get(k)?.new_at else @limit) - new_at
    @add_uncompared(edit runs, Run { old_at, new_at, size }, edit span)
  }
}

fn Stretch.add_moved(self, edit runs: List<Run>, blocks: [Run]) {
  spec files = @spans.origin.sides
  proved require rise(blocks)
  claim if all_agree(files, runs) {
    all_agree(files, old runs) and every block in blocks { agrees_in(files, block, @first, @limit) }
  }

  var span = 0
  for k in blocks.partition_point(block => block.new_end() <= @first)..blocks.size {
    invariant if all_agree(files, runs) {
      all_agree(files, old runs) and every i in 0..k { agrees_in(files, blocks[i], @first, @limit) }
    }

    if blocks[k].new_at >= @limit { return }
    @add_uncompared(edit runs, blocks[k], edit span)
  }
}

// Adds the parts of `run` that are in the batch, and weren't compared with just those old lines.
// The search for their spans starts at `index`.
inline fn Stretch.add_uncompared(self, edit runs: List<Run>, run: Run, edit index: Int) {
  spec files = @spans.origin.sides
  claim if all_agree(files, runs) {
    all_agree(files, old runs) and agrees_in(files, run, @first, @limit)
  }

  (shift, end) = (run.old_at - run.new_at, min(run.new_end(), @limit))
  var at = max(run.new_at, @first)
  while at < end {
    while @first + @spans.run(index).new_end() <= at { index += 1 }
    span = @spans.run(index)
    (span_at, size) = (@first + span.new_at, min(@first + span.new_end(), end) - at)
    if @spans.kind(index) is not :compared or span_at > at or span.old_at != span_at + shift {
      add_run(edit runs, Run { old_at: at + shift, new_at: at, size }, proof_only(files))
    }

    at += size
  }
}

inline fn add_run(edit runs: List<Run>, run: Run, files: ProofOnly<Sides>) {
  require run.size > 0, runs.is_empty() or runs[runs.size - 1].size > 0
  claim if all_agree(files, runs) { all_agree(files, old runs) and agrees(files, run) }

  append_run(edit runs, run)
}

fn Checker.are_equal(self, runs: [Run]) -> Bool {
  spec files = Sides.of(@before.source, @after.source)
  claim if succeeds and result { all_agree(files, runs) }

  var before = LineReader.new(@before), after = LineReader.new(@after)
  for run in runs {
    shift = run.old_at - run.new_at
    for at in run.new_at..run.new_end() by piece_lines {
      invariant files.agree(shift, run.new_at, min(at, run.new_at + run.size))

      end = min(at + piece_lines, run.new_end())
      if before.text(at + shift, end + shift) != after.text(at, end) { return false }
      proof sides.agree_as_text(files, shift, at, end)
    }
  }

  true
}
