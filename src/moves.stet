// Finds blocks of lines that were removed at one place and added at another.
//
// A window is `min_block` changed lines in a row. A removed window that equals an added one is the
// seed of a block, which grows in both directions over changed lines that no other block has.
import ./anchors { Run }
import ./changes { Change }
import ./hashing
import ./labels

// Fewer lines than this often match by chance.
pub const min_block = 3

const no_window = -1

// Positions here count the old file's lines and then the new one's, as labels do. A line is free if
// it's changed and isn't in a block yet.
type Blocks { line_labels: [Int], old_count: Size, is_free: List<Bool>, found: List<Run> = [] }

// Returns the blocks in the old file's order. No line is in two of them.
pub fn find(line_labels: [Int], old_count: Size, all: [Change], seed: u64) -> List<Run> {
  var blocks = Blocks { line_labels, old_count, is_free: List.filled(line_labels.size, false) }
  var windows = List<Int>()
  for change in all {
    blocks.add_changed(change.old_at, change.old_end, edit windows)
  }

  removed_count = windows.size
  for change in all {
    blocks.add_changed(old_count + change.new_at, old_count + change.new_end, edit windows)
  }

  window_labels = labels.assign(
    windows.size,
    i => line_labels[windows[i]..windows[i] + min_block],
    window => hashing.of_labels(window, seed),
  )

  // Each label has a chain of the removed windows that may still be free.
  var first_copy = List.filled(removed_count, no_window)
  var next_copy = List.filled(removed_count, no_window)
  for i in reverse 0..removed_count { next_copy[i] = replace(edit first_copy[window_labels[i]], i) }

  // A window that was removed several times could be matched to the wrong copy, which would break
  // up a longer block. So those wait for a second pass.
  for allows_repeats in [false, true] {
    for added in removed_count..windows.size {
      label = window_labels[added]
      if label >= removed_count or not blocks.is_window_free(windows[added]) { continue }
      if not allows_repeats and next_copy[label] != no_window { continue }
      edit removed = first_copy[label]
      while removed != no_window and not blocks.is_window_free(windows[removed]) {
        removed = next_copy[removed]
      }

      if removed != no_window { blocks.grow_from(windows[removed], windows[added]) }
    }
  }

  blocks.found.sort_by_int(block => block.old_at)
  take blocks.found
}

// Frees a range of changed lines, and lists where each of its windows starts.
fn Blocks.add_changed(edit self, at: Int, end: Int, edit windows: List<Int>) {
  if end - at < min_block { return }
  @is_free[at..end].fill(true)
  for start in at..=end - min_block { windows.push(start) }
}

fn Blocks.is_window_free(self, at: Int) -> Bool { @is_free[at..at + min_block].all(free => free) }

fn Blocks.can_pair(self, removed: Int, added: Int) -> Bool {
  0 <= removed < @old_count <= added < @line_labels.size
    and @is_free[removed]
    and @is_free[added]
    and @line_labels[removed] == @line_labels[added]
}

fn Blocks.grow_from(edit self, removed: Int, added: Int) {
  var above = 0, below = 0
  while @can_pair(removed - above - 1, added - above - 1) { above += 1 }
  while @can_pair(removed + below, added + below) { below += 1 }
  @is_free[removed - above..removed + below].fill(false)
  @is_free[added - above..added + below].fill(false)
  @found.push(Run {
    old_at: removed - above,
    new_at: added - above - @old_count,
    size: above + below,
  })
}
