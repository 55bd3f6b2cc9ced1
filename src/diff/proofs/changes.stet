// Shows that changes which keep only equal lines turn the old file into the new one.
part of changes

pub proof fn ends_rise(all: [Change], old_count: Int, new_count: Int, i: Int, j: Int) {
  require are_in_order(all, old_count, new_count), 0 <= i <= j <= all.size
  decreases j - i
  claim old_after(all, i) <= old_after(all, j) and new_after(all, i) <= new_after(all, j)

  if i < j { ends_rise(all, old_count, new_count, i, j - 1) }
}

// The first k changes end within both files.
pub proof fn ends_fit(all: [Change], old_count: Int, new_count: Int, k: Int) {
  require are_in_order(all, old_count, new_count), 0 <= k <= all.size
  claim 0 <= old_after(all, k) <= old_count and 0 <= new_after(all, k) <= new_count

  ends_rise(all, old_count, new_count, 0, k)
  ends_rise(all, old_count, new_count, k, all.size)
}

pub spec fn are_right(files: Sides, all: [Change]) -> Bool {
  files.are_known
    and are_in_order(all, line_count(files.before), line_count(files.after))
    and keep_only_equal_lines(files, all, line_count(files.after))
}

pub proof fn rebuild_new_file(files: Sides, all: [Change]) {
  spec (before, after) = (files.before, files.after)

  require are_right(files, all)

  claim applied(before, after, all) == after

  (old_line, new_line) = (old_after(all, all.size), new_after(all, all.size))
  rebuild_start(files, all, all.size)
  ends_fit(all, line_count(before), line_count(after), all.size)
  sides.agree_as_text(files, old_line - new_line, new_line, line_count(after))
}

proof fn rebuild_start(files: Sides, all: [Change], count: Int) {
  spec (before, after) = (files.before, files.after)

  require are_right(files, all), 0 <= count <= all.size
  decreases count

  claim applied_through(before, after, all, count) == text_of(after, 0, new_after(all, count))

  if count > 0 {
    (old_line, new_line, change) =
      (old_after(all, count - 1), new_after(all, count - 1), all[count - 1])
    rebuild_start(files, all, count - 1)
    ends_fit(all, line_count(before), line_count(after), count - 1)
    sides.agree_as_text(files, old_line - new_line, new_line, change.new_at)
  }
}
