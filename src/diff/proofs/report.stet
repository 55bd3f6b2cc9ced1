// Shows that each piece of a report takes its reader from one place to the next.
part of report

// All that decides a report's hunks.
spec data Layout { files: Sides, all: List<Change>, context: Int }

spec fn Hunks.layout(self) -> Layout {
  Layout {
    files: Sides.of(@compared.before.source, @compared.after.source),
    all: @all,
    context: @context,
  }
}

spec fn Layout.is_right(self) -> Bool {
  changes.are_right(@files, @all)
    and @context >= 0
    and max(line_count(@files.before), line_count(@files.after)) <= Size.largest()
}

spec fn Layout.change(self, k: Int) -> Change { @all.get(k) else Change.whole(0, 0) }

spec fn Layout.joins(self, k: Int) -> Bool {
  0 < k < @all.size and @all[k].old_at - @all[k - 1].old_end <= 2 * @context
}

spec fn Layout.above(self, k: Int) -> Int {
  if @joins(k) {
    @change(k).old_at - @change(k - 1).old_end
  } else {
    min(@context, @change(k).old_at)
  }
}

spec fn Layout.below(self, k: Int) -> Int {
  if k < 0 or @joins(k + 1) {
    0
  } else {
    min(@context, line_count(@files.before) - @change(k).old_end)
  }
}

spec fn Layout.row_count(self, k: Int) -> Int {
  change = @change(k)
  @above(k) + change.old_end - change.old_at + change.new_end - change.new_at + @below(k)
}

// The last change in the hunk that has change k.
spec fn Layout.last_with(self, k: Int) -> Int {
  decreases @all.size - k
  claim result >= k and (result == k or result < @all.size) and not @joins(result + 1)

  if @joins(k + 1) { @last_with(k + 1) } else { k }
}

// Where a reader is after some of a change's rows.
spec fn Layout.inside(self, k: Int, row: Int) -> Progress {
  (change, last, above) = (@change(k), @last_with(k), @above(k))
  removed = min(max(row - above, 0), change.old_end - change.old_at)
  added =
    min(max(row - above - (change.old_end - change.old_at), 0), change.new_end - change.new_at)
  (old_line, new_line) =
    (change.old_at - above + row - added, change.new_at - above + row - removed)
  Progress {
    old_line,
    new_line,
    old_left: @change(last).old_end + @below(last) - old_line,
    new_left: @change(last).new_end + @below(last) - new_line,
  }
}

// Where a reader is at a place. One that starts a hunk comes before its header.
spec fn Layout.at(self, k: Int, row: Int) -> Progress {
  opaque

  if row > 0 or @joins(k) { return @inside(k, row) }
  Progress {
    old_line: old_after(@all, k) + @below(k - 1),
    new_line: new_after(@all, k) + @below(k - 1),
  }
}

spec fn Layout.has(self, place: RowAt) -> Bool {
  0 <= place.change <= @all.size
    and (place.row == 0 or (place.change < @all.size and 0 < place.row < @row_count(place.change)))
}

spec fn Layout.is_job(self, job: (RowAt, RowAt)) -> Bool {
  (start, end) = job
  @has(start)
    and @has(end)
    and (start.change < end.change or (start.change == end.change and start.row <= end.row))
}

// Whether the jobs follow one another, from the first hunk's header to `end`.
spec fn Layout.are_jobs(self, jobs: [(RowAt, RowAt)], end: RowAt) -> Bool {
  (jobs.first()?.0 else end) == RowAt { change: 0, row: 0 } and every k, job in jobs {
    (not @files.are_known or @is_job(job)) and job.1 == (jobs.get(k + 1)?.0 else end)
  }
}

spec fn Layout.is_text_of(self, job: (RowAt, RowAt), text: [u8]) -> Bool {
  goes(@files, text, @at(job.0.change, job.0.row), @at(job.1.change, job.1.row))
}

// Whether these hunks make the rest of the new file.
spec fn finish(files: Sides, hunks: [u8], now: Progress) -> Bool {
  format.made_by(files.before, hunks, now)
    == some(files.after[start_of(files.after, now.new_line)..])
}

// Any bytes, of any size.
spec data Rest { bytes: List<u8> }

// Whether the text takes a reader from one place to another, and makes the new lines between them.
spec fn goes(files: Sides, text: [u8], start: Progress, end: Progress) -> Bool {
  opaque

  not files.are_known or every rest: Rest {
    not finish(files, rest.bytes, end) or finish(files, text + rest.bytes, start)
  }
}

proof fn go_nowhere(files: Sides, now: Progress) { claim goes(files, [], now, now) }

proof fn go_and_finish(files: Sides, text: [u8], start: Progress, end: Progress, rest: Rest) {
  require files.are_known, goes(files, text, start, end), finish(files, rest.bytes, end)
  claim finish(files, text + rest.bytes, start)
}

proof fn go_on(
  files: Sides,
  text: [u8],
  start: Progress,
  middle: Progress,
  more: [u8],
  end: Progress,
) {
  require goes(files, text, start, middle), goes(files, more, middle, end)
  claim goes(files, text + more, start, end)

  prove every rest: Rest {
    if files.are_known and finish(files, rest.bytes, end) {
      finish(files, text + more + rest.bytes, start)
    }
  } by {
    go_and_finish(files, more, middle, end, rest)
    go_and_finish(files, text, start, middle, Rest { bytes: more + rest.bytes })
    prove text + more + rest.bytes == text + (more + rest.bytes)
  }
}

spec fn after_rows(now: Progress, mark: u8, count: Int) -> Progress {
  (olds, news) = (if mark == '+' { 0 } else { count }, if mark == '-' { 0 } else { count })
  Progress {
    old_line: now.old_line + olds,
    new_line: now.new_line + news,
    old_left: now.old_left - olds,
    new_left: now.new_left - news,
  }
}

// Whether the hunk and the files have room for these rows, and unchanged ones really are.
spec fn can_add(files: Sides, now: Progress, mark: u8, count: Int) -> Bool {
  end = after_rows(now, mark, count)
  count >= 0
    and mark is ' ' | '-' | '+'
    and min(min(now.old_line, now.new_line), min(end.old_left, end.new_left)) >= 0
    and end.old_line <= line_count(files.before)
    and end.new_line <= line_count(files.after)
    and (mark != ' ' or files.agree(now.old_line - now.new_line, now.new_line, end.new_line))
}

// The file that a row's line comes from, and which of its lines that is.
spec fn file_for(files: Sides, mark: u8) -> [u8] {
  if mark == '+' { files.after } else { files.before }
}

spec fn line_for(now: Progress, mark: u8) -> Int {
  if mark == '+' { now.new_line } else { now.old_line }
}

proof fn go_by_row(files: Sides, now: Progress, mark: u8) {
  spec line = line_of(file_for(files, mark), line_for(now, mark))
  spec text = format.marked(mark, line)

  require files.are_known, can_add(files, now, mark, 1)

  claim goes(files, text, now, now.after(mark))

  lines.line_shape(file_for(files, mark), line_for(now, mark))
  if mark == ' ' { prove files.same(now.old_line, now.new_line) }

  prove every rest: Rest {
    if finish(files, rest.bytes, now.after(mark)) { finish(files, text + rest.bytes, now) }
  } by {
    format.lead_by_line(files.before, text + rest.bytes, now, mark, line)
  }
}

// Whether `loaded` has the file's bytes from `offset`, as far as `end` or further.
spec fn has_bytes(loaded: [u8], bytes: [u8], offset: Int, end: Int) -> Bool {
  0 <= offset
    and end <= offset + loaded.size <= bytes.size
    and loaded == bytes[offset..offset + loaded.size]
}

proof fn take_line(loaded: [u8], bytes: [u8], offset: Int, line: Int) {
  spec at = start_of(bytes, line) - offset

  require 0 <= line, 0 <= at, has_bytes(loaded, bytes, offset, start_of(bytes, line + 1))

  claim end_from(loaded, at) == start_of(bytes, line + 1) - offset
  claim loaded[at..end_from(loaded, at)] == line_of(bytes, line)

  lines.end_is(loaded, at, start_of(bytes, line + 1) - offset)
}

// What's known of change k's rows.
proof fn rows_fit(layout: Layout, k: Int) {
  spec (files, change, last) = (layout.files, layout.change(k), layout.last_with(k))
  spec (above, below) = (layout.above(k), layout.below(k))

  require layout.is_right(), 0 <= k < layout.all.size

  claim changes.follows(change, old_after(layout.all, k), new_after(layout.all, k))
  claim 0
    <= above
    <= change.old_at
      - old_after(layout.all, k)
      - (if layout.joins(k) { 0 } else { layout.below(k - 1) })
  claim 0 <= old_after(layout.all, k)
    and 0 <= new_after(layout.all, k)
    and 0 <= below
    and 0 <= layout.below(k - 1)
  claim change.old_end + below
    <= layout.change(last).old_end + layout.below(last)
    <= line_count(files.before)
  claim change.new_end + below
    <= layout.change(last).new_end + layout.below(last)
    <= line_count(files.after)
  claim files.agree(change.old_at - change.new_at, new_after(layout.all, k), change.new_at)
  claim files.agree(change.old_end - change.new_end, change.new_end, change.new_end + below)

  kept_after(layout, k - 1)
}

// The same, of the lines after it.
proof fn kept_after(layout: Layout, k: Int) {
  spec (files, all) = (layout.files, layout.all)
  spec (old_line, new_line) = (old_after(all, k + 1), new_after(all, k + 1))
  spec end = all.get(k + 1)?.new_at else line_count(files.after)

  require layout.is_right(), -1 <= k < all.size

  claim 0 <= old_line and 0 <= new_line and 0 <= layout.below(k)
  claim old_line + layout.below(k) <= line_count(files.before)
  claim new_line + layout.below(k) <= end <= line_count(files.after)
  claim files.agree(old_line - new_line, new_line, end)

  changes.ends_fit(all, line_count(files.before), line_count(files.after), k + 1)
}

// The rows from `first` to `last` have one mark, and a reader can take them.
spec fn Layout.are_rows(self, k: Int, mark: u8, first: Int, last: Int) -> Bool {
  can_add(@files, @inside(k, first), mark, last - first)
    and after_rows(@inside(k, first), mark, last - first) == @inside(k, last)
}

proof fn rows_of_one_kind(layout: Layout, k: Int, mark: u8, first: Int, last: Int) {
  spec (above, count) = (layout.above(k), layout.row_count(k))
  spec (added_row, below_row) =
    (above + layout.change(k).old_end - layout.change(k).old_at, count - layout.below(k))

  require layout.is_right(),
    0 <= k < layout.all.size,
    0 <= first <= last <= count,
    mark is ' ' | '-' | '+'
  require first == last or match mark {
    '-' => above <= first and last <= added_row
    '+' => added_row <= first and last <= below_row
    else => last <= above or below_row <= first
  }

  claim layout.are_rows(k, mark, first, last)

  rows_fit(layout, k)
}

// A change's last row leads to the place where the next one starts.
proof fn rows_end(layout: Layout, k: Int) {
  require layout.is_right(), 0 <= k < layout.all.size
  claim layout.row_count(k) > 0 and layout.inside(k, layout.row_count(k)) == layout.at(k + 1, 0)

  rows_fit(layout, k)
}

spec fn range_text(at: Int, size: Int) -> [u8] {
  signed_decimal(if size == 0 { at } else { at + 1 })
    + if size == 1 { [] } else { [','] + signed_decimal(size) }
}

spec fn header_text(hunk: Progress) -> [u8] {
  "@@ -"
    + range_text(hunk.old_line, hunk.old_left)
    + " +"
    + range_text(hunk.new_line, hunk.new_left)
    + " @@\n"
}

proof fn range_reads_back(at: Int, size: Int) {
  spec text = range_text(at, size)

  require 0 <= at, 0 <= size, at + size <= Size.largest()

  claim format.range_of(text) == some((at, size))
  claim every byte in text { byte != ' ' and byte != '\n' }

  number_reads_back(size, 0)
}

proof fn header_reads_back(hunk: Progress) {
  spec text = header_text(hunk)

  require min(min(hunk.old_line, hunk.old_left), min(hunk.new_line, hunk.new_left)) >= 0
  require max(hunk.old_line + hunk.old_left, hunk.new_line + hunk.new_left) <= Size.largest()

  claim format.header_of(text) == some(hunk) and lines.is_line(text)

  (olds, news) =
    (range_text(hunk.old_line, hunk.old_left), range_text(hunk.new_line, hunk.new_left))
  range_reads_back(hunk.old_line, hunk.old_left)
  range_reads_back(hunk.new_line, hunk.new_left)
  ranges = olds + " +" + news
  prove text.strip_prefix("@@ -") == some(ranges + " @@\n")
}

proof fn go_by_header(layout: Layout, k: Int) {
  spec (files, now, hunk) = (layout.files, layout.at(k, 0), layout.inside(k, 0))
  spec text = header_text(hunk)

  require layout.is_right(), 0 <= k < layout.all.size, not layout.joins(k)

  claim goes(files, text, now, hunk)

  rows_fit(layout, k)
  header_reads_back(hunk)
  sides.agree_as_text(files, now.old_line - now.new_line, now.new_line, hunk.new_line)

  // The line above the hunk ends in an LF, since one of the files goes on after it.
  if now.old_line < hunk.old_line {
    prove files.same(hunk.old_line - 1, hunk.new_line - 1)
    unfold files.same(hunk.old_line - 1, hunk.new_line - 1)
    lines.line_shape(files.before, hunk.old_line - 1)
    lines.line_shape(files.after, hunk.new_line - 1)
  }

  prove every rest: Rest {
    if finish(files, rest.bytes, hunk) { finish(files, text + rest.bytes, now) }
  } by {
    format.lead_by_header(files.before, text + rest.bytes, now, text, hunk)
  }
}

proof fn go_through(layout: Layout, jobs: [(RowAt, RowAt)], texts: [List<u8>], end: RowAt) {
  require layout.are_jobs(jobs, end), jobs.size == texts.size
  require every k, job in jobs { layout.is_text_of(job, texts[k]) }
  decreases jobs.size
  claim goes(layout.files, concatenated(texts), layout.at(0, 0), layout.at(end.change, end.row))

  if jobs.last() is some((middle, _)) {
    count = jobs.size - 1
    go_through(layout, jobs[..count], texts[..count], middle)
    go_on(
      layout.files,
      concatenated(texts[..count]),
      layout.at(0, 0),
      layout.at(middle.change, middle.row),
      texts[count],
      layout.at(end.change, end.row),
    )
  }
}

proof fn hunks_make_new_file(layout: Layout, hunks: [u8]) {
  spec (files, end) = (layout.files, layout.at(layout.all.size, 0))

  require layout.is_right(), goes(files, hunks, layout.at(0, 0), end)

  claim format.made_by(files.before, hunks, Progress {}) == some(files.after)

  kept_after(layout, layout.all.size - 1)
  sides.agree_as_text(files, end.old_line - end.new_line, end.new_line, line_count(files.after))
  lines.start_at_boundary(files.before, files.before.size)
  lines.start_at_boundary(files.after, files.after.size)
}

// Whether a reader passes over this text on its way to the names.
spec fn is_passed_over(text: [u8]) -> Bool {
  every rest: Rest {
    format.after_names(text + rest.bytes) == format.after_names(rest.bytes)
  }
}

// Whether the hunks come right after this text.
spec fn comes_before_hunks(text: [u8]) -> Bool {
  text.size > 0 and every rest: Rest { format.after_names(text + rest.bytes) == some(rest.bytes) }
}

spec fn is_whole_line(text: [u8], prefix: [u8]) -> Bool {
  text.starts_with(prefix) and lines.is_line(text) and text.ends_with("\n")
}

proof fn pass_line(line: [u8], rest: [u8]) {
  require lines.is_line(line), line.ends_with("\n")
  claim format.after_line(line + rest) == some(rest)

  lines.end_is(line + rest, 0, line.size)
}

proof fn pass_over_move(text: [u8], line: [u8]) {
  require is_passed_over(text), is_whole_line(line, format.moved_prefix)
  claim is_passed_over(text + line)

  prove every rest: Rest {
    format.after_names(text + line + rest.bytes) == format.after_names(rest.bytes)
  } by {
    more = Rest { bytes: line + rest.bytes }
    pass_line(line, rest.bytes)
    prove text + line + rest.bytes == text + more.bytes
      and more.bytes.starts_with(format.moved_prefix)
  }
}

proof fn pass_over_names(text: [u8], first: [u8], second: [u8]) {
  require is_passed_over(text), is_whole_line(first, "--- "), is_whole_line(second, "+++ ")
  claim comes_before_hunks(text + first + second)

  prove every rest: Rest {
    format.after_names(text + first + second + rest.bytes) == some(rest.bytes)
  } by {
    more = Rest { bytes: first + (second + rest.bytes) }
    pass_line(first, second + rest.bytes)
    pass_line(second, rest.bytes)
    prove text + first + second + rest.bytes == text + more.bytes and more.bytes[0] == '-'
    prove more.bytes.starts_with("--- ") and (second + rest.bytes).starts_with("+++ ")
  }
}

proof fn report_makes_new_file(files: Sides, names: [u8], hunks: Rest) {
  spec old_line = checksum.line_for(checksum.old_prefix, files.before)
  spec new_line = checksum.line_for(checksum.new_prefix, files.after)
  spec text = old_line + new_line + names + hunks.bytes

  require comes_before_hunks(names) or (names.is_empty() and hunks.bytes.is_empty())
  require format.made_by(files.before, hunks.bytes, Progress {}) == some(files.after)

  claim format.rebuilt(files.before, text) == some(files.after)

  body = names + hunks.bytes
  checksum.is_one_line(checksum.old_prefix, files.before)
  pass_line(old_line, new_line + body)
  pass_line(new_line, body)
}
