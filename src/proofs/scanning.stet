// Shows that a batch's index stays right as text is added to it.
part of scanning

spec fn Batch.is_after_add(self, was: Batch, text: [u8]) -> Bool {
  (@from_byte, @limit, @start) == (was.from_byte, was.limit, was.start)
    and @end == was.end + text.size
    and @count == was.count + line_count(text)
    and @cells.size == (@end - @start) / cell_bytes
    and was.cells.is_prefix_of(@cells)
    and every k in was.cells.size..@cells.size {
      @cells[k] == was.count + ends_before(text, @start + (k + 1) * cell_bytes - was.end)
    }
}

proof fn whole_lines_fit(text: [u8], room: Int, ends_file: Bool) {
  require is_whole(text, room, ends_file), room > 0
  claim line_count(text) == lines_before(text, min(room, text.size)) <= min(room, text.size)
}

proof fn add_keeps_index(was: Batch, now: Batch, bytes: [u8], text: [u8]) {
  spec first = lines_before(bytes, was.from_byte)

  require was.fits(bytes.size), was.indexes(bytes), was.end < was.limit, now.is_after_add(was, text)
  require was.end < now.end <= bytes.size, text == bytes[was.end..now.end]
  require is_whole(text, was.limit - was.end, now.end == bytes.size)

  claim now.indexes(bytes)
  claim lines.is_at_line(bytes, first + was.count, text)

  whole_lines_fit(text, was.limit - was.end, now.end == bytes.size)
  lines.ends_in_slice(bytes, was.end, now.end, text.size)
  lines.ends_in_slice(bytes, was.end, now.end, min(was.limit, now.end) - was.end)
  lines.start_at_boundary(bytes, was.end)
  prove every k in was.cells.size..now.cells.size {
    now.cells[k]
      == ends_before(bytes, now.start + (k + 1) * cell_bytes) - ends_before(bytes, now.start)
  } by {
    lines.ends_in_slice(bytes, was.end, now.end, now.start + (k + 1) * cell_bytes - was.end)
  }
}
