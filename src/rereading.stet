// Reads some of a scanned file's lines again, by their positions.
import io
import ./lines { start_of, text_of }
import ./newlines
import ./scanning { Bookmark, Scanned }
import ./source { Window }

// It's quickest if the lines that it's asked for go up.
pub type LineReader {
  pub readonly file: read Scanned,
  window: Window,
  bookmark: Bookmark = Bookmark.new(),
}
  claim identical(@window.source, @file.source)

pub fn LineReader.new(file: Scanned) -> LineReader {
  LineReader { file, window: Window.new(file.source) }
}

// Returns text that starts with the lines in `first..end`, and may go on after them.
pub fn LineReader.reaching(edit self, first: Int, end: Int) -> edit [u8] fails io.Error {
  at = @load(first, end)
  @window.from(at)
}

pub fn LineReader.text(edit self, first: Int, end: Int) -> edit [u8] fails io.Error {
  (at, size) = @load_exactly(first, end)
  @window.from(at)[..size]
}

// Has the window read the lines, and returns where they start.
simd fn LineReader.load(edit self, first: Int, end: Int) -> Size {
  spec bytes = (old @file).source.bytes()
  claim identical(@file, old @file)
  claim if succeeds { @window.at <= result <= @window.end }
  claim if succeeds and @file.source.is_held() and first < end {
    result == start_of(bytes, first) and start_of(bytes, end) <= @window.end
  }

  if first == end { return @window.at }
  (start, limit, skipped) = @file.locate(first, end, edit @bookmark)
  text = @window.reaching(start, limit)
  proof if @file.source.is_held() and first < end {
    lines.start_in_slice(bytes, start, @window.end, skipped)
  }

  start + size_of_lines(text, skipped)
}

// The same, and also returns their size.
fn LineReader.load_exactly(edit self, first: Int, end: Int) -> (Size, Size) {
  spec bytes = (old @file).source.bytes()
  require 0 <= first <= end
  claim identical(@file, old @file)
  claim if succeeds { @window.at <= result.0 <= @window.end - result.1 }
  claim if succeeds and @file.source.is_held() {
    @window.from(result.0)[..result.1] == text_of(bytes, first, end)
  }

  claim if succeeds and @file.source.is_held() and first < end {
    result.0 + result.1 == start_of(bytes, end)
  }

  at = @load(first, end)
  text = @window.from(at)
  proof if @file.source.is_held() and first < end {
    lines.start_in_lines(bytes, first, @window.end, end - first)
  }

  (at, size_of_lines(text, end - first))
}

// Returns the position in the file of the byte after a line.
pub fn LineReader.end_of(edit self, line: Int) -> Size {
  claim identical(@file, old @file)
  claim if succeeds and @file.source.is_held() {
    result == start_of(@file.source.bytes(), line + 1)
  }

  (at, size) = @load_exactly(line, line + 1)
  at + size
}

// Fails if the lines that it has read may not be those that were scanned.
pub fn LineReader.check_unchanged(self) { @window.check_unchanged(@file.sums) }

// Some lines' text, within the bytes that were read for it.
pub type Excerpt { bytes: List<u8> = [], start: Size = 0, end: Size = 0 }
  where start <= end <= bytes.size

pub fn Excerpt.text(self) -> [u8] { @bytes[@start..@end] }

// Returns none if the file has changed so much that the lines can't be found.
pub fn excerpt(file: Scanned, first: Int, end: Int) -> Excerpt? {
  require 0 <= first <= end <= file.count()
  claim never panics
  claim if succeeds and file.source.is_held() {
    result is some(found) and found.text() == text_of(file.source.bytes(), first, end)
  }

  if first == end { return Excerpt {} }
  var bookmark = Bookmark.new()
  (at, limit, skipped) = file.locate(first, end, edit bookmark)
  (last_at, _, before_last) = file.locate(end - 1, end, edit bookmark)
  if limit < max(at, last_at) { return none }
  bytes = file.source.read(at, limit)
  start = size_of_lines(bytes, skipped)

  // Counting from the last line's cell saves a pass over all the others.
  (counted, left) = if at <= last_at {
    (last_at - at, before_last + 1)
  } else {
    (0, skipped + end - first)
  }

  size = counted + size_of_lines(bytes[counted..], left)
  proof if file.source.is_held() {
    lines.start_in_slice(file.source.bytes(), at, limit, skipped)
    prove bytes[counted..] == file.source.bytes()[at + counted..limit]
    lines.start_in_slice(file.source.bytes(), at + counted, limit, left)
  }

  Excerpt { bytes, start: min(start, size), end: size }
}

// Lines are only missing if the file has changed, which `check_unchanged` then reports.
inline fn size_of_lines(text: [u8], count: Int) -> Size {
  claim count < 0 or result == start_of(text, count)

  proof lines.start_by_ends(text, count, text.size)
  newlines.size_of(text, count) else text.size
}
