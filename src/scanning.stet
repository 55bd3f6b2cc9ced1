// Reads a file once, a batch on each core, and keeps just enough to find any of its lines again.
//
// A line includes its LF, and only a file's last line can lack one. So the lines joined together
// are the file, and a CR or a missing final LF is a difference like any other.
import cores
import io
import masks
import ./checksum
import ./newlines
import ./source { Source, Window }
import ./tuning { Tuning }

const cell_bytes = 1 << 10

// The lines that start in one stretch of a file, which take up its bytes in `start..end`. `cells`
// counts their LFs up to the end of each KiB. `sums` is for the checksum's pieces that start there.
pub data Batch { start: Int, end: Int, count: Int = 0, cells: List<u32> = [], sums: List<u64> = [] }

// Reads a batch, and passes its text to `visit` in chunks of whole lines.
pub fn scan(source: Source, number: Size, tuning: Tuning, visit: fn([u8]) fails io.Error) -> Batch {
  from_byte = number * tuning.batch_bytes
  limit = min(from_byte + tuning.batch_bytes, source.size())
  var window = Window.new(source), sums = checksum.Sums.starting_in(from_byte, limit, source.size())
  start = first_line_start(edit window, from_byte, limit)
  var batch = Batch { start, end: start }, reach: Int = tuning.chunk_bytes
  while sums.at < min(start, sums.end) {
    sums.add(window.read(sums.at, min(sums.at + tuning.chunk_bytes, start)))
  }

  while batch.end < limit {
    chunk = window.read(batch.end, min(batch.end + reach, source.size()))
    text = whole_lines(chunk, limit - batch.end, batch.end + chunk.size == source.size())
    if batch.end <= sums.at < batch.end + text.size { sums.add(text[sums.at - batch.end..]) }
    batch.add(text)
    visit(text)
    reach = if text.is_empty() {
      first_line_start(edit window, batch.end + reach, source.size()) - batch.end
    } else {
      min(tuning.chunk_bytes, limit - batch.end + usual_line_bytes)
    }
  }

  while sums.at < sums.end {
    sums.add(window.read(sums.at, min(sums.at + tuning.chunk_bytes, sums.end)))
  }

  batch.cells.shrink_to_fit()
  batch.sums = sums.finish()
  batch
}

// How much to read in the hope of reaching an LF.
const usual_line_bytes = 1 << 12

// Returns `limit` if no line starts before it.
pub fn first_line_start(edit window: Window, from_byte: Int, limit: Int) -> Int {
  if from_byte == 0 { return 0 }
  for at in from_byte - 1..limit by usual_line_bytes {
    if window.read(at, min(at + usual_line_bytes, limit)).find('\n') is some(found) {
      return at + found + 1
    }
  }

  limit
}

// Returns the lines that start before `limit` and end within the chunk.
fn whole_lines(chunk: [u8], limit: Int, ends_file: Bool) -> [u8] {
  if limit <= chunk.size and chunk[limit - 1..].find('\n') is some(found) {
    return chunk[..limit + found]
  }

  if ends_file { chunk } else { chunk[..newlines.last_line_end(chunk)] }
}

simd fn Batch.add(edit self, text: [u8]) {
  var rest = text, room = cell_bytes - (@end - @start) % cell_bytes, count = @count
  while room <= rest.size {
    count += if room == cell_bytes {
      newlines.count(rest[..cell_bytes])
    } else {
      newlines.count(rest[..room])
    }

    @cells.push(u32(count))
    (rest, room) = (rest[room..], cell_bytes)
  }

  @count = count + newlines.count(rest) + Int(not text.is_empty() and not text.ends_with("\n"))
  @end += text.size
}

// Batch k has the lines in `firsts[k]..firsts[k + 1]`.
pub type Numbering { pub readonly firsts: List<Int> = [0] }

pub fn Numbering.batches(self) -> Size { @firsts.size - 1 }

pub fn Numbering.count(self) -> Size { @firsts[@batches()] }

// Moves `batch` to the one that has the line, and returns the line's position in it.
pub inline fn Numbering.seek(self, line: Int, edit batch: Size) -> Size {
  if not @firsts[batch] <= line < @firsts[batch + 1] {
    batch = @firsts.partition_point(first => first <= line) - 1
  }

  line - @firsts[batch]
}

// A file's batches so far.
pub type Scanned {
  pub readonly source: read Source,
  pub readonly batches: List<Batch> = [],
  pub readonly lines: Numbering = Numbering {},
  sums: List<u64> = [],
}

pub fn Scanned.new(source: Source) -> Scanned { Scanned { source } }

pub fn Scanned.count(self) -> Size { @lines.count() }

pub fn Scanned.push(edit self, take batch: Batch) {
  @lines.firsts.push(@count() + batch.count)
  @sums.append(batch.sums.take())
  @batches.push(batch)
}

// Returns the numbers of the batches that haven't been read.
pub fn Scanned.unread(self, tuning: Tuning) -> List<Size> {
  total = @source.size().ceil_div(tuning.batch_bytes)
  List.filled_by(total - @batches.size, k => @batches.size + k)
}

pub fn Scanned.read_more(edit self, batches: Size, tuning: Tuning) {
  found = cores.map(@unread(tuning).first_items(batches), k => scan(@source, k, tuning, _ => {}))
  for batch in take found { @push(batch) }
}

// Returns about how many lines take up `bytes`, and at least 1.
pub fn Scanned.lines_in(self, bytes: Int) -> Int {
  line_size = (@batches.last()?.end else 0) / max(@count(), 1)
  max(bytes / (line_size + 1), 1)
}

pub fn Scanned.checksum_line(self, prefix: Str) -> Text {
  checksum.line_of_sums(prefix, @source.size(), @sums)
}

// Fails unless the file still starts with the bytes that were scanned, which has to be all of it.
pub fn Scanned.check_unchanged(self) { @source.check_unchanged(@sums, 0, @source.size()) }

// Reads lines by their positions. It's quickest if those go up.
pub type LineReader { file: read Scanned, window: Window, batch: Size = 0, cell: Size = 0 }

pub fn Scanned.reader(self) -> LineReader { LineReader { file: self, window: Window.new(@source) } }

// Returns text that starts with the lines in `first..end`, and may go on after them.
pub simd fn LineReader.reaching(edit self, first: Int, end: Int) -> edit [u8] fails io.Error {
  if first == end { return @window.nothing() }
  (start, limit, skipped) = @locate(first, end)
  edit text = @window.reaching(start, limit)
  text[size_of_lines(text, skipped)..]
}

pub fn LineReader.text(edit self, first: Int, end: Int) -> edit [u8] fails io.Error {
  edit text = @reaching(first, end)
  text[..size_of_lines(text, end - first)]
}

// Fails if the lines that it has read may not be those that were scanned.
pub fn LineReader.check_unchanged(self) { @window.check_unchanged(@file.sums) }

// Some lines' text, within the bytes that were read for it.
pub type Excerpt { bytes: List<u8> = [], start: Size = 0, end: Size = 0 }

pub fn Excerpt.text(self) -> [u8] { @bytes[@start..@end] }

pub fn Scanned.excerpt(self, first: Int, end: Int) -> Excerpt {
  if first == end { return Excerpt {} }
  var reader = @reader()
  (at, limit, skipped) = reader.locate(first, end)
  bytes = @source.read(at, limit)
  start = size_of_lines(bytes, skipped)
  (last_at, _, before_last) = reader.locate(end - 1, end)
  size = last_at - at + size_of_lines(bytes[last_at - at..], before_last + 1)
  Excerpt { bytes, start: min(start, size), end: size }
}

// Returns the position in the file of the byte after a line.
pub fn LineReader.end_of(edit self, line: Int) -> Int {
  (start, limit, skipped) = @locate(line, line + 1)
  start + size_of_lines(@window.reaching(start, limit), skipped + 1)
}

// Lines are only missing if the file has changed, which `check_unchanged` then reports.
inline fn size_of_lines(text: [u8], lines: Int) -> Size {
  newlines.size_of(text, lines) else text.size
}

// Returns a range of bytes that has these lines, and how many LFs it has before them.
inline fn LineReader.locate(edit self, first: Int, end: Int) -> (Int, Int, Int) {
  place = @file.lines.seek(first, edit @batch)
  batch = @file.batches[@batch]
  @cell = cell_reaching(batch.cells, place, @cell)
  start = batch.start + @cell * cell_bytes
  skipped = place - Int(batch.cells.get(@cell - 1) else 0)

  last_place = @file.lines.seek(end - 1, edit @batch)
  last = @file.batches[@batch]
  @cell = cell_reaching(last.cells, last_place + 1, @cell)
  (start, min(last.start + (@cell + 1) * cell_bytes, last.end), skipped)
}

// Returns the first cell by whose end there are `count` LFs. It's often soon after `guess`.
inline fn cell_reaching(cells: [u32], count: Int, guess: Size) -> Size {
  wanted = u32(count)
  if 0 < guess and guess + 15 <= cells.size {
    near = cells[guess - 1..guess + 15]
    below = masks.bitmask_x16(k => near[k] < wanted).count_ones()
    if 0 < below < 16 { return guess - 1 + below }
  }

  cells.partition_point(total => total < wanted)
}
