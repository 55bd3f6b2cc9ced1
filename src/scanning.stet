// Reads a file once, a batch on each core, and keeps just enough to find any of its lines again.
//
// A line includes its LF, and only a file's last line can lack one. So the lines joined together
// are the file, and a CR or a missing final LF is a difference like any other.
part proofs/scanning

import cores
import io
import masks
import ./checksum
import ./lines { ends_before, is_boundary, is_line_start, line_count, lines_before, start_of }
import ./newlines
import ./source { Source, Window }
import ./tuning { Tuning, max_batch_bytes }

const cell_bytes = 1 << 10

// The lines that start in a file's bytes `from_byte..limit`, which take up those in `start..end`.
// `cells` counts their LFs up to the end of each KiB. `sums` is for the checksum's pieces that
// start there.
pub data Batch {
  from_byte: Size,
  limit: Size,
  start: Size,
  end: Size,
  count: Size = 0,
  cells: List<u32> = [],
  sums: List<u64> = [],
}

// This much is true even of a file that changes while it's read.
spec fn Batch.fits(self, size: Int) -> Bool {
  @from_byte <= @start <= @limit <= min(size, @from_byte + max_batch_bytes)
    and @start <= @end <= size
    and @count <= min(@end, @limit) - @start
    and @cells.size == (@end - @start) / cell_bytes
}

// Whether it's right about the lines that it has so far.
spec fn Batch.indexes(self, bytes: [u8]) -> Bool {
  opaque

  lines_before(bytes, @start) == lines_before(bytes, @from_byte)
    and lines_before(bytes, @end) == lines_before(bytes, @start) + @count
    and lines_before(bytes, min(@end, @limit)) == lines_before(bytes, @end)
    and (@end == @limit == @start or (is_line_start(bytes, @start) and is_boundary(bytes, @end)))
    and every k, total in @cells {
      total == ends_before(bytes, @start + (k + 1) * cell_bytes) - ends_before(bytes, @start)
    }
}

pub spec fn Batch.is_scan_of(self, source: Source) -> Bool {
  @fits(source.size())
    and @limit <= @end
    and if source.is_held() {
      @indexes(source.bytes()) and checksum.are_sums(@sums, source.bytes(), @from_byte, @limit)
    } else {
      true
    }
}

// Reads the batch at `from_byte`. `look` may go through its text first, and returns what it found.
fn scan<R>(
  source: Source,
  from_byte: Size,
  tuning: Tuning,
  look: fn(edit Scanner) -> R fails io.Error,
) -> (Batch, R) {
  require from_byte <= source.size()
  claim if succeeds { is_batch_at(result.0, source, from_byte, tuning) }

  var scanner = Scanner.new(source, from_byte, tuning)
  found = look(edit scanner)
  while scanner.advance() {}

  (scanner.finish(), found)
}

pub spec fn is_batch_at(batch: Batch, source: Source, from_byte: Int, tuning: Tuning) -> Bool {
  batch.is_scan_of(source)
    and batch.from_byte == from_byte
    and batch.limit == min(from_byte + tuning.batch_bytes, source.size())
}

// Goes through a batch, a chunk of whole lines at a time. The latest starts at `text_at`.
pub type Scanner {
  pub readonly window: Window,
  pub readonly batch: Batch,
  chunk_bytes: Size where it > 0,
  sums: checksum.Sums,
  text_at: Size,
}
  claim @batch.fits(@window.source.size()) and @text_at <= @batch.end
  claim if @window.source.is_held() { @batch.indexes(@window.source.bytes()) }
  claim is_summing(@sums, @window.source, @batch.from_byte, @batch.limit)

// Whether `sums` has had the start of the pieces that begin in `from_byte..limit`.
spec fn is_summing(sums: checksum.Sums, source: Source, from_byte: Int, limit: Int) -> Bool {
  start = checksum.next_piece(from_byte, source.size())
  sums.end == checksum.next_piece(limit, source.size())
    and sums.at == start + sums.seen.size
    and 0 <= start
    and (not source.is_held() or sums.seen == source.bytes()[start..sums.at])
}

pub spec fn Scanner.is_at(self, source: Source, from_byte: Int, tuning: Tuning) -> Bool {
  identical(@window.source, source)
    and @batch.from_byte == from_byte
    and @batch.limit == min(from_byte + tuning.batch_bytes, source.size())
}

pub fn Scanner.new(source: Source, from_byte: Size, tuning: Tuning) -> Scanner {
  from source
  require from_byte <= source.size()
  claim never panics
  claim if succeeds {
    result.is_at(source, from_byte, tuning) and result.batch.count == 0
  }

  limit = min(from_byte + tuning.batch_bytes, source.size())
  var window = Window.new(source), sums = checksum.Sums.starting_in(from_byte, limit, source.size())
  start = first_line_start(edit window, from_byte, limit)
  read_for_sums(edit window, edit sums, min(start, sums.end), tuning.chunk_bytes)
  batch = Batch { from_byte, limit, start, end: start }
  Scanner { window, batch, chunk_bytes: tuning.chunk_bytes, sums, text_at: start }
}

// Reads the next chunk, or returns false if the batch has no more lines.
pub fn Scanner.advance(edit self) -> Bool {
  spec bytes = (old @window).source.bytes()
  spec first = lines_before(bytes, old @batch.from_byte)
  claim never panics
  claim identical(@window.source, old @window.source)
  claim @batch.from_byte == old @batch.from_byte and @batch.limit == old @batch.limit
  claim if succeeds and not result {
    @batch.limit <= @batch.end and @batch.count == old @batch.count
  }

  claim if succeeds and result { @window.at <= @text_at and @batch.end <= @window.end }
  claim if succeeds and result { @batch.count == old @batch.count + line_count(@text()) }
  claim if succeeds and result and @window.source.is_held() {
    lines.is_at_line(bytes, first + old @batch.count, @text())
  }

  if @batch.end >= @batch.limit { return false }
  (at, room) = (Size(@batch.end), @batch.limit - @batch.end)
  end = load_lines(edit @window, at, room, min(@chunk_bytes, room + usual_line_bytes))
  text = @window.from(at)[..end - at]
  if at <= @sums.at < end { @sums.add(text[@sums.at - at..]) }
  spec before = @batch
  proof whole_lines_fit(text, room, end == @window.source.size())
  @batch.add(text)
  @text_at = at
  proof if @window.source.is_held() { add_keeps_index(before, @batch, bytes, text) }
  true
}

pub fn Scanner.text(self) -> [u8] { @window.from(@text_at)[..@batch.end - @text_at] }

pub fn Scanner.finish(take self) -> Batch {
  require @batch.limit <= @batch.end
  claim if succeeds {
    result.is_scan_of(@window.source) and result.count == @batch.count
  }

  claim if succeeds {
    result.from_byte == @batch.from_byte and result.limit == @batch.limit
  }

  read_for_sums(edit @window, edit @sums, @sums.end, @chunk_bytes)
  spec input = @window.source
  var batch = take @batch
  batch.cells.shrink_to_fit()
  batch.sums = @sums.finish()
  proof if input.is_held() {
    checksum.sums_of_stretch(batch.sums, input.bytes(), batch.from_byte, batch.limit)
  }

  batch
}

// Gives `sums` the bytes that it needs before `end`.
fn read_for_sums(edit window: Window, edit sums: checksum.Sums, end: Size, chunk_bytes: Size) {
  spec input = old window.source
  require end <= sums.end <= window.source.size(), chunk_bytes > 0
  claim identical(window.source, input) and sums.end == old sums.end
  claim sums.at - sums.seen.size == old sums.at - old sums.seen.size
  claim if succeeds { sums.at == max(end, old sums.at) }
  claim if input.is_held() {
    old sums.at <= sums.at and sums.seen == old sums.seen + input.bytes()[old sums.at..sums.at]
  }

  while sums.at < end {
    sums.add(window.read(sums.at, min(sums.at + chunk_bytes, end)))
  }
}

// How much to read in the hope of reaching an LF.
const usual_line_bytes = 1 << 12

// Returns `limit` if no line starts before it.
pub fn first_line_start(edit window: Window, from_byte: Int, limit: Size) -> Size {
  spec input = old window.source
  require 0 <= from_byte, limit <= window.source.size()
  claim if succeeds and input.is_held() and from_byte > 0 {
    every k in from_byte - 1..result - 1 { input.bytes()[k] != '\n' }
  }

  claim never panics
  claim identical(window.source, input)
  claim if succeeds { min(from_byte, limit) <= result <= limit }
  claim if succeeds and input.is_held() and from_byte <= limit {
    lines_before(input.bytes(), result) == lines_before(input.bytes(), from_byte)
      and (result == limit or is_line_start(input.bytes(), result))
  }

  if from_byte == 0 { return 0 }
  for at in from_byte - 1..limit by usual_line_bytes {
    if window.read(at, min(at + usual_line_bytes, limit)).find('\n') is some(found) {
      return at + found + 1
    }
  }

  limit
}

// Has the window read about `wanted` bytes from `at`, or one line if that's longer. Returns where
// the whole lines end that start within `room` bytes.
fn load_lines(edit window: Window, at: Size, room: Size, wanted: Size) -> Size {
  spec input = old window.source
  require 0 < room <= window.source.size() - at
  claim identical(window.source, input)
  claim if succeeds { window.at <= at < result <= window.end }
  claim if succeeds {
    is_whole(window.from(at)[..result - at], room, result == input.size())
  }

  size = window.source.size()
  var end = min(at + wanted, size)
  loop {
    found = whole_lines(window.read(at, end), room, end == size)
    if found > 0 { return at + found }
    end = first_line_start(edit window, end, size)
  }
}

// Whether the text is whole lines that start within `room` bytes.
spec fn is_whole(text: [u8], room: Int, ends_file: Bool) -> Bool {
  (ends_file or is_line_start(text, text.size))
    and every k in max(room - 1, 0)..text.size - 1 { text[k] != '\n' }
}

// Returns the size of the lines that start within `room` bytes and end within the chunk.
fn whole_lines(chunk: [u8], room: Size, ends_file: Bool) -> Size {
  require room > 0
  claim result <= chunk.size and is_whole(chunk[..result], room, ends_file and result == chunk.size)

  if room <= chunk.size and chunk[room - 1..].find('\n') is some(found) { return room + found }
  if ends_file { chunk.size } else { newlines.last_line_end(chunk) }
}

simd fn Batch.add(edit self, text: [u8]) {
  spec done = old @end - old @start
  proved require @start <= @end and @cells.size == (@end - @start) / cell_bytes
  require text.size <= Size.largest() - @end
  proved require @count + line_count(text) <= max_batch_bytes
  claim never panics
  claim @is_after_add(old self, text)

  var at: Size = 0, room = cell_bytes - (@end - @start) % cell_bytes, count = @count
  while room <= text.size - at {
    invariant at <= text.size
      and 0 < room <= cell_bytes
      and done + at + room == (@cells.size + 1) * cell_bytes
    invariant count == @count + ends_before(text, at)

    proof lines.ends_in_slice(text, at, at + room, room)
    count += if room == cell_bytes {
      newlines.count(text[at..at + cell_bytes])
    } else {
      newlines.count(text[at..at + room])
    }

    @cells.push(u32(count))
    (at, room) = (at + room, cell_bytes)
  }

  @count = count + newlines.count(text[at..]) + Int(text.last() is some(last) and last != '\n')
  @end += text.size
}

// Batch k has the lines in `firsts[k]..firsts[k + 1]`.
pub type Numbering { pub readonly firsts: List<Size> = [0] }
  claim @firsts.size > 0 and @firsts[0] == 0

pub fn Numbering.batches(self) -> Size { @firsts.size - 1 }

pub fn Numbering.count(self) -> Size { @firsts[@batches()] }

// Moves `batch` to the one that has the line, and returns the line's position in it.
pub inline fn Numbering.seek(self, line: Int, edit batch: Size) -> Size {
  require line < @count()
  claim batch < @batches() and line < @firsts[batch + 1] and result == line - @firsts[batch]

  if not @firsts[batch] <= line < @firsts[batch + 1] {
    batch = @firsts.partition_point(first => first <= line) - 1
  }

  line - @firsts[batch]
}

// A file's batches so far, which have the lines that start before `scanned_to`.
pub type Scanned {
  pub readonly source: read Source,
  pub readonly scanned_to: Size = 0,
  pub readonly lines: Numbering = Numbering {},
  batches: List<Batch> = [],
  pub readonly sums: List<u64> = [],
}
  claim @lines.batches() == @batches.size and @lines.count() <= @scanned_to <= @source.size()
  claim every k, batch in @batches {
    batch.fits(@source.size()) and @lines.firsts[k + 1] == @lines.firsts[k] + batch.count
  }

  // It has the file's own lines and checksum.
  claim if @source.is_held() {
    @lines.count() == lines_before(@source.bytes(), @scanned_to)
      and checksum.are_sums(@sums, @source.bytes(), 0, @scanned_to)
      and every k, batch in @batches {
        batch.indexes(@source.bytes())
          and @lines.firsts[k] == lines_before(@source.bytes(), batch.from_byte)
      }
  }

pub fn Scanned.new(source: Source) -> Scanned { Scanned { source } }

pub fn Scanned.count(self) -> Size { @lines.count() }

pub fn Scanned.is_complete(self) -> Bool { @scanned_to == @source.size() }

// Whether it's a scan of all of this source.
pub spec fn Scanned.covers(self, source: Source) -> Bool {
  identical(@source, source) and @is_complete()
}

fn Scanned.push(edit self, take batch: Batch) {
  require batch.from_byte == @scanned_to
  proved require batch.is_scan_of(@source)
  claim identical(@source, old @source) and @scanned_to == batch.limit
  claim @lines.firsts == old @lines.firsts + [old @count() + batch.count]

  spec scanned = batch
  @lines.firsts.push(@lines.count() + batch.count)
  @scanned_to = batch.limit
  @sums.append(batch.sums.take())
  proof if @source.is_held() { unfold scanned.indexes(@source.bytes()) }

  @batches.push(batch)
}

// Returns where each of the batches starts that haven't been read.
pub fn Scanned.unread(self, tuning: Tuning) -> List<Size> {
  claim are_batch_starts(result, @scanned_to, @source.size(), tuning)

  count = (@source.size() - @scanned_to).ceil_div(tuning.batch_bytes)
  List.filled_by(count, k => @scanned_to + k * tuning.batch_bytes)
}

pub spec fn are_batch_starts(starts: [Size], at: Int, size: Int, tuning: Tuning) -> Bool {
  (starts.first() else size) == at and every k, start in starts {
    start < size and (starts.get(k + 1) else size) == min(start + tuning.batch_bytes, size)
  }
}

// Adds the next batches, and returns what else was found in each. This is for a caller whose claims
// are about those findings, and any other can use `scan_all_with`.
pub fn Scanned.push_all<R: Copy + Owned>(
  edit self,
  take scans: List<(Batch, R)>,
  starts: ProofOnly<List<Size>>,
  tuning: ProofOnly<Tuning>,
) -> List<R> {
  spec all = old scans
  spec done = (old self).lines.batches()
  proved require are_batch_starts(starts, @scanned_to, @source.size(), tuning)
  proved require scans.size <= starts.size
    and every k, (batch, _) in scans { is_batch_at(batch, @source, starts[k], tuning) }
  claim never panics
  claim identical(@source, old @source) and @count() >= old @count()
  claim @scanned_to == (starts.get(all.size) else @source.size())
  claim result.size == all.size and @lines.batches() == done + all.size
  claim every k, found in result { identical(found, all[k].1) }
  claim if @source.is_held() {
    every k in 0..all.size {
      @lines.firsts[done + k] == lines_before(@source.bytes(), starts[k])
    }
  }

  var findings = List<R>()
  for (batch, found) in take scans {
    @push(batch)
    findings.push(found)
  }

  findings
}

// Scans the next batches on all cores, or all the rest if there's no `count`.
fn Scanned.scan_next<R: Copy + Owned>(
  edit self,
  count: Int?,
  tuning: Tuning,
  look: concurrent fn(edit Scanner) -> R fails io.Error,
) -> List<R> {
  claim identical(@source, old @source) and @count() >= old @count()
  claim if succeeds and count is none { @is_complete() }

  starts = @unread(tuning)
  next = starts.first_items(count else starts.size)
  scans = cores.map(next, at => scan(@source, at, tuning, look))
  @push_all(scans, proof_only(starts), proof_only(tuning))
}

pub fn Scanned.read_more(edit self, batches: Int, tuning: Tuning) {
  require batches >= 0
  claim never panics
  claim identical(@source, old @source) and @count() >= old @count()

  _ = @scan_next(batches, tuning, (edit _) => false)
}

pub fn scan_all(source: Source, tuning: Tuning) -> Scanned {
  from source
  claim never panics
  claim if succeeds { result.covers(source) }

  scan_all_with(source, tuning, (edit _) => false).0
}

// Also has `look` go through each batch, and returns what it found in each.
pub fn scan_all_with<R: Copy + Owned>(
  source: Source,
  tuning: Tuning,
  look: concurrent fn(edit Scanner) -> R fails io.Error,
) -> (Scanned, List<R>) {
  from source, look
  claim if succeeds { result.0.covers(source) }

  var file = Scanned.new(source)
  findings = file.scan_next(none, tuning, look)
  (file, findings)
}

// Returns about how many lines take up `bytes`, and at least 1.
pub fn Scanned.lines_in(self, bytes: Size) -> Size {
  claim result > 0

  line_size = (@batches.last()?.end else 0) / max(@count(), 1)
  max(bytes / (line_size + 1), 1)
}

// Halves `count` until that many lines from `first` take up no more than about `bytes`, or it's 1.
// Only the lines that have been scanned take up any.
pub fn Scanned.lines_fitting(self, first: Size, count: Size, bytes: Size) -> Size {
  claim never panics

  var fitting = count, bookmark = Bookmark {}
  while fitting > 1 and first < @count() {
    (at, limit, _) = @locate(first, min(first + fitting, @count()), edit bookmark)
    if limit - at <= bytes { break }
    fitting /= 2
  }

  fitting
}

pub fn Scanned.checksum_line(self, prefix: Str) -> Text {
  claim if @source.is_held() and @is_complete() {
    result == checksum.line_for(prefix, @source.bytes())
  }

  checksum.line_of_sums(prefix, @source.size(), @sums)
}

// Fails unless the file still starts with the bytes that were scanned, which has to be all of it.
pub fn Scanned.check_unchanged(self) { @source.check_unchanged(@sums, 0, @source.size()) }

// Where the last line was found, which is where the search for the next one starts.
pub type Bookmark { batch: Size = 0, cell: Size = 0 }

pub fn Bookmark.new() -> Bookmark { Bookmark {} }

// Returns a range of bytes that has these lines, and how many LFs it has before them.
pub inline fn Scanned.locate(
  self,
  first: Int,
  end: Int,
  edit bookmark: Bookmark,
) -> (Size, Size, Size) {
  spec bytes = @source.bytes()
  claim bookmark.batch < @batches.size and max(result.0, result.1) <= @source.size()
  claim if @source.is_held() {
    ends_before(bytes, result.0) + result.2 == first
      and (result.2 > 0 or is_line_start(bytes, result.0))
      and result.0 <= start_of(bytes, first)
      and start_of(bytes, end) <= result.1
  }

  (start, skipped) = @cell_before(first, edit bookmark)
  (start, @end_of_cell_with(end - 1, edit bookmark), skipped)
}

// Returns where the last cell starts that has no part of the line, and how many LFs come between.
inline fn Scanned.cell_before(self, line: Int, edit bookmark: Bookmark) -> (Size, Size) {
  spec bytes = @source.bytes()
  claim bookmark.batch < @batches.size and result.0 <= @source.size()
  claim if @source.is_held() {
    ends_before(bytes, result.0) + result.1 == line
      and (result.1 > 0 or is_line_start(bytes, result.0))
      and result.0 <= start_of(bytes, line)
  }

  position = @lines.seek(line, edit bookmark.batch)
  batch = @batches[bookmark.batch]
  bookmark.cell = cell_reaching(batch.cells, position, bookmark.cell)
  start = batch.start + bookmark.cell * cell_bytes
  proof if @source.is_held() {
    unfold batch.indexes(bytes)
    lines.start_by_ends(bytes, line, start)
    lines.start_at_boundary(bytes, batch.start)
  }

  (start, position - Int(batch.cells.get(bookmark.cell - 1) else 0))
}

// Returns the end of the cell where the line ends.
inline fn Scanned.end_of_cell_with(self, line: Int, edit bookmark: Bookmark) -> Size {
  spec bytes = @source.bytes()
  claim bookmark.batch < @batches.size and result <= @source.size()
  claim if @source.is_held() { start_of(bytes, line + 1) <= result }

  position = @lines.seek(line, edit bookmark.batch)
  batch = @batches[bookmark.batch]
  bookmark.cell = cell_reaching(batch.cells, position + 1, bookmark.cell)
  end = min(batch.start + (bookmark.cell + 1) * cell_bytes, batch.end)
  proof if @source.is_held() {
    unfold batch.indexes(bytes)
    lines.start_by_ends(bytes, line + 1, end)
  }

  end
}

// Returns the first cell by whose end there are `count` LFs. It's often soon after `guess`.
inline fn cell_reaching(cells: [u32], count: Int, guess: Size) -> Size {
  claim result <= cells.size
  claim (result == 0 or cells[result - 1] < count)
    and (result == cells.size or cells[result] >= count)

  wanted = u32(count)
  if 0 < guess and guess + 15 <= cells.size {
    near = cells[guess - 1..guess + 15]
    reaching = u64(masks.bitmask_x16(k => near[k] >= wanted))
    proof newlines.lowest_one(reaching)
    below = reaching.trailing_zeros()
    prove if 0 < below < 16 { not has_bit(reaching, below - 1) }
    if 0 < below < 16 { return guess - 1 + below }
  }

  cells.partition_point(total => total < wanted)
}
