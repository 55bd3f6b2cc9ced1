// Reads a batch of the new file beside the old file, for as long as their bytes agree. A line
// that's the same as an old one has that line's hash, so only the others are hashed.
//
// It makes no difference to the report which equal lines are found here.
import masks
import cpu/simd512
import ./hashed { Collector, Hashed }
import ./newlines
import ./scanning { LineReader, Scanned }
import ./source { Window }
import ./spans { Spans }
import ./tuning { Tuning }

// The old lines that are in the first few shards, by hash. They let a follower find its place.
pub type Landmarks { shards: Int, lines: Map<Int, Int> }

pub fn Landmarks.new(file: Scanned, batches: [Hashed], shards: Int) -> Landmarks {
  var lines = Map<Int, Int>()
  for k, batch in batches {
    for entry in batch.entries[..batch.shard_starts[shards]] {
      _ = lines.get_or_insert(hashed.key(entry), file.lines.firsts[k] + hashed.position(entry))
    }
  }

  Landmarks { shards, lines }
}

// After this many lines in a row that aren't found nearby, a follower has lost its place.
const max_misses = 16

// After an edit, the files have to agree for this many bytes. Fewer often agree by chance.
const convincing_bytes = 64

// How much of the old file is searched after an edit.
const nearby_bytes = 1 << 12

const max_search_bytes = 1 << 17

pub type Follower {
  landmarks: read Landmarks,
  reader: LineReader,
  window: Window,
  old_size: Size,
  old_count: Size,
  old_byte: Int = 0,
  old_line: Int = 0,
  misses: Int,
  last_landmark: (Int, Int)? = none,  // its old line and its new one
  spans: Spans = Spans.new(),
  unmatched: Collector,
}

pub fn Follower.new(
  before: Scanned,
  landmarks: Landmarks,
  batch: Size,
  tuning: Tuning,
) -> Follower {
  Follower {
    landmarks,
    reader: before.reader(),
    window: Window.new(before.source, tuning.chunk_bytes),
    old_size: before.source.size(),
    old_count: before.count(),
    misses: if batch == 0 { 0 } else { max_misses },
    unmatched: Collector.new(tuning.seed, batch),
  }
}

// Takes the batch's next lines.
pub simd fn Follower.add(edit self, text: [u8]) {
  simd512.enable()
  var at: Size = 0
  while at < text.size {
    if @misses >= max_misses {
      at += @search(text[at..])
      continue
    }

    end = newlines.line_end(text, at)
    if @follow(text[at..], end - at) is some(size) {
      at += size
    } else {
      @unmatched.add(text, replace(edit at, end), end)
      @spans.add(:unmatched, 0, 1)
      @misses += 1
    }
  }
}

// Returns the batch's spans, and the hashes of the lines in those that are unmatched.
pub fn Follower.finish(take self) -> (Spans, Hashed) {
  @spans.shrink_to_fit()
  (take @spans, (take @unmatched).finish())
}

// Looks for the start of `text` in the next few old lines, and returns how many bytes it matched.
inline fn Follower.follow(edit self, text: [u8], line_size: Int) -> Size? {
  old_text = @window.reaching(@old_byte, min(@old_byte + line_size + nearby_bytes, @old_size))
  var at: Size = 0
  for skipped in 0..5 + 2 * @misses {
    same = agreement(text, old_text[at..])
    if same.lines > 0
        and (same.bytes >= min(convincing_bytes, text.size) or skipped + @misses == 0) {
      @spans.add(:compared, @old_line + skipped, same.lines)
      @old_line += skipped + same.lines
      size = newlines.last_line_end(text[..same.bytes])
      @old_byte += at + size
      @misses = 0
      return size
    }

    at = newlines.line_end(old_text, at)
    if at == old_text.size { break }
  }

  none
}

// Two texts start with the same `bytes`. Those have `lines` whole lines.
type Agreement { bytes: Size, lines: Int }

inline fn agreement(a: [u8], b: [u8]) -> Agreement {
  var at: Size = 0, lines = 0
  size = min(a.size, b.size)
  while at + 64 <= size {
    differences = masks.bitmask_x64(k => a[at + k] != b[at + k])
    ends = newlines.mask_of(a, at, '\n')
    if differences != 0 {
      lines += (ends & (differences - 1) & ~differences).count_ones()
      return Agreement { bytes: at + differences.trailing_zeros(), lines }
    }

    (at, lines) = (at + 64, lines + ends.count_ones())
  }

  while at < size and a[at] == b[at] { (at, lines) = (at + 1, lines + Int(a[at] == '\n')) }
  Agreement { bytes: at, lines }
}

// Hashes some lines while it looks for its place, and returns their size. It takes more at a time
// the longer it has been lost.
fn Follower.search(edit self, text: [u8]) -> Size {
  size = newlines.line_end(text, min(min(@misses * 8, max_search_bytes), text.size - 1))
  hashed_before = @unmatched.count
  @unmatched.add_all(text[..size])
  lines = @unmatched.count - hashed_before
  @spans.add(:unmatched, 0, lines)
  @misses += lines
  if @unmatched.latest_in(@landmarks.shards, lines) is some((hash, lines_since)) {
    @try_landmark(hash, lines_since)
  }

  size
}

// Goes by a landmark if it and the last are about as far apart in both files. In a shuffled file,
// going by just one would be a wasted read.
fn Follower.try_landmark(edit self, hash: u64, lines_since: Int) {
  landmark = @landmarks.lines.get(hashed.key(hash)) else return
  line = landmark + lines_since
  (last_old, last_new) = replace(edit @last_landmark, (line, @spans.count)) else return
  distance = @spans.count - last_new
  if (line - last_old - distance).abs() > max_misses + distance / 4 { return }

  // Lines may have been added since, and following only looks forward.
  safe_line = min(max(landmark, line - max_misses / 2), @old_count - 1)
  @old_byte = @reader.end_of(safe_line)
  (@old_line, @misses) = (safe_line + 1, 1)
}
