// Reads a batch of the new file beside the old file, for as long as their bytes agree. A line
// that's the same as an old one has that line's hash, so only the others are hashed.
//
// It makes no difference to the report which equal lines are found here.
import masks
import cpu/simd512
import ../lines { ends_before, is_at_line, is_boundary, line_count, lines_before, start_of }
import ../newlines
import ../rereading { LineReader }
import ../scanning { Batch, Scanned, Scanner }
import ../source { Source, Window }
import ../tuning { Tuning }
import ./hashed { Collector, Hashed }
import ./sides
import ./spans { Origin, Spans }

// The old lines that are in the first few shards, by hash. They let a follower find its place.
pub type Landmarks { shards: Int, lines: Map<Int, Int> }

pub fn Landmarks.new(file: Scanned, batches: [Hashed], shards: Int) -> Landmarks {
  var lines = Map<Int, Int>()
  for k, batch in batches {
    for entry in batch.entries[..batch.shard_starts[shards]] {
      _ = lines.get_or_insert(hashed.key(entry), file.lines.firsts[k] + hashed.position(entry))
    }
  }

  Landmarks { shards, lines }
}

// After this many lines in a row that aren't found nearby, a follower has lost its place.
const max_misses = 16

// After an edit, the files have to agree for this many bytes. Fewer often agree by chance.
const convincing_bytes = 64

// How much of the old file is searched after an edit.
const nearby_bytes = 1 << 12

const max_search_bytes = 1 << 17

type Follower {
  landmarks: read Landmarks,
  reader: LineReader,
  window: Window,
  old_size: Size,
  old_count: Size,
  old_byte: Size = 0,
  old_line: Size = 0,
  misses: Int,
  last_landmark: (Int, Int)? = none,  // its old line and its new one
  spans: Spans,
  unmatched: Collector,
}
  claim identical(@window.source, @reader.file.source)
  claim if @spans.origin.sides.are_known {
    @window.source.is_held()
      and @window.source.bytes() == @spans.origin.sides.before
      and @old_byte == start_of(@window.source.bytes(), @old_line)
  }

fn Follower.new(
  before: Scanned,
  landmarks: Landmarks,
  origin: ProofOnly<Origin>,
  first_byte: Size,
  tuning: Tuning,
) -> Follower {
  proved require if origin.sides.are_known {
    before.source.is_held() and before.source.bytes() == origin.sides.before
  }

  claim result.spans.origin == origin and result.spans.count == 0

  Follower {
    landmarks,
    reader: LineReader.new(before),
    window: Window.new(before.source, tuning.chunk_bytes),
    old_size: before.source.size(),
    old_count: before.count(),
    misses: if first_byte == 0 { 0 } else { max_misses },
    spans: Spans.new(origin),
    unmatched: Collector.new(tuning.seed, first_byte / tuning.batch_bytes),
  }
}

// Whether the new file goes on with this text, after the lines that have spans.
spec fn comes_next(spans: Spans, text: [u8]) -> Bool {
  files = spans.origin.sides
  not files.are_known or is_at_line(files.after, spans.origin.first + spans.count, text)
}

// Whether the spans have gained the lines in the text's first `size` bytes.
spec fn has_gained(now: Spans, was: Spans, text: [u8], size: Int) -> Bool {
  now.origin == was.origin
    and is_boundary(text, size)
    and now.count == was.count + lines_before(text, size)
}

// Takes the batch's next lines.
simd fn Follower.add(edit self, text: [u8]) {
  proved require comes_next(@spans, text)
  claim @spans.origin == old @spans.origin
  claim if succeeds { @spans.count == old @spans.count + line_count(text) }

  simd512.enable()
  var at: Size = 0
  while at < text.size {
    invariant at <= text.size
      and @spans.origin == old @spans.origin
      and comes_next(@spans, text[at..])
    invariant @spans.count + line_count(text[at..]) == old @spans.count + line_count(text)

    spec line = @spans.origin.first + @spans.count
    size = if @misses >= max_misses { @search(text[at..]) } else { @step(text, at) }
    proof lines.lines_after(@spans.origin.sides.after, line, text[at..], size)
    at += size
  }
}

// Returns the batch's spans, and the hashes of the lines in those that are unmatched.
fn Follower.finish(take self) -> (Spans, Hashed) {
  claim result.0.origin == @spans.origin

  @spans.shrink_to_fit()
  (take @spans, (take @unmatched).finish())
}

// Takes as many lines from `at` as it can match, or else one. Returns their size.
inline fn Follower.step(edit self, text: [u8], at: Size) -> Size {
  proved require at < text.size and comes_next(@spans, text[at..])
  claim @spans.origin == old @spans.origin
  claim if succeeds { has_gained(@spans, old @spans, text[at..], result) }

  line_size = newlines.line_end(text[at..], 0)
  if @follow(text[at..], line_size) is some(size) { return size }
  proof lines.one_more_line(text[at..], 0)
  @unmatched.add(text, at, at + line_size)
  @spans.add(:unmatched, 0, 1)
  @misses += 1
  line_size
}

// Looks for the start of `text` in the next few old lines, and returns how many bytes it matched.
inline fn Follower.follow(edit self, text: [u8], line_size: Int) -> Size? {
  spec files = (old @spans).origin.sides
  proved require comes_next(@spans, text)
  claim @spans.origin == old @spans.origin
  claim if succeeds { has_gained(@spans, old @spans, text, result else 0) }

  old_text = @window.reaching(@old_byte, min(@old_byte + line_size + nearby_bytes, @old_size))
  prove if files.are_known { is_at_line(files.before, @old_line, old_text) }
  var at: Size = 0
  for skipped in 0..5 + 2 * @misses {
    invariant lines.is_line_start(old_text, at) and ends_before(old_text, at) == skipped

    same = agreement(text, old_text[at..])
    line = @old_line + skipped

    // Only an old file that has changed since its scan can have too many lines.
    if 0 < same.lines <= @old_count - line
        and (same.bytes >= min(convincing_bytes, text.size) or skipped + @misses == 0) {
      size = newlines.last_line_end(text[..same.bytes])
      proof {
        lines.count_in_start(text, same.bytes)
        lines.ends_in_slice(text, 0, same.bytes, size)
        if files.are_known {
          matched(@spans.origin, @spans.count, text, @old_line, old_text, at, size)
        }
      }

      @spans.add(:compared, line, same.lines)
      (@old_line, @old_byte, @misses) = (line + same.lines, @old_byte + at + size, 0)
      return size
    }

    proof if at < old_text.size { lines.one_more_line(old_text, at) }
    at = newlines.line_end(old_text, at)
    if at == old_text.size { break }
  }

  none
}

// Whole lines that start both texts are the same lines of both files.
proof fn matched(
  origin: Origin,
  count: Int,
  text: [u8],
  old_line: Int,
  old_text: [u8],
  at: Int,
  size: Int,
) {
  spec (before, after) = (origin.sides.before, origin.sides.after)
  spec line = old_line + ends_before(old_text, at)

  require is_at_line(after, origin.first + count, text), lines.is_line_start(text, size)
  require is_at_line(before, old_line, old_text), lines.is_line_start(old_text, at)
  require old_text[at..].starts_with(text[..size])

  claim origin.agrees(line, count, ends_before(text, size))
  claim start_of(before, line + ends_before(text, size)) == start_of(before, old_line) + at + size

  new_line = origin.first + count
  lines.lines_up_to(after, new_line, text, size)
  lines.lines_up_to(before, old_line, old_text, at)
  lines.lines_up_to(before, line, text[..size], size)
  sides.agree_as_text(origin.sides, line - new_line, new_line, new_line + ends_before(text, size))
}

// Two texts start with the same `bytes`. Those have `lines` whole lines.
type Agreement { bytes: Size, lines: Int }

inline fn agreement(a: [u8], b: [u8]) -> Agreement {
  claim result.bytes <= min(a.size, b.size) and a[..result.bytes] == b[..result.bytes]
  claim result.lines == ends_before(a, result.bytes)

  var at: Size = 0, count = 0
  size = min(a.size, b.size)
  while at + 64 <= size {
    invariant at <= size and count == ends_before(a, at) and every k in 0..at { a[k] == b[k] }

    differences = masks.bitmask_x64(k => a[at + k] != b[at + k])
    ends = newlines.mask_of(a, at, '\n')

    if differences != 0 {
      proof newlines.ends_before_stop(ends, differences, a, at)
      count += (ends & (differences - 1) & ~differences).count_ones()
      return Agreement { bytes: at + differences.trailing_zeros(), lines: count }
    }

    proof newlines.ones_are_ends(ends, a, at, 64)
    (at, count) = (at + 64, count + ends.count_ones())
  }

  while at < size and a[at] == b[at] { (at, count) = (at + 1, count + Int(a[at] == '\n')) }

  Agreement { bytes: at, lines: count }
}

// Hashes some lines while it looks for its place, and returns their size. It takes more at a time
// the longer it has been lost.
simd fn Follower.search(edit self, text: [u8]) -> Size {
  proved require text.size > 0
  claim @spans.origin == old @spans.origin
  claim if succeeds { has_gained(@spans, old @spans, text, result) }

  last_byte = min(min(@misses * 8, max_search_bytes), text.size - 1)
  size = newlines.line_end(text, last_byte)
  proof lines.one_more_line(text, last_byte)

  count = newlines.count_lines(text[..size])
  @unmatched.add_all(text[..size])
  @spans.add(:unmatched, 0, count)
  @misses += count
  if @unmatched.latest_in(@landmarks.shards, count) is some((hash, lines_since)) {
    @try_landmark(hash, lines_since)
  }

  size
}

// Goes by a landmark if it and the last are about as far apart in both files. In a shuffled file,
// going by just one would be a wasted read.
fn Follower.try_landmark(edit self, hash: u64, lines_since: Int) {
  claim identical(@spans, old @spans)

  landmark = @landmarks.lines.get(hashed.key(hash)) else return
  line = landmark + lines_since
  (last_old, last_new) = replace(edit @last_landmark, (line, @spans.count)) else return
  distance = @spans.count - last_new
  if (line - last_old - distance).abs() > max_misses + distance / 4 { return }

  // Lines may have been added since, and following only looks forward.
  safe_line = min(max(landmark, line - max_misses / 2), @old_count - 1)
  @old_byte = @reader.end_of(safe_line)
  (@old_line, @misses) = (safe_line + 1, 1)
}

// Scans the new file's batch at `first_byte`, and follows the old file through it.
pub fn through_batch(
  before: Scanned,
  landmarks: Landmarks,
  new_file: Source,
  first_byte: Size,
  tuning: Tuning,
) -> (Batch, (Spans, Hashed)) {
  spec origin = Origin.of(before.source, new_file, first_byte)
  claim if succeeds {
    scanning.is_batch_at(result.0, new_file, first_byte, tuning) and result.1.0.origin == origin
  }

  var scanner = Scanner.new(new_file, first_byte, tuning)
  var follower = Follower.new(before, landmarks, proof_only(origin), first_byte, tuning)
  while scanner.advance() {
    invariant follower.spans.origin == origin and follower.spans.count == scanner.batch.count

    follower.add(scanner.text())
  }

  (scanner.finish(), follower.finish())
}
