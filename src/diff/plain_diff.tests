// A plain version of diff, which works a line at a time and in memory. It says which of the many
// right reports is printed. It calls none of the real code.
import random
import xxh
import ../plain
import ./changes { Change }
import ./plain_gaps
import ./runs { Run }

pub fn checksum_line(prefix: Str, bytes: [u8]) -> Text {
  var sums = List<u8>()
  for piece in bytes.chunks(1 << 20) { sums.put_le64(xxh.xxh64(piece)) }
  "{prefix}{bytes.size} bytes, checksum {xxh.xxh64(sums).hex(16)}\n"
}

pub fn moved_blocks(before: [Int], after: [Int], all: [Change]) -> List<Run> {
  var removed = Set<Int>(), added = Set<Int>(), copies = Map<List<Int>, List<Int>>()
  for change in all {
    for i in change.old_at..change.old_end { removed.add(i) }
    for j in change.new_at..change.new_end { added.add(j) }
    for i in change.old_at..change.old_end - 2 {
      copies.get_or_insert(copy before[i..i + 3], []).push(i)
    }
  }

  var found = List<Run>()
  for allows_repeats in [false, true] {
    for j in 0..after.size - 2 {
      places = copies.get(after[j..j + 3]) else continue
      if places.size > 1 and not allows_repeats { continue }
      i = places.first_where(i => [0, 1, 2].all(k => removed.has(i + k) and added.has(j + k)))
        else continue
      var ends = [0, 0]
      for side, step in [-1, 1] {
        var k = step
        while removed.has(i + k) and added.has(j + k) and before[i + k] == after[j + k] {
          k += step
        }

        ends[side] = k - step
      }

      for k in ends[0]..=ends[1] {
        expect removed.swap_remove(i + k) and added.swap_remove(j + k)
      }

      found.push(Run { old_at: i + ends[0], new_at: j + ends[0], size: ends[1] - ends[0] + 1 })
    }
  }

  found.sorted_by(block => block.old_at)
}

fn range(at: Int, end: Int) -> Text {
  match end - at {
    0 => "{at},0"
    1 => "{at + 1}"
    else => "{at + 1},{end - at}"
  }
}

fn add_lines(edit text: List<u8>, mark: u8, lines: [[u8]]) {
  for line in lines {
    text.push(mark)
    text.extend(line)
    if not line.ends_with("\n") { text.extend("\n\\ No newline at end of file\n") }
  }
}

// Gives equal lines the same number.
pub fn numbered(old_bytes: [u8], new_bytes: [u8]) -> (List<Int>, List<Int>) {
  (old_lines, new_lines) = (old_bytes.split_inclusive('\n'), new_bytes.split_inclusive('\n'))
  var numbers = Map<List<u8>, Int>()
  before = old_lines.map(line => numbers.get_or_insert(copy line, numbers.size))
  after = new_lines.map(line => numbers.get_or_insert(copy line, numbers.size))
  (before, after)
}

// The files are called a and b.
pub fn report(old_bytes: [u8], new_bytes: [u8], context: Size = 3) -> List<u8> {
  (old_lines, new_lines) = (old_bytes.split_inclusive('\n'), new_bytes.split_inclusive('\n'))
  (before, after) = numbered(old_bytes, new_bytes)
  all = plain_gaps.changes_between(before, after)
  var text =
    concat([checksum_line("# old file: ", old_bytes), checksum_line("# new file: ", new_bytes)])
  if all.is_empty() { return text }
  for block in moved_blocks(before, after, all) {
    text.extend("# moved {block.size} lines: old {block.old_at + 1}-{block.old_at + block.size}")
    text.extend(" to new {block.new_at + 1}-{block.new_at + block.size}\n")
  }

  text.extend("--- a\n+++ b\n")
  var first = 0
  for index, last in all {
    if all.get(index + 1) is some(next) and next.old_at - last.old_end <= 2 * context { continue }
    (above, below) = (min(context, all[first].old_at), min(context, before.size - last.old_end))
    var at = all[first].old_at - above
    text.extend("@@ -{range(at, last.old_end + below)}")
    text.extend(" +{range(all[first].new_at - above, last.new_end + below)} @@\n")
    for change in all[first..index + 1] {
      add_lines(edit text, ' ', old_lines[at..change.old_at])
      add_lines(edit text, '-', old_lines[change.old_at..change.old_end])
      add_lines(edit text, '+', new_lines[change.new_at..change.new_end])
      at = change.old_end
    }

    add_lines(edit text, ' ', old_lines[at..at + below])
    first = index + 1
  }

  text
}

pub table Variety | kinds: Int {
  two             | 2
  a_few           | 20
  many            | 400
  nearly_all      | 1_000_000
}

// A way to make two files. With `has_records`, only every sixth line is sure to be unique.
pub data Pair {
  seed: u64,
  variety: Variety,
  has_records: Bool,
  widest: u8,
  edits: plain.Edits,
  small_edits: u8,
  is_shuffled: Bool,
  lacks_last_newline: (Bool, Bool),
}

pub fn Pair.files(self) -> (List<u8>, List<u8>) {
  var rng = random.new(@seed)
  before = List.filled_by(300, i => {
    if @has_records and i % 6 == 0 { @variety.kinds + i } else { rng.below(@variety.kinds) }
  })

  var after = plain.edited(before, @edits)
  for _ in 0..@small_edits % 64 {
    at = rng.below(after.size + 1)
    added = List.filled_by(rng.below(2), _ => rng.below(@variety.kinds))
    after.replace_range(at, min(at + rng.below(2), after.size), added)
  }

  if @is_shuffled { rng.shuffle(edit after[after.size / 3..]) }
  (@text(before, @lacks_last_newline.0), @text(after, @lacks_last_newline.1))
}

fn Pair.text(self, lines: [Int], lacks_last_newline: Bool) -> List<u8> {
  var bytes = List<u8>()
  for line in lines {
    bytes.extend("{".".repeat(line.abs() * 7 % (Int(@widest) + 1))}{line}\n")
  }

  if lacks_last_newline { bytes.pop() }
  bytes
}

// Lines are built from few pieces, so that they often match, and often look like a report's own.
pub table Piece | text: Str {
  newline       | "\n"
  a_line        | "a\n"
  b_line        | "b\n"
  letter        | "a"
  cr            | "\r"
  nul           | "\u{0}"
  minus         | "-- a"
  plus          | "+"
  header        | "@@ -1 +1 @@\n"
  no_newline    | "\\ No newline at end of file\n"
}

pub fn bytes_of(pieces: [Piece]) -> List<u8> { pieces.flat_map(piece => copy piece.text.bytes) }
