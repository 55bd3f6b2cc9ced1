// Compares each suspect with its *original*, which is the first old line that has its hash.
//
// The two may be far apart, and reading them for every comparison would be slow. So a round holds
// some of the originals, and reads their suspects in order, a batch on each core.
import cores
import parallel
import ../bits { Bits, Ranked }
import ../newlines
import ../rereading { LineReader }
import ../scanning { Scanned }
import ../tuning { Tuning }
import ./spans { no_line }

// A batch's suspects. `lines` counts from its start, and `partners` has an old line for each.
pub data Suspects { lines: Ranked = Ranked.of([]), partners: List<Int> = [] }

// Returns none if that line of the batch isn't a suspect.
pub inline fn Suspects.partner(self, line: Int) -> Int? { @partners[try @lines.rank(line)] }

// A round holds at least as much as this many batches.
const min_round_batches = 2

// Each round looks through all the suspects for its own. Holding this much for each keeps the time
// for that linear in the files' size.
const round_bytes_per_suspect = 4

// `all` is for the old file's batches and then the new one's. Each partner starts as the suspect's
// original, and ends as the first old line that equals it, or `no_line`.
pub fn settle(
  before: Scanned,
  after: Scanned,
  originals: Ranked,
  edit all: [Suspects],
  tuning: Tuning,
) {
  comparer = Comparer { before, after }
  round_bytes = max(
    min_round_batches * tuning.batch_bytes,
    round_bytes_per_suspect * all.sum(batch => batch.partners.size),
  )
  var round = Round { originals }, strays = List<Stray>()
  while round.advance(before, round_bytes) {
    is_due = parallel.map(all, batch => batch.partners.any(line => round.has(line)))
    due = List.filled_by(all.size, k => k).filter(k => is_due[k])
    strays.append(cores.map(due, k => comparer.strays_in(k, all[k], round)).flatten())
  }

  if strays.is_empty() { return }

  // In a file that has been rewritten, every suspect may be a stray, and they'd all be held.
  before.check_unchanged()
  after.check_unchanged()

  // All of a stray's copies are strays too, and they're listed in order, with the old ones first.
  var first_copies = Map<List<u8>, Int>()
  var old_reader = LineReader.new(before), new_reader = LineReader.new(after)
  for Stray { batch, index, line } in strays {
    all[batch].partners[index] = if batch < before.lines.batches() {
      first_copies.get_or_insert(copy old_reader.text(line, line + 1), line)
    } else {
      first_copies.get(new_reader.text(line, line + 1)) else no_line
    }
  }
}

// A suspect that only shares a hash with its original, which is rare. `index` is its place among
// its batch's suspects, and `line` is its place in its file.
type Stray { batch: Int, index: Int, line: Int }

type Comparer { before: read Scanned, after: read Scanned }

// Compares those of a batch's suspects whose originals are held.
fn Comparer.strays_in(self, batch: Int, suspects: Suspects, round: Round) -> List<Stray> {
  old_batches = @before.lines.batches()
  file = if batch < old_batches { @before } else { @after }
  first = file.lines.firsts[if batch < old_batches { batch } else { batch - old_batches }]
  var indexes = List<Int>(), lines = List<Int>(), strays = List<Stray>()
  for index, place in suspects.lines.bits.list() {
    if round.has(suspects.partners[index]) {
      indexes.push(index)
      lines.push(first + place)
    }
  }

  each_line(file, lines, (i, text) => {
    if text != round.text_of(suspects.partners[indexes[i]]) {
      strays.push(Stray { batch, index: indexes[i], line: lines[i] })
    }
  })

  strays
}

// Holds the originals among the old lines in `first..end`. `earlier` counts those before them.
type Round {
  originals: read Ranked,
  first: Int = 0,
  end: Int = 0,
  earlier: Int = 0,
  held: Group = Group {},
}

inline fn Round.has(self, line: Int) -> Bool { @first <= line < @end }

inline fn Round.text_of(self, line: Int) -> [u8] {
  index = @originals.count_before(line) - @earlier
  @held.text[@held.starts[index]..@held.starts[index + 1]]
}

// Moves on to the next originals, as many as take about `bytes`. Returns false if there are none.
fn Round.advance(edit self, file: Scanned, bytes: Int) -> Bool {
  (@first, @earlier) = (@end, @earlier + @held.starts.size - 1)
  @held.text.clear()
  @held.starts.truncate(1)
  while @end < file.count() and @held.text.size + 8 * (@held.starts.size - 1) < bytes {
    stretches = @next_stretches(file)
    for group in cores.map(stretches, ((at, end)) => read_group(file, @originals.bits, at, end)) {
      for end in group.starts[1..] { @held.starts.push(@held.text.size + end) }
      @held.text.extend(group.text)
    }
  }

  @held.starts.size > 1
}

// Takes in a stretch of lines for each core, from an original to the end of its batch.
fn Round.next_stretches(edit self, file: Scanned) -> List<(Int, Int)> {
  var stretches = List<(Int, Int)>(), batch: Size = 0
  for _ in 0..cores.count() {
    @end = @originals.bits.first_in(@end, file.count())
    if @end == file.count() { break }
    _ = file.lines.seek(@end, edit batch)
    stretches.push((@end, file.lines.firsts[batch + 1]))
    @end = file.lines.firsts[batch + 1]
  }

  stretches
}

// Some lines' bytes. Line i is `text[starts[i]..starts[i + 1]]`.
type Group { text: List<u8> = [], starts: List<Int> = [0] }

// Reads the lines in `at..end` that are `wanted`.
fn read_group(file: Scanned, wanted: Bits, at: Int, end: Int) -> Group {
  var lines = List<Int>(), line = wanted.first_in(at, end), group = Group {}
  while line < end {
    lines.push(line)
    line = wanted.first_in(line + 1, end)
  }

  each_line(file, lines, (_, text) => {
    group.text.extend(text)
    group.starts.push(group.text.size)
  })

  group
}

// How much of a run of lines is read at a time, which stays in the cache.
const run_bytes = 1 << 17

// Visits some rising lines of one batch, each with its index in `lines`.
inline fn each_line(file: Scanned, lines: [Int], visit: fn(Int, [u8])) {
  var reader = LineReader.new(file), done = 0
  most = file.lines_in(run_bytes)
  while done < lines.size {
    var count = 1, at: Size = 0
    while count < most and lines.get(done + count) == lines[done] + count { count += 1 }
    text = reader.reaching(lines[done], lines[done] + count)
    for i in done..done + count {
      end = newlines.line_end(text, at)
      visit(i, text[replace(edit at, end)..end])
    }

    done += count
  }
}
