// Works out which lines of two files are equal, without holding either file.
import cores
import parallel
import ../bits { Bits, Ranked }
import ../lists
import ../scanning { Numbering, Scanned }
import ../source { Source }
import ../tuning { Tuning }
import ./following { Landmarks }
import ./hashed { Copies, Hashed }
import ./pairing
import ./runs { Run }
import ./sides { Sides }
import ./spans { Origin, Spans, no_line }
import ./suspects { Suspects }

// `spans` covers the new file, a batch at a time. A line there is unmatched only if no old line
// equals it. `repeated` has the old lines that occur twice or more in either file, and `unique`
// those that occur once in each.
//
// All of this is exact, except that a pair of unique lines may only have been presumed equal. So
// lines have to be compared before a report calls them the same, unless their span has been.
pub type Matching {
  pub readonly before: Numbering,
  pub readonly after: Numbering,
  pub readonly spans: List<Spans>,
  pub readonly repeated: Bits,
  pub readonly unique: Bits,
  first_copies: FirstCopies,
}

pub spec fn Matching.is_of(self, before: Scanned, after: Scanned) -> Bool {
  @after.firsts == after.lines.firsts
    and are_spans_of(@spans, Sides.of(before.source, after.source), after)
}

// Whether each batch's spans know which lines they're for.
spec fn are_spans_of(all: [Spans], files: Sides, after: Scanned) -> Bool {
  all.size == after.lines.batches() and every k, spans in all {
    spans.origin.sides == files
      and (not files.are_known or spans.origin.first == after.lines.firsts[k])
  }
}

// Also returns the old and new files, so that their lines can be read again.
pub fn read(old_file: Source, new_file: Source, tuning: Tuning) -> (Matching, Scanned, Scanned) {
  from old_file, new_file
  claim if succeeds { result.1.covers(old_file) and result.2.covers(new_file) }
  claim if succeeds { result.0.is_of(result.1, result.2) }

  var (before, old_batches) = hashed.read_file(old_file, tuning)
  var news = follow(new_file, before, old_batches, tuning)
  (taken, _) = matched_lines(news.spans, before.count())
  originals = pairing.find(edit old_batches, edit news.unmatched, taken, tuning.min_presumed)
  var all = take_suspects(edit old_batches), old_copies = List<Copies>()
  for batch in take old_batches { old_copies.push(take batch.copies) }

  var new_suspects = take_suspects(edit news.unmatched)
  places = renumber(edit new_suspects, news.spans)
  all.append(new_suspects)
  suspects.settle(before, news.file, Ranked.new(originals), edit all, tuning)
  spans = news.match_rest(places, all.split_off(old_copies.size))
  first_copies = FirstCopies.new(before, old_copies, all)

  var (unique, repeated) = matched_lines(spans, before.count())
  repeated.add_all(first_copies.repeated(before))
  unique.remove_all(repeated)
  lines = Matching {
    before: before.lines,
    after: news.file.lines,
    spans,
    repeated,
    unique,
    first_copies,
  }

  (lines, before, take news.file)
}

// The new file, after following. Its hashed lines are those in unmatched spans.
type Followed { file: Scanned, spans: List<Spans>, unmatched: List<Hashed> }

fn follow(new_file: Source, before: Scanned, old_batches: [Hashed], tuning: Tuning) -> Followed {
  from new_file
  spec files = Sides.of(before.source, new_file)
  claim if succeeds {
    result.file.covers(new_file) and are_spans_of(result.spans, files, result.file)
  }

  landmarks = Landmarks.new(before, old_batches, tuning.landmark_shards)
  var file = Scanned.new(new_file)
  starts = file.unread(tuning)
  scans = cores.map(starts, at => following.through_batch(before, landmarks, new_file, at, tuning))
  prove every k, scan in scans {
    scanning.is_batch_at(scan.0, new_file, starts[k], tuning)
      and scan.1.0.origin == Origin.of(before.source, new_file, starts[k])
  }

  found = file.push_all(scans, proof_only(starts), proof_only(tuning))
  (spans, unmatched) = lists.unzip(found)
  Followed { file, spans, unmatched }
}

fn take_suspects(edit batches: [Hashed]) -> List<Suspects> {
  bounds = List.filled_by(batches.size + 1, k => k)
  parallel.map_parts(edit batches, bounds, (_, edit one) => pairing.take_suspects(edit one[0]))
}

// Turns the new suspects' positions among the hashed lines into positions in their batches. Returns
// the ones that they had.
fn renumber(edit all: [Suspects], spans: [Spans]) -> List<Bits> {
  places = all.map(batch => batch.lines.bits)
  all.parallel_each((k, edit batch) => {
    var lines = places[k].list(), index = -1, passed = 0
    for edit line in lines {
      while passed <= line {
        index += 1
        if spans[k].kind(index) is :unmatched { passed += spans[k].run(index).size }
      }

      line += spans[k].run(index).new_end() - passed
    }

    batch.lines = Ranked.of(lines)
  })

  places
}

// Returns the spans, with the hashed lines matched too. `settled` is for the suspects at `places`.
fn Followed.match_rest(edit self, places: [Bits], take settled: List<Suspects>) -> List<Spans> {
  claim identical(@file, old @file) and result.size == old @spans.size
  claim every k, spans in result { spans.origin == (old @spans)[k].origin }

  var all = @spans.take(), batches = @unmatched.take()
  parallel.each_index(all.size, k => {
    edit batch = batches[k]
    var old_lines = List.filled(batch.count, no_line)
    for pair in batch.entries.take() { old_lines[hashed.position(pair)] = hashed.key(pair) }
    partners = settled[k].partners.take()
    for i, place in places[k].list() { old_lines[place] = partners[i] }
    for at, number in batch.copies.numbers {
      if number != 0 { old_lines[at] = old_lines[batch.copies.original(number)] }
    }

    all[k] = all[k].with_partners(old_lines)
  })

  all
}

// Splitting the work further would take a set of bits for each further part.
const bit_parts = 4

// Returns the old lines that are in a span, and those that are in several.
fn matched_lines(all: [Spans], old_count: Size) -> (Bits, Bits) {
  parallel.fold(
    all.size,
    bit_parts,
    (Bits.new(old_count), Bits.new(old_count)),
    (edit sum, k) => {
      for index in 0..all[k].size() {
        run = all[k].run(index)
        sum.0.prefetch(all[k].upcoming_line(index))
        if all[k].kind(index) is not :unmatched {
          sum.0.add_range_noting(run.old_at, run.old_end(), edit sum.1)
        }
      }
    },
    (edit sum, take later) => {
      sum.0.add_all_noting(later.0, edit sum.1)
      sum.1.add_all(later.1)
    },
  )
}

// Where the old lines' first copies are, for each batch's common lines and its suspects. Any other
// line is its own first copy.
type FirstCopies { copies: List<Copies>, of_common: List<List<Int>>, suspects: List<Suspects> }

fn FirstCopies.new(
  file: Scanned,
  take copies: List<Copies>,
  take settled: List<Suspects>,
) -> FirstCopies {
  of_common = List.filled_by(copies.size, k => copies[k].originals.map(at => {
    place = at else return no_line
    settled[k].partner(place) else (file.lines.firsts[k] + place)
  }))

  FirstCopies { copies, of_common, suspects: settled }
}

// Returns the lines that have a copy in the old file.
fn FirstCopies.repeated(self, file: Scanned) -> Bits {
  parallel.fold(
    @copies.size,
    bit_parts,
    Bits.new(file.count()),
    (edit sum, k) => {
      (first, partners) = (file.lines.firsts[k], @suspects[k].partners[..])
      @copies[k].add_to(edit sum, first)
      for i, place in @suspects[k].lines.bits.list() {
        if partners[i] != first + place {
          sum.add(first + place)
          sum.add(partners[i])
        }
      }
    },
    (edit sum, take later) => sum.add_all(later),
  )
}

// Finds new lines' partners, and old lines' labels, which are the positions of their first copies.
// It remembers where it last looked.
pub type Labeler { matching: read Matching, batch: Size = 0, new_batch: Size = 0, span: Int = 0 }

pub fn Matching.labeler(self) -> Labeler { Labeler { matching: self } }

pub inline fn Labeler.label(edit self, line: Int) -> Int {
  if line == no_line or not @matching.repeated.has(line) { return line }
  place = @matching.before.seek(line, edit @batch)
  known = @matching.first_copies
  if known.copies[@batch].numbers.get(place) is some(number) and number != 0 {
    return known.of_common[@batch][Int(number) - 1]
  }

  known.suspects[@batch].partner(place) else line
}

pub inline fn Labeler.are_equal(edit self, a: Int, b: Int) -> Bool {
  a == b or (@matching.repeated.has(a) and @label(a) == @label(b))
}

// Returns the span that a new line is in, and whether it's matched.
pub inline fn Labeler.span_of(edit self, line: Int) -> (Run, Bool) {
  place = @seek(line)
  spans = @matching.spans[@new_batch]
  run = spans.run(@span)
  (Run { ..run, new_at: run.new_at + line - place }, spans.kind(@span) is not :unmatched)
}

// Fills in an equal old line, or `no_line`, for each new line from `at` on.
pub fn Labeler.find_partners(edit self, at: Int, edit partners: [Int]) {
  var done = 0
  while done < partners.size {
    place = @seek(at + done)
    spans = @matching.spans[@new_batch]
    edit part = partners[done..].first_items(spans.count - place)
    @span = spans.find_partners(@span, place, edit part)
    done += part.size
  }
}

// Moves to a new line's span, and returns the line's position in its batch.
inline fn Labeler.seek(edit self, line: Int) -> Int {
  place = @matching.after.seek(line, edit @new_batch)
  @span = @matching.spans[@new_batch].find(place, @span)
  place
}
