// Applies a report on all cores, without holding any of the files.
//
// What this accepts, `patch.apply` accepts too, with the same result. It fails with `Unfit` for
// anything else, and leaves `patch.check` to say what's wrong.
part proofs/rebuild

import cores
import io
import parallel
import xxh
import ../checksum { Sums }
import ../format
import ../lines
import ../rereading { Excerpt }
import ../scanning { Scanned }
import ../sent { Sent, concatenated }
import ../source { Source, Window }
import ../tuning { Tuning }
import ./cuts { Cut, Cutter, Part, Unfit, are_chained }
import ./parts { Texts }
import ./patch { Refusal }

// The first round reads this share of each input, and each later round twice as much as the last.
// So the disk soon has something to write, and stays busy while the next round is read.
const max_doublings = 6
const first_round_share = 1 << max_doublings

// How many parts a draft reads between its writes.
const group_parts = 16

// Passes the new file to `add` as it's made. It's only right if this then returns, so a caller has
// to be able to throw it away.
//
// A save only sends bytes to the disk early if it's written to outside `cores.map` and its kin. So
// reading takes turns with writing, and the rest of the work goes on beside the writing.
//
// The prover can't show that a function never panics if it writes beside other work, as this does.
// So it has no index or arithmetic of its own, and the work is in functions that make that claim.
pub fn draft(
  old_file: Source,
  report_file: Source,
  tuning: Tuning,
  add: nonblocking fn([u8]) fails io.Error,
) -> Sent {
  claim if succeeds { is_accepted(old_file, report_file, result.bytes()) }

  var inputs = Inputs.new(old_file, report_file, tuning), output = Draft {}
  spec (heading, texts, start) = (inputs.heading, inputs.texts(), inputs.heading.start())
  proof parts.lead_nowhere(texts, start)
  while inputs.next_round() is some(round) {
    invariant texts.lead(start, output.sent.bytes(), inputs.cutter.taken)

    var done: Size = 0, made = List<List<u8>>()
    spec end = inputs.cutter.taken
    while done < round.size {
      invariant texts.lead(
        start,
        concatenated(output.sent.pieces + made),
        round.get(done)?.start else end,
      )

      spec (so_far, first) = (concatenated(output.sent.pieces + made), done)
      group = inputs.read_group(round, edit done)
      made = output.add_while_applying(made, group, add)
      proof parts.lead_through(
        texts,
        start,
        so_far,
        round[first].start,
        round[first..done],
        made,
        round.get(done)?.start else end,
      )
    }

    _ = output.add_while_applying(made, [], add)
  }

  inputs.check_sums(output.sums)
  output.sent
}

// Whether these bytes have the checksum that was read from the report, even if the inputs changed
// meanwhile. If they're held, the bytes are what the report means, and it has both files'
// checksums.
spec fn is_accepted(old_file: Source, report_file: Source, made: [u8]) -> Bool {
  (any read_heading(_) returned heading {
    heading.new_line == checksum.line_for(checksum.new_prefix, made)
  }) and is_result(Texts.of(old_file, report_file), made)
}

pub spec fn is_result(texts: Texts, made: [u8]) -> Bool {
  not texts.are_known
    or (format.rebuilt(texts.before, texts.report) == some(made)
      and checksum.begin(texts.report, texts.before, made))
}

// What has been passed on so far, and its checksum.
type Draft { sent: Sent = Sent.new(), sums: Sums = Sums.of_whole_file() }
  claim @sums.has_seen(@sent.bytes())

// Hashes some pieces and passes them on. Returns what the next parts make meanwhile.
fn Draft.add_while_applying(
  edit self,
  pieces: [List<u8>],
  next: [PartText],
  add: nonblocking fn([u8]) fails io.Error,
) -> List<List<u8>> {
  claim if succeeds { are_made_from(next, result) }
  claim if succeeds { @sent.pieces == old @sent.pieces + pieces }

  // The two fields are out of step if a write fails, so they're taken out meanwhile.
  var Draft { sent, sums } = replace(edit self, Draft {})
  made = parallel.both_complete(
    () => pass_all(edit sent, pieces, add),
    () => apply_while_hashing(next, pieces, edit sums),
  ).1
  self = Draft { sent, sums }
  made
}

spec fn are_made_from(all: [PartText], pieces: [List<u8>]) -> Bool {
  all.size == pieces.size
    and every k, text in all { text.texts.lead(text.part.start, pieces[k], text.part.end) }
}

fn pass_all(edit sent: Sent, pieces: [List<u8>], add: nonblocking fn([u8]) fails io.Error) {
  claim never panics
  claim if succeeds { sent.pieces == old sent.pieces + pieces }

  for piece in pieces { sent.pass(piece, add) }
}

fn apply_while_hashing(texts: [PartText], earlier: [List<u8>], edit sums: Sums) -> List<List<u8>> {
  claim if succeeds { are_made_from(texts, result) }
  claim never panics
  claim if succeeds { sums.is_after_add(old sums, concatenated(earlier)) }

  parallel.both_complete(
    () => parallel.map(texts, text => text.apply()),
    () => hash_all(edit sums, earlier),
  ).0
}

fn hash_all(edit sums: Sums, pieces: [List<u8>]) {
  claim sums.is_after_add(old sums, concatenated(pieces))

  for k, piece in pieces {
    invariant sums.is_after_add(old sums, concatenated(pieces[..k]))

    sums.add(piece)
  }
}

// A report that's known to give the right file. Its parts made the pieces in `made`, which have
// these `hashes`.
pub type Checked {
  inputs: Inputs,
  parts: List<Part>,
  hashes: List<u64>,
  pub readonly made: ProofOnly<List<List<u8>>>,
}
  claim @parts.size == @hashes.size and are_hashes(@hashes, @made)
  claim are_chained(@parts, @inputs.heading.start(), @inputs.cutter.taken)
  claim @inputs.only_lead_to(concatenated(@made))

spec fn are_hashes(hashes: [u64], pieces: [List<u8>]) -> Bool {
  hashes.size == pieces.size and every k, piece in pieces { xxh.xxh64_spec(piece, 0) == hashes[k] }
}

// What the parts have made so far, and its checksum.
type Tally {
  hashes: List<u64> = [],
  made: ProofOnly<List<List<u8>>> = proof_only([]),
  sums: Sums = Sums.of_whole_file(),
}
  claim are_hashes(@hashes, @made) and @sums.has_seen(concatenated(@made))

type Made { hash: u64, bytes: List<u8> }
  claim @hash == xxh.xxh64_spec(@bytes, 0)

fn Tally.add(edit self, made: Made) {
  claim @made == old @made + [made.bytes]

  @sums.add(made.bytes)
  @hashes.push(made.hash)
  @made = proof_only(@made + [made.bytes])
}

// Makes the new file without keeping any of it, to see that it has the report's checksum.
pub fn check(old_file: Source, report_file: Source, tuning: Tuning) -> Checked {
  from old_file, report_file
  claim never panics
  claim if succeeds {
    is_accepted(old_file, report_file, concatenated(result.made))
  }

  claim if succeeds { result.inputs.are(old_file, report_file) }

  var inputs = Inputs.new(old_file, report_file, tuning), all = List<Part>(), tally = Tally {}
  spec (heading, texts, start) = (inputs.heading, inputs.texts(), inputs.heading.start())
  while inputs.next_round() is some(round) {
    invariant inputs.are(old_file, report_file) and inputs.heading == heading
    invariant are_chained(all, start, inputs.cutter.taken) and texts.make(all, tally.made)

    tally = inputs.tally(round, tally)
    all.extend(round)
  }

  proof inputs.lead_through(all, tally.made)
  inputs.check_sums(tally.sums)
  Checked { inputs, parts: all, hashes: tally.hashes, made: tally.made }
}

fn Inputs.tally(self, round: [Part], take tally: Tally) -> Tally {
  claim never panics
  claim if succeeds { result.made.size == tally.made.size + round.size }
  claim if succeeds {
    every k, piece in tally.made { result.made[k] == piece }
  }

  claim if succeeds {
    every k, part in round {
      @texts().lead(part.start, result.made[tally.made.size + k], part.end)
    }
  }

  cores.fold(
    round,
    :in_order,
    tally,
    part => @make(part),
    (edit so_far, take made) => so_far.add(made),
  )
}

// Whether these pieces are those that were checked. Unless the inputs are held, it only says that
// each has the same hash.
spec fn Checked.is_same_as(self, pieces: [List<u8>]) -> Bool {
  are_hashes(@hashes, pieces)
    and (not @inputs.texts().are_known or concatenated(pieces) == concatenated(@made))
}

// Makes the new file again. A part that comes out differently isn't passed on.
pub fn Checked.write<S: Owned>(
  self,
  take output: S,
  add: concurrent fn(edit S, [u8]) fails io.Error,
) -> (S, Sent) {
  claim never panics
  claim if succeeds { @is_same_as(result.1.pieces) }

  written = @write_parts(output, add)
  proof @is_same_if_made(written.1.pieces)
  written
}

fn Checked.write_parts<S: Owned>(
  self,
  take output: S,
  add: concurrent fn(edit S, [u8]) fails io.Error,
) -> (S, Sent) {
  claim never panics
  claim if succeeds { result.1.pieces.size == @parts.size }
  claim if succeeds {
    every k in 0..@parts.size { @is_remade(k, result.1.pieces[k]) }
  }

  cores.fold(
    List.filled_by(@parts.size, k => k),
    :in_order,
    (output, Sent.new()),
    k => @remake(k),
    (edit to, take made) => to.1.pass(made, piece => add(edit to.0, piece)),
  )
}

// The same, for an `add` that has to stay on this thread.
pub fn Checked.write_here(self, add: fn([u8]) fails io.Error) -> Sent {
  claim never panics
  claim if succeeds { @is_same_as(result.pieces) }

  var sent = Sent.new(), done: Size = 0
  while done < @parts.size {
    invariant sent.pieces.size == done <= @parts.size
      and every k, piece in sent.pieces { @is_remade(k, piece) }

    pieces = @remake_group(done)
    spec earlier = sent.pieces
    for k, piece in pieces {
      invariant sent.pieces == earlier + pieces[..k]

      sent.pass(piece, add)
    }

    done += pieces.size
  }

  proof @is_same_if_made(sent.pieces)
  sent
}

fn Checked.remake_group(self, first: Size) -> List<List<u8>> {
  require first <= @parts.size
  claim never panics
  claim if succeeds {
    first + result.size <= @parts.size and every k, piece in result { @is_remade(first + k, piece) }
  }

  cores.map(List.filled_by(min(@parts.size - first, 32), k => k), k => @remake(first + k))
}

fn Checked.remake(self, k: Int) -> List<u8> {
  require 0 <= k < @parts.size
  claim never panics
  claim if succeeds { @is_remade(k, result) }

  made = @inputs.make(@parts[k])
  if made.hash != @hashes[k] { fail Unfit {} }
  take made.bytes
}

type Inputs {
  old_lines: Scanned,
  report_file: read Source,
  heading: Heading,
  cutter: Cutter,
  tuning: Tuning,
  rounds: Size = 0,
  is_vetted: Bool,
}
  claim @heading.is_of(@report_file)

spec fn Inputs.are(self, old_file: Source, report_file: Source) -> Bool {
  identical(@old_lines.source, old_file) and identical(@report_file, report_file)
}

fn Inputs.new(old_file: Source, report_file: Source, tuning: Tuning) -> Inputs {
  from old_file, report_file
  claim if succeeds { result.cutter.taken == result.heading.start() }
  claim if succeeds {
    result.are(old_file, report_file) and read_heading returned result.heading
  }

  claim never panics

  is_vetted = has_long_line(report_file, tuning.unchecked_bytes)
  if is_vetted { vet(old_file, report_file, tuning) }
  heading = read_heading(report_file)
  if not heading.old_line.starts_with("{checksum.old_prefix}{old_file.size()} ") { fail Unfit {} }
  cutter = Cutter.new(report_file, heading.size, tuning.job_bytes)
  Inputs { old_lines: Scanned.new(old_file), report_file, heading, cutter, tuning, is_vetted }
}

// Lines and parts are held whole, and damage can make one as large as a file. So the slower
// `patch.check` has to pass before an oversized one is read.
fn vet(old_file: Source, report_file: Source, tuning: Tuning) {
  claim never panics

  patch.check(old_file, report_file, tuning) catch Refusal(_) { fail Unfit {} }
}

// Whether one of the file's stretches of this size has no LF. That usually takes a short read each.
fn has_long_line(file: Source, bytes: Size) -> Bool {
  require bytes > 0
  claim never panics

  var window = Window.new(file)
  for end in bytes + 1..file.size() by bytes {
    if scanning.first_line_start(edit window, end - bytes, end) == end { return true }
  }

  false
}

// Looks through more of both files, and returns the parts that can now be applied.
fn Inputs.next_round(edit self) -> List<Part>? {
  claim if succeeds {
    are_chained(result else [], old @cutter.taken, @cutter.taken)
  }

  claim @are((old @old_lines).source, old @report_file) and @heading == old @heading
  claim never panics

  if @rounds > 0 and @cutter.has_skimmed_all() and @old_lines.is_complete() { return none }

  // By now it has asked for all of both, so the report has been changing.
  if @rounds > max_doublings { fail Unfit {} }

  batches = @round_bytes(@old_lines.source).ceil_div(@tuning.batch_bytes)
  @old_lines.read_more(batches.round_up(cores.count()), @tuning)
  part_lines = @old_lines.lines_in(@tuning.job_bytes)
  @cutter.skim(@round_bytes(@report_file), part_lines)
  @rounds += 1
  round = @cutter.take_parts(@old_lines.count(), first => {
    @old_lines.lines_fitting(first, part_lines, @tuning.unchecked_bytes / 2)
  })

  if not @is_vetted and round.any(part => @is_oversized(part)) {
    vet(@old_lines.source, @report_file, @tuning)
    @is_vetted = true
  }

  round
}

// One long line of the old file is no sign of damage, since any report would have a part with it.
fn Inputs.is_oversized(self, part: Part) -> Bool {
  claim never panics

  count = max(part.end.old_line - part.start.old_line, 0)
  part.end.report_at - part.start.report_at > @tuning.unchecked_bytes
    or @old_lines.lines_fitting(part.start.old_line, count, @tuning.unchecked_bytes) < count
}

fn Inputs.round_bytes(self, file: Source) -> Size {
  require @rounds <= max_doublings

  max(file.size().ceil_div(first_round_share) << @rounds, @tuning.batch_bytes)
}

// Fails unless the parts covered both files, and the checksums are the report's.
fn Inputs.check_sums(self, made: Sums) {
  spec texts = @texts()
  spec seen = made.seen
  proved require made.at == seen.size and (made.at == made.end or @lead(seen))
  claim never panics
  claim if succeeds {
    made.at < made.end and @heading.new_line == checksum.line_for(checksum.new_prefix, seen)
  }

  claim if succeeds { @only_lead_to(seen) and is_result(texts, seen) }

  if not @old_lines.is_complete() or made.at == made.end { fail Unfit {} }
  sums = made.finish()
  proof checksum.sums_give_line(checksum.new_prefix, sums, seen)
  new_line = checksum.line_of_sums(checksum.new_prefix, made.at, sums)
  end = @cutter.taken
  if (end.report_at, end.old_line) != (@report_file.size(), @old_lines.count())
      or (end.old_left, end.new_left) != (0, 0)
      or @heading.old_line != @old_lines.checksum_line(checksum.old_prefix).bytes
      or @heading.new_line != new_line.bytes {
    fail Unfit {}
  }

  proof if texts.are_known {
    lines.start_at_boundary(texts.before, texts.before.size)
    @lead_to_end(seen)
    unfold format.rebuilt(texts.before, texts.report)
  }
}

type PartText {
  part: Part,
  old_text: Excerpt,
  hunks: List<u8>,
  ends_report: Bool,
  texts: ProofOnly<Texts>,
}
  claim @texts.have(@part, @old_text.text(), @hunks, @ends_report)

fn Inputs.make(self, part: Part) -> Made {
  claim never panics
  claim if succeeds { @texts().lead(part.start, result.bytes, part.end) }

  bytes = @read(part).apply()
  Made { hash: xxh.xxh64(bytes), bytes }
}

// Reads the next few of a round's parts.
fn Inputs.read_group(self, round: [Part], edit done: Size) -> List<PartText> {
  proved require done <= round.size
  claim never panics
  claim if succeeds { done == old done + result.size <= round.size }
  claim if succeeds {
    every k, text in result { text.part == round[old done + k] and text.texts == @texts() }
  }

  group = round[done..].first_items(group_parts)
  done += group.size
  cores.map(group, part => @read(part))
}

fn Inputs.read(self, part: Part) -> PartText {
  claim never panics
  claim if succeeds { result.part == part and result.texts == @texts() }

  (start, end) = (part.start, part.end)
  if not start.old_line <= end.old_line <= @old_lines.count() { fail Unfit {} }
  if not start.report_at <= end.report_at <= @report_file.size() { fail Unfit {} }
  PartText {
    part,
    old_text: rereading.excerpt(@old_lines, start.old_line, end.old_line) else fail Unfit {},
    hunks: @report_file.read(start.report_at, end.report_at),
    ends_report: end.report_at == @report_file.size(),
    texts: proof_only(@texts()),
  }
}

fn PartText.apply(self) -> List<u8> {
  claim if succeeds { @texts.lead(@part.start, result, @part.end) }

  parts.apply(@part, @old_text.text(), @hunks, @ends_report, @texts)
}

// The lines before a report's first hunk, which take up `size` bytes.
type Heading { old_line: List<u8>, new_line: List<u8>, size: Size }

spec fn Heading.is_of(self, file: Source) -> Bool {
  text = file.bytes()
  not file.is_held()
    or (text.starts_with(@old_line + @new_line)
      and @size <= text.size
      and format.after_line(text) is some(second)
      and format.after_line(second) is some(body)
      and format.hunks_in(body) == some(text[@size..]))
}

fn read_heading(file: Source) -> Heading {
  claim never panics
  claim if succeeds { result.size <= file.size() and result.is_of(file) }

  var window = Window.new(file), at: Size = 0
  old_line = next_line(edit window, edit at)
  new_line = next_line(edit window, edit at)
  if at < file.size() {
    at = patch.after_names(file, at) catch Refusal(_) { fail Unfit {} }
  }

  Heading { old_line, new_line, size: at }
}

fn next_line(edit window: Window, edit at: Size) -> List<u8> {
  spec text = (old window).source.bytes()
  require at <= window.source.size()
  claim never panics
  claim identical(window.source, old window.source) and at <= window.source.size()
  claim if succeeds and window.source.is_held() {
    old at < at
      and result == text[old at..at]
      and format.after_line(text[old at..]) == some(text[at..])
  }

  end = scanning.first_line_start(edit window, at + 1, window.source.size())
  line = copy window.read(replace(edit at, end), end)
  if not line.ends_with("\n") { fail Unfit {} }
  line
}
