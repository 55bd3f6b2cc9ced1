// Applies a report on all cores, without holding any of the files.
//
// What this accepts, `patch.apply` accepts too, with the same result. It fails with `Unfit` for
// anything else, and leaves `patch.apply` to say what's wrong.
import cores
import io
import parallel
import xxh
import ./checksum { Sums }
import ./cuts { Cutter, Part, Unfit }
import ./parts
import ./report
import ./scanning { Excerpt, Scanned }
import ./sent { Sent, joined }
import ./source { Source, Window }
import ./tuning { Tuning }

// The first round reads this share of each input, and each later round twice as much as the last.
// So the disk soon has something to write, and stays busy while the next round is read.
const max_doublings = 6
const first_round_share = 1 << max_doublings

// How many parts a draft reads between its writes.
const group_parts = 16

// Passes the new file to `add` as it's made. It's only right if this then returns, so a caller has
// to be able to throw it away.
//
// A save only sends bytes to the disk early if it's written to outside `cores.map` and its kin. So
// reading takes turns with writing, and the rest of the work goes on beside the writing.
//
// The prover can't show that a function never panics if it writes beside other work, as this does.
// So it has no index or arithmetic of its own, and the work is in functions that make that claim.
pub fn draft(
  old_file: Source,
  report_file: Source,
  tuning: Tuning,
  add: nonblocking fn([u8]) fails io.Error,
) -> Sent {
  claim if succeeds { is_accepted(old_file, report_file, result.bytes()) }

  var inputs = Inputs.new(old_file, report_file, tuning), output = Draft {}
  spec heading = inputs.heading
  while inputs.next_round() is some(round) {
    invariant inputs.are(old_file, report_file) and inputs.heading == heading

    var made = List<List<u8>>()
    for group in round.chunks(group_parts) {
      made = output.add_while_applying(made, inputs.read_all(group), add)
    }

    _ = output.add_while_applying(made, [], add)
  }

  inputs.check_sums(output.sums)
  output.sent
}

// Whether these bytes have the checksum that was read from the report, even if the inputs changed
// meanwhile. If they didn't, the report begins with the checksums of this old file and these bytes.
spec fn is_accepted(old_file: Source, report_file: Source, made: [u8]) -> Bool {
  (any read_heading(_) returned heading {
    heading.new_line == checksum.line_for(checksum.new_prefix, made)
  })
    and (not (old_file.is_held() and report_file.is_held())
      or checksum.begin(report_file.bytes(), old_file.bytes(), made))
}

// What has been passed on so far, and its checksum.
type Draft { sent: Sent = Sent.new(), sums: Sums = Sums.of_whole_file() }
  claim @sums.has_seen(@sent.bytes())

// Hashes some pieces and passes them on. Returns what the next parts make meanwhile.
fn Draft.add_while_applying(
  edit self,
  pieces: [List<u8>],
  next: [PartText],
  add: nonblocking fn([u8]) fails io.Error,
) -> List<List<u8>> {
  claim if succeeds { @sent.pieces == old @sent.pieces + pieces }

  // The two fields are out of step if a write fails, so they're taken out meanwhile.
  var Draft { sent, sums } = replace(edit self, Draft {})
  made = parallel.both_complete(
    () => pass_all(edit sent, pieces, add),
    () => apply_while_hashing(next, pieces, edit sums),
  ).1
  self = Draft { sent, sums }
  made
}

fn pass_all(edit sent: Sent, pieces: [List<u8>], add: nonblocking fn([u8]) fails io.Error) {
  claim never panics
  claim if succeeds { sent.pieces == old sent.pieces + pieces }

  for piece in pieces { sent.pass(piece, add) }
}

fn apply_while_hashing(texts: [PartText], earlier: [List<u8>], edit sums: Sums) -> List<List<u8>> {
  claim never panics
  claim if succeeds { sums.is_after_add(old sums, joined(earlier)) }

  parallel.both_complete(
    () => parallel.map(texts, text => text.apply()),
    () => hash_all(edit sums, earlier),
  ).0
}

fn hash_all(edit sums: Sums, pieces: [List<u8>]) {
  claim sums.is_after_add(old sums, joined(pieces))

  for k, piece in pieces {
    invariant sums.is_after_add(old sums, joined(pieces[..k]))

    sums.add(piece)
  }
}

// A report that's known to give the right file, which is `made`, a piece for each part.
pub type Checked {
  inputs: Inputs,
  parts: List<HashedPart>,
  pub readonly made: ProofOnly<List<List<u8>>>,
}
  claim are_hashes(@parts, @made)

type HashedPart { part: Part, sum: u64 }

spec fn are_hashes(parts: [HashedPart], pieces: [List<u8>]) -> Bool {
  parts.size == pieces.size
    and every k, piece in pieces { xxh.xxh64_spec(piece, 0) == parts[k].sum }
}

// What the parts have made so far, and its checksum.
type Tally {
  parts: List<HashedPart> = [],
  made: ProofOnly<List<List<u8>>> = proof_only([]),
  sums: Sums = Sums.of_whole_file(),
}
  claim are_hashes(@parts, @made) and @sums.has_seen(joined(@made))

type Made { hashed: HashedPart, bytes: List<u8> }
  claim @hashed.sum == xxh.xxh64_spec(@bytes, 0)

fn Tally.add(edit self, made: Made) {
  claim @parts == old @parts + [made.hashed] and @made == old @made + [made.bytes]

  @sums.add(made.bytes)
  @parts.push(made.hashed)
  @made = proof_only(@made + [made.bytes])
}

// Makes the new file without keeping any of it, to see that it has the report's checksum.
pub fn check(old_file: Source, report_file: Source, tuning: Tuning) -> Checked {
  from old_file, report_file
  claim never panics
  claim if succeeds { is_accepted(old_file, report_file, joined(result.made)) }

  var inputs = Inputs.new(old_file, report_file, tuning), tally = Tally {}
  spec heading = inputs.heading
  while inputs.next_round() is some(round) {
    invariant inputs.are(old_file, report_file) and inputs.heading == heading

    tally = cores.fold(
      round,
      :in_order,
      tally,
      part => inputs.make(part),
      (edit so_far, take made) => so_far.add(made),
    )
  }

  inputs.check_sums(tally.sums)
  Checked { inputs, parts: tally.parts, made: tally.made }
}

// Whether each piece has the hash of the one that was checked, even if the inputs have changed.
spec fn Checked.is_same_as(self, pieces: [List<u8>]) -> Bool { are_hashes(@parts, pieces) }

// Makes the new file again. A part that comes out differently isn't passed on.
pub fn Checked.write<S: Owned>(
  self,
  take output: S,
  add: concurrent fn(edit S, [u8]) fails io.Error,
) -> (S, Sent) {
  claim never panics
  claim if succeeds { @is_same_as(result.1.pieces) }

  cores.fold(
    @parts,
    :in_order,
    (output, Sent.new()),
    hashed => @remake(hashed),
    (edit to, take made) => to.1.pass(made, piece => add(edit to.0, piece)),
  )
}

// The same, for an `add` that has to stay on this thread.
pub fn Checked.write_here(self, add: fn([u8]) fails io.Error) -> Sent {
  claim never panics
  claim if succeeds { @is_same_as(result.pieces) }

  var sent = Sent.new(), done: Size = 0
  while done < @parts.size {
    invariant done <= @parts.size and are_hashes(@parts[..done], sent.pieces)

    group = @parts[done..].first_items(32)
    pieces = cores.map(group, hashed => @remake(hashed))
    prove are_hashes(group, pieces)
    spec earlier = sent.pieces
    for k, piece in pieces {
      invariant sent.pieces == earlier + pieces[..k]

      sent.pass(piece, add)
    }

    done += group.size
  }

  sent
}

fn Checked.remake(self, hashed: HashedPart) -> List<u8> {
  claim never panics
  claim if succeeds { xxh.xxh64_spec(result, 0) == hashed.sum }

  made = @inputs.make(hashed.part)
  if made.hashed.sum != hashed.sum { fail Unfit {} }
  take made.bytes
}

type Inputs {
  old_lines: Scanned,
  report_file: read Source,
  heading: Heading,
  cutter: Cutter,
  tuning: Tuning,
  rounds: Size = 0,
}
  claim @heading.is_of(@report_file)

spec fn Inputs.are(self, old_file: Source, report_file: Source) -> Bool {
  identical(@old_lines.source, old_file) and identical(@report_file, report_file)
}

fn Inputs.new(old_file: Source, report_file: Source, tuning: Tuning) -> Inputs {
  from old_file, report_file
  claim if succeeds {
    result.are(old_file, report_file) and read_heading returned result.heading
  }

  claim never panics

  heading = read_heading(report_file)
  if not heading.old_line.starts_with("{checksum.old_prefix}{old_file.size()} ") { fail Unfit {} }
  cutter = Cutter.new(report_file, heading.size, tuning.job_bytes)
  Inputs { old_lines: Scanned.new(old_file), report_file, heading, cutter, tuning }
}

// Looks through more of both files, and returns the parts that can now be applied.
fn Inputs.next_round(edit self) -> List<Part>? {
  claim @are((old @old_lines).source, old @report_file) and @heading == old @heading
  claim never panics

  if @rounds > 0 and @cutter.has_skimmed_all() and @old_lines.is_complete() { return none }

  // By now it has asked for all of both, so the report has been changing.
  if @rounds > max_doublings { fail Unfit {} }

  batches = @round_bytes(@old_lines.source).ceil_div(@tuning.batch_bytes)
  @old_lines.read_more(batches.round_up(cores.count()), @tuning)
  part_lines = @old_lines.lines_in(@tuning.job_bytes)
  @cutter.skim(@round_bytes(@report_file), part_lines)
  @rounds += 1
  @cutter.take_parts(@old_lines.count(), part_lines)
}

fn Inputs.round_bytes(self, file: Source) -> Size {
  require @rounds <= max_doublings

  max(file.size().ceil_div(first_round_share) << @rounds, @tuning.batch_bytes)
}

// Fails unless the parts covered both files, and the checksums are the report's.
fn Inputs.check_sums(self, made: Sums) {
  proved require made.at == made.seen.size
  claim if succeeds {
    made.at < made.end and @heading.new_line == checksum.line_for(checksum.new_prefix, made.seen)
  }

  claim if succeeds and @old_lines.source.is_held() {
    @heading.old_line == checksum.line_for(checksum.old_prefix, @old_lines.source.bytes())
  }

  claim never panics

  if not @old_lines.is_complete() or made.at == made.end { fail Unfit {} }
  sums = made.finish()
  proof checksum.sums_give_line(checksum.new_prefix, sums, made.seen)
  new_line = checksum.line_of_sums(checksum.new_prefix, made.at, sums)
  end = @cutter.taken
  if (end.report_at, end.old_line) != (@report_file.size(), @old_lines.count())
      or (end.old_left, end.new_left) != (0, 0)
      or @heading.old_line != @old_lines.checksum_line(checksum.old_prefix).bytes
      or @heading.new_line != new_line.bytes {
    fail Unfit {}
  }
}

type PartText { part: Part, old_text: Excerpt, hunks: List<u8>, ends_report: Bool }

fn Inputs.make(self, part: Part) -> Made {
  claim never panics
  claim if succeeds { result.hashed.part == part }

  bytes = @read(part).apply()
  Made { hashed: HashedPart { part, sum: xxh.xxh64(bytes) }, bytes }
}

fn Inputs.read_all(self, group: [Part]) -> List<PartText> {
  claim never panics

  cores.map(group, part => @read(part))
}

fn Inputs.read(self, part: Part) -> PartText {
  claim never panics

  (start, end) = (part.start, part.end)
  if not start.old_line <= end.old_line <= @old_lines.count() { fail Unfit {} }
  if not start.report_at <= end.report_at <= @report_file.size() { fail Unfit {} }
  PartText {
    part,
    old_text: @old_lines.excerpt(start.old_line, end.old_line) else fail Unfit {},
    hunks: @report_file.read(start.report_at, end.report_at),
    ends_report: end.report_at == @report_file.size(),
  }
}

fn PartText.apply(self) -> List<u8> { parts.apply(@part, @old_text.text(), @hunks, @ends_report) }

// The lines before a report's first hunk, which take up `size` bytes.
type Heading { old_line: List<u8>, new_line: List<u8>, size: Size }

spec fn Heading.is_of(self, file: Source) -> Bool {
  not file.is_held() or file.bytes().starts_with(@old_line + @new_line)
}

fn read_heading(file: Source) -> Heading {
  claim never panics
  claim if succeeds { result.size <= file.size() and result.is_of(file) }

  var window = Window.new(file), at: Size = 0
  old_line = next_line(edit window, edit at)
  new_line = next_line(edit window, edit at)
  if at < file.size() {
    var line = next_line(edit window, edit at)
    while line.starts_with(report.moved_prefix) {
      invariant identical(window.source, file) and at <= file.size()

      line = next_line(edit window, edit at)
    }

    if not line.starts_with("--- ") { fail Unfit {} }
    if not next_line(edit window, edit at).starts_with("+++ ") { fail Unfit {} }
  }

  Heading { old_line, new_line, size: at }
}

fn next_line(edit window: Window, edit at: Size) -> List<u8> {
  require at <= window.source.size()
  claim never panics
  claim identical(window.source, old window.source) and at <= window.source.size()
  claim if succeeds and window.source.is_held() {
    old at < at and result == window.source.bytes()[old at..at]
  }

  end = scanning.first_line_start(edit window, at + 1, window.source.size())
  line = copy window.read(replace(edit at, end), end)
  if not line.ends_with("\n") { fail Unfit {} }
  line
}
