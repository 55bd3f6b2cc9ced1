// Describes a batch of the new file as spans of lines, most of which equal spans of the old file.
import ../lines { lines_before }
import ../source { Source }
import ../tuning { batch_bits }
import ./runs { Run }
import ./sides { Sides }

// The partner, and the label, of a new line that isn't in the old file.
pub const no_line = -1

pub type Kind =
  | unmatched  // no equal old lines are known
  | compared   // the bytes were found to agree
  | presumed   // so far, only the hashes have to agree

// Which batch some spans are for. `first` is its first line in the new file.
pub spec data Origin { sides: Sides, first: Int }

pub spec fn Origin.of(old_file: Source, new_file: Source, first_byte: Int) -> Origin {
  Origin { sides: Sides.of(old_file, new_file), first: lines_before(new_file.bytes(), first_byte) }
}

// There may be a span for every line, so each is one Int. From the top down, it has its old
// position, its kind and its position in the batch. It ends where the next one starts.
pub type Spans {
  pub readonly origin: ProofOnly<Origin>,
  packed: List<Int> = [],
  pub readonly count: Size = 0,
}
  claim end_of(@packed, -1, @count) == 0

  // The lines of a span that's marked as compared agree in all their bytes.
  claim every index in 0..@packed.size {
    is_true(@origin, @packed[index], end_of(@packed, index, @count))
  }

spec fn is_true(origin: Origin, span: Int, end: Int) -> Bool {
  at = span & position_mask
  (span >> batch_bits) & 3 != Int(Kind.compared) or origin.agrees(span >> old_shift, at, end - at)
}

spec fn end_of(packed: [Int], index: Int, count: Int) -> Int {
  if packed.get(index + 1) is some(next) { next & position_mask } else { count }
}

// Whether these lines of the batch agree with the old ones from `old_at` on.
pub spec fn Origin.agrees(self, old_at: Int, at: Int, size: Int) -> Bool {
  @sides.agree(old_at - @first - at, @first + at, @first + at + size)
}

pub fn Spans.new(origin: ProofOnly<Origin>) -> Spans { Spans { origin } }

const position_mask = (1 << batch_bits) - 1
const old_shift = batch_bits + 2

pub fn Spans.size(self) -> Size { @packed.size }

pub fn Spans.shrink_to_fit(edit self) { @packed.shrink_to_fit() }

pub inline fn Spans.kind(self, index: Int) -> Kind {
  match (@packed[index] >> batch_bits) & 3 {
    0 => :unmatched
    1 => :compared
    else => :presumed
  }
}

// The run's new position counts from the start of the batch.
pub inline fn Spans.run(self, index: Int) -> Run {
  claim if @kind(index) is :compared { @origin.agrees(result.old_at, result.new_at, result.size) }

  new_at = @packed[index] & position_mask
  end = if index + 1 < @packed.size { @packed[index + 1] & position_mask } else { @count }
  Run { old_at: @packed[index] >> old_shift, new_at, size: end - new_at }
}

// Returns the old position of a span that will soon be reached, for a prefetch.
pub inline fn Spans.upcoming_line(self, index: Int) -> Int {
  (@packed.get(index + 16) else 0) >> old_shift
}

// Returns the index of the span that has this line of the batch. It's often soon after `guess`.
pub inline fn Spans.find(self, line: Int, guess: Int) -> Int {
  for index in guess..min(guess + 8, @packed.size) {
    if @run(index).new_at <= line < @run(index).new_end() { return index }
  }

  @packed.partition_point(span => span & position_mask <= line) - 1
}

// Fills in the partners of the lines from `at` on, which is in span `first`. Returns the last span
// that it used.
pub fn Spans.find_partners(self, first: Int, at: Int, edit partners: [Int]) -> Int {
  var index = first
  for i, edit partner in partners {
    if at + i == @run(index).new_end() { index += 1 }
    run = @run(index)
    partner = if @kind(index) is :unmatched { no_line } else { run.old_at + at + i - run.new_at }
  }

  index
}

// Adds lines to the end, joining them to the last span if they continue it.
pub inline fn Spans.add(edit self, kind: Kind, old_at: Int, lines: Int) {
  proved require kind is not :compared or @origin.agrees(old_at, @count, lines)
  claim @origin == old @origin and @count == old @count + lines

  last = @packed.size - 1
  if last < 0
      or @kind(last) != kind
      or (kind is not :unmatched and @run(last).old_end() != old_at) {
    @packed.push(pack(old_at, kind, @count))
  }

  @count += lines
}

inline fn pack(old_at: Int, kind: Kind, at: Size) -> Int {
  require at <= position_mask
  claim result >> old_shift == old_at and result & position_mask == at
  claim (result >> batch_bits) & 3 == Int(kind)

  (old_at << old_shift) + (Int(kind) << batch_bits) + at
}

// Matches the unmatched lines, which have an item each in `partners`.
pub fn Spans.with_partners(self, partners: [Int]) -> Spans {
  claim result.origin == @origin

  var spans = Spans.new(@origin), rest = partners
  spans.packed.reserve_exact(@packed.size + partners.count(partner => partner != no_line))
  for index in 0..@packed.size {
    invariant spans.origin == @origin and spans.count == end_of(@packed, index - 1, @count)

    run = @run(index)
    if @kind(index) is not :unmatched {
      spans.add(@kind(index), run.old_at, run.size)
      continue
    }

    for k, partner in rest[..run.size] {
      invariant spans.origin == @origin and spans.count == run.new_at + k

      if partner == no_line {
        spans.add(:unmatched, 0, 1)
      } else {
        spans.add(:presumed, partner, 1)
      }
    }

    rest = rest[run.size..]
  }

  spans
}
