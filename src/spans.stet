// Describes a batch of the new file as spans of lines, most of which equal spans of the old file.
import ./anchors { Run }
import ./tuning { batch_bits }

// The partner, and the label, of a new line that isn't in the old file.
pub const no_line = -1

pub type Kind =
  | unmatched  // no equal old lines are known
  | compared   // the bytes were found to agree
  | presumed   // so far, only the hashes have to agree

// There may be a span for every line, so each is one Int. From the top down, it has its old
// position, its kind and its position in the batch. It ends where the next one starts.
pub type Spans { packed: List<Int> = [], pub readonly count: Size = 0 }

pub fn Spans.new() -> Spans { Spans {} }

const position_mask = (1 << batch_bits) - 1
const old_shift = batch_bits + 2

pub fn Spans.size(self) -> Size { @packed.size }

pub fn Spans.shrink_to_fit(edit self) { @packed.shrink_to_fit() }

pub inline fn Spans.kind(self, index: Int) -> Kind { Kind.all[(@packed[index] >> batch_bits) & 3] }

// The run's new position counts from the start of the batch.
pub inline fn Spans.run(self, index: Int) -> Run {
  new_at = @packed[index] & position_mask
  end = if index + 1 < @packed.size { @packed[index + 1] & position_mask } else { @count }
  Run { old_at: @packed[index] >> old_shift, new_at, size: end - new_at }
}

// Returns the old position of a span that will soon be reached, for a prefetch.
pub inline fn Spans.upcoming_line(self, index: Int) -> Int {
  (@packed.get(index + 16) else 0) >> old_shift
}

// Returns the index of the span that has this line of the batch. It's often soon after `guess`.
pub inline fn Spans.find(self, line: Int, guess: Int) -> Int {
  for index in guess..min(guess + 8, @packed.size) {
    if @run(index).new_at <= line < @run(index).new_end() { return index }
  }

  @packed.partition_point(span => span & position_mask <= line) - 1
}

// Fills in the partners of the lines from `at` on, which is in span `first`. Returns the last span
// that it used.
pub fn Spans.find_partners(self, first: Int, at: Int, edit partners: [Int]) -> Int {
  var index = first
  for i, edit partner in partners {
    if at + i == @run(index).new_end() { index += 1 }
    run = @run(index)
    partner = if @kind(index) is :unmatched { no_line } else { run.old_at + at + i - run.new_at }
  }

  index
}

// Adds lines to the end, joining them to the last span if they continue it.
pub inline fn Spans.add(edit self, kind: Kind, old_at: Int, lines: Int) {
  last = @packed.size - 1
  if last < 0
      or @kind(last) != kind
      or (kind is not :unmatched and @run(last).old_end() != old_at) {
    @packed.push((old_at << old_shift) | (Int(kind) << batch_bits) | @count)
  }

  @count += lines
}

// Matches the unmatched lines, which have an item each in `partners`.
pub fn Spans.with_partners(self, partners: [Int]) -> Spans {
  var result = Spans {}, rest = partners
  result.packed.reserve_exact(@packed.size + partners.count(partner => partner != no_line))
  for index in 0..@packed.size {
    run = @run(index)
    if @kind(index) is not :unmatched {
      result.add(@kind(index), run.old_at, run.size)
      continue
    }

    for partner in rest[..run.size] {
      if partner == no_line {
        result.add(:unmatched, 0, 1)
      } else {
        result.add(:presumed, partner, 1)
      }
    }

    rest = rest[run.size..]
  }

  result
}
