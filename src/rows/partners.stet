// Finds each new row's partner, which is the old row with the same key.
//
// In a *pass*, rows that share a hash are paired first with first, and each pair's bytes are then
// compared. If all of a group's pairs have the same keys, that's how their keys would have paired
// them too. Any other group is paired again, by its keys' bytes.
import ../bits { Bits }
import ../tuning { Tuning }
import ./columns { Columns }
import ./exports { Export, Opened }
import ./fields { Fields }
import ./groups { Group, Groups }
import ./outcomes { Fate, Outcome, fate_of }
import ./refusals
import ./rounds { Job }

pub data Matched { before: Export, after: Export, columns: Columns, outcome: Outcome }

pub fn Matched.has_difference(self) -> Bool {
  counts = @outcome.counts()
  @columns.removed.size + @columns.added.size + counts.removed + counts.added + counts.changed > 0
}

// What rows are matched by. With no key, it's all the columns that are compared.
pub type Keying = no_key | unique_key | repeating_key

pub fn find(
  old_file: Opened,
  new_file: Opened,
  take by: Columns,
  keying: Keying,
  tuning: Tuning,
) -> Matched {
  from old_file, new_file

  (both, pairs) = match keying {
    :no_key => pair_same_rows(old_file, new_file, by, tuning)
    :unique_key => pair_unique_keys(old_file, new_file, by, tuning)
    :repeating_key => pair_repeating_keys(old_file, new_file, by, tuning)
  }

  outcome = Outcome.new(both.before.count(), take pairs.partners, take pairs.fates)
  Matched { before: take both.before, after: take both.after, columns: by, outcome }
}

fn pair_same_rows(
  old_file: Opened,
  new_file: Opened,
  by: Columns,
  tuning: Tuning,
) -> (Exports, Pairs) {
  from old_file, new_file

  (both, pass) = index(old_file, new_file, by.without_keys(), tuning)
  var pairs = Pairs.new(both.after.count())
  both.pair(pass, edit pairs)
  (both, pairs)
}

fn pair_unique_keys(
  old_file: Opened,
  new_file: Opened,
  by: Columns,
  tuning: Tuning,
) -> (Exports, Pairs) {
  from old_file, new_file

  (both, pass) = index(old_file, new_file, by, tuning)
  refuse_repeated_key(both.before, by.old_key(), pass.olds)
  refuse_repeated_key(both.after, by.new_key(), pass.news)
  var pairs = Pairs.new(both.after.count())
  both.pair(pass, edit pairs)
  (both, pairs)
}

// By key alone, the order of a key's rows would decide how many are the same. So those that are the
// same pair off first, and a second pass pairs the rest by key.
fn pair_repeating_keys(
  old_file: Opened,
  new_file: Opened,
  by: Columns,
  tuning: Tuning,
) -> (Exports, Pairs) {
  from old_file, new_file

  var (both, pairs) = pair_same_rows(old_file, new_file, by, tuning)
  both.pair(both.pass_for_rest(by, pairs), edit pairs)
  (both, pairs)
}

type Exports { before: Export, after: Export, tuning: Tuning }

// The rows of each file that have no partner yet, in groups by their keys in `by`.
type Pass { by: Columns, olds: Groups, news: Groups }

// Checks both files' rows, and also returns the first pass, which has all of them.
fn index(old_file: Opened, new_file: Opened, take by: Columns, tuning: Tuning) -> (Exports, Pass) {
  from old_file, new_file

  (before, old_hashes) = exports.index(old_file, by.old_key(), tuning)
  (after, new_hashes) = exports.index(new_file, by.new_key(), tuning)
  both = Exports { before, after, tuning }
  olds = Groups.new(old_hashes, both.max_rows(), _ => true)
  news = Groups.new(new_hashes, both.max_rows(), _ => true)
  (both, Pass { by, olds, news })
}

fn Exports.max_rows(self) -> Size { max(@before.count(), @after.count()) }

fn Exports.pass_for_rest(self, take by: Columns, pairs: Pairs) -> Pass {
  var taken = Bits.new(@before.count())
  for row, partner in pairs.partners {
    if pairs.has_partner(row) { taken.add(partner) }
  }

  olds = @group_again(@before, by.old_key(), row => not taken.has(row))
  news = @group_again(@after, by.new_key(), row => not pairs.has_partner(row))
  Pass { by, olds, news }
}

fn Exports.group_again(
  self,
  export: Export,
  key_columns: [Size],
  is_wanted: concurrent fn(Int) -> Bool,
) -> Groups {
  Groups.new(export.hash_again(key_columns, @tuning, is_wanted), @max_rows(), is_wanted)
}

// Fails at the first row whose key an earlier one has. The groups come in no useful order, so even
// if all of them repeat a key, few have to be read.
fn refuse_repeated_key(export: Export, key_columns: [Size], all: Groups) {
  var reader = export.reader(), first = 0, second = export.count()
  all.each(group => {
    if group.size() == 1 or group.row(1) > second { return }
    var seen = Map<List<u8>, Int>()
    for k in 0..group.size() {
      row = group.row(k)
      if row > second { break }
      earliest = seen.get_or_insert(reader.key_of(row, key_columns), row)
      if earliest != row { (first, second) = (earliest, row) }
    }
  })

  if second == export.count() { return }
  problem = "the row has the same key as the one at line {export.locate(first).line}"
  message = "{problem} (--allow-repeats accepts that)"
  fail refusals.at_line(export.name(), export.locate(second).line, message)
}

const no_row = -1

// Each new row's fate so far, and its partner unless it's added.
type Pairs { partners: List<Int>, fates: List<Fate> }

fn Pairs.new(count: Size) -> Pairs {
  Pairs { partners: List.filled(count, no_row), fates: List.filled(count, Fate.added) }
}

inline fn Pairs.has_partner(self, row: Int) -> Bool { @fates[row] is not :added }

fn Exports.pair(self, take pass: Pass, edit pairs: Pairs) {
  Pass { by, olds, news } = take pass
  var proposed = Bits.new(@after.count())
  groups.each_shared(olds, news, (old_group, new_group) => {
    for k in 0..min(old_group.size(), new_group.size()) {
      pairs.partners[new_group.row(k)] = old_group.row(k)
      proposed.add(new_group.row(k))
    }
  })

  found = @compare_all(by, proposed, pairs.partners)
  for row, edit fate in pairs.fates {
    if proposed.has(row) { fate = found[row] }
  }

  groups.each_shared(olds, news, (old_group, new_group) => {
    count = min(old_group.size(), new_group.size())
    if any k in 0..count { not pairs.has_partner(new_group.row(k)) } {
      @pair_by_bytes(by, old_group, new_group, edit pairs)
    }
  })
}

// Compares each `proposed` new row with its old one, on all cores.
fn Exports.compare_all(self, by: Columns, proposed: Bits, partners: [Int]) -> List<Fate> {
  jobs = rounds.jobs(@after, @tuning, row => {
    if proposed.has(row) { rounds.held_size(@before, partners[row]) } else { 0 }
  })

  rounds.fold(
    @before,
    jobs,
    @tuning,
    row => if proposed.has(row) { partners[row] } else { none },
    List<Fate>(),
    (job, held) => @compare(by, job, proposed, held),
    (edit all, take found) => all.extend(found),
  )
}

fn Exports.compare(self, by: Columns, job: Job, proposed: Bits, held: [[u8]]) -> List<Fate> {
  var old_row = Fields.new(), new_reader = @after.reader()
  var fates = List.filled(job.end - job.first, Fate.added)
  for row in job.first..job.end {
    if not proposed.has(row) { continue }
    @before.split(held[row - job.first], edit old_row)
    new_reader.read(row)
    fates[row - job.first] = fate_of(by.likeness(old_row, new_reader.row))
  }

  fates
}

fn Exports.pair_by_bytes(self, by: Columns, olds: Group, news: Group, edit pairs: Pairs) {
  var old_reader = @before.reader(), new_reader = @after.reader()
  (old_key, new_key) = (by.old_key(), by.new_key())
  var unpaired = Map<List<u8>, Deque<Int>>()
  for row in olds.rows() {
    unpaired.get_or_insert(old_reader.key_of(row, old_key), Deque()).push_back(row)
  }

  for row in news.rows() {
    (pairs.partners[row], pairs.fates[row]) = (no_row, :added)
    edit copies = unpaired.get(new_reader.key_of(row, new_key)) else continue
    pairs.partners[row] = copies.pop_front() else continue
    old_reader.read(pairs.partners[row])
    pairs.fates[row] = fate_of(by.likeness(old_reader.row, new_reader.row))
  }
}
