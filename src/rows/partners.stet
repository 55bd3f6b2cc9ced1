// Finds each new row's partner, which is the old row with the same key.
//
// Rows that share a hash are paired first with first, and each pair's bytes are then compared. If
// all of a group's pairs have the same keys, that's how their keys would have paired them too. Any
// other group is paired again, by its keys' bytes.
//
// If keys may repeat, that's done twice: by all the compared columns, and then by key for the rows
// that are left. By key alone, the order of a key's rows would decide how many are the same.
import ../bits { Bits }
import ../tuning { Tuning }
import ./columns { Columns }
import ./exports { Export, Opened }
import ./fields { Fields }
import ./groups { Group, Groups }
import ./outcomes { Fate, Outcome, fate_of }
import ./refusals
import ./rounds { Job }

pub data Matched { before: Export, after: Export, columns: Columns, outcome: Outcome }

pub fn Matched.has_difference(self) -> Bool {
  counts = @outcome.counts()
  @columns.removed.size + @columns.added.size + counts.removed + counts.added + counts.changed > 0
}

pub fn find(
  old_file: Opened,
  new_file: Opened,
  take by: Columns,
  allows_repeats: Bool,
  tuning: Tuning,
) -> Matched {
  from old_file, new_file

  first_by = if allows_repeats { by.without_keys() } else { by }
  (before, old_hashes) = exports.index(old_file, first_by.old_key(), tuning)
  (after, new_hashes) = exports.index(new_file, first_by.new_key(), tuning)
  max_rows = max(old_hashes.size, new_hashes.size)
  (olds, news) =
    (Groups.new(old_hashes, max_rows, _ => true), Groups.new(new_hashes, max_rows, _ => true))
  if first_by.has_chosen_keys {
    refuse_repeated_key(before, first_by.old_key(), olds)
    refuse_repeated_key(after, first_by.new_key(), news)
  }

  var pairs = Pairs.new(after.count())
  Files { before, after, columns: first_by }.pair(olds, news, edit pairs, tuning)
  if allows_repeats {
    Files { before, after, columns: by }.pair_rest(edit pairs, tuning)
  }

  outcome = Outcome.new(before.count(), take pairs.partners, take pairs.fates)
  Matched { before, after, columns: by, outcome }
}

// Fails at the first row whose key an earlier one has. The groups come in no useful order, so even
// if all of them repeat a key, few have to be read.
fn refuse_repeated_key(export: Export, key_columns: [Size], all: Groups) {
  var reader = export.reader(), first = 0, second = export.count()
  all.each(group => {
    if group.size() == 1 or group.row(1) > second { return }
    var seen = Map<List<u8>, Int>()
    for k in 0..group.size() {
      row = group.row(k)
      if row > second { break }
      earliest = seen.get_or_insert(reader.key_of(row, key_columns), row)
      if earliest != row { (first, second) = (earliest, row) }
    }
  })

  if second == export.count() { return }
  problem = "the row has the same key as the one at line {export.locate(first).line}"
  message = "{problem} (--allow-repeats accepts that)"
  fail refusals.at_line(export.name(), export.locate(second).line, message)
}

const no_row = -1

// Each new row's fate so far, and its partner unless it's added.
type Pairs { partners: List<Int>, fates: List<Fate> }

fn Pairs.new(count: Size) -> Pairs {
  Pairs { partners: List.filled(count, no_row), fates: List.filled(count, Fate.added) }
}

inline fn Pairs.has_partner(self, row: Int) -> Bool { @fates[row] is not :added }

type Files { before: read Export, after: read Export, columns: read Columns }

// Pairs the rows that are in these groups, none of which has a partner yet.
fn Files.pair(self, take olds: Groups, take news: Groups, edit pairs: Pairs, tuning: Tuning) {
  var proposed = Bits.new(@after.count())
  groups.each_shared(olds, news, (old_group, new_group) => {
    for k in 0..min(old_group.size(), new_group.size()) {
      pairs.partners[new_group.row(k)] = old_group.row(k)
      proposed.add(new_group.row(k))
    }
  })

  found = @compare_all(proposed, pairs.partners, tuning)
  for row, edit fate in pairs.fates {
    if proposed.has(row) { fate = found[row] }
  }

  groups.each_shared(olds, news, (old_group, new_group) => {
    count = min(old_group.size(), new_group.size())
    if any k in 0..count { not pairs.has_partner(new_group.row(k)) } {
      @pair_by_bytes(old_group, new_group, edit pairs)
    }
  })
}

// Pairs the rows that have no partner yet.
fn Files.pair_rest(self, edit pairs: Pairs, tuning: Tuning) {
  var taken = Bits.new(@before.count())
  for row, partner in pairs.partners {
    if pairs.has_partner(row) { taken.add(partner) }
  }

  olds = @group(@before, @columns.old_key(), tuning, row => not taken.has(row))
  news = @group(@after, @columns.new_key(), tuning, row => not pairs.has_partner(row))
  @pair(olds, news, edit pairs, tuning)
}

fn Files.group(
  self,
  export: Export,
  key_columns: [Size],
  tuning: Tuning,
  is_wanted: concurrent fn(Int) -> Bool,
) -> Groups {
  hashes = export.hash_again(key_columns, tuning, is_wanted)
  Groups.new(hashes, max(@before.count(), @after.count()), is_wanted)
}

// Compares each `proposed` new row with its old one, on all cores.
fn Files.compare_all(self, proposed: Bits, partners: [Int], tuning: Tuning) -> List<Fate> {
  jobs = rounds.jobs(@after, tuning, row => {
    if proposed.has(row) { rounds.held_size(@before, partners[row]) } else { 0 }
  })

  rounds.fold(
    @before,
    jobs,
    tuning,
    row => if proposed.has(row) { partners[row] } else { none },
    List<Fate>(),
    (job, held) => @compare(job, proposed, held),
    (edit all, take found) => all.extend(found),
  )
}

fn Files.compare(self, job: Job, proposed: Bits, held: [[u8]]) -> List<Fate> {
  var old_row = Fields.new(), new_reader = @after.reader()
  var fates = List.filled(job.end - job.first, Fate.added)
  for row in job.first..job.end {
    if not proposed.has(row) { continue }
    @before.split(held[row - job.first], edit old_row)
    new_reader.read(row)
    fates[row - job.first] = fate_of(@columns.likeness(old_row, new_reader.row))
  }

  fates
}

fn Files.pair_by_bytes(self, olds: Group, news: Group, edit pairs: Pairs) {
  var old_reader = @before.reader(), new_reader = @after.reader()
  (old_key, new_key) = (@columns.old_key(), @columns.new_key())
  var unpaired = Map<List<u8>, Deque<Int>>()
  for row in olds.rows() {
    unpaired.get_or_insert(old_reader.key_of(row, old_key), Deque()).push_back(row)
  }

  for row in news.rows() {
    (pairs.partners[row], pairs.fates[row]) = (no_row, :added)
    edit copies = unpaired.get(new_reader.key_of(row, new_key)) else continue
    pairs.partners[row] = copies.pop_front() else continue
    old_reader.read(pairs.partners[row])
    pairs.fates[row] = fate_of(@columns.likeness(old_reader.row, new_reader.row))
  }
}
