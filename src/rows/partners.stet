// Finds each new row's partner, which is the old row with the same key.
//
// Rows that share a hash are paired first with first, and each pair's bytes are then compared. If
// all of a group's pairs have the same keys, that's how their keys would have paired them too. Any
// other group is paired again, by its keys' bytes.
//
// If keys may repeat, that's done twice: by all the compared columns, and then by key for the rows
// that are left. By key alone, the order of a key's rows would decide how many are the same.
import ../bits { Bits }
import ../tuning { Tuning }
import ./columns { Columns, Likeness }
import ./exports { Export, Opened }
import ./fields { Fields }
import ./groups { Group, Groups }
import ./outcomes { Outcome }
import ./refusals
import ./rounds { Job }

pub data Matched { before: Export, after: Export, columns: Columns, outcome: Outcome }

pub fn Matched.has_difference(self) -> Bool {
  counts = @outcome.counts()
  @columns.removed.size + @columns.added.size + counts.removed + counts.added + counts.changed > 0
}

pub fn find(
  old_file: Opened,
  new_file: Opened,
  take by: Columns,
  allows_repeats: Bool,
  tuning: Tuning,
) -> Matched {
  from old_file, new_file

  first_by = if allows_repeats { by.without_keys() } else { by }
  (before, old_hashes) = exports.index(old_file, first_by.old_key(), tuning)
  (after, new_hashes) = exports.index(new_file, first_by.new_key(), tuning)
  max_rows = max(old_hashes.size, new_hashes.size)
  (olds, news) = (Groups.new(old_hashes, max_rows), Groups.new(new_hashes, max_rows))
  if first_by.has_chosen_keys {
    refuse_repeated_key(before, first_by.old_key(), olds)
    refuse_repeated_key(after, first_by.new_key(), news)
  }

  var pairs = Pairs.new(after.count())
  Files { before, after, columns: first_by }.pair(olds, news, edit pairs, tuning)
  if allows_repeats {
    Files { before, after, columns: by }.pair_rest(edit pairs, tuning)
  }

  outcome = Outcome.new(before.count(), take pairs.partners, take pairs.likenesses)
  Matched { before, after, columns: by, outcome }
}

// Fails at the first row whose key an earlier one has. The groups come in no useful order, so even
// if all of them repeat a key, few have to be read.
fn refuse_repeated_key(export: Export, key_columns: [Size], all: Groups) {
  var reader = export.reader(), first = 0, second = export.count()
  all.each(group => {
    if group.size() == 1 or group.row(1) > second { return }
    var seen = Map<List<u8>, Int>()
    for k in 0..group.size() {
      row = group.row(k)
      if row > second { break }
      earliest = seen.get_or_insert(reader.key_of(row, key_columns), row)
      if earliest != row { (first, second) = (earliest, row) }
    }
  })

  if second == export.count() { return }
  problem = "the row has the same key as the one at line {export.locate(first).line}"
  message = "{problem} (--allow-repeats accepts that)"
  fail refusals.at_line(export.name(), export.locate(second).line, message)
}

const no_row = -1

// Each new row's partner, and how alike they are. They're unrelated until they've been compared.
type Pairs { partners: List<Int>, likenesses: List<Likeness> }

fn Pairs.new(count: Size) -> Pairs {
  Pairs { partners: List.filled(count, no_row), likenesses: List.filled(count, Likeness.unrelated) }
}

// A row's partner, if they haven't been compared yet.
inline fn Pairs.proposed(self, row: Int) -> Int? {
  if @partners[row] != no_row and @likenesses[row] is :unrelated { @partners[row] } else { none }
}

type Files { before: read Export, after: read Export, columns: read Columns }

// Pairs the rows that are in these groups, none of which has a partner yet.
fn Files.pair(self, take olds: Groups, take news: Groups, edit pairs: Pairs, tuning: Tuning) {
  groups.each_shared(olds, news, (old_group, new_group) => {
    for k in 0..min(old_group.size(), new_group.size()) {
      pairs.partners[new_group.row(k)] = old_group.row(k)
    }
  })

  found = @compare_all(pairs, tuning)
  for row, edit likeness in pairs.likenesses {
    if likeness is :unrelated { likeness = found[row] }
  }

  groups.each_shared(olds, news, (old_group, new_group) => {
    count = min(old_group.size(), new_group.size())
    if any k in 0..count { pairs.likenesses[new_group.row(k)] is :unrelated } {
      @pair_by_bytes(old_group, new_group, edit pairs.partners, edit pairs.likenesses)
    }
  })
}

// Pairs the rows that have no partner yet.
fn Files.pair_rest(self, edit pairs: Pairs, tuning: Tuning) {
  var taken = Bits.new(@before.count())
  for partner in pairs.partners {
    if partner != no_row { taken.add(partner) }
  }

  olds = @group(@before, @columns.old_key(), tuning, row => not taken.has(row))
  news = @group(@after, @columns.new_key(), tuning, row => pairs.partners[row] == no_row)
  @pair(olds, news, edit pairs, tuning)
}

fn Files.group(
  self,
  export: Export,
  key_columns: [Size],
  tuning: Tuning,
  is_wanted: concurrent fn(Int) -> Bool,
) -> Groups {
  hashes = export.hash_keys(key_columns, tuning, is_wanted)
  Groups.of_some(hashes, max(@before.count(), @after.count()), is_wanted)
}

// Compares each new row with its proposed partner, on all cores.
fn Files.compare_all(self, pairs: Pairs, tuning: Tuning) -> List<Likeness> {
  jobs = rounds.jobs(@after, tuning, row => {
    if pairs.proposed(row) is some(partner) { rounds.held_size(@before, partner) } else { 0 }
  })

  rounds.fold(
    @before,
    jobs,
    tuning,
    row => pairs.proposed(row),
    List<Likeness>(),
    (job, held) => @compare(job, pairs, held),
    (edit all, take found) => all.extend(found),
  )
}

fn Files.compare(self, job: Job, pairs: Pairs, held: [[u8]]) -> List<Likeness> {
  var old_row = Fields.new(), new_reader = @after.reader()
  var likenesses = List.filled(job.end - job.first, Likeness.unrelated)
  for row in job.first..job.end {
    if pairs.proposed(row) is none { continue }
    @before.split(held[row - job.first], edit old_row)
    new_reader.read(row)
    likenesses[row - job.first] = @columns.likeness(old_row, new_reader.row)
  }

  likenesses
}

fn Files.pair_by_bytes(
  self,
  olds: Group,
  news: Group,
  edit partners: [Int],
  edit likenesses: [Likeness],
) {
  var old_reader = @before.reader(), new_reader = @after.reader()
  (old_key, new_key) = (@columns.old_key(), @columns.new_key())
  var unpaired = Map<List<u8>, Deque<Int>>()
  for row in olds.rows() {
    unpaired.get_or_insert(old_reader.key_of(row, old_key), Deque()).push_back(row)
  }

  for row in news.rows() {
    (partners[row], likenesses[row]) = (no_row, :unrelated)
    edit copies = unpaired.get(new_reader.key_of(row, new_key)) else continue
    partners[row] = copies.pop_front() else continue
    old_reader.read(partners[row])
    likenesses[row] = @columns.likeness(old_reader.row, new_reader.row)
  }
}
