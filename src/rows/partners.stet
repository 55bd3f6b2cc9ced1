// Finds each new row's partner, which is the old row with the same key.
//
// Rows that share a hash are paired first with first, and each pair's bytes are then compared. If
// all of a group's pairs have the same keys, that's how their keys would have paired them too. Any
// other group is paired again, by its keys' bytes.
import ../tuning { Tuning }
import ./columns { Columns, Likeness }
import ./exports { Export, Opened }
import ./fields { Fields }
import ./groups { Group, Groups }
import ./outcomes { Outcome }
import ./refusals
import ./rounds { Job }

pub data Matched { before: Export, after: Export, columns: Columns, outcome: Outcome }

pub fn Matched.has_difference(self) -> Bool {
  counts = @outcome.counts()
  @columns.removed.size + @columns.added.size + counts.removed + counts.added + counts.changed > 0
}

pub fn find(old_file: Opened, new_file: Opened, take by: Columns, tuning: Tuning) -> Matched {
  from old_file, new_file

  (before, old_hashes) = exports.index(old_file, by.old_key(), tuning)
  (after, new_hashes) = exports.index(new_file, by.new_key(), tuning)
  max_rows = max(old_hashes.size, new_hashes.size)
  (olds, news) = (Groups.new(old_hashes, max_rows), Groups.new(new_hashes, max_rows))
  if by.has_chosen_keys {
    refuse_repeated_key(before, by.old_key(), olds)
    refuse_repeated_key(after, by.new_key(), news)
  }

  outcome = Files { before, after, columns: by }.pair(olds, news, tuning)
  Matched { before, after, columns: by, outcome }
}

// Fails at the first row whose key an earlier one has. The groups come in no useful order, so even
// if all of them repeat a key, few have to be read.
fn refuse_repeated_key(export: Export, key_columns: [Size], all: Groups) {
  var reader = export.reader(), first = 0, second = export.count()
  all.each(group => {
    if group.size() == 1 or group.row(1) > second { return }
    var seen = Map<List<u8>, Int>()
    for k in 0..group.size() {
      row = group.row(k)
      if row > second { break }
      earliest = seen.get_or_insert(reader.key_of(row, key_columns), row)
      if earliest != row { (first, second) = (earliest, row) }
    }
  })

  if second == export.count() { return }
  message = "the row has the same key as the one at line {export.locate(first).line}"
  fail refusals.at_line(export.name(), export.locate(second).line, message)
}

const no_row = -1

type Files { before: read Export, after: read Export, columns: read Columns }

fn Files.pair(self, olds: Groups, news: Groups, tuning: Tuning) -> Outcome {
  var partners = List.filled(@after.count(), no_row)
  groups.each_shared(olds, news, (old_group, new_group) => {
    for k in 0..min(old_group.size(), new_group.size()) {
      partners[new_group.row(k)] = old_group.row(k)
    }
  })

  var likenesses = @compare_all(partners, tuning)
  groups.each_shared(olds, news, (old_group, new_group) => {
    pairs = min(old_group.size(), new_group.size())
    if any k in 0..pairs { likenesses[new_group.row(k)] is :unrelated } {
      @pair_by_bytes(old_group, new_group, edit partners, edit likenesses)
    }
  })

  Outcome.new(@before.count(), partners, likenesses)
}

// Compares each new row with its partner, on all cores.
fn Files.compare_all(self, partners: [Int], tuning: Tuning) -> List<Likeness> {
  jobs = rounds.jobs(@after, tuning, row => {
    if partners[row] == no_row { 0 } else { rounds.held_size(@before, partners[row]) }
  })

  rounds.fold(
    @before,
    jobs,
    tuning,
    row => if partners[row] == no_row { none } else { partners[row] },
    List<Likeness>(),
    (job, held) => @compare(job, partners, held),
    (edit all, take found) => all.extend(found),
  )
}

fn Files.compare(self, job: Job, partners: [Int], held: [[u8]]) -> List<Likeness> {
  var old_row = Fields.new(), new_reader = @after.reader()
  var likenesses = List.filled(job.end - job.first, Likeness.unrelated)
  for row in job.first..job.end {
    if partners[row] == no_row { continue }
    @before.split(held[row - job.first], edit old_row)
    new_reader.read(row)
    likenesses[row - job.first] = @columns.likeness(old_row, new_reader.row)
  }

  likenesses
}

fn Files.pair_by_bytes(
  self,
  olds: Group,
  news: Group,
  edit partners: [Int],
  edit likenesses: [Likeness],
) {
  var old_reader = @before.reader(), new_reader = @after.reader()
  (old_key, new_key) = (@columns.old_key(), @columns.new_key())
  var unpaired = Map<List<u8>, Deque<Int>>()
  for row in olds.rows() {
    unpaired.get_or_insert(old_reader.key_of(row, old_key), Deque()).push_back(row)
  }

  for row in news.rows() {
    (partners[row], likenesses[row]) = (no_row, :unrelated)
    edit copies = unpaired.get(new_reader.key_of(row, new_key)) else continue
    partners[row] = copies.pop_front() else continue
    old_reader.read(partners[row])
    likenesses[row] = @columns.likeness(old_reader.row, new_reader.row)
  }
}
