import system { Disk, FakeDisk, Fs }
import unix { FileControl, FileInfo }
import ../source { Source }
import ./columns { Choices }
import ./refusals { Refusal }

with Fs, Disk, FileInfo, FileControl = FakeDisk.new()

type Id = Int where 0 <= it < 12
type Ids = List<Id> where it.size <= 30

// With a mask of 0, all hashes are equal.
const hash_masks: List<u64> = [0, 1, 7, u64.max_value()]

// Returns each new row's partner, if it has one.
fn partners_of(before: [Id], after: [Id], keys: [Str], tuning: Tuning) -> List<Int?> {
  files =
    [before, after].map(ids => Source.held(concat(["id\n", ids.map(id => "{id}\n").join("")])))
  old_file = exports.open("old", files[0], ',', tuning)
  new_file = exports.open("new", files[1], ',', tuning)
  choices = Choices { keys: keys.map(key => copy key.bytes) }
  by = Columns.new(old_file.header, new_file.header, choices)
  matched =
    find(old_file, new_file, by, if keys.is_empty() { :no_key } else { :unique_key }, tuning)
  List.filled_by(after.size, row => {
    if matched.outcome.fates[row] is :same { some(matched.outcome.partners[row]) } else { none }
  })
}

test "copies pair off first with first, whatever the hashes are" (before: Ids, after: Ids) {
  right = List.filled_by(after.size, row => {
    copies = List.filled_by(before.size, k => k).filter(k => before[k] == after[row])
    copies.get(after[..row].count(id => id == after[row])).map(k => Int(k))
  })

  for key_hash_mask in hash_masks {
    expect partners_of(before, after, [], Tuning { key_hash_mask, batch_bytes: 9 }) == right
  }
}

test "the first repeated key is refused, whatever the hashes are" (ids: Ids, seed: u64) {
  second = List.filled_by(ids.size, k => k).first_where(k => ids[..k].has(ids[k]))
  for key_hash_mask in hash_masks {
    tuning = Tuning { key_hash_mask, seed, batch_bytes: 9 }
    row = second else {
      expect partners_of(ids, ids, ["id"], tuning) == List.filled_by(ids.size, k => some(k))
      continue
    }

    first = try ids.find(ids[row])
    problem = "{row + 2}: the row has the same key as the one at line {first + 2}"
      + " (--allow-repeats accepts that)"
    (in_old, in_new) = ("old:{problem}", "new:{problem}")
    expect partners_of(ids, [1, 1], ["id"], tuning) fails Refusal { message: in_old }
    expect partners_of([], ids, ["id"], tuning) fails Refusal { message: in_new }
  }
}

type Digit = Int where 0 <= it < 4
type Row { id: Digit, qty: Digit }
type Rows = List<Row> where it.size <= 30

fn outcome_with_repeats(before: [Row], after: [Row], tuning: Tuning) -> Outcome {
  files = [before, after].map(rows => {
    Source.held(concat(["id,qty\n", rows.map(row => "{row.id},{row.qty}\n").join("")]))
  })

  old_file = exports.open("old", files[0], ',', tuning)
  new_file = exports.open("new", files[1], ',', tuning)
  by = Columns.new(old_file.header, new_file.header, Choices { keys: [copy "id".bytes] })
  find(old_file, new_file, by, :repeating_key, tuning).outcome
}

test "no pair has two keys, and no key has both a removed row and an added one" (
  before: Rows,
  after: Rows,
  seed: u64,
) {
  for key_hash_mask in hash_masks {
    outcome = outcome_with_repeats(before, after, Tuning { key_hash_mask, seed, batch_bytes: 9 })
    for j, row in after {
      if outcome.fates[j] is :added {
        for i, other in before { expect outcome.is_kept[i] or other.id != row.id }
      } else {
        expect before[outcome.partners[j]].id == row.id
        expect (before[outcome.partners[j]] == row) == (outcome.fates[j] is :same)
      }
    }
  }
}
