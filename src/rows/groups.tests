type Hash = u64 where it < 6

fn rows_with(hashes: [Hash], hash: Int) -> List<Int> {
  List.filled_by(hashes.size, row => row).filter(row => hashes[row] == u64(hash))
}

fn groups_of(hashes: [Hash], max_rows: Size) -> Groups {
  Groups.new(hashes.map(hash => u64(hash)), max_rows, _ => true)
}

test "a group has all the rows with its hash, in order" (hashes: List<Hash>) {
  var found = List<List<Int>>()
  groups_of(hashes, hashes.size).each(group => found.push(group.rows()))
  expect found == List.filled_by(6, hash => rows_with(hashes, hash)).filter(rows => rows.size > 0)
}

test "rows that aren't wanted are in no group, and the rest keep their numbers" (
  rows: List<(Hash, Bool)>,
) {
  hashes: List<Hash> = rows.map(row => row.0)
  var found = List<List<Int>>()
  wanted = Groups.new(hashes.map(hash => u64(hash)), rows.size, row => rows[row].1)
  wanted.each(group => found.push(group.rows()))
  all = List.filled_by(6, hash => rows_with(hashes, hash).filter(row => rows[row].1))
  expect found == all.filter(group => group.size > 0)
}

test "each hash that's in both files is visited once" (before: List<Hash>, after: List<Hash>) {
  max_rows = max(before.size, after.size)
  var found = List<(List<Int>, List<Int>)>()
  each_shared(groups_of(before, max_rows), groups_of(after, max_rows), (olds, news) => {
    found.push((olds.rows(), news.rows()))
  })

  all = List.filled_by(6, hash => (rows_with(before, hash), rows_with(after, hash)))
  expect found == all.filter(((olds, news)) => olds.size > 0 and news.size > 0)
}
