fn names(words: Str) -> List<Name> { words.words().map(word => copy word.bytes) }

fn columns_of(before: Str, after: Str, keys: Str = "", ignored: Str = "") -> Columns {
  Columns.new(
    Header { file_name: "old", names: names(before) },
    Header { file_name: "new", names: names(after) },
    Choices { keys: names(keys), ignored: names(ignored) },
  )
}

fn places(columns: [Shared]) -> List<(Int, Int)> {
  columns.map(column => (Int(column.old_at), Int(column.new_at)))
}

test "columns match by name, and keys keep the order that they were given in" {
  found = columns_of("z a b day y c gone", "c q b a p day fresh", "a c", "day gone fresh day")
  expect found.removed == names("z y") and found.added == names("q p")
  expect places(found.compared) == [(5, 0), (2, 2), (1, 3)]
  expect places(found.keys) == [(1, 3), (5, 0)]
}

test "a name that can't be used is refused" {
  (keys, ignored, message) = each(
    ("b", "", "--key b isn't a column of new"),
    ("a c", "", "--key c isn't a column of old"),
    ("A", "", "--key A isn't a column of old"),
    ("a a", "", "--key a is given twice"),
    ("a", "b a", "--key a is also ignored"),
    ("", "b c d=", "--ignore \"d=\" isn't a column of either file"),
  )
  expect columns_of("a b", "a c", keys, ignored) fails Refusal { message }
}

fn row(text: Str) -> Fields {
  var values = Fields.new()
  _ = values.read(text, 0, ',')
  values
}

test "rows are related if their keys agree, and without keys only if all that's compared does" {
  keyed = columns_of("id qty day", "day qty id", "id", "day")
  unkeyed = columns_of("id qty day", "day qty id", "", "day")
  (new_row, with_key, without) = each(
    ("tue,\"7\",1", Likeness.same, Likeness.same),
    ("mon,7.0,1", Likeness.changed, Likeness.keys_differ),
    ("mon,7,2", Likeness.keys_differ, Likeness.keys_differ),
  )
  expect keyed.likeness(row("1,7,mon"), row(new_row)) == with_key
  expect unkeyed.likeness(row("1,7,mon"), row(new_row)) == without
}
