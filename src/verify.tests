fn change(old_at: Int, old_end: Int, new_at: Int, new_end: Int) -> Change {
  Change { old_at, old_end, new_at, new_end }
}

test "right changes pass, and wrong ones don't" {
  expect rebuilds("", "", []) and rebuilds("abcd", "axxcd", [change(1, 2, 1, 3)])
  expect not rebuilds("abcd", "axxcd", [])
  expect not rebuilds("abcd", "axxce", [change(1, 2, 1, 3)])
  expect not rebuilds("abcd", "axxcd", [change(1, 9, 1, 3)])
  expect not rebuilds("aba", "xbx", [change(2, 3, 2, 3), change(0, 1, 0, 1)])
  expect not rebuilds("a", "aa", [change(1, 0, 1, 1)])
}

test "one byte is noticed anywhere in a long stretch" {
  before = List.filled(2 * piece_size + 1, u8(0))
  var after = copy before
  expect rebuilds(before, after, [])
  after[each(0, piece_size - 1, piece_size, 2 * piece_size)] = 1
  expect not rebuilds(before, after, [])
}
