import system { Disk, FakeDisk, Fs }
import unix { FileControl, FileInfo }
import ../source { Source }
import ../tuning { Tuning }
import ./real_diff

with Fs, Disk, FileInfo, FileControl = FakeDisk.new()

fn change(old_at: Int, old_end: Int, new_at: Int, new_end: Int) -> Change {
  Change { old_at, old_end, new_at, new_end }
}

fn confirms(old_file: Source, new_file: Source, all: [Change], moved: [Run]) -> Bool {
  (lines, before, after) = matching.read(old_file, new_file, Tuning {})
  Checker { lines, before, after }.confirm(all, moved)
}

// Each letter is a line.
fn rebuilds(before: Str, after: Str, all: [Change], moved: [Run] = []) -> Bool {
  old_file = real_diff.file_of(before.bytes.map(c => Int(c)))
  confirms(old_file, real_diff.file_of(after.bytes.map(c => Int(c))), all, moved)
}

test "right changes pass, and wrong ones don't" {
  expect rebuilds("", "", []) and rebuilds("abcd", "axxcd", [change(1, 2, 1, 3)])
  expect not rebuilds("abcd", "axxcd", [])
  expect not rebuilds("abcd", "axxce", [change(1, 2, 1, 3)])
  expect not rebuilds("abcd", "axxcd", [change(1, 9, 1, 3)])
  expect not rebuilds("aba", "xbx", [change(2, 3, 2, 3), change(0, 1, 0, 1)])
  expect not rebuilds("a", "aa", [change(1, 0, 1, 1)])
}

test "lines that were compared with other old lines are compared again" {
  expect not rebuilds("abcd", "bcd", [change(3, 4, 3, 3)])
  expect rebuilds("aaaa", "aaa", [change(0, 1, 0, 0)])
}

test "a moved block has to be the same at both places" {
  block = Run { old_at: 0, new_at: 1, size: 3 }
  expect rebuilds("abcx", "yabc", [change(0, 4, 0, 4)], [block])
  expect not rebuilds("abcx", "yabd", [change(0, 4, 0, 4)], [block])
}

test "a moved block has to be long enough, removed, added, and apart from the others" {
  all = [change(0, 7, 0, 7)]
  (low, high) = (Run { old_at: 0, new_at: 4, size: 3 }, Run { old_at: 3, new_at: 0, size: 3 })
  expect rebuilds("aaaaaaaaaa", "aaaaaaaaaa", all, [low, high])
  wrong = each(
    Run { ..high, size: 2 },
    Run { ..high, old_at: 5 },
    Run { ..high, new_at: 7 },
    Run { ..high, old_at: 2 },
    Run { ..high, new_at: 2 },
  )
  expect not rebuilds("aaaaaaaaaa", "aaaaaaaaaa", all, [low, wrong])
}

test "one byte is noticed anywhere in a long stretch" {
  // The first 20 lines are a change, which makes the follower lose its place.
  size = 2 * piece_lines + 1
  old_file = real_diff.file_of(List.filled(size, 0))
  var after = List.filled(20, 2) + List.filled(size, 0)
  expect confirms(old_file, real_diff.file_of(after), [change(0, 0, 0, 20)], [])
  after[20 + each(0, piece_lines - 1, piece_lines, 2 * piece_lines)] = 1
  expect not confirms(old_file, real_diff.file_of(after), [change(0, 0, 0, 20)], [])
}
