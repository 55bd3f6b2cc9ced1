import system { Disk, FakeDisk, Fs }
import unix { FileControl, FileInfo }
import ../diff/plain_diff { Pair, Piece }
import ../plain { SmallSizes }
import ./plain_patch { Damage }

with Fs, Disk, FileInfo, FileControl = FakeDisk.new()

fn rebuilt(before: [u8], text: [u8], tuning: Tuning) -> List<u8>? {
  (old_file, report_file) = (Source.held(copy before), Source.held(copy text))
  var all = List<u8>()
  _ = draft(old_file, report_file, tuning, made => all.extend(made)) catch Unfit(_) { return none }
  all
}

test "a report is drafted, or checked and then written" (
  pair: Pair,
  context: u8,
  sizes: SmallSizes,
) {
  (before, after) = pair.files()
  text = plain_diff.report(before, after, context % 5)
  expect rebuilt(before, text, sizes.tuning()) == after

  (old_file, report_file) = (Source.held(before), Source.held(text))
  checked = check(old_file, report_file, sizes.tuning())
  var written = checked.write(List<u8>(), (edit all, made) => all.extend(made)).0
  _ = checked.write_here(made => written.extend(made))
  expect written == after + after
}

test "a report is drafted even if its files' lines look like a report's own" (
  before: List<Piece>,
  after: List<Piece>,
  context: u8,
  sizes: SmallSizes,
) {
  (old_bytes, new_bytes) = (plain_diff.bytes_of(before), plain_diff.bytes_of(after))
  text = plain_diff.report(old_bytes, new_bytes, context % 5)
  expect rebuilt(old_bytes, text, sizes.tuning()) == new_bytes
}

test "a damaged report is only accepted if the plain version accepts it" (
  damage: Damage,
  sizes: SmallSizes,
) {
  (before, after) = ("1\n2\n3\n4\n5\n6\n7\n8\n9", "0\n1\n2\n3\n5\n6\n7\n8\nnine")
  text = plain_diff.report(before, after, context: 1)
  expect rebuilt(before.replace("7", "x"), text, sizes.tuning()) is none
  for at in 0..text.size {
    damaged = damage.done_to(text, at)
    if rebuilt(before, damaged, sizes.tuning()) is some(made) {
      expect made == after.bytes and patch.apply(before.bytes, damaged) == made
    } else {
      // Harmless damage mustn't be left to apply in memory.
      expect plain_patch.outcome(before, damaged) is :refused(_, _)
    }
  }
}

test "nothing wrong is written if the old file changes after the check" {
  Fs.files["old"] = copy "a\nb\nc\n".bytes
  old_file = source.on_disk("old")
  report_file = Source.held(plain_diff.report("a\nb\nc\n", "a\nb\nx\n", context: 0))
  checked = check(old_file, report_file, Tuning {})
  io.open_to_write("old").write_at(0, "z")
  expect checked.write_here(_ => panic("it was written")) fails Unfit {}
}

test "a sound report is applied in parts, however oversized they or its lines are" (
  pair: Pair,
  limit: u8,
  sizes: SmallSizes,
) {
  (before, after) = pair.files()
  tuning = Tuning { ..sizes.tuning(), unchecked_bytes: 1 + 3 * Int(limit) }
  expect rebuilt(before, plain_diff.report(before, after), tuning) == after
}
