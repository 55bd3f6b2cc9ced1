import system { Disk, FakeDisk, Fs }
import unix { FileControl, FileInfo }
import ../plain { SmallSizes }
import ./plain_diff { Pair }

with Fs, Disk, FileInfo, FileControl = FakeDisk.new()

test "matching is exact with nothing presumed, even if all lines have one hash" (
  pair: Pair,
  sizes: SmallSizes,
) {
  (before, after) = pair.files()
  (old_lines, new_lines) = (before.split_inclusive('\n'), after.split_inclusive('\n'))
  (old_file, new_file) = (Source.held(copy before), Source.held(copy after))
  found = read(old_file, new_file, sizes.tuning().presuming_nothing()).0
  var labeler = found.labeler(), partners = List.filled(new_lines.size, 0)
  for at, line in old_lines {
    counts = (old_lines.count(other => other == line), new_lines.count(other => other == line))
    expect labeler.label(at) == old_lines.find(line)
    expect found.unique.has(at) == (counts == (1, 1))
    expect found.repeated.has(at) == (counts.0 > 1 or counts.1 > 1)
  }

  labeler.find_partners(0, edit partners)
  for at, line in new_lines {
    expect labeler.label(partners[at]) == (old_lines.find(line) else no_line)
  }
}
