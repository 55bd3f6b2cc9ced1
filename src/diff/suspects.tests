import system { Disk, FakeDisk, Fs }
import unix { FileControl, FileInfo }
import ../plain { Short }
import ./real_diff

with Fs, Disk, FileInfo, FileControl = FakeDisk.new()

// The batches have a few lines each, so there are many rounds, and any of them may have strays.
test "a suspect's partner is its first copy, however many lines share a hash" (
  olds: Short,
  news: Short,
  hashes: u8,
  batch_bytes: u8,
) {
  (tuning, hash_count) = (Tuning { batch_bytes: batch_bytes % 20 + 1 }, Int(hashes % 30) + 1)
  sides = [olds.map(line => Int(line % 30)), news.map(line => Int(line % 40))]
  (old_file, new_file) = (real_diff.file_of(sides[0]), real_diff.file_of(sides[1]))
  files = [scanning.scan_all(old_file, tuning), scanning.scan_all(new_file, tuning)]
  var all = List<Suspects>(), originals = Bits.new(olds.size), expected = List<Int>()
  for side, file in files {
    for k in 0..file.lines.batches() {
      var places = List<Int>(), partners = List<Int>()
      for place, line in sides[side][file.lines.firsts[k]..file.lines.firsts[k + 1]] {
        earlier = sides[0][..if side == 0 { file.lines.firsts[k] + place } else { olds.size }]
        original =
          earlier.find_where(other => other % hash_count == line % hash_count) else continue
        originals.add(original)
        places.push(place)
        partners.push(original)
        expected.push(sides[0].find(line) else no_line)
      }

      all.push(Suspects { lines: Ranked.of(places), partners })
    }
  }

  settle(files[0], files[1], Ranked.new(originals), edit all, tuning)
  expect all.flat_map(batch => batch.partners) == expected
}
