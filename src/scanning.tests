import system { Disk, FakeDisk, Fs }
import unix { FileControl, FileInfo }
import ./diff/plain_diff
import ./plain { SmallSizes }
import ./rereading { LineReader }

with Fs, Disk, FileInfo, FileControl = FakeDisk.new()

fn saved(bytes: [u8]) -> Source {
  Fs.files["file"] = copy bytes
  source.on_disk("file")
}

fn expect_to_find_lines(input: Source, bytes: [u8], tuning: Tuning) {
  (file, texts) = scan_all_with(input, tuning, (edit scanner) => {
    var visited = List<u8>()
    while scanner.advance() { visited.extend(scanner.text()) }

    visited
  })

  lines = bytes.split_inclusive('\n')
  expect texts.flatten() == bytes and file.count() == lines.size
  expect file.checksum_line("") == plain_diff.checksum_line("", bytes)
  var reader = LineReader.new(file)
  for i in 0..lines.size {
    first = i * 7 % lines.size
    end = min(first + 1 + i % 40, lines.size)
    expect reader.text(i, i + 1) == lines[i]
    expect reader.text(first, end) == concat(lines[first..end])
  }
}

test "every line is seen once, and can be read again" (
  lengths: plain.Short,
  widest: u8,
  tail: u8,
  sizes: SmallSizes,
) {
  var bytes = List<u8>()
  for length in lengths.repeat(3) {
    bytes.grow_by(Int(length) % (Int(widest) + 1), length)
    bytes.push('\n')
  }

  bytes.grow_by(tail, 'x')
  expect_to_find_lines(saved(bytes), bytes, sizes.tuning())
  expect_to_find_lines(:held(copy bytes), bytes, Tuning {})
}

test "lines and the checksum's pieces can be longer than a batch" {
  bytes = concat(["a\n", "b".repeat(1_200_000), "\nc\n", "d".repeat(1_000_000)])
  batch_bytes = each(300_001, 1 << 20, 1 << 22)
  expect_to_find_lines(:held(copy bytes), bytes, Tuning { batch_bytes })
}

test "a file that shrinks while it's read is refused" {
  input = saved("a\nb\n")
  file = scan_all(input, Tuning {})
  file.check_unchanged()
  io.open_to_write("file").resize(2)
  expect scan(input, 0, Tuning {}, (edit _) => false) fails io.Error { reason: :changed, .. }
  expect file.check_unchanged() fails io.Error { reason: :changed, .. }
}

test "a file that has grown is only accepted if it starts as it did" {
  size = checksum.piece_size + 9002
  input = saved("ab\n".repeat(size / 3))
  file = scan_all(input, Tuning {})
  writer = io.open_to_write("file")
  writer.add("more\n")
  file.check_unchanged()
  writer.write_at(each(0, checksum.piece_size - 1, checksum.piece_size, size - 1), "x")
  expect file.check_unchanged() fails io.Error { reason: :changed, .. }
}

test "a line keeps its ending, and the last needs none" {
  text = each("a\r\n\nb", "", "\n")
  expect_to_find_lines(saved(text), text, Tuning {})
}
