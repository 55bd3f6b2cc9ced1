import system { Disk, FakeDisk, Fs }
import unix { FileControl, FileInfo }
import ../source { Source }

with Fs, Disk, FileInfo, FileControl = FakeDisk.new()

fn with_export(file: Source, keys: [Size], batch_bytes: Int, visit: fn(Export, [u64])) {
  tuning = Tuning { batch_bytes }
  opened = open("f", file, ',', tuning)
  (export, hashes) = index(opened, keys, tuning)
  visit(export, hashes)
}

fn held(text: Str) -> Source { :held(copy text.bytes) }

test "any row can be read again, with the line where it starts" {
  text = "\u{feff}\r\n\n\"i\nd\",note\n\n1,\"a\n\nb\"\r\n2,\n\r\n\n\"3\",c"
  with_export(held(text), [0], each(1..40), (export, _) => {
    expect export.file.header.names == [copy "i\nd".bytes, copy "note".bytes]
    expect export.count() == 3
    var reader = export.reader()
    for (row, line, values) in [(2, 12, "3|c"), (0, 6, "1|a\n\nb"), (1, 9, "2|")] {
      reader.read(row)
      expect export.locate(row).line == line and reader.row.values().join("|") == values.bytes
    }
  })
}

test "keys are the same just if each of their values is" {
  with_export(held("a,b,c\n1,12,x\n11,2,x\n\"1\",12,y\n"), [0, 1], 100, (export, hashes) => {
    var reader = export.reader()
    keys = [0, 1, 2].map(row => reader.key_of(row, [0, 1]))
    expect keys[0] == keys[2] and keys[0] != keys[1]
    expect hashes[0] == hashes[2] and hashes[0] != hashes[1]
  })
}

test "some rows can be hashed again by another key" {
  text = "a,b\n1,x\n2,y\n\n3,\"x\"\n4,x\n5,\n"
  batch_bytes = each(1, 9, 100)
  with_export(held(text), [0], batch_bytes, (export, _) => {
    found = export.hash_again([1], Tuning {}, row => row != 3)
    with_export(held(text), [1], batch_bytes, (_, right) => {
      expect found == [right[0], right[1], right[0], 0, right[4]]
    })
  })
}

test "a file is refused at the start of its first malformed row" {
  (text, message) = each(
    ("", "f has no header"),
    ("\u{feff}", "f has no header"),
    ("\n\r\n", "f has no header"),
    ("\na,b,\"a\"\n1\n", "f:2: the header repeats the name a"),
    (",\n", "f:1: the header repeats the name \"\""),
    ("\n\"a,b\n1,2\n", "f:2: a quote is never closed"),
    ("a,b\n\"\n\",2\n \n\"\n", "f:4: the row has 1 field, but the header has 2"),
    ("a,b\n1,2\n\n1,\"\n\",\n3\n", "f:4: the row has 3 fields, but the header has 2"),
    ("a,b\n1,2\n\n\"\n\",\"x\n3\n", "f:4: a quote is never closed"),
    ("a,b\n1,\"\n\" \n3\n", "f:2: there's text after a closing quote"),
    ("a,b\n1,\"2\"\r", "f:2: there's text after a closing quote"),
  )
  expect with_export(held(text), [], each(1, 3, 100), (_, _) => {}) fails Refusal { message }
}

test "a row that has been rewritten isn't read" {
  Fs.write_file("f", "a,b\n1,2\n3,4\n")
  with_export(source.on_disk("f"), [0], 100, (export, _) => {
    io.open_to_write("f").write_at(10, "5")
    var reader = export.reader()
    reader.read(0)
    expect reader.read(1) fails io.Error { reason: :changed, .. }
  })
}
