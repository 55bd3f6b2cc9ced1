// Reads a CSV file's header, checks its rows, and keeps just enough to find any of them again.
// Rows count from 0, and the header isn't one.
import cores
import io
import ../hashing { LineHasher }
import ../source { Source, Window }
import ../tuning { Tuning, batch_bits, max_batch_bytes }
import ./columns { Header, Name }
import ./fields { Delimiter, Fields, shown }
import ./keys { KeyHasher }
import ./line_ends
import ./refusals { Refusal }
import ./sections { Sections }

// A file whose header has been read. The cuts are of what follows it, which starts at `line`.
pub type Opened {
  pub readonly header: Header,
  sections: Sections,
  delimiter: Delimiter,
  cuts: List<Size>,
  line: Int,
}

pub fn open(file_name: Str, source: Source, delimiter: Delimiter, tuning: Tuning) -> Opened {
  from source

  line_ends.check(file_name, source, delimiter, tuning)
  found = sections.find(source, delimiter, tuning)
  (header, cuts, line) = read_header(file_name, found, delimiter) catch Refusal(refusal) {
    // A file that's being rewritten may only seem to be at fault.
    found.file.check_unchanged()
    fail refusal
  }

  // Later checks only show that the file is as it was scanned, and it may have changed before that.
  line_ends.check(file_name, source, delimiter, tuning)
  Opened { header, sections: found, delimiter, cuts, line }
}

pub fn Opened.check_unchanged(self) { @sections.file.check_unchanged() }

// Also returns the cuts of what follows the header, and the line where that starts.
fn read_header(file_name: Str, found: Sections, delimiter: Delimiter) -> (Header, List<Size>, Int) {
  var line = 1, row = Fields.new()
  for k in 1..found.cuts.size {
    text = found.file.source.read(found.cuts[k - 1], found.cuts[k])
    var at: Size = 0
    line += fields.skip_empty_lines(text, edit at)
    if at == text.size { continue }
    end = row.read(text, at, delimiter) catch _ { fail found.file.source.has_changed() }
    if repeated_value(row) is some(name) {
      fail refusals.at_line(file_name, line, "the header repeats the name {shown(name)}")
    }

    header = Header { file_name, names: row.values() }
    cuts = [found.cuts[k - 1] + end] + found.cuts[k..]
    return (header, cuts, line + row.lines)
  }

  if found.problem is some(problem) { fail refusals.at_line(file_name, line, problem.message) }
  fail Refusal { message: "{file_name} has no header" }
}

fn repeated_value(row: Fields) -> Name? {
  var seen = Set<Name>()
  for column in 0..row.count() {
    if not seen.add(copy row.value(column)) { return copy row.value(column) }
  }

  none
}

// Section k has the rows in `firsts[k]..firsts[k + 1]`, and starts at `first_lines[k]`.
pub type Export {
  file: read Opened,
  hasher: LineHasher,
  places: List<List<Place>> = [],
  pub readonly firsts: List<Int> = [0],
  first_lines: List<Int> = [],
}

// A row's position and line in its section, and above those its *mark*, which is a hash of its
// bytes and any empty lines after them. A row that's read again has to have the same mark. The
// file's checksum would show a change too, but to check that after each few rows would take too
// long.
type Place { bits: u64 }

const mark_shift = 2 * batch_bits

inline fn Place.new(at: Int, line: Int, hash: u64) -> Place {
  require 0 <= line <= at < max_batch_bytes

  Place { bits: u64(at) | (u64(line) << batch_bits) | ((hash >> mark_shift) << mark_shift) }
}

inline fn Place.at(self) -> Int { Int(@bits % max_batch_bytes) }

inline fn Place.line(self) -> Int { Int((@bits >> batch_bits) % max_batch_bytes) }

inline fn Place.is_marked_by(self, hash: u64) -> Bool { @bits >> mark_shift == hash >> mark_shift }

// Also returns the hash of each row's key, which is its values at the positions in `key_columns`.
pub fn index(file: Opened, key_columns: [Size], tuning: Tuning) -> (Export, List<u64>) {
  from file

  var export = Export { file, hasher: LineHasher.new(tuning.seed | 1) }
  (sections, hashes) = cores.fold(
    List.filled_by(file.cuts.size - 1, k => k),
    :in_order,
    (List<Section>(), List<u64>()),
    k => export.read_section(k, KeyHasher.new(key_columns, tuning)),
    (edit all, take section) => {
      all.1.append(section.hashes.take())
      all.0.push(section)
    },
  )

  file.check_unchanged()
  var line = file.line
  for section in take sections {
    export.first_lines.push(line)
    line += section.lines
    if section.problem is some(problem) { fail refusals.at_line(export.name(), line, problem) }
    export.firsts.push(export.count() + section.places.size)
    export.places.push(take section.places)
  }

  if file.sections.problem is some(problem) {
    fail refusals.at_line(export.name(), line, problem.message)
  }

  (export, hashes)
}

// A section's rows and how many lines they take up, as far as the first that has a problem.
type Section {
  places: List<Place> = [],
  hashes: List<u64> = [],
  lines: Int = 0,
  problem: Text? = none,
}

simd fn Export.read_section(self, k: Int, take by_key: KeyHasher) -> Section {
  source = @file.sections.file.source
  text = source.read(@file.cuts[k], @file.cuts[k + 1])
  var section = Section {}, row = Fields.new(), at: Size = 0
  section.lines = fields.skip_empty_lines(text, edit at)
  while at < text.size {
    start = at
    if start >= max_batch_bytes { fail source.has_changed() }
    at = row.read(text, start, @file.delimiter) catch _ { fail source.has_changed() }
    if row.count() != @file.header.names.size {
      counted = row.count().with_noun("field", "fields")
      section.problem = "the row has {counted}, but the header has {@file.header.names.size}"
      break
    }

    empty_lines = fields.skip_empty_lines(text, edit at)
    section.places.push(Place.new(start, section.lines, @hasher.of_line(text, start, at)))
    section.lines += row.lines + empty_lines
    section.hashes.push(by_key.of(row))
  }

  section.places.shrink_to_fit()
  section
}

pub fn Export.name(self) -> Str { @file.header.file_name }

pub fn Export.count(self) -> Int { @firsts[@firsts.size - 1] }

// A row's line, and its bytes in the file.
pub type Location { pub line: Int, at: Int, end: Int, place: Place }

pub inline fn Export.locate(self, row: Int) -> Location {
  k = @firsts.partition_point(first => first <= row) - 1
  (start, place) = (@file.cuts[k], @places[k][row - @firsts[k]])
  next = @places[k].get(row - @firsts[k] + 1)
  Location {
    line: @first_lines[k] + place.line(),
    at: start + place.at(),
    end: if next is some(after) { start + after.at() } else { @file.cuts[k + 1] },
    place,
  }
}

pub fn Export.size_of(self, row: Int) -> Int {
  location = @locate(row)
  location.end - location.at
}

// Splits the row that `text` starts with, which came from a reader.
pub inline fn Export.split(self, text: [u8], edit row: Fields) {
  _ = row.read(text, 0, @file.delimiter) catch _ { fail @file.sections.file.source.has_changed() }
}

// Has the values of the row that it read last. It's quickest if the rows go up.
pub type RowReader { export: read Export, window: Window, pub readonly row: Fields = Fields.new() }

pub fn Export.reader(self) -> RowReader {
  RowReader { export: self, window: Window.new(@file.sections.file.source) }
}

// Has the window read the row, and fails if it's no longer the one that was indexed.
simd fn RowReader.load(edit self, row: Int) -> Location {
  location = @export.locate(row)
  text = @window.reaching(location.at, location.end)
  if not location.place.is_marked_by(@export.hasher.of_line(text, 0, location.end - location.at)) {
    fail @window.source.has_changed()
  }

  location
}

pub fn RowReader.text(edit self, row: Int) -> edit [u8] fails io.Error {
  Location { at, end, .. } = @load(row)
  @window.from(at)[..end - at]
}

pub fn RowReader.read(edit self, row: Int) {
  at = @load(row).at
  @export.split(@window.from(at), edit @row)
}

pub fn RowReader.key_of(edit self, row: Int, key_columns: [Size]) -> List<u8> {
  @read(row)
  keys.key_of(@row, key_columns)
}

// Returns the hashes that `index` would for another key, but 0 for rows that aren't wanted. Having
// `index` keep both would take 8 bytes more for every row, and often only a few are wanted.
pub fn Export.hash_again(
  self,
  key_columns: [Size],
  tuning: Tuning,
  is_wanted: concurrent fn(Int) -> Bool,
) -> List<u64> {
  cores.fold(
    List.filled_by(@places.size, k => k),
    :in_order,
    List<u64>(),
    k => {
      var reader = @reader(), by_key = KeyHasher.new(key_columns, tuning)
      var hashes = List.filled(@places[k].size, u64(0))
      for row in @firsts[k]..@firsts[k + 1] {
        if not is_wanted(row) { continue }
        reader.read(row)
        hashes[row - @firsts[k]] = by_key.of(reader.row)
      }

      hashes
    },
    (edit all, take hashes) => all.append(hashes),
  )
}
