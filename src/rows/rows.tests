import random { Rng }
import system { Disk, FakeDisk, Fs }
import unix { FileControl, FileInfo }
import ./plain_csv
import ./plain_rows

with Fs, Disk, FileInfo, FileControl = FakeDisk.new()

const all_names: List<Text> = ["id", "unit price", "", "a\"b\n", "é"]

// The first few are the likeliest. Some would be confused if they were joined, trimmed or padded.
const all_values: List<Text> = [
  "1",
  "",
  "11",
  "1\u{0}",
  "7.0",
  "a b",
  ",",
  "\"",
  "5\" disk",
  "\r",
  "\r\n",
  "\n\n",
  "\\=\t",
  "\u{feff}",
  "\u{7f}",
  "x".repeat(70),
  "{"x".repeat(69)}y",
]

// Each row has a value for each of `all_names`, but the file only has the `columns`.
type Table { columns: List<Int>, rows: List<List<Text>> }

fn Table.shuffled(self, edit rng: Rng) -> Table {
  var table = copy self
  rng.shuffle(edit table.columns)
  rng.shuffle(edit table.rows)
  table
}

// Writes it in any of the ways that mean the same.
fn Table.file(self, edit rng: Rng) -> List<u8> {
  var text: Text = ["", "\u{feff}", "\u{feff}\n"][rng.below(3)]
  for k, row in [all_names] + @rows {
    for i, column in @columns {
      value = row[column]
      must_quote = value.starts_with("\"")
        or value.ends_with("\r")
        or value.has(',')
        or value.has('\n')
        or (value.is_empty() and @columns.size == 1)
      if i > 0 { text.push(',') }
      text.add(
        if must_quote or rng.below(4) == 0 { "\"{value.replace("\"", "\"\"")}\"" } else { value }
      )
    }

    if k < @rows.size or rng.below(2) == 0 { text.add(["\n", "\r\n", "\n\r\n\n"][rng.below(3)]) }
  }

  text.into_bytes()
}

type Case { before: Table, after: Table, choices: Choices }

fn names_of(columns: [Int]) -> List<List<u8>> { columns.map(k => copy all_names[k].bytes) }

// Keys only repeat if that's allowed.
fn Case.draw(edit rng: Rng, allows_repeats: Bool) -> Case {
  kinds = 1 + rng.below(all_values.size)
  var before = Table { columns: [], rows: [] }, after = Table { columns: [], rows: [] }
  for _ in 0..rng.below(25) {
    var row = all_names.map(_ => all_values[rng.below(kinds)])
    if rng.below(5) > 0 { before.rows.push(row) }
    for _ in 0..rng.below(3) { row[rng.below(row.size)] = all_values[rng.below(kinds)] }
    if rng.below(5) > 0 { after.rows.push(row) }
  }

  var keys = List<Int>(), ignored = List<Int>()
  for column in 0..all_names.size {
    (is_old, is_new) = (rng.below(5) > 0, rng.below(5) > 0)
    if is_old or (column == 4 and before.columns.is_empty()) { before.columns.push(column) }
    if is_new or (column == 4 and after.columns.is_empty()) { after.columns.push(column) }
    if is_old and is_new and rng.below(4) == 0 {
      keys.insert(rng.below(keys.size + 1), column)
    } else if (is_old or is_new) and rng.below(4) == 0 {
      ignored.push(column)
    }
  }

  if not keys.is_empty() and not allows_repeats {
    for is_old in [true, false] {
      var seen = Set<List<Text>>()
      edit table = if is_old { before } else { after }
      table.rows.retain(row => seen.add(keys.map(key => row[key])))
    }
  }

  choices = Choices { keys: names_of(keys), ignored: names_of(ignored) }
  Case { before, after: after.shuffled(edit rng), choices }
}

fn Case.has_column_to_compare(self) -> Bool {
  names_of(@before.columns.filter(column => @after.columns.has(column)))
    .any(name => not @choices.ignored.has(name))
}

// Draws a case that isn't refused. Any that it passes over has to be.
fn Case.draw_accepted(edit rng: Rng, allows_repeats: Bool) -> Case {
  loop {
    case = Case.draw(edit rng, allows_repeats)
    if case.has_column_to_compare() { return case }
    (old_file, new_file) = (case.before.file(edit rng), case.after.file(edit rng))
    message = "there's no column to compare, since the files share none that isn't ignored"
    expect run(
      old_file,
      new_file,
      case.choices,
      allows_repeats,
      false,
      draw_tuning(edit rng),
    ) fails Refusal { message }
  }
}

// With a mask of 0, all hashes are equal.
fn draw_tuning(edit rng: Rng) -> Tuning {
  Tuning {
    batch_bytes: 1 + rng.below([8, 100, 5000][rng.below(3)]),
    chunk_bytes: 1 + rng.below(100),
    job_bytes: 1 + rng.below(400),
    seed: u64(rng.below(1000)),
    key_hash_mask: [0, 1, 7, u64.max_value()][rng.below(4)],
  }
}

fn run(
  before: [u8],
  after: [u8],
  choices: Choices,
  allows_repeats: Bool,
  is_summary: Bool,
  tuning: Tuning,
) -> (List<u8>, Bool) {
  Fs.write_file("old", before)
  options = Options {
    old_name: "old",
    new_name: "new",
    delimiter: ',',
    choices,
    allows_repeats,
    is_summary,
  }

  (old_source, new_source) = (source.on_disk("old"), Source.held(copy after))
  compare(old_source, new_source, options, tuning, List<u8>(), (edit all, text) => all.extend(text))
}

fn output_of(lines: [Text]) -> List<u8> { concat([lines.join("\n"), "\n"]) }

test "the output is the plain version's, whatever the hashes are and however the work is cut up" (
  seed: u64,
) {
  var rng = random.new(seed)
  allows_repeats = each(false, true)
  for _ in 0..5 {
    Case { before, after, choices } = Case.draw_accepted(edit rng, allows_repeats)
    (old_file, new_file) = (before.file(edit rng), after.file(edit rng))
    (lines, differ) = plain_rows.compare(old_file, new_file, choices.keys, choices.ignored)
    expect run(old_file, new_file, choices, allows_repeats, false, draw_tuning(edit rng))
      == (output_of(lines), differ)
    expect run(old_file, new_file, choices, allows_repeats, true, draw_tuning(edit rng))
      == (output_of(lines.filter(line => line.starts_with("#"))), differ)
  }
}

// Returns the numbers of rows that were removed, added, changed and the same.
fn counts(
  before: Table,
  after: Table,
  choices: Choices,
  allows_repeats: Bool,
  edit rng: Rng,
) -> List<Int> {
  (old_file, new_file) = (before.file(edit rng), after.file(edit rng))
  text = run(old_file, new_file, choices, allows_repeats, true, draw_tuning(edit rng)).0
  (_, some(last_line)) = text.cut_last('#') else panic("the counts are always printed")
  last_line.words().filter_map(word => word.to_int())
}

test "each row is counted once, and the order of rows and columns changes no count" (seed: u64) {
  var rng = random.new(seed)
  allows_repeats = each(false, true)
  Case { before, after, choices } = Case.draw_accepted(edit rng, allows_repeats)
  found = counts(before, after, choices, allows_repeats, edit rng)
  [removed, added, changed, same] = found else panic("there are four counts")
  expect removed + changed + same == before.rows.size and added + changed + same == after.rows.size
  expect counts(
    before.shuffled(edit rng),
    after.shuffled(edit rng),
    choices,
    allows_repeats,
    edit rng,
  ) == found
  expect counts(after, before, choices, allows_repeats, edit rng) == [added, removed, changed, same]
}

test "if no key repeats, allowing repeats changes nothing" (seed: u64) {
  var rng = random.new(seed)
  for _ in 0..5 {
    Case { before, after, choices } = Case.draw_accepted(edit rng, allows_repeats: false)
    (old_file, new_file) = (before.file(edit rng), after.file(edit rng))
    expect run(old_file, new_file, choices, true, false, draw_tuning(edit rng))
      == run(old_file, new_file, choices, false, false, draw_tuning(edit rng))
  }
}

test "a header is refused for a CR just if it has a lone one, however the file is cut up" {
  set_time_limit(120s)
  (start, chunk_bytes) = each(("", 1), ("\u{feff}", 2), ("\r\n", 100))
  plain_csv.each_short_text(6, text => {
    file = concat([start, text])
    parsed = plain_csv.parse(file, ',')
    header = parsed.rows.first() else parsed.broken?.0 else return
    var message = ""
    _ = run("a\n", file, Choices {}, false, true, Tuning { chunk_bytes }) catch Refusal(refusal) {
      message = refusal.message
    }

    expect message.starts_with("new:{header.line}: the header has a CR") == header.has_lone_cr
  })
}
