// A slow and obvious version of the rows command, from the ticket's words. It shares no code with
// the real one, and only takes files and names that aren't refused. So any key may repeat.
import ./plain_csv { Row }

type Table { names: List<List<u8>>, rows: List<Row> }

fn Table.of(file: [u8]) -> Table {
  all = plain_csv.parse(file, ',').rows
  Table { names: all[0].values, rows: copy all[1..] }
}

fn Table.value(self, row: Row, name: [u8]) -> List<u8> {
  row.values[@names.find_where(own => own == name) else panic("it has the column")]
}

fn printed(value: [u8]) -> Text {
  var text = "", needs_quotes = value.is_empty()
  for letter in (value.utf8() else panic("the tests' values are text")).chars {
    if " ,=\"\\".chars.has(letter) or Int(letter) < 32 or Int(letter) == 127 { needs_quotes = true }
    text.add(match letter {
      '"' => `\"`
      '\\' => `\\`
      '\n' => `\n`
      '\r' => `\r`
      '\t' => `\t`
      _ if Int(letter) < 32 or Int(letter) == 127 => "\\{Int(letter).to_radix(8, 3)}"
      else => "{letter}"
    })
  }

  if needs_quotes { "\"{text}\"" } else { text }
}

// Returns the lines of the output, and whether the exit code is 1.
pub fn compare(
  old_file: [u8],
  new_file: [u8],
  keys: [List<u8>],
  ignored: [List<u8>],
) -> (List<Text>, Bool) {
  (before, after) = (Table.of(old_file), Table.of(new_file))
  var lines = List<Text>()
  for (verb, own, other) in [("removed", before, after), ("added", after, before)] {
    for name in own.names.filter(name => not other.names.has(name) and not ignored.has(name)) {
      lines.push("# column {verb}: {printed(name)}")
    }
  }

  compared = after.names.filter(name => before.names.has(name) and not ignored.has(name))
  matched_by = if keys.is_empty() { compared[..] } else { keys }

  // A row that's the same serves best, and then any with the same key. The earlier goes first.
  var left = copy before.rows, partners: List<Row?> = after.rows.map(_ => none)
  for names in [compared[..], matched_by] {
    for k, row in after.rows {
      if partners[k] is not none { continue }
      place = left.find_where(other => {
        names.all(name => before.value(other, name) == after.value(row, name))
      }) else continue

      partners[k] = left.remove(place)
    }
  }

  var new_lines = List<Text>(), added = 0, changed = 0, same = 0
  for k, row in after.rows {
    partner = partners[k] else {
      new_lines.push("+ new {row.line}: {row.values.map(value => printed(value)).join(",")}")
      added += 1
      continue
    }

    differing = compared.filter(name => before.value(partner, name) != after.value(row, name))
    if differing.is_empty() {
      same += 1
      continue
    }

    changed += 1
    key = keys.map(name => "{printed(name)}={printed(after.value(row, name))}").join(",")
    new_lines.push("~ old {partner.line} new {row.line}: {key}")
    for name in differing {
      (was, now) = (printed(before.value(partner, name)), printed(after.value(row, name)))
      new_lines.push("  {printed(name)}: {was} -> {now}")
    }
  }

  for row in left {
    lines.push("- old {row.line}: {row.values.map(value => printed(value)).join(",")}")
  }

  lines.append(new_lines)
  differ = not lines.is_empty()
  lines.push("# {left.size} removed, {added} added, {changed} changed, {same} same")
  (lines, differ)
}
