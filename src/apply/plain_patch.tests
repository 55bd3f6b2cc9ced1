// A plain version of apply, which works a line at a time and in memory. It says what's wrong with a
// report, and where. It calls none of the real code.
import ../diff/plain_diff { Piece, checksum_line }
import ./patch { Problem }

pub type Outcome = made(List<u8>) | refused(Problem, line: Int)

pub fn outcome(before: [u8], text: [u8]) -> Outcome {
  :made(applied(before, text) catch stop { return :refused(stop.problem, stop.line) })
}

type Stop { problem: Problem, line: Int }

// `done` counts the lines that have been read, so it's also the latest one's number.
type Lines { all: List<[u8]>, done: Int = 0 }

fn Lines.next(edit self) -> List<u8> {
  @done += 1
  if @all.get(@done - 1) is some(line) and line.ends_with("\n") { return copy line }
  fail Stop { problem: :cut_short, line: @done }
}

fn insist(holds: Bool, problem: Problem, line: Int) {
  if not holds { fail Stop { problem, line } }
}

fn applied(before: [u8], text: [u8]) -> List<u8> {
  var report = Lines { all: text.split_inclusive('\n') }
  insist(text.starts_with("# old file: "), :not_a_report, 1)
  insist(report.next() == checksum_line("# old file: ", before).bytes, :wrong_old_file, 1)
  new_checksum = report.next()
  if report.done < report.all.size {
    var name = report.next()
    while name.starts_with("# moved ") { name = report.next() }
    insist(name.starts_with("--- "), :not_a_report, report.done)
    name = report.next()
    insist(name.starts_with("+++ "), :not_a_report, report.done)
  }

  var patcher = PlainPatcher { olds: before.split_inclusive('\n') }
  while report.done < report.all.size { patcher.apply_hunk(edit report) }
  made = patcher.news.flatten() + concat(patcher.olds[patcher.used..])
  insist(new_checksum == checksum_line("# new file: ", made).bytes, :wrong_result, 2)
  made
}

type PlainPatcher { olds: List<[u8]>, used: Int = 0, news: List<List<u8>> = [] }

fn PlainPatcher.apply_hunk(edit self, edit report: Lines) {
  from constants

  header = report.next()
  ((old_at, old_end), (new_at, new_end)) = ranges(header)
    else fail Stop { problem: :bad_header, line: report.done }
  insist(@used <= old_at <= @olds.size, :misplaced, report.done)
  for line in @olds[@used..old_at] {
    insist(line.ends_with("\n"), :misplaced, report.done)
    @news.push(copy line)
  }

  @used = old_at
  insist(@news.size == new_at, :misplaced, report.done)
  while @used < old_end or @news.size < new_end {
    var line = report.next()
    (mark, number) = (line.remove(0), report.done)
    insist(mark is ' ' | '-' | '+', :bad_line, number)
    if report.all.get(number) == "\\ No newline at end of file\n".bytes {
      line.truncate(line.size - 1)
      report.done += 1
    }

    if mark != '+' {
      insist(@used < old_end, :bad_line, number)
      insist(line == (@olds.get(@used) else []), :does_not_fit, number)
      if @used == @olds.size { @olds.push([]) }
      @used += 1
    }

    if mark != '-' {
      insist(@news.size < new_end, :bad_line, number)
      @news.push(line)
    }
  }
}

fn ranges(header: [u8]) -> ((Int, Int), (Int, Int))? {
  ["@@", olds, news, "@@\n"] = header.split(' ').list() else return none
  (try range(try olds.strip_prefix("-")), try range(try news.strip_prefix("+")))
}

// Returns how many lines come before the range's start and its end.
fn range(text: [u8]) -> (Int, Int)? {
  (first, count) = text.cut(',')
  size = try (count else "1".bytes).parse_digits(10)
  at = (try first.parse_digits(10)) - Int(size > 0)
  if 0 <= at <= (1 << 56) - size { (at, at + size) } else { none }
}

pub type Damage = cut_short | remove_line | repeat_line | set_byte(u8) | add(Piece) | add_zeros(u8)

// Returns the report with this damage at one of its bytes.
pub fn Damage.done_to(self, text: [u8], at: Int) -> List<u8> {
  end = at + text[at..].find_or_end('\n') + 1
  match self {
    :cut_short => copy text[..at]
    :remove_line => concat([text[..at], text[end..]])
    :repeat_line => concat([text[..end], text[at..]])
    :set_byte(byte) => concat([text[..at], [byte], text[at + 1..]])
    :add(piece) => concat([text[..at], piece.text, text[at..]])
    :add_zeros(count) => concat([text[..at], "0".repeat(count), text[at..]])
  }
}
