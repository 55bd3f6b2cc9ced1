// Runs the real diff on bytes, for the tests.
import ../source { Source }
import ../tuning { Tuning }
import ./comparison { Comparison }
import ./report

pub fn of(
  before: [u8],
  after: [u8],
  context: Size,
  tuning: Tuning = Tuning {},
  new_name: Str = "b",
) -> List<u8> {
  of_sources(Source.held(copy before), Source.held(copy after), context, tuning, new_name)
}

pub fn of_sources(
  old_file: Source,
  new_file: Source,
  context: Size,
  tuning: Tuning,
  new_name: Str = "b",
) -> List<u8> {
  options = report.Options { old_name: copy "a".bytes, new_name: copy new_name.bytes, context }
  compared = Comparison.new(old_file, new_file, tuning)
  report.write(compared, options, tuning, List<u8>(), (edit all, text) => all.extend(text)).0
}

// Returns a file with a number on each line.
pub fn file_of(lines: [Int]) -> Source {
  :held(lines.map(line => "{line}\n").join("").into_bytes())
}
