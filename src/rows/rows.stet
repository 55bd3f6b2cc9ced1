// Compares two CSV files row by row, by running each stage in turn.
import io
import ../source { Source }
import ../tuning { Tuning }
import ./columns { Choices, Columns }
import ./exports
import ./fields { Delimiter }
import ./listing
import ./partners
import ./refusals { Refusal }
import ./sections

// The files' names are only for refusals.
pub data Options {
  old_name: Text,
  new_name: Text,
  delimiter: Delimiter,
  choices: Choices,
  allows_repeats: Bool,
  is_summary: Bool,
}

// Passes the output to `add` in pieces, and also returns whether the files differ.
pub fn compare<S: Owned>(
  old_source: Source,
  new_source: Source,
  options: Options,
  tuning: Tuning,
  take output: S,
  add: concurrent fn(edit S, [u8]) fails io.Error,
) -> (S, Bool) {
  before = sections.find(old_source, options.delimiter, tuning)
  after = sections.find(new_source, options.delimiter, tuning)
  {
    old_file = exports.open(options.old_name, before, options.delimiter)
    new_file = exports.open(options.new_name, after, options.delimiter)
    by = Columns.new(old_file.header, new_file.header, options.choices)
    matched = partners.find(old_file, new_file, by, options.allows_repeats, tuning)
    written = listing.write(matched, options.is_summary, tuning, output, add)
    before.file.check_unchanged()
    after.file.check_unchanged()
    (written, matched.has_difference())
  } catch Refusal(refusal) {
    // A file that's being rewritten may only seem to be at fault.
    before.file.check_unchanged()
    after.file.check_unchanged()
    fail refusal
  }
}
