// Compares two CSV files row by row, by running each stage in turn.
import io
import ../source { Source }
import ../tuning { Tuning }
import ./columns { Choices, Columns }
import ./exports
import ./fields { Delimiter }
import ./listing
import ./partners { Keying }
import ./refusals { Refusal }

// The files' names are only for refusals.
pub data Options {
  old_name: Text,
  new_name: Text,
  delimiter: Delimiter,
  choices: Choices,
  allows_repeats: Bool,
  is_summary: Bool,
}

fn Options.keying(self) -> Keying {
  if @choices.keys.is_empty() { return :no_key }
  if @allows_repeats { :repeating_key } else { :unique_key }
}

// Passes the output to `add` in pieces, and also returns whether the files differ.
pub fn compare<S: Owned>(
  old_source: Source,
  new_source: Source,
  options: Options,
  tuning: Tuning,
  take output: S,
  add: concurrent fn(edit S, [u8]) fails io.Error,
) -> (S, Bool) {
  old_file = exports.open(options.old_name, old_source, options.delimiter, tuning)
  new_file = exports.open(options.new_name, new_source, options.delimiter, tuning)
  {
    by = Columns.new(old_file.header, new_file.header, options.choices)
    matched = partners.find(old_file, new_file, by, options.keying(), tuning)
    written = listing.write(matched, options.is_summary, tuning, output, add)
    old_file.check_unchanged()
    new_file.check_unchanged()
    (written, matched.has_difference())
  } catch Refusal(refusal) {
    // A file that's being rewritten may only seem to be at fault.
    old_file.check_unchanged()
    new_file.check_unchanged()
    fail refusal
  }
}
