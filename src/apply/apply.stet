// Applies a report, in the quickest of three ways that works: by saving a draft while the report is
// checked, by checking it first, or in memory. They all give the same file.
import file_changes { Writer }
import io
import ../source { Source }
import ../stdout { print }
import ../trouble { Trouble }
import ../tuning { Tuning }
import ./cuts { Unfit }
import ./patch { Refusal }
import ./rebuild
import ./saving
import ./target { Target }

// No input's path means standard input, and no `out` standard output.
pub fn run(old_path: Path?, report_path: Path?, out: Path?) {
  // Nothing is printed, or replaces a file, until the report has been accepted.
  claim before print(_) { rebuild.check returned _ }
  claim before saving.write(_, _) { rebuild.check returned _ or patch.apply returned _ }

  // A file is only written by an all-or-nothing save. A function that's listed here is let off with
  // all that it does, so none of ours may be.
  claim never uses files except [
    files.read,
    io.save_or_print,
    file_changes.save_by_writer,
    Writer.add,
    Writer.sync,
  ]
  claim never uses Stdout except [print, io.save_or_print]
  claim never uses io.save_or_print except [saving.write]
  claim never uses file_changes.save_by_writer except [saving.write, saving.try_draft]

  // A report is only refused if nothing has been written.
  claim if fails Refusal(_) { has_written_nothing() }
  claim before apply_in_memory(_, _, _) { has_written_nothing() }

  // The files are never read into memory for a report that's damaged.
  claim before Source.into_bytes(_) { patch.check returned _ }

  (old_file, report_file, to) = target.open(old_path, report_path, out)
  if saving.try_draft(old_file, report_file, to) { return }
  if try_checking_first(old_file, report_file, to) { return }
  {
    patch.check(old_file, report_file, Tuning {})

    // The report is sound, but it isn't as diff would write it.
    apply_in_memory(old_file.into_bytes(), report_file.into_bytes(), to)
  } catch Refusal(refusal) {
    // If the old file has changed, the report may only seem to be at fault.
    if to is :in_place(replaced) and replaced.was_touched() { fail replaced.has_changed() }
    fail refusal
  }
}

spec fn has_written_nothing() -> Bool {
  try_checking_first returned false
    and saving.try_draft never returned true
    and saving.try_draft never failed _
}

// Checks the report, and then makes the new file again to print or save it. Returns false if the
// report is unfit.
fn try_checking_first(old_file: Source, report_file: Source, to: Target) -> Bool {
  claim if succeeds and not result { print never called and saving.write never called }
  claim never panics

  checked = rebuild.check(old_file, report_file, Tuning {}) catch Unfit(_) { return false }
  {
    if to is :printed {
      _ = checked.write(false, (edit _, made) => print(made))
    } else {
      saving.write(to, add => { _ = checked.write_here(add) })
    }
  } catch Unfit(_) {
    fail Trouble { message: "an input changed while it was being read" }
  }

  true
}

fn apply_in_memory(take old_bytes: List<u8>, take report_bytes: List<u8>, to: Target) {
  claim never panics

  // A refused report writes nothing, and an accepted one writes just its result.
  claim before saving.write(_, _) { patch.apply returned _ }
  claim before write_whole(bytes, given) {
    given == to and any patch.apply(_, _) returned made { made == bytes }
  }

  claim never uses files except [files.read, saving.write]
  claim never uses Stdout except [saving.write]
  claim never uses saving.write except [write_whole]

  write_whole(patch.apply(old_bytes, report_bytes), to)
}

fn write_whole(bytes: [u8], to: Target) { saving.write(to, add => add(bytes)) }
