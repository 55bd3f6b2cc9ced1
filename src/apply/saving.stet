// Puts the new file at its target. No other module writes to a file.
import file_changes { Writer }
import io
import ../source { Source }
import ../tuning { Tuning }
import ./cuts { Unfit }
import ./rebuild
import ./target { OldFile, Target }

// Writes what `fill` adds. A file is saved all or nothing, but a stream can't take anything back.
pub fn write<E>(to: Target, fill: fn(fn([u8]) fails io.Error) fails E | io.Error) {
  // The old file is only replaced after the last check.
  claim before io.save_or_print(out, _) { out == to.path() and to is not :in_place(_) }
  claim not file_changes.save_by_writer returned _ or make_last_check(to: to) returned _

  :in_place(old_file) = to else return io.save_or_print(to.path(), fill)
  if not source.is_file(old_file.path) { fail old_file.has_changed() }
  save(old_file.path, to, (edit writer) => fill(bytes => writer.add(bytes)))
}

// Saves the new file while the report is checked. Returns false if the target isn't a file, or if
// the draft was thrown away.
//
// This is only a shortcut, so it doesn't say why. The slower ways meet the same fault, and know
// which to name first, such as a refused report ahead of a full disk.
pub fn try_draft(old_file: Source, report_file: Source, to: Target) -> Bool {
  claim not file_changes.save_by_writer returned _ or rebuild.draft returned _
  claim not file_changes.save_by_writer returned _ or make_last_check(to: to) returned _
  claim never uses files except [files.read, file_changes.save_by_writer, Writer.add, Writer.sync]
  claim if succeeds { result == file_changes.save_by_writer returned _ }

  path = to.path() else return false
  var is_drafted = false
  {
    if io.stat(path) is some(stat) and stat.kind is not :file { return false }
    save(path, to, (edit writer) => {
      // The save only replaces the file if this succeeds.
      claim if succeeds { rebuild.draft returned _ }

      _ = rebuild.draft(old_file, report_file, Tuning {}, made => {
        claim if succeeds {
          Writer.add(data: made) returned _ and Writer.add.calls.size == 1
        }

        writer.add(made)
      })

      is_drafted = true
    })
  } catch e {
    return match e {
      // By then, the old file has failed its last check or may have been replaced. So there's no
      // starting again.
      io.Error(error) if is_drafted => fail error
      io.Error(_) | Unfit(_) => false
    }
  }

  true
}

// Fills a hidden file beside the target's `path`, and renames it unless something fails.
fn save<E>(path: Path, to: Target, fill: fn(edit Writer) fails E | io.Error) {
  file_changes.save_by_writer(path, (edit writer) => {
    claim if succeeds { make_last_check(to: to) returned _ }

    fill(edit writer)
    make_last_check(to, edit writer)
  })
}

// The sync may take seconds, so it mustn't be left until after the check.
fn make_last_check(to: Target, edit writer: Writer) {
  claim before OldFile.check_replaceable(_) { Writer.sync returned _ }
  claim if succeeds and to is :in_place(old_file) { OldFile.check_replaceable(old_file) returned _ }

  :in_place(old_file) = to else return
  writer.sync()
  old_file.check_replaceable()
}
