// Where apply puts the new file. If that's in place of the old file, saving it would discard
// whatever another program has written there meanwhile, so this looks for such a write.
import io
import ../checksum
import ../scanning
import ../source { Source, Stamp }
import ../trouble { Trouble }
import ../tuning { Tuning }

pub type Target = printed | elsewhere(Path) | in_place(OldFile)

// Returns none for standard output.
pub fn Target.path(self) -> Path? {
  match self {
    :printed => none
    :elsewhere(path) => path
    :in_place(old_file) => old_file.path
  }
}

// The old file, which --out names as `path`. It's read from `input_path`, or else standard input.
// `was` is from before it was opened. `report_start` begins with its checksum, if the report is
// sound.
pub type OldFile { pub readonly path: Path, input_path: Path?, was: Stamp?, report_start: List<u8> }

// More than a checksum's line.
const start_bytes = 1 << 7

// Opens the old file and the report, and also returns where `out` leads. That has to be looked at
// first, or a write could slip in between opening the old file and taking its stamp.
pub fn open(old_path: Path?, report_path: Path?, out: Path?) -> (Source, Source, Target) {
  claim never panics

  path = out else {
    (old_file, report_file) = source.open_both(old_path, report_path)
    return (old_file, report_file, :printed)
  }

  if source.are_same(report_path, path) {
    fail Trouble { message: "--out would overwrite the report" }
  }

  (was, was_old_file) = (source.stamp_of(path), is_same_file(path, old_path))
  (old_file, report_file) = source.open_both(old_path, report_path)

  // The file may have been replaced just as its two names were compared, so that's done again.
  if not was_old_file and not is_same_file(path, old_path) {
    return (old_file, report_file, :elsewhere(path))
  }

  report_start = report_file.read(0, min(start_bytes, report_file.size()))
  (old_file, report_file, :in_place(OldFile { path, input_path: old_path, was, report_start }))
}

fn is_same_file(path: Path, old_path: Path?) -> Bool {
  source.are_same(path, old_path) and source.is_file(path)
}

// The failure for a caller that has seen it change.
pub fn OldFile.has_changed(self) -> io.Error { io.error(@path, :changed) }

// Whether anything at all has been done to it, even if that's only a new mode or link.
pub fn OldFile.was_touched(self) -> Bool {
  claim never panics

  source.stamp_of(@path) != @was or source.stamp_of(@input_path) != @was
}

// If its details keep changing while it's read, we can't tell that its bytes don't.
const max_looks = 4

// Fails if it has been written to, replaced or removed. This goes by the report's checksum, so it's
// for once the report has been accepted.
//
// A write that puts the file's time back looks like a new mode or name, so only the bytes can tell.
// One within a tick of the last may not show at all, so a file is also read if that costs little.
pub fn OldFile.check_replaceable(self) {
  claim never panics

  was = @was else fail @has_changed()
  var known: Stamp? = if was.size > source.max_held_bytes { was } else { none }
  for _ in 0..max_looks {
    (some(named), some(now)) = (source.stamp_of(@input_path), source.stamp_of(@path)) else break
    if not named.differs_only_in_details(was) or not now.differs_only_in_details(was) { break }
    if known == now { return }
    if not @has_old_bytes() { break }
    known = now
  }

  fail @has_changed()
}

fn OldFile.has_old_bytes(self) -> Bool {
  claim never panics

  file = source.on_disk(@path) catch io.Error { reason: :missing, .. } { return false }
  @report_start.starts_with(scanning.scan_all(file, Tuning {}).checksum_line(checksum.old_prefix))
}
