// Where apply puts the new file. If that's in place of the old file, saving it would discard
// whatever another program has written there meanwhile, so this looks for such a write.
import io
import ../checksum
import ../scanning { Scanned }
import ../source { Source, Stamp }
import ../tuning { Tuning }

// No `path` means standard output, and no `old_path` standard input. `was` is from before the
// inputs were opened. `report_start` begins with the old file's checksum, if the report is sound.
pub type Target {
  pub readonly path: Path?,
  old_path: Path?,
  was: Stamp?,
  is_old_file: Bool,
  report_start: List<u8> = [],
}

// This has to come before the inputs are opened.
pub fn Target.new(path: Path?, old_path: Path?) -> Target {
  claim never panics

  was = if path is none { none } else { source.stamp_of(path) }
  Target { path, old_path, was, is_old_file: is_same_file(path, old_path) }
}

fn is_same_file(path: Path?, old_path: Path?) -> Bool {
  path is not none and source.are_same(path, old_path) and source.is_file(path)
}

// More than a checksum's line.
const start_bytes = 1 << 7

pub fn Target.note_opened(edit self, report_file: Source) {
  claim never panics

  // The file may have been replaced just as its two names were compared.
  @is_old_file = @is_old_file or is_same_file(@path, @old_path)
  if @is_old_file {
    @report_start = report_file.read(0, min(start_bytes, report_file.size()))
  }
}

// Returns its path, if it's the old file.
pub fn Target.in_place(self) -> Path? {
  if @is_old_file { @path } else { none }
}

// Fails if it's the old file, and anything at all has been done to that.
pub fn Target.check_untouched(self) {
  claim never panics

  path = @in_place() else return
  if source.stamp_of(path) != @was or source.stamp_of(@old_path) != @was {
    fail io.error(path, :changed)
  }
}

// If its details keep changing while it's read, we can't tell that its bytes don't.
const max_looks = 4

// Fails if it's the old file, and that has been written to, replaced or removed. This is for once
// the report has been accepted.
//
// A write that puts the file's time back looks like a new mode or name, so only the bytes can tell.
// One within a tick of the last may not show at all, so a file is also read if that costs little.
pub fn Target.check_unwritten(self) {
  claim never panics

  path = @in_place() else return
  was = @was else fail io.error(path, :changed)
  var known: Stamp? = if was.size > source.max_held_bytes { was } else { none }
  for _ in 0..max_looks {
    (some(named), some(now)) = (source.stamp_of(@old_path), source.stamp_of(path)) else break
    if not named.differs_only_in_details(was) or not now.differs_only_in_details(was) { break }
    if known == now { return }
    if not @has_old_bytes(path) { break }
    known = now
  }

  fail io.error(path, :changed)
}

fn Target.has_old_bytes(self, path: Path) -> Bool {
  claim never panics

  file = source.on_disk(path) catch io.Error { reason: :missing, .. } { return false }
  var scanned = Scanned.new(file)
  scanned.read_more(file.size(), Tuning {})
  @report_start.starts_with(scanned.checksum_line(checksum.old_prefix))
}
