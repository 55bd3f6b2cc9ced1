// An input, which is read a part at a time and may be read again. A large file stays where it is,
// since reading it twice costs less than finding memory for it.
import cores
import file_details
import io
import system { FileTime }
import tasks
import unix { Metadata }
import xxh
import ./checksum { piece_size }
import ./trouble { Trouble }

// Smaller files are read whole. That includes those in /proc and /sys, whose sizes are wrong.
pub const max_held_bytes = 1 << 16

pub type Source = held(List<u8>) | on_disk(DiskFile)

// `ending` has the file's last bytes when it was opened. If it's rewritten before it's scanned,
// only they can show that its first `size` bytes are no longer a whole file.
type DiskFile { file: io.File, opened_as: Stamp, size: Size, ending: List<u8> }

// A writer can put `modified` back, but not `changed`. A new name or mode moves that one too.
pub data Stamp { identity: (Int, Int), size: Int, modified: FileTime, changed: FileTime }

fn Stamp.new(now: Metadata) -> Stamp {
  identity = (now.device, now.inode)
  Stamp { identity, size: now.size, modified: now.modified, changed: now.changed }
}

fn Stamp.of(file: io.File) -> Stamp { Stamp.new(file_details.metadata_of(file)) }

pub fn stamp_of(path: Path?) -> Stamp? {
  Stamp.new(try file_details.metadata(path else "/dev/stdin", follow: true))
}

pub fn Stamp.differs_only_in_details(self, other: Stamp) -> Bool {
  Stamp { ..self, changed: other.changed } == other
}

const ending_bytes = 1 << 12

// No path means standard input.
pub fn open_both(first: Path?, second: Path?) -> (Source, Source) {
  claim never panics

  if first is none and second is none {
    fail Trouble { message: "only one file can be standard input" }
  }

  if is_pipe(first) and are_same(first, second) {
    fail Trouble { message: "the two inputs are one pipe, which can only be read once" }
  }

  // One program may be writing both streams, so neither can wait for the other, even on one thread.
  if is_stream(first) and is_stream(second) {
    return tasks.all(() => open(first), () => open(second))
  }

  (open(first), open(second))
}

fn is_stream(path: Path?) -> Bool { path is none or is_pipe(path) }

fn is_pipe(path: Path?) -> Bool { stat_of(path)?.kind is some(:pipe | :socket) }

// Whether they're one file or pipe, however each is named.
pub fn are_same(first: Path?, second: Path?) -> Bool {
  stat_of(first) is some(a) and stat_of(second) is some(b) and a.is_same_file(b)
}

pub fn is_file(path: Path?) -> Bool { stat_of(path)?.kind is some(:file) }

fn stat_of(path: Path?) -> io.Stat? { io.stat(path else "/dev/stdin") }

fn open(path: Path?) -> Source {
  name = path else return :held(io.read_stdin())
  is_large = io.stat(name) is some(stat) and stat.kind is :file and stat.size > max_held_bytes
  if is_large { on_disk(name) } else { :held(io.read(name)) }
}

pub fn on_disk(path: Path) -> Source {
  file = io.open(path)
  var (opened_as, size, ending) = look_at(file)
  if Stamp.of(file) != opened_as { (opened_as, size, ending) = look_at(file) }
  :on_disk(DiskFile { file, opened_as, size, ending })
}

fn look_at(file: io.File) -> (Stamp, Size, List<u8>) {
  stamp = Stamp.of(file)
  size = Size.of(stamp.size) else fail file.error(:too_large)
  (stamp, size, ending_of(file, size))
}

fn ending_of(file: io.File, size: Size) -> List<u8> {
  file.read_exact(max(size - ending_bytes, 0), min(size, ending_bytes))
    else fail file.error(:changed)
}

pub fn Source.size(self) -> Size {
  match self {
    :held(bytes) => bytes.size
    :on_disk(disk) => disk.size
  }
}

// Claims about a source's lines are made of one that's held, since a file may change. Other modules
// only read by `read`, `into_bytes` and a `Window`, which give the same bytes for a file that
// doesn't.
pub spec fn Source.is_held(self) -> Bool { self is :held(_) }

pub spec fn Source.bytes(self) -> [u8] {
  if self is :held(bytes) { bytes } else { [] }
}

// Whether it has these contents, as far as any read has shown.
spec fn Source.holds(self, contents: [u8]) -> Bool {
  match self {
    :held(bytes) => bytes == contents
    :on_disk(disk) => disk.size == contents.size and io.holds(disk.file.name, contents)
  }
}

pub fn Source.read(self, at: Int, end: Int) -> List<u8> {
  require 0 <= at <= end <= @size()
  claim never uses files except [files.read]
  claim if succeeds { result.size == end - at }
  claim if succeeds and @is_held() { result == @bytes()[at..end] }
  claim every contents: List<u8> {
    if succeeds and @holds(contents) { result == contents[at..end] }
  }

  match self {
    :held(bytes) => copy bytes[at..end]
    :on_disk(disk) => disk.file.read_exact(at, end - at) else fail disk.file.error(:changed)
  }
}

pub fn Source.into_bytes(take self) -> List<u8> {
  claim every contents: List<u8> {
    if succeeds and @holds(contents) { result == contents }
  }

  claim never panics

  match take self {
    :held(bytes) => bytes
    :on_disk(disk) => disk.file.read_all()
  }
}

// Fails if the bytes in `at..end` are no longer those whose pieces had these `sums`. A file that
// has been written to may only have been appended to, and only reading it again can tell.
pub fn Source.check_unchanged(self, sums: [u64], at: Int, end: Int) {
  :on_disk(disk) = self else return
  if Stamp.of(disk.file) == disk.opened_as { return }
  if ending_of(disk.file, @size()) != disk.ending { fail disk.file.error(:changed) }
  first = at / piece_size
  _ = cores.map(List.filled_by(end.ceil_div(piece_size) - first, k => first + k), k => {
    piece = @read(k * piece_size, min((k + 1) * piece_size, @size()))
    if xxh.xxh64(piece) != sums[k] { fail disk.file.error(:changed) }
  })

  // If it's been written to but hasn't grown, it may have had other bytes when we read it. This
  // comes last because an append sets the time just before the size.
  now = Stamp.of(disk.file)
  if now.modified != disk.opened_as.modified and now.size <= @size() {
    fail disk.file.error(:changed)
  }
}

// The failure for a caller that has read the same bytes twice, and seen them differ.
pub fn Source.has_changed(self) -> io.Error {
  :on_disk(disk) = self else panic("bytes that are held can't change")
  disk.file.error(:changed)
}

// One thread's view of a source. The buffer starts with the file's bytes from `at` up to `end`.
pub type Window {
  pub readonly source: read Source,
  min_read: Size,
  buffer: List<u8> = [],
  pub readonly at: Size = 0,
  pub readonly end: Size = 0,
  extent: (Int, Int)? = none,  // all that it has read lies between these
}
  claim @at <= @end <= @source.size() and @end - @at <= @buffer.size
  claim if @source.is_held() { @buffer[..@end - @at] == @source.bytes()[@at..@end] }

// A call of the system takes about as long as copying this many bytes. So while reads are closer
// together than that, it reads further and further ahead.
const max_skipped = 1 << 13
const max_read_ahead = 1 << 17

pub fn Window.new(source: Source, min_read: Size = 0) -> Window { Window { source, min_read } }

// Makes sure that it has the bytes in `at..end`.
pub inline fn Window.reach(edit self, at: Int, end: Int) {
  claim identical(@source, old @source)
  claim if succeeds { @at <= at and end <= @end } else { not @source.is_held() }

  if at < @at or @end < end { @load(at, end) }
}

// Returns the bytes that it has, from `at` on.
pub inline fn Window.from(self, at: Int) -> edit [u8] { @buffer[at - @at..@end - @at] }

// Returns the bytes from `at`, as far as `end` or further.
pub inline fn Window.reaching(edit self, at: Int, end: Int) -> edit [u8] fails io.Error {
  @reach(at, end)
  @from(at)
}

pub inline fn Window.read(edit self, at: Int, end: Int) -> edit [u8] fails io.Error {
  @reaching(at, end)[..end - at]
}

fn Window.load(edit self, at: Int, end: Int) {
  require 0 <= at <= @source.size(), end <= @source.size()
  claim never panics
  claim never uses files except [files.read]
  claim identical(@source, old @source)
  claim if succeeds { @at == at and end <= @end } else { not @source.is_held() }
  claim every contents: List<u8> {
    if succeeds and @source.holds(contents) { @buffer[..@end - @at] == contents[@at..@end] }
  }

  is_dense = @at < @end and @at <= at < @end + max_skipped
  ahead = max(@min_read, if is_dense { min(2 * (@end - @at), max_read_ahead) } else { 0 })
  size = max(end, min(at + ahead, @source.size())) - at
  @buffer.grow_to(size, 0)
  edit into = @buffer[..size]
  match @source {
    :held(bytes) => into.copy_from(bytes[at..at + size])
    :on_disk(disk) => if disk.file.read_at(at, edit into) < size { fail disk.file.error(:changed) }
  }

  (@at, @end) = (at, at + size)
  (lowest, highest) = @extent else (@at, @end)
  @extent = (min(lowest, @at), max(highest, @end))
}

// Fails if what it has read has changed since the file's pieces had these `sums`.
pub fn Window.check_unchanged(self, sums: [u64]) {
  if @extent is some((at, end)) { @source.check_unchanged(sums, at, end) }
}
