// An input, which is read a part at a time and may be read again. A large file stays where it is,
// since reading it twice costs less than finding memory for it.
import io

// Smaller files are read whole. That includes those in /proc and /sys, whose sizes are wrong.
const max_held_bytes = 1 << 16

pub type Source = held(List<u8>) | on_disk(DiskFile)

type DiskFile { file: io.File, opened_as: io.Stat }

// Reads standard input if there's no path.
pub fn open(path: Path?) -> Source {
  name = path else return :held(io.read_stdin())
  stat = io.stat(name) else return :held(io.read(name))
  if stat.kind is not :file or stat.size <= max_held_bytes { return :held(io.read(name)) }
  on_disk(name)
}

pub fn on_disk(path: Path) -> Source {
  file = io.open(path)
  opened_as = file.stat()
  :on_disk(DiskFile { file, opened_as })
}

pub fn Source.size(self) -> Size {
  match self {
    :held(bytes) => bytes.size
    :on_disk(disk) => disk.opened_as.size
  }
}

// Fails if two reads of one place might have differed. As in `io.read`, a file that has grown is
// taken to have been appended to.
pub fn Source.check_unchanged(self) {
  :on_disk(disk) = self else return
  now = disk.file.stat()
  if now.size <= disk.opened_as.size and now != disk.opened_as { fail disk.file.error(:changed) }
}

// One thread's view of a source. The buffer starts with the file's bytes from `at` up to `end`.
pub type Window { source: read Source, buffer: List<u8> = [], at: Int = 0, end: Int = 0 }

// A shorter read takes nearly as long.
const min_read = 1 << 13

pub fn Window.new(source: Source) -> Window { Window { source } }

// Returns the bytes from `at`, as far as `end` or further.
pub inline fn Window.reaching(edit self, at: Int, end: Int) -> edit [u8] fails io.Error {
  if at < @at or @end < end { @load(at, end) }
  @buffer[at - @at..@end - @at]
}

pub inline fn Window.read(edit self, at: Int, end: Int) -> edit [u8] fails io.Error {
  @reaching(at, end)[..end - at]
}

fn Window.load(edit self, at: Int, end: Int) {
  size = max(end, min(at + min_read, @source.size())) - at
  @buffer.grow_to(size, 0)
  edit into = @buffer[..size]
  match @source {
    :held(bytes) => into.copy_from(bytes[at..at + size])
    :on_disk(disk) => if disk.file.read_at(at, edit into) < size { fail disk.file.error(:changed) }
  }

  (@at, @end) = (at, at + size)
}
