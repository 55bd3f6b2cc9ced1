// What another program may do to a file while ours reads it, and a file to do it to.
import file_details
import io

pub type Meddling =
  | append
  | rewrite(Text)  // in place, so that a reader that has it open sees the new text
  | rewrite_keeping_time(Text)
  | replace(Text)  // by renaming another file over it
  | remove
  | set_mode

pub fn Meddling.do_to(self, path: Path) {
  @try_on(path) catch _ { panic("the disk is sound") }
}

fn Meddling.try_on(self, path: Path) {
  match self {
    :append => io.append_lines(path, "one more\n")
    :rewrite(text) => overwrite(io.open_to_write(path), text)
    :rewrite_keeping_time(text) => {
      file = io.open_to_write(path)
      modified = file.stat().modified
      overwrite(file, text)
      file_details.set_metadata(file, modified: modified)
    }
    :replace(text) => io.save(path, text)
    :remove => io.remove(path)
    :set_mode => file_details.set_metadata(io.open_to_write(path), mode: 0o600)
  }
}

fn overwrite(file: io.File, text: Str) {
  file.write_at(0, text)
  if file.size() > text.size { file.resize(text.size) }
}

// A CSV file of about 100 bytes a row. The rows that are picked have this state, and the others are
// open.
pub fn export(rows: Size, state: Str, is_picked: fn(Int) -> Bool) -> Text {
  filler = "x".repeat(90)
  lines = List.filled_by(rows, i => "{i},{filler},{if is_picked(i) { state } else { "open" }}\n")
  "id,filler,state\n{lines.join("")}"
}
