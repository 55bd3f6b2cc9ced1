// What it means for two files to have the same lines, for claims to use. None of this runs.
import ../lines { line_of, text_of }
import ../source { Source }

// The old file and the new one. Nothing is claimed of their lines unless `are_known`.
pub spec data Sides { are_known: Bool, before: List<u8>, after: List<u8> }

pub spec fn Sides.of(old_file: Source, new_file: Source) -> Sides {
  Sides {
    are_known: old_file.is_held() and new_file.is_held(),
    before: old_file.bytes(),
    after: new_file.bytes(),
  }
}

// Whether two lines agree in all their bytes.
pub spec fn Sides.same(self, old_line: Int, new_line: Int) -> Bool {
  opaque

  not @are_known or line_of(@before, old_line) == line_of(@after, new_line)
}

// Whether each new line in `at..end` is the same as the old one `shift` lines further on.
pub spec fn Sides.agree(self, shift: Int, at: Int, end: Int) -> Bool {
  every line in at..end { @same(line + shift, line) }
}

// Some lines are the same one by one just when their texts are.
pub proof fn agree_as_text(sides: Sides, shift: Int, at: Int, end: Int) {
  require 0 <= at <= end, 0 <= at + shift
  claim sides.agree(shift, at, end)
    == (not sides.are_known
      or text_of(sides.before, at + shift, end + shift) == text_of(sides.after, at, end))

  if not sides.are_known { return }
  if sides.agree(shift, at, end) {
    texts_from_lines(sides, shift, at, end)
  } else if text_of(sides.before, at + shift, end + shift) == text_of(sides.after, at, end) {
    prove every line in at..end { sides.same(line + shift, line) } by {
      lines.line_in_text(sides.before, at + shift, end + shift, line + shift)
      lines.line_in_text(sides.after, at, end, line)
    }
  }
}

proof fn texts_from_lines(sides: Sides, shift: Int, at: Int, end: Int) {
  require at <= end, sides.are_known, sides.agree(shift, at, end)
  decreases end - at
  claim text_of(sides.before, at + shift, end + shift) == text_of(sides.after, at, end)

  if at < end { texts_from_lines(sides, shift, at, end - 1) }
}
