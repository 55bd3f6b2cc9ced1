// What reading one more line of a report does.
part of format

pub proof fn read_line(before: [u8], hunks: [u8], now: Progress) {
  require now.is_in_hunk()
  claim made_by(before, hunks, now)
    == if first_marked_line(hunks) is some((line, size)) and now.allows(before, hunks[0], line) {
      followed(kept_part(hunks[0], line), made_by(before, hunks[size..], now.after(hunks[0])))
    } else {
      none
    }

  unfold made_by(before, hunks, now)
}

pub proof fn read_header(before: [u8], hunks: [u8], now: Progress) {
  spec size = end_from(hunks, 0)

  require not now.is_in_hunk(), hunks.size > 0

  claim made_by(before, hunks, now)
    == if header_of(hunks[..size]) is some(next) and now.can_skip_to(before, next) {
      followed(text_of(before, now.old_line, next.old_line), made_by(before, hunks[size..], next))
    } else {
      none
    }

  unfold made_by(before, hunks, now)
}

pub proof fn read_end(before: [u8], now: Progress) {
  claim made_by(before, [], now)
    == if now.is_in_hunk() { none } else { some(before[start_of(before, now.old_line)..]) }

  unfold made_by(before, [], now)
}

// A checksum's line has just one LF, at its end.
pub proof fn read_checksum(prefix: [u8], bytes: [u8], text: [u8]) {
  spec line = checksum.line_for(prefix, bytes)

  require prefix == checksum.old_prefix or prefix == checksum.new_prefix

  claim line.starts_with(prefix)
  claim text.starts_with(line)
    == (after_line(text) is not none and text[..end_from(text, 0)] == line)

  checksum.is_one_line(prefix, bytes)
  if text.starts_with(line) { lines.end_is(text, 0, line.size) }
}

// The same, of both checksums.
pub proof fn read_checksums(text: [u8], before: [u8], after: [u8]) {
  claim checksum.begin(text, before, after)
    == (after_line(text) is some(second)
      and after_line(second) is not none
      and text[..end_from(text, 0)] == checksum.line_for(checksum.old_prefix, before)
      and second[..end_from(second, 0)] == checksum.line_for(checksum.new_prefix, after))

  read_checksum(checksum.old_prefix, before, text)
  read_checksum(checksum.new_prefix, after, text[end_from(text, 0)..])
}
