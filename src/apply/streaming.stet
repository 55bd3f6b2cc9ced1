// Looks through stretches of an input of any length, and only holds a little of them at a time.
import io
import ../lines { end_from, ends_before, start_of }
import ../newlines
import ../source { Window }

// Returns the first few of the bytes in `at..end`.
pub inline fn start_of_stretch(edit window: Window, at: Int, end: Int) -> edit [u8] fails io.Error {
  window.reaching(at, at + 1).first_items(end - at)
}

// Whether the bytes from `at` on start with this text.
pub inline fn has_at(edit window: Window, at: Size, text: [u8]) -> Bool {
  from constants
  spec input = old window.source
  require at <= window.source.size()
  claim identical(window.source, input)
  claim if succeeds and result { at + text.size <= input.size() }
  claim if input.is_held() { succeeds and result == input.bytes()[at..].starts_with(text) }

  text.size <= window.source.size() - at and window.read(at, at + text.size) == text
}

// Returns the position after the first LF from `at` on.
pub inline fn after_line(edit window: Window, at: Size) -> Size? {
  spec input = old window.source
  require at <= window.source.size()
  claim identical(window.source, input)
  claim if succeeds and result is some(end) { at < end <= input.size() }
  claim if input.is_held() {
    text = input.bytes()[at..]
    size = end_from(text, 0)
    succeeds
      and (result is not none) == (text.get(size - 1) == '\n')
      and (result else (at + size)) == at + size
  }

  var next = at
  while next < window.source.size() {
    invariant identical(window.source, input) and at <= next <= input.size()
    invariant if input.is_held() {
      every k in at..next { input.bytes()[k] != '\n' }
    }

    text = start_of_stretch(edit window, next, window.source.size())
    if text.find('\n') is some(found) { return next + found + 1 }

    next += text.size
  }

  none
}

// Returns the position after `count` more LFs from `at` on.
pub simd fn after_lines(edit window: Window, at: Size, count: Size) -> Size? {
  spec input = old window.source
  spec line = ends_before(input.bytes(), at) + count
  require at <= window.source.size(), count > 0
  claim never panics
  claim identical(window.source, input)
  claim if succeeds and result is some(end) { at <= end <= input.size() }
  claim if input.is_held() {
    succeeds and (result is not none) == (line <= ends_before(input.bytes(), input.size()))
  }

  claim if input.is_held() and succeeds and result is some(end) {
    end == start_of(input.bytes(), line)
  }

  var next = at, left = count
  while next < window.source.size() {
    invariant identical(window.source, input) and at <= next <= input.size() and left > 0
    invariant if input.is_held() { left == line - ends_before(input.bytes(), next) }

    text = start_of_stretch(edit window, next, window.source.size())
    proof if input.is_held() {
      lines.ends_in_slice(input.bytes(), next, next + text.size, text.size)
      lines.start_in_slice(input.bytes(), next, next + text.size, left)
      lines.start_by_ends(input.bytes(), line, next + text.size)
    }

    if newlines.size_of(text, left) is some(size) { return next + size }
    (next, left) = (next + text.size, left - newlines.count(text))
  }

  none
}

// Whether two inputs have the same `size` bytes at these places.
pub fn agree(edit a: Window, a_at: Size, edit b: Window, b_at: Size, size: Size) -> Bool {
  from constants
  spec first = old a.source
  spec second = old b.source
  require a_at + size <= a.source.size(), b_at + size <= b.source.size()
  claim identical(a.source, first) and identical(b.source, second)
  claim if first.is_held() and second.is_held() {
    succeeds and result == (first.bytes()[a_at..a_at + size] == second.bytes()[b_at..b_at + size])
  }

  var done: Size = 0
  while done < size {
    text = start_of_stretch(edit a, a_at + done, a_at + size)
    if not has_at(edit b, b_at + done, text) { return false }
    done += text.size
  }

  true
}
