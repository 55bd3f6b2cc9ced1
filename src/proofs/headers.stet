// Shows that a hunk's header can be read in a little memory, however long its line is.
part of format

pub spec fn signs_in(text: [u8]) -> Int { text.count(byte => byte != '0') }

spec fn ten_to(power: Int) -> Int {
  decreases power
  claim result >= 1

  if power <= 0 { 1 } else { 10 * ten_to(power - 1) }
}

// Both of format.stet's constants come from this: a number has at most 19 digits that count.
proof fn ten_to_19_is_too_large() {
  claim ten_to(19) > 0x7fff_ffff_ffff_ffff by { unfold ten_to(19) 20 }
}

proof fn signs_raise_value(digits: [u8], count: Int) {
  require 0 <= count < signs_in(digits)
  decreases digits.size
  claim value_of_digits(digits, 10) >= ten_to(count)

  earlier = digits[..digits.size - 1]
  if signs_in(earlier) > 0 { signs_raise_value(earlier, max(count - 1, 0)) }
}

proof fn number_has_few_signs(digits: [u8]) {
  claim digits.parse_digits(10) is none or signs_in(digits) <= 19

  ten_to_19_is_too_large()
  if signs_in(digits) > 19 { signs_raise_value(digits, 19) }
}

proof fn range_has_few_signs(text: [u8]) {
  claim range_of(text) is none or signs_in(text) <= 39

  (first, size) = text.cut(',')
  number_has_few_signs(first)
  if size is some(digits) { number_has_few_signs(digits) }
}

pub proof fn header_has_few_signs(line: [u8]) {
  claim header_of(line) is none or signs_in(line) <= max_header_signs

  if header_of(line) is not none {
    (old_range, rest) = line[4..line.size - 4].cut(' ')
    new_range = (rest else [])[1..]
    range_has_few_signs(old_range)
    range_has_few_signs(new_range)
  }
}

// The text, with one more zero at `at`.
pub spec fn padded(text: [u8], at: Int) -> [u8] {
  place = at.clamp(0, text.size)
  text[..place] + ['0'] + text[place..]
}

pub spec fn has_zeros_before(text: [u8], at: Int) -> Bool {
  many_zeros.size <= at <= text.size and every k in at - many_zeros.size..at { text[k] == '0' }
}

// A run of zeros either leads a number, or makes it large.
proof fn zeros_raise_value(digits: [u8], count: Int) {
  require 0 <= count <= digits.size,
    every k in digits.size - count..digits.size { digits[k] == '0' }
  decreases count
  claim value_of_digits(digits, 10) == 0 or value_of_digits(digits, 10) >= ten_to(count)

  if count > 0 { zeros_raise_value(digits[..digits.size - 1], count - 1) }
}

proof fn padding_keeps_value(digits: [u8], at: Int) {
  spec (was, now) = (value_of_digits(digits, 10), value_of_digits(padded(digits, at), 10))

  require has_zeros_before(digits, at)
  decreases digits.size

  claim now == was or min(now, was) >= ten_to(19)

  if at == digits.size {
    zeros_raise_value(digits, 19)
  } else {
    padding_keeps_value(digits[..digits.size - 1], at)
  }
}

proof fn padding_keeps_number(digits: [u8], at: Int) {
  require has_zeros_before(digits, at)
  claim padded(digits, at).parse_digits(10) == digits.parse_digits(10)

  ten_to_19_is_too_large()
  padding_keeps_value(digits, at)
}

// The zeros are all on one side of a cut.
proof fn padding_is_in_one_part(text: [u8], at: Int, sign: u8) {
  spec (was, now) = (text.cut(sign), padded(text, at).cut(sign))
  spec place = at - was.0.size - 1

  require has_zeros_before(text, at), sign != '0'

  claim if at <= was.0.size {
    has_zeros_before(was.0, at) and now.0 == padded(was.0, at) and now.1 == was.1
  } else {
    now.0 == was.0
      and was.1 is some(rest)
      and has_zeros_before(rest, place)
      and now.1 == some(padded(rest, place))
  }
}

proof fn padding_keeps_range(text: [u8], at: Int) {
  require has_zeros_before(text, at)
  claim range_of(padded(text, at)) == range_of(text)

  (first, size) = text.cut(',')
  padding_is_in_one_part(text, at, ',')
  if at <= first.size {
    padding_keeps_number(first, at)
  } else {
    padding_keeps_number(size else [], at - first.size - 1)
  }
}

pub proof fn padding_keeps_header(line: [u8], at: Int) {
  require has_zeros_before(line, at)
  claim header_of(padded(line, at)) == header_of(line)

  longer = padded(line, at)
  prove longer.starts_with("@@ -") == line.starts_with("@@ -")
  prove longer.ends_with(" @@\n") == line.ends_with(" @@\n")
  if line.starts_with("@@ -") and line.ends_with(" @@\n") {
    ranges = line[4..line.size - 4]
    prove longer[4..longer.size - 4] == padded(ranges, at - 4)
    (old_range, rest) = ranges.cut(' ')
    padding_is_in_one_part(ranges, at - 4, ' ')
    if at - 4 <= old_range.size {
      padding_keeps_range(old_range, at - 4)
    } else if rest is some(second) and second.starts_with("+") {
      place = at - old_range.size - 6
      padding_keeps_range(second[1..], place)
    }
  }
}
