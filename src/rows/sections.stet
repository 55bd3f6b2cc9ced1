// Cuts a CSV file into sections of whole rows, so that each core can read its own.
//
// A line either starts outside quotes, or goes on with a quoted value. Which it is depends on all
// the lines before it. So each batch is gone through both ways, and they're then joined up in
// order. No row is held, so a quote that's never closed costs no memory.
import ../scanning { Scanned }
import ../source { Source }
import ../tuning { Tuning }
import ./fields { Delimiter, Malformed }

// Section k is the bytes in `cuts[k]..cuts[k + 1]`, and its rows all start in one batch. If there's
// a `problem`, it's with the quotes of the row at the last cut.
pub data Sections { file: Scanned, cuts: List<Size>, problem: Malformed? }

pub const byte_order_mark = "\u{feff}"

pub fn find(source: Source, delimiter: Delimiter, tuning: Tuning) -> Sections {
  from source
  claim if succeeds { result.file.covers(source) }

  (file, walks) = scanning.scan_all_with(source, tuning, (edit scanner) => {
    var outside = Walk { state: :outside }, inside = Walk { state: :inside }
    while scanner.advance() {
      text = scanner.text()
      has_mark = scanner.batch.start + outside.size == 0 and text.starts_with(byte_order_mark)
      outside.add(text, if has_mark { byte_order_mark.size } else { 0 }, delimiter)
      inside.add(text, 0, delimiter)
    }

    (scanner.batch.start, outside, inside)
  })

  var cuts = List<Size>(), state = State.outside, last_start: Size = 0
  for (start, outside, inside) in walks {
    if state is :broken { break }
    walk = if state is :outside { outside } else { inside }
    if walk.first_start is some(first) {
      cuts.push(start + first)
      last_start = start + walk.last_start
    }

    state = walk.state
  }

  cuts.push(if state is :outside { source.size() } else { last_start })
  Sections { file, cuts, problem: state.problem }
}

// Where a walk is in relation to quotes, and what's wrong if the file ends there.
table State | problem: Malformed? {
  outside   | none
  inside    | Malformed.unclosed_quote
  broken    | Malformed.text_after_quote
}

// Follows the quotes in `size` bytes of whole lines. It notes the first and last of those lines
// that start outside quotes.
type Walk { state: State, size: Size = 0, first_start: Size? = none, last_start: Size = 0 }

simd fn Walk.add(edit self, text: [u8], start: Size, delimiter: Delimiter) {
  var at = start
  while at < text.size and @state is not :broken {
    if @state is :inside {
      at = @pass_quoted(text, at, delimiter)
      continue
    }

    is_line_start = at == start or text[at - 1] == '\n'
    if is_line_start {
      @last_start = @size + at
      @first_start = @first_start else @last_start
    }

    next = fields.find_either(text, at, '"', '\n')
    if text.get(next) == '"' and ((is_line_start and next == at) or text[next - 1] == delimiter) {
      @state = :inside
    }

    at = next + 1
  }

  @size += text.size
}

// Returns the position after the next quote, or after the next two if they're doubled.
inline fn Walk.pass_quoted(edit self, text: [u8], at: Size, delimiter: Delimiter) -> Size {
  quote = fields.find_either(text, at, '"', '"')
  if quote == text.size { return quote }
  if text.get(quote + 1) == '"' { return quote + 2 }
  @state = if fields.ends_field(text, quote + 1, delimiter) { :outside } else { :broken }
  quote + 1
}
