// Refuses a file whose lines seem to end in CR alone, which would be read as one giant header.
//
// The other stages hold a whole line, and that may be all of such a file. So this holds none.
import ../source { Source, Window }
import ../tuning { Tuning }
import ./fields { Delimiter }
import ./refusals
import ./sections { byte_order_mark }

// Fails if the header has a CR outside quotes that's followed by any byte but CR or LF.
pub fn check(file_name: Str, source: Source, delimiter: Delimiter, tuning: Tuning) {
  var window = Window.new(source, tuning.chunk_bytes), state = State.line_start, line = 1
  has_mark = window.read(0, min(byte_order_mark.size, source.size())) == byte_order_mark.bytes
  for at in (if has_mark { byte_order_mark.size } else { 0 })..source.size() by tuning.chunk_bytes {
    chunk = window.read(at, min(at + tuning.chunk_bytes, source.size()))
    if state is :quoted and chunk.find('"') is none { continue }
    for byte in chunk {
      state = next(state, byte, byte == delimiter)
      match state {
        :line_start => line += 1
        :lone_cr => fail refusals.at_line(file_name, line, problem)
        :ended => return
        else => {}
      }
    }
  }
}

const problem = "the header has a CR that no LF follows, but lines have to end in LF or CRLF"

type State =
  | line_start      // all the lines so far were empty
  | after_first_cr  // this line is empty too, if an LF comes next
  | field_start
  | unquoted
  | quoted
  | after_quote
  | after_cr
  | lone_cr
  | ended  // at the header's LF, or at text after a closing quote, which is refused later

table next(state: State, byte: u8, is_delimiter: Bool) -> State {
  :quoted                        | '"'              | _    => :after_quote
  :quoted                        | _                | _    => :quoted
  :line_start or :after_first_cr | '\n'             | _    => :line_start
  _                              | '\n'             | _    => :ended
  :line_start                    | '\r'             | _    => :after_first_cr
  _                              | '\r'             | _    => :after_cr
  :after_first_cr or :after_cr   | _                | _    => :lone_cr
  :line_start or :field_start or :after_quote | '"' | _    => :quoted
  _                              | _                | true => :field_start
  :after_quote                   | _                | _    => :ended
  _                              | _                | _    => :unquoted
}
