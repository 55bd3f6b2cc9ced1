// Why two files can't be compared row by row.
pub data Refusal { message: Text }

pub fn at_line(file_name: Str, line: Int, message: Str) -> Refusal {
  Refusal { message: "{file_name}:{line}: {message}" }
}
