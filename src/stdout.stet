import io

pub fn print(bytes: [u8]) {
  claim if succeeds { io.printed() == bytes }

  io.with_stdout(add => add(bytes))
}
