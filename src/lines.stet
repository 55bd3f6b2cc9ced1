// Finds where a file's lines start, on all cores.
//
// A line includes its LF, and only a file's last line can lack one. So the lines joined together
// are the file, and a CR or a missing final LF is a difference like any other.
import masks
import parallel

// Line i is `bytes[starts[i]..starts[i + 1]]`.
pub type Lines { pub readonly bytes: [u8], pub readonly starts: List<Int> } where starts.size > 0

// Each thread takes `chunk_size` bytes at a time, which doesn't affect the result.
pub fn Lines.new(bytes: [u8], chunk_size: Size = 1 << 20) -> Lines {
  require chunk_size > 0

  // Counting first lets each chunk write its lines straight into their final places.
  chunks = bytes.chunks(chunk_size).list()
  var bounds: List<Int> = [1], total = 1
  for count in parallel.map(chunks, chunk => count_newlines(chunk)) {
    total += count
    bounds.push(total)
  }

  is_unterminated = bytes.last() is some(last) and last != '\n'
  var starts = List.filled(total + Int(is_unterminated), 0)
  parallel.parts(edit starts, bounds, (k, edit ends) => {
    find_line_ends(chunks[k], k * chunk_size, edit ends)
  })

  if is_unterminated { starts[total] = bytes.size }
  Lines { bytes, starts }
}

pub inline fn Lines.count(self) -> Size { @starts.size - 1 }

pub inline fn Lines.line(self, index: Int) -> [u8] { @text(index, index + 1) }

// Returns the bytes of the lines from `first` up to, but not including, `end`.
pub inline fn Lines.text(self, first: Int, end: Int) -> [u8] {
  @bytes[@starts[first]..@starts[end]]
}

inline fn newline_mask(bytes: [u8], at: Size) -> u64 {
  require at + 64 <= bytes.size

  masks.bitmask_x64(k => bytes[at + k] == '\n')
}

simd fn count_newlines(bytes: [u8]) -> Int {
  var count = 0, at: Size = 0
  while at + 64 <= bytes.size {
    count += newline_mask(bytes, at).count_ones()
    at += 64
  }

  count + bytes[at..].count(byte => byte == '\n')
}

// Fills `ends` with the position after each LF, for a chunk that begins at `offset` in its file.
simd fn find_line_ends(bytes: [u8], offset: Size, edit ends: [Int]) {
  var found = 0, at: Size = 0
  while at + 64 <= bytes.size {
    var mask = newline_mask(bytes, at)
    while mask != 0 {
      ends[found] = offset + at + mask.trailing_zeros() + 1
      found += 1
      mask &= mask - 1
    }

    at += 64
  }

  for i in at..bytes.size {
    if bytes[i] == '\n' {
      ends[found] = offset + i + 1
      found += 1
    }
  }
}
