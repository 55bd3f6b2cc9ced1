// Makes a row's key, which is its values in some columns, and hashes it.
import ../hashing { LineHasher }
import ../tuning { Tuning }
import ./fields { Fields }

// Two rows get the same bytes only if each of their key's values agrees.
pub fn key_of(row: Fields, columns: [Size]) -> List<u8> {
  var key = List<u8>()
  add_key(edit key, row, columns)
  key
}

inline fn add_key(edit key: List<u8>, row: Fields, columns: [Size]) {
  for column in columns {
    key.put_le64(u64(row.value(column).size))
    key.extend(row.value(column))
  }
}

// `key` is scratch space, so each thread needs its own.
pub type KeyHasher { columns: [Size], hasher: LineHasher, mask: u64, key: List<u8> = [] }

pub fn KeyHasher.new(columns: [Size], tuning: Tuning) -> KeyHasher {
  KeyHasher { columns, hasher: LineHasher.new(tuning.seed | 1), mask: tuning.key_hash_mask }
}

pub inline fn KeyHasher.of(edit self, row: Fields) -> u64 {
  @key.clear()
  add_key(edit @key, row, @columns)
  @hasher.of(@key) & @mask
}
