// How work is cut up. No result depends on any of this, and tests make the sizes tiny.
pub data Tuning {
  batch_bytes: BatchBytes = max_batch_bytes,  // what a thread takes of a file at a time
  chunk_bytes: Positive = 1 << 18,            // what it reads at a time, which stays in its cache
  job_bytes: Positive = 1 << 19,              // about how much output it makes at a time
  unchecked_bytes: Positive = 1 << 21,        // a larger line or part waits for `patch.check`
  landmark_shards: Size = 2,                  // of 512, so one line in 256 is a landmark
  min_presumed: Size = 4,                     // a shard with fewer pairs has them compared at once
  threads: Positive = 1,                      // how many gaps are solved at once
  seed: u64 = 1,                              // for the hashes of lines
  key_hash_mask: u64 = u64.max_value(),       // the bits that are kept of the hash of a row's key
}

pub fn Tuning.presuming_nothing(self) -> Tuning { Tuning { ..self, min_presumed: Size.largest() } }

pub const batch_bits = 22
pub const max_batch_bytes = 1 << batch_bits

type BatchBytes = Int where 0 < it <= max_batch_bytes
type Positive = Size where it > 0
