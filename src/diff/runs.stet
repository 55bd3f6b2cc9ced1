// `size` lines that are the same on both sides, starting at these positions.
pub data Run { old_at: Int, new_at: Int, size: Int }

pub fn Run.old_end(self) -> Int { @old_at + @size }

pub fn Run.new_end(self) -> Int { @new_at + @size }

// Adds a run to the list, or joins it to the last one if it continues that.
pub fn append_run(edit runs: List<Run>, run: Run) {
  if edit runs.last() is some(last)
      and (last.old_end(), last.new_end()) == (run.old_at, run.new_at) {
    last.size += run.size
  } else {
    runs.push(run)
  }
}
