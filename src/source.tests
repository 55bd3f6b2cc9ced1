import io
import system { Disk, FakeDisk, Fs, OpenFile }
import tasks
import unix { FileControl, FileInfo }
import ./plain_diff
import ./reports
import ./tuning { Tuning }

with Fs, Disk, FileInfo, FileControl = FakeDisk.new()

// What another program does to a file, just before one of our reads.
type Step { before_read: Int, contents: Text }

shared port Reads = Counter { next }

type Counter { count: Int = 0 }

fn Counter.next(edit self) -> Int { replace(edit @count, @count + 1) }

// The reads that are made on several cores all go through this one operation.
type Meddler { target: read io.File, steps: [Step] }

Meddler is Disk {
  fn read_at_yielding(self, file: OpenFile, at: Int, edit into: [u8]) -> Disk.read_at_yielding {
    number = Reads.next()
    for step in @steps {
      if step.before_read == number {
        step.run(@target) catch _ { panic("the disk is sound") }
      }
    }

    Disk.read_at_yielding(file, at, edit into)
  }

  forward open, open_like, open_to_change, open_above, save_target, draft, draft_in_turn, draft_like
  forward create_to_replace, publish, copy_range, read_at, write_at, sync, sync_yielding
  forward resize, reserve, truncate_and_reopen, size, stat_file, lock, is_locked, sync_parent
  forward unlink, keep_open, free_space, close, real_path
}

fn Step.run(self, file: io.File) { file.write_at(0, @contents) }

fn rows(state: Str) -> Text {
  List.filled_by(60, i => "{i},{"x".repeat(90)},{if i == 7 { state } else { "open" }}\n").join("")
}

// Returns the report, or none if diff says that a file has changed. Also returns how often it read.
fn diff_during(name: Path, steps: [Step], tuning: Tuning) -> (List<u8>?, Int) {
  Fs.write_file("a", rows("late"))
  Fs.write_file("b", rows("paid"))
  (old_file, new_file, target) = (on_disk("a"), on_disk("b"), io.open_to_write(name))
  _ = tasks.sleep(1s)
  with Reads = Counter {} {
    with Disk = Meddler { target, steps } {
      text: List<u8>? = reports.of_sources(
        old_file,
        new_file,
        3,
        tuning,
      ) catch io.Error { reason: :changed, .. } {
        none
      }

      (text, Reads.next())
    }
  }
}

test "an old file that's rewritten for a moment doesn't give a wrong report" {
  for first in 0..diff_during("a", [], Tuning {}).1 {
    steps = [
      Step { before_read: first, contents: rows("paid") },
      Step { before_read: first + 1, contents: rows("late") },
    ]
    if diff_during("a", steps, Tuning {}).0 is some(text) {
      expect text.utf8_lossy() == plain_diff.report(rows("late"), rows("paid")).utf8_lossy()
    }
  }
}
