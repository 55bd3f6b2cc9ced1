// Says what became of each row, and counts them.
import ./columns { Likeness }

// New row j is `likenesses[j]` to the old row `partners[j]`. If it's unrelated, it was added. An
// old row is kept if a new one is related to it, and otherwise was removed.
pub type Outcome {
  pub readonly partners: List<Int>,
  pub readonly likenesses: List<Likeness>,
  pub readonly is_kept: List<Bool>,
}

pub fn Outcome.new(
  old_count: Size,
  take partners: List<Int>,
  take likenesses: List<Likeness>,
) -> Outcome {
  require partners.size == likenesses.size

  var is_kept = List.filled(old_count, false)
  for row, likeness in likenesses {
    if likeness is :unrelated { continue }
    if is_kept[partners[row]] { panic("an old row was paired twice") }
    is_kept[partners[row]] = true
  }

  Outcome { partners, likenesses, is_kept }
}

pub data Counts { removed: Int, added: Int, changed: Int, same: Int }

pub fn Outcome.counts(self) -> Counts {
  Counts {
    removed: @is_kept.count(is_kept => not is_kept),
    added: @likenesses.count(likeness => likeness is :unrelated),
    changed: @likenesses.count(likeness => likeness is :changed),
    same: @likenesses.count(likeness => likeness is :same),
  }
}
