// Says what became of each row, and counts them.
import ./columns { Likeness }

// New row j is `likenesses[j]` to the old row `partners[j]`. If it's unrelated, it was added. An
// old row is kept if a new one is related to it, and otherwise was removed.
pub type Outcome {
  pub readonly partners: List<Int>,
  pub readonly likenesses: List<Likeness>,
  pub readonly is_kept: List<Bool>,
}
  claim are_paired(@partners, @likenesses, @is_kept)

// Whether the related new rows and the kept old rows are partners, one to one.
spec fn are_paired(partners: [Int], likenesses: [Likeness], is_kept: [Bool]) -> Bool {
  partners.size == likenesses.size
    and is_kept.count(kept => kept) == likenesses.count(likeness => likeness is not :unrelated)
    and (every j, likeness in likenesses {
      likeness is :unrelated or (0 <= partners[j] < is_kept.size and is_kept[partners[j]])
    })
    and (every j, likeness in likenesses {
      every k in 0..j {
        likeness is :unrelated or likenesses[k] is :unrelated or partners[j] != partners[k]
      }
    })
    and every i, kept in is_kept {
      not kept or any j, likeness in likenesses { likeness is not :unrelated and partners[j] == i }
    }
}

pub fn Outcome.new(
  old_count: Size,
  take partners: List<Int>,
  take likenesses: List<Likeness>,
) -> Outcome {
  require partners.size == likenesses.size
  claim result.is_kept.size == old_count
  claim result.partners == partners and result.likenesses == likenesses

  var is_kept = List.filled(old_count, false)
  for row, likeness in likenesses {
    if likeness is :unrelated { continue }
    if is_kept[partners[row]] { panic("an old row was paired twice") }
    is_kept[partners[row]] = true
  }

  Outcome { partners, likenesses, is_kept }
}

pub data Counts { removed: Int, added: Int, changed: Int, same: Int }

pub fn Outcome.counts(self) -> Counts {
  // Every row of either file is counted exactly once.
  claim result.removed + result.changed + result.same == @is_kept.size
  claim result.added + result.changed + result.same == @likenesses.size

  Counts {
    removed: @is_kept.count(is_kept => not is_kept),
    added: @likenesses.count(likeness => likeness is :unrelated),
    changed: @likenesses.count(likeness => likeness is :changed),
    same: @likenesses.count(likeness => likeness is :same),
  }
}
