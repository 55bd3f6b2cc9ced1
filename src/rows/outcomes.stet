// Says what became of each row, and counts them.
import ./columns { Likeness }

// What became of a new row. It's added unless it has a partner, which is an old row with its key.
pub type Fate = same | changed | added

// The fate of a new row that's this much like the old one that was proposed for it.
pub table fate_of(likeness: Likeness) -> Fate {
  :same        => :same
  :changed     => :changed
  :keys_differ => :added
}

// New row j's partner is the old row `partners[j]`, unless it was added. An old row is kept if it's
// a partner, and otherwise was removed.
pub type Outcome {
  pub readonly partners: List<Int>,
  pub readonly fates: List<Fate>,
  pub readonly is_kept: List<Bool>,
}
  claim are_paired(@partners, @fates, @is_kept)

// Whether the new rows that weren't added and the kept old rows are partners, one to one.
spec fn are_paired(partners: [Int], fates: [Fate], is_kept: [Bool]) -> Bool {
  partners.size == fates.size
    and is_kept.count(kept => kept) == fates.count(fate => fate is not :added)
    and (every j, fate in fates {
      fate is :added or (0 <= partners[j] < is_kept.size and is_kept[partners[j]])
    })
    and (every j, fate in fates {
      every k in 0..j {
        fate is :added or fates[k] is :added or partners[j] != partners[k]
      }
    })
    and every i, kept in is_kept {
      not kept or any j, fate in fates { fate is not :added and partners[j] == i }
    }
}

pub fn Outcome.new(old_count: Size, take partners: List<Int>, take fates: List<Fate>) -> Outcome {
  require partners.size == fates.size
  claim result.is_kept.size == old_count
  claim result.partners == partners and result.fates == fates

  var is_kept = List.filled(old_count, false)
  for row, fate in fates {
    if fate is :added { continue }
    if is_kept[partners[row]] { panic("an old row was paired twice") }
    is_kept[partners[row]] = true
  }

  Outcome { partners, fates, is_kept }
}

pub data Counts { removed: Int, added: Int, changed: Int, same: Int }

pub fn Outcome.counts(self) -> Counts {
  // Every row of either file is counted exactly once.
  claim result.removed + result.changed + result.same == @is_kept.size
  claim result.added + result.changed + result.same == @fates.size

  Counts {
    removed: @is_kept.count(is_kept => not is_kept),
    added: @fates.count(fate => fate is :added),
    changed: @fates.count(fate => fate is :changed),
    same: @fates.count(fate => fate is :same),
  }
}
