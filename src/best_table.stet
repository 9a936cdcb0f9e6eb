// The best grasp that has been reported for each part.
import ./grasp { Grasp }

// Parts are numbered from 0. Each has an entry from the start, which is none until it has a grasp.
pub type BestTable { pub readonly entries: List<Grasp?> }
  // No part is ever dropped, and an entry only ever changes to a strictly better score.
  claim every method {
    @entries.size == old @entries.size and every part, before in old @entries {
      identical(@entries[part], before) or is_improvement(@entries[part], before)
    }
  }

spec fn is_improvement(after: Grasp?, before: Grasp?) -> Bool {
  after is some(new) and if before is some(held) { new.score.beats(held.score) } else { true }
}

pub fn BestTable.new(part_count: Size) -> BestTable {
  claim result.entries.size == part_count
  claim every entry in result.entries { entry is none }

  BestTable { entries: List<Grasp?>.filled(part_count, none) }
}

pub fn BestTable.record(edit self, part: Size, found: Grasp) {
  require part < @entries.size

  claim if is_improvement(found, old @entries[part]) {
    identical(@entries[part], found)
  } else {
    identical(@entries[part], old @entries[part])
  }

  claim every other, entry in old @entries { other == part or identical(@entries[other], entry) }

  if @entries[part] is some(held) and not found.score.beats(held.score) { return }
  @entries[part] = found
}

// Swapping two reports in a row doesn't change the table, and any order can be reached by such
// swaps. Two reports on one part have different scores, because they're on different edges.
// `survey.jobs_may_finish_in_either_order` proves that of the evaluators' reports.
pub fn order_is_ignored(
  table: BestTable,
  one: (Size, Grasp),
  other: (Size, Grasp),
) -> ProofOnly<Bool> {
  require one.0 < table.entries.size, other.0 < table.entries.size
  proved require one.0 != other.0 or one.1.edges() != other.1.edges()
  claim result

  var forward = copy table, backward = copy table
  forward.record(one.0, one.1)
  forward.record(other.0, other.1)
  backward.record(other.0, other.1)
  backward.record(one.0, one.1)
  proof_only(identical(forward.entries, backward.entries))
}
