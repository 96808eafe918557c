// Chooses the record that a full log overwrites, which is the one that its consoles can best spare.
import ./outlet { Outlet }
import ./records { Records }
import ./severity { Rank, rank_count }

pub spec fn any_needs(outlets: [Outlet], records: Records, sequence: Int) -> Bool {
  any outlet in outlets { outlet.cursor.needs(records, sequence) }
}

// The record is stored, and no console needs it. Or else they're all needed, and it's the oldest of
// the least severe.
pub spec fn may_overwrite(outlets: [Outlet], records: Records, sequence: Int) -> Bool {
  own = records.stored(sequence)?.grade else return false
  not any_needs(outlets, records, sequence) or every other in 0..records.next {
    if records.stored(other)?.grade is some(grade) {
      any_needs(outlets, records, other)
        and not grade.is_below(own)
        and (own.is_below(grade) or sequence <= other)
    }
  }
}

// Returns the rank whose oldest record a full log should overwrite, or none if none is committed.
// A console that needs a record needs the later ones of its rank, so only the oldest are looked at.
pub fn rank_to_evict(outlets: [Outlet], records: Records) -> Rank? {
  proved require every outlet in outlets { outlet.cursor.follows(records) }
  claim if result is some(rank) {
    not records.queues[rank].is_empty()
      and may_overwrite(outlets, records, records.sequence_at(records.oldest(rank)))
  } else {
    records.stored_count() == 0
  }

  var lowest: Rank? = none
  for rank in 0..rank_count {
    if records.queues[rank].is_empty() { continue }
    oldest = records.oldest(rank)
    if not outlets.any(outlet => outlet.cursor.needs_place(oldest)) { return rank }
    if lowest is none { lowest = rank }
  }

  lowest
}
