// Who deserves an upload slot.
import ./messages { PeerId }

// A neighbor that wants a slot, and the bytes that it has supplied lately.
pub data Candidate { peer: PeerId, gave: Size }

// An open slot goes to whoever has waited longest, so that a peer with nothing to give yet can get
// started. With only one or two slots, it has to be rare for most of them to reward giving.
pub fn has_open_slot(limit: Size, round: Size) -> Bool { limit >= 3 or round % 3 == 0 }

// Three rounds have `3 * limit` slots between them, so at most a third are open.
pub proof fn most_slots_are_earned(limit: Size, rounds: [Size; 3]) {
  require limit > 0, rounds[1] == rounds[0] + 1, rounds[2] == rounds[0] + 2
  claim 1 <= rounds.count(round => has_open_slot(limit, round)) <= limit
}

// Nobody who's left out gave more than any of the first `count` who were chosen.
pub spec fn favors_givers(chosen: [Candidate], candidates: [Candidate], count: Int) -> Bool {
  chosen.size >= min(count, candidates.size) and every other in candidates {
    chosen.has(other) or every at in 0..min(count, chosen.size) { chosen[at].gave >= other.gave }
  }
}

// The candidates come in order of how long they've waited, which also breaks ties.
pub fn choose(candidates: [Candidate], slots: Size, opens_one: Bool) -> List<Candidate> {
  claim result.size <= slots and every each in result { candidates.has(each) }
  claim favors_givers(result, candidates, if opens_one { slots - 1 } else { slots })
  claim result.size == slots or every each in candidates { result.has(each) }
  claim every other in candidates {
    result.has(other) or result.count(each => each.gave < other.gave) <= Int(opens_one)
  }

  if slots == 0 { return [] }
  var chosen = candidates.sorted_by(candidate => -candidate.gave)
  chosen.truncate(if opens_one { slots - 1 } else { slots })
  if opens_one and candidates.first_where(each => not chosen.has(each)) is some(waiting) {
    chosen.push(waiting)
  }

  chosen
}
