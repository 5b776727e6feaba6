// A lull is a wait for an offline peer in which nobody could fetch anything.
import bitset { BitSet }

// A remaining peer. If it's offline, it stays so until `due_at`, when it comes online or leaves.
pub data Member { due_at: Duration, can_send: Bool, can_receive: Bool, pieces: read BitSet }

pub spec fn could_trade(members: [Member], by: Duration) -> Bool {
  any sender in members, receiver in members, piece: Size {
    sender.due_at <= by
      and receiver.due_at <= by
      and sender.can_send
      and receiver.can_receive
      and sender.pieces.has(piece)
      and not receiver.pieces.has(piece)
  }
}

// Returns when the first peer is due whose coming could let a piece move, or else the last is due.
// Those before it may come and go as they like.
pub fn end_of_lull(members: [Member]) -> Duration? {
  claim (result is none) == members.is_empty()
  claim if result is some(end) {
    (any member in members { member.due_at == end })
      and every at: Duration { at >= end or not could_trade(members, at) }
  }

  in_order = members.sorted_by(member => member.due_at)
  var offered = BitSet.new(), held_by_all: BitSet? = none
  for at, member in in_order {
    invariant every each in in_order[..at], piece: Size {
      if each.can_send and each.pieces.has(piece) { offered.has(piece) }
    }

    invariant every each in in_order[..at] {
      if each.can_receive {
        held_by_all is some(held) and every piece: Size {
          if held.has(piece) { each.pieces.has(piece) }
        }
      }
    }

    invariant if held_by_all is some(held) { held.has_all(offered) }

    if member.can_send { offered.add_all(member.pieces) }
    if member.can_receive {
      if edit held_by_all is some(held) {
        held.retain_all(member.pieces)
      } else {
        held_by_all = copy member.pieces
      }
    }

    if held_by_all is some(held) and not held.has_all(offered) { return member.due_at }
  }

  in_order.last()?.due_at
}
