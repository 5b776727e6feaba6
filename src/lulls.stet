// A lull is a wait for an offline peer in which nobody could fetch anything.
import bitset { BitSet }
import ./attendance { Attendance }
import ./peer { tick_interval }
import ./tracker
import ./world { World }

// The ticks of a lull are skipped but for these, in which the online peers find neighbors again.
const ticks_after_lull = 30
const min_ticks_skipped = 30

// Returns the tick at which the run should go on, if this one is in a lull that's worth skipping.
// It's one at which the tracker visits.
pub fn tick_to_skip_to(world: World, attendance: Attendance, current: Size) -> Size? {
  // With somebody offline, the run can't give up in the meantime.
  network = world.network
  if network.offline_count == 0 or network.blocks_in_flight > 0 { return none }
  if network.links.any(link => link.is_sending) { return none }

  end = try end_of_lull(world.remaining().map(id => Trader {
    due_at: if network.is_online(id) { network.now } else { attendance.offline_until(id) },
    can_send: world.can_send(id),
    can_receive: world.can_receive(id),
    pieces: world.pieces(id),
  }))

  visit = (end / tick_interval - ticks_after_lull) / tracker.ticks_per_visit
  next = visit * tracker.ticks_per_visit
  if next - current > min_ticks_skipped { next } else { none }
}

// What a remaining peer could trade, and from when. If it's offline, it stays so until `due_at`,
// when it comes online or leaves.
data Trader { due_at: Duration, can_send: Bool, can_receive: Bool, pieces: read BitSet }

spec fn could_trade(traders: [Trader], by: Duration) -> Bool {
  any sender in traders, receiver in traders, piece: Size {
    sender.due_at <= by
      and receiver.due_at <= by
      and sender.can_send
      and receiver.can_receive
      and sender.pieces.has(piece)
      and not receiver.pieces.has(piece)
  }
}

// Returns when the first peer is due whose coming could let a piece move, or else the last is due.
// Those before it may come and go as they like.
fn end_of_lull(traders: [Trader]) -> Duration? {
  claim (result is none) == traders.is_empty()
  claim if result is some(end) {
    (any trader in traders { trader.due_at == end })
      and every at: Duration { at >= end or not could_trade(traders, at) }
  }

  in_order = traders.sorted_by(trader => trader.due_at)
  var offered = BitSet.new(), held_by_all: BitSet? = none
  for at, trader in in_order {
    invariant every each in in_order[..at], piece: Size {
      if each.can_send and each.pieces.has(piece) { offered.has(piece) }
    }

    invariant every each in in_order[..at] {
      if each.can_receive {
        held_by_all is some(held) and every piece: Size {
          if held.has(piece) { each.pieces.has(piece) }
        }
      }
    }

    invariant if held_by_all is some(held) { held.has_all(offered) }

    if trader.can_send { offered.add_all(trader.pieces) }
    if trader.can_receive {
      if edit held_by_all is some(held) {
        held.retain_all(trader.pieces)
      } else {
        held_by_all = copy trader.pieces
      }
    }

    if held_by_all is some(held) and not held.has_all(offered) { return trader.due_at }
  }

  in_order.last()?.due_at
}
