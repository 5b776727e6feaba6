// The time that peers spend waiting for pieces that only offline peers hold.
import bitset { BitSet }
import ./layout { Piece }
import ./world { World }

// Returns the pieces that only offline peers hold, as long as somebody is online to wait for them.
// It's given the pieces of each remaining peer.
fn awaited(online: [read BitSet], offline: [read BitSet]) -> BitSet {
  claim every piece: Piece {
    result.has(piece)
      == (not online.is_empty()
        and (any held in offline { held.has(piece) })
        and not any held in online { held.has(piece) })
  }

  var pieces = BitSet.new()
  if online.is_empty() { return pieces }
  for at, held in offline {
    invariant every piece: Piece {
      pieces.has(piece) == any each in offline[..at] { each.has(piece) }
    }

    pieces.add_all(held)
  }

  spec held_offline = pieces
  for at, held in online {
    invariant every piece: Piece {
      pieces.has(piece)
        == (held_offline.has(piece) and not any each in online[..at] { each.has(piece) })
    }

    pieces.remove_all(held)
  }

  pieces
}

pub type Waits {
  pieces: BitSet = BitSet.new(),  // that are awaited now
  since: Duration? = none,        // while there are any
  earlier: Duration = 0s,
}

pub fn Waits.new() -> Waits { Waits {} }

pub fn Waits.total(self, now: Duration) -> Duration { @earlier + (now - (@since else now)) }

// Call this whenever a peer has come online, gone offline or left.
pub fn Waits.update(edit self, world: World) {
  if world.network.offline_count == 0 { return @wait_for(BitSet.new(), world.now()) }

  var online = List<read BitSet>(), offline = List<read BitSet>()
  for id in world.remaining() {
    if world.network.is_online(id) {
      online.push(world.pieces(id))
    } else {
      offline.push(world.pieces(id))
    }
  }

  @wait_for(awaited(online, offline), world.now())
}

fn Waits.wait_for(edit self, take pieces: BitSet, now: Duration) {
  @earlier = @total(now)
  @since = if pieces.is_empty() { none } else { now }
  @pieces = pieces
}

// An online peer can still complete an awaited piece, with blocks that were already on their way.
pub fn Waits.note_held(edit self, piece: Piece, now: Duration) {
  if @pieces.remove(piece) and @pieces.is_empty() { @wait_for(BitSet.new(), now) }
}
