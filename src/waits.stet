// The time that peers spend waiting for pieces that only offline peers hold.
import bitset { BitSet }
import ./layout { Piece }

// A remaining peer.
pub data Holder { is_online: Bool, pieces: read BitSet }

// Returns the pieces that only offline peers hold, as long as somebody is online to wait for them.
pub fn awaited(peers: [Holder]) -> BitSet {
  claim every piece: Piece {
    result.has(piece)
      == ((any peer in peers { peer.is_online })
        and (any peer in peers { peer.pieces.has(piece) })
        and not any peer in peers { peer.is_online and peer.pieces.has(piece) })
  }

  var pieces = BitSet.new()
  if not peers.any(peer => peer.is_online) { return pieces }
  for at, peer in peers {
    invariant every piece: Piece {
      pieces.has(piece) == any each in peers[..at] { not each.is_online and each.pieces.has(piece) }
    }

    if not peer.is_online { pieces.add_all(peer.pieces) }
  }

  spec held_offline = pieces
  for at, peer in peers {
    invariant every piece: Piece {
      pieces.has(piece)
        == (held_offline.has(piece)
          and not any each in peers[..at] { each.is_online and each.pieces.has(piece) })
    }

    if peer.is_online { pieces.remove_all(peer.pieces) }
  }

  pieces
}

pub type Waits {
  pieces: BitSet = BitSet.new(),  // that are awaited now
  since: Duration? = none,        // while there are any
  earlier: Duration = 0s,
}

pub fn Waits.new() -> Waits { Waits {} }

pub fn Waits.total(self, now: Duration) -> Duration { @earlier + (now - (@since else now)) }

pub fn Waits.wait_for(edit self, take pieces: BitSet, now: Duration) {
  @earlier = @total(now)
  @since = if pieces.is_empty() { none } else { now }
  @pieces = pieces
}

// An online peer can still complete an awaited piece, with blocks that were already on their way.
pub fn Waits.note_held(edit self, piece: Piece, now: Duration) {
  if @pieces.remove(piece) and @pieces.is_empty() { @wait_for(BitSet.new(), now) }
}
