// How a run ended, and which pieces had disappeared by then.
import ./layout { Layout, Piece }
import ./messages { PeerId }
import ./storage { Storage }

pub data PeerOutcome {
  name: Text,
  had_file: Bool,
  storage: Storage,
  finished_at: Duration?,
  left_at: Duration?,
  bytes_sent: Size,
  bytes_received: Size,
}

pub type Ending = nothing_left_to_fetch | gave_up(after: Duration)

pub data Outcome { layout: Layout, peers: List<PeerOutcome>, ended_at: Duration, ending: Ending }

pub fn PeerOutcome.bytes_repeated(self) -> Size { @bytes_received - @storage.credit.values().sum() }

// Returns the pieces that none of the remaining peers has stored in full.
pub fn Outcome.disappeared(self) -> List<Piece> {
  claim every piece: Piece {
    result.has(piece)
      == (piece < @layout.piece_count() and every peer in @peers {
        peer.left_at is not none
          or not storage.has_all_blocks(peer.storage.layout, peer.storage.stored, piece)
      })
  }

  List<Piece>.filled_by(@layout.piece_count(), piece => piece).filter(piece => {
    not @peers.any(peer => peer.left_at is none and peer.storage.complete.has(piece))
  })
}

// Returns who took the last copy of a piece that has disappeared, and when.
pub fn Outcome.last_holder(self, piece: Piece) -> (PeerId, Duration) {
  var departures = List<(PeerId, Duration)>()
  for id, peer in @peers {
    if peer.storage.complete.has(piece) and peer.left_at is some(at) { departures.push((id, at)) }
  }

  departures.max_by(each => each.1) else panic("some peer starts with the whole file")
}
