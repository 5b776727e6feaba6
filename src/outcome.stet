// How a run ended, and which pieces had disappeared or were stuck by then.
import ./layout { Layout, Piece }
import ./messages { PeerId }
import ./storage { Storage }

pub data PeerOutcome {
  name: Text,
  had_file: Bool,
  upload_slots: Size,
  storage: Storage,
  has_absences: Bool,  // It was set to join late or have an outage, whether or not it came to that.
  joined_at: Duration?,
  finished_at: Duration?,
  left_at: Duration?,
  time_offline: Duration,
  bytes_sent: Size,
  bytes_received: Size,
}

pub type Ending = nothing_left_to_fetch | gave_up(after: Duration)

pub data Outcome {
  layout: Layout,
  peers: List<PeerOutcome>,
  ended_at: Duration,
  ending: Ending,
  waited: Duration,  // for pieces that only offline peers held
}

pub fn PeerOutcome.bytes_repeated(self) -> Size { @bytes_received - @storage.credit.values().sum() }

pub data Share { supplier: Text, bytes: Size }

// Returns who supplied this peer, with the largest share first.
pub fn Outcome.shares(self, peer: PeerOutcome) -> List<Share> {
  claim result.size == peer.storage.credit.size
  claim every entry in peer.storage.credit.entry_list() {
    entry.key < @peers.size and any share in result {
      share.supplier == @peers[entry.key].name and share.bytes == entry.value
    }
  }

  peer.storage.credit.entry_list()
    .sorted_by(entry => (-entry.value, entry.key))
    .map(entry => Share { supplier: @peers[entry.key].name, bytes: entry.value })
}

// Returns when the last download to finish did so, if any did.
pub fn Outcome.last_finish(self) -> Duration? {
  claim result is none or any peer in @peers { not peer.had_file and peer.finished_at == result }
  claim every peer in @peers {
    if not peer.had_file and peer.finished_at is some(at) { result is some(last) and at <= last }
  }

  @peers.filter_map(peer => if peer.had_file { none } else { peer.finished_at }).max()
}

fn PeerOutcome.remains_with(self, piece: Piece) -> Bool {
  @left_at is none and @storage.complete.has(piece)
}

// Returns the pieces that none of the remaining peers has stored in full.
pub fn Outcome.disappeared(self) -> List<Piece> {
  claim every piece: Piece {
    result.has(piece)
      == (piece < @layout.piece_count() and every peer in @peers {
        peer.left_at is not none
          or not storage.has_all_blocks(peer.storage.layout, peer.storage.stored, piece)
      })
  }

  List<Piece>
    .filled_by(@layout.piece_count(), piece => piece)
    .filter(piece => { not @peers.any(peer => peer.remains_with(piece)) })
}

pub spec fn PeerOutcome.has_stored(self, piece: Piece) -> Bool {
  storage.has_all_blocks(@storage.layout, @storage.stored, piece)
}

// Returns the pieces that a remaining peer lacks, and that remain only with peers who never upload.
pub fn Outcome.stuck(self) -> List<Piece> {
  claim every piece: Piece {
    result.has(piece)
      == (piece < @layout.piece_count()
        and (any peer in @peers { peer.left_at is none and not peer.has_stored(piece) })
        and (any peer in @peers { peer.left_at is none and peer.has_stored(piece) })
        and every peer in @peers {
          if peer.left_at is none and peer.has_stored(piece) { peer.upload_slots == 0 }
        })
  }

  List<Piece>.filled_by(@layout.piece_count(), piece => piece).filter(piece => {
    @peers.any(peer => peer.left_at is none and not peer.storage.complete.has(piece))
      and @peers.any(peer => peer.remains_with(piece))
      and not @peers.any(peer => peer.remains_with(piece) and peer.upload_slots > 0)
  })
}

// Returns who took the last copy of a piece that has disappeared, and when.
pub fn Outcome.last_holder(self, piece: Piece) -> (PeerId, Duration) {
  claim result.0 < @peers.size
    and @peers[result.0].storage.complete.has(piece)
    and @peers[result.0].left_at == result.1
  claim every peer in @peers {
    if peer.storage.complete.has(piece) and peer.left_at is some(at) { at <= result.1 }
  }

  var departures = List<(PeerId, Duration)>()
  for id, peer in @peers {
    invariant every each in @peers[..id] {
      if each.storage.complete.has(piece) and each.left_at is some(at) {
        any departure in departures { departure.1 == at }
      }
    }

    if peer.storage.complete.has(piece) and peer.left_at is some(at) { departures.push((id, at)) }
  }

  departures.max_by(each => each.1) else panic("some peer starts with the whole file")
}
