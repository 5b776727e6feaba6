// What a peer's neighbors have advertised, and which of those pieces are the rarest.
import bitset { BitSet }
import random { Rng }
import ./layout { Piece }
import ./messages { PeerId }

pub type Availability {
  pub readonly holdings: Map<PeerId, BitSet>,
  pub readonly copies: List<Int>,  // by piece
}
  claim every piece in 0..@copies.size { @copies[piece] == holder_count(@holdings, piece) }
  claim every _, pieces in @holdings {
    every piece: Piece {
      if pieces.has(piece) { piece < @copies.size }
    }
  }

pub spec fn holder_count(holdings: Map<PeerId, BitSet>, piece: Int) -> Int {
  holdings.values().count(pieces => pieces.has(piece))
}

pub fn Availability.new(piece_count: Size) -> Availability {
  claim result.holdings.is_empty()

  Availability { holdings: Map(), copies: List.filled(piece_count, 0) }
}

pub fn Availability.holds(self, neighbor: PeerId, piece: Piece) -> Bool {
  @holdings.get(neighbor) is some(pieces) and pieces.has(piece)
}

pub fn Availability.holds_all(self, neighbor: PeerId, pieces: BitSet) -> Bool {
  held = @holdings.get(neighbor) else return pieces.is_empty()
  held.has_all(pieces)
}

// Adverts only ever add pieces, so they may be repeated or arrive in any order.
pub fn Availability.add(edit self, neighbor: PeerId, piece: Piece) {
  require piece < @copies.size
  claim every peer: PeerId, other: Piece {
    @holds(peer, other) == ((old self).holds(peer, other) or (peer, other) == (neighbor, piece))
  }

  if @holdings.get_or_insert(neighbor, BitSet.new()).add(piece) { @copies[piece] += 1 }
}

pub fn Availability.add_all(edit self, neighbor: PeerId, pieces: BitSet) {
  claim every peer: PeerId, piece: Piece {
    @holds(peer, piece)
      == ((old self).holds(peer, piece) or (peer == neighbor and pieces.has(piece)))
  }

  var news = copy pieces
  if @holdings.get(neighbor) is some(known) { news.remove_all(known) }
  added = news.list()
  for at, piece in added {
    invariant every peer: PeerId, other: Piece {
      @holds(peer, other)
        == ((old self).holds(peer, other) or (peer == neighbor and added[..at].has(other)))
    }

    @add(neighbor, piece)
  }
}

pub fn Availability.forget(edit self, neighbor: PeerId) {
  claim every peer: PeerId, piece: Piece {
    @holds(peer, piece) == (peer != neighbor and (old self).holds(peer, piece))
  }

  pieces = @holdings.swap_remove(neighbor) else return
  for piece in 0..@copies.size {
    if pieces.has(piece) { @copies[piece] -= 1 }
  }
}

pub spec fn Availability.offers(self, supplier: PeerId, started: BitSet, piece: Piece) -> Bool {
  @holds(supplier, piece) and not started.has(piece)
}

// The supplier offers this piece, and offers none that fewer neighbors hold.
pub spec fn Availability.is_rarest(self, supplier: PeerId, started: BitSet, piece: Piece) -> Bool {
  @offers(supplier, started, piece) and every other: Piece {
    if @offers(supplier, started, other) {
      holder_count(@holdings, piece) <= holder_count(@holdings, other)
    }
  }
}

// Breaks ties at random, so that peers who see the same swarm ask for different pieces.
pub fn Availability.rarest(self, supplier: PeerId, started: BitSet, edit rng: Rng) -> Piece? {
  claim if result is some(piece) {
    @is_rarest(supplier, started, piece)
  } else {
    every piece: Piece { not @offers(supplier, started, piece) }
  }

  var offer = copy (try @holdings.get(supplier))
  offer.remove_all(started)

  pieces = offer.list()
  fewest = @copies[try pieces.min_by(piece => @copies[piece])]
  rng.choice(pieces.filter(piece => @copies[piece] == fewest))
}
