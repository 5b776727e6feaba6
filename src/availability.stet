// What a peer's neighbors have advertised, and which of those pieces it should start next.
import bitset { BitSet }
import random { Rng }
import ./layout { Piece }
import ./messages { PeerId }
import ./shelves { Shelves }

pub type Availability {
  pub readonly holdings: Map<PeerId, BitSet>,
  pub readonly copies: List<Int>,  // by piece
  pub readonly started: BitSet,    // including the complete pieces

  // What each neighbor offers, shelved by its copies. A piece that has since gained copies or been
  // started stays where it is until it's drawn.
  shelved: Map<PeerId, Shelves>,
}
  claim every piece in 0..@copies.size { @copies[piece] == holder_count(@holdings, piece) }
  claim every _, pieces in @holdings {
    every piece: Piece {
      if pieces.has(piece) { piece < @copies.size }
    }
  }

  claim every neighbor: PeerId, piece: Piece {
    if @offers(neighbor, piece) {
      @shelved.get(neighbor) is some(shelves) and shelves.has_by(@copies[piece], piece)
    }
  }

  claim every neighbor, shelves in @shelved {
    every shelf: Int, piece: Piece {
      if shelves.has_by(shelf, piece) { @holds(neighbor, piece) }
    }
  }

pub spec fn holder_count(holdings: Map<PeerId, BitSet>, piece: Int) -> Int {
  holdings.values().count(pieces => pieces.has(piece))
}

pub fn Availability.new(piece_count: Size, take started: BitSet) -> Availability {
  claim result.holdings.is_empty() and identical(result.started, started)

  Availability { holdings: Map(), copies: List.filled(piece_count, 0), started, shelved: Map() }
}

pub fn Availability.holds(self, neighbor: PeerId, piece: Piece) -> Bool {
  @holdings.get(neighbor) is some(pieces) and pieces.has(piece)
}

pub fn Availability.holds_all(self, neighbor: PeerId, pieces: BitSet) -> Bool {
  held = @holdings.get(neighbor) else return pieces.is_empty()
  held.has_all(pieces)
}

// Adverts only ever add pieces, so they may be repeated or arrive in any order.
pub fn Availability.add(edit self, neighbor: PeerId, piece: Piece) {
  require piece < @copies.size
  claim every peer: PeerId, other: Piece {
    @holds(peer, other) == ((old self).holds(peer, other) or (peer, other) == (neighbor, piece))
  }

  if not @holdings.get_or_insert(neighbor, BitSet.new()).add(piece) { return }
  @copies[piece] += 1
  if @started.has(piece) { return }
  @shelved.get_or_insert(neighbor, Shelves()).put(@copies[piece], piece)
}

pub fn Availability.add_all(edit self, neighbor: PeerId, pieces: BitSet) {
  claim every peer: PeerId, piece: Piece {
    @holds(peer, piece)
      == ((old self).holds(peer, piece) or (peer == neighbor and pieces.has(piece)))
  }

  var news = copy pieces
  if @holdings.get(neighbor) is some(known) { news.remove_all(known) }
  added = news.list()
  for at, piece in added {
    invariant every peer: PeerId, other: Piece {
      @holds(peer, other)
        == ((old self).holds(peer, other) or (peer == neighbor and added[..at].has(other)))
    }

    @add(neighbor, piece)
  }
}

pub fn Availability.forget(edit self, neighbor: PeerId) {
  claim every peer: PeerId, piece: Piece {
    @holds(peer, piece) == (peer != neighbor and (old self).holds(peer, piece))
  }

  pieces = @holdings.swap_remove(neighbor) else return
  for piece in 0..@copies.size {
    if pieces.has(piece) { @copies[piece] -= 1 }
  }

  _ = @shelved.swap_remove(neighbor)
  for _, edit shelves in @shelved { shelves.lower() }
}

pub spec fn Availability.offers(self, supplier: PeerId, piece: Piece) -> Bool {
  @holds(supplier, piece) and not @started.has(piece)
}

// The supplier offers this piece, and offers none that fewer neighbors hold.
pub spec fn Availability.is_rarest(self, supplier: PeerId, piece: Piece) -> Bool {
  @offers(supplier, piece) and every other: Piece {
    if @offers(supplier, other) {
      holder_count(@holdings, piece) <= holder_count(@holdings, other)
    }
  }
}

// Breaks ties at random, so that peers who see the same swarm ask for different pieces.
pub fn Availability.start_rarest(edit self, supplier: PeerId, edit rng: Rng) -> Piece? {
  claim if result is some(piece) {
    (old self).is_rarest(supplier, piece)
  } else {
    every piece: Piece { not (old self).offers(supplier, piece) }
  }

  claim every piece: Piece {
    @started.has(piece) == ((old @started).has(piece) or result == piece)
  }

  edit shelves = @shelved.get(supplier) else return none
  loop {
    (shelf, piece) = try shelves.draw(edit rng)
    if @started.has(piece) { continue }
    if @copies[piece] == shelf {
      @started.add(piece)
      return piece
    }

    shelves.put(@copies[piece], piece)
  }
}
