// What one peer asks for, from whom, and what it does with the answers.
import bitset { BitSet }
import random { Rng }
import ./availability { Availability }
import ./layout { Block, Piece }
import ./messages { PeerId, Request }
import ./pending { Pending, Refused }
import ./storage { Storage, Stored }

pub type Downloads {
  pub readonly storage: Storage,
  pub readonly availability: Availability,
  pub readonly pending: Pending,
  rng: Rng,
}
  claim @pending.layout == @storage.layout
  claim every block, is_stored in @storage.stored {
    if is_stored { @availability.started.has(@storage.layout.piece_of(block)) }
  }

  // No block is stranded or asked for twice: each missing block of a started piece waits in exactly
  // one place, and no other block waits anywhere.
  claim every block in 0..@storage.stored.size {
    @pending.places(block) == Int(
      @availability.started.has(@storage.layout.piece_of(block)) and not @storage.stored[block]
    )
  }

  // A piece is only started when a neighbor offers none that's rarer.
  claim every method {
    every piece: Piece {
      if @availability.started.has(piece) and not (old @availability).started.has(piece) {
        any supplier: PeerId { (old @availability).is_rarest(supplier, piece) }
      }
    }
  }

pub data Arrival {
  stored: Stored,
  also_asked: PeerId? = none,  // who has an open request for the block, which should be canceled
  revealed_loss: Bool = false,
}

pub fn Downloads.new(take storage: Storage, take rng: Rng) -> Downloads {
  proved require storage.is_as_it_started()

  // A piece of which the peer has nothing is left to be chosen by its rarity.
  claim every piece: Piece {
    result.availability.started.has(piece)
      == (piece * storage.layout.blocks_per_piece < storage.initial_blocks)
  }

  layout = storage.layout
  var started = storage.complete, pending = Pending(layout)

  // A piece that was cut off is left as an outage would leave it: started, and with no supplier.
  if not storage.has_file() {
    piece = layout.piece_of(storage.initial_blocks)
    (first, end) = layout.blocks_of(piece)
    if first < storage.initial_blocks {
      started.add(piece)
      pending.add_unasked(storage.initial_blocks, end)
    }
  }

  Downloads { storage, availability: Availability(layout.piece_count(), started), pending, rng }
}

pub fn Downloads.note_piece(edit self, neighbor: PeerId, piece: Piece) {
  @availability.add(neighbor, piece)
}

pub fn Downloads.note_pieces(edit self, neighbor: PeerId, pieces: BitSet) {
  @availability.add_all(neighbor, pieces)
}

pub fn Downloads.forget(edit self, neighbor: PeerId) {
  @availability.forget(neighbor)
  @pending.forget(neighbor)
}

// Unfinished pieces come first, since a piece is of no use to the swarm until it's complete. But a
// piece that another supplier is sending comes last, or the build server would spend its link on
// pieces that the swarm already has.
fn next_block(
  edit pending: Pending,
  edit availability: Availability,
  edit rng: Rng,
  supplier: PeerId,
) -> Block? {
  held = try availability.holdings.get(supplier)
  if pending.take_unfinished(supplier, held) is some(block) { return block }

  if availability.start_rarest(supplier, edit rng) is some(piece) {
    (first, end) = pending.layout.blocks_of(piece)
    pending.reserve(supplier, first + 1, end)
    return first
  }

  pending.take_reserved(availability.holdings[supplier])
}

// Opens one more request to this supplier, if there's room and it holds something to ask for.
pub fn Downloads.next_request(edit self, supplier: PeerId, now: Duration) -> Request? {
  // Any piece that this starts is among the rarest that this supplier offers, and is the one asked
  // for.
  claim every piece: Piece {
    if @availability.started.has(piece) and not (old @availability).started.has(piece) {
      (old @availability).is_rarest(supplier, piece)
        and result is some(request)
        and @storage.layout.piece_of(request.block) == piece
    }
  }

  claim @pending.has_none_newly_overdue(old @pending, now)

  // A supplier with room is only left idle if each block that it offers is stored or asked for.
  claim if result is none and (old @pending).has_room(supplier) {
    every block in 0..@storage.stored.size {
      if @availability.holds(supplier, @storage.layout.piece_of(block)) {
        @availability.started.has(@storage.layout.piece_of(block)) and not @pending.is_free(block)
      }
    }
  }

  if not @pending.has_room(supplier) { return none }
  block = try next_block(edit @pending, edit @availability, edit @rng, supplier)
  request = Request { block, asked_at: now }
  @pending.open(supplier, request)
  request
}

// A block is welcome even if its request was given up on, as long as it's the first copy to arrive.
pub fn Downloads.receive(
  edit self,
  supplier: PeerId,
  request: Request,
  now: Duration,
  lag: Duration = 0s,
) -> Arrival {
  require @availability.started.has(@storage.layout.piece_of(request.block))

  answered = @pending.answer(supplier, request, now, lag)
  stored = @storage.put(request.block, supplier)
  is_settled = answered.was_open or stored is :repeated
  also_asked = if is_settled { none } else { @pending.withdraw(request.block) }
  Arrival { stored, also_asked, revealed_loss: answered.revealed_loss }
}

pub fn Downloads.note_refused(
  edit self,
  supplier: PeerId,
  requests: [Request],
) -> ignorable Refused {
  @pending.note_refused(supplier, requests)
}

// Gives up on this supplier's requests if they're overdue, so that anyone may be asked instead.
pub fn Downloads.drop_stalled(edit self, supplier: PeerId, now: Duration) -> List<Request> {
  @pending.drop_stalled(supplier, now)
}

// Gives up on one request that the helper should answer sooner, and returns it with its supplier.
pub fn Downloads.drop_late(edit self, helper: PeerId, now: Duration) -> (PeerId, Request)? {
  claim @pending.has_none_newly_overdue(old @pending, now)

  held = try @availability.holdings.get(helper)
  (supplier, request) = try @pending.late_request(helper, held, now)
  @pending.take_back(supplier, [request])
  (supplier, request)
}
