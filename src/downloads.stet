// What one peer asks for, from whom, and what it does with the answers.
import bitset { BitSet }
import random { Rng }
import ./availability { Availability }
import ./layout { Block, Layout, Piece }
import ./messages { PeerId, Request }
import ./pipeline { Pipeline }
import ./storage { Storage, Stored }

// Each block of a started piece is in exactly one place: stored, in one pipeline, in `reserved` or
// in `unasked`. The last two keep the block that's next at the end.
pub type Downloads {
  pub readonly storage: Storage,
  pub readonly availability: Availability,
  pub readonly started: BitSet,  // including the complete pieces
  // the rest of the piece that each supplier is sending
  reserved: Map<PeerId, List<Block>> = Map(),
  unasked: List<Block> = [],  // what suppliers have failed to send
  pipelines: Map<PeerId, Pipeline> = Map(),
  rng: Rng,
}
  // A piece is only started when a neighbor offers none that's rarer.
  claim every method {
    every piece: Piece {
      if @started.has(piece) and not (old @started).has(piece) {
        any supplier: PeerId { (old @availability).is_rarest(supplier, old @started, piece) }
      }
    }
  }

pub data Arrival {
  stored: Stored,
  also_asked: PeerId? = none,  // who has an open request for the block, which should be canceled
  revealed_loss: Bool = false,
}

pub fn Downloads.new(take storage: Storage, take rng: Rng) -> Downloads {
  availability = Availability(storage.layout.piece_count())
  Downloads { started: storage.complete, storage, availability, rng }
}

pub fn Downloads.note_piece(edit self, neighbor: PeerId, piece: Piece) {
  @availability.add(neighbor, piece)
}

pub fn Downloads.note_pieces(edit self, neighbor: PeerId, pieces: BitSet) {
  @availability.add_all(neighbor, pieces)
}

pub fn Downloads.forget(edit self, neighbor: PeerId) {
  @availability.forget(neighbor)
  @release(neighbor)
  if @pipelines.swap_remove(neighbor) is some(pipeline) { @ask_again(pipeline.requests) }
}

fn Downloads.ask_again(edit self, requests: [Request]) {
  for request in reverse requests { @unasked.push(request.block) }
}

fn Downloads.release(edit self, supplier: PeerId) {
  if @reserved.swap_remove(supplier) is some(blocks) { @unasked.append(blocks) }
}

// Unfinished pieces come first, since a piece is of no use to the swarm until it's complete. But a
// piece that another supplier is sending comes last, or the build server would spend its link on
// pieces that the swarm already has.
fn Downloads.next_block(edit self, supplier: PeerId) -> Block? {
  layout = @storage.layout
  held = try @availability.holdings.get(supplier)
  if take_held(edit @unasked, held, layout) is some(block) { return block }
  if edit @reserved.get(supplier) is some(own) and own.pop() is some(block) { return block }

  if @availability.rarest(supplier, @started, edit @rng) is some(piece) {
    @started.add(piece)
    (first, end) = layout.blocks_of(piece)
    @reserved[supplier] = List<Block>.filled_by(end - first - 1, at => end - 1 - at)
    return first
  }

  for _, edit blocks in @reserved {
    if take_held(edit blocks, held, layout) is some(block) { return block }
  }

  none
}

fn take_held(edit blocks: List<Block>, held: BitSet, layout: Layout) -> Block? {
  blocks.remove(try blocks.find_last_where(block => held.has(layout.piece_of(block))))
}

// Opens one more request to this supplier, if there's room and it holds something to ask for.
pub fn Downloads.next_request(edit self, supplier: PeerId, now: Duration) -> Request? {
  // Any piece that this starts is among the rarest that this supplier offers, and is the one asked
  // for.
  claim every piece: Piece {
    if @started.has(piece) and not (old @started).has(piece) {
      (old @availability).is_rarest(supplier, old @started, piece)
        and result is some(request)
        and @storage.layout.piece_of(request.block) == piece
    }
  }

  if not @pipelines.get_or_insert(supplier, Pipeline()).has_room() { return none }
  request = Request { block: try @next_block(supplier), asked_at: now }
  @pipelines[supplier].push(request)
  request
}

// A block is welcome even if its request was given up on, as long as it's the first copy to arrive.
pub fn Downloads.receive(
  edit self,
  supplier: PeerId,
  request: Request,
  now: Duration,
  lag: Duration = 0s,
) -> Arrival {
  require @started.has(@storage.layout.piece_of(request.block))

  edit pipeline = @pipelines.get_or_insert(supplier, Pipeline())
  was_open = pipeline.requests.has(request)
  lost = pipeline.answer(request, now, lag)
  @ask_again(lost)

  stored = @storage.put(request.block, supplier)
  also_asked = if was_open or stored is :repeated { none } else { @withdraw(request.block) }
  Arrival { stored, also_asked, revealed_loss: not lost.is_empty() }
}

// Stops asking for a block, and returns the neighbor that had been asked for it, if any.
fn Downloads.withdraw(edit self, block: Block) -> PeerId? {
  @unasked.retain(each => each != block)
  for neighbor, edit pipeline in @pipelines {
    if pipeline.remove(block) { return neighbor }
  }

  none
}

pub fn Downloads.note_refused(edit self, supplier: PeerId, requests: [Request]) {
  @release(supplier)
  edit pipeline = @pipelines.get(supplier) else return
  refused = requests.filter(request => pipeline.requests.has(request))
  for request in refused { _ = pipeline.remove(request.block) }
  @ask_again(refused)
}

// Gives up on this supplier's requests if they're overdue, so that anyone may be asked instead.
pub fn Downloads.drop_stalled(edit self, supplier: PeerId, now: Duration) -> List<Request> {
  edit pipeline = @pipelines.get(supplier) else return []
  stalled = pipeline.take_stalled(now)
  if not stalled.is_empty() { @release(supplier) }
  @ask_again(stalled)
  stalled
}
