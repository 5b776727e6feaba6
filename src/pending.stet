// Where the blocks that a peer is fetching wait until they arrive.
import bitset { BitSet }
import ./layout { Block, Layout }
import ./messages { PeerId, Request }
import ./pipeline { Pipeline, requests_for }
import ./waitlist { Waitlist }

pub type Pending {
  pub readonly layout: Layout,
  pub readonly pipelines: Map<PeerId, Pipeline> = Map(),
  // the rest of the piece that each supplier is sending
  pub readonly reserved: Map<PeerId, Waitlist> = Map(),
  pub readonly unasked: Waitlist,  // what suppliers have failed to send, or was cut off
}
  claim @unasked.layout == @layout and every _, blocks in @reserved { blocks.layout == @layout }

pub spec fn Pending.places(self, block: Block) -> Int {
  @pipelines.values().sum(pipeline => requests_for(pipeline.requests.items(), block))
    + @reserved.values().sum(blocks => blocks.count_of(block))
    + @unasked.count_of(block)
}

pub spec fn Pending.is_overdue(self, supplier: PeerId, now: Duration) -> Bool {
  @pipelines.get(supplier) is some(pipeline) and pipeline.is_overdue(now)
}

pub spec fn Pending.has_none_overdue(self, now: Duration) -> Bool {
  every supplier: PeerId { not @is_overdue(supplier, now) }
}

pub spec fn Pending.has_none_newly_overdue(self, before: Pending, now: Duration) -> Bool {
  every supplier: PeerId, at: Duration {
    if at <= now and @is_overdue(supplier, at) { before.is_overdue(supplier, at) }
  }
}

// The block is waiting for a supplier to be asked for it.
pub spec fn Pending.is_free(self, block: Block) -> Bool {
  @unasked.count_of(block) > 0 or any _, blocks in @reserved { blocks.count_of(block) > 0 }
}

pub fn Pending.new(layout: Layout) -> Pending {
  claim result.layout == layout and every block: Block { result.places(block) == 0 }

  Pending { layout, unasked: Waitlist(layout) }
}

pub fn Pending.has_room(self, supplier: PeerId) -> Bool {
  @pipelines.get(supplier)?.has_room() else true
}

pub fn Pending.reserve(edit self, supplier: PeerId, first: Block, end: Block) {
  require first <= end
  claim every block: Block {
    @places(block) == (old self).places(block) + Int(first <= block < end)
  }

  @reserved.get_or_insert(supplier, Waitlist(@layout)).push_range(first, end)
}

pub fn Pending.add_unasked(edit self, first: Block, end: Block) {
  require first <= end
  claim every block: Block {
    @places(block) == (old self).places(block) + Int(first <= block < end)
  }

  @unasked.push_range(first, end)
}

// Takes a block that was lost, refused, stalled or cut off, if this supplier holds its piece. Or
// else takes the next block of the supplier's own piece.
pub fn Pending.take_unfinished(edit self, supplier: PeerId, held: BitSet) -> Block? {
  claim every block: Block {
    @places(block) == (old self).places(block) - Int(result == block)
  }

  claim if result is none {
    every block: Block { @is_free(block) == (old self).is_free(block) }
      and @unasked.has_none_of(held)
  }

  if @unasked.take_held(held) is some(block) { return block }
  edit own = @reserved.get(supplier) else return none
  if own.pop() is some(block) { return block }

  // Otherwise `take_reserved` would have an empty list to look at for every supplier.
  _ = @reserved.swap_remove(supplier)
  none
}

// Takes a block of any supplier's piece.
pub fn Pending.take_reserved(edit self, held: BitSet) -> Block? {
  claim every block: Block {
    @places(block) == (old self).places(block) - Int(result == block)
  }

  claim if result is none {
    identical(self, old self) and every _, blocks in @reserved { blocks.has_none_of(held) }
  }

  for _, edit blocks in @reserved {
    if blocks.take_held(held) is some(block) { return block }
  }

  none
}

pub fn Pending.open(edit self, supplier: PeerId, request: Request) {
  claim every block: Block {
    @places(block) == (old self).places(block) + Int(block == request.block)
  }

  @pipelines.get_or_insert(supplier, Pipeline()).push(request)
}

pub data Answered { was_open: Bool, revealed_loss: Bool }

pub fn Pending.answer(
  edit self,
  supplier: PeerId,
  request: Request,
  now: Duration,
  lag: Duration,
) -> Answered {
  claim every block: Block {
    @places(block) == (old self).places(block) - Int(result.was_open and block == request.block)
  }

  edit pipeline = @pipelines.get_or_insert(supplier, Pipeline())
  was_open = pipeline.requests.has(request)
  lost = pipeline.answer(request, now, lag)
  ask_again(edit @unasked, lost)
  Answered { was_open, revealed_loss: not lost.is_empty() }
}

// Stops asking for a block, and returns the neighbor that had been asked for it, if any.
pub fn Pending.withdraw(edit self, unwanted: Block) -> PeerId? {
  proved require @places(unwanted) == 1
  claim every block: Block {
    @places(block) == (old self).places(block) - Int(block == unwanted)
  }

  if @unasked.remove(unwanted) { return none }
  for neighbor, edit pipeline in @pipelines {
    invariant every block: Block { @places(block) == (old self).places(block) }
    invariant every id, each in @pipelines {
      _rest.has(id) or requests_for(each.requests.items(), unwanted) == 0
    }

    if pipeline.remove(unwanted) { return neighbor }
  }

  for _, edit blocks in @reserved {
    invariant every block: Block { @places(block) == (old self).places(block) }
    invariant every id, each in @reserved { _rest.has(id) or each.count_of(unwanted) == 0 }

    if blocks.remove(unwanted) { return none }
  }

  none
}

// A refusal frees its requests that were still open, and the rest of the supplier's piece. If it
// may have freed any blocks, other neighbors should be asked for them.
pub data Refused { may_have_freed_blocks: Bool }

pub fn Pending.note_refused(edit self, supplier: PeerId, requests: [Request]) -> Refused {
  claim every block: Block { @places(block) == (old self).places(block) }

  had_reserved = @reserved.get(supplier) is some(blocks) and not blocks.is_empty()
  @release(supplier)
  @take_back(supplier, requests)
  Refused { may_have_freed_blocks: had_reserved or not requests.is_empty() }
}

// Finds a request that the helper could answer, and that has waited longer than the helper would be
// given. A supplier with more requests than the helper has room for is distant rather than slow.
pub fn Pending.late_request(
  self,
  helper: PeerId,
  held: BitSet,
  now: Duration,
) -> (PeerId, Request)? {
  untried = Pipeline()
  own = @pipelines.get(helper) else untried
  for supplier, pipeline in @pipelines {
    if not own.has_room(pipeline.requests.size) { continue }
    for request in pipeline.requests {
      if now - request.asked_at >= own.timeout() and held.has(@layout.piece_of(request.block)) {
        return (supplier, request)
      }
    }
  }

  none
}

// Closes those of these requests that are still open, so that anyone may be asked instead.
pub fn Pending.take_back(edit self, supplier: PeerId, requests: [Request]) {
  claim every block: Block { @places(block) == (old self).places(block) }
  claim every peer: PeerId, at: Duration {
    if @is_overdue(peer, at) { (old self).is_overdue(peer, at) }
  }

  edit pipeline = @pipelines.get(supplier) else return
  ask_again(edit @unasked, pipeline.take_open(requests))
}

pub fn Pending.drop_stalled(edit self, supplier: PeerId, now: Duration) -> List<Request> {
  claim every block: Block { @places(block) == (old self).places(block) }
  claim every peer: PeerId {
    @is_overdue(peer, now) == (peer != supplier and (old self).is_overdue(peer, now))
  }

  edit pipeline = @pipelines.get(supplier) else return []
  stalled = pipeline.take_stalled(now)
  if not stalled.is_empty() { @release(supplier) }
  ask_again(edit @unasked, stalled)
  stalled
}

pub fn Pending.forget(edit self, neighbor: PeerId) {
  claim every block: Block { @places(block) == (old self).places(block) }

  @release(neighbor)
  pipeline = @pipelines.swap_remove(neighbor) else return
  ask_again(edit @unasked, pipeline.requests.into_list())
}

fn Pending.release(edit self, supplier: PeerId) {
  claim every block: Block { @places(block) == (old self).places(block) }

  if @reserved.swap_remove(supplier) is some(blocks) { @unasked.append(blocks) }
}

fn ask_again(edit unasked: Waitlist, requests: [Request]) {
  claim every block: Block {
    unasked.count_of(block) == (old unasked).count_of(block) + requests_for(requests, block)
  }

  for request in reverse requests { unasked.push(request.block) }
}
