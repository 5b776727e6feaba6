// The requests that wait in one upload slot.
import ./layout { Block }
import ./messages { Request }

pub type Backlog {
  pub readonly requests: Deque<Request> = Deque(),  // oldest first
  blocks: Set<Block> = Set(),  // that they ask for, to save a search for each new request
}

pub fn Backlog.new() -> Backlog { Backlog {} }

// A request replaces any earlier one for the same block.
pub fn Backlog.push(edit self, request: Request) {
  if not @blocks.add(request.block) { @requests.retain(each => each.block != request.block) }
  @requests.push_back(request)
}

pub fn Backlog.cancel(edit self, block: Block) {
  if @blocks.swap_remove(block) { @requests.retain(each => each.block != block) }
}

pub fn Backlog.pop(edit self) -> Request {
  require not @requests.is_empty()

  oldest = @requests.remove(0)
  _ = @blocks.swap_remove(oldest.block)
  oldest
}
