// The requests that one neighbor has yet to answer, and how long to wait for them.
import ./layout { Block }
import ./messages { Request }

// Two are the fewest for one answer to reveal the loss of another.
const min_window = 2

// A window is only wider than this if the link needs it to be, since a wide one commits a peer to
// pieces that may no longer be rare when they're sent.
const ordinary_window = 64

// The window grows until answers take this much longer than the quickest did, which fills a fast or
// distant link without flooding a slow one.
const target_queueing = 1s

// Doubling would take over 20 round trips to fill a link that holds millions of blocks. So past
// this many answers in a round trip, the window grows faster for as long as they hardly queue.
const high_pace = 128
const fast_growth = 8

const min_timeout = 2s
const max_backoff = 16

// A round trip runs from a request until its answer reaches our link. A response time runs on until
// the answer has been received, so it also counts any queue on that link.
pub type Pipeline {
  pub readonly requests: Deque<Request> = Deque(),  // oldest first
  window: Int = min_window,
  last_round_trip: Duration = 0s,
  least_round_trip: Duration? = none,
  least_response_time: Duration? = none,
  answered_at: Deque<Duration> = Deque(),  // within the least round trip of the latest answer
  pub readonly backoff: Int = 1,
}
  claim 1 <= @backoff <= max_backoff

// A request has waited longer than any backoff allows.
pub spec fn Pipeline.is_overdue(self, now: Duration) -> Bool {
  any request in @requests.items() { now - request.asked_at >= max(32s, @last_round_trip * 3) }
}

pub spec fn requests_for(requests: [Request], block: Block) -> Int {
  requests.count(request => request.block == block)
}

pub fn Pipeline.new() -> Pipeline { Pipeline {} }

pub fn Pipeline.has_room(self, count: Size = 1) -> Bool { @requests.size + count <= @window }

pub fn Pipeline.push(edit self, request: Request) { @requests.push_back(request) }

fn Pipeline.find_where(self, is_wanted: fn(Request) -> Bool) -> Size? {
  for at, request in @requests {
    if is_wanted(request) { return at }
  }

  none
}

// Returns whether the block had been requested.
pub fn Pipeline.remove(edit self, block: Block) -> Bool {
  claim result or requests_for(@requests.items(), block) == 0

  at = @find_where(request => request.block == block) else return false
  _ = @requests.remove(at)
  true
}

// Removes and returns those of these requests that are still open.
pub fn Pipeline.take_open(edit self, requests: [Request]) -> List<Request> {
  claim every block: Block {
    requests_for(@requests.items(), block) + requests_for(result, block)
      == requests_for(old @requests.items(), block)
  }

  claim every request in @requests.items() { (old @requests.items()).has(request) }

  var open = List<Request>()
  for request in requests {
    if @find_where(each => each == request) is some(at) { open.push(@requests.remove(at)) }
  }

  open
}

// Closes an answered request. A neighbor answers in order, so any older ones were lost, and this
// removes and returns them. An answer that we had given up on still tells how slow the link is.
pub fn Pipeline.answer(
  edit self,
  request: Request,
  now: Duration,
  lag: Duration = 0s,
) -> List<Request> {
  claim every block: Block {
    requests_for(@requests.items(), block) + requests_for(result, block)
      == requests_for(old @requests.items(), block)
        - Int((old @requests).has(request) and block == request.block)
  }

  response_time = now - request.asked_at
  @last_round_trip = response_time - lag
  @backoff = 1
  @resize_window(response_time, now)

  if not @requests.has(request) { return [] }
  var lost = List<Request>()
  while @requests[0] != request {
    invariant lost + @requests.items() == old @requests.items()

    lost.push(@requests.remove(0))
  }

  @requests.remove(0)
  lost
}

fn Pipeline.resize_window(edit self, response_time: Duration, now: Duration) {
  least_response_time = min(response_time, @least_response_time else response_time)
  @least_response_time = least_response_time
  queueing = response_time - least_response_time

  least_round_trip = min(@last_round_trip, @least_round_trip else @last_round_trip)
  @least_round_trip = least_round_trip
  while @answered_at.first() is some(at) and now - at > least_round_trip {
    @answered_at.pop_front()
  }

  @answered_at.push_back(now)

  // It takes this many requests to keep up the pace, and twice as many let it double.
  pace = @answered_at.size
  growth = if pace > high_pace and queueing < least_round_trip / fast_growth {
    fast_growth
  } else {
    2
  }

  step = if queueing < target_queueing { growth - 1 } else { -1 }
  @window = (@window + step).clamp(max(min_window, pace), max(ordinary_window, growth * pace))
}

// The backoff is for a link that's slower than we've measured. It doesn't multiply the measured
// round trip, or a few losses in a row on a slow link would leave a block waiting for many minutes.
pub fn Pipeline.timeout(self) -> Duration { max(min_timeout * @backoff, @last_round_trip * 3) }

// If any request is overdue, removes and returns them all.
pub fn Pipeline.take_stalled(edit self, now: Duration) -> List<Request> {
  // No request is forgotten: it's either still open or returned.
  claim result + @requests.items() == old @requests.items()
  claim not @is_overdue(now)

  if not @requests.any(request => now - request.asked_at >= @timeout()) { return [] }
  @window = min_window
  @backoff = min(@backoff * 2, max_backoff)
  replace(edit @requests, Deque()).into_list()
}
