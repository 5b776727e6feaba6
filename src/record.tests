// The audit's record of one peer, made from nothing but the traffic into and out of it. It checks
// the rules as it goes, and calls none of the peers' code.
import ./messages { Message, Request }
import ./world { Traffic }

// Blocks have 1,000 bytes, except that the last may be short.
pub data File { blocks: Int, blocks_per_piece: Int, last_block_bytes: Int }

pub fn File.bytes(self) -> Int { (@blocks - 1) * 1000 + @last_block_bytes }

pub fn File.piece_of(self, block: Int) -> Int { block / @blocks_per_piece }

pub fn File.pieces(self) -> Int { @piece_of(@blocks - 1) + 1 }

pub fn File.bytes_in(self, block: Int) -> Int {
  if block == @blocks - 1 { @last_block_bytes } else { 1000 }
}

data Answer { received_at: Duration, delay: Duration, lag: Duration }

data Neighbor {
  heard_at: Duration,
  adverts: Set<Int> = Set(),
  gives_slot: Bool = false,
  open: List<Request> = [],
  last_delay: Duration = 0s,
  least_wait: Duration = 2s,
  is_stalled: Bool = false,
  answers: List<Answer> = [],
}

fn Neighbor.wait(self) -> Duration { max(@least_wait, @last_delay * 3) }

fn Neighbor.widest_window(self) -> Int {
  latest = @answers.last() else return 2
  round_trip = @answers.map(each => each.delay).min() else panic("there's an answer")
  pace = @answers.count(each => each.received_at + round_trip >= latest.received_at)
  has_queued =
    @answers.any(each => each.delay + each.lag + round_trip / 8 <= latest.delay + latest.lag)
  if pace > 128 and not has_queued { 8 * pace } else { max(64, 2 * pace) }
}

pub type Record {
  file: File,
  slot_limit: Int,
  missing: List<Set<Int>>,  // blocks, by piece
  pub readonly initial_bytes: Int,
  pub readonly earned: Map<Size, Size> = Map(),  // bytes, by supplier
  pub readonly repeated_bytes: Int = 0,
  pub readonly stored_at: Duration = 0s,
  pub readonly completed_at: Map<Int, Duration> = Map(),  // by piece, for those that it fetched
  pub readonly restarts: List<Duration> = [],
  pub readonly introductions: List<(Duration, Size)> = [],
  started: Set<Int>,
  neighbors: Map<Int, Neighbor> = Map(),
  slots: Set<Int> = Set(),
  arriving: Int? = none,        // the piece of the block that's being handled
  ticked_at: Duration? = none,  // if the latest input was a tick
  lag_at_tick: Duration = 0s,
  moving: Request? = none,                            // just canceled, to ask a faster neighbor
  earned_at_ticks: Deque<Map<Size, Size>> = Deque(),  // for the last 20 s
  next_tick: Duration = 0s,
  missed_ticks: List<(Duration, Duration)> = [],  // from the first of them until the restart

  // The traffic doesn't say in which second of every ten the slots are shared out. These are the
  // seconds that could be the one, since the slots have always followed the gifts then.
  review_seconds: Set<Int> = Set.of([0, 1, 2, 3, 4, 5, 6, 7, 8, 9]),
}

pub fn Record.new(file: File, starts_with: Int, slot_limit: Int) -> Record {
  var missing = List.filled(file.pieces(), Set<Int>()), started = Set<Int>(), initial_bytes = 0
  for block in 0..file.blocks {
    if block * 1000 + file.bytes_in(block) <= starts_with {
      started.add(file.piece_of(block))
      initial_bytes += file.bytes_in(block)
    } else {
      missing[file.piece_of(block)].add(block)
    }
  }

  Record { file, slot_limit, missing, started, initial_bytes }
}

pub fn Record.holds(self, piece: Int) -> Bool { @missing.get(piece)?.is_empty() else false }

pub fn Record.held(self, piece: Int, at: Duration) -> Bool {
  @holds(piece) and (@completed_at.get(piece) else 0s) <= at
}

pub fn Record.pieces_held(self) -> Int { @missing.count(blocks => blocks.is_empty()) }

pub fn Record.finished_at(self) -> Duration? {
  if @pieces_held() == @missing.size { @stored_at } else { none }
}

// Returns the times in which the peer had no ticks.
pub fn Record.pauses(self, ended_at: Duration) -> List<(Duration, Duration)> {
  @missed_ticks + [(@next_tick, ended_at)]
}

fn Record.lacks(self, block: Int) -> Bool { @missing[@file.piece_of(block)].has(block) }

fn Record.copies(self, piece: Int) -> Int { @neighbors.count((_, each) => each.adverts.has(piece)) }

pub fn Record.watch(edit self, now: Duration, traffic: Traffic) {
  // A request that hasn't stalled is only canceled to be made at once of a neighbor that's quicker.
  if @moving.take() is some(late) {
    expect traffic is :output(envelope)
      and envelope.message is :request(request)
      and request.block == late.block
      and late.asked_at + @neighbors[envelope.to].wait() <= now
  }

  if traffic is :input(_, _) {
    // All that the peer did about its previous input has now been seen.
    if @ticked_at.take() is some(at) {
      @check_requests()
      @check_slots(at)
    }

    @arriving = none
  }

  match traffic {
    :input(:tick, lag) => @tick(now, lag)
    :input(:introduced(other), _) => {
      @neighbors[other] = Neighbor { heard_at: now }
      @introductions.push((now, other))
    }
    :input(:received(sender, message), lag) => @hear(now, lag, sender, message)
    :input(:restart, _) => @restart(now)
    :output(envelope) => @check_sent(now, envelope.to, envelope.message)
  }
}

// What's missing, started and earned stays as it was, so the peer is held to all of that.
fn Record.restart(edit self, now: Duration) {
  @restarts.push(now)
  @missed_ticks.push((@next_tick, now))
  @neighbors.clear()
  @slots.clear()

  next_tick = now.micros().round_up(1_000_000) * 1us
  for _ in 0..min((next_tick - @next_tick) / 1s, 21) { @note_earnings() }
  @next_tick = next_tick
}

fn Record.note_earnings(edit self) {
  @earned_at_ticks.push_back(@earned)
  if @earned_at_ticks.size > 21 { _ = @earned_at_ticks.pop_front() }
}

fn Record.tick(edit self, now: Duration, lag: Duration) {
  expect now == @next_tick
  @next_tick = now + 1s
  @ticked_at = now
  @lag_at_tick = lag
  @neighbors.retain((_, each) => now - each.heard_at < 30s)
  @slots.retain(holder => @neighbors.has(holder))
  for _, edit neighbor in @neighbors {
    if neighbor.open.any(request => request.asked_at + neighbor.wait() + lag <= now) {
      neighbor.is_stalled = true
      neighbor.least_wait = min(neighbor.least_wait * 2, 32s)
    }
  }
}

// After a tick, no stalled request is open, and no block waits while a neighbor could send it.
fn Record.check_requests(self) {
  for _, neighbor in @neighbors {
    for request in neighbor.open { expect not neighbor.is_stalled and @lacks(request.block) }
    if not neighbor.gives_slot or neighbor.is_stalled or neighbor.open.size >= 2 { continue }
    for piece in neighbor.adverts {
      for block in @missing[piece] { expect @is_asked_for(block) }
    }
  }
}

fn Record.is_asked_for(self, block: Int) -> Bool {
  @neighbors.any((_, neighbor) => neighbor.open.any(request => request.block == block))
}

// After a tick, no slot is wasted, and every ten seconds they follow the last 20 s of gifts.
fn Record.check_slots(edit self, now: Duration) {
  held = List.filled_by(@missing.size, piece => piece).filter(piece => @holds(piece))
  wanting = @neighbors.keys().filter(id => held.any(piece => not @neighbors[id].adverts.has(piece)))
  expect @slots.all(holder => wanting.has(holder)) and @slots.size == min(@slot_limit, wanting.size)

  @note_earnings()

  best_left_out = wanting.filter(id => not @slots.has(id)).map(id => @gift(id)).max() else return
  if @slots.count(holder => @gift(holder) < best_left_out) > 1 {
    _ = @review_seconds.swap_remove(now.seconds() % 10)
  }

  expect not @review_seconds.is_empty()
}

fn Record.gift(self, neighbor: Size) -> Int {
  (@earned.get(neighbor) else 0) - (@earned_at_ticks[0].get(neighbor) else 0)
}

fn Record.hear(edit self, now: Duration, lag: Duration, sender: Size, message: Message) {
  edit neighbor = @neighbors.get_or_insert(sender, Neighbor { heard_at: now })
  neighbor.heard_at = now
  neighbor.is_stalled = false
  match message {
    :status(pieces, has_slot) => {
      for piece in pieces.list() { neighbor.adverts.add(piece) }
      neighbor.gives_slot = has_slot
    }
    :have(piece) => neighbor.adverts.add(piece)
    :grant => neighbor.gives_slot = true
    :refuse(refused) => {
      neighbor.gives_slot = false
      neighbor.open.retain(request => not refused.has(request))
    }
    :block(request) => {
      neighbor.last_delay = now - lag - request.asked_at
      neighbor.answers.push(Answer { received_at: now, delay: neighbor.last_delay, lag })
      neighbor.least_wait = 2s
      if neighbor.open.find(request) is some(at) { neighbor.open.remove_range(0, at + 1) }
      @store(now, sender, request.block)
    }
    :request(_) | :cancel(_) => {}
  }
}

fn Record.store(edit self, now: Duration, sender: Size, block: Int) {
  piece = @file.piece_of(block)
  bytes = @file.bytes_in(block)
  @arriving = piece
  if @missing[piece].swap_remove(block) {
    @earned.get_or_insert(sender, 0) += bytes
    @stored_at = now
    if @holds(piece) { @completed_at[piece] = now }
  } else {
    @repeated_bytes += bytes
  }
}

fn Record.check_sent(edit self, now: Duration, to: Int, message: Message) {
  match message {
    :status(pieces, has_slot) => {
      // A peer greets a stranger before it stores the stranger's block.
      for piece in 0..=@file.pieces() {
        expect if pieces.has(piece) {
          @holds(piece)
        } else {
          not @holds(piece) or @arriving == piece
        }
      }

      expect has_slot == @slots.has(to)
    }
    :have(piece) => expect @holds(piece)
    :grant => expect @slots.add(to) and @slots.size <= @slot_limit
    :refuse(_) => _ = @slots.swap_remove(to)
    :request(request) => {
      piece = @file.piece_of(request.block)
      expect @neighbors[to].adverts.has(piece) and @lacks(request.block)
      expect @neighbors[to].gives_slot and not @neighbors[to].is_stalled
      expect not @is_asked_for(request.block)
      expect @neighbors[to].open.size < @neighbors[to].widest_window()
      expect request.asked_at == now
      @neighbors[to].open.push(request)
      if @started.add(piece) {
        for other in @neighbors[to].adverts {
          expect @started.has(other) or @copies(piece) <= @copies(other)
        }
      }
    }
    :cancel(block) => {
      if @lacks(block) and not @neighbors[to].is_stalled {
        expect @ticked_at == now and @lag_at_tick == 0s
        @moving = @neighbors[to].open.first_where(request => request.block == block)
        expect @moving is not none
      }

      @neighbors[to].open.retain(request => request.block != block)
    }
    :block(request) => expect @slots.has(to) and @holds(@file.piece_of(request.block))
  }
}
