// Runs the peers on the simulated network.
import bitset { BitSet }
import random { Rng }
import ./attendance { Attendance }
import ./layout { Block }
import ./lulls { Member }
import ./messages { Envelope, PeerId }
import ./outcome { Ending, Outcome, PeerOutcome }
import ./peer { tick_interval }
import ./scenario { Scenario }
import ./tracker
import ./waits { Holder, Waits }
import ./world { Traffic, World }

// The ticks of a lull are skipped but for these, in which the online peers find neighbors again.
const ticks_after_lull = 30
const min_ticks_skipped = 30

type Swarm {
  world: World,
  attendance: Attendance,
  waits: Waits = Waits(),
  rng: Rng,
  ending: Ending? = none,
}

pub spec fn finishers_have_every_block(outcome: Outcome) -> Bool {
  every each in outcome.peers {
    each.finished_at is none or not each.storage.stored.has(false)
  }
}

// The same scenario and seed always give the same outcome.
pub fn run(scenario: Scenario, seed: Int) -> Outcome {
  claim finishers_have_every_block(result)

  var swarm = start(scenario, seed)
  loop {
    if swarm.ending is some(ending) { return swarm.outcome(ending) }
    swarm.step()
  }
}

// The same run, which also shows `watch` all that goes into each peer or comes out of it, in order.
pub fn run_watched(scenario: Scenario, seed: Int, watch: fn(Duration, PeerId, Traffic)) -> Outcome {
  claim finishers_have_every_block(result)

  var swarm = start(scenario, seed)
  swarm.world.keep_log()
  loop {
    if swarm.ending is some(ending) { return swarm.outcome(ending) }
    swarm.step()
    for entry in swarm.world.take_log() { watch(entry.at, entry.peer, entry.traffic) }
  }
}

fn start(scenario: Scenario, seed: Int) -> Swarm {
  var world = World(scenario, seed)
  var planned = attendance.plan(edit world)

  // The first tick introduces those who are there from the start.
  _ = planned.call_roll(edit world)
  world.network.set_alarm(0s, :tick(0))

  var swarm = Swarm { world, attendance: planned, rng: random.stream(seed, 1) }
  swarm.update_waits()
  swarm
}

fn Swarm.step(edit self) {
  match @world.network.next() else panic("each tick sets the alarm for the next") {
    :delivered(sender, Envelope { to, message: :block(request) }, lag) => {
      @world.deliver(to, :received(sender, :block(request)), lag)
      @note_block(to, request.block)
    }
    :delivered(sender, Envelope { to, message }, lag) =>
      @world.deliver(to, :received(sender, message), lag)
    :uplink_free(id) => @world.upload(id)
    :alarm(:tick(number)) => @tick(number)
    :alarm(:tick_after_lull(number)) => {
      for id in @world.online() { @world.deliver(id, :restart) }
      @tick(number)
    }
    :alarm(:departure(id)) => {
      @world.network.leave(id)
      @update_waits()
      @schedule_ending_check()
    }
    :alarm(:roll_call) => @call_roll()
    :alarm(:check_ending) => @check_ending()
  }
}

// Keeps the books on waits and finishes, once the peer has been handed a block.
fn Swarm.note_block(edit self, id: PeerId, block: Block) {
  piece = @world.scenario.layout.piece_of(block)
  if @world.pieces(id).has(piece) { @waits.note_held(piece, @world.now()) }

  // The check comes first, so that the last peer to finish loses nothing by leaving at once.
  has_just_finished = @world.has_just_finished(id)
  if has_just_finished or @world.network.blocks_in_flight == 0 { @schedule_ending_check() }
  if has_just_finished {
    @world.note_finished(id)
    @attendance.begin_stay(edit @world, id)
  }
}

fn Swarm.update_waits(edit self) {
  awaited = if @world.network.offline_count == 0 {
    BitSet.new()
  } else {
    waits.awaited(@world.remaining()
      .map(id => Holder { is_online: @world.network.is_online(id), pieces: @world.pieces(id) }))
  }

  @waits.wait_for(awaited, @world.now())
}

fn Swarm.call_roll(edit self) {
  var arrivals = @attendance.call_roll(edit @world)
  @update_waits()
  @rng.shuffle(edit arrivals)
  online = @world.online()
  for id in arrivals {
    @world.deliver(id, :restart)
    @introduce(id, online)
  }

  @schedule_ending_check()
}

fn Swarm.tick(edit self, number: Size) {
  // Shuffled, so that a peer gains nothing by being listed first.
  var online = @world.online()
  @rng.shuffle(edit online)
  for id in online {
    @world.deliver(id, :tick, @world.network.lag(id))
    if tracker.visits_at(number) { @introduce(id, online) }
  }

  if tracker.visits_at(number) {
    for pair in tracker.match_idle_suppliers(@world, online) {
      @world.deliver(pair.seeker, :introduced(pair.supplier))
    }
  }

  @schedule_ending_check()
  @schedule_tick_after(number)
}

fn Swarm.schedule_tick_after(edit self, number: Size) {
  if @end_of_lull() is some(end) {
    visit = (end / tick_interval - ticks_after_lull) / tracker.ticks_per_visit
    next = visit * tracker.ticks_per_visit
    if next - number > min_ticks_skipped {
      @world.network.set_alarm(tick_interval * (next - number), :tick_after_lull(next))
      return
    }
  }

  @world.network.set_alarm(tick_interval, :tick(number + 1))
}

// Until then no block can be stored, and somebody is offline, so the run can't give up either.
fn Swarm.end_of_lull(self) -> Duration? {
  if @world.network.offline_count == 0 or @world.network.blocks_in_flight > 0 { return none }
  if @world.network.links.any(link => link.is_sending) { return none }

  lulls.end_of_lull(@world.remaining().map(id => Member {
    due_at: if @world.network.is_online(id) { @world.now() } else { @attendance.offline_until(id) },
    can_send: @world.can_send(id),
    can_receive: @world.can_receive(id),
    pieces: @world.pieces(id),
  }))
}

fn Swarm.introduce(edit self, id: PeerId, online: [PeerId]) {
  for other in tracker.draw_neighbors(@world, id, online, edit @rng) {
    @world.deliver(id, :introduced(other))
  }
}

// Every remaining peer holds every piece that's left, and no block on its way could complete
// another.
fn Swarm.has_nothing_left_to_fetch(self) -> Bool {
  for id, at in @world.finished_at {
    if at is none and @world.network.remains(id) {
      return @world.network.blocks_in_flight == 0 and @all_hold_same_pieces_as(id)
    }
  }

  true
}

// The counts are compared first, since the sets of peers that resumed are alike for a long way.
fn Swarm.all_hold_same_pieces_as(self, id: PeerId) -> Bool {
  own = @world.peers[id].downloads.storage
  for other, each in @world.peers {
    if other == id or not @world.network.remains(other) { continue }
    theirs = each.downloads.storage
    if theirs.complete_count != own.complete_count or theirs.complete.key() != own.complete.key() {
      return false
    }
  }

  true
}

// By an alarm, so that all who are due to leave at this moment are gone first.
fn Swarm.schedule_ending_check(edit self) { @world.network.set_alarm(0s, :check_ending) }

fn Swarm.check_ending(edit self) {
  if @has_nothing_left_to_fetch() {
    @ending = :nothing_left_to_fetch
  } else if @is_out_of_patience() {
    @ending = :gave_up(@world.scenario.give_up_after)
  }
}

fn Swarm.is_out_of_patience(self) -> Bool {
  @world.network.offline_count == 0
    and @world.now() - @attendance.came_online_at >= @world.scenario.give_up_after
    and @world.peers.all(each => @world.now() - each.stored_at >= @world.scenario.give_up_after)
}

fn Swarm.outcome(self, ending: Ending) -> Outcome {
  peers = List.filled_by(@world.peers.size, id => PeerOutcome {
    name: @world.scenario.peers[id].name,
    had_file: @world.scenario.starts_with_file(id),
    upload_slots: @world.scenario.peers[id].upload_slots,
    storage: @world.peers[id].downloads.storage,
    has_absences: not @world.scenario.peers[id].absences().is_empty(),
    joined_at: @world.network.links[id].joined_at,
    finished_at: @world.finished_at[id],
    left_at: @world.network.links[id].left_at,
    time_offline: @world.network.time_offline(id),
    bytes_sent: @world.network.links[id].bytes_sent,
    bytes_received: @world.network.links[id].bytes_received,
  })

  ended_at = @world.now()
  Outcome {
    layout: @world.scenario.layout,
    peers,
    ended_at,
    ending,
    waited: @waits.total(ended_at),
  }
}
