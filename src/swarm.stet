// The event loop, which runs a scenario to its end.
import random { Rng }
import ./attendance { Attendance }
import ./judge
import ./layout { Block }
import ./lulls
import ./messages { PeerId }
import ./outcome { Ending, Outcome, PeerOutcome }
import ./peer { Input, tick_interval }
import ./scenario { Scenario }
import ./tracker
import ./waits { Waits }
import ./world { Traffic, World }

type Swarm {
  world: World,
  attendance: Attendance,
  waits: Waits = Waits(),
  rng: Rng,
  ending: Ending? = none,
}

pub spec fn finishers_have_every_block(outcome: Outcome) -> Bool {
  every each in outcome.peers {
    each.finished_at is none or not each.storage.stored.has(false)
  }
}

// The same scenario and seed always give the same outcome.
pub fn run(scenario: Scenario, seed: Int) -> Outcome {
  claim finishers_have_every_block(result)

  var swarm = start(scenario, seed)
  loop {
    if swarm.ending is some(ending) { return swarm.outcome(ending) }
    swarm.step()
  }
}

// The same run, which also shows `watch` all that goes into each peer or comes out of it, in order.
pub fn run_watched(scenario: Scenario, seed: Int, watch: fn(Duration, PeerId, Traffic)) -> Outcome {
  claim finishers_have_every_block(result)

  var swarm = start(scenario, seed)
  swarm.world.keep_log()
  loop {
    if swarm.ending is some(ending) { return swarm.outcome(ending) }
    swarm.step()
    for entry in swarm.world.take_log() { watch(entry.at, entry.peer, entry.traffic) }
  }
}

fn start(scenario: Scenario, seed: Int) -> Swarm {
  var world = World(scenario, seed)
  var planned = attendance.plan(edit world)

  // The first tick introduces those who are there from the start.
  _ = planned.call_roll(edit world)
  world.network.set_alarm(0s, :tick(0))

  var swarm = Swarm { world, attendance: planned, rng: random.stream(seed, 1) }
  swarm.waits.update(swarm.world)
  swarm
}

fn Swarm.step(edit self) {
  match @world.network.next() else panic("each tick sets the alarm for the next") {
    :delivered(sender, envelope, lag) => {
      input = Input.received(sender, envelope.message)
      @world.deliver(envelope.to, input, lag)
      if input is :received(_, :block(request)) { @note_block(envelope.to, request.block) }
    }
    :uplink_free(id) => @world.upload(id)
    :alarm(:tick(number)) => @tick(number)
    :alarm(:tick_after_lull(number)) => {
      for id in @world.online() { @world.deliver(id, :restart) }
      @tick(number)
    }
    :alarm(:departure(id)) => {
      @world.network.leave(id)
      @waits.update(@world)
      @schedule_ending_check()
    }
    :alarm(:roll_call) => @call_roll()
    :alarm(:check_ending) => @ending = judge.ending(@world, @attendance.came_online_at)
  }
}

// Keeps the books on waits and finishes, once the peer has been handed a block.
fn Swarm.note_block(edit self, id: PeerId, block: Block) {
  piece = @world.scenario.layout.piece_of(block)
  if @world.pieces(id).has(piece) { @waits.note_held(piece, @world.now()) }

  // The check comes first, so that the last peer to finish loses nothing by leaving at once.
  has_just_finished = @world.has_just_finished(id)
  if has_just_finished or @world.network.blocks_in_flight == 0 { @schedule_ending_check() }
  if has_just_finished {
    @world.note_finished(id)
    @attendance.begin_stay(edit @world, id)
  }
}

fn Swarm.call_roll(edit self) {
  var arrivals = @attendance.call_roll(edit @world)
  @waits.update(@world)
  @rng.shuffle(edit arrivals)
  online = @world.online()
  for id in arrivals {
    @world.deliver(id, :restart)
    @introduce(id, online)
  }

  @schedule_ending_check()
}

fn Swarm.tick(edit self, number: Size) {
  // Shuffled, so that a peer gains nothing by being listed first.
  var online = @world.online()
  @rng.shuffle(edit online)
  for id in online {
    @world.deliver(id, :tick, @world.network.lag(id))
    if tracker.visits_at(number) { @introduce(id, online) }
  }

  if tracker.visits_at(number) {
    for pair in tracker.match_idle_suppliers(@world, online) {
      @world.deliver(pair.seeker, :introduced(pair.supplier))
    }
  }

  @schedule_ending_check()
  @schedule_tick_after(number)
}

fn Swarm.schedule_tick_after(edit self, number: Size) {
  if lulls.tick_to_skip_to(@world, @attendance, number) is some(next) {
    @world.network.set_alarm(tick_interval * (next - number), :tick_after_lull(next))
  } else {
    @world.network.set_alarm(tick_interval, :tick(number + 1))
  }
}

fn Swarm.introduce(edit self, id: PeerId, online: [PeerId]) {
  for other in tracker.draw_neighbors(@world, id, online, edit @rng) {
    @world.deliver(id, :introduced(other))
  }
}

// By an alarm, so that all who are due to leave at this moment are gone first.
fn Swarm.schedule_ending_check(edit self) { @world.network.set_alarm(0s, :check_ending) }

fn Swarm.outcome(self, ending: Ending) -> Outcome {
  peers = List.filled_by(@world.peers.size, id => PeerOutcome {
    name: @world.scenario.peers[id].name,
    had_file: @world.scenario.starts_with_file(id),
    upload_slots: @world.scenario.peers[id].upload_slots,
    storage: @world.peers[id].downloads.storage,
    has_absences: not @world.scenario.peers[id].absences().is_empty(),
    joined_at: @world.network.links[id].joined_at,
    finished_at: @world.finished_at[id],
    left_at: @world.network.links[id].left_at,
    time_offline: @world.network.time_offline(id),
    bytes_sent: @world.network.links[id].bytes_sent,
    bytes_received: @world.network.links[id].bytes_received,
  })

  ended_at = @world.now()
  Outcome {
    layout: @world.scenario.layout,
    peers,
    ended_at,
    ending,
    waited: @waits.total(ended_at),
  }
}
