// Runs the peers on the simulated network. It also plays the tracker, which introduces peers.
import bitset { BitSet }
import random { Rng }
import ./absences { Absence }
import ./lulls { Member }
import ./matchmaking { Party }
import ./messages { Envelope, PeerId }
import ./network { LinkSettings, Network }
import ./outcome { Ending, Outcome, PeerOutcome }
import ./peer { Input, Peer, tick_interval }
import ./scenario { Scenario }
import ./storage { Storage }
import ./waits { Holder, Waits }

const ticks_per_tracker_visit = 5

// The ticks of a lull are skipped but for these, in which the online peers find neighbors again.
const ticks_after_lull = 30
const min_ticks_skipped = 30

type Alarm =
  | tick(number: Size)
  | tick_after_lull(number: Size)
  | departure(PeerId)
  | roll_call  // Some peer's absence begins or ends.
  | check_ending

type Swarm {
  scenario: Scenario,
  peers: List<Peer>,
  finished_at: List<Duration?>,
  leaves_at: List<Duration?>,
  absences: List<Deque<Absence>>,  // that aren't over yet
  came_online_at: Duration = 0s,   // the last time that any peer did
  waits: Waits = Waits(),
  network: Network<Alarm>,
  rng: Rng,
  ending: Ending? = none,
}
  claim @finished_at.size == @peers.size
  claim every id, at in @finished_at { at is none or @peers[id].downloads.storage.has_file() }

pub spec fn finishers_have_every_block(outcome: Outcome) -> Bool {
  every each in outcome.peers {
    each.finished_at is none or not each.storage.stored.has(false)
  }
}

// All that goes into a peer or comes out of it.
pub type Traffic = input(Input, lag: Duration) | output(Envelope)

// The same scenario and seed always give the same outcome.
pub fn run(scenario: Scenario, seed: Int) -> Outcome {
  claim finishers_have_every_block(result)

  run_watched(scenario, seed, (_, _, _) => {})
}

pub fn run_watched(scenario: Scenario, seed: Int, watch: fn(Duration, PeerId, Traffic)) -> Outcome {
  claim finishers_have_every_block(result)

  var swarm = start(scenario, seed)
  loop {
    if swarm.ending is some(ending) { return swarm.outcome(ending) }
    swarm.step(watch)
  }
}

fn start(scenario: Scenario, seed: Int) -> Swarm {
  peers = List.filled_by(scenario.peers.size, id => {
    settings = scenario.peers[id]
    storage = Storage(scenario.layout, settings.starts_with)
    Peer(storage, settings.upload_slots, random.stream(seed, id + 2))
  })

  links = scenario.peers.map(each => LinkSettings {
    upload: each.upload,
    download: each.download,
    latency: each.latency,
    loss: each.loss,
  })

  var swarm = Swarm {
    scenario,
    finished_at: List<Duration?>.filled(peers.size, none),
    leaves_at: List<Duration?>.filled(peers.size, none),
    absences: scenario.peers.map(each => Deque.of(each.absences())),
    peers,
    network: network.new<Alarm>(links, random.stream(seed, 0)),
    rng: random.stream(seed, 1),
  }

  var changes_at = Set<Duration>()
  for id, settings in scenario.peers {
    if settings.leaves_at is some(at) { swarm.plan_departure(id, at) }
    if scenario.starts_with_file(id) { swarm.finished_at[id] = 0s }
    for absence in swarm.absences[id] { changes_at.extend([absence.from, absence.until]) }
  }

  // These are set now, so that each comes before any traffic or tick at its moment.
  for at in changes_at {
    if at > 0s { swarm.network.set_alarm(at, :roll_call) }
  }

  // The first tick introduces those who are there from the start.
  _ = swarm.update_presence()
  swarm.network.set_alarm(0s, :tick(0))
  swarm
}

fn Swarm.step(edit self, watch: fn(Duration, PeerId, Traffic)) {
  match @network.next() else panic("each tick sets the alarm for the next") {
    :delivered(sender, envelope, lag) =>
      @deliver(envelope.to, :received(sender, envelope.message), lag, watch)
    :uplink_free(id) => @upload(id, watch)
    :alarm(:tick(number)) => @tick(number, watch)
    :alarm(:tick_after_lull(number)) => {
      for id in @online() { @deliver(id, :restart, 0s, watch) }
      @tick(number, watch)
    }
    :alarm(:departure(id)) => {
      @network.leave(id)
      @update_waits()
      @schedule_ending_check()
    }
    :alarm(:roll_call) => @call_roll(watch)
    :alarm(:check_ending) => @check_ending()
  }
}

fn Swarm.deliver(
  edit self,
  id: PeerId,
  input: Input,
  lag: Duration,
  watch: fn(Duration, PeerId, Traffic),
) {
  require @network.is_online(id)

  watch(@network.now, id, :input(input, lag))
  for envelope in take @peers[id].handle(input, @network.now, lag) {
    watch(@network.now, id, :output(envelope))
    @network.send(id, envelope)
  }

  @upload(id, watch)

  :received(_, :block(request)) = input else return
  piece = @scenario.layout.piece_of(request.block)
  if @peers[id].downloads.storage.complete.has(piece) { @waits.note_held(piece, @network.now) }

  has_just_finished = @finished_at[id] is none and @peers[id].downloads.storage.has_file()

  // The check comes first, so that the last peer to finish loses nothing by leaving at once.
  if has_just_finished or @network.blocks_in_flight == 0 { @schedule_ending_check() }
  if has_just_finished { @note_finished(id) }
}

fn Swarm.upload(edit self, id: PeerId, watch: fn(Duration, PeerId, Traffic)) {
  if @network.links[id].is_sending { return }
  envelope = @peers[id].next_upload() else return
  :block(request) = envelope.message else panic("only blocks are uploaded")
  watch(@network.now, id, :output(envelope))
  @network.send_block(id, envelope, @scenario.layout.bytes_in(request.block))
}

fn Swarm.note_finished(edit self, id: PeerId) {
  proved require id < @peers.size and @peers[id].downloads.storage.has_file()

  @finished_at[id] = @network.now
  @begin_stay(id)
}

fn Swarm.begin_stay(edit self, id: PeerId) {
  if @scenario.peers[id].leaves_after_finishing is some(stay) { @plan_departure(id, stay) }
}

fn Swarm.plan_departure(edit self, id: PeerId, delay: Duration) {
  at = @network.now + delay
  @leaves_at[id] = min(at, @leaves_at[id] else at)
  @network.set_alarm(delay, :departure(id))
}

// A departure comes before a join or return at the same moment, even if its alarm rings later.
fn Swarm.leave_if_due(edit self, id: PeerId) {
  if @leaves_at[id] is some(at) and at <= @network.now { @network.leave(id) }
}

// Puts each peer online or offline as its absences say, and returns those that came online.
fn Swarm.update_presence(edit self) -> List<PeerId> {
  now = @network.now
  var arrivals = List<PeerId>()
  for id in 0..@peers.size {
    @leave_if_due(id)
    if not @network.remains(id) { continue }

    if @absences[id].first()?.until == now { @absences[id].pop_front() }
    is_absent = @absences[id].first() is some(absence) and absence.from <= now
    if is_absent and @network.is_online(id) {
      @network.go_offline(id)
    } else if not is_absent and not @network.is_online(id) {
      @come_online(id)
      if @network.remains(id) { arrivals.push(id) }
    }
  }

  @update_waits()
  arrivals
}

fn Swarm.update_waits(edit self) {
  awaited = if @network.offline_count == 0 {
    BitSet.new()
  } else {
    waits.awaited(@remaining().map(id => Holder {
      is_online: @network.is_online(id),
      pieces: @peers[id].downloads.storage.complete,
    }))
  }

  @waits.wait_for(awaited, @network.now)
}

fn Swarm.come_online(edit self, id: PeerId) {
  is_joining = @network.links[id].joined_at is none
  @network.go_online(id)
  @came_online_at = @network.now
  if is_joining and @scenario.starts_with_file(id) {
    @begin_stay(id)
    @leave_if_due(id)
  }
}

fn Swarm.call_roll(edit self, watch: fn(Duration, PeerId, Traffic)) {
  var arrivals = @update_presence()
  @rng.shuffle(edit arrivals)
  online = @online()
  for id in arrivals {
    @deliver(id, :restart, 0s, watch)
    @introduce(id, online, watch)
  }

  @schedule_ending_check()
}

fn Swarm.remaining(self) -> List<PeerId> {
  List<PeerId>.filled_by(@peers.size, id => id).filter(id => @network.remains(id))
}

fn Swarm.online(self) -> List<PeerId> {
  List<PeerId>.filled_by(@peers.size, id => id).filter(id => @network.is_online(id))
}

fn Swarm.tick(edit self, number: Size, watch: fn(Duration, PeerId, Traffic)) {
  // Shuffled, so that a peer gains nothing by being listed first.
  var online = @online()
  @rng.shuffle(edit online)
  for id in online {
    @deliver(id, :tick, @network.lag(id), watch)
    if number % ticks_per_tracker_visit == 0 { @introduce(id, online, watch) }
  }

  if number % ticks_per_tracker_visit == 0 { @introduce_idle_suppliers(online, watch) }
  @schedule_ending_check()
  @schedule_tick_after(number)
}

fn Swarm.schedule_tick_after(edit self, number: Size) {
  if @end_of_lull() is some(end) {
    visit = (end / tick_interval - ticks_after_lull) / ticks_per_tracker_visit
    next = visit * ticks_per_tracker_visit
    if next - number > min_ticks_skipped {
      @network.set_alarm(tick_interval * (next - number), :tick_after_lull(next))
      return
    }
  }

  @network.set_alarm(tick_interval, :tick(number + 1))
}

// Until then no block can be stored, and somebody is offline, so the run can't give up either.
fn Swarm.end_of_lull(self) -> Duration? {
  if @network.offline_count == 0 or @network.blocks_in_flight > 0 { return none }
  if @network.links.any(link => link.is_sending) { return none }

  lulls.end_of_lull(@remaining().map(id => Member {
    due_at: if @network.is_online(id) { @network.now } else { @offline_until(id) },
    can_send: @can_send(id),
    can_receive: @can_receive(id),
    pieces: @peers[id].downloads.storage.complete,
  }))
}

fn Swarm.can_receive(self, id: PeerId) -> Bool { @scenario.peers[id].loss.percent < 100.0 }

fn Swarm.can_send(self, id: PeerId) -> Bool {
  @can_receive(id) and @scenario.peers[id].upload_slots > 0
}

fn Swarm.offline_until(self, id: PeerId) -> Duration {
  back_at = @absences[id][0].until
  min(back_at, @leaves_at[id] else back_at)
}

fn Swarm.introduce(edit self, id: PeerId, online: [PeerId], watch: fn(Duration, PeerId, Traffic)) {
  wanted = @peers[id].introductions_wanted(@scenario.neighbors, @network.now)
  if wanted == 0 { return }

  // This many hold enough strangers, even if the peer and all of its neighbors are among them.
  drawn = @rng.sample(online, min(wanted + 1 + @peers[id].neighbor_count(), online.size))
  var strangers = drawn.filter(other => other != id and not @peers[id].knows(other))

  // A peer with enough neighbors only wants another as a supplier.
  if @peers[id].neighbor_count() >= @scenario.neighbors {
    strangers.retain(other => @can_send(other))
  }

  for other in strangers.first_items(wanted) { @deliver(id, :introduced(other), 0s, watch) }
}

// Chance could take hours to find the few suppliers in a crowd. The quickest are offered first,
// since the others may be too slow to be of any use.
fn Swarm.introduce_idle_suppliers(
  edit self,
  online: [PeerId],
  watch: fn(Duration, PeerId, Traffic),
) {
  seekers = online.filter(id => @is_unsupplied(id))
  if seekers.is_empty() { return }

  suppliers = online
    .filter(id => @is_idle(id) and @time_to_supply(id) < @scenario.give_up_after)
    .sorted_by(id => @time_to_supply(id))
  pairs = matchmaking.pair_up(
    seekers.map(id => Party { id, pieces: @peers[id].downloads.storage.complete }),
    suppliers.map(id => Party { id, pieces: @peers[id].downloads.storage.complete }),
    (seeker, supplier) => @peers[seeker].knows(supplier),
  )

  for pair in pairs { @deliver(pair.seeker, :introduced(pair.supplier), 0s, watch) }
}

// The peer has stored nothing since the tracker's last visit, and isn't receiving a block either.
fn Swarm.is_unsupplied(self, id: PeerId) -> Bool {
  @finished_at[id] is none
    and @can_receive(id)
    and @network.now - @peers[id].stored_at >= tick_interval * ticks_per_tracker_visit
    and @network.lag(id) == 0s
}

fn Swarm.is_idle(self, id: PeerId) -> Bool {
  @can_send(id) and (@peers[id].uploads.has_vacancy() or not @network.links[id].is_sending)
}

// A greeting, a grant, a request and a block each have to cross the supplier's link.
fn Swarm.time_to_supply(self, id: PeerId) -> Duration {
  settings = @scenario.peers[id]
  settings.latency * 4 + settings.upload.time_to_send(@scenario.layout.bytes_in(0))
}

// Every remaining peer holds every piece that's left, and no block on its way could complete
// another.
fn Swarm.has_nothing_left_to_fetch(self) -> Bool {
  for id, at in @finished_at {
    if at is none and @network.remains(id) {
      return @network.blocks_in_flight == 0 and @all_hold_same_pieces_as(id)
    }
  }

  true
}

// The counts are compared first, since the sets of peers that resumed are alike for a long way.
fn Swarm.all_hold_same_pieces_as(self, id: PeerId) -> Bool {
  own = @peers[id].downloads.storage
  for other, each in @peers {
    if other == id or not @network.remains(other) { continue }
    theirs = each.downloads.storage
    if theirs.complete_count != own.complete_count or theirs.complete.key() != own.complete.key() {
      return false
    }
  }

  true
}

// By an alarm, so that all who are due to leave at this moment are gone first.
fn Swarm.schedule_ending_check(edit self) { @network.set_alarm(0s, :check_ending) }

fn Swarm.check_ending(edit self) {
  if @has_nothing_left_to_fetch() {
    @ending = :nothing_left_to_fetch
  } else if @is_out_of_patience() {
    @ending = :gave_up(@scenario.give_up_after)
  }
}

fn Swarm.is_out_of_patience(self) -> Bool {
  @network.offline_count == 0
    and @network.now - @came_online_at >= @scenario.give_up_after
    and @peers.all(each => @network.now - each.stored_at >= @scenario.give_up_after)
}

fn Swarm.outcome(self, ending: Ending) -> Outcome {
  peers = List.filled_by(@peers.size, id => PeerOutcome {
    name: @scenario.peers[id].name,
    had_file: @scenario.starts_with_file(id),
    upload_slots: @scenario.peers[id].upload_slots,
    storage: @peers[id].downloads.storage,
    has_absences: not @scenario.peers[id].absences().is_empty(),
    joined_at: @network.links[id].joined_at,
    finished_at: @finished_at[id],
    left_at: @network.links[id].left_at,
    time_offline: @network.time_offline(id),
    bytes_sent: @network.links[id].bytes_sent,
    bytes_received: @network.links[id].bytes_received,
  })

  ended_at = @network.now
  Outcome { layout: @scenario.layout, peers, ended_at, ending, waited: @waits.total(ended_at) }
}
