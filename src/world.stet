// The peers on their network. All that goes into a peer or comes out of it passes through here.
import bitset { BitSet }
import random
import ./messages { Envelope, PeerId }
import ./network { LinkSettings, Network }
import ./peer { Input, Peer }
import ./scenario { Scenario }
import ./storage { Storage }

pub type Alarm =
  | tick(number: Size)
  | tick_after_lull(number: Size)
  | departure(PeerId)
  | roll_call  // Some peer's absence begins or ends.
  | check_ending

pub type Traffic = input(Input, lag: Duration) | output(Envelope)

pub data LogEntry { at: Duration, peer: PeerId, traffic: Traffic }

pub type World {
  pub readonly scenario: Scenario,
  pub readonly peers: List<Peer>,
  pub readonly finished_at: List<Duration?>,
  pub network: Network<Alarm>,
  log: List<LogEntry>? = none,  // It's only kept for a test that watches the run.
}
  claim @finished_at.size == @peers.size
  claim every id, at in @finished_at { at is none or @peers[id].downloads.storage.has_file() }

// Every peer starts offline. The seed's stream 0 is the network's, 1 is left for the swarm, and
// each peer has one of the rest.
pub fn World.new(scenario: Scenario, seed: Int) -> World {
  peers = List.filled_by(scenario.peers.size, id => {
    settings = scenario.peers[id]
    storage = Storage(scenario.layout, settings.starts_with)
    Peer(storage, settings.upload_slots, random.stream(seed, id + 2))
  })

  links = scenario.peers.map(each => LinkSettings {
    upload: each.upload,
    download: each.download,
    latency: each.latency,
    loss: each.loss,
  })

  World {
    scenario,
    finished_at: peers.map(each => if each.downloads.storage.has_file() { 0s } else { none }),
    peers,
    network: network.new<Alarm>(links, random.stream(seed, 0)),
  }
}

pub fn World.now(self) -> Duration { @network.now }

pub fn World.remaining(self) -> List<PeerId> {
  List<PeerId>.filled_by(@peers.size, id => id).filter(id => @network.remains(id))
}

pub fn World.online(self) -> List<PeerId> {
  List<PeerId>.filled_by(@peers.size, id => id).filter(id => @network.is_online(id))
}

pub fn World.pieces(self, id: PeerId) -> read BitSet { @peers[id].downloads.storage.complete }

pub fn World.can_receive(self, id: PeerId) -> Bool { @scenario.peers[id].loss.percent < 100.0 }

pub fn World.can_send(self, id: PeerId) -> Bool {
  @can_receive(id) and @scenario.peers[id].upload_slots > 0
}

// Hands the peer one input, and sends whatever it answers with.
pub fn World.deliver(edit self, id: PeerId, input: Input, lag: Duration = 0s) {
  require @network.is_online(id)

  now = @now()
  if edit @log is some(log) {
    log.push(LogEntry { at: now, peer: id, traffic: :input(input, lag) })
  }

  for envelope in take @peers[id].handle(input, now, lag) {
    @log_output(id, envelope)
    @network.send(id, envelope)
  }

  @upload(id)
}

// Starts the peer on its next block, if it has one to send and its link is free.
pub fn World.upload(edit self, id: PeerId) {
  if @network.links[id].is_sending { return }
  envelope = @peers[id].next_upload() else return
  :block(request) = envelope.message else panic("only blocks are uploaded")
  @log_output(id, envelope)
  @network.send_block(id, envelope, @scenario.layout.bytes_in(request.block))
}

pub fn World.has_just_finished(self, id: PeerId) -> Bool {
  @finished_at[id] is none and @peers[id].downloads.storage.has_file()
}

pub fn World.note_finished(edit self, id: PeerId) {
  proved require id < @peers.size and @peers[id].downloads.storage.has_file()

  @finished_at[id] = @now()
}

pub fn World.keep_log(edit self) { @log = [] }

// Returns the traffic since this was last called.
pub fn World.take_log(edit self) -> List<LogEntry> {
  if edit @log is some(log) { replace(edit log, []) } else { [] }
}

fn World.log_output(edit self, id: PeerId, envelope: Envelope) {
  if edit @log is some(log) {
    log.push(LogEntry { at: @network.now, peer: id, traffic: :output(envelope) })
  }
}
