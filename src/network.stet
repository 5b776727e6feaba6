// The simulated network and its clock. Each peer has one link to a switch that's never the
// bottleneck. A block occupies the sender's link, crosses both latencies, and then queues for the
// receiver's link. Other messages are small, so they take only the latencies.
import random { Rng }
import ./lane { Lane }
import ./layout { ByteCount }
import ./messages { Envelope, PeerId }
import ./units { Loss, Speed }

pub data LinkSettings { upload: Speed, download: Speed, latency: Duration, loss: Loss }

pub type Link {
  settings: LinkSettings,
  uplink: Lane,
  downlink: Lane,
  pub readonly is_sending: Bool = false,
  pub readonly joined_at: Duration? = none,
  pub readonly left_at: Duration? = none,
  pub readonly bytes_sent: Size = 0,
  pub readonly bytes_received: Size = 0,
  online_after: Order? = none,  // the last that was scheduled before it came online, while it is
  offline_since: Duration? = none,  // in an outage
  past_outages: Duration = 0s,  // their total length
  blocks_coming: Size = 0,
  queued_at: Deque<Duration> = Deque(),  // for each block that's waiting or being received
}

fn Link.new(settings: LinkSettings) -> Link {
  Link { settings, uplink: Lane(settings.upload), downlink: Lane(settings.download) }
}

fn Link.end_outage(edit self, now: Duration) {
  if @offline_since.take() is some(since) { @past_outages += now - since }
}

pub type Event<Alarm> =
  | delivered(from: PeerId, Envelope, lag: Duration)  // It reached the receiver's link `lag` ago.
  | uplink_free(PeerId)
  | alarm(Alarm)

data Transfer { sender: PeerId, envelope: Envelope, bytes: ByteCount }

type Stage<Alarm> =
  | message_arrives(from: PeerId, Envelope)
  | block_leaves(Transfer)
  | block_reaches_link(Transfer)
  | block_arrives(Transfer)
  | alarm_rings(Alarm)

// Things that are due at the same time happen in the order that they were scheduled.
type Order = Int
data Entry<Alarm> { at: Duration, order: Order, stage: Stage<Alarm> }

fn is_earlier<Alarm>(a: Entry<Alarm>, b: Entry<Alarm>) -> Bool { (a.at, a.order) < (b.at, b.order) }

pub type Network<Alarm> {
  pub readonly now: Duration = 0s,
  pub readonly links: List<Link>,
  pub readonly blocks_in_flight: Size = 0,  // which have left their senders, and will arrive
  pub readonly offline_count: Size,         // of the peers that haven't left
  agenda: Heap<Entry<Alarm>> = Heap(),
  scheduled: Order = 0,
  rng: Rng,
}

// Every peer starts offline.
pub fn new<Alarm>(links: [LinkSettings], take rng: Rng) -> Network<Alarm> {
  Network { links: links.map(settings => Link(settings)), offline_count: links.size, rng }
}

fn Network.schedule(edit self, at: Duration, take stage: Stage<Alarm>) {
  require at >= @now

  @scheduled += 1
  @agenda.push(Entry { at, order: @scheduled, stage }, is_earlier)
}

pub fn Network.set_alarm(edit self, delay: Duration, take alarm: Alarm) {
  @schedule(@now + delay, :alarm_rings(alarm))
}

pub fn Network.remains(self, peer: PeerId) -> Bool { @links[peer].left_at is none }

pub fn Network.is_online(self, peer: PeerId) -> Bool { @links[peer].online_after is not none }

// The peer was online when this entry was scheduled, and has been ever since.
fn Network.has_stayed_online(self, peer: PeerId, order: Order) -> Bool {
  @links[peer].online_after is some(last) and order > last
}

// Returns how long ago the block that the peer is now receiving reached its link.
pub fn Network.lag(self, peer: PeerId) -> Duration {
  @now - (@links[peer].queued_at.first() else @now)
}

pub fn Network.go_online(edit self, peer: PeerId) {
  require @remains(peer) and not @is_online(peer)

  @offline_count -= 1
  edit link = @links[peer]
  link.online_after = @scheduled
  link.end_outage(@now)
  if link.joined_at is none { link.joined_at = @now }
}

// The block that the peer is sending is lost, and so is all that's on its way to the peer. What it
// has already sent still arrives.
pub fn Network.go_offline(edit self, peer: PeerId) {
  require @is_online(peer)

  @offline_count += 1
  @blocks_in_flight -= @links[peer].blocks_coming
  edit link = @links[peer]
  link.online_after = none
  link.offline_since = @now
  link.is_sending = false
  link.blocks_coming = 0
  link.uplink = Lane(link.settings.upload)
  link.downlink = Lane(link.settings.download)
  link.queued_at.clear()
}

// The peer goes offline for good.
pub fn Network.leave(edit self, peer: PeerId) {
  if not @remains(peer) { return }
  if @is_online(peer) { @go_offline(peer) }
  @offline_count -= 1
  @links[peer].end_outage(@now)
  @links[peer].left_at = @now
}

// Counts from when the peer was first online, until now or until it left.
pub fn Network.time_offline(self, peer: PeerId) -> Duration {
  @links[peer].past_outages + (@now - (@links[peer].offline_since else @now))
}

// Returns when something that's sent now gets across, or none if either link loses it.
fn Network.cross(edit self, sender: PeerId, receiver: PeerId) -> Duration? {
  for peer in [sender, receiver] {
    if @rng.chance(@links[peer].settings.loss.percent / 100.0) { return none }
  }

  @now + @links[sender].settings.latency + @links[receiver].settings.latency
}

pub fn Network.send(edit self, sender: PeerId, take envelope: Envelope) {
  require @is_online(sender)

  at = @cross(sender, envelope.to) else return
  @schedule(at, :message_arrives(sender, envelope))
}

pub fn Network.send_block(edit self, sender: PeerId, take envelope: Envelope, bytes: ByteCount) {
  require @is_online(sender) and not @links[sender].is_sending

  @links[sender].is_sending = true
  at = @links[sender].uplink.carry(@now, bytes)
  @schedule(at, :block_leaves(Transfer { sender, envelope, bytes }))
}

// Moves the clock on to the next event. Nothing happens to a peer that's offline or has left.
pub fn Network.next(edit self) -> Event<Alarm>? {
  claim if result is some(:delivered(_, envelope, _)) { @is_online(envelope.to) }
  claim if result is some(:uplink_free(peer)) { @is_online(peer) }

  loop {
    entry = try @agenda.pop(is_earlier)
    @now = entry.at
    if @advance(take entry.stage, entry.order) is some(event) { return event }
  }
}

fn Network.advance(edit self, take stage: Stage<Alarm>, order: Order) -> Event<Alarm>? {
  match take stage {
    :message_arrives(sender, envelope) => {
      if @has_stayed_online(envelope.to, order) { :delivered(sender, envelope, 0s) } else { none }
    }
    :block_leaves(transfer) => {
      sender = transfer.sender
      if not @has_stayed_online(sender, order) { return none }
      @links[sender].is_sending = false
      @links[sender].bytes_sent += transfer.bytes
      receiver = transfer.envelope.to
      if @cross(sender, receiver) is some(at) and @has_stayed_online(receiver, order) {
        @blocks_in_flight += 1
        @links[receiver].blocks_coming += 1
        @schedule(at, :block_reaches_link(transfer))
      }

      :uplink_free(sender)
    }
    :block_reaches_link(transfer) => {
      if not @has_stayed_online(transfer.envelope.to, order) { return none }
      edit link = @links[transfer.envelope.to]
      at = link.downlink.carry(@now, transfer.bytes)
      link.queued_at.push_back(@now)
      @schedule(at, :block_arrives(transfer))
      none
    }
    :block_arrives(transfer) => {
      if not @has_stayed_online(transfer.envelope.to, order) { return none }
      lag = @lag(transfer.envelope.to)
      @blocks_in_flight -= 1
      edit link = @links[transfer.envelope.to]
      link.blocks_coming -= 1
      _ = link.queued_at.pop_front()
      link.bytes_received += transfer.bytes
      :delivered(transfer.sender, take transfer.envelope, lag)
    }
    :alarm_rings(alarm) => :alarm(alarm)
  }
}
