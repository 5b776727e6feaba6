// The rules that each peer follows. A peer knows only the time, how far its own link lags and what
// it has been told, and acts only by returning messages.
import random { Rng }
import ./downloads { Downloads }
import ./layout { Piece }
import ./messages { Envelope, Message, PeerId, Request, advertises }
import ./storage { Storage, has_all_blocks, is_first_delivery }
import ./uploads { Uploads }

pub const tick_interval = 1s
const status_interval = 5s
const review_interval = 10s

// A neighbor this far away would spend half of a round or more just on asking.
const distant_round_trip = 5s

// A neighbor leaves without a word, so one that's silent for this long is taken to have left.
const max_silence = 30s

pub type Input =
  | tick
  | introduced(PeerId)
  | received(from: PeerId, Message)
  | restart  // The peer has had no ticks, since it was offline or a lull was skipped.

data Neighbor {
  heard_at: Duration,
  gives_slot: Bool = false,
  is_stalled: Bool = false,  // If so, it isn't asked for anything until we hear from it again.
}

fn Neighbor.can_be_asked(self) -> Bool { @gives_slot and not @is_stalled }

pub type Peer {
  pub readonly downloads: Downloads,
  pub readonly uploads: Uploads,
  neighbors: Map<PeerId, Neighbor> = Map(),
  outbox: List<Envelope> = [],
  next_status: Duration = status_interval,
  next_review: Duration,
  pub readonly stored_at: Duration = 0s,  // when it last stored a new block
}
  claim every envelope in @outbox { is_backed_by(@downloads.storage, envelope.message) }
  claim every envelope in @outbox { envelope.message is not :block(_) }

  // No request stays open to a neighbor that has been forgotten.
  claim every supplier: PeerId {
    if @downloads.pending.pipelines.has(supplier) { @neighbors.has(supplier) }
  }

  // Nor do its adverts stay on record.
  claim every neighbor: PeerId, piece: Piece {
    if @has_advert(neighbor, piece) { @neighbors.has(neighbor) }
  }

// Every block of every piece that the message advertises is in this storage.
pub spec fn is_backed_by(storage: Storage, message: Message) -> Bool {
  match message {
    :have(piece) => has_all_blocks(storage.layout, storage.stored, piece)
    :status(pieces, _) => every piece: Size {
      if pieces.has(piece) { has_all_blocks(storage.layout, storage.stored, piece) }
    }
    :grant | :refuse(_) | :request(_) | :cancel(_) | :block(_) => true
  }
}

// Only the first copy of a block changes what's stored or credited, and its sender earns it.
pub spec fn accounts_for(
  before: Storage,
  after: Storage,
  sender: PeerId,
  message: Message,
) -> Bool {
  if message is :block(request) and before.stored.get(request.block) == false {
    is_first_delivery(before, after, request.block, sender)
  } else {
    identical(after, before)
  }
}

pub spec fn Peer.has_advert(self, neighbor: PeerId, piece: Piece) -> Bool {
  @downloads.availability.holds(neighbor, piece)
}

pub spec fn Peer.heard_at(self, neighbor: PeerId) -> Duration? {
  @neighbors.get(neighbor)?.heard_at
}

pub spec fn Peer.is_silent(self, neighbor: PeerId, now: Duration) -> Bool {
  @heard_at(neighbor) is some(at) and now - at >= 30s
}

// The adverts of the neighbors that were silent are gone, and no others.
spec fn Peer.has_dropped_silent(self, before: Peer, now: Duration) -> Bool {
  every neighbor: PeerId, piece: Piece {
    @has_advert(neighbor, piece)
      == (before.has_advert(neighbor, piece) and not before.is_silent(neighbor, now))
  }
}

pub spec fn Peer.could_serve(self, neighbor: PeerId) -> Bool {
  @knows(neighbor) and any piece: Piece {
    @downloads.storage.complete.has(piece) and not @has_advert(neighbor, piece)
  }
}

// A round has begun, in which a neighbor only goes without a slot for those who gave as much.
pub spec fn Peer.has_ranked_slots(self, before: Uploads) -> Bool {
  @uploads.is_next_round(before, @downloads.storage.credit) and every other: PeerId {
    if @could_serve(other) and not @uploads.has_slot(other) {
      @uploads.outranks(other, before, @downloads.storage.credit)
    }
  }
}

// The round goes on, and no new holder of a slot gave less than a neighbor who still waits.
pub spec fn Peer.has_filled_fairly(self, before: Uploads) -> Bool {
  credit = @downloads.storage.credit
  @uploads.is_same_round(before) and every holder: PeerId, other: PeerId {
    if @uploads.has_slot(holder)
        and not before.has_slot(holder)
        and @could_serve(other)
        and not @uploads.has_slot(other) {
      before.gift(holder, credit) >= before.gift(other, credit)
    }
  }
}

pub spec fn Peer.is_alone(self) -> Bool {
  @uploads.slots.is_empty() and every other: PeerId {
    not @knows(other) and not @downloads.pending.pipelines.has(other)
  }
}

// Gifts outlast a restart that misses no review, and none outlasts one that misses two.
pub spec fn Peer.has_aged_gifts(self, before: Peer, now: Duration) -> Bool {
  (now > before.next_review or @uploads.is_same_round(before.uploads))
    and (now <= before.next_review + 10s
      or identical(@uploads.credit_before, @downloads.storage.credit))
}

pub fn Peer.new(take storage: Storage, upload_slots: Size, take rng: Rng) -> Peer {
  proved require storage.is_as_it_started()
  claim identical(result.downloads.storage, storage)
  claim result.uploads.limit == upload_slots and result.next_review <= 10s

  // Peers review their slots at different times, or all their slots would change hands at once.
  next_review = tick_interval * rng.between(1, review_interval / tick_interval)
  uploads = Uploads(upload_slots, storage.layout)
  Peer { downloads: Downloads(storage, rng), uploads, next_review }
}

pub fn Peer.knows(self, other: PeerId) -> Bool { @neighbors.has(other) }

pub fn Peer.neighbor_count(self) -> Size { @neighbors.size }

// Returns the messages to send. Blocks aren't among them, since those wait for `next_upload`.
// `lag` is how long ago the block that the peer is receiving, if any, reached its link.
pub fn Peer.handle(edit self, input: Input, now: Duration, lag: Duration = 0s) -> List<Envelope> {
  claim every envelope in result { is_backed_by(@downloads.storage, envelope.message) }
  claim every envelope in result { envelope.message is not :block(_) }
  claim @uploads.slots.size <= @uploads.limit == old @uploads.limit

  claim if input is :received(sender, message) {
    accounts_for(old @downloads.storage, @downloads.storage, sender, message)
      and @heard_at(sender) == now
  } else {
    identical(@downloads.storage, old @downloads.storage)
  }

  // The adverts on record are just those received, until their sender falls silent or we restart.
  claim every neighbor: PeerId, piece: Piece {
    @has_advert(neighbor, piece)
      == if (old self).has_advert(neighbor, piece) {
        input is not :restart and not (input is :tick and (old self).is_silent(neighbor, now))
      } else {
        input is :received(sender, message) and sender == neighbor and advertises(message, piece)
      }
  }

  // The slots follow the credit that neighbors earned, and are shared out again every ten seconds.
  claim if input is :tick and now >= old @next_review {
    @has_ranked_slots(old @uploads) and @next_review == now + 10s
  } else if input is :restart {
    @is_alone()
      and @has_aged_gifts(old self, now)
      and @uploads.round == old @uploads.round
      and @next_review <= max(old @next_review, now + 10s)
  } else {
    @has_filled_fairly(old @uploads) and @next_review == old @next_review
  }

  // A tick gives up on every request that's long overdue.
  claim if input is :tick and lag >= 0s { @downloads.pending.has_none_overdue(now - lag) }

  match input {
    :tick => @tick(now, lag)
    :introduced(other) => @meet(other, now)
    :received(sender, message) => @receive(sender, message, now, lag)
    :restart => @restart(now)
  }

  replace(edit @outbox, [])
}

// Returns the block to send, now that the peer's link is free.
pub fn Peer.next_upload(edit self) -> Envelope? {
  claim if result is some(envelope) {
    envelope.message is :block(_) and (old @uploads).has_slot(envelope.to)
  }

  claim identical(@downloads, old @downloads) and @uploads.limit == old @uploads.limit
  claim every peer: PeerId { @uploads.has_slot(peer) == (old @uploads).has_slot(peer) }

  (to, request) = try @uploads.next()
  if not @downloads.storage.stored[request.block] { panic("only advertised pieces are requested") }
  Envelope { to, message: :block(request) }
}

fn Peer.send(edit self, to: PeerId, take message: Message) {
  proved require is_backed_by(@downloads.storage, message) and message is not :block(_)

  @outbox.push(Envelope { to, message })
}

fn Peer.send_status(edit self, to: PeerId) {
  @send(to, :status(@downloads.storage.complete, @uploads.has_slot(to)))
}

fn Peer.meet(edit self, other: PeerId, now: Duration) {
  if @knows(other) { return }
  @neighbors[other] = Neighbor { heard_at: now }
  @send_status(other)
}

fn Peer.receive(edit self, sender: PeerId, message: Message, now: Duration, lag: Duration) {
  claim accounts_for(old @downloads.storage, @downloads.storage, sender, message)
  claim @heard_at(sender) == now
  claim @has_filled_fairly(old @uploads)
  claim every neighbor: PeerId, piece: Piece {
    @has_advert(neighbor, piece)
      == ((old self).has_advert(neighbor, piece)
        or (sender == neighbor and advertises(message, piece)))
  }

  @meet(sender, now)
  @neighbors[sender].heard_at = now
  @neighbors[sender].is_stalled = false

  match message {
    :status(pieces, has_slot) => {
      @downloads.note_pieces(sender, pieces)
      if @neighbors[sender].gives_slot and not has_slot { @lose_slot(sender, [], now) }
      @neighbors[sender].gives_slot = has_slot
      @reconsider_slot(sender)
    }
    :have(piece) => {
      @downloads.note_piece(sender, piece)
      @reconsider_slot(sender)
    }
    :grant => @neighbors[sender].gives_slot = true
    :refuse(requests) => @lose_slot(sender, requests, now)
    :request(request) => {
      round_trip = (now - request.asked_at) * 2
      if round_trip >= distant_round_trip {
        @uploads.note_distant(sender, rounds_to_ask(round_trip))
      }

      if not @uploads.enqueue(sender, request) { @send(sender, :refuse([request])) }
    }
    :cancel(block) => @uploads.cancel(sender, block)
    :block(request) => @receive_block(sender, request, now, lag)
  }

  @ask(sender, now)
}

// A neighbor needs one round trip to ask, and may first have to wait for a refusal from elsewhere.
fn rounds_to_ask(round_trip: Duration) -> Size { round_trip * 3 / review_interval + 1 }

fn Peer.lose_slot(edit self, supplier: PeerId, refused: [Request], now: Duration) {
  @neighbors[supplier].gives_slot = false
  if @downloads.note_refused(supplier, refused).may_have_freed_blocks { @ask_everyone(now) }
}

fn Peer.receive_block(edit self, supplier: PeerId, request: Request, now: Duration, lag: Duration) {
  proved require @knows(supplier)
  claim accounts_for(old @downloads.storage, @downloads.storage, supplier, :block(request))
  claim @has_filled_fairly(old @uploads)
  claim identical(@downloads.availability.holdings, old @downloads.availability.holdings)

  arrival = @downloads.receive(supplier, request, now, lag)

  // What was advertised before is still backed.
  prove every piece: Piece {
    if is_backed_by(old @downloads.storage, :have(piece)) {
      is_backed_by(@downloads.storage, :have(piece))
    }
  }

  if arrival.stored is not :repeated { @stored_at = now }
  if arrival.also_asked is some(other) { @send(other, :cancel(request.block)) }
  if arrival.stored is :new_piece {
    piece = @downloads.storage.layout.piece_of(request.block)
    for neighbor in @neighbors.keys() { @send(neighbor, :have(piece)) }
    @fill_vacancies()
  }

  if arrival.revealed_loss or arrival.also_asked is not none { @ask_everyone(now) }
}

fn Peer.ask(edit self, supplier: PeerId, now: Duration) {
  claim @downloads.pending.has_none_newly_overdue(old @downloads.pending, now)

  if not @neighbors[supplier].can_be_asked() { return }
  while @downloads.next_request(supplier, now) is some(request) {
    @send(supplier, :request(request))
  }
}

// Those that have stalled least come first, or useless neighbors could pass a block round for good.
fn Peer.ask_everyone(edit self, now: Duration) {
  claim @downloads.pending.has_none_newly_overdue(old @downloads.pending, now)

  var neighbors = @neighbors.keys()
  if not @downloads.pending.unasked.is_empty() {
    neighbors.sort_by_int(each => @downloads.pending.pipelines.get(each)?.backoff else 1)
  }

  for neighbor in neighbors { @ask(neighbor, now) }
}

// A neighbor that has nothing else to send takes over what slower ones have kept waiting.
fn Peer.move_late_requests(edit self, now: Duration) {
  claim @downloads.pending.has_none_newly_overdue(old @downloads.pending, now)

  for helper in @neighbors.keys() {
    if not @neighbors[helper].can_be_asked() { continue }
    while @downloads.drop_late(helper, now) is some((supplier, request)) {
      @send(supplier, :cancel(request.block))
      @ask(helper, now)
      @ask(supplier, now)
    }
  }
}

// A neighbor needn't ask for a slot, since its adverts show whether it lacks a piece of ours.
fn Peer.wants_slot(self, neighbor: PeerId) -> Bool {
  not @downloads.availability.holds_all(neighbor, @downloads.storage.complete)
}

fn Peer.wanting_slots(self) -> List<PeerId> {
  claim every neighbor: PeerId {
    if @could_serve(neighbor) { result.has(neighbor) }
  }

  @neighbors.keys().filter(each => @wants_slot(each))
}

// A slot is only left free when nobody else wants it, so most adverts need no search.
fn Peer.reconsider_slot(edit self, neighbor: PeerId) {
  claim @has_filled_fairly(old @uploads)

  if not @wants_slot(neighbor) {
    was_full = not @uploads.has_vacancy()
    slot = @uploads.revoke(neighbor) else return
    @send(neighbor, :refuse(slot.queue.requests.into_list()))
    if was_full { @fill_vacancies() }
  } else if @uploads.has_vacancy() and not @uploads.has_slot(neighbor) {
    @fill_vacancies()
  }
}

fn Peer.fill_vacancies(edit self) {
  claim @has_filled_fairly(old @uploads)
  claim if not (old @uploads).has_vacancy() { identical(@uploads, old @uploads) }
  claim every peer: PeerId {
    if (old @uploads).has_slot(peer) { @uploads.has_slot(peer) }
  }

  if not @uploads.has_vacancy() { return }
  granted = @uploads.fill_vacancies(@wanting_slots(), @downloads.storage.credit)
  for neighbor in granted { @send(neighbor, :grant) }
}

fn Peer.review_slots(edit self) {
  claim @has_ranked_slots(old @uploads)

  review = @uploads.review(@wanting_slots(), @downloads.storage.credit)
  for neighbor, slot in review.revoked { @send(neighbor, :refuse(slot.queue.requests.into_list())) }
  for neighbor in review.granted { @send(neighbor, :grant) }
}

fn Peer.forget(edit self, neighbor: PeerId) {
  claim every peer: PeerId {
    if @uploads.has_slot(peer) { (old @uploads).has_slot(peer) }
  }

  claim every peer: PeerId, at: Duration {
    @downloads.pending.is_overdue(peer, at)
      == (peer != neighbor and (old @downloads).pending.is_overdue(peer, at))
  }

  _ = @neighbors.swap_remove(neighbor)
  _ = @uploads.revoke(neighbor)
  @downloads.forget(neighbor)
}

// The reviews keep their times, or peers that came back together would all hold them at once.
fn Peer.restart(edit self, now: Duration) {
  claim @is_alone() and @has_aged_gifts(old self, now) and @uploads.round == old @uploads.round
  claim @next_review <= max(old @next_review, now + 10s)

  neighbors = @neighbors.keys()
  for at, neighbor in neighbors {
    invariant every peer: PeerId { neighbors[at..].has(peer) or not @knows(peer) }

    @forget(neighbor)
  }

  missed = if now > @next_review { (now - @next_review - 1us) / review_interval + 1 } else { 0 }
  @next_review += review_interval * missed
  @uploads.restart(missed, @downloads.storage.credit)
}

fn Peer.cancel_stalled(edit self, neighbor: PeerId, as_of: Duration) {
  claim every peer: PeerId {
    @downloads.pending.is_overdue(peer, as_of)
      == (peer != neighbor and (old @downloads).pending.is_overdue(peer, as_of))
  }

  for request in @downloads.drop_stalled(neighbor, as_of) {
    @neighbors[neighbor].is_stalled = true
    @send(neighbor, :cancel(request.block))
  }
}

fn Peer.check_neighbors(edit self, now: Duration, lag: Duration) {
  claim @has_dropped_silent(old self, now)
  claim @downloads.pending.has_none_overdue(now - lag)
  claim every peer: PeerId {
    if @uploads.has_slot(peer) { (old @uploads).has_slot(peer) }
  }

  neighbors = @neighbors.keys()
  for at, neighbor in neighbors {
    invariant every peer: PeerId {
      neighbors[at..].has(peer) or not @downloads.pending.is_overdue(peer, now - lag)
    }

    invariant every peer: PeerId {
      @heard_at(peer)
        == if neighbors[..at].has(peer) and (old self).is_silent(peer, now) {
          none
        } else {
          (old self).heard_at(peer)
        }
    }

    invariant every peer: PeerId, piece: Piece {
      @has_advert(peer, piece)
        == ((old self).has_advert(peer, piece)
          and not (neighbors[..at].has(peer) and (old self).is_silent(peer, now)))
    }

    if now - @neighbors[neighbor].heard_at >= max_silence {
      @forget(neighbor)
    } else {
      // An answer may be queued on our own link, and asking again would only lengthen that queue.
      @cancel_stalled(neighbor, as_of: now - lag)
    }
  }
}

fn Peer.tick(edit self, now: Duration, lag: Duration) {
  claim identical(@downloads.storage, old @downloads.storage)
  claim @has_dropped_silent(old self, now)
  claim if now >= old @next_review {
    @has_ranked_slots(old @uploads) and @next_review == now + 10s
  } else {
    @has_filled_fairly(old @uploads) and @next_review == old @next_review
  }

  claim if lag >= 0s { @downloads.pending.has_none_overdue(now - lag) }

  @check_neighbors(now, lag)
  if now >= @next_review {
    @next_review = now + review_interval
    @review_slots()
  }

  @fill_vacancies()
  if now >= @next_status {
    @next_status = now + status_interval
    for neighbor in @neighbors.keys() { @send_status(neighbor) }
  }

  @ask_everyone(now)

  // While our own link is busy, a late answer may be queued on it.
  if lag == 0s { @move_late_requests(now) }
}
