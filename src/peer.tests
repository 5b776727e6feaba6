import bitset { BitSet }
import random
import ./layout { Block, Layout }

const two_pieces = Layout { file_bytes: 40, block_bytes: 10, blocks_per_piece: 2 }

fn empty_peer() -> Peer { Peer(Storage(two_pieces), 4, random.new(1)) }

fn offer(pieces: [Size], has_slot: Bool) -> Message { :status(BitSet.of(pieces), has_slot) }

fn request(block: Block, asked_at: Duration = 0s) -> Request { Request { block, asked_at } }

fn describe(envelope: Envelope) -> Text {
  words = match envelope.message {
    :status(pieces, has_slot) => "status {pieces.list()} {has_slot}"
    :have(piece) => "have {piece}"
    :grant => "grant"
    :refuse(requests) => "refuse {requests.map(each => each.block)}"
    :request(each) => "request {each.block}"
    :cancel(block) => "cancel {block}"
    :block(each) => "block {each.block}"
  }

  "{envelope.to}: {words}"
}

fn Peer.hears(edit self, sender: PeerId, message: Message, now: Duration = 0s) -> Text {
  @handle(:received(sender, message), now).map(describe).join(", ")
}

fn Peer.ticks(edit self, now: Duration) -> Text { @handle(:tick, now).map(describe).join(", ") }

test "a piece is requested once there's a slot, and advertised after its last block" {
  var peer = empty_peer()
  expect peer.hears(1, offer([1], has_slot: false)) == "1: status [] false"
  expect peer.hears(2, offer([], has_slot: false)) == "2: status [] false"
  expect peer.hears(1, :grant) == "1: request 2, 1: request 3"

  expect peer.hears(1, :block(request(2))) == ""
  expect peer.hears(1, :block(request(2))) == ""
  expect peer.hears(3, offer([1], has_slot: false)) == "3: status [] false"
  expect peer.hears(1, :block(request(3))) == "1: have 1, 2: have 1, 3: have 1, 2: grant"
}

test "stalled requests are canceled and made of another neighbor" {
  var peer = empty_peer()
  _ = peer.hears(1, offer([0], has_slot: true))
  _ = peer.hears(2, offer([0], has_slot: true))
  expect peer.ticks(1s) == ""
  expect peer.ticks(2s) == "1: cancel 0, 1: cancel 1, 2: request 0, 2: request 1"
  expect peer.hears(1, :block(request(0)), 3s) == "2: cancel 0"
}

test "a stalled neighbor is asked again only once it's heard from" {
  var peer = empty_peer()
  _ = peer.hears(1, offer([0], has_slot: true))
  expect peer.ticks(2s) == "1: cancel 0, 1: cancel 1"
  expect peer.ticks(3s) == ""
  expect peer.hears(1, offer([0], has_slot: true), 4s) == "1: request 0, 1: request 1"
}

test "a request doesn't stall while its answer may be queued on the peer's own link" {
  var peer = empty_peer()
  _ = peer.hears(1, offer([0], has_slot: true))
  expect peer.handle(:tick, 3s, lag: 1001ms).is_empty()
  expect peer.handle(:tick, 4s, lag: 2s).map(describe).join(", ") == "1: cancel 0, 1: cancel 1"
}

// Neighbor 1 took 10 s to send block 0, so its requests, for blocks 1 to 3, are given 30 s.
fn behind_slow_supplier() -> Peer {
  var peer = empty_peer()
  _ = peer.ticks(10s)
  _ = peer.hears(1, offer([0], has_slot: true), 10s)
  _ = peer.hears(1, :block(request(0, 10s)), 20s)
  expect peer.hears(1, :have(1), 20s) == "1: request 2, 1: request 3"
  _ = peer.ticks(20s)
  peer
}

test "an idle neighbor takes over a slow one's requests once they've waited as long as it would" {
  var peer = behind_slow_supplier()
  _ = peer.hears(1, :block(request(1, 10s)), 20s)
  _ = peer.hears(2, offer([0, 1], has_slot: true), 20s)
  expect peer.ticks(21s) == ""
  expect peer.handle(:tick, 22s, lag: 1ms).is_empty()
  expect peer.ticks(22s) == "1: cancel 2, 2: request 2, 1: cancel 3, 2: request 3"

  // If the helper is no better, they go back.
  expect peer.ticks(23s) == ""
  expect peer.ticks(24s) == "2: cancel 2, 2: cancel 3, 1: request 2, 1: request 3"
}

test "a neighbor only takes over if it gives a slot and holds the piece" {
  var peer = behind_slow_supplier()
  _ = peer.hears(1, :block(request(1, 10s)), 20s)
  _ = peer.hears(2, each(offer([0, 1], has_slot: false), offer([0], has_slot: true)), 20s)
  expect peer.ticks(22s) == ""
}

test "a neighbor only takes over if it has room for all of the other's requests" {
  var peer = behind_slow_supplier()
  _ = peer.hears(2, offer([0, 1], has_slot: true), 20s)
  expect peer.ticks(22s) == ""
}

test "only a slot's holder is served, and it gives the slot up when it has everything" {
  var peer = Peer(Storage(two_pieces, starts_with: 40), 1, random.new(1))
  expect peer.hears(1, offer([0], has_slot: false)) == "1: status [0, 1] false, 1: grant"
  expect peer.hears(2, offer([], has_slot: false)) == "2: status [0, 1] false"
  expect peer.hears(2, :request(request(0))) == "2: refuse [0]"
  expect peer.hears(1, :request(request(2))) == ""
  expect peer.next_upload().map(describe) == "1: block 2"
  expect peer.next_upload() is none

  expect peer.hears(1, :have(1)) == "1: refuse [], 2: grant"
}

test "only a neighbor with a round trip of 5 s or more keeps a slot that it has just used" {
  (one_way, holder) = each((2499ms, 2), (2500ms, 1))
  var peer = Peer(Storage(two_pieces, starts_with: 40), 1, random.new(1))
  for neighbor in [1, 2] { _ = peer.hears(neighbor, offer([], has_slot: false)) }
  _ = peer.hears(1, :request(request(0)), one_way)
  expect peer.next_upload().map(describe) == "1: block 0"
  _ = peer.ticks(10s)
  expect peer.uploads.has_slot(holder)
}

test "a silent neighbor is forgotten, along with its pieces and its slot" {
  var peer = Peer(Storage(two_pieces, starts_with: 40), 1, random.new(1))
  _ = peer.hears(1, offer([0], has_slot: false))
  expect peer.ticks(29s) == "1: status [0, 1] true"
  _ = peer.ticks(30s)
  expect not peer.knows(1) and peer.uploads.slots.is_empty()
  expect peer.downloads.availability.copies == [0, 0]
}

test "a peer restarts with its blocks and their suppliers, and nothing else" {
  var peer = empty_peer()
  _ = peer.hears(1, offer([0], has_slot: true))
  for block in [0, 1] { _ = peer.hears(1, :block(request(block))) }
  _ = peer.hears(2, offer([1], has_slot: true))
  _ = peer.hears(2, :block(request(2)))
  _ = peer.hears(2, :request(request(0)))
  stored = peer.downloads.storage

  expect peer.handle(:restart, 1ms).is_empty()
  expect peer.downloads.storage.stored == [true, true, true, false]
  expect peer.downloads.storage.credit == stored.credit
  expect peer.neighbor_count() == 0 and peer.downloads.availability.copies == [0, 0]
  expect peer.uploads.slots.is_empty() and peer.next_upload() is none
  expect peer.hears(3, offer([0, 1], has_slot: true), 2ms) == "3: status [0] false, 3: request 3"
}

test "a block that was asked for before a restart is still welcome" {
  var peer = empty_peer()
  expect peer.hears(1, offer([0], has_slot: true)).ends_with("1: request 0, 1: request 1")
  _ = peer.handle(:restart, 1s)
  expect peer.hears(1, :block(request(0)), 2s) == "1: status [] false"
  expect peer.hears(1, offer([0], has_slot: true), 3s) == "1: request 1"
}

test "a restart doesn't move the times of a peer's reviews" {
  var peer = empty_peer()
  first = peer.next_review
  (late_by, moved_by) = each((-1s, 0s), (0s, 0s), (1us, 10s), (10s, 10s), (24h + 1s, 24h + 10s))
  _ = peer.handle(:restart, first + late_by)
  expect peer.next_review == first + moved_by
}

test "a peer shares the whole pieces that it started with, and keeps the rest across a restart" {
  var peer = Peer(Storage(two_pieces, starts_with: 30), 4, random.new(1))
  expect peer.hears(1, offer([], has_slot: false)) == "1: status [0] false, 1: grant"
  _ = peer.handle(:restart, 1s)
  expect peer.hears(2, offer([0, 1], has_slot: true), 2s) == "2: status [0] false, 2: request 3"
  expect peer.hears(2, :block(request(3, 2s)), 3s) == "2: have 1"
  expect peer.downloads.storage.has_file() and peer.downloads.storage.credit.get(2) == 10
}
