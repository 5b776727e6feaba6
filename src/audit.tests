// Checks the rules on whole runs, from nothing but the traffic into and out of each peer. It keeps
// its own slow records, and calls none of the peers' code.
import ./messages { Message }
import ./outcome { Outcome }
import ./scenario { Group, Scenario }
import ./layout { Layout }
import ./swarm { Traffic }
import ./units { Loss, Span, Speed }

// Eight pieces of three blocks, except that the last has one whole block and one short one.
const file_bytes = 22_500
const block_count = 23
const piece_count = 8

fn bytes_in(block: Int) -> Int {
  if block == 22 { 500 } else { 1000 }
}

data Record {
  had_file: Bool,
  slot_limit: Int,
  first_supplier: Map<Int, Int> = Map(),  // by block
  repeated_bytes: Int = 0,
  finished_at: Duration? = none,
  started: Set<Int> = Set(),
  adverts: Map<Int, Set<Int>> = Map(),  // by neighbor
  heard_at: Map<Int, Duration> = Map(),
  slots: Set<Int> = Set(),
  arriving: Int? = none,  // the piece of the block that's being handled
}

fn Record.holds(self, piece: Int) -> Bool {
  for block in piece * 3..min(piece * 3 + 3, block_count) {
    if not @had_file and not @first_supplier.has(block) { return false }
  }

  piece < piece_count
}

fn Record.copies(self, piece: Int) -> Int { @adverts.count((_, pieces) => pieces.has(piece)) }

fn Record.watch(edit self, now: Duration, traffic: Traffic) {
  if traffic is :input(input, _) {
    @arriving = if input is :received(_, :block(request)) { request.block / 3 } else { none }
  }

  match traffic {
    :input(:tick, _) => for neighbor in @heard_at.keys() {
      if now - @heard_at[neighbor] < 30s { continue }
      _ = @heard_at.swap_remove(neighbor)
      _ = @adverts.swap_remove(neighbor)
      _ = @slots.swap_remove(neighbor)
    }
    :input(:introduced(other), _) => @heard_at[other] = now
    :input(:received(sender, message), _) => @hear(now, sender, message)
    :output(envelope) => @check_sent(envelope.to, envelope.message)
  }
}

fn Record.hear(edit self, now: Duration, sender: Int, message: Message) {
  @heard_at[sender] = now
  match message {
    :status(pieces, _) => for piece in pieces.list() {
      @adverts.get_or_insert(sender, Set()).add(piece)
    }
    :have(piece) => @adverts.get_or_insert(sender, Set()).add(piece)
    :block(request) => if @first_supplier.has(request.block) {
      @repeated_bytes += bytes_in(request.block)
    } else {
      @first_supplier[request.block] = sender
      if @first_supplier.size == block_count { @finished_at = now }
    }
    :grant | :refuse(_) | :request(_) | :cancel(_) => {}
  }
}

fn Record.check_sent(edit self, to: Int, message: Message) {
  match message {
    :status(pieces, has_slot) => {
      // A peer greets a stranger before it stores the stranger's block.
      for piece in 0..=piece_count {
        expect if pieces.has(piece) {
          @holds(piece)
        } else {
          not @holds(piece) or @arriving == piece
        }
      }

      expect has_slot == @slots.has(to)
    }
    :have(piece) => expect @holds(piece)
    :grant => expect @slots.add(to) and @slots.size <= @slot_limit
    :refuse(_) => _ = @slots.swap_remove(to)
    :request(request) => {
      piece = request.block / 3
      expect @adverts[to].has(piece) and not @had_file and not @first_supplier.has(request.block)
      if @started.add(piece) {
        for other in @adverts[to] {
          expect @started.has(other) or @copies(piece) <= @copies(other)
        }
      }
    }
    :cancel(_) => {}
    :block(request) => expect @slots.has(to) and @holds(request.block / 3)
  }
}

fn audited_run(peers: List<Group>, neighbors: Size, seed: Int) -> Outcome {
  layout = Layout { file_bytes, block_bytes: 1000, blocks_per_piece: 3 }
  var records = peers.map(peer => Record { had_file: peer.has_file, slot_limit: peer.upload_slots })
  outcome = swarm.run_watched(
    Scenario { layout, neighbors, give_up_after: 30m, peers },
    seed,
    (now, id, traffic) => {
      if peers[id].leaves_at is some(departure) { expect now <= departure.duration }
      records[id].watch(now, traffic)
    },
  )

  for id, record in records {
    peer = outcome.peers[id]
    expect peer.finished_at == if record.had_file { 0s } else { record.finished_at }
    expect peer.bytes_repeated() == record.repeated_bytes

    var earned = Map<Size, Size>()
    for block, supplier in record.first_supplier {
      earned.get_or_insert(supplier, 0) += bytes_in(block)
    }

    expect peer.storage.credit == earned

    // No link beats its speed.
    micros = outcome.ended_at.micros()
    expect peer.bytes_sent * 8_000_000 <= peers[id].upload.bits_per_second * micros
    expect peer.bytes_received * 8_000_000 <= peers[id].download.bits_per_second * micros
  }

  var remaining = List<Record>()
  for id, record in records {
    if outcome.peers[id].left_at is none { remaining.push(record) }
  }

  for piece in 0..piece_count {
    holders = remaining.count(record => record.holds(piece))
    expect outcome.disappeared().has(piece) == (holders == 0)
    if outcome.ending is :nothing_left_to_fetch { expect holders == 0 or holders == remaining.size }
  }

  outcome
}

// At the slowest, a block takes four seconds, so its request stalls.
table Pace | bits_per_second: Int {
  slow     | 2000
  medium   | 20_000
  fast     | 1_000_000
}

table Distance | latency: Duration {
  none_at_all  | 0s
  near         | 20ms
  far          | 1500ms
}

type Few = Int where 0 <= it <= 3
type Seconds = Int where 0 <= it <= 90

data Member {
  upload: Pace,
  download: Pace,
  distance: Distance,
  tenths_lost: Few,
  slots: Few,
  leaves_at: Seconds?,
  stays_for: Seconds?,
}

type Members = List<Member> where it.size <= 6

fn Member.settings(self, has_file: Bool) -> Group {
  Group {
    name: "peer",
    has_file,
    upload: Speed { bits_per_second: @upload.bits_per_second },
    download: Speed { bits_per_second: @download.bits_per_second },
    latency: Span { duration: @distance.latency },
    loss: Loss { percent: F64(@tenths_lost * 10) },
    upload_slots: @slots,
    leaves_at: @leaves_at.map(seconds => Span { duration: seconds * 1s }),
    leaves_after_finishing: @stays_for.map(seconds => Span { duration: seconds * 1s }),
  }
}

test "any swarm keeps the rules, and is reported as it happened" (
  origin: Member,
  others: Members,
  extra_neighbors: Few,
  seed: Int,
) {
  peers = [origin.settings(has_file: true)] + others.map(each => each.settings(has_file: false))
  outcome = audited_run(peers, 1 + extra_neighbors, seed)

  // Unless someone withholds it, every piece that survives reaches everyone who stays.
  if peers.all(peer => peer.upload_slots > 0) { expect outcome.ending == :nothing_left_to_fetch }
}

test "a crowded, lossy swarm keeps the rules while half of it leaves" {
  peers = List.filled_by(
    24,
    id => Member {
      upload: if id % 3 == 0 { :medium } else { :slow },
      download: :medium,
      distance: :near,
      tenths_lost: id % 3,
      slots: 3 - id % 4,
      leaves_at: if id % 2 == 1 { id * 3 } else { none },
      stays_for: none,
    }.settings(has_file: id == 0),
  )

  outcome = audited_run(peers, 4, seed: each(1..6))
  expect outcome.peers.all(peer => peer.finished_at is not none or peer.left_at is not none)
  expect outcome.peers.any(peer => peer.bytes_repeated() > 0)
}

test "a slow, lossy supplier isn't waited on for ever longer" {
  member = Member {
    upload: :slow,
    download: :fast,
    distance: :none_at_all,
    tenths_lost: 1,
    slots: 1,
    leaves_at: none,
    stays_for: none,
  }

  lossy = Member { ..member, distance: :near, tenths_lost: 3 }
  visitor = Member { ..member, upload: :fast, download: :medium, distance: :far, leaves_at: 3 }
  peers = [member.settings(has_file: true), lossy.settings(false), visitor.settings(false)]
  expect audited_run(peers, 2, seed: 6).ending == :nothing_left_to_fetch
}
