// Checks the rules on whole runs, and the outcome and the report against each peer's traffic.
import printf
import random { Rng }
import ./absences { Absence }
import ./helpers { everyone_finished, pick }
import ./messages { Request }
import ./outcome { Outcome, PeerOutcome }
import ./record { File, Record }
import ./report
import ./scenario { PeerSettings, Scenario }
import ./layout { Layout }
import ./swarm
import ./world { Traffic }
import ./timetable { Timetable, arrivals, is_away, is_ever_away }
import ./units { Loss, Speed }

// The last piece has one whole block and one short one.
const eight_pieces = File { blocks: 23, blocks_per_piece: 3, last_block_bytes: 500 }

fn planned_departure(settings: PeerSettings, record: Record) -> Duration? {
  var times = List<Duration>()
  if settings.leaves_at is some(at) { times.push(at) }
  if settings.leaves_after_finishing is some(stay) and record.finished_at() is some(at) {
    times.push(max(at, arrivals(settings)[0]) + stay)
  }

  times.min()
}

// The blocks that one direction of a link has carried without a pause.
data Streak { since: Duration = 0s, bits: Int = 0 }

fn Streak.end(self, speed: Speed) -> Duration {
  @since + (@bits * 1_000_000).ceil_div(speed.bits_per_second) * 1us
}

// Returns when the block is through.
fn Streak.add(edit self, speed: Speed, at: Duration, bytes: Int) -> Duration {
  if at > @end(speed) { self = Streak { since: at } }
  @bits += bytes * 8
  @end(speed)
}

data Upload { sender: Size, began_at: Duration, done_at: Duration, bytes: Int }

// Matches each block that's received with one that was sent.
data Transit {
  file: File,
  uploads: List<Upload> = [],
  // by sender, receiver, request, and when the block should reach its receiver's link
  due: Map<(Size, Size, Request, Duration), Upload> = Map(),
  // when the next block reached each link, by the lag that a tick reported
  queued_at: Map<Size, Duration> = Map(),
  sending: Map<Size, Streak> = Map(),
  receiving: Map<Size, Streak> = Map(),
}

fn Transit.watch(edit self, peers: [PeerSettings], now: Duration, id: Size, traffic: Traffic) {
  check_online(peers, now, id, traffic)
  if traffic is :output(envelope) and envelope.message is :block(request) {
    latency = peers[id].latency + peers[envelope.to].latency
    bytes = @file.bytes_in(request.block)
    done_at = @sending.get_or_insert(id, Streak {}).add(peers[id].upload, now, bytes)
    upload = Upload { sender: id, began_at: now, done_at, bytes }
    @uploads.push(upload)
    @due[(id, envelope.to, request, done_at + latency)] = upload
  } else if traffic is :input(:received(sender, :block(request)), lag) {
    upload = @due.swap_remove((sender, id, request, now - lag)) else panic("this block isn't due")
    expect not is_ever_away(peers[sender], upload.began_at, upload.done_at)
    expect not is_ever_away(peers[id], upload.began_at, now)
    expect now
      == @receiving.get_or_insert(id, Streak {}).add(peers[id].download, now - lag, upload.bytes)
    if @queued_at.swap_remove(id) is some(at) { expect at == now - lag }
  } else if traffic is :input(:tick, lag) and lag != 0s {
    expect @queued_at.get_or_insert(id, now - lag) == now - lag
  } else if traffic is :input(:restart, _) {
    _ = @queued_at.swap_remove(id)
    _ = @sending.swap_remove(id)
    _ = @receiving.swap_remove(id)
  }
}

// Nothing goes into or out of an offline peer, and nothing gets through an outage at either end.
fn check_online(peers: [PeerSettings], now: Duration, id: Size, traffic: Traffic) {
  expect not is_away(peers[id], now)
  if traffic is :input(:introduced(other), _) { expect not is_away(peers[other], now) }

  :input(:received(sender, _), lag) = traffic else return
  sent_at = now - lag - peers[id].latency - peers[sender].latency
  expect not is_away(peers[sender], sent_at)
  expect not is_ever_away(peers[id], sent_at, now)
}

fn audited_run(
  file: File,
  unnamed: List<PeerSettings>,
  neighbors: Size,
  give_up_after: Duration,
  seed: Int,
) -> Outcome {
  peers = List.filled_by(unnamed.size, id => PeerSettings { ..unnamed[id], name: "peer-{id}" })
  layout = Layout {
    file_bytes: file.bytes(),
    block_bytes: 1000,
    blocks_per_piece: file.blocks_per_piece,
  }

  var records = peers.map(peer => Record(file, peer.starts_with, peer.upload_slots))
  var active_at = List.filled(peers.size, 0s), transit = Transit { file }
  outcome = swarm.run_watched(
    Scenario { layout, neighbors, give_up_after, peers },
    seed,
    (now, id, traffic) => {
      active_at[id] = now
      transit.watch(peers, now, id, traffic)
      records[id].watch(now, traffic)
    },
  )

  for id, record in records {
    expect active_at[id] <= (planned_departure(peers[id], record) else outcome.ended_at)
    uploads = transit.uploads.filter(each => each.sender == id)
    check_peer(outcome.peers[id], peers[id], record, uploads, outcome.ended_at)
  }

  var remaining = List<Record>(), lost = List<Size>()
  for id, record in records {
    if outcome.peers[id].left_at is none { remaining.push(record) }
  }

  for piece in 0..file.pieces() {
    holders = remaining.count(record => record.holds(piece))
    if holders == 0 { lost.push(piece) }
    if outcome.ending is :nothing_left_to_fetch { expect holders == 0 or holders == remaining.size }
  }

  expect outcome.disappeared() == lost
  left_at = outcome.peers.map(peer => peer.left_at)
  times = Timetable { peers, file_bytes: file.bytes(), left_at, ended_at: outcome.ended_at }
  for id, record in records {
    check_attendance(outcome.peers[id], id, record, times, neighbors)
  }

  expect outcome.waited == times.waited(records, file.pieces())

  // Only in a lull does a peer that stays online miss a tick, or restart.
  expect times.time_neglected(records, file.pieces()) == 0s
  for id, record in records {
    returns = times.came_online(id)
    expect record.restarts.all(at => returns.has(at) or times.is_lull(records, file.pieces(), at))
  }

  if outcome.ending is :gave_up(after) {
    expect after == give_up_after
    check_giving_up(after, records, times)
  }

  check_report(outcome, records, lost)
  outcome
}

fn check_attendance(
  peer: PeerOutcome,
  id: Size,
  record: Record,
  times: Timetable,
  neighbors: Size,
) {
  settings = times.peers[id]
  expect peer.has_absences == (settings.joins_at > 0s or not settings.outages.is_empty())
  expect peer.joined_at == times.came_online(id).first()
  expect peer.time_offline == times.time_offline(id)

  // Each time it comes online, it restarts and is introduced at once.
  returns = times.came_online(id).filter(at => at > 0s)
  for at in returns.filter(each => times.remains(id, each)) {
    others = times.ids().count(other => other != id and times.is_online(other, at))
    expect record.restarts.has(at)
    expect record.introductions.count(each => each.0 == at) >= min(neighbors, others)
  }

  for (at, other) in record.introductions { expect times.remains(other, at - 1us) }
}

fn check_giving_up(after: Duration, records: [Record], times: Timetable) {
  end = times.ended_at
  expect times.ids().all(id => times.is_online(id, end) or not times.remains(id, end))

  stored = records.map(record => record.stored_at)
  drought = end - ((stored + times.ids().flat_map(id => times.came_online(id))).max() else 0s)
  was_kept_waiting = times.ids().any(id => {
    times.left_at[id] == end and is_away(times.peers[id], end - 1us)
  })

  expect after <= drought and (drought <= after + 1s or was_kept_waiting)
}

fn check_peer(
  peer: PeerOutcome,
  settings: PeerSettings,
  record: Record,
  uploads: [Upload],
  ended_at: Duration,
) {
  expect peer.name == settings.name
    and peer.had_file == (settings.starts_with == peer.storage.layout.file_bytes)
  expect peer.upload_slots == settings.upload_slots
  expect peer.finished_at == record.finished_at()
  expect peer.bytes_repeated() == record.repeated_bytes
  expect peer.storage.credit == record.earned
  if peer.finished_at is not none {
    expect record.initial_bytes + record.earned.values().sum() == peer.storage.layout.file_bytes
  }

  // Whoever is due to leave by the end has left, unless it finished at that very moment.
  departure = planned_departure(settings, record)
  if peer.left_at is some(at) {
    expect departure == at and at <= ended_at
  } else if departure is some(at) {
    expect at > ended_at or (at == ended_at and not peer.had_file and peer.finished_at == at)
  }

  // An upload that's due at the very end may or may not happen first.
  end = peer.left_at else ended_at
  sent = uploads.filter(each => not is_ever_away(settings, each.began_at, each.done_at))
  expect sent.filter(each => each.done_at < end).sum(each => each.bytes) <= peer.bytes_sent
  expect sent.filter(each => each.done_at <= end).sum(each => each.bytes) >= peer.bytes_sent

  // No link beats its speed.
  micros = i128(ended_at.micros())
  expect peer.bytes_sent * 8_000_000 <= settings.upload.bits_per_second * micros
  expect peer.bytes_received * 8_000_000 <= settings.download.bits_per_second * micros
}

fn size(bytes: Int) -> Text { printf.format_size(bytes, :binary) }

fn seconds(at: Duration) -> Text { "{at.float_seconds().to_fixed(2)}s" }

// Of the outcome, this trusts only what `audited_run` has checked.
fn check_report(outcome: Outcome, records: [Record], lost: [Size]) {
  lines = report.render(outcome).lines().map(line => line.words().list().join(" "))
  var downloads = 0, finishes = List<Duration>()
  for id, record in records {
    peer = outcome.peers[id]
    finished = if peer.had_file { "had file" } else { record.finished_at().map(seconds) else "no" }
    left = peer.left_at.map(seconds) else "-"
    times = if outcome.peers.any(each => each.has_absences) {
      "{peer.joined_at.map(seconds) else "-"} {finished} {left} {seconds(peer.time_offline)}"
    } else {
      "{finished} {left}"
    }

    amounts = "{size(peer.bytes_sent)} {size(record.repeated_bytes)}"
    expect lines[3 + id] == "peer-{id} {times} {record.pieces_held().with_commas()} {amounts}"
    if peer.had_file { continue }

    downloads += 1
    if record.finished_at() is some(at) { finishes.push(at) }
    shares = record.earned.keys()
      .sorted()
      .sorted_by(supplier => -record.earned[supplier])
      .map(supplier => "peer-{supplier} {size(record.earned[supplier])}")
    suppliers = if shares.is_empty() { "nobody" } else { shares.join(", ") }
    start = if record.initial_bytes == 0 {
      ""
    } else {
      ", and started with {size(record.initial_bytes)}"
    }

    expect lines.has("peer-{id} was supplied by {suppliers}{start}")
  }

  last = finishes.sorted().last().map(at => ", the last at {seconds(at)}") else ""
  expect lines.has(
    "{finishes.size} of {downloads.with_noun("download", "downloads")} finished{last}."
  )
  expect lines.has(
    "Peers waited {seconds(outcome.waited)} for pieces that only offline peers held."
  ) == (outcome.waited > 0s)
  expect lines.has("No piece disappeared from the swarm.") == lost.is_empty()
  expect lines.has("{lost.size.with_noun("piece", "pieces")} disappeared from the swarm:")
    != lost.is_empty()

  var listed = List<Size>()
  for id, peer in outcome.peers {
    at = peer.left_at else continue
    for piece in pieces_after(lines, "with peer-{id} at {seconds(at)}: ") {
      listed.push(piece)
      expect records[id].holds(piece)
      for other, record in records {
        if record.holds(piece) {
          expect outcome.peers[other].left_at is some(left) and left <= at
        }
      }
    }
  }

  expect listed.sorted() == lost
  check_stuck_line(lines, outcome, records)
}

fn check_stuck_line(lines: [Text], outcome: Outcome, records: [Record]) {
  var lacked = Set<Size>(), withheld = Set<Size>(), offered = Set<Size>()
  for id, peer in outcome.peers {
    if peer.left_at is not none { continue }
    for piece in 0..outcome.layout.piece_count() {
      if not records[id].holds(piece) {
        lacked.add(piece)
      } else if peer.upload_slots == 0 {
        withheld.add(piece)
      } else {
        offered.add(piece)
      }
    }
  }

  stuck = lacked.intersection(withheld).difference(offered).keys().sorted()
  expect lines.count(line => line.contains("held only")) == Int(not stuck.is_empty())
  gave_up = lines.find_where(line => line.starts_with("Gave up")) else return
  subject = if stuck.size == 1 { "1 piece is" } else { "{stuck.size} pieces are" }
  prefix = "{subject} held only by peers with no upload slots: "
  expect pieces_after([lines[gave_up + 1]], prefix) == stuck
}

// Reads a list such as "0, 2-4" from each line that has this prefix.
fn pieces_after(lines: [Text], prefix: Str) -> List<Size> {
  var pieces = List<Size>()
  for line in lines {
    list = line.strip_prefix(prefix) else continue
    for range in list.split_text(", ") {
      ends = range.split('-').map(end => end.to_int() else panic("not a piece"))
      for piece in ends[0]..=ends[ends.size - 1] { pieces.push(piece) }
    }
  }

  pieces
}

// A slow block takes 4 s, so its request stalls. A crawling one takes 40 s, which outlasts a round
// of slots and the longest backoff.
table Pace | bits_per_second: Int {
  crawling | 200
  slow     | 2000
  medium   | 20_000
  fast     | 1_000_000
}

table Distance | latency: Duration {
  none_at_all  | 0s
  near         | 20ms
  far          | 1500ms
}

type Few = Int where 0 <= it <= 3
type Seconds = Int where 0 <= it <= 90

data Member {
  upload: Pace,
  download: Pace,
  distance: Distance,
  tenths_lost: Few,
  slots: Few,
  leaves_at: Seconds?,
  stays_for: Seconds?,
}

type Members = List<Member> where it.size <= 6

fn Member.settings(self, starts_with: Size) -> PeerSettings {
  PeerSettings {
    name: "peer",
    starts_with,
    upload: Speed { bits_per_second: @upload.bits_per_second },
    download: Speed { bits_per_second: @download.bits_per_second },
    latency: @distance.latency,
    loss: Loss { percent: F64(@tenths_lost * 10) },
    upload_slots: @slots,
    leaves_at: @leaves_at.map(seconds => seconds * 1s),
    leaves_after_finishing: @stays_for.map(seconds => seconds * 1s),
  }
}

type BlockCount = Int where 1 <= it <= 40
type BlockBytes = Int where 1 <= it <= 1000

// Heavy loss can defeat many tries in a row, and each try on a crawling link takes minutes. Any
// other swarm has to get by with the default.
fn patience(members: [Member]) -> Duration {
  is_lossy = members.any(each => each.tenths_lost > 0)
  crawls = members.any(each => each.upload is :crawling)
  if not is_lossy { 10m } else if crawls { 3h } else { 30m }
}

test "any swarm keeps the rules, and is reported as it happened" (
  origin: Member,
  others: Members,
  extra_origins: Few,
  extra_neighbors: Few,
  shape: (BlockCount, BlockCount, BlockBytes)?,
  seed: Int,
) {
  check_any_swarm([origin] + others, [], extra_origins, extra_neighbors, shape, seed)
}

table Unit       | length: Duration {
  quarter_second | 250ms
  second         | 1s
  five_seconds   | 5s
  microsecond    | 1us
}

data Gap { member: u8, from: Seconds, from_unit: Unit, extra_length: Seconds, length_unit: Unit }
type Gaps = List<Gap> where it.size <= 12

// One that's from 0s becomes a late join.
fn Gap.add_to(self, edit peer: PeerSettings) {
  from = @from_unit.length * @from
  until = from + @length_unit.length * (1 + @extra_length)
  if @from == 0 { peer.joins_at = until } else { peer.outages.push(Absence { from, until }) }
}

test "any swarm keeps the rules across joins and outages, and is reported as it happened" (
  origin: Member,
  second: Member,
  others: Members,
  gap: Gap,
  gaps: Gaps,
  extra_origins: Few,
  extra_neighbors: Few,
  shape: (BlockCount, BlockCount, BlockBytes)?,
  seed: Int,
) {
  set_time_limit(120s)
  members = [origin, second] + others.first_items(5)
  check_any_swarm(members, [gap] + gaps, extra_origins, extra_neighbors, shape, seed)
}

// It's in half blocks, and wraps around to stay short of the file.
type Start = Int where 0 <= it < 80

test "any swarm keeps the rules when peers resume, and is reported as it happened" (
  origin: Member,
  second: Member,
  others: Members,
  starts: [Start; 7],
  gaps: Gaps,
  extra_neighbors: Few,
  shape: (BlockCount, BlockCount, BlockBytes)?,
  seed: Int,
) {
  set_time_limit(120s)
  members = [origin, second] + others.first_items(5)
  check_any_swarm(members, gaps, 0, extra_neighbors, shape, seed, starts)
}

fn check_any_swarm(
  members: [Member],
  gaps: [Gap],
  extra_origins: Few,
  extra_neighbors: Few,
  shape: (BlockCount, BlockCount, BlockBytes)?,
  seed: Int,
  starts: [Start] = [],
) {
  file = shape.map(((blocks, blocks_per_piece, last_block_bytes)) => {
    File { blocks, blocks_per_piece, last_block_bytes }
  }) else eight_pieces

  var peers = List.filled_by(
    members.size,
    id => members[id].settings(if id <= extra_origins { file.bytes() } else { 0 }),
  )
  for gap in gaps { gap.add_to(edit peers[gap.member % members.size]) }
  for id, edit peer in peers {
    if peer.starts_with == 0 and starts.get(id) is some(start) {
      peer.starts_with = start * 500 % file.bytes()
    }
  }

  // Unless someone withholds it, every piece that survives reaches everyone who stays.
  is_withheld = peers.any(peer => peer.upload_slots == 0)
  give_up_after = if is_withheld { 30m } else { patience(members) }
  outcome = audited_run(file, peers, 1 + extra_neighbors, give_up_after, seed)
  expect is_withheld or outcome.ending == :nothing_left_to_fetch
}

// Generated lists are short, so larger swarms are drawn from a seed. A block takes up to 10 s, and
// about half of the peers plan to leave.
fn drawn_peer(edit rng: Rng, file: File, is_origin: Bool) -> PeerSettings {
  speeds = [800, 8000, 20_000, 100_000, 1_000_000]
  PeerSettings {
    name: "peer",
    starts_with: if is_origin or rng.chance(0.05) { file.bytes() } else { 0 },
    upload: Speed { bits_per_second: pick(edit rng, speeds) },
    download: Speed { bits_per_second: pick(edit rng, speeds) },
    latency: pick(edit rng, Distance.all).latency,
    loss: Loss { percent: pick(edit rng, [0.0, 1.0, 5.0]) },
    upload_slots: pick(edit rng, [1, 2, 4, 8]),
    leaves_at: if rng.chance(0.3) { rng.below(600_000) * 1ms } else { none },
    leaves_after_finishing: if rng.chance(0.3) { rng.below(90) * 1s } else { none },
  }
}

// Half of the peers join late, and each has up to four outages of 1 us to ten minutes.
fn draw_absences(edit rng: Rng, edit peer: PeerSettings) {
  if rng.chance(0.5) { peer.joins_at = rng.below(1200) * 250ms }
  for _ in 0..rng.below(5) {
    from = rng.below(1600) * 250ms
    until = from + pick(edit rng, [1us, 250ms, 3s, 12s, 29s, 45s, 10m])
    peer.outages.push(Absence { from, until })
  }
}

fn check_drawn_swarm(
  peer_count: Size,
  blocks: Size,
  seed: Int,
  has_absences: Bool = false,
  resumes: Bool = false,
) {
  var rng = random.new(seed)
  file = File { blocks, blocks_per_piece: pick(edit rng, [1, 3, 16, 100]), last_block_bytes: 1 }
  var peers = List.filled_by(peer_count, id => drawn_peer(edit rng, file, is_origin: id == 0))
  if has_absences {
    for edit peer in peers { draw_absences(edit rng, edit peer) }
  }

  for edit peer in peers {
    if resumes and peer.starts_with == 0 and rng.chance(0.7) {
      peer.starts_with = rng.below(file.bytes())
    }
  }

  neighbors = pick(edit rng, [1, 3, 8])
  expect audited_run(file, peers, neighbors, 10m, seed).ending == :nothing_left_to_fetch
}

test "a long download keeps the rules, and never gives up" (seed: Int) {
  set_time_limit(120s)
  check_drawn_swarm(peer_count: 4, blocks: 600, seed: seed)
}

test "a large swarm keeps the rules, and never gives up" (seed: Int) {
  set_time_limit(120s)
  check_drawn_swarm(peer_count: 40, blocks: 60, seed: seed)
}

test "a long download keeps the rules across joins and outages" (seed: Int) {
  set_time_limit(120s)
  check_drawn_swarm(peer_count: 4, blocks: 600, seed: seed, has_absences: true)
}

test "a large swarm keeps the rules across joins and outages" (seed: Int) {
  set_time_limit(120s)
  check_drawn_swarm(peer_count: 40, blocks: 60, seed: seed, has_absences: true)
}

test "a long download keeps the rules when peers resume" (has_absences: Bool, seed: Int) {
  set_time_limit(120s)
  check_drawn_swarm(4, blocks: 600, seed: seed, has_absences: has_absences, resumes: true)
}

test "a large swarm keeps the rules when peers resume" (has_absences: Bool, seed: Int) {
  set_time_limit(120s)
  check_drawn_swarm(40, blocks: 60, seed: seed, has_absences: has_absences, resumes: true)
}

test "a swarm with windows of hundreds of blocks keeps the rules" {
  set_time_limit(120s)
  file = File { blocks: 3000, blocks_per_piece: 100, last_block_bytes: 1 }
  far = PeerSettings { name: "peer", latency: 400ms, loss: Loss { percent: 1.0 } }
  peers: List<PeerSettings> = [
    PeerSettings { ..far, starts_with: file.bytes(), upload_slots: 1 },
    far,
    far,
  ]
  expect audited_run(file, peers, 8, 10m, seed: each(1..4)).ending == :nothing_left_to_fetch
}

test "outages that wipe out hundreds of requests keep the rules" {
  set_time_limit(120s)
  file = File { blocks: 3000, blocks_per_piece: 100, last_block_bytes: 1 }
  far = PeerSettings { name: "peer", latency: 400ms, loss: Loss { percent: 1.0 } }
  var peers: List<PeerSettings> = [
    PeerSettings { ..far, starts_with: file.bytes(), upload_slots: 1 },
    far,
    far,
  ]
  until = 14s + each(1us, 2s)
  peers[each(0..3)].outages.push(Absence { from: 14s, until })
  expect audited_run(file, peers, 8, 10m, seed: 1).ending == :nothing_left_to_fetch
}

test "a swarm whose blocks take fractions of a microsecond keeps the rules" (seed: Int) {
  set_time_limit(120s)
  file = File { blocks: 300, blocks_per_piece: 16, last_block_bytes: 1 }
  var rng = random.new(seed)
  var peers = List.filled_by(4, id => PeerSettings {
    name: "peer",
    starts_with: if id == 0 { file.bytes() } else { 0 },
    upload: Speed { bits_per_second: rng.between(1, 400) * 1_000_000_000 },
    download: Speed { bits_per_second: rng.between(1, 400) * 1_000_000_000 },
    latency: rng.below(3) * 1us,
  })

  from = rng.below(50) * 1us
  peers[rng.below(4)].outages.push(Absence { from, until: from + 1us })
  expect audited_run(file, peers, 8, 10m, seed).ending == :nothing_left_to_fetch
}

type Latency = Int where 0 <= it <= 20_000  // in milliseconds
type Downloaders = Int where 1 <= it <= 12

fn check_sound_swarm(
  origin: Latency,
  others: Latency,
  downloaders: Size,
  slots: Size,
  seed: Int,
  gaps: [Gap] = [],
) {
  var peers = List.filled_by(1 + downloaders, id => PeerSettings {
    name: "peer",
    starts_with: if id == 0 { eight_pieces.bytes() } else { 0 },
    latency: (if id == 0 { origin } else { others }) * 1ms,
    upload_slots: slots,
  })

  for gap in gaps { gap.add_to(edit peers[gap.member % (1 + downloaders)]) }
  expect everyone_finished(audited_run(eight_pieces, peers, 8, 10m, seed))
}

test "over sound links of any length, everyone finishes" (
  origin: Latency,
  others: Latency,
  downloaders: Downloaders,
  extra_slots: Few,
  seed: Int,
) {
  set_time_limit(120s)
  check_sound_swarm(origin, others, downloaders, 1 + extra_slots, seed)
}

test "over sound links of any length, everyone finishes despite joins and outages" (
  origin: Latency,
  others: Latency,
  downloaders: Downloaders,
  extra_slots: Few,
  gap: Gap,
  gaps: Gaps,
  seed: Int,
) {
  set_time_limit(120s)
  check_sound_swarm(origin, others, downloaders, 1 + extra_slots, seed, [gap] + gaps)
}

test "a distant peer doesn't ask each supplier for its last block just as its turn there ends" {
  check_sound_swarm(5000, 5000, downloaders: 12, slots: 1, seed: 180)
  check_sound_swarm(19_667, 20_000, downloaders: 10, slots: 1, seed: 29_999_993)
}

// Everything here takes whole quarters of a second, so blocks, ticks and departures coincide.
test "those who leave at one moment leave together, whatever else happens then" {
  file = File { blocks: each(1..5), blocks_per_piece: 1, last_block_bytes: 1000 }
  speed = Speed { bits_per_second: 32_000 }
  quick = PeerSettings { name: "peer", upload: speed, download: speed, latency: 0s }
  stay = each(0..5) * 250ms
  peers: List<PeerSettings> = [
    PeerSettings { ..quick, starts_with: file.bytes() },
    PeerSettings { ..quick, leaves_after_finishing: stay },
    PeerSettings {
      ..quick,
      leaves_after_finishing: stay,
      download: Speed { bits_per_second: 16_000 },
    },
    PeerSettings { ..quick, loss: Loss { percent: 100.0 }, leaves_at: each(1..13) * 250ms },
  ]

  expect audited_run(file, peers, 3, 10m, seed: 1).ending == :nothing_left_to_fetch
}

test "joins, outages and departures keep the rules when they coincide with anything else" {
  file = File { blocks: 3, blocks_per_piece: 1, last_block_bytes: 1000 }
  speed = Speed { bits_per_second: 32_000 }
  quick = PeerSettings { name: "peer", upload: speed, download: speed, latency: 0s }
  stay = each(0s, 500ms, 1s)
  joins_at = each(0..4) * 500ms
  from = each(0..6) * 250ms
  until = from + each(250ms, 1s)
  var peers: List<PeerSettings> = [
    PeerSettings { ..quick, starts_with: file.bytes() },
    PeerSettings { ..quick, starts_with: file.bytes(), joins_at, leaves_after_finishing: stay },
    PeerSettings { ..quick, leaves_after_finishing: stay },
    PeerSettings { ..quick, joins_at },
  ]

  outage = Absence { from, until }
  peers[each(0..4)].outages.push(outage)
  expect audited_run(file, peers, 3, 10m, seed: 1).ending == :nothing_left_to_fetch
}

test "a wait of years keeps the rules, whoever comes and goes in it" {
  year = 24h * 365
  web = PeerSettings { name: "peer" }
  reboot = Absence { from: year, until: year + 90s }
  away = Absence { from: each(1ms, 20s), until: year * 2 }
  peers: List<PeerSettings> = [
    PeerSettings { ..web, starts_with: eight_pieces.bytes(), outages: [away] },
    PeerSettings { ..web, starts_with: eight_pieces.bytes(), upload_slots: 0 },
    PeerSettings { ..web, outages: [reboot] },
    PeerSettings { ..web, leaves_at: year + 1h },
    PeerSettings { ..web, loss: Loss { percent: 100.0 }, leaves_at: year * 3 + 5s },
    PeerSettings { ..web, joins_at: year * 3 },
  ]

  outcome = audited_run(eight_pieces, peers, 8, 10m, seed: each(1..4))
  expect outcome.ending == :nothing_left_to_fetch and outcome.ended_at < year * 3 + 1m
  expect outcome.peers[5].finished_at is not none
}

test "a crowded, lossy swarm keeps the rules while half of it leaves" {
  peers = List.filled_by(
    24,
    id => Member {
      upload: if id % 3 == 0 { :medium } else { :slow },
      download: :medium,
      distance: :near,
      tenths_lost: id % 3,
      slots: 3 - id % 4,
      leaves_at: if id % 2 == 1 { id * 3 } else { none },
      stays_for: none,
    }.settings(if id == 0 { eight_pieces.bytes() } else { 0 }),
  )

  outcome = audited_run(eight_pieces, peers, 4, 10m, seed: each(1..6))
  expect outcome.peers.all(peer => peer.finished_at is not none or peer.left_at is not none)
  expect outcome.peers.any(peer => peer.bytes_repeated() > 0)
}

test "a slow, lossy supplier isn't waited on for ever longer" {
  member = Member {
    upload: :slow,
    download: :fast,
    distance: :none_at_all,
    tenths_lost: 1,
    slots: 1,
    leaves_at: none,
    stays_for: none,
  }

  lossy = Member { ..member, distance: :near, tenths_lost: 3 }
  visitor = Member { ..member, upload: :fast, download: :medium, distance: :far, leaves_at: 3 }
  peers = [member.settings(eight_pieces.bytes()), lossy.settings(0), visitor.settings(0)]
  expect audited_run(eight_pieces, peers, 2, 10m, seed: 6).ending == :nothing_left_to_fetch
}
