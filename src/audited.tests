// Swarms of many kinds, each run under the checks of audit.tests.
import random { Rng }
import ./absences { Absence }
import ./audit { audited_run }
import ./helpers { everyone_finished, pick }
import ./record { File }
import ./scenario { PeerSettings }
import ./units { Loss, Speed }

// The last piece has one whole block and one short one.
const eight_pieces = File { blocks: 23, blocks_per_piece: 3, last_block_bytes: 500 }

// A slow block takes 4 s, so its request stalls. A crawling one takes 40 s, which outlasts a round
// of slots and the longest backoff.
table Pace | bits_per_second: Int {
  crawling | 200
  slow     | 2000
  medium   | 20_000
  fast     | 1_000_000
}

table Distance | latency: Duration {
  none_at_all  | 0s
  near         | 20ms
  far          | 1500ms
}

type Few = Int where 0 <= it <= 3
type Seconds = Int where 0 <= it <= 90

data Member {
  upload: Pace,
  download: Pace,
  distance: Distance,
  tenths_lost: Few,
  slots: Few,
  leaves_at: Seconds?,
  stays_for: Seconds?,
}

type Members = List<Member> where it.size <= 6

fn Member.settings(self, starts_with: Size) -> PeerSettings {
  PeerSettings {
    name: "peer",
    starts_with,
    upload: Speed { bits_per_second: @upload.bits_per_second },
    download: Speed { bits_per_second: @download.bits_per_second },
    latency: @distance.latency,
    loss: Loss { percent: F64(@tenths_lost * 10) },
    upload_slots: @slots,
    leaves_at: @leaves_at.map(seconds => seconds * 1s),
    leaves_after_finishing: @stays_for.map(seconds => seconds * 1s),
  }
}

type BlockCount = Int where 1 <= it <= 40
type BlockBytes = Int where 1 <= it <= 1000

// Heavy loss can defeat many tries in a row, and each try on a crawling link takes minutes. Any
// other swarm has to get by with the default.
fn patience(members: [Member]) -> Duration {
  is_lossy = members.any(each => each.tenths_lost > 0)
  crawls = members.any(each => each.upload is :crawling)
  if not is_lossy { 10m } else if crawls { 3h } else { 30m }
}

test "any swarm keeps the rules, and is reported as it happened" (
  origin: Member,
  others: Members,
  extra_origins: Few,
  extra_neighbors: Few,
  shape: (BlockCount, BlockCount, BlockBytes)?,
  seed: Int,
) {
  check_any_swarm([origin] + others, [], extra_origins, extra_neighbors, shape, seed)
}

table Unit       | length: Duration {
  quarter_second | 250ms
  second         | 1s
  five_seconds   | 5s
  microsecond    | 1us
}

data Gap { member: u8, from: Seconds, from_unit: Unit, extra_length: Seconds, length_unit: Unit }
type Gaps = List<Gap> where it.size <= 12

// One that's from 0s becomes a late join.
fn Gap.add_to(self, edit peer: PeerSettings) {
  from = @from_unit.length * @from
  until = from + @length_unit.length * (1 + @extra_length)
  if @from == 0 { peer.joins_at = until } else { peer.outages.push(Absence { from, until }) }
}

test "any swarm keeps the rules across joins and outages, and is reported as it happened" (
  origin: Member,
  second: Member,
  others: Members,
  gap: Gap,
  gaps: Gaps,
  extra_origins: Few,
  extra_neighbors: Few,
  shape: (BlockCount, BlockCount, BlockBytes)?,
  seed: Int,
) {
  set_time_limit(120s)
  members = [origin, second] + others.first_items(5)
  check_any_swarm(members, [gap] + gaps, extra_origins, extra_neighbors, shape, seed)
}

// It's in half blocks, and wraps around to stay short of the file.
type Start = Int where 0 <= it < 80

test "any swarm keeps the rules when peers resume, and is reported as it happened" (
  origin: Member,
  second: Member,
  others: Members,
  starts: [Start; 7],
  gaps: Gaps,
  extra_neighbors: Few,
  shape: (BlockCount, BlockCount, BlockBytes)?,
  seed: Int,
) {
  set_time_limit(120s)
  members = [origin, second] + others.first_items(5)
  check_any_swarm(members, gaps, 0, extra_neighbors, shape, seed, starts)
}

fn check_any_swarm(
  members: [Member],
  gaps: [Gap],
  extra_origins: Few,
  extra_neighbors: Few,
  shape: (BlockCount, BlockCount, BlockBytes)?,
  seed: Int,
  starts: [Start] = [],
) {
  file = shape.map(((blocks, blocks_per_piece, last_block_bytes)) => {
    File { blocks, blocks_per_piece, last_block_bytes }
  }) else eight_pieces

  var peers = List.filled_by(
    members.size,
    id => members[id].settings(if id <= extra_origins { file.bytes() } else { 0 }),
  )
  for gap in gaps { gap.add_to(edit peers[gap.member % members.size]) }
  for id, edit peer in peers {
    if peer.starts_with == 0 and starts.get(id) is some(start) {
      peer.starts_with = start * 500 % file.bytes()
    }
  }

  // Unless someone withholds it, every piece that survives reaches everyone who stays.
  is_withheld = peers.any(peer => peer.upload_slots == 0)
  give_up_after = if is_withheld { 30m } else { patience(members) }
  outcome = audited_run(file, peers, 1 + extra_neighbors, give_up_after, seed)
  expect is_withheld or outcome.ending == :nothing_left_to_fetch
}

// Generated lists are short, so larger swarms are drawn from a seed. A block takes up to 10 s, and
// about half of the peers plan to leave.
fn drawn_peer(edit rng: Rng, file: File, is_origin: Bool) -> PeerSettings {
  speeds = [800, 8000, 20_000, 100_000, 1_000_000]
  PeerSettings {
    name: "peer",
    starts_with: if is_origin or rng.chance(0.05) { file.bytes() } else { 0 },
    upload: Speed { bits_per_second: pick(edit rng, speeds) },
    download: Speed { bits_per_second: pick(edit rng, speeds) },
    latency: pick(edit rng, Distance.all).latency,
    loss: Loss { percent: pick(edit rng, [0.0, 1.0, 5.0]) },
    upload_slots: pick(edit rng, [1, 2, 4, 8]),
    leaves_at: if rng.chance(0.3) { rng.below(600_000) * 1ms } else { none },
    leaves_after_finishing: if rng.chance(0.3) { rng.below(90) * 1s } else { none },
  }
}

// Half of the peers join late, and each has up to four outages of 1 us to ten minutes.
fn draw_absences(edit rng: Rng, edit peer: PeerSettings) {
  if rng.chance(0.5) { peer.joins_at = rng.below(1200) * 250ms }
  for _ in 0..rng.below(5) {
    from = rng.below(1600) * 250ms
    until = from + pick(edit rng, [1us, 250ms, 3s, 12s, 29s, 45s, 10m])
    peer.outages.push(Absence { from, until })
  }
}

fn check_drawn_swarm(
  peer_count: Size,
  blocks: Size,
  seed: Int,
  has_absences: Bool = false,
  resumes: Bool = false,
) {
  var rng = random.new(seed)
  file = File { blocks, blocks_per_piece: pick(edit rng, [1, 3, 16, 100]), last_block_bytes: 1 }
  var peers = List.filled_by(peer_count, id => drawn_peer(edit rng, file, is_origin: id == 0))
  if has_absences {
    for edit peer in peers { draw_absences(edit rng, edit peer) }
  }

  for edit peer in peers {
    if resumes and peer.starts_with == 0 and rng.chance(0.7) {
      peer.starts_with = rng.below(file.bytes())
    }
  }

  neighbors = pick(edit rng, [1, 3, 8])
  expect audited_run(file, peers, neighbors, 10m, seed).ending == :nothing_left_to_fetch
}

test "a long download keeps the rules, and never gives up" (seed: Int) {
  set_time_limit(120s)
  check_drawn_swarm(peer_count: 4, blocks: 600, seed: seed)
}

test "a large swarm keeps the rules, and never gives up" (seed: Int) {
  set_time_limit(120s)
  check_drawn_swarm(peer_count: 40, blocks: 60, seed: seed)
}

test "a long download keeps the rules across joins and outages" (seed: Int) {
  set_time_limit(120s)
  check_drawn_swarm(peer_count: 4, blocks: 600, seed: seed, has_absences: true)
}

test "a large swarm keeps the rules across joins and outages" (seed: Int) {
  set_time_limit(120s)
  check_drawn_swarm(peer_count: 40, blocks: 60, seed: seed, has_absences: true)
}

test "a long download keeps the rules when peers resume" (has_absences: Bool, seed: Int) {
  set_time_limit(120s)
  check_drawn_swarm(4, blocks: 600, seed: seed, has_absences: has_absences, resumes: true)
}

test "a large swarm keeps the rules when peers resume" (has_absences: Bool, seed: Int) {
  set_time_limit(120s)
  check_drawn_swarm(40, blocks: 60, seed: seed, has_absences: has_absences, resumes: true)
}

test "a swarm with windows of hundreds of blocks keeps the rules" {
  set_time_limit(120s)
  file = File { blocks: 3000, blocks_per_piece: 100, last_block_bytes: 1 }
  far = PeerSettings { name: "peer", latency: 400ms, loss: Loss { percent: 1.0 } }
  peers: List<PeerSettings> = [
    PeerSettings { ..far, starts_with: file.bytes(), upload_slots: 1 },
    far,
    far,
  ]
  expect audited_run(file, peers, 8, 10m, seed: each(1..4)).ending == :nothing_left_to_fetch
}

test "outages that wipe out hundreds of requests keep the rules" {
  set_time_limit(120s)
  file = File { blocks: 3000, blocks_per_piece: 100, last_block_bytes: 1 }
  far = PeerSettings { name: "peer", latency: 400ms, loss: Loss { percent: 1.0 } }
  var peers: List<PeerSettings> = [
    PeerSettings { ..far, starts_with: file.bytes(), upload_slots: 1 },
    far,
    far,
  ]
  until = 14s + each(1us, 2s)
  peers[each(0..3)].outages.push(Absence { from: 14s, until })
  expect audited_run(file, peers, 8, 10m, seed: 1).ending == :nothing_left_to_fetch
}

test "a swarm whose blocks take fractions of a microsecond keeps the rules" (seed: Int) {
  set_time_limit(120s)
  file = File { blocks: 300, blocks_per_piece: 16, last_block_bytes: 1 }
  var rng = random.new(seed)
  var peers = List.filled_by(4, id => PeerSettings {
    name: "peer",
    starts_with: if id == 0 { file.bytes() } else { 0 },
    upload: Speed { bits_per_second: rng.between(1, 400) * 1_000_000_000 },
    download: Speed { bits_per_second: rng.between(1, 400) * 1_000_000_000 },
    latency: rng.below(3) * 1us,
  })

  from = rng.below(50) * 1us
  peers[rng.below(4)].outages.push(Absence { from, until: from + 1us })
  expect audited_run(file, peers, 8, 10m, seed).ending == :nothing_left_to_fetch
}

type Latency = Int where 0 <= it <= 20_000  // in milliseconds
type Downloaders = Int where 1 <= it <= 12

fn check_sound_swarm(
  origin: Latency,
  others: Latency,
  downloaders: Size,
  slots: Size,
  seed: Int,
  gaps: [Gap] = [],
) {
  var peers = List.filled_by(1 + downloaders, id => PeerSettings {
    name: "peer",
    starts_with: if id == 0 { eight_pieces.bytes() } else { 0 },
    latency: (if id == 0 { origin } else { others }) * 1ms,
    upload_slots: slots,
  })

  for gap in gaps { gap.add_to(edit peers[gap.member % (1 + downloaders)]) }
  expect everyone_finished(audited_run(eight_pieces, peers, 8, 10m, seed))
}

test "over sound links of any length, everyone finishes" (
  origin: Latency,
  others: Latency,
  downloaders: Downloaders,
  extra_slots: Few,
  seed: Int,
) {
  set_time_limit(120s)
  check_sound_swarm(origin, others, downloaders, 1 + extra_slots, seed)
}

test "over sound links of any length, everyone finishes despite joins and outages" (
  origin: Latency,
  others: Latency,
  downloaders: Downloaders,
  extra_slots: Few,
  gap: Gap,
  gaps: Gaps,
  seed: Int,
) {
  set_time_limit(120s)
  check_sound_swarm(origin, others, downloaders, 1 + extra_slots, seed, [gap] + gaps)
}

test "a distant peer doesn't ask each supplier for its last block just as its turn there ends" {
  check_sound_swarm(5000, 5000, downloaders: 12, slots: 1, seed: 180)
  check_sound_swarm(19_667, 20_000, downloaders: 10, slots: 1, seed: 29_999_993)
}

// Everything here takes whole quarters of a second, so blocks, ticks and departures coincide.
test "those who leave at one moment leave together, whatever else happens then" {
  file = File { blocks: each(1..5), blocks_per_piece: 1, last_block_bytes: 1000 }
  speed = Speed { bits_per_second: 32_000 }
  quick = PeerSettings { name: "peer", upload: speed, download: speed, latency: 0s }
  stay = each(0..5) * 250ms
  peers: List<PeerSettings> = [
    PeerSettings { ..quick, starts_with: file.bytes() },
    PeerSettings { ..quick, leaves_after_finishing: stay },
    PeerSettings {
      ..quick,
      leaves_after_finishing: stay,
      download: Speed { bits_per_second: 16_000 },
    },
    PeerSettings { ..quick, loss: Loss { percent: 100.0 }, leaves_at: each(1..13) * 250ms },
  ]

  expect audited_run(file, peers, 3, 10m, seed: 1).ending == :nothing_left_to_fetch
}

test "joins, outages and departures keep the rules when they coincide with anything else" {
  file = File { blocks: 3, blocks_per_piece: 1, last_block_bytes: 1000 }
  speed = Speed { bits_per_second: 32_000 }
  quick = PeerSettings { name: "peer", upload: speed, download: speed, latency: 0s }
  stay = each(0s, 500ms, 1s)
  joins_at = each(0..4) * 500ms
  from = each(0..6) * 250ms
  until = from + each(250ms, 1s)
  var peers: List<PeerSettings> = [
    PeerSettings { ..quick, starts_with: file.bytes() },
    PeerSettings { ..quick, starts_with: file.bytes(), joins_at, leaves_after_finishing: stay },
    PeerSettings { ..quick, leaves_after_finishing: stay },
    PeerSettings { ..quick, joins_at },
  ]

  outage = Absence { from, until }
  peers[each(0..4)].outages.push(outage)
  expect audited_run(file, peers, 3, 10m, seed: 1).ending == :nothing_left_to_fetch
}

test "a wait of years keeps the rules, whoever comes and goes in it" {
  year = 24h * 365
  web = PeerSettings { name: "peer" }
  reboot = Absence { from: year, until: year + 90s }
  away = Absence { from: each(1ms, 20s), until: year * 2 }
  peers: List<PeerSettings> = [
    PeerSettings { ..web, starts_with: eight_pieces.bytes(), outages: [away] },
    PeerSettings { ..web, starts_with: eight_pieces.bytes(), upload_slots: 0 },
    PeerSettings { ..web, outages: [reboot] },
    PeerSettings { ..web, leaves_at: year + 1h },
    PeerSettings { ..web, loss: Loss { percent: 100.0 }, leaves_at: year * 3 + 5s },
    PeerSettings { ..web, joins_at: year * 3 },
  ]

  outcome = audited_run(eight_pieces, peers, 8, 10m, seed: each(1..4))
  expect outcome.ending == :nothing_left_to_fetch and outcome.ended_at < year * 3 + 1m
  expect outcome.peers[5].finished_at is not none
}

test "a crowded, lossy swarm keeps the rules while half of it leaves" {
  peers = List.filled_by(
    24,
    id => Member {
      upload: if id % 3 == 0 { :medium } else { :slow },
      download: :medium,
      distance: :near,
      tenths_lost: id % 3,
      slots: 3 - id % 4,
      leaves_at: if id % 2 == 1 { id * 3 } else { none },
      stays_for: none,
    }.settings(if id == 0 { eight_pieces.bytes() } else { 0 }),
  )

  outcome = audited_run(eight_pieces, peers, 4, 10m, seed: each(1..6))
  expect outcome.peers.all(peer => peer.finished_at is not none or peer.left_at is not none)
  expect outcome.peers.any(peer => peer.bytes_repeated() > 0)
}

test "a slow, lossy supplier isn't waited on for ever longer" {
  member = Member {
    upload: :slow,
    download: :fast,
    distance: :none_at_all,
    tenths_lost: 1,
    slots: 1,
    leaves_at: none,
    stays_for: none,
  }

  lossy = Member { ..member, distance: :near, tenths_lost: 3 }
  visitor = Member { ..member, upload: :fast, download: :medium, distance: :far, leaves_at: 3 }
  peers = [member.settings(eight_pieces.bytes()), lossy.settings(0), visitor.settings(0)]
  expect audited_run(eight_pieces, peers, 2, 10m, seed: 6).ending == :nothing_left_to_fetch
}
