// Swarms of many kinds, each run under the checks of audit.tests.
import random
import ./absences { Absence }
import ./audit { Trial, audited_run }
import ./helpers { everyone_finished }
import ./record { File }
import ./scenario { PeerSettings }
import ./trials { Few, FileShape, Gaps, PeerSketch, SoundSwarm, Start, SwarmSketch, eight_pieces }
import ./units { Loss, Speed }

fn check_never_gives_up(trial: Trial, seed: Int) {
  expect audited_run(trial, seed).ending == :nothing_left_to_fetch
}

// --- Generated and drawn swarms ---

// Unless someone withholds it, every piece that survives reaches everyone who stays.
fn check_any_swarm(trial: Trial, seed: Int) {
  outcome = audited_run(trial, seed)
  expect trials.may_withhold(trial.peers) or outcome.ending == :nothing_left_to_fetch
}

// A quick test gets as many inputs as fit in its share of the time, so joining these three into one
// would try far fewer swarms.
test "any swarm keeps the rules, and is reported as it happened" (sketch: SwarmSketch, seed: Int) {
  check_any_swarm(sketch.trial(), seed)
}

test "any swarm keeps the rules when peers are absent" (
  sketch: SwarmSketch,
  gaps: Gaps,
  seed: Int,
) {
  set_time_limit(120s)
  check_any_swarm(trials.with_absences(sketch.trial(), gaps), seed)
}

test "any swarm keeps the rules when peers resume" (
  sketch: SwarmSketch,
  starts: [Start; 6],
  gaps: Gaps,
  seed: Int,
) {
  set_time_limit(120s)
  resumed = trials.with_starts(sketch.trial(), starts)
  check_any_swarm(each(resumed, trials.with_absences(resumed, gaps)), seed)
}

test "a peer that's alone keeps the rules" (
  origin: PeerSketch,
  shape: FileShape?,
  extra_neighbors: Few,
  seed: Int,
) {
  file = trials.file_of(shape)
  peers: List<PeerSettings> = [origin.settings(starts_with: file.bytes())]
  check_never_gives_up(Trial { file, peers, neighbors: 1 + extra_neighbors }, seed)
}

// Each swarm is run plain, with absences, with peers that resume, and with both.
fn check_drawn_swarm(peer_count: Size, blocks: Size, seed: Int) {
  var rng = random.new(seed)
  var trial = trials.draw_trial(edit rng, peer_count, blocks)
  if each(false, true) { trials.draw_absences(edit rng, edit trial) }
  if each(false, true) { trials.draw_starts(edit rng, edit trial) }
  check_never_gives_up(trial, seed)
}

test "a long download keeps the rules, and never gives up" (seed: Int) {
  set_time_limit(120s)
  check_drawn_swarm(peer_count: 4, blocks: 600, seed: seed)
}

test "a large swarm keeps the rules, and never gives up" (seed: Int) {
  set_time_limit(120s)
  check_drawn_swarm(peer_count: 40, blocks: 60, seed: seed)
}

test "over sound links of any length, everyone finishes" (sound: SoundSwarm, seed: Int) {
  set_time_limit(120s)
  expect everyone_finished(audited_run(sound.trial(), seed))
}

test "over sound links, everyone finishes despite absences" (
  sound: SoundSwarm,
  gaps: Gaps,
  seed: Int,
) {
  set_time_limit(120s)
  expect everyone_finished(audited_run(trials.with_absences(sound.trial(), gaps), seed))
}

test "a swarm whose blocks take fractions of a microsecond keeps the rules" (seed: Int) {
  set_time_limit(120s)
  file = File { blocks: 300, blocks_per_piece: 16, last_block_bytes: 1 }
  var rng = random.new(seed)
  var peers = List.filled_by(4, id => PeerSettings {
    name: "peer",
    starts_with: if id == 0 { file.bytes() } else { 0 },
    upload: Speed { bits_per_second: rng.between(1, 400) * 1_000_000_000 },
    download: Speed { bits_per_second: rng.between(1, 400) * 1_000_000_000 },
    latency: rng.below(3) * 1us,
  })

  from = rng.below(50) * 1us
  peers[rng.below(4)].outages.push(Absence { from, until: from + 1us })
  check_never_gives_up(Trial { file, peers }, seed)
}

// --- Swarms for particular hazards ---

// The links are long and a little lossy, so each holds hundreds of blocks.
fn wide_windows() -> Trial {
  file = File { blocks: 3000, blocks_per_piece: 100, last_block_bytes: 1 }
  far = PeerSettings { name: "peer", latency: 400ms, loss: Loss { percent: 1.0 } }
  Trial {
    file,
    peers: [PeerSettings { ..far, starts_with: file.bytes(), upload_slots: 1 }, far, far],
  }
}

test "a swarm with windows of hundreds of blocks keeps the rules" {
  set_time_limit(120s)
  check_never_gives_up(wide_windows(), seed: each(1..4))
}

test "outages that wipe out hundreds of requests keep the rules" {
  set_time_limit(120s)
  var trial = wide_windows()
  until = 14s + each(1us, 2s)
  trial.peers[each(0..3)].outages.push(Absence { from: 14s, until })
  check_never_gives_up(trial, seed: 1)
}

test "a distant peer doesn't ask each supplier for its last block just as its turn there ends" {
  (sound, seed) = each(
    (SoundSwarm { origin: 5000, others: 5000, downloaders: 12, slots: 1 }, 180),
    (SoundSwarm { origin: 19_667, others: 20_000, downloaders: 10, slots: 1 }, 29_999_993),
  )

  expect everyone_finished(audited_run(sound.trial(), seed))
}

// Everything here takes whole quarters of a second, so blocks, ticks and departures coincide.
test "those who leave at one moment leave together, whatever else happens then" {
  file = File { blocks: each(1..5), blocks_per_piece: 1, last_block_bytes: 1000 }
  speed = Speed { bits_per_second: 32_000 }
  quick = PeerSettings { name: "peer", upload: speed, download: speed, latency: 0s }
  stay = each(0..5) * 250ms
  peers: List<PeerSettings> = [
    PeerSettings { ..quick, starts_with: file.bytes() },
    PeerSettings { ..quick, leaves_after_finishing: stay },
    PeerSettings {
      ..quick,
      leaves_after_finishing: stay,
      download: Speed { bits_per_second: 16_000 },
    },
    PeerSettings { ..quick, loss: Loss { percent: 100.0 }, leaves_at: each(1..13) * 250ms },
  ]

  check_never_gives_up(Trial { file, peers, neighbors: 3 }, seed: 1)
}

test "joins, outages and departures keep the rules when they coincide with anything else" {
  file = File { blocks: 3, blocks_per_piece: 1, last_block_bytes: 1000 }
  speed = Speed { bits_per_second: 32_000 }
  quick = PeerSettings { name: "peer", upload: speed, download: speed, latency: 0s }
  stay = each(0s, 500ms, 1s)
  joins_at = each(0..4) * 500ms
  from = each(0..6) * 250ms
  until = from + each(250ms, 1s)
  var peers: List<PeerSettings> = [
    PeerSettings { ..quick, starts_with: file.bytes() },
    PeerSettings { ..quick, starts_with: file.bytes(), joins_at, leaves_after_finishing: stay },
    PeerSettings { ..quick, leaves_after_finishing: stay },
    PeerSettings { ..quick, joins_at },
  ]

  peers[each(0..4)].outages.push(Absence { from, until })
  check_never_gives_up(Trial { file, peers, neighbors: 3 }, seed: 1)
}

test "a wait of years keeps the rules, whoever comes and goes in it" {
  year = 24h * 365
  web = PeerSettings { name: "peer" }
  reboot = Absence { from: year, until: year + 90s }
  away = Absence { from: each(1ms, 20s), until: year * 2 }
  peers: List<PeerSettings> = [
    PeerSettings { ..web, starts_with: eight_pieces.bytes(), outages: [away] },
    PeerSettings { ..web, starts_with: eight_pieces.bytes(), upload_slots: 0 },
    PeerSettings { ..web, outages: [reboot] },
    PeerSettings { ..web, leaves_at: year + 1h },
    PeerSettings { ..web, loss: Loss { percent: 100.0 }, leaves_at: year * 3 + 5s },
    PeerSettings { ..web, joins_at: year * 3 },
  ]

  outcome = audited_run(Trial { file: eight_pieces, peers }, seed: each(1..4))
  expect outcome.ending == :nothing_left_to_fetch and outcome.ended_at < year * 3 + 1m
  expect outcome.peers[5].finished_at is not none
}

test "a crowded, lossy swarm keeps the rules while half of it leaves" {
  peers = List.filled_by(
    24,
    id => PeerSketch {
      upload: if id % 3 == 0 { :medium } else { :slow },
      download: :medium,
      distance: :near,
      tenths_lost: id % 3,
      slots: 3 - id % 4,
      leaves_at: if id % 2 == 1 { id * 3 } else { none },
      stays_for: none,
    }.settings(starts_with: if id == 0 { eight_pieces.bytes() } else { 0 }),
  )

  outcome = audited_run(Trial { file: eight_pieces, peers, neighbors: 4 }, seed: each(1..6))
  expect outcome.peers.all(peer => peer.finished_at is not none or peer.left_at is not none)
  expect outcome.peers.any(peer => peer.bytes_repeated() > 0)
}

test "a slow, lossy supplier isn't waited on for ever longer" {
  supplier = PeerSketch {
    upload: :slow,
    download: :fast,
    distance: :none_at_all,
    tenths_lost: 1,
    slots: 1,
    leaves_at: none,
    stays_for: none,
  }

  lossy = PeerSketch { ..supplier, distance: :near, tenths_lost: 3 }
  visitor = PeerSketch {
    ..supplier,
    upload: :fast,
    download: :medium,
    distance: :far,
    leaves_at: 3,
  }

  peers = [
    supplier.settings(starts_with: eight_pieces.bytes()),
    lossy.settings(starts_with: 0),
    visitor.settings(starts_with: 0),
  ]
  check_never_gives_up(Trial { file: eight_pieces, peers, neighbors: 2 }, seed: 6)
}
