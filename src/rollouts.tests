// Checks that rollouts take about as long as their links need.
import random
import ./helpers { everyone_finished, pick }
import ./layout { Layout }
import ./outcome { Outcome }
import ./scenario { PeerSettings, Scenario }
import ./swarm
import ./units { Loss, Speed }

// Every download finishes within the limit, and repeats are under 2% of the bytes stored.
fn check_rollout(outcome: Outcome, limit: Duration) {
  expect everyone_finished(outcome, limit)

  stored = outcome.peers.sum(peer => peer.storage.credit.values().sum())
  expect outcome.peers.sum(peer => peer.bytes_repeated()) * 50 < stored
}

fn check_five_seeds(source: Str, limit: Duration) {
  check_rollout(swarm.run(scenario.parse(source), seed: each(1..6)), limit)
}

fn layout_of(pieces: Size, blocks_per_piece: Size, block_bytes: Size = 16_384) -> Layout {
  Layout { file_bytes: pieces * blocks_per_piece * block_bytes, block_bytes, blocks_per_piece }
}

fn scenario_of(layout: Layout, peers: List<PeerSettings>) -> Scenario {
  Scenario { layout, neighbors: 8, give_up_after: 10m, peers }
}

test "a crowd behind a slow build server gets large pieces in good time" {
  set_time_limit(120s)
  source = `
    {"file_size": "128MiB", "piece_size": "4MiB", "peers": [
      {"name": "build", "has_file": true, "upload": "5Mbit/s"}, {"name": "web", "count": 100}]}
    `
  check_five_seeds(source, 450s)
}

test "a crowd behind a very slow build server gets a small file in good time" {
  source = `
    {"file_size": "1MiB", "peers": [
      {"name": "build", "has_file": true, "upload": "128kbit/s"}, {"name": "web", "count": 100}]}
    `
  check_five_seeds(source, 450s)
}

test "any crowd finishes before its build server could have sent the file two and a half times" {
  set_time_limit(120s)
  seed = each(1..41)
  var rng = random.new(seed)
  layout = layout_of(rng.between(16, 32), pick(edit rng, [8, 16, 64]))
  upload_slots = pick(edit rng, [1, 2, 4, 8])
  piece_bits = layout.blocks_per_piece * layout.block_bytes * 8
  seconds_per_piece = rng.between(5, 80)  // in each slot
  upload = Speed { bits_per_second: piece_bits * upload_slots / seconds_per_piece }
  web = PeerSettings { name: "web", loss: Loss { percent: pick(edit rng, [0.0, 2.0]) } }
  var peers = List.filled(rng.between(20, 100), web)
  peers.push(PeerSettings { name: "build", starts_with: layout.file_bytes, upload, upload_slots })
  outcome = swarm.run(scenario_of(layout, peers), seed)
  check_rollout(outcome, upload.time_to_send(layout.file_bytes) * 5 / 2)
}

test "a peer's turn comes round, however slow, distant, lossy or gone its rival is" {
  layout = each(layout_of(16, 16), layout_of(2, 256))
  upload = Speed { bits_per_second: 500_000 }
  rival = PeerSettings {
    name: "rival",
    upload_slots: 0,
    download: Speed { bits_per_second: each(100, 9600, 400_000, 100_000_000) },
    latency: each(10ms, 3s, 20s),
    loss: Loss { percent: each(0.0, 30.0, 80.0) },
    leaves_at: each(25s, 1h),
  }

  build = PeerSettings { name: "build", starts_with: layout.file_bytes, upload, upload_slots: 1 }
  piece_time = upload.time_to_send(layout.blocks_per_piece * layout.block_bytes)
  longest_wait = piece_time * 2 + rival.latency * 6 + 40s
  var served_at = 0s
  described = scenario_of(layout, [build, PeerSettings { name: "web" }, rival])
  outcome = swarm.run_watched(described, 1, (now, id, traffic) => {
    if id == 1 and traffic is :input(:received(_, :block(_)), _) {
      expect now - served_at <= longest_wait
      served_at = now
    }
  })

  expect outcome.peers[1].finished_at is not none
}

test "a gigabit link is filled" {
  (latency, limit) = each(("10ms", 11s), ("75ms", 14s))
  source = `
    {"file_size": "1GiB", "peers": [
      {"name": "build", "has_file": true, "upload": "1Gbit/s"},
      {"name": "web", "download": "1Gbit/s", "latency": "LATENCY"}]}
    `
  check_five_seeds(source.replace("LATENCY", latency), limit)
}

// test/links.sh has links that hold millions of blocks.
test "any link is filled, after some round trips to get going" {
  set_time_limit(120s)
  layout = layout_of(2048, 16)
  speed = Speed {
    bits_per_second: each(30, 300, 1000, 10_000, 66_000, 100_000, 400_000) * 1_000_000,
  }

  faster = Speed { bits_per_second: speed.bits_per_second * 10 }
  (upload, download) = each((speed, speed), (speed, faster), (faster, speed))
  latency = each(1ms, 10ms, 150ms, 1s)
  peers: List<PeerSettings> = [
    PeerSettings { name: "build", starts_with: layout.file_bytes, upload, latency },
    PeerSettings { name: "web", download, latency },
  ]

  round_trip = latency * 4
  check_download(layout, peers, speed, slack: round_trip * 20)
}

fn check_download(layout: Layout, peers: List<PeerSettings>, speed: Speed, slack: Duration) {
  needed = (layout.file_bytes * 8 * 1_000_000).ceil_div(speed.bits_per_second) * 1us
  outcome = swarm.run(scenario_of(layout, peers), 1)
  check_rollout(outcome, needed + slack)
  expect outcome.ended_at >= needed
}

type Gigabits = Int where 1 <= it <= 400
type BlockBytes = Int where 1500 <= it <= 16_384
type Micros = Int where 0 <= it <= 100

test "a fast, short link is filled, whatever its blocks' size" (
  gigabits: Gigabits,
  block_bytes: BlockBytes,
  micros: Micros,
) {
  set_time_limit(120s)
  speed = Speed { bits_per_second: gigabits * 1_000_000_000 }
  latency = micros * 1us
  layout = layout_of(256, 16, block_bytes)
  peers: List<PeerSettings> = [
    PeerSettings { name: "build", starts_with: layout.file_bytes, upload: speed, latency },
    PeerSettings { name: "web", download: speed, latency },
  ]

  // With next to no latency, a round trip is mostly the block's time on each link.
  on_each_link = (block_bytes * 8).ceil_div(gigabits * 1000) * 1us
  round_trip = latency * 4 + on_each_link * 2
  check_download(layout, peers, speed, slack: round_trip * 20)
}

test "a modem doesn't hold the others up" {
  source = `
    {"file_size": "64MiB", "peers": [{"name": "build", "has_file": true},
      {"name": "web", "count": 8}, {"name": "modem", "upload": "UPLOAD"}]}
    `
  check_five_seeds(source.replace("UPLOAD", each("9600bit/s", "64kbit/s")), 48s)
}

test "any slow uploaders cost a swarm little more than if they didn't upload at all" {
  set_time_limit(120s)
  seed = each(1..41)
  var rng = random.new(seed)
  blocks_per_piece = pick(edit rng, [1, 16, 64])
  layout = layout_of(2048 / blocks_per_piece, blocks_per_piece)
  var others = List.filled(rng.between(2, 16), PeerSettings { name: "web" })
  others.push(PeerSettings { name: "build", starts_with: layout.file_bytes })
  slow = List.filled_by(rng.between(1, 3), _ => PeerSettings {
    name: "slow",
    starts_with: if rng.chance(0.2) { layout.file_bytes } else { 0 },
    upload: Speed { bits_per_second: pick(edit rng, [2400, 9600, 33_600, 64_000, 256_000]) },
  })

  takers = slow.map(peer => PeerSettings { ..peer, upload_slots: 0 })
  without = swarm.run(scenario_of(layout, others + takers), seed).ended_at
  check_rollout(swarm.run(scenario_of(layout, others + slow), seed), without * 5 / 4 + 5s)
}
