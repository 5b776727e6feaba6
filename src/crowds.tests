// Checks that a download finds a supplier in a crowd of peers that are of no use to it.
import random
import ./helpers { everyone_finished }
import ./layout { Layout }
import ./scenario { PeerSettings, Scenario }
import ./swarm
import ./units { Speed }

test "a laptop that joins 300 takers finds the idle build server" {
  set_time_limit(120s)
  source = `
    {"file_size": "8MiB", "peers": [{"name": "build", "has_file": true},
      {"name": "web", "count": 300, "upload_slots": 0},
      {"name": "laptop", "joins_at": "1h", "upload_slots": SLOTS}]}
    `
  (slots, seed) = each(("0", 1), ("0", 3), ("4", 5))
  outcome = swarm.run(scenario.parse(source.replace("SLOTS", slots)), seed)
  expect everyone_finished(outcome, limit: 3620s)
}

test "takers keep a fast build server busy" {
  set_time_limit(120s)
  source = `
    {"file_size": "8MiB", "peers": [{"name": "build", "has_file": true, "upload": "1Gbit/s"},
      {"name": "web", "count": COUNT, "upload_slots": 0}]}
    `
  (count, limit) = each(("20", 16s), ("300", 95s))
  outcome = swarm.run(scenario.parse(source.replace("COUNT", count)), seed: each(1..4))
  expect everyone_finished(outcome, limit)
}

test "a laptop finds the one peer that shares, which has only part of the file" {
  source = `
    {"file_size": "3KiB", "piece_size": "1KiB", "block_size": "1KiB", "peers": [
      {"name": "web", "count": 60, "has_file": true, "upload_slots": 0},
      {"name": "mirror", "starts_with": "2KiB", "leaves_at": "END"},
      {"name": "laptop", "leaves_at": "END", SETTING}]}
    `
  (end, setting) = each(("20s", `"upload_slots": 0`), ("1h20s", `"joins_at": "1h"`))
  described = scenario.parse(source.replace("END", end).replace("SETTING", setting))
  outcome = swarm.run(described, seed: each(1..4))
  expect outcome.shares(outcome.peers[61]).map(share => "{share.supplier} {share.bytes}").join(", ")
    == "mirror 2048"
  expect outcome.ending == :nothing_left_to_fetch and outcome.disappeared().is_empty()
}

// Each new one would be asked for the same blocks, and keep them from the build server in turn.
test "a distant download that has met the build server isn't sent on to useless suppliers" {
  set_time_limit(120s)
  source = `
    {"file_size": "1MiB", "peers": [{"name": "build", "has_file": true},
      {"name": "modem", "count": 150, "has_file": true, "upload": "100bit/s"},
      {"name": "laptop", "count": 2, "upload_slots": 0, "latency": "3s"}]}
    `
  expect everyone_finished(swarm.run(scenario.parse(source), seed: each(1..4)), limit: 10m)
}

test "a mirror that lacks a piece isn't offered holders that are out of reach" {
  source = `
    {"file_size": "512KiB", "neighbors": 1, "peers": [
      {"name": "mirror", "starts_with": "256KiB", "leaves_at": "29s"},
      {"name": "probe", "count": 20, "has_file": true, "latency": "10m"}]}
    `
  var introductions = 0
  _ = swarm.run_watched(scenario.parse(source), 1, (_, id, traffic) => {
    if id == 0 and traffic is :input(:introduced(_), _) { introductions += 1 }
  })

  expect introductions == 1
}

// None of these could send a block before a run gives up.
type Bystander = taker | withholder | crawling | remote

fn Bystander.settings(self, layout: Layout) -> PeerSettings {
  holder = PeerSettings { name: "web", starts_with: layout.file_bytes }
  match self {
    :taker => PeerSettings { name: "web", upload_slots: 0 }
    :withholder => PeerSettings { ..holder, upload_slots: 0 }
    :crawling => PeerSettings { ..holder, upload: Speed { bits_per_second: 1 } }
    :remote => PeerSettings { ..holder, upload: Speed { bits_per_second: 1 << 30 }, latency: 10m }
  }
}

test "in any crowd, downloads soon get all that an idle peer could supply" (
  kinds: [Bystander; 2],
  seed: Int,
) {
  set_time_limit(120s)
  var rng = random.new(seed)
  layout = Layout { file_bytes: 8000, block_bytes: 1000, blocks_per_piece: 2 }
  pieces = rng.between(1, 4)
  supplier = PeerSettings {
    name: "mirror",
    starts_with: pieces * 2000,
    upload_slots: rng.between(1, 4),
    joins_at: rng.below(2) * rng.below(40_000) * 1ms,
  }

  laptop = PeerSettings {
    name: "laptop",
    upload_slots: rng.below(2),
    joins_at: rng.below(2) * rng.below(40_000) * 1ms,
  }

  var peers: List<PeerSettings> = [supplier, Bystander.withholder.settings(layout)]
  peers.grow_by(rng.between(1, 3), laptop)
  for kind in kinds { peers.grow_by(rng.below(60), kind.settings(layout)) }

  // Meeting the supplier is quick, but then there's its queue. Each remote peer may hold a slot for
  // a round, and each download until its requests to a crawling neighbor have stalled.
  var queueing = 10s * peers.count(peer => peer.latency > 1m)
  if kinds.has(:crawling) {
    queueing += 4s * peers.count(peer => peer.starts_with < layout.file_bytes)
  }

  deadline = max(supplier.joins_at, laptop.joins_at) + 1m + queueing / supplier.upload_slots
  for edit peer in peers { peer.leaves_at = deadline }
  described = Scenario { layout, neighbors: rng.between(1, 8), give_up_after: 10m, peers }
  expect swarm.run(described, seed).peers.all(peer => peer.storage.complete_count >= pieces)
}

test "a distant download gets its blocks from the build server, though six modems never answer" {
  source = `
    {"file_size": "1MiB", "peers": [{"name": "build", "has_file": true},
      {"name": "modem", "count": 6, "has_file": true, "upload": "100bit/s"},
      {"name": "laptop", "count": 2, "upload_slots": 0, "latency": "10s"}]}
    `
  expect everyone_finished(swarm.run(scenario.parse(source), seed: each(1..4)), limit: 10m)
}

type Latency = Int where 0 <= it <= 12_000  // in milliseconds
type Crowd = Int where 1 <= it <= 30

test "a download at any distance finishes, whichever of its suppliers are useless" (
  latency: Latency,
  kind: Bystander,
  crowd: Crowd,
  blocks: Crowd,
  seed: Int,
) {
  set_time_limit(120s)
  layout = Layout { file_bytes: blocks * 1000, block_bytes: 1000, blocks_per_piece: 4 }
  var peers = List.filled(crowd, kind.settings(layout))
  peers.push(PeerSettings { name: "build", starts_with: layout.file_bytes })
  peers.push(PeerSettings { name: "laptop", latency: latency * 1ms })
  outcome = swarm.run(Scenario { layout, neighbors: 8, give_up_after: 10m, peers }, seed)
  expect everyone_finished(outcome)
}
