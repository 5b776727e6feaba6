// Checks that rollouts take about as long as their links need.
import random { Rng }
import ./layout { Layout }
import ./outcome { Outcome }
import ./scenario { Group, Scenario }
import ./swarm
import ./units { Loss, Speed }

// Every download finishes within the limit, and repeats are under 2% of the bytes stored.
fn check_rollout(outcome: Outcome, limit: Duration) {
  expect outcome.peers.all(peer => peer.finished_at is not none)
  last = outcome.last_finish() else panic("there was no download")
  expect last <= limit

  stored = outcome.peers.sum(peer => peer.storage.credit.values().sum())
  expect outcome.peers.sum(peer => peer.bytes_repeated()) * 50 < stored
}

fn check_five_seeds(source: Str, limit: Duration) {
  check_rollout(swarm.run(scenario.parse(source), seed: each(1..6)), limit)
}

fn pick<T: Copy>(edit rng: Rng, choices: [T]) -> T { choices[rng.below(choices.size)] }

fn layout_of(pieces: Size, blocks_per_piece: Size, block_bytes: Size = 16_384) -> Layout {
  Layout { file_bytes: pieces * blocks_per_piece * block_bytes, block_bytes, blocks_per_piece }
}

fn roll_out(layout: Layout, peers: List<Group>, seed: Int) -> Outcome {
  swarm.run(Scenario { layout, neighbors: 8, give_up_after: 10m, peers }, seed)
}

test "a crowd behind a slow build server gets large pieces in good time" {
  set_time_limit(120s)
  source = `
    {"file_size": "128MiB", "piece_size": "4MiB", "peers": [
      {"name": "build", "has_file": true, "upload": "5Mbit/s"}, {"name": "web", "count": 100}]}
    `
  check_five_seeds(source, 450s)
}

test "a crowd behind a very slow build server gets a small file in good time" {
  source = `
    {"file_size": "1MiB", "peers": [
      {"name": "build", "has_file": true, "upload": "128kbit/s"}, {"name": "web", "count": 100}]}
    `
  check_five_seeds(source, 450s)
}

test "any crowd finishes before its build server could have sent the file two and a half times" {
  set_time_limit(120s)
  seed = each(1..41)
  var rng = random.new(seed)
  layout = layout_of(rng.between(16, 32), pick(edit rng, [8, 16, 64]))
  upload_slots = pick(edit rng, [1, 2, 4, 8])
  piece_bits = layout.blocks_per_piece * layout.block_bytes * 8
  seconds_per_piece = rng.between(5, 80)  // in each slot
  upload = Speed { bits_per_second: piece_bits * upload_slots / seconds_per_piece }
  web = Group { name: "web", loss: Loss { percent: pick(edit rng, [0.0, 2.0]) } }
  var peers = List.filled(rng.between(20, 100), web)
  peers.push(Group { name: "build", has_file: true, upload, upload_slots })
  check_rollout(roll_out(layout, peers, seed), upload.time_to_send(layout.file_bytes) * 5 / 2)
}
