// Checks that rollouts take about as long as their links need.
import ./outcome { Outcome }
import ./scenario
import ./swarm

// Every download finishes within the limit, and repeats are under 2% of the bytes stored.
fn check_rollout(outcome: Outcome, limit: Duration) {
  expect outcome.peers.all(peer => peer.finished_at is not none)
  last = outcome.last_finish() else panic("there was no download")
  expect last <= limit

  stored = outcome.peers.sum(peer => peer.storage.credit.values().sum())
  expect outcome.peers.sum(peer => peer.bytes_repeated()) * 50 < stored
}

fn check_five_seeds(source: Str, limit: Duration) {
  check_rollout(swarm.run(scenario.parse(source), seed: each(1..6)), limit)
}

test "a crowd behind a slow build server gets large pieces in good time" {
  set_time_limit(120s)
  source = `
    {"file_size": "128MiB", "piece_size": "4MiB", "peers": [
      {"name": "build", "has_file": true, "upload": "5Mbit/s"}, {"name": "web", "count": 100}]}
    `
  check_five_seeds(source, 450s)
}

test "a crowd behind a very slow build server gets a small file in good time" {
  source = `
    {"file_size": "1MiB", "peers": [
      {"name": "build", "has_file": true, "upload": "128kbit/s"}, {"name": "web", "count": 100}]}
    `
  check_five_seeds(source, 450s)
}
