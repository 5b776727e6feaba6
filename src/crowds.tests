// Checks that a download finds a supplier in a crowd of peers that are of no use to it.
import ./outcome { Outcome }
import ./scenario
import ./swarm

fn expect_all_finished_by(outcome: Outcome, limit: Duration) {
  expect outcome.peers.all(peer => peer.finished_at is some(at) and at <= limit)
}

test "a laptop that joins 300 takers finds the idle build server" {
  set_time_limit(120s)
  source = `
    {"file_size": "8MiB", "peers": [{"name": "build", "has_file": true},
      {"name": "web", "count": 300, "upload_slots": 0},
      {"name": "laptop", "joins_at": "1h", "upload_slots": SLOTS}]}
    `
  (slots, seed) = each(("0", 1), ("0", 3), ("4", 5))
  expect_all_finished_by(swarm.run(scenario.parse(source.replace("SLOTS", slots)), seed), 3620s)
}

test "takers keep a fast build server busy" {
  set_time_limit(120s)
  source = `
    {"file_size": "8MiB", "peers": [{"name": "build", "has_file": true, "upload": "1Gbit/s"},
      {"name": "web", "count": COUNT, "upload_slots": 0}]}
    `
  (count, limit) = each(("20", 16s), ("300", 95s))
  outcome = swarm.run(scenario.parse(source.replace("COUNT", count)), seed: each(1..4))
  expect_all_finished_by(outcome, limit)
}

test "a laptop finds the one peer that shares, which has only part of the file" {
  source = `
    {"file_size": "3KiB", "piece_size": "1KiB", "block_size": "1KiB", "peers": [
      {"name": "web", "count": 60, "has_file": true, "upload_slots": 0},
      {"name": "mirror", "starts_with": "2KiB", "leaves_at": "END"},
      {"name": "laptop", "leaves_at": "END", SETTING}]}
    `
  (end, setting) = each(("20s", `"upload_slots": 0`), ("1h20s", `"joins_at": "1h"`))
  described = scenario.parse(source.replace("END", end).replace("SETTING", setting))
  outcome = swarm.run(described, seed: each(1..4))
  expect outcome.shares(outcome.peers[61]).map(share => "{share.supplier} {share.bytes}").join(", ")
    == "mirror 2048"
  expect outcome.ending == :nothing_left_to_fetch and outcome.disappeared().is_empty()
}
