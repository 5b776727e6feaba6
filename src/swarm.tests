import ./helpers { everyone_finished }

// Runs 4 MiB in 16 pieces. The first peer starts with the file, and has these extra settings.
fn run_with(origin: Str, others: Str, seed: Int = 1) -> Outcome {
  build = `{"name": "build", "has_file": true, ` + origin + "}"
  run(scenario.parse(`{"file_size": "4MiB", "peers": [` + "{build}, {others}]}"), seed)
}

test "one download takes as long as the slower link needs" {
  (upload, download) = each(("8Mbit/s", "1Gbit/s"), ("1Gbit/s", "8Mbit/s"))
  outcome = run_with(`"upload": "` + upload + `"`, `{"name": "a", "download": "` + download + `"}`)
  at = outcome.peers[1].finished_at else panic("it didn't finish")
  expect 4194ms < at < 4400ms and outcome.ended_at == at
  expect outcome.peers[1].storage.credit.get(0) == 4 << 20
  expect outcome.peers[0].bytes_sent == 4 << 20
}

test "the swarm takes most of the load off the build server" {
  var sent = List<Size>()
  for seed in 1..=20 {
    outcome = run_with(`"upload": "4Mbit/s"`, `{"name": "web", "count": 12}`, seed)
    expect everyone_finished(outcome) and outcome.disappeared().is_empty()
    sent.push(outcome.peers[0].bytes_sent)
  }

  expect sent.sum() / sent.size < 2 * (4 << 20)
}

test "the swarm finishes without a server that has sent each piece" {
  outcome = run_with(
    `"upload": "8Mbit/s", "leaves_at": "8s"`,
    `{"name": "web", "count": 6, "upload": "500kbit/s"}`,
  )

  expect everyone_finished(outcome) and outcome.disappeared().is_empty()
  expect outcome.peers[0].left_at == 8s
}

test "pieces disappear with a server that leaves too soon, and the rest still spread" {
  outcome = run_with(`"upload": "8Mbit/s", "leaves_at": "3s"`, `{"name": "web", "count": 6}`)
  lost = outcome.disappeared()
  expect 5 <= lost.size < 16 and outcome.ending == :nothing_left_to_fetch
  for piece in lost { expect outcome.last_holder(piece) == (0, 3s) }
  for web in outcome.peers[1..] {
    expect web.finished_at is none and web.storage.complete.count() == 16 - lost.size
  }
}

test "blocks that outlive their sender still save their pieces" {
  outcome = run_with(`"leaves_after_finishing": "10s"`, `{"name": "a", "latency": "10ms"}`)
  last_sent = outcome.ended_at - 20ms
  hasty = run_with(`"leaves_at": "` + "{last_sent.micros()}us\"", `{"name": "a"}`)
  expect hasty.peers[0].left_at == last_sent
  expect everyone_finished(hasty) and hasty.disappeared().is_empty()
}

test "everyone finishes despite heavy loss" {
  others = `{"name": "web", "count": 4, "loss": "20%"}`
  expect everyone_finished(run_with(`"loss": "20%"`, others, seed: each(1..4)))
}

test "a slow link isn't flooded with repeats by its fast neighbors" {
  (count, bits_per_second) = each((1, 2400), (12, 33_600))
  outcome = run_with(
    `"loss": "0%"`,
    `{"name": "slow", "download": "SPEEDbit/s"}, {"name": "web", "count": COUNT}`
      .replace("SPEED", "{bits_per_second}")
      .replace("COUNT", "{count}"),
  )

  expect everyone_finished(outcome) and outcome.peers[1].bytes_repeated() == 0
  expect outcome.ended_at < (4 << 20) * 8 / bits_per_second * 1s + 2s
}

test "a build server whose round trip outlasts a round of slots still serves its neighbors" {
  expect everyone_finished(run_with(`"latency": "5s"`, `{"name": "web", "count": 8}`))
}

test "a neighbor that's both slow and distant doesn't keep the only slot" {
  outcome = run_with(
    `"upload": "256kbit/s", "upload_slots": 1`,
    `{"name": "web"}, {"name": "far", "download": "100bit/s", "latency": "3s"}`,
  )

  expect outcome.peers[1].finished_at is not none
}

test "a run gives up on a dead link, though no piece has disappeared" {
  outcome = run_with(`"loss": "0%"`, `{"name": "a", "loss": "100%"}`)
  expect outcome.ending == :gave_up(10m) and outcome.ended_at == 10m
  expect outcome.peers[1].finished_at is none and outcome.disappeared().is_empty()
}

test "a dead link is only its own peer's" {
  outcome = run_with(`"loss": "0%"`, `{"name": "a", "loss": "100%"}, {"name": "b"}`)
  expect outcome.peers[1].bytes_received == 0 and outcome.peers[2].finished_at is not none
}

test "peers that leave at one moment leave together" {
  outcome = run_with(`"leaves_at": "1s"`, `{"name": "a", "leaves_at": "1s"}`)
  expect outcome.peers.all(each => each.left_at == 1s) and outcome.disappeared().size == 16
}

test "a departure after finishing isn't missed when it falls on a tick, with another" {
  source = `
    {"file_size": "4KiB", "piece_size": "1KiB", "block_size": "1KiB", "peers": [
      {"name": "build", "has_file": true, "upload": "32768bit/s", "latency": "0s",
        "leaves_at": "1100ms"},
      {"name": "a", "download": "32768bit/s", "latency": "0s", "leaves_after_finishing": "750ms"},
      {"name": "cut-off", "loss": "100%", "leaves_at": "2s"}]}
    `
  outcome = run(scenario.parse(source), 1)
  expect outcome.peers[1].finished_at == 1250ms
  expect outcome.peers[1].left_at == 2s and outcome.disappeared().size == 4
}

test "blocks on their way to a peer that has left don't keep a run going" {
  outcome = run_with(
    `"leaves_at": "1s"`,
    `{"name": "slow", "download": "100bit/s", "leaves_at": "1s"}, {"name": "a"}`,
  )

  expect outcome.ending == :nothing_left_to_fetch and outcome.ended_at < 1100ms
}

test "a departure just after the last block that could be fetched loses nothing more" {
  stayed = run_with(`"leaves_at": "1s"`, `{"name": "a"}`)
  left = run_with(`"leaves_at": "1s"`, `{"name": "a", "leaves_at": "1500ms"}`)
  expect left.peers[1].left_at is none and left.disappeared() == stayed.disappeared()
}

test "a peer can leave a while after it finishes" {
  outcome = run_with(
    `"loss": "0%"`,
    `{"name": "a", "leaves_after_finishing": "2s"}, {"name": "b", "download": "2Mbit/s"}`,
  )

  expect everyone_finished(outcome)
  expect outcome.peers[1].left_at == outcome.peers[1].finished_at.map(at => at + 2s)
}

test "the last peer to finish loses nothing by leaving at once" {
  outcome = run_with(`"leaves_at": "1m"`, `{"name": "a", "leaves_after_finishing": "0s"}`)
  expect everyone_finished(outcome) and outcome.peers[1].left_at is none
}

data Trade { givers_finish_sooner: Bool, uploads: Size, to_givers: Size }

// Runs eight peers that give and eight that only take, behind a build server of this speed.
fn trade(upload: Str, seed: Int) -> Trade {
  source = `
    {"file_size": "32MiB", "piece_size": "128KiB", "block_size": "64KiB", "peers": [
      {"name": "build", "has_file": true, "upload": "UPLOAD"},
      {"name": "giver", "count": 8, "upload": "2Mbit/s"},
      {"name": "taker", "count": 8, "upload_slots": 0}]}
    `
  var uploads = List<(Duration, PeerId, PeerId)>()
  outcome = run_watched(
    scenario.parse(source.replace("UPLOAD", upload)),
    seed,
    (now, id, traffic) => {
      if traffic is :output(envelope) and envelope.message is :block(_) {
        uploads.push((now, id, envelope.to))
      }
    },
  )

  expect outcome.peers.size == 17 and everyone_finished(outcome)
  times = outcome.peers.filter_map(each => each.finished_at)

  // Once a peer has the file, nobody can give back to it.
  while_downloading = uploads.filter(((at, sender, _)) => at < times[sender])
  Trade {
    givers_finish_sooner: times[1..9].sum(at => at.ms()) < times[9..].sum(at => at.ms()),
    uploads: while_downloading.size,
    to_givers: while_downloading.count(((_, _, receiver)) => receiver < 9),
  }
}

test "most uploads go to peers that give back, who finish sooner on average" {
  traded = trade(each("4Mbit/s", "12Mbit/s"), seed: each(1..4))
  expect traded.givers_finish_sooner and traded.to_givers * 2 > traded.uploads
}

// A slow build server leaves the givers little to trade, so more of their slots are spare.
test "with plenty to trade, about two thirds of uploads or more go to peers that give back" {
  set_time_limit(120s)
  runs = List.filled_by(16, at => trade("12Mbit/s", seed: at + 1))
  expect runs.sum(each => each.to_givers) * 100 > runs.sum(each => each.uploads) * 66
}
