// Whole runs in which peers join late, or go offline for a while.
import ./outcome { Outcome }
import ./scenario { Scenario }
import ./small_swarm { SmallPeer, SmallSwarm, build, laptop, web }
import ./swarm

fn scenario_of(peers: List<SmallPeer>, give_up_after: Text? = none) -> Scenario {
  scenario.parse(SmallSwarm { give_up_after, peers }.source())
}

fn run(peers: List<SmallPeer>) -> Outcome { swarm.run(scenario_of(peers), 1) }

test "a late peer is introduced at once, and the run waits for it" {
  outcome = run([build, SmallPeer { ..web, joins_at: "20m2500ms" }])
  expect outcome.peers[1].finished_at == 20m + 3500ms
}

test "peers that join together are introduced to each other" {
  outcome = run([SmallPeer { ..build, joins_at: "2s" }, SmallPeer { ..web, joins_at: "2s" }])
  expect outcome.peers[1].finished_at == 3s
}

test "a run doesn't wait for an offline peer that lacks nothing" {
  outcome = run([build, web, SmallPeer { name: "mirror", has_file: true, joins_at: "1h" }])
  expect outcome.ended_at == 1s
  expect outcome.peers[2].joined_at is none and outcome.peers[2].time_offline == 0s
}

test "a run ends when an outage loses the last block that was on its way" {
  outcome = run([SmallPeer { ..build, leaves_at: "300ms" }, web.offline(400ms, 1h)])
  expect outcome.ended_at == 400ms and outcome.disappeared().size == 3
}

test "a peer that starts with the file stays for its time after it's first online" {
  stay = each(0s, 100ms, 20s)
  late = SmallPeer { ..build, joins_at: "5s", leaves_after_finishing: "{stay.ms()}ms" }
  outcome = run([late.offline(5s, 7s), web, SmallPeer { ..laptop, joins_at: "1m" }])
  expect outcome.peers[0].joined_at == 7s and outcome.peers[0].left_at == 7s + stay
}

test "a departure comes before a return at the same moment" {
  leaving =
    each(SmallPeer { ..web, leaves_at: "21s" }, SmallPeer { ..web, leaves_after_finishing: "20s" })

  described =
    scenario_of([build, leaving.offline(5s, 21s), SmallPeer { ..laptop, joins_at: "21s" }])
  outcome = swarm.run_watched(described, 1, (now, id, traffic) => {
    if now >= 5s { expect id != 1 and traffic is not :input(:introduced(1), _) }
  })

  expect outcome.peers[1].left_at == 21s and outcome.peers[2].finished_at == 22s
}

test "a peer that leaves when it's due to join never joins" {
  at = each("0s", "5s")
  visitor = SmallPeer { name: "visitor", joins_at: at, leaves_at: at }
  expect run([build, web, visitor]).peers[2].joined_at is none
}

test "time offline stops at the run's end" {
  outcome = run([build.offline(800ms, 1h), web])
  expect outcome.ended_at == 1s and outcome.peers[0].time_offline == 200ms
}

test "a wait ends when a block that was on its way completes the last piece" {
  outcome = run([build.offline(800ms, 1h), web, SmallPeer { ..laptop, joins_at: "1m" }])
  expect outcome.ended_at == 61s and outcome.waited == 200ms
}

test "a peer can join as late as the limit allows" {
  outcome = run([build, SmallPeer { ..web, joins_at: "30000y" }])
  expect outcome.peers[1].finished_at == 24h * 365 * 30_000 + 1s
}

test "peers have neighbors again by the end of a skipped wait" {
  described = scenario_of([SmallPeer { ..build, joins_at: "1h" }, SmallPeer { ..web, count: 2 }])
  var last_greeted_at = 0s
  _ = swarm.run_watched(described, 1, (now, id, traffic) => {
    if now < 1h and id == 1 and traffic is :input(:received(2, _), _) { last_greeted_at = now }
  })

  expect last_greeted_at == 1h - 5s
}

test "a run gives up as soon as its last offline peer leaves, if the count has run out" {
  (patience, ended_at) = each(("30s", 1h + 500ms), ("2h", 2h))
  peers: List<SmallPeer> = [
    SmallPeer { ..build, upload_slots: 0 },
    web,
    SmallPeer { ..laptop, joins_at: "9h", leaves_at: "1h500ms" },
  ]

  outcome = swarm.run(scenario_of(peers, give_up_after: patience), 1)
  expect outcome.ending is :gave_up(_) and outcome.ended_at == ended_at
}

// The next status comes within 5 s, and the whole download takes 1 s.
test "however short an outage is, the download soon goes on" {
  from = each(0..20) * 50ms
  until = from + each(1us, 10ms, 300ms, 4s, 29s, 31s)
  (at_build, at_web) = each((true, false), (false, true), (true, true))
  outcome = run([
    if at_build { build.offline(from, until) } else { build },
    if at_web { web.offline(from, until) } else { web },
  ])

  expect outcome.peers[1].finished_at is some(at) and at <= until + 6s
}
