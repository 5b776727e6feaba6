// Runs a swarm, and checks the rules and the outcome against each peer's traffic. It goes by models
// of its own, in record.tests, timetable.tests and transit.tests. The tests are in audited.tests.
import ./layout { Layout }
import ./outcome { Outcome, PeerOutcome }
import ./record { File, Record }
import ./report_reader { check_report }
import ./scenario { PeerSettings, Scenario }
import ./swarm
import ./timetable { Timetable, arrivals, is_away, is_ever_away }
import ./transit { Transit, Upload }

// A scenario, with its file in the audit's own terms. The peers are named for their positions.
pub data Trial {
  file: File,
  peers: List<PeerSettings>,
  neighbors: Size = 8,
  give_up_after: Duration = 10m,
}

fn Trial.scenario(self) -> Scenario {
  Scenario {
    layout: Layout {
      file_bytes: @file.bytes(),
      block_bytes: 1000,
      blocks_per_piece: @file.blocks_per_piece,
    },
    neighbors: @neighbors,
    give_up_after: @give_up_after,
    peers: List.filled_by(@peers.size, id => PeerSettings { ..@peers[id], name: "peer-{id}" }),
  }
}

pub fn audited_run(trial: Trial, seed: Int) -> Outcome {
  file = trial.file
  described = trial.scenario()
  peers = described.peers
  var records = peers.map(peer => Record(file, peer.starts_with, peer.upload_slots))
  var active_at = List.filled(peers.size, 0s), transit = Transit { file }
  outcome = swarm.run_watched(described, seed, (now, id, traffic) => {
    active_at[id] = now
    transit.watch(peers, now, id, traffic)
    records[id].watch(now, traffic)
  })

  left_at = outcome.peers.map(peer => peer.left_at)
  times = Timetable { peers, file_bytes: file.bytes(), left_at, ended_at: outcome.ended_at }
  for id, record in records {
    expect active_at[id] <= (planned_departure(peers[id], record) else outcome.ended_at)
    expect outcome.peers[id].had_file == (peers[id].starts_with == file.bytes())
    uploads = transit.uploads.filter(each => each.sender == id)
    check_peer(outcome.peers[id], peers[id], record, uploads, outcome.ended_at)
    check_attendance(outcome.peers[id], id, record, times, trial.neighbors)
  }

  expect outcome.waited == times.waited(records, file.pieces())
  check_lulls(records, times, file.pieces())
  if outcome.ending is :gave_up(after) {
    expect after == trial.give_up_after
    check_giving_up(after, records, times)
  }

  lost = check_lost_pieces(outcome, records, file.pieces())
  check_report(outcome, records, lost)
  outcome
}

// Returns the pieces that no remaining peer holds.
fn check_lost_pieces(outcome: Outcome, records: [Record], pieces: Size) -> List<Size> {
  var remaining = List<Record>(), lost = List<Size>()
  for id, record in records {
    if outcome.peers[id].left_at is none { remaining.push(record) }
  }

  for piece in 0..pieces {
    holders = remaining.count(record => record.holds(piece))
    if holders == 0 { lost.push(piece) }
    if outcome.ending is :nothing_left_to_fetch { expect holders == 0 or holders == remaining.size }
  }

  expect outcome.disappeared() == lost
  lost
}

// Only in a lull does a peer that stays online miss a tick, or restart.
fn check_lulls(records: [Record], times: Timetable, pieces: Size) {
  expect times.time_neglected(records, pieces) == 0s
  for id, record in records {
    returns = times.came_online(id)
    expect record.restarts.all(at => returns.has(at) or times.is_lull(records, pieces, at))
  }
}

fn check_attendance(
  peer: PeerOutcome,
  id: Size,
  record: Record,
  times: Timetable,
  neighbors: Size,
) {
  settings = times.peers[id]
  expect peer.has_absences == (settings.joins_at > 0s or not settings.outages.is_empty())
  expect peer.joined_at == times.came_online(id).first()
  expect peer.time_offline == times.time_offline(id)

  // Each time it comes online, it restarts and is introduced at once.
  returns = times.came_online(id).filter(at => at > 0s)
  for at in returns.filter(each => times.remains(id, each)) {
    others = times.ids().count(other => other != id and times.is_online(other, at))
    expect record.restarts.has(at)
    expect record.introductions.count(each => each.0 == at) >= min(neighbors, others)
  }

  for (at, other) in record.introductions { expect times.remains(other, at - 1us) }
}

fn check_giving_up(after: Duration, records: [Record], times: Timetable) {
  end = times.ended_at
  expect times.ids().all(id => times.is_online(id, end) or not times.remains(id, end))

  stored = records.map(record => record.stored_at)
  drought = end - ((stored + times.ids().flat_map(id => times.came_online(id))).max() else 0s)
  was_kept_waiting = times.ids().any(id => {
    times.left_at[id] == end and is_away(times.peers[id], end - 1us)
  })

  expect after <= drought and (drought <= after + 1s or was_kept_waiting)
}

fn planned_departure(settings: PeerSettings, record: Record) -> Duration? {
  var times = List<Duration>()
  if settings.leaves_at is some(at) { times.push(at) }
  if settings.leaves_after_finishing is some(stay) and record.finished_at() is some(at) {
    times.push(max(at, arrivals(settings)[0]) + stay)
  }

  times.min()
}

fn check_peer(
  peer: PeerOutcome,
  settings: PeerSettings,
  record: Record,
  uploads: [Upload],
  ended_at: Duration,
) {
  expect peer.name == settings.name and peer.upload_slots == settings.upload_slots
  expect peer.finished_at == record.finished_at()
  expect peer.bytes_repeated() == record.repeated_bytes
  expect peer.storage.credit == record.earned
  if peer.finished_at is not none {
    expect record.initial_bytes + record.earned.values().sum() == peer.storage.layout.file_bytes
  }

  // Whoever is due to leave by the end has left, unless it finished at that very moment.
  departure = planned_departure(settings, record)
  if peer.left_at is some(at) {
    expect departure == at and at <= ended_at
  } else if departure is some(at) {
    expect at > ended_at or (at == ended_at and not peer.had_file and peer.finished_at == at)
  }

  // An upload that's due at the very end may or may not happen first.
  end = peer.left_at else ended_at
  sent = uploads.filter(each => not is_ever_away(settings, each.began_at, each.done_at))
  expect sent.filter(each => each.done_at < end).sum(each => each.bytes) <= peer.bytes_sent
  expect sent.filter(each => each.done_at <= end).sum(each => each.bytes) >= peer.bytes_sent

  // No link beats its speed.
  micros = i128(ended_at.micros())
  expect peer.bytes_sent * 8_000_000 <= settings.upload.bits_per_second * micros
  expect peer.bytes_received * 8_000_000 <= settings.download.bits_per_second * micros
}
