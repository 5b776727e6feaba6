// The audit's reading of the printed report, which it compares with each peer's record.
import printf
import ./outcome { Outcome }
import ./record { Record }
import ./report

fn size(bytes: Int) -> Text { printf.format_size(bytes, :binary) }

fn seconds(at: Duration) -> Text { "{at.float_seconds().to_fixed(2)}s" }

// Of the outcome, this trusts only what `audited_run` has checked.
pub fn check_report(outcome: Outcome, records: [Record], lost: [Size]) {
  lines = report.render(outcome).lines().map(line => line.words().list().join(" "))
  var downloads = 0, finishes = List<Duration>()
  for id, record in records {
    peer = outcome.peers[id]
    finished = if peer.had_file { "had file" } else { record.finished_at().map(seconds) else "no" }
    left = peer.left_at.map(seconds) else "-"
    times = if outcome.peers.any(each => each.has_absences) {
      "{peer.joined_at.map(seconds) else "-"} {finished} {left} {seconds(peer.time_offline)}"
    } else {
      "{finished} {left}"
    }

    amounts = "{size(peer.bytes_sent)} {size(record.repeated_bytes)}"
    expect lines[3 + id] == "peer-{id} {times} {record.pieces_held().with_commas()} {amounts}"
    if peer.had_file { continue }

    downloads += 1
    if record.finished_at() is some(at) { finishes.push(at) }
    shares = record.earned.keys()
      .sorted()
      .sorted_by(supplier => -record.earned[supplier])
      .map(supplier => "peer-{supplier} {size(record.earned[supplier])}")
    suppliers = if shares.is_empty() { "nobody" } else { shares.join(", ") }
    start = if record.initial_bytes == 0 {
      ""
    } else {
      ", and started with {size(record.initial_bytes)}"
    }

    expect lines.has("peer-{id} was supplied by {suppliers}{start}")
  }

  last = finishes.sorted().last().map(at => ", the last at {seconds(at)}") else ""
  expect lines.has(
    "{finishes.size} of {downloads.with_noun("download", "downloads")} finished{last}."
  )
  expect lines.has(
    "Peers waited {seconds(outcome.waited)} for pieces that only offline peers held."
  ) == (outcome.waited > 0s)
  expect lines.has("No piece disappeared from the swarm.") == lost.is_empty()
  expect lines.has("{lost.size.with_noun("piece", "pieces")} disappeared from the swarm:")
    != lost.is_empty()

  var listed = List<Size>()
  for id, peer in outcome.peers {
    at = peer.left_at else continue
    for piece in pieces_after(lines, "with peer-{id} at {seconds(at)}: ") {
      listed.push(piece)
      expect records[id].holds(piece)
      for other, record in records {
        if record.holds(piece) {
          expect outcome.peers[other].left_at is some(left) and left <= at
        }
      }
    }
  }

  expect listed.sorted() == lost
  check_stuck_line(lines, outcome, records)
}

fn check_stuck_line(lines: [Text], outcome: Outcome, records: [Record]) {
  var lacked = Set<Size>(), withheld = Set<Size>(), offered = Set<Size>()
  for id, peer in outcome.peers {
    if peer.left_at is not none { continue }
    for piece in 0..outcome.layout.piece_count() {
      if not records[id].holds(piece) {
        lacked.add(piece)
      } else if peer.upload_slots == 0 {
        withheld.add(piece)
      } else {
        offered.add(piece)
      }
    }
  }

  stuck = lacked.intersection(withheld).difference(offered).keys().sorted()
  expect lines.count(line => line.contains("held only")) == Int(not stuck.is_empty())
  gave_up = lines.find_where(line => line.starts_with("Gave up")) else return
  subject = if stuck.size == 1 { "1 piece is" } else { "{stuck.size} pieces are" }
  prefix = "{subject} held only by peers with no upload slots: "
  expect pieces_after([lines[gave_up + 1]], prefix) == stuck
}

// Reads a list such as "0, 2-4" from each line that has this prefix.
fn pieces_after(lines: [Text], prefix: Str) -> List<Size> {
  var pieces = List<Size>()
  for line in lines {
    list = line.strip_prefix(prefix) else continue
    for range in list.split_text(", ") {
      ends = range.split('-').map(end => end.to_int() else panic("not a piece"))
      for piece in ends[0]..=ends[ends.size - 1] { pieces.push(piece) }
    }
  }

  pieces
}
