// The text that the command prints.
import printf
import unicode
import ./layout { Piece }
import ./outcome { Outcome, PeerOutcome }

pub fn render(outcome: Outcome) -> Text {
  layout = outcome.layout
  heading = "{size(layout.file_bytes)} in {layout.piece_count().with_noun("piece", "pieces")}\n"
  sections = [heading, peer_table(outcome), suppliers(outcome), finishes(outcome) + losses(outcome)]
  sections.filter(section => not section.is_empty()).join("\n")
}

fn size(bytes: Int) -> Text { printf.format_size(bytes, :binary) }

fn seconds(at: Duration) -> Text { "{at.float_seconds().to_fixed(2)}s" }

fn peer_table(outcome: Outcome) -> Text {
  var rows: List<List<Text>> = [
    ["Peer", "Joined", "Finished", "Left", "Offline", "Pieces", "Sent", "Repeats"],
  ]

  for peer in outcome.peers {
    rows.push([
      peer.name,
      peer.joined_at.map(seconds) else "-",
      if peer.had_file { "had file" } else { peer.finished_at.map(seconds) else "no" },
      peer.left_at.map(seconds) else "-",
      seconds(peer.time_offline),
      peer.storage.complete.count().with_commas(),
      size(peer.bytes_sent),
      size(peer.bytes_repeated()),
    ])
  }

  if not outcome.peers.any(peer => peer.has_absences) {
    for title in ["Joined", "Offline"] {
      column = rows[0].find(title) else panic("it's in the first row")
      for edit row in rows { _ = row.remove(column) }
    }
  }

  unicode.format_table(rows, [:left, :right, :right, :right, :right, :right, :right, :right])
}

fn downloaders(outcome: Outcome) -> List<PeerOutcome> {
  outcome.peers.filter(peer => not peer.had_file)
}

fn suppliers(outcome: Outcome) -> Text {
  var text = ""
  for peer in downloaders(outcome) {
    shares = outcome.shares(peer).map(share => "{share.supplier} {size(share.bytes)}")
    text.add(
      "{peer.name} was supplied by {if shares.is_empty() { "nobody" } else { shares.join(", ") }}"
    )

    initial_bytes = peer.storage.initial_bytes()
    if initial_bytes > 0 { text.add(", and started with {size(initial_bytes)}") }
    text.add("\n")
  }

  text
}

fn finishes(outcome: Outcome) -> Text {
  peers = downloaders(outcome)
  finished = peers.count(peer => peer.finished_at is not none)
  var text = "{finished.with_commas()} of {peers.size.with_noun("download", "downloads")} finished"
  if outcome.last_finish() is some(last) { text.add(", the last at {seconds(last)}") }
  text.add(".\n")
  if outcome.waited > 0s {
    text.add("Peers waited {seconds(outcome.waited)} for pieces that only offline peers held.\n")
  }

  match outcome.ending {
    :nothing_left_to_fetch => {}
    :gave_up(duration) => text.add(
      "Gave up at {seconds(outcome.ended_at)}: nobody had stored a block for {seconds(duration)}.\n"
        + stuck_pieces(outcome)
    )
  }

  text
}

fn stuck_pieces(outcome: Outcome) -> Text {
  pieces = outcome.stuck()
  if pieces.is_empty() { return "" }
  subject = pieces.size.with_noun("piece is", "pieces are")
  "{subject} held only by peers with no upload slots: {ranges(pieces)}\n"
}

fn losses(outcome: Outcome) -> Text {
  pieces = outcome.disappeared()
  if pieces.is_empty() { return "No piece disappeared from the swarm.\n" }

  var text = "{pieces.size.with_noun("piece", "pieces")} disappeared from the swarm:\n"
  by_departure = pieces.group_by(piece => outcome.last_holder(piece)).entry_list()
  for entry in by_departure.sorted_by(each => (each.key.1, each.key.0)) {
    (holder, at) = entry.key
    text.add("  with {outcome.peers[holder].name} at {seconds(at)}: {ranges(entry.value)}\n")
  }

  text
}

// The pieces are in ascending order.
fn ranges(pieces: [Piece]) -> Text {
  var parts = List<Text>(), start = 0
  for at, piece in pieces {
    if pieces.get(at + 1) == piece + 1 { continue }
    parts.push(if start == at { "{piece}" } else { "{pieces[start]}-{piece}" })
    start = at + 1
  }

  parts.join(", ")
}

expect ranges([0, 2, 3, 4, 7, 9, 10]) == "0, 2-4, 7, 9-10"
