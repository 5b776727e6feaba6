import ./layout { Layout }
import ./outcome { Ending }
import ./storage { Storage }

const five_pieces = Layout { file_bytes: 450, block_bytes: 100, blocks_per_piece: 1 }

// Each delivery is a piece and its supplier.
fn downloader(name: Str, deliveries: [(Size, Size)]) -> PeerOutcome {
  var storage = Storage(five_pieces)
  for (piece, supplier) in deliveries { _ = storage.put(piece, supplier) }
  PeerOutcome {
    name,
    had_file: false,
    upload_slots: 4,
    storage,
    has_absences: false,
    joined_at: 0s,
    finished_at: none,
    left_at: none,
    time_offline: 0s,
    bytes_sent: 0,
    bytes_received: deliveries.sum(((piece, _)) => five_pieces.bytes_in(piece)),
  }
}

fn origin(name: Str) -> PeerOutcome {
  storage = Storage(five_pieces, starts_with: 450)
  PeerOutcome { ..downloader(name, []), had_file: true, storage, finished_at: 0s }
}

fn report_of(peers: List<PeerOutcome>, ending: Ending = :nothing_left_to_fetch) -> Text {
  render(Outcome { layout: five_pieces, peers, ended_at: 20s, ending, waited: 0s })
}

test "each peer has its own time and suppliers, and the last finish is the latest" {
  early = downloader("early", [(0, 1), (1, 1), (2, 1), (3, 1), (4, 1), (4, 1)])
  late = downloader("late", [(4, 0), (0, 1), (1, 3), (2, 3), (3, 3)])
  middle = downloader("middle", [(0, 1), (1, 1), (2, 0), (3, 0), (4, 2)])
  peers: List<PeerOutcome> = [
    PeerOutcome { ..early, finished_at: 2s, left_at: 7s, bytes_sent: 250 },
    PeerOutcome { ..origin("build"), bytes_sent: 800 },
    PeerOutcome { ..late, finished_at: 9500ms, bytes_sent: 50 },
    PeerOutcome { ..middle, finished_at: 4s, bytes_sent: 300 },
  ]

  expect report_of(peers) == """
    450 B in 5 pieces

    Peer    Finished   Left  Pieces   Sent  Repeats
    early      2.00s  7.00s       5  250 B     50 B
    build   had file      -       5  800 B      0 B
    late       9.50s      -       5   50 B      0 B
    middle     4.00s      -       5  300 B      0 B

    early was supplied by build 450 B
    late was supplied by middle 300 B, build 100 B, early 50 B
    middle was supplied by early 200 B, build 200 B, late 50 B

    3 of 3 downloads finished, the last at 9.50s.
    No piece disappeared from the swarm.

    """
}

test "a lost piece is put down to the last of its holders to leave" {
  peers: List<PeerOutcome> = [
    PeerOutcome { ..downloader("late", [(1, 1), (4, 1)]), left_at: 9s },
    PeerOutcome { ..origin("build"), left_at: 6s },
    PeerOutcome { ..downloader("early", [(0, 1), (1, 1)]), left_at: 3s },
    downloader("stayer", [(4, 0)]),
  ]

  expect report_of(peers).ends_with("""
    0 of 3 downloads finished.
    4 pieces disappeared from the swarm:
      with build at 6.00s: 0, 2-3
      with late at 9.00s: 1

    """)
}

test "only the remaining peers decide whether a piece is stuck" {
  peers: List<PeerOutcome> = [
    PeerOutcome { ..origin("build"), left_at: 6s },
    PeerOutcome { ..downloader("taker", [(0, 0), (1, 0), (2, 0), (3, 0)]), upload_slots: 0 },
    PeerOutcome { ..downloader("other", [(1, 0)]), upload_slots: each(0, 4) },
    PeerOutcome { ..downloader("gone", []), left_at: 1s },
  ]

  expect report_of(peers, :gave_up(10s)).ends_with("""
    Gave up at 20.00s: nobody had stored a block for 10.00s.
    3 pieces are held only by peers with no upload slots: 0, 2-3
    1 piece disappeared from the swarm:
      with build at 6.00s: 4

    """)
}
