import ./layout { Layout }
import ./storage { Storage }

test "a peer looks for neighbors when it has too few, or they give it nothing" {
  layout = Layout { file_bytes: 40, block_bytes: 10, blocks_per_piece: 2 }
  var seeker = Peer(Storage(layout), 4, random.new(1))
  _ = seeker.handle(:introduced(1), 0s)
  expect introductions_wanted(seeker, 3, 0s) == 2
  expect introductions_wanted(seeker, 1, 29s) == 0
  expect introductions_wanted(seeker, 1, 30s) == 1
}

test "suppliers take turns, and one that's passed over keeps its place" {
  (nothing, first, both) = (BitSet.new(), BitSet.of([0]), BitSet.of([0, 1]))
  suppliers = [PeerPieces { id: 7, pieces: first }, PeerPieces { id: 8, pieces: both }]
  seekers = [
    PeerPieces { id: 0, pieces: first },
    PeerPieces { id: 1, pieces: both },
    PeerPieces { id: 2, pieces: nothing },
    PeerPieces { id: 3, pieces: nothing },
    PeerPieces { id: 4, pieces: nothing },
    PeerPieces { id: 5, pieces: nothing },
  ]

  pairs = pair_up(seekers, suppliers, (seeker, supplier) => (seeker, supplier) == (4, 7))
  expect pairs.map(pair => (pair.seeker, pair.supplier)) == [(0, 8), (2, 7), (3, 8), (5, 7)]
}
