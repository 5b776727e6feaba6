// Pairs peers that are being sent nothing with idle ones that could supply them.
import bitset { BitSet }
import ./layout { Piece }
import ./messages { PeerId }

pub data Party { id: PeerId, pieces: read BitSet }

pub data Pair { seeker: PeerId, supplier: PeerId }

pub spec fn has_piece_for(supplier: Party, seeker: Party) -> Bool {
  any piece: Piece { supplier.pieces.has(piece) and not seeker.pieces.has(piece) }
}

// Gives each seeker the first supplier in line that has a piece for it, who then goes to the back.
// A seeker that already knows that one is left as it is, since a slower one would only hold it up.
pub fn pair_up(
  seekers: [Party],
  suppliers: [Party],
  knows: fn(PeerId, PeerId) -> Bool,
) -> List<Pair> {
  // If any supplier has a piece for a seeker, the seeker knows one that has, or is given one.
  claim every seeker in seekers, supplier in suppliers {
    if has_piece_for(supplier, seeker) {
      any other in suppliers {
        has_piece_for(other, seeker)
          and (knows(seeker.id, other.id)
            or result.has(Pair { seeker: seeker.id, supplier: other.id }))
      }
    }
  }

  // In a long wait most peers hold the same pieces, and this saves comparing each with each.
  common = held_by_all(seekers) else return []
  var line = Deque.of(suppliers.filter(each => not common.has_all(each.pieces)))
  var pairs = List<Pair>()
  for done, seeker in seekers {
    invariant every each in line.items() { suppliers.has(each) }
    invariant every each in suppliers { common.has_all(each.pieces) or line.items().has(each) }
    invariant every each in seekers[..done], supplier in suppliers {
      if has_piece_for(supplier, each) {
        any other in suppliers {
          has_piece_for(other, each)
            and (knows(each.id, other.id)
              or pairs.has(Pair { seeker: each.id, supplier: other.id }))
        }
      }
    }

    at = first_match(line, seeker) else continue
    prove suppliers.has(line[at]) and has_piece_for(line[at], seeker)
    if knows(seeker.id, line[at].id) { continue }
    pairs.push(Pair { seeker: seeker.id, supplier: line[at].id })
    prove pairs.has(Pair { seeker: seeker.id, supplier: line[at].id })
    line.push_back(line.remove(at))
  }

  pairs
}

fn first_match(line: Deque<Party>, seeker: Party) -> Size? {
  claim if result is some(at) {
    at < line.size and has_piece_for(line[at], seeker)
  } else {
    every supplier in line.items() { not has_piece_for(supplier, seeker) }
  }

  for at, supplier in line {
    if not seeker.pieces.has_all(supplier.pieces) { return at }
  }

  none
}

fn held_by_all(parties: [Party]) -> BitSet? {
  claim (result is none) == parties.is_empty()
  claim if result is some(common) {
    every party in parties { party.pieces.has_all(common) }
  }

  first = try parties.first()
  var pieces = copy first.pieces
  for party in parties { pieces.retain_all(party.pieces) }
  pieces
}

test "suppliers take turns, and one that's passed over keeps its place" {
  (nothing, first, both) = (BitSet.new(), BitSet.of([0]), BitSet.of([0, 1]))
  suppliers = [Party { id: 7, pieces: first }, Party { id: 8, pieces: both }]
  seekers = [
    Party { id: 0, pieces: first },
    Party { id: 1, pieces: both },
    Party { id: 2, pieces: nothing },
    Party { id: 3, pieces: nothing },
    Party { id: 4, pieces: nothing },
    Party { id: 5, pieces: nothing },
  ]

  pairs = pair_up(seekers, suppliers, (seeker, supplier) => (seeker, supplier) == (4, 7))
  expect pairs.map(pair => (pair.seeker, pair.supplier)) == [(0, 8), (2, 7), (3, 8), (5, 7)]
}
