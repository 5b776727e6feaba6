// Decides who is introduced to whom. The tracker has two ways of doing that:
// - `draw_neighbors` picks strangers at random, for each peer at each visit, and for a peer that
//   has just come online.
// - `match_idle_suppliers` then finds a supplier for each download that's being sent nothing, at
//   each visit.
import bitset { BitSet }
import random { Rng }
import ./layout { Piece }
import ./messages { PeerId }
import ./peer { Peer, tick_interval }
import ./world { World }

pub const ticks_per_visit = 5

// A download that has stored nothing for this long looks for more neighbors.
const max_drought = 30s

pub fn visits_at(tick_number: Size) -> Bool { tick_number % ticks_per_visit == 0 }

// Returns those of the online peers to introduce to this one.
pub fn draw_neighbors(world: World, id: PeerId, online: [PeerId], edit rng: Rng) -> List<PeerId> {
  seeker = world.peers[id]
  wanted = introductions_wanted(seeker, world.scenario.neighbors, world.now())
  if wanted == 0 { return [] }

  // This many hold enough strangers, even if the peer and all of its neighbors are among them.
  var strangers = rng.sample(online, min(wanted + 1 + seeker.neighbor_count(), online.size))
  strangers.retain(other => other != id and not seeker.knows(other))

  // A peer with enough neighbors only wants another as a supplier.
  if seeker.neighbor_count() >= world.scenario.neighbors {
    strangers.retain(other => world.can_send(other))
  }

  strangers.truncate(wanted)
  strangers
}

// Returns how many introductions the peer would like, if it aims to have `target` neighbors.
fn introductions_wanted(seeker: Peer, target: Size, now: Duration) -> Size {
  is_starved = now - seeker.stored_at >= max_drought and not seeker.downloads.storage.has_file()
  max(target - seeker.neighbor_count(), if is_starved { 1 } else { 0 })
}

pub data Pair { seeker: PeerId, supplier: PeerId }

// Chance could take hours to find the few suppliers in a crowd. The quickest are offered first,
// since the others may be too slow to be of any use.
pub fn match_idle_suppliers(world: World, online: [PeerId]) -> List<Pair> {
  seekers = online.filter(id => is_unsupplied(world, id))
  if seekers.is_empty() { return [] }

  suppliers = online
    .filter(id => is_idle(world, id) and time_to_supply(world, id) < world.scenario.give_up_after)
    .sorted_by(id => time_to_supply(world, id))
  pair_up(
    seekers.map(id => PeerPieces { id, pieces: world.pieces(id) }),
    suppliers.map(id => PeerPieces { id, pieces: world.pieces(id) }),
    (seeker, supplier) => world.peers[seeker].knows(supplier),
  )
}

// The peer has stored nothing since the last visit, and isn't receiving a block either.
fn is_unsupplied(world: World, id: PeerId) -> Bool {
  world.finished_at[id] is none
    and world.can_receive(id)
    and world.now() - world.peers[id].stored_at >= tick_interval * ticks_per_visit
    and world.network.lag(id) == 0s
}

fn is_idle(world: World, id: PeerId) -> Bool {
  world.can_send(id)
    and (world.peers[id].uploads.has_vacancy() or not world.network.links[id].is_sending)
}

// A greeting, a grant, a request and a block each have to cross the supplier's link.
fn time_to_supply(world: World, id: PeerId) -> Duration {
  settings = world.scenario.peers[id]
  settings.latency * 4 + settings.upload.time_to_send(world.scenario.layout.bytes_in(0))
}

data PeerPieces { id: PeerId, pieces: read BitSet }

spec fn has_piece_for(supplier: PeerPieces, seeker: PeerPieces) -> Bool {
  any piece: Piece { supplier.pieces.has(piece) and not seeker.pieces.has(piece) }
}

// Gives each seeker the first supplier in line that has a piece for it, who then goes to the back.
// A seeker that already knows that one is left as it is, since a slower one would only hold it up.
fn pair_up(
  seekers: [PeerPieces],
  suppliers: [PeerPieces],
  knows: fn(PeerId, PeerId) -> Bool,
) -> List<Pair> {
  // If any supplier has a piece for a seeker, the seeker knows one that has, or is given one.
  claim every seeker in seekers, supplier in suppliers {
    if has_piece_for(supplier, seeker) {
      any other in suppliers {
        has_piece_for(other, seeker)
          and (knows(seeker.id, other.id)
            or result.has(Pair { seeker: seeker.id, supplier: other.id }))
      }
    }
  }

  // In a long wait most peers hold the same pieces, and this saves comparing each with each.
  common = held_by_all(seekers) else return []
  var line = Deque.of(suppliers.filter(each => not common.has_all(each.pieces)))
  var pairs = List<Pair>()
  for done, seeker in seekers {
    invariant every each in line.items() { suppliers.has(each) }
    invariant every each in suppliers { common.has_all(each.pieces) or line.items().has(each) }
    invariant every each in seekers[..done], supplier in suppliers {
      if has_piece_for(supplier, each) {
        any other in suppliers {
          has_piece_for(other, each)
            and (knows(each.id, other.id)
              or pairs.has(Pair { seeker: each.id, supplier: other.id }))
        }
      }
    }

    at = first_match(line, seeker) else continue
    prove suppliers.has(line[at]) and has_piece_for(line[at], seeker)
    if knows(seeker.id, line[at].id) { continue }
    pairs.push(Pair { seeker: seeker.id, supplier: line[at].id })
    prove pairs.has(Pair { seeker: seeker.id, supplier: line[at].id })
    line.push_back(line.remove(at))
  }

  pairs
}

fn first_match(line: Deque<PeerPieces>, seeker: PeerPieces) -> Size? {
  claim if result is some(at) {
    at < line.size and has_piece_for(line[at], seeker)
  } else {
    every supplier in line.items() { not has_piece_for(supplier, seeker) }
  }

  for at, supplier in line {
    if not seeker.pieces.has_all(supplier.pieces) { return at }
  }

  none
}

fn held_by_all(peers: [PeerPieces]) -> BitSet? {
  claim (result is none) == peers.is_empty()
  claim if result is some(common) {
    every peer in peers { peer.pieces.has_all(common) }
  }

  first = try peers.first()
  var pieces = copy first.pieces
  for peer in peers { pieces.retain_all(peer.pieces) }
  pieces
}
