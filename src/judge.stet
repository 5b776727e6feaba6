// Decides when a run is over.
import ./messages { PeerId }
import ./outcome { Ending }
import ./world { World }

// Returns why the run ends now, or none if it goes on. `came_online_at` is when any peer last did.
pub fn ending(world: World, came_online_at: Duration) -> Ending? {
  if has_nothing_left_to_fetch(world) { return :nothing_left_to_fetch }
  if is_out_of_patience(world, came_online_at) { return :gave_up(world.scenario.give_up_after) }
  none
}

// Every remaining peer holds every piece that's left, and no block on its way could complete
// another.
fn has_nothing_left_to_fetch(world: World) -> Bool {
  for id, at in world.finished_at {
    if at is none and world.network.remains(id) {
      return world.network.blocks_in_flight == 0 and all_hold_same_pieces_as(world, id)
    }
  }

  true
}

// The counts are compared first, since the sets of peers that resumed are alike for a long way.
fn all_hold_same_pieces_as(world: World, id: PeerId) -> Bool {
  own = world.peers[id].downloads.storage
  for other, each in world.peers {
    if other == id or not world.network.remains(other) { continue }
    theirs = each.downloads.storage
    if theirs.complete_count != own.complete_count or theirs.complete.key() != own.complete.key() {
      return false
    }
  }

  true
}

fn is_out_of_patience(world: World, came_online_at: Duration) -> Bool {
  patience = world.scenario.give_up_after
  world.network.offline_count == 0
    and world.now() - came_online_at >= patience
    and world.peers.all(each => world.now() - each.stored_at >= patience)
}
