fn chosen_peers(gifts: [Size], slots: Size, opens_one: Bool) -> List<PeerId> {
  candidates = List.filled_by(gifts.size, peer => Candidate { peer, gave: gifts[peer] })
  choose(candidates, slots, opens_one).map(each => each.peer)
}

expect chosen_peers([0, 5, 9, 7], slots: 3, opens_one: false) == [2, 3, 1]
expect chosen_peers([0, 5, 9, 7], slots: 3, opens_one: true) == [2, 3, 0]
expect chosen_peers([0, 0, 0, 7], slots: 3, opens_one: true) == [3, 0, 1]
expect chosen_peers([4, 5], slots: 3, opens_one: true) == [1, 0]
expect chosen_peers([4, 5], slots: 0, opens_one: true).is_empty()
