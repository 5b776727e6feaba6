const pairs = Layout { file_bytes: 400, block_bytes: 10, blocks_per_piece: 2 }

fn Uploads.holders(self) -> List<PeerId> { @slots.keys().sorted() }

fn request(block: Block) -> Request { Request { block, asked_at: 0s } }

test "givers keep their slots while the open slot goes round the others" {
  var uploads = Uploads(3, pairs), credit = Map<PeerId, Size>()
  for lucky in [1, 2, 3, 1] {
    for giver in [4, 5] { credit.get_or_insert(giver, 0) += 100 }
    _ = uploads.review([1, 2, 3, 4, 5], credit)
    expect uploads.holders() == [lucky, 4, 5]
  }
}

test "a peer that's given nothing serves everyone in turn" {
  var uploads = Uploads(2, pairs)
  for holders in [[1, 2], [1, 3], [2, 3]] {
    _ = uploads.review([1, 2, 3], Map())
    expect uploads.holders() == holders
  }
}

test "a distant neighbor's turn begins when it asks, and yields to a better giver" {
  var uploads = Uploads(1, pairs)
  uploads.note_distant(1, rounds_to_ask: 3)
  for _ in 0..4 {
    _ = uploads.review([1, 2], Map())
    expect uploads.holders() == [1]
  }

  for holder in [1, 2] {
    expect uploads.enqueue(1, request(10))
    expect uploads.next() == (1, request(10))
    _ = uploads.review([1, 2], Map())
    expect uploads.holders() == [holder]
  }

  expect uploads.review([1, 2], Map()).granted == [1]
  expect uploads.review([1, 2], Map.of_pairs([(2, 100)])).granted == [2]
}

test "a distant neighbor that doesn't ask in time loses its turn" {
  var uploads = Uploads(1, pairs)
  uploads.note_distant(1, rounds_to_ask: 2)
  for holder in [1, 1, 1, 2, 1] {
    _ = uploads.review([1, 2], Map())
    expect uploads.holders() == [holder]
  }
}

// Neighbor 1 has the only slot and has asked for these blocks, and neighbor 2 is waiting.
fn asked_for(blocks: [Block]) -> Uploads {
  var uploads = Uploads(1, pairs)
  expect uploads.fill_vacancies([1, 2], Map()) == [1]
  for block in blocks { expect uploads.enqueue(1, request(block)) }
  uploads
}

test "a turn lasts until its first piece has been sent, and not its second" {
  var uploads = asked_for([10, 11, 12, 13])
  for block in [10, 11] {
    expect uploads.review([1, 2], Map()).granted.is_empty()
    expect uploads.next() == (1, request(block))
  }

  expect uploads.review([1, 2], Map()).granted == [2]
}

test "a turn ends in the middle of a piece for a better giver" {
  var uploads = asked_for([10, 11])
  expect uploads.review([1, 2], Map.of_pairs([(2, 1)])).granted == [2]
}

test "a turn ends in the middle of a piece if its holder isn't waiting for a block" {
  var uploads = asked_for([10])
  expect uploads.next() == (1, request(10))
  expect uploads.review([1, 2], Map()).granted == [2]
}

test "a turn ends in the middle of a piece once it could have been sent twice" {
  var uploads = asked_for([10])
  for _ in 0..4 {
    expect uploads.review([1, 2], Map()).granted.is_empty()
    expect uploads.next() == (1, request(10))
    expect uploads.enqueue(1, request(10))
  }

  expect uploads.review([1, 2], Map()).granted == [2]
}

test "a gift counts for two rounds" {
  var uploads = Uploads(1, pairs)
  _ = uploads.review([1, 2], Map())
  _ = uploads.review([1, 2], Map())
  _ = uploads.review([1, 2], Map())

  credit = Map<PeerId, Size>.of_pairs([(1, 100)])
  for holder in [1, 1, 2, 1, 2] {
    _ = uploads.review([1, 2], credit)
    expect uploads.holders() == [holder]
  }
}

test "a gift still counts after a restart, unless two reviews were missed" {
  (missed_reviews, holder) = each((0, 2), (1, 2), (2, 1), (1000, 1))
  var uploads = Uploads(1, pairs)
  credit = Map<PeerId, Size>.of_pairs([(2, 100)])
  expect uploads.fill_vacancies([1, 2], Map()) == [1] and uploads.enqueue(1, request(10))
  uploads.restart(missed_reviews, credit)
  expect uploads.next() is none
  expect uploads.fill_vacancies([1, 2], credit) == [holder]
}

test "a review keeps the requests of those who stay, and hands back the rest" {
  var uploads = Uploads(2, pairs)
  expect uploads.fill_vacancies([1, 2, 3], Map()) == [1, 2]
  expect uploads.enqueue(1, request(10)) and uploads.enqueue(2, request(20))
  expect not uploads.enqueue(3, request(30))

  review = uploads.review([1, 2, 3], Map.of_pairs([(2, 100), (3, 100)]))
  expect review.granted == [3] and review.revoked.keys() == [1]
  expect review.revoked[1].queue.requests.into_list() == [request(10)]
  expect uploads.next() == (2, request(20))
  expect uploads.next() is none
}

test "a freed slot goes to the best giver who has none" {
  var uploads = Uploads(2, pairs)
  _ = uploads.fill_vacancies([1, 2], Map())
  expect uploads.revoke(1) == Slot { ticket: 1 }
  expect uploads.fill_vacancies([2, 3, 4], Map.of_pairs([(2, 9), (4, 1)])) == [4]
}

test "slots send a block each in order, and skip what's repeated or canceled" {
  var uploads = Uploads(2, pairs)
  _ = uploads.fill_vacancies([1, 2], Map())
  for block in [10, 10, 11, 12] { expect uploads.enqueue(1, request(block)) }
  expect uploads.enqueue(2, request(20))
  uploads.cancel(1, 11)

  for (peer, block) in [(1, 10), (2, 20), (1, 12)] {
    expect uploads.next() == (peer, request(block))
  }

  expect uploads.next() is none
}

test "the slots after a restart send in their own order" {
  var uploads = Uploads(2, pairs)
  _ = uploads.fill_vacancies([1, 2], Map())
  expect uploads.enqueue(1, request(10)) and uploads.enqueue(2, request(20))
  uploads.restart(0, Map())

  expect uploads.fill_vacancies([2, 1], Map()) == [2, 1]
  expect uploads.enqueue(1, request(11)) and uploads.enqueue(2, request(21))
  expect uploads.next() == (2, request(21)) and uploads.next() == (1, request(11))
  expect uploads.next() is none
}

test "slots keep their order even if only one block is sent in each round" {
  var uploads = Uploads(3, pairs)
  for block, holder in [1, 2, 3, 1, 2, 3] {
    _ = uploads.review([1, 2, 3], Map())
    for peer in [1, 2, 3] { expect uploads.enqueue(peer, request(block)) }
    expect uploads.next() == (holder, request(block / 3))
  }
}

type Holder = Int where 1 <= it <= 3
type Step = grant(Holder) | revoke(Holder) | ask(Holder, Bool) | cancel(Holder, Bool) | send

test "slots are served as they would be from a plain list" (steps: [Step; 40]) {
  var uploads = Uploads(3, pairs), order = List<PeerId>(), asked = List<(PeerId, Request)>()
  for step in steps {
    match step {
      :grant(peer) => order.extend(uploads.fill_vacancies([peer], Map()))
      :revoke(peer) => {
        _ = uploads.revoke(peer)
        order.retain(each => each != peer)
        asked.retain(each => each.0 != peer)
      }
      :ask(peer, block) => {
        asked.retain(each => each != (peer, request(Int(block))))
        if uploads.enqueue(peer, request(Int(block))) { asked.push((peer, request(Int(block)))) }
      }
      :cancel(peer, block) => {
        uploads.cancel(peer, Int(block))
        asked.retain(each => each != (peer, request(Int(block))))
      }
      :send => {
        due = order.filter_map(peer => asked.first_where(each => each.0 == peer)).first()
        expect uploads.next() == due
        served = due else continue
        asked.retain(each => each != served)
        order = order.filter(each => each != served.0) + [served.0]
      }
    }
  }
}
