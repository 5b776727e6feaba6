import random

// Piece 0 has three holders, pieces 1 and 2 have two, and piece 3 has one.
fn three_neighbors(started: [Piece] = []) -> Availability {
  var availability = Availability(5, BitSet.of(started))
  availability.add_all(1, BitSet.of([0, 1, 2]))
  availability.add_all(2, BitSet.of([0, 1, 2]))
  availability.add_all(3, BitSet.of([0, 3]))
  availability
}

// Returns every piece that's chosen in many tries.
fn Availability.choices(self, supplier: PeerId) -> List<Piece> {
  var rng = random.new(1), chosen = BitSet.new()
  for _ in 0..50 {
    var trial = copy self
    if trial.start_rarest(supplier, edit rng) is some(piece) { chosen.add(piece) }
  }

  chosen.list()
}

test "the choice is spread over the rarest pieces that this supplier holds" {
  expect three_neighbors().choices(1) == [1, 2]
  expect three_neighbors().choices(3) == [3]
}

test "a started piece isn't chosen again" {
  expect three_neighbors(started: [1, 2]).choices(1) == [0]
  expect three_neighbors(started: [0, 3]).choices(3).is_empty()
}

test "a repeated or outdated advert changes nothing" {
  var availability = three_neighbors()
  availability.add(1, 2)
  availability.add_all(3, BitSet.of([0]))
  expect availability.copies == [3, 2, 2, 1, 0]
}

test "a forgotten neighbor neither counts nor offers" {
  var availability = three_neighbors()
  availability.forget(3)
  expect availability.copies == [2, 2, 2, 0, 0]
  expect availability.choices(3).is_empty()
}

test "the choice follows the copies as they come and go" {
  var availability = three_neighbors()
  availability.add_all(4, BitSet.of([1, 2]))
  availability.add(5, 2)
  expect availability.choices(1) == [0, 1]

  var rng = random.new(1)
  expect availability.start_rarest(3, edit rng) == 3
  expect availability.choices(3) == [0]

  availability.forget(3)
  expect availability.choices(1) == [0]
}
