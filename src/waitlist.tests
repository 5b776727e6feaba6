const threes = Layout { file_bytes: 30, block_bytes: 1, blocks_per_piece: 3 }

type Spot = Int where 0 <= it <= 20
type Step = push(Spot, length: Spot) | pop | take_held([Bool; 7]) | remove(Spot)

test "blocks come out as they would from a plain list" (steps: List<Step>) {
  var waitlist = Waitlist(threes), plain = List<Block>()  // The next is first.
  for step in steps {
    match step {
      :push(first, length) => {
        waitlist.push_range(first, first + length)
        plain = List<Block>.filled_by(length, at => first + at) + plain
      }
      :pop => expect waitlist.pop() == if plain.is_empty() { none } else { plain.remove(0) }
      :take_held(flags) => {
        held = BitSet.of(List<Size>.filled_by(7, piece => piece).filter(piece => flags[piece]))
        at = plain.find_where(block => held.has(block / 3))
        expect waitlist.take_held(held) == at.map(found => plain.remove(found))
      }
      :remove(block) => {
        expect waitlist.remove(block) == plain.has(block)
        if plain.find(block) is some(at) { _ = plain.remove(at) }
      }
    }
  }

  for block in plain { expect waitlist.pop() == block }
  expect waitlist.pop() is none
}
