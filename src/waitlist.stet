// Blocks that are waiting to be asked for. They're kept as runs, so that passing over a piece takes
// one step, however many blocks it has.
import bitset { BitSet }
import ./layout { Block, Layout }

// Includes `first`, which is next, and doesn't include `end`.
data Run { first: Block, end: Block } where first < end

pub type Waitlist { runs: List<Run> = [] }  // The run that's next is at the end.

spec fn count_in(runs: [Run], block: Block) -> Int {
  runs.count(run => run.first <= block < run.end)
}

pub spec fn Waitlist.count_of(self, block: Block) -> Int {
  claim result >= 0

  count_in(@runs, block)
}

pub spec fn Waitlist.has_none_of(self, held: BitSet, layout: Layout) -> Bool {
  every block: Block {
    @count_of(block) == 0 or not held.has(layout.piece_of(block))
  }
}

pub fn Waitlist.new() -> Waitlist {
  claim every block: Block { result.count_of(block) == 0 }

  Waitlist {}
}

pub fn Waitlist.is_empty(self) -> Bool { @runs.is_empty() }

// Puts these blocks ahead of the rest.
pub fn Waitlist.push(edit self, first: Block, end: Block) {
  require first <= end
  claim every block: Block {
    @count_of(block) == (old self).count_of(block) + Int(first <= block < end)
  }

  if first == end { return }
  if @runs.last()?.first == end {
    @runs[@runs.size - 1] = Run { first, end: @runs[@runs.size - 1].end }
  } else {
    @runs.push(Run { first, end })
  }
}

// Puts those blocks ahead of the rest.
pub fn Waitlist.append(edit self, take other: Waitlist) {
  claim every block: Block {
    @count_of(block) == (old self).count_of(block) + (old other).count_of(block)
  }

  @runs.append(take other.runs)
}

pub fn Waitlist.pop(edit self) -> Block? {
  claim every block: Block {
    @count_of(block) == (old self).count_of(block) - Int(result == block)
  }

  claim if result is none { identical(self, old self) }

  next = (try @runs.last()).first
  @cut(@runs.size - 1, next)
  next
}

// Takes the next block of any of these pieces.
pub fn Waitlist.take_held(edit self, held: BitSet, layout: Layout) -> Block? {
  claim every block: Block {
    @count_of(block) == (old self).count_of(block) - Int(result == block)
  }

  claim if result is none { identical(self, old self) and @has_none_of(held, layout) }

  at = try @runs.find_last_where(run => run.first_held(held, layout) is not none)
  next = @runs[at].first_held(held, layout) else panic("this run has one")
  @cut(at, next)
  next
}

fn Run.first_held(self, held: BitSet, layout: Layout) -> Block? {
  claim if result is some(block) {
    @first <= block < @end
  } else {
    every block in @first..@end { not held.has(layout.piece_of(block)) }
  }

  for piece in layout.piece_of(@first)..layout.piece_of(@end - 1) + 1 {
    if held.has(piece) { return max(@first, piece * layout.blocks_per_piece) }
  }

  none
}

// Returns whether the block was waiting.
pub fn Waitlist.remove(edit self, unwanted: Block) -> Bool {
  claim result == ((old self).count_of(unwanted) > 0)
  claim every block: Block {
    @count_of(block) == (old self).count_of(block) - Int(result and block == unwanted)
  }

  at = @runs.find_last_where(run => run.first <= unwanted < run.end) else return false
  @cut(at, unwanted)
  true
}

fn Waitlist.cut(edit self, at: Size, unwanted: Block) {
  proved require at < @runs.size and @runs[at].first <= unwanted < @runs[at].end
  claim every block: Block {
    @count_of(block) == (old self).count_of(block) - Int(block == unwanted)
  }

  run = @runs.remove(at)
  if run.first < unwanted { @runs.insert(at, Run { first: run.first, end: unwanted }) }
  if unwanted + 1 < run.end { @runs.insert(at, Run { first: unwanted + 1, end: run.end }) }
}
