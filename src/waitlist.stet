// Blocks that are waiting to be asked for. They're kept in batches, so that passing over a piece
// takes one step, however many blocks it has.
import bitset { BitSet }
import ./layout { Block, Layout, Piece }

data Batch { piece: Piece, blocks: List<Block> }

// The batch that's next is at the end, and so is the next block in each.
pub type Waitlist { pub readonly layout: Layout, batches: List<Batch> = [] }
  claim every batch in @batches {
    not batch.blocks.is_empty()
      and every block in batch.blocks { @layout.piece_of(block) == batch.piece }
  }

pub spec fn Waitlist.count_of(self, block: Block) -> Int {
  claim result >= 0

  @batches.sum(batch => batch.blocks.count_of(block))
}

pub spec fn Waitlist.has_none_of(self, held: BitSet) -> Bool {
  every block: Block {
    @count_of(block) == 0 or not held.has(@layout.piece_of(block))
  }
}

pub fn Waitlist.new(layout: Layout) -> Waitlist {
  claim result.layout == layout and every block: Block { result.count_of(block) == 0 }

  Waitlist { layout }
}

pub fn Waitlist.is_empty(self) -> Bool { @batches.is_empty() }

// Puts this block ahead of the rest.
pub fn Waitlist.push(edit self, added: Block) {
  claim every block: Block {
    @count_of(block) == (old self).count_of(block) + Int(block == added)
  }

  piece = @layout.piece_of(added)
  if edit @batches.last() is some(batch) and batch.piece == piece {
    batch.blocks.push(added)
  } else {
    @batches.push(Batch { piece, blocks: [added] })
  }
}

// Puts these blocks ahead of the rest, in order.
pub fn Waitlist.push_range(edit self, first: Block, end: Block) {
  require first <= end
  claim every block: Block {
    @count_of(block) == (old self).count_of(block) + Int(first <= block < end)
  }

  for next in reverse first..end { @push(next) }
}

// Puts those blocks ahead of the rest.
pub fn Waitlist.append(edit self, take other: Waitlist) {
  require other.layout == @layout
  claim every block: Block {
    @count_of(block) == (old self).count_of(block) + (old other).count_of(block)
  }

  @batches.append(take other.batches)
}

pub fn Waitlist.pop(edit self) -> Block? {
  claim every block: Block {
    @count_of(block) == (old self).count_of(block) - Int(result == block)
  }

  claim if result is none { @is_empty() and identical(self, old self) }

  if @is_empty() { none } else { @pop_batch(@batches.size - 1) }
}

// Takes the next block of any of these pieces.
pub fn Waitlist.take_held(edit self, held: BitSet) -> Block? {
  claim every block: Block {
    @count_of(block) == (old self).count_of(block) - Int(result == block)
  }

  claim if result is none { identical(self, old self) and @has_none_of(held) }

  @pop_batch(try @batches.find_last_where(batch => held.has(batch.piece)))
}

// Returns whether the block was waiting.
pub fn Waitlist.remove(edit self, unwanted: Block) -> Bool {
  claim result == ((old self).count_of(unwanted) > 0)
  claim every block: Block {
    @count_of(block) == (old self).count_of(block) - Int(result and block == unwanted)
  }

  piece = @layout.piece_of(unwanted)
  at = @batches.find_last_where(batch => batch.piece == piece and batch.blocks.has(unwanted))
    else return false
  position =
    @batches[at].blocks.find_last_where(block => block == unwanted) else panic("it's there")
  _ = @take_at(at, position)
  true
}

fn Waitlist.pop_batch(edit self, at: Size) -> Block { @take_at(at, @batches[at].blocks.size - 1) }

fn Waitlist.take_at(edit self, at: Size, position: Size) -> Block {
  claim result == (old @batches)[at].blocks[position]
  claim every block: Block {
    @count_of(block) == (old self).count_of(block) - Int(block == result)
  }

  taken = @batches[at].blocks.remove(position)
  if @batches[at].blocks.is_empty() { _ = @batches.remove(at) }
  taken
}
