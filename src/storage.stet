// The blocks that one peer has stored, and who gets the credit for them.
import bitset { BitSet }
import ./layout { Block, Layout, Piece }
import ./messages { PeerId }

pub type Storage {
  pub readonly layout: Layout,
  pub readonly stored: List<Bool>,  // by block
  pub readonly complete: BitSet,    // the pieces that may be advertised

  // This is kept because a BitSet counts afresh on every call, and src/judge.stet may compare the
  // peers' counts after every block.
  pub readonly complete_count: Size,
  pub readonly credit: Map<PeerId, Size>,  // bytes, by supplier
  pub readonly initial_blocks: Size,       // how many of the first blocks the peer started with
  blocks_missing: Size,
}
  claim @stored.size == @layout.block_count() and @blocks_missing == @stored.count_of(false)
  claim every piece: Piece {
    @complete.has(piece) == has_all_blocks(@layout, @stored, piece)
  }

  claim @complete_count == count_below(@complete, @layout.piece_count())

  // What the peer started with is never lost.
  claim @initial_blocks <= @stored.size and every block in 0..@initial_blocks { @stored[block] }

  // However often blocks are repeated, the suppliers are paid for just what has been stored since.
  claim @initial_bytes() + @credit.values().sum() == bytes_stored(@layout, @stored)
  claim bytes_stored(@layout, @stored) <= @layout.file_bytes

spec fn count_below(pieces: BitSet, end: Int) -> Int {
  if end <= 0 { 0 } else { count_below(pieces, end - 1) + Int(pieces.has(end - 1)) }
}

proof fn counts_first_pieces(pieces: BitSet, count: Size, end: Size) {
  require every piece: Int { pieces.has(piece) == (0 <= piece < count) }
  claim count_below(pieces, end) == min(count, end)

  if end > 0 { counts_first_pieces(pieces, count, end - 1) }
}

proof fn counts_one_more(before: BitSet, after: BitSet, added: Piece, end: Size) {
  require not before.has(added)
  require every piece: Int { after.has(piece) == (piece == added or before.has(piece)) }
  claim count_below(after, end) == count_below(before, end) + Int(added < end)

  if end > 0 { counts_one_more(before, after, added, end - 1) }
}

spec fn bytes_stored(layout: Layout, stored: [Bool]) -> Int {
  shortfall = stored.size * layout.block_bytes - layout.file_bytes
  stored.count_of(true) * layout.block_bytes - if stored.last() == true { shortfall } else { 0 }
}

pub spec fn has_all_blocks(layout: Layout, stored: [Bool], piece: Int) -> Bool {
  first = piece * layout.blocks_per_piece
  end = min(first + layout.blocks_per_piece, stored.size)
  0 <= first < end and not stored[first..end].has(false)
}

// The block has been added, its supplier has earned its size, and nobody else has earned anything.
pub spec fn is_first_delivery(
  before: Storage,
  after: Storage,
  block: Block,
  supplier: PeerId,
) -> Bool {
  block < before.stored.size
    and after.layout == before.layout
    and after.initial_blocks == before.initial_blocks
    and after.stored == before.stored.with_item_at(block, true)
    and after.credit.get(supplier)
      == (before.credit.get(supplier) else 0) + before.layout.bytes_in(block)
    and every other: PeerId {
      other == supplier or after.credit.get(other) == before.credit.get(other)
    }
}

pub type Stored = repeated | new_block | new_piece

// Starts with the file's first bytes, apart from any that don't make up a whole block.
pub fn Storage.new(layout: Layout, starts_with: Size = 0) -> Storage {
  require starts_with <= layout.file_bytes
  claim result.layout == layout and result.credit.is_empty() and result.is_as_it_started()
  claim every block, is_stored in result.stored {
    is_stored == (min((block + 1) * layout.block_bytes, layout.file_bytes) <= starts_with)
  }

  initial_blocks = layout.blocks_within(starts_with)
  blocks_missing = layout.block_count() - initial_blocks
  var stored = List.filled(initial_blocks, true)
  stored.grow_by(blocks_missing, false)

  pieces = if blocks_missing == 0 { layout.piece_count() } else { layout.piece_of(initial_blocks) }
  complete = BitSet.new().complement(pieces)
  proof counts_first_pieces(complete, pieces, layout.piece_count())
  Storage {
    layout,
    stored,
    complete,
    complete_count: pieces,
    credit: Map(),
    initial_blocks,
    blocks_missing,
  }
}

pub spec fn Storage.is_as_it_started(self) -> Bool {
  every block, is_stored in @stored { is_stored == (block < @initial_blocks) }
}

pub fn Storage.initial_bytes(self) -> Size {
  min(@initial_blocks * @layout.block_bytes, @layout.file_bytes)
}

pub fn Storage.has_file(self) -> Bool {
  claim result == not @stored.has(false)

  @blocks_missing == 0
}

pub fn Storage.put(edit self, block: Block, supplier: PeerId) -> Stored {
  require block < @stored.size
  claim @layout == old @layout and @stored == (old @stored).with_item_at(block, true)
  claim (result is :repeated) == (old @stored)[block]
  claim if result is :new_piece { @complete.has(@layout.piece_of(block)) }
  claim every piece: Piece {
    if (old @complete).has(piece) { @complete.has(piece) }
  }

  // A repeated block earns nothing, and a new one earns its size for its supplier alone.
  claim if result is :repeated {
    identical(self, old self)
  } else {
    @credit.get(supplier) == ((old @credit).get(supplier) else 0) + @layout.bytes_in(block)
  }

  claim every other: PeerId {
    other == supplier or @credit.get(other) == (old @credit).get(other)
  }

  if @stored[block] { return :repeated }
  @stored[block] = true
  @blocks_missing -= 1
  @credit.get_or_insert(supplier, 0) += @layout.bytes_in(block)

  piece = @layout.piece_of(block)
  (first, end) = @layout.blocks_of(piece)

  // Blocks mostly arrive in order, so a missing one is found soonest by looking ahead.
  if @stored[block..end].has(false) or @stored[first..block].has(false) { return :new_block }
  @complete.add(piece)
  @complete_count += 1
  proof counts_one_more(old @complete, @complete, piece, @layout.piece_count())
  :new_piece
}
