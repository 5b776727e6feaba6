// How the file is cut into pieces, which peers advertise, and blocks, which they send.

// At most 1 TiB, so that the microseconds that it takes to send this many bytes fit in an Int.
pub type ByteCount = Int where 1 <= it <= 1 << 40

// Both are numbered from 0, across the whole file.
pub type Piece = Size
pub type Block = Size

// The last piece and the last block may be short.
pub data Layout { file_bytes: ByteCount, block_bytes: ByteCount, blocks_per_piece: ByteCount }

pub fn Layout.block_count(self) -> ByteCount { @file_bytes.ceil_div(@block_bytes) }

pub fn Layout.piece_count(self) -> ByteCount { @block_count().ceil_div(@blocks_per_piece) }

pub fn Layout.piece_of(self, block: Block) -> Piece { block / @blocks_per_piece }

// Returns the piece's first block, and the block after its last.
pub fn Layout.blocks_of(self, piece: Piece) -> (Block, Block) {
  require piece < @piece_count()
  claim result.0 < result.1 <= @block_count()
  claim every block in 0..@block_count() {
    (result.0 <= block < result.1) == (@piece_of(block) == piece)
  }

  first = piece * @blocks_per_piece
  (first, min(first + @blocks_per_piece, @block_count()))
}

pub fn Layout.bytes_in(self, block: Block) -> ByteCount {
  require block < @block_count()

  min(@block_bytes, @file_bytes - block * @block_bytes)
}

// Returns how many blocks lie wholly within the file's first bytes.
pub fn Layout.blocks_within(self, bytes: Size) -> Size {
  require bytes <= @file_bytes

  if bytes == @file_bytes { @block_count() } else { bytes / @block_bytes }
}

test "the last piece and the last block may be short" {
  layout = Layout { file_bytes: 45, block_bytes: 10, blocks_per_piece: 2 }
  expect layout.block_count() == 5 and layout.piece_count() == 3
  expect layout.blocks_of(1) == (2, 4) and layout.blocks_of(2) == (4, 5)
  expect layout.bytes_in(3) == 10 and layout.bytes_in(4) == 5
}

test "the blocks of all the pieces add up to the file" {
  layout = Layout { file_bytes: each(1..14), block_bytes: each(1..5), blocks_per_piece: each(1..4) }

  var total = 0
  for piece in 0..layout.piece_count() {
    (first, end) = layout.blocks_of(piece)
    for block in first..end { total += layout.bytes_in(block) }
  }

  expect total == layout.file_bytes
}
