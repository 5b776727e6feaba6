const five_blocks = Layout { file_bytes: 45, block_bytes: 10, blocks_per_piece: 2 }

test "a piece is complete only once its last missing block is stored" {
  var storage = Storage(five_blocks)
  expect storage.put(1, supplier: 7) == :new_block
  expect storage.put(2, supplier: 7) == :new_block
  expect storage.put(1, supplier: 7) == :repeated
  expect storage.complete.is_empty()

  expect storage.put(0, supplier: 8) == :new_piece
  expect storage.complete.list() == [0] and not storage.has_file()
}

test "a peer that starts with the file owes nobody" {
  var storage = Storage(five_blocks, starts_with: 45)
  expect storage.has_file() and storage.put(4, supplier: 7) == :repeated
  expect storage.credit.is_empty()
}

test "a peer starts with whole blocks, and only whole pieces are complete" {
  (starts_with, blocks, bytes, pieces) = each(
    (9, 0, 0, 0),
    (10, 1, 10, 0),
    (19, 1, 10, 0),
    (20, 2, 20, 1),
    (35, 3, 30, 1),
    (44, 4, 40, 2),
    (45, 5, 45, 3),
  )

  storage = Storage(five_blocks, starts_with)
  expect storage.stored == List.filled_by(5, block => block < blocks)
  expect storage.complete.list() == List.filled_by(pieces, piece => piece)
  expect storage.initial_bytes() == bytes and storage.has_file() == (bytes == 45)
}

test "a block that the peer started with earns nothing" {
  var storage = Storage(five_blocks, starts_with: 30)
  expect storage.put(2, supplier: 7) == :repeated and storage.credit.is_empty()
  expect storage.put(3, supplier: 7) == :new_piece
  expect storage.credit.get(7) == 10 and storage.initial_bytes() == 30
}

type FewBlocks = Int where 0 <= it < 5
type FewPeers = Int where 0 <= it < 3

test "only the first to deliver a block earns its bytes" (deliveries: List<(FewBlocks, FewPeers)>) {
  var storage = Storage(five_blocks)
  for (block, supplier) in deliveries { _ = storage.put(block, supplier) }

  var earned = [0, 0, 0]
  for block, bytes in [10, 10, 10, 10, 5] {
    if deliveries.first_where(each => each.0 == block) is some(first) { earned[first.1] += bytes }
  }

  for supplier, bytes in earned { expect (storage.credit.get(supplier) else 0) == bytes }
  expect storage.has_file() == (earned.sum() == 45)
}

type FewBytes = Int where 0 <= it <= 45

test "the complete pieces are counted" (starts_with: FewBytes, deliveries: List<FewBlocks>) {
  var storage = Storage(five_blocks, starts_with)
  for block in deliveries { _ = storage.put(block, supplier: 0) }
  expect storage.complete_count == storage.complete.count()
}
