import random
import ./layout { Layout }

const three_pieces = Layout { file_bytes: 90, block_bytes: 10, blocks_per_piece: 3 }

// Neighbor 1 holds every piece, and neighbor 2 all but piece 1, which has blocks 3 to 5.
fn two_suppliers() -> Downloads {
  var downloads = Downloads(Storage(three_pieces), random.new(1))
  downloads.note_pieces(1, BitSet.of([0, 1, 2]))
  downloads.note_pieces(2, BitSet.of([0, 2]))
  downloads
}

fn Downloads.ask(edit self, supplier: PeerId, now: Duration = 0s) -> List<Block> {
  var blocks = List<Block>()
  while @next_request(supplier, now) is some(request) { blocks.push(request.block) }
  blocks
}

fn first_request(block: Block) -> Request { Request { block, asked_at: 0s } }

test "the rarest piece is started first, and if it's dropped, finished before a rarer one" {
  var downloads = two_suppliers()
  expect downloads.ask(1) == [3, 4]
  downloads.note_refused(1, [])
  downloads.note_pieces(3, BitSet.of([0, 1]))
  downloads.note_pieces(4, BitSet.of([1]))
  expect downloads.ask(3) == [5, 0]
}

test "a piece that was cut off is finished before a rarer one, by whoever holds it" {
  var downloads = Downloads(Storage(three_pieces, starts_with: 50), random.new(1))
  downloads.note_pieces(1, BitSet.of([0, 1, 2]))
  downloads.note_pieces(2, BitSet.of([0, 1]))
  downloads.note_pieces(3, BitSet.of([0]))
  expect downloads.ask(3).is_empty()
  expect downloads.ask(1) == [5, 6]
}

test "a download that was cut off between pieces goes on with the rarest" {
  var downloads = Downloads(Storage(three_pieces, starts_with: each(30, 39)), random.new(1))
  downloads.note_pieces(1, BitSet.of([0, 1, 2]))
  downloads.note_pieces(2, BitSet.of([0, 1]))
  expect downloads.ask(1) == [6, 7]
}

test "a supplier only helps with another's piece if it has no new one to offer" {
  var downloads = two_suppliers()
  expect downloads.ask(1) == [3, 4]
  downloads.note_pieces(3, BitSet.of([0, 1]))
  expect downloads.ask(3) == [0, 1]
  downloads.note_pieces(4, BitSet.of([1]))
  expect downloads.ask(4) == [5]
}

test "stalled requests go to another neighbor, which is let off if the first one answers" {
  var downloads = two_suppliers()
  expect downloads.ask(1) == [3, 4]
  expect downloads.drop_stalled(1, 2s) == [first_request(3), first_request(4)]
  downloads.note_piece(2, 1)
  expect downloads.ask(2, 2s) == [3, 4]

  expect downloads.receive(1, first_request(3), 3s) == Arrival { stored: :new_block, also_asked: 2 }
  expect downloads.receive(2, Request { block: 3, asked_at: 2s }, 3s).stored == :repeated
  expect downloads.storage.credit.entry_list().map(entry => (entry.key, entry.value)) == [(1, 10)]
}

test "a lost or refused request is made again" {
  var downloads = two_suppliers()
  expect downloads.ask(1) == [3, 4]
  expect downloads.receive(1, first_request(4), 1s).revealed_loss
  expect downloads.ask(1) == [3, 5, 6]  // The answer also made room for one more.
  downloads.note_refused(1, [first_request(5)])
  expect downloads.ask(1) == [5]
}

test "a block that arrives unasked isn't asked for, and one refused twice is asked for once" {
  var downloads = two_suppliers()
  expect downloads.ask(1) == [3, 4]
  expect downloads.receive(2, first_request(5), 1s).stored == :new_block
  downloads.note_refused(1, [first_request(3), first_request(3)])
  downloads.note_piece(3, 1)
  expect downloads.ask(3) == [3]
}

type Supplier = Int where 1 <= it <= 2

// A u8 picks any request that was ever made, so answers come late, twice and out of order.
type Step = ask(Supplier) | answer(u8) | refuse(u8) | stall(Supplier) | forget(Supplier)

test "no block is ever stranded, or asked of two neighbors at once" (steps: List<Step>) {
  var downloads = two_suppliers(), made = List<(PeerId, Request)>(), now = 0s
  for step in steps {
    now += 700ms
    match step {
      :ask(supplier) => while downloads.next_request(supplier, now) is some(request) {
        made.push((supplier, request))
      }
      :answer(pick) | :refuse(pick) => if not made.is_empty() {
        (supplier, request) = made[pick % made.size]
        if step is :answer(_) {
          _ = downloads.receive(supplier, request, now)
        } else {
          downloads.note_refused(supplier, [request])
        }
      }
      :stall(supplier) => _ = downloads.drop_stalled(supplier, now)
      :forget(supplier) => {
        downloads.forget(supplier)
        downloads.note_pieces(supplier, BitSet.of([0, 1, 2]))
      }
    }

    open = downloads.pending.pipelines.values().flat_map(pipeline => pipeline.requests.into_list())
    var waiting = List<Block>()
    var lists = downloads.pending.reserved.values() + [downloads.pending.unasked]
    for edit list in lists {
      while list.pop() is some(block) { waiting.push(block) }
    }

    for block, is_stored in downloads.storage.stored {
      places = waiting.count(each => each == block) + open.count(request => request.block == block)
      expect places
        == if downloads.availability.started.has(block / 3) and not is_stored { 1 } else { 0 }
    }
  }
}
