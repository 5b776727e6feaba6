// The user's description of a swarm.
import json { Json }
import ./layout { Layout }
import ./units { Amount, Loss, Span, Speed }

type Name = Text where is_name(it), "must be one printable word"
type Count = Size where it >= 1

fn is_name(text: Str) -> Bool {
  not text.is_empty() and not text.chars.any(c => c.is_space() or c.is_unsafe_to_print())
}

// One peer, or `count` that are alike.
pub data Group {
  name: Name,
  count: Count = 1,
  has_file: Bool = false,
  upload: Speed = Speed { bits_per_second: 20_000_000 },
  download: Speed = Speed { bits_per_second: 100_000_000 },
  latency: Span = Span { duration: 10ms },
  loss: Loss = Loss { percent: 0.0 },
  upload_slots: Size = 4,
  leaves_at: Span? = none,
  leaves_after_finishing: Span? = none,
}

data Document {
  file_size: Amount,
  piece_size: Amount = Amount { bytes: 256 * 1024 },
  block_size: Amount = Amount { bytes: 16 * 1024 },
  neighbors: Count = 8,
  give_up_after: Span = Span { duration: 10m },
  peers: List<Group>,
}

Document is Json

pub data Scenario {
  layout: Layout,
  neighbors: Count,
  give_up_after: Duration,
  peers: List<Group>,  // each with a count of 1, and at the position of its PeerId
}

pub data Invalid { message: Text }

pub fn parse(source: [u8]) -> Scenario {
  document = json.decode_strict<Document>(source) catch e { fail Invalid { message: "{e}" } }
  peers = document.peers.flat_map(members)
  if not peers.any(peer => peer.has_file) {
    fail Invalid { message: `some peer must have "has_file": true` }
  }

  var names = Set<Text>()
  for peer in peers {
    if not names.add(peer.name) { fail Invalid { message: "two peers are named {peer.name}" } }
  }

  Scenario {
    layout: layout_of(document),
    neighbors: document.neighbors,
    give_up_after: document.give_up_after.duration,
    peers,
  }
}

fn layout_of(document: Document) -> Layout {
  piece_bytes = document.piece_size.bytes
  block_bytes = document.block_size.bytes
  if piece_bytes % block_bytes != 0 {
    fail Invalid {
      message: "piece_size ({piece_bytes} bytes) must be a multiple of block_size ({block_bytes})",
    }
  }

  Layout {
    file_bytes: document.file_size.bytes,
    block_bytes,
    blocks_per_piece: piece_bytes / block_bytes,
  }
}

fn members(group: Group) -> List<Group> {
  if group.count == 1 { return [group] }
  List.filled_by(group.count, at => Group { ..group, name: "{group.name}-{at + 1}", count: 1 })
}
