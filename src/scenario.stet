// The user's description of a swarm.
import json { Json }
import ./absences { Absence }
import ./layout { Layout }
import ./units { PositiveSize, Loss, SizeOrZero, Span, Speed }

type Name = Text where is_name(it), "must be one printable word"
type Count = Size where it >= 1

fn is_name(text: Str) -> Bool {
  not text.is_empty() and not text.chars.any(c => c.is_space() or c.is_unsafe_to_print())
}

// The clock ends after about 36,000 years, and a run needs time to go on after its last return.
const latest_return = 24h * 365 * 30_000

pub data Outage { from: Span, until: Span, stagger: Span = Span { duration: 0s } }
  where from.duration < until.duration, "must end after it starts"

// One peer, or `count` that are alike.
pub data Group {
  name: Name,
  count: Count = 1,
  has_file: Bool = false,
  starts_with: SizeOrZero = SizeOrZero { bytes: 0 },
  upload: Speed = Speed { bits_per_second: 20_000_000 },
  download: Speed = Speed { bits_per_second: 100_000_000 },
  latency: Span = Span { duration: 10ms },
  loss: Loss = Loss { percent: 0.0 },
  upload_slots: Size = 4,
  leaves_at: Span? = none,
  leaves_after_finishing: Span? = none,
  joins_at: Span = Span { duration: 0s },
  join_stagger: Span = Span { duration: 0s },
  outages: List<Outage> = [],
}

// Returns when a single peer is offline, in order, including the time before it joins.
pub fn Group.absences(self) -> List<Absence> {
  var all = @outages.map(each => Absence { from: each.from.duration, until: each.until.duration })
  if @joins_at.duration > 0s { all.push(Absence { from: 0s, until: @joins_at.duration }) }
  absences.merge(all)
}

data Document {
  file_size: PositiveSize,
  piece_size: PositiveSize = PositiveSize { bytes: 256 * 1024 },
  block_size: PositiveSize = PositiveSize { bytes: 16 * 1024 },
  neighbors: Count = 8,
  give_up_after: Span = Span { duration: 10m },
  peers: List<Group>,
}

Document is Json

pub data Scenario {
  layout: Layout,
  neighbors: Count,
  give_up_after: Duration,
  peers: List<Group>,  // each with a count of 1, and at the position of its PeerId
}

pub data Invalid { message: Text }

pub fn parse(source: [u8]) -> Scenario {
  document = json.decode_strict<Document>(source) catch e { fail Invalid { message: "{e}" } }
  peers = document.peers.flat_map(group => members(with_start_settled(group, document.file_size)))
  if not peers.any(peer => peer.has_file) {
    fail Invalid { message: `some peer must have "has_file": true` }
  }

  var names = Set<Text>()
  for peer in peers {
    if not names.add(peer.name) { fail Invalid { message: "two peers are named {peer.name}" } }
  }

  Scenario {
    layout: layout_of(document),
    neighbors: document.neighbors,
    give_up_after: document.give_up_after.duration,
    peers,
  }
}

fn layout_of(document: Document) -> Layout {
  piece_bytes = document.piece_size.bytes
  block_bytes = document.block_size.bytes
  if piece_bytes % block_bytes != 0 {
    fail Invalid {
      message: "piece_size ({piece_bytes} bytes) must be a multiple of block_size ({block_bytes})",
    }
  }

  Layout {
    file_bytes: document.file_size.bytes,
    block_bytes,
    blocks_per_piece: piece_bytes / block_bytes,
  }
}

// Starting with the file's whole size is just another way to write `has_file`.
fn with_start_settled(group: Group, file_size: PositiveSize) -> Group {
  bytes = group.starts_with.bytes
  if bytes > file_size.bytes {
    fail Invalid {
      message: "{group.name}'s starts_with ({bytes} bytes) is more than file_size ({file_size.bytes})",
    }
  }

  if group.has_file and bytes > 0 {
    fail Invalid { message: "{group.name} can't have both starts_with and \"has_file\": true" }
  }

  if bytes < file_size.bytes { return group }
  Group { ..group, has_file: true, starts_with: SizeOrZero { bytes: 0 } }
}

fn members(group: Group) -> List<Group> {
  List.filled_by(group.count, at => Group {
    ..group,
    name: if group.count == 1 { group.name } else { "{group.name}-{at + 1}" },
    count: 1,
    joins_at: staggered(group.joins_at, group.join_stagger, at, "joins_at"),
    outages: group.outages.map(outage => Outage {
      from: staggered(outage.from, outage.stagger, at, "outages"),
      until: staggered(outage.until, outage.stagger, at, "outages"),
    }),
  })
}

fn staggered(first: Span, stagger: Span, position: Size, setting: Str) -> Span {
  duration = first.duration + stagger.duration * position
  if duration > latest_return {
    fail Invalid { message: "{setting} must be within 30,000 years, with any stagger" }
  }

  Span { duration }
}
