// A swarm as the simulation takes it, and how that's read from the JSON that the user writes.
import json { Json }
import ./absences { Absence }
import ./layout { Layout }
import ./messages { PeerId }
import ./units { Loss, PositiveSize, SizeOrZero, Span, Speed }

type Count = Size where it >= 1

pub data Scenario {
  layout: Layout,
  neighbors: Count,
  give_up_after: Duration,
  peers: List<PeerSettings>,  // each at the position of its PeerId
}

// One single peer.
pub data PeerSettings {
  name: Text,
  starts_with: Size = 0,  // bytes, which are the whole file's for a peer that has it
  upload: Speed = Speed { bits_per_second: 20_000_000 },
  download: Speed = Speed { bits_per_second: 100_000_000 },
  latency: Duration = 10ms,
  loss: Loss = Loss { percent: 0.0 },
  upload_slots: Size = 4,
  leaves_at: Duration? = none,
  leaves_after_finishing: Duration? = none,
  joins_at: Duration = 0s,
  outages: List<Absence> = [],  // in any order, and they may overlap
}

pub fn Scenario.starts_with_file(self, id: PeerId) -> Bool {
  @peers[id].starts_with == @layout.file_bytes
}

// Returns when the peer is offline, in order, including the time before it joins.
pub fn PeerSettings.absences(self) -> List<Absence> {
  var all = copy @outages
  if @joins_at > 0s { all.push(Absence { from: 0s, until: @joins_at }) }
  absences.merge(all)
}

// The types from here on are what the user writes, and they go no further than `parse`.
data Document {
  file_size: PositiveSize,
  piece_size: PositiveSize = PositiveSize { bytes: 256 * 1024 },
  block_size: PositiveSize = PositiveSize { bytes: 16 * 1024 },
  neighbors: Count = 8,
  give_up_after: Span = Span { duration: 10m },
  peers: List<Group>,
}

Document is Json

const usual = PeerSettings { name: "" }

// One peer, or `count` that are alike.
data Group {
  name: Name,
  count: Count = 1,
  has_file: Bool = false,
  starts_with: SizeOrZero = SizeOrZero { bytes: usual.starts_with },
  upload: Speed = usual.upload,
  download: Speed = usual.download,
  latency: Span = Span { duration: usual.latency },
  loss: Loss = usual.loss,
  upload_slots: Size = usual.upload_slots,
  leaves_at: Span? = none,
  leaves_after_finishing: Span? = none,
  joins_at: Span = Span { duration: usual.joins_at },
  join_stagger: Span = Span { duration: 0s },
  outages: List<Outage> = [],
}

data Outage { from: Span, until: Span, stagger: Span = Span { duration: 0s } }
  where from.duration < until.duration, "must end after it starts"

type Name = Text where is_name(it), "must be one printable word"

fn is_name(text: Str) -> Bool {
  not text.is_empty() and not text.chars.any(c => c.is_space() or c.is_unsafe_to_print())
}

pub data Invalid { message: Text }

pub fn parse(source: [u8]) -> Scenario {
  document = json.decode_strict<Document>(source) catch e { fail Invalid { message: "{e}" } }
  file_bytes = document.file_size.bytes
  peers = document.peers.flat_map(group => group.members(file_bytes))
  if not peers.any(peer => peer.starts_with == file_bytes) {
    fail Invalid { message: `some peer must have "has_file": true` }
  }

  var names = Set<Text>()
  for peer in peers {
    if not names.add(peer.name) { fail Invalid { message: "two peers are named {peer.name}" } }
  }

  Scenario {
    layout: layout_of(document),
    neighbors: document.neighbors,
    give_up_after: document.give_up_after.duration,
    peers,
  }
}

fn layout_of(document: Document) -> Layout {
  piece_bytes = document.piece_size.bytes
  block_bytes = document.block_size.bytes
  if piece_bytes % block_bytes != 0 {
    fail Invalid {
      message: "piece_size ({piece_bytes} bytes) must be a multiple of block_size ({block_bytes})",
    }
  }

  Layout {
    file_bytes: document.file_size.bytes,
    block_bytes,
    blocks_per_piece: piece_bytes / block_bytes,
  }
}

fn Group.members(self, file_bytes: Size) -> List<PeerSettings> {
  starts_with = @initial_bytes(file_bytes)
  List.filled_by(@count, at => PeerSettings {
    name: if @count == 1 { @name } else { "{@name}-{at + 1}" },
    starts_with,
    upload: @upload,
    download: @download,
    latency: @latency.duration,
    loss: @loss,
    upload_slots: @upload_slots,
    leaves_at: @leaves_at?.duration,
    leaves_after_finishing: @leaves_after_finishing?.duration,
    joins_at: staggered(@joins_at, @join_stagger, at, "joins_at"),
    outages: @outages.map(outage => Absence {
      from: staggered(outage.from, outage.stagger, at, "outages"),
      until: staggered(outage.until, outage.stagger, at, "outages"),
    }),
  })
}

// `has_file` is just another way to start with the file's whole size.
fn Group.initial_bytes(self, file_bytes: Size) -> Size {
  bytes = @starts_with.bytes
  if bytes > file_bytes {
    fail Invalid {
      message: "{@name}'s starts_with ({bytes} bytes) is more than file_size ({file_bytes})",
    }
  }

  if @has_file and bytes > 0 {
    fail Invalid { message: "{@name} can't have both starts_with and \"has_file\": true" }
  }

  if @has_file { file_bytes } else { bytes }
}

// The clock ends after about 36,000 years, and a run needs time to go on after its last return.
const latest_return = 24h * 365 * 30_000

fn staggered(first: Span, stagger: Span, position: Size, setting: Str) -> Duration {
  duration = first.duration + stagger.duration * position
  if duration > latest_return {
    fail Invalid { message: "{setting} must be within 30,000 years, with any stagger" }
  }

  duration
}
