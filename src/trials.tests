// Ways to make swarms for the audit. Each makes a plain Trial, to which a test may then add
// absences, peers that resume, or both.
import random { Rng }
import ./absences { Absence }
import ./audit { Trial }
import ./helpers { pick }
import ./record { File }
import ./scenario { PeerSettings }
import ./units { Loss, Speed }

// The last piece has one whole block and one short one.
pub const eight_pieces = File { blocks: 23, blocks_per_piece: 3, last_block_bytes: 500 }

// --- Small swarms, from a test's generated values ---

// A slow block takes 4 s, so its request stalls. A crawling one takes 40 s, which outlasts a round
// of slots and the longest backoff.
pub table Pace | bits_per_second: Int {
  crawling     | 200
  slow         | 2000
  medium       | 20_000
  fast         | 1_000_000
}

pub table Distance | latency: Duration {
  none_at_all      | 0s
  near             | 20ms
  far              | 1500ms
}

pub type Few = Int where 0 <= it <= 3
pub type Seconds = Int where 0 <= it <= 90

pub data PeerSketch {
  upload: Pace,
  download: Pace,
  distance: Distance,
  tenths_lost: Few,
  slots: Few,
  leaves_at: Seconds?,
  stays_for: Seconds?,
}

pub fn PeerSketch.settings(self, starts_with: Size) -> PeerSettings {
  PeerSettings {
    name: "peer",
    starts_with,
    upload: Speed { bits_per_second: @upload.bits_per_second },
    download: Speed { bits_per_second: @download.bits_per_second },
    latency: @distance.latency,
    loss: Loss { percent: F64(@tenths_lost * 10) },
    upload_slots: @slots,
    leaves_at: @leaves_at.map(seconds => seconds * 1s),
    leaves_after_finishing: @stays_for.map(seconds => seconds * 1s),
  }
}

type BlockCount = Int where 1 <= it <= 40
type BlockBytes = Int where 1 <= it <= 1000
pub type FileShape = (BlockCount, BlockCount, BlockBytes)

pub fn file_of(shape: FileShape?) -> File {
  (blocks, blocks_per_piece, last_block_bytes) = shape else return eight_pieces
  File { blocks, blocks_per_piece, last_block_bytes }
}

type OtherPeers = List<PeerSketch> where it.size <= 5

pub data SwarmSketch {
  origin: PeerSketch,
  second: PeerSketch,
  others: OtherPeers,
  extra_origins: Few,
  extra_neighbors: Few,
  shape: FileShape?,
}

pub fn SwarmSketch.trial(self) -> Trial {
  file = file_of(@shape)
  sketches = [@origin, @second] + @others
  peers = List.filled_by(sketches.size, id => {
    sketches[id].settings(starts_with: if id <= @extra_origins { file.bytes() } else { 0 })
  })

  give_up_after = if may_withhold(peers) { 30m } else { patience(sketches) }
  Trial { file, peers, neighbors: 1 + @extra_neighbors, give_up_after }
}

pub fn may_withhold(peers: [PeerSettings]) -> Bool { peers.any(peer => peer.upload_slots == 0) }

// Heavy loss can defeat many tries in a row, and each try on a crawling link takes minutes. Any
// other swarm has to get by with the default.
fn patience(peers: [PeerSketch]) -> Duration {
  is_lossy = peers.any(each => each.tenths_lost > 0)
  crawls = peers.any(each => each.upload is :crawling)
  if not is_lossy { 10m } else if crawls { 3h } else { 30m }
}

type Latency = Int where 0 <= it <= 20_000  // in milliseconds
type Downloaders = Int where 1 <= it <= 12
type Slots = Int where 1 <= it <= 4

// The links are fast and lose nothing, and nobody leaves.
pub data SoundSwarm { origin: Latency, others: Latency, downloaders: Downloaders, slots: Slots }

pub fn SoundSwarm.trial(self) -> Trial {
  peers = List.filled_by(1 + @downloaders, id => PeerSettings {
    name: "peer",
    starts_with: if id == 0 { eight_pieces.bytes() } else { 0 },
    latency: (if id == 0 { @origin } else { @others }) * 1ms,
    upload_slots: @slots,
  })

  Trial { file: eight_pieces, peers }
}

table Unit       | length: Duration {
  quarter_second | 250ms
  second         | 1s
  five_seconds   | 5s
  microsecond    | 1us
}

data Gap { peer: u8, from: Seconds, from_unit: Unit, extra_length: Seconds, length_unit: Unit }
pub type Gaps = List<Gap> where 1 <= it.size <= 13

// A gap that's from 0s becomes a late join, and any other an outage.
pub fn with_absences(take plain: Trial, gaps: Gaps) -> Trial {
  var trial = plain
  for gap in gaps {
    from = gap.from_unit.length * gap.from
    until = from + gap.length_unit.length * (1 + gap.extra_length)
    id = gap.peer % trial.peers.size
    edit peer = trial.peers[id]
    if gap.from == 0 { peer.joins_at = until } else { peer.outages.push(Absence { from, until }) }
  }

  trial
}

// It's in half blocks, and wraps around to stay short of the file.
pub type Start = Int where 0 <= it < 80

// Makes every peer but the first resume.
pub fn with_starts(take plain: Trial, starts: [Start]) -> Trial {
  var trial = plain
  for id in 1..trial.peers.size {
    trial.peers[id].starts_with = starts[id - 1] * 500 % trial.file.bytes()
  }

  trial
}

// --- Larger swarms, drawn from a seed, since generated lists are short ---

pub fn draw_trial(edit rng: Rng, peer_count: Size, blocks: Size) -> Trial {
  file = File { blocks, blocks_per_piece: pick(edit rng, [1, 3, 16, 100]), last_block_bytes: 1 }
  peers = List.filled_by(peer_count, id => draw_peer(edit rng, file, is_origin: id == 0))
  Trial { file, peers, neighbors: pick(edit rng, [1, 3, 8]) }
}

// A block takes up to 10 s, and about half of the peers plan to leave.
fn draw_peer(edit rng: Rng, file: File, is_origin: Bool) -> PeerSettings {
  speeds = [800, 8000, 20_000, 100_000, 1_000_000]
  PeerSettings {
    name: "peer",
    starts_with: if is_origin or rng.chance(0.05) { file.bytes() } else { 0 },
    upload: Speed { bits_per_second: pick(edit rng, speeds) },
    download: Speed { bits_per_second: pick(edit rng, speeds) },
    latency: pick(edit rng, Distance.all).latency,
    loss: Loss { percent: pick(edit rng, [0.0, 1.0, 5.0]) },
    upload_slots: pick(edit rng, [1, 2, 4, 8]),
    leaves_at: if rng.chance(0.3) { rng.below(600_000) * 1ms } else { none },
    leaves_after_finishing: if rng.chance(0.3) { rng.below(90) * 1s } else { none },
  }
}

// Half of the peers join late, and each has up to four outages of 1 us to ten minutes.
pub fn draw_absences(edit rng: Rng, edit trial: Trial) {
  for edit peer in trial.peers {
    if rng.chance(0.5) { peer.joins_at = rng.below(1200) * 250ms }
    for _ in 0..rng.below(5) {
      from = rng.below(1600) * 250ms
      until = from + pick(edit rng, [1us, 250ms, 3s, 12s, 29s, 45s, 10m])
      peer.outages.push(Absence { from, until })
    }
  }
}

// Makes most of the downloads resume, from anywhere in the file.
pub fn draw_starts(edit rng: Rng, edit trial: Trial) {
  for edit peer in trial.peers {
    if peer.starts_with == 0 and rng.chance(0.7) {
      peer.starts_with = rng.below(trial.file.bytes())
    }
  }
}
