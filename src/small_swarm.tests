// A scenario that's small enough to work out by hand. Each of its three blocks takes 0.25s to leave
// a peer, and as long to arrive. The settings are as a user writes them, and a none is left out.
import json { Json }

pub data SmallSwarm {
  file_size: Text = "3KiB",
  piece_size: Text = "1KiB",
  block_size: Text = "1KiB",
  give_up_after: Text? = none,
  peers: List<SmallPeer>,
}

pub data SmallPeer {
  name: Text,
  count: Int? = none,
  has_file: Bool? = none,
  starts_with: Text? = none,
  upload: Text = "32768bit/s",
  download: Text = "32768bit/s",
  latency: Text = "0s",
  loss: Text? = none,
  upload_slots: Int? = none,
  leaves_at: Text? = none,
  leaves_after_finishing: Text? = none,
  joins_at: Text? = none,
  join_stagger: Text? = none,
  outages: List<SmallOutage>? = none,
}

pub data SmallOutage { from: Text, until: Text, stagger: Text? = none }

SmallSwarm is Json

pub const build = SmallPeer { name: "build", has_file: true }
pub const web = SmallPeer { name: "web" }
pub const laptop = SmallPeer { name: "laptop" }

pub fn SmallSwarm.source(self) -> Text { json.encode(self) }

// Returns the same peer with one outage.
pub fn SmallPeer.offline(self, from: Duration, until: Duration) -> SmallPeer {
  outage = SmallOutage { from: "{from.micros()}us", until: "{until.micros()}us" }
  SmallPeer { ..self, outages: [outage] }
}
