// The audit's account of who was online when. It's worked out slowly, from each peer's settings and
// departure, and calls none of the swarm's code.
import ./record { Record }
import ./scenario { PeerSettings }

pub fn is_away(peer: PeerSettings, at: Duration) -> Bool {
  at < peer.joins_at or peer.outages.any(outage => outage.from <= at < outage.until)
}

// Both ends are included.
pub fn is_ever_away(peer: PeerSettings, from: Duration, to: Duration) -> Bool {
  is_away(peer, from) or peer.outages.any(outage => from <= outage.from <= to)
}

// Returns when the peer would come online if it never left, in order.
pub fn arrivals(peer: PeerSettings) -> List<Duration> {
  ends = peer.outages.map(outage => outage.until) + [peer.joins_at]
  Set.of(ends).keys().filter(at => not is_away(peer, at)).sorted()
}

pub data Timetable {
  peers: List<PeerSettings>,
  file_bytes: Size,
  left_at: List<Duration?>,
  ended_at: Duration,
}

pub fn Timetable.remains(self, id: Size, at: Duration) -> Bool {
  @left_at[id].map(left => at < left) else true
}

pub fn Timetable.is_online(self, id: Size, at: Duration) -> Bool {
  @remains(id, at) and not is_away(@peers[id], at)
}

pub fn Timetable.ids(self) -> List<Size> { List.filled_by(@peers.size, id => id) }

// A peer that starts with the file can only leave by `leaves_after_finishing` once it has joined.
pub fn Timetable.came_online(self, id: Size) -> List<Duration> {
  peer = @peers[id]
  planned = arrivals(peer)
  planned.filter(at => {
    is_passing = peer.starts_with == @file_bytes and at == planned[0] and peer.leaves_at != at
    at <= @ended_at and (@remains(id, at) or (is_passing and @left_at[id] == at))
  })
}

// Adds up the time until the end in which something holds. It may only change at one of the
// `other` moments, or when a peer comes or goes.
fn Timetable.time_when(self, other: List<Duration>, holds: fn(Duration) -> Bool) -> Duration {
  var moments = other + @left_at.filter_map(at => at) + [0s, @ended_at]
  for peer in @peers {
    moments.append(arrivals(peer) + peer.outages.map(outage => outage.from))
  }

  sorted = Set.of(moments).keys().filter(at => at <= @ended_at).sorted()
  var total = 0s
  for at in 1..sorted.size {
    if holds(sorted[at - 1]) { total += sorted[at] - sorted[at - 1] }
  }

  total
}

pub fn Timetable.time_offline(self, id: Size) -> Duration {
  joined_at = @came_online(id).first() else return 0s
  @time_when([], at => at >= joined_at and @remains(id, at) and not @is_online(id, at))
}

pub fn Timetable.waited(self, records: [Record], pieces: Size) -> Duration {
  @time_when(records.flat_map(record => record.completed_at.values()), at => {
    remaining = @ids().filter(id => @remains(id, at))
    online = remaining.filter(id => @is_online(id, at))
    0 < online.size < remaining.size and List.filled_by(pieces, piece => piece).any(piece => {
      remaining.any(id => records[id].held(piece, at))
        and not online.any(id => records[id].held(piece, at))
    })
  })
}

// Somebody is offline, and the online peers have nothing to fetch from each other.
pub fn Timetable.is_lull(self, records: [Record], pieces: Size, at: Duration) -> Bool {
  linked = @ids().filter(id => @is_online(id, at) and @peers[id].loss.percent < 100.0)
  @ids().any(id => @remains(id, at) and not @is_online(id, at))
    and List.filled_by(pieces, piece => piece).all(piece => {
      linked.all(id => records[id].held(piece, at))
        or not linked.any(id => @peers[id].upload_slots > 0 and records[id].held(piece, at))
    })
}

// Returns how long some online peer went without its ticks, other than in a lull.
pub fn Timetable.time_neglected(self, records: [Record], pieces: Size) -> Duration {
  pauses = records.map(record => record.pauses(@ended_at))
  ends = pauses.flat_map(each => each.flat_map(((from, until)) => [from, until]))
  @time_when(ends + records.flat_map(record => record.completed_at.values()), at => {
    @ids().any(id => pauses[id].any(((from, until)) => from <= at < until) and @is_online(id, at))
      and not @is_lull(records, pieces, at)
  })
}
