// The audit's model of the links. It follows each block from its sender to its receiver, and calls
// none of the network's code.
import ./messages { Request }
import ./record { File }
import ./scenario { PeerSettings }
import ./timetable { is_away, is_ever_away }
import ./units { Speed }
import ./world { Traffic }

// The blocks that one direction of a link has carried without a pause.
pub data Streak { since: Duration = 0s, bits: Int = 0 }

fn Streak.end(self, speed: Speed) -> Duration {
  @since + (@bits * 1_000_000).ceil_div(speed.bits_per_second) * 1us
}

// Returns when the block is through.
fn Streak.add(edit self, speed: Speed, at: Duration, bytes: Int) -> Duration {
  if at > @end(speed) { self = Streak { since: at } }
  @bits += bytes * 8
  @end(speed)
}

pub data Upload { sender: Size, began_at: Duration, done_at: Duration, bytes: Int }

// Matches each block that's received with one that was sent.
pub data Transit {
  file: File,
  uploads: List<Upload> = [],
  // by sender, receiver, request, and when the block should reach its receiver's link
  due: Map<(Size, Size, Request, Duration), Upload> = Map(),
  // when the next block reached each link, by the lag that a tick reported
  queued_at: Map<Size, Duration> = Map(),
  sending: Map<Size, Streak> = Map(),
  receiving: Map<Size, Streak> = Map(),
}

pub fn Transit.watch(edit self, peers: [PeerSettings], now: Duration, id: Size, traffic: Traffic) {
  check_online(peers, now, id, traffic)
  if traffic is :output(envelope) and envelope.message is :block(request) {
    latency = peers[id].latency + peers[envelope.to].latency
    bytes = @file.bytes_in(request.block)
    done_at = @sending.get_or_insert(id, Streak {}).add(peers[id].upload, now, bytes)
    upload = Upload { sender: id, began_at: now, done_at, bytes }
    @uploads.push(upload)
    @due[(id, envelope.to, request, done_at + latency)] = upload
  } else if traffic is :input(:received(sender, :block(request)), lag) {
    upload = @due.swap_remove((sender, id, request, now - lag)) else panic("this block isn't due")
    expect not is_ever_away(peers[sender], upload.began_at, upload.done_at)
    expect not is_ever_away(peers[id], upload.began_at, now)
    expect now
      == @receiving.get_or_insert(id, Streak {}).add(peers[id].download, now - lag, upload.bytes)
    if @queued_at.swap_remove(id) is some(at) { expect at == now - lag }
  } else if traffic is :input(:tick, lag) and lag != 0s {
    expect @queued_at.get_or_insert(id, now - lag) == now - lag
  } else if traffic is :input(:restart, _) {
    _ = @queued_at.swap_remove(id)
    _ = @sending.swap_remove(id)
    _ = @receiving.swap_remove(id)
  }
}

// Nothing goes into or out of an offline peer, and nothing gets through an outage at either end.
fn check_online(peers: [PeerSettings], now: Duration, id: Size, traffic: Traffic) {
  expect not is_away(peers[id], now)
  if traffic is :input(:introduced(other), _) { expect not is_away(peers[other], now) }

  :input(:received(sender, _), lag) = traffic else return
  sent_at = now - lag - peers[id].latency - peers[sender].latency
  expect not is_away(peers[sender], sent_at)
  expect not is_ever_away(peers[id], sent_at, now)
}
