import random
import ./messages { Request }

// Three peers, who each send 1,000 bytes a second and receive 500. Only peer 2 loses anything.
fn three_links(loss_percent: F64 = 0.0) -> Network<Int> {
  links = [0.0, 0.0, loss_percent].map(percent => LinkSettings {
    upload: Speed { bits_per_second: 8000 },
    download: Speed { bits_per_second: 4000 },
    latency: 50ms,
    loss: Loss { percent },
  })

  var network = new<Int>(links, random.new(1))
  for peer in 0..3 { network.go_online(peer) }
  network
}

fn block_for(to: PeerId) -> Envelope {
  Envelope { to, message: :block(Request { block: 0, asked_at: 0s }) }
}

// Runs until nothing more happens. An alarm names a peer that leaves, or with `outages`, one that
// goes offline or comes back.
fn play(edit network: Network<Int>, outages: Bool = false) -> List<Text> {
  var log = List<Text>()
  while network.next() is some(event) {
    match event {
      :delivered(sender, envelope, _) => log.push("{network.now}: {sender} to {envelope.to}")
      :uplink_free(peer) => log.push("{network.now}: {peer} free")
      :alarm(peer) if not outages => network.leave(peer)
      :alarm(peer) if network.is_online(peer) => network.go_offline(peer)
      :alarm(peer) => network.go_online(peer)
    }
  }

  expect network.blocks_in_flight == 0
  log
}

test "blocks queue for the receiver's link, and small messages pass them" {
  var network = three_links()
  network.send_block(0, block_for(2), 1000)
  network.send_block(1, block_for(2), 1000)
  network.send(0, Envelope { to: 2, message: :grant })
  expect play(edit network).join(", ")
    == "100ms: 0 to 2, 1s: 0 free, 1s: 1 free, 3.1s: 0 to 2, 5.1s: 1 to 2"
  expect network.links[0].bytes_sent == 1000 and network.links[2].bytes_received == 2000
}

type Digits = Int where 1 <= it <= 999
type Zeros = Int where 0 <= it <= 10
type BlockBytes = Int where 1 <= it <= 20_000

test "a busy link is neither faster nor slower than its speed, however many blocks it carries" (
  digits: Digits,
  zeros: Zeros,
  sizes: [BlockBytes; 3],
  is_upload: Bool,
) {
  speed = Speed { bits_per_second: digits * 10.pow(zeros) }
  instant = Speed { bits_per_second: Int.max_value() }
  (upload, download) = if is_upload { (speed, instant) } else { (instant, speed) }
  link = LinkSettings { upload, download, latency: 0s, loss: Loss { percent: 0.0 } }
  var network = new<Int>([link, link], random.new(1))
  for peer in 0..2 { network.go_online(peer) }

  var sent = 0, done_at = List<Duration>()
  network.set_alarm(0s, 0)
  while network.next() is some(event) {
    if (if is_upload { event is :uplink_free(_) } else { event is :delivered(_, _, _) }) {
      done_at.push(network.now)
    }

    if event is not :delivered(_, _, _) and sent < 300 {
      network.send_block(0, block_for(1), sizes[sent % 3])
      sent += 1
    }
  }

  // The clock counts microseconds, and the first block takes one to reach the receiver's link.
  began_at = if is_upload { 0s } else { 1us }
  var bits = 0
  for number in 0..300 {
    bits += sizes[number % 3] * 8
    expect done_at[number] - began_at == (bits * 1_000_000).ceil_div(speed.bits_per_second) * 1us
  }
}

test "a link lags by as long as its oldest block has been there" {
  var network = three_links(), lags = List<Duration>()
  network.send_block(0, block_for(2), 1000)
  network.send_block(1, block_for(2), 1000)
  for at in [1s, 2s, 4s, 6s] { network.set_alarm(at, 0) }
  while network.next() is some(event) {
    match event {
      :delivered(_, _, lag) => lags.push(lag)
      :alarm(_) => lags.push(network.lag(2))
      :uplink_free(_) => {}
    }
  }

  expect lags == [0s, 900ms, 2s, 2900ms, 4s, 0s]
}

test "a departure cuts off the block being sent, but not one that has left" {
  var network = three_links()
  network.send_block(0, block_for(2), 1000)
  network.send_block(1, block_for(2), 1000)
  network.set_alarm(999ms, 0)
  network.set_alarm(1001ms, 1)
  expect play(edit network).join(", ") == "1s: 1 free, 3.1s: 1 to 2"
}

test "nothing reaches a peer that has left" {
  var network = three_links()
  network.send_block(0, block_for(2), 1000)
  network.send(0, Envelope { to: 2, message: :grant })
  network.set_alarm(10ms, 2)
  expect play(edit network).join(", ") == "1s: 0 free"
}

test "an outage loses what's on its way to the peer, however soon it's back" {
  // The block is being sent until 1 s, crosses until 1.1 s, and is being received until 3.1 s.
  from = each(0s, 500ms, 1050ms, 2s, 3099ms)
  var network = three_links()
  network.send_block(0, block_for(2), 1000)
  network.send(0, Envelope { to: 2, message: :grant })
  for at in [from, from + 1us] { network.set_alarm(at, 2) }
  expect play(edit network, outages: true).join(", ")
    == if from == 0s { "1s: 0 free" } else { "100ms: 0 to 2, 1s: 0 free" }
  expect network.links[0].bytes_sent == 1000 and network.links[2].bytes_received == 0
}

test "what's sent to an offline peer is lost, even if it's back in time" {
  var network = three_links()
  network.go_offline(2)
  network.send_block(0, block_for(2), 1000)
  network.send(0, Envelope { to: 2, message: :grant })
  network.go_online(2)
  network.send(1, Envelope { to: 2, message: :grant })
  expect play(edit network).join(", ") == "100ms: 1 to 2, 1s: 0 free"
}

test "a peer comes back with both directions of its link free" {
  var network = three_links()
  network.send_block(0, block_for(2), 1000)
  network.send_block(2, block_for(0), 5000)
  network.set_alarm(1200ms, 2)
  while network.next() is not some(:alarm(_)) {}
  network.go_offline(2)
  network.go_online(2)
  expect network.lag(2) == 0s

  network.send_block(1, block_for(2), 100)
  network.send_block(2, block_for(1), 1000)
  expect play(edit network).join(", ") == "1.3s: 1 free, 1.6s: 1 to 2, 2.2s: 2 free, 4.3s: 2 to 1"
  expect network.links[2].bytes_sent == 1000
}

test "an offline peer remains until it leaves" {
  var network = three_links()
  network.go_offline(1)
  expect network.offline_count == 1 and network.remains(1)
  for peer in [1, 2, 2] { network.leave(peer) }
  expect network.offline_count == 0 and not network.remains(1) and not network.is_online(2)
}

test "a lossy link loses its share, in either direction" {
  (sender, to) = each((0, 2), (2, 0))
  (percent, fewest, most) = each((0.0, 1000, 1000), (25.0, 700, 800), (100.0, 0, 0))
  var network = three_links(percent)
  for _ in 0..1000 { network.send(sender, Envelope { to, message: :grant }) }
  expect fewest <= play(edit network).size <= most
}
