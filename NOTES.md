# Notes

## Open questions
- Should a neighbor get a slot before it has been heard from? For now it does, ahead of those that have
  had a turn. So in a crowd of dead links, or of round trips over 30 s, a supplier with one slot can
  spend minutes on strangers while a download that it knows waits.

## Rules that must always hold
1. A peer advertises a piece only after storing all of its blocks.
2. Each newly started piece is among the rarest that the supplying neighbor can offer, out of those
   that the peer hasn't started.
3. A repeated block never earns extra credit.
4. A peer's upload slots never exceed their limit, and go mostly to those who give back.
5. A request that stalls is replaced, so a lost message or a departed neighbor never strands a block.
   However short an outage is, nobody waits for good on a request or slot that it wiped out.
6. The report is true: a peer has finished only if it holds every piece, its suppliers and what it
   started with add up to what it stored, and a piece has disappeared exactly when no remaining peer
   holds it. One that survives only as scattered blocks has disappeared.
7. An offline peer sends and receives nothing, and comes back with exactly what it had stored.
8. What a peer started with is never credited to a supplier, and outlasts its outages.
9. Without loss, and with the default `give_up_after`, no download is given up on for want of meeting an
   idle peer that could supply it.
10. No link is faster than its speed, and a busy one isn't slower, however many blocks it sends.

All of them hold across joins and outages.

## Other rules
- Pieces are numbered from 0.
- A small `b` before `bit/s` counts as a byte unit too, as it does in a size, so `"100Mbbit/s"` is refused.
- A peer is offline before `joins_at` and in its outages. Those that touch or overlap are one absence.
  Until it leaves, an offline peer is a remaining peer, even before it joins.
- A departure is for good, and happens on time even if the peer is offline. At one moment, departures
  come first, then outages, joins and returns, and then the tracker's introductions. The exception is
  a peer that finishes at that moment and leaves at once.
- For a peer that starts with the file, `leaves_after_finishing` counts from when it's first online.
  With a stay of 0s it's shown as having joined, though it meets nobody. A `leaves_at` at that moment,
  even 0s, comes before the join.
- A `starts_with` of the file's whole size is `"has_file": true`, and so is refused beside it, like any
  other above 0. A peer that starts with less is a download.
- The report shows what a `starts_with` was rounded down to: with 1 KiB blocks, `"1500B"` is "started
  with 1.0 KiB", and `"500B"` is the same as `"0B"`.
- If `starts_with` ends inside a piece, the peer keeps that piece's whole blocks. The piece counts as
  started, so the rest of it is asked for first, however common it is, as after an outage.
- The clock ends after about 36,000 years, so a join or return later than 30,000 is a bad scenario.
- A run ends once every remaining peer has every piece that's left, and no block is on its way to
  one of them. Departures up to that moment are shown, unless the peer has only just finished. Later
  ones don't count, so a swarm that finishes and then goes home has lost nothing. A join at that
  very moment is shown.
- `give_up_after` counts from the last stored block, even while blocks are being sent, or from when a
  peer last came online if that's later. A run never gives up while a remaining peer is offline.
- A piece is stuck if a remaining peer lacks it, a remaining peer holds it, and none of its remaining
  holders has an upload slot. It hasn't disappeared, and it doesn't end the run any sooner.
- A tracker that never fails introduces peers at random, every 5 s, to those with too few neighbors.
  A peer that has stored nothing for 30 s gets one more each time, if one that can upload is drawn. It
  also introduces a peer as soon as it comes online, and introduces nobody to or from an offline peer.
- At each of those visits, a download that has stored nothing for 5 s, and isn't receiving a block, is
  also offered an idle peer that has a piece for it. Idle peers take turns at this, from the quickest to
  send a block, and one that the download already knows isn't replaced by another. A peer with slots is
  idle if one of them is free, or it isn't sending. A peer with 100% loss is left out of all this, and so
  is a supplier that couldn't send a block within `give_up_after`.
- The clock counts microseconds. A block is through at the next whole one, and a block that's ready by
  then starts exactly where that one ended.
- Only blocks use bandwidth, and a block is lost whole. Messages of one kind between two peers stay
  in order, but small messages overtake blocks. The file's contents aren't simulated.
- A peer leaves or goes offline without warning. The block that it's sending is lost, and those already
  sent arrive. What's on its way to it is lost, and so is what's sent while it's offline, even if it's
  back before that would arrive. A block is on its way from when its sender starts on it.
- A peer comes back with its blocks and who supplied them, and no neighbors, requests or slots. Gifts
  of the last 20 s still count toward slots, and its rounds keep their times.
- Neighbors aren't told of an outage. So one that still knows the peer doesn't greet it again, and the
  peer may wait up to 5 s to hear its pieces. Requests that the outage wiped out stall as usual.
- While a peer is offline and the online ones have nothing to fetch from each other, a long wait is
  skipped, up to its last 30 s. The online peers then find their neighbors afresh.
- Every 5 s a peer repeats its pieces to its neighbors. One that's silent for 30 s is forgotten, and
  until then its pieces still count toward rarity.
- A supplier is asked first for blocks that were lost or refused, then for the rest of its own piece,
  then for a new piece, and last to help with another supplier's. Ties in rarity are broken at random.
- A block is asked of one neighbor at a time. Each neighbor has a window of 2 to 64 open requests, or
  of one to two times the blocks that it has just sent in its quickest round trip, where that's more.
  A window starts at 2, and up to doubles in each round trip until answers queue for a second. Past 128
  blocks a round trip, it grows up to eightfold, and holds up to eight times those blocks, while answers
  queue for less than an eighth of a round trip.
- A request stalls after 2 s, or three times that neighbor's last delay if that's longer. The 2 s
  doubles with each stall in a row, up to 32 s. That neighbor isn't asked again until it's heard from.
  Stalled, lost and refused blocks are offered first to the neighbors with the fewest stalls in a row.
- Time that blocks spend on the receiver's own link counts toward neither a stall nor that delay, so a
  request only stalls once the blocks that reached the link in time have been received.
- Each second, if the peer's own link is idle, a neighbor with nothing else to send takes over requests
  that have waited as long as its own would take to stall. It needs room in its window for all of the
  slower neighbor's requests. The first request is canceled, and is a repeat if it's answered anyway.
- A request is replaced at once if a later one to the same neighbor is answered first.
- The first copy of a block to arrive earns the credit, even if its request was given up on.
- Slots are shared out every 10 s, by the bytes given in the last 20 s. One goes to whoever has waited
  longest: every round with three slots or more, and every third round with one or two.
- Ties for a slot go to the longest wait, so a peer that has the file serves its neighbors in turn.
- A holder keeps its slot in a tie while a request is queued there for the first piece that it asked
  for, unless the slot has already sent it two pieces' worth of blocks.
- A neighbor with a round trip of 5 s or more keeps its slot in a tie until it has asked for a block,
  and for one more round. It has three round trips, rounded up to whole rounds, in which to ask. The
  round trip is judged from the time on its requests, so peers share a clock.
- Slots take turns, a block at a time. Whoever keeps a slot keeps its turn, and a new holder goes last.
- A neighbor that has all of a peer's pieces loses its slot at once. Spare slots go to anyone who
  wants one, so a peer that only takes still finishes, and may even finish first.
- In the report, Sent includes blocks that were then lost, and Repeats are bytes received again.
- If any peer is set to join late or has an outage, the report has Joined and Offline, even if the run
  ended first. Offline counts from when the peer was first online, to its departure or the run's end.
- "Peers waited" is the time in which somebody was online, and some piece was held by a remaining peer
  but by no online one. It's left out only if that's exactly zero.
