# Notes

## Open questions
There are none.

## Rules that must always hold
All of these hold across joins and outages.

1. A peer advertises a piece only after storing all of its blocks.
2. Each newly started piece is among the rarest that the supplying neighbor can offer, out of those
   that the peer hasn't started.
3. Only the first copy of a block to arrive earns credit, even if its request was given up on. What a
   peer started with is never credited to a supplier.
4. A peer's upload slots never exceed their limit, and go mostly to those who give back.
5. A request that stalls is replaced, so a lost message or a departed neighbor never strands a block.
   However short an outage is, nobody waits for good on a request or slot that it wiped out.
6. The report is true: a peer has finished only if it holds every piece, its suppliers and what it
   started with add up to what it stored, and a piece has disappeared exactly when no remaining peer
   holds it. One that survives only as scattered blocks has disappeared.
7. An offline peer sends and receives nothing, and comes back with exactly what it had stored, including
   what it started with.
8. Without loss, and with the default `give_up_after`, no download is given up on for want of meeting an
   idle peer that could supply it.
9. No link is faster than its speed, and a busy one isn't slower, however many blocks it sends.

## Other rules

### The report
- The report shows what a `starts_with` was rounded down to: with 1 KiB blocks, `"1500B"` is "started
  with 1.0 KiB", and `"500B"` is the same as `"0B"`.
- The report has Joined and Offline even if the run ended before any late join or outage. Offline stops
  at the peer's departure or the run's end.

### Coming and going
- Absences that touch or overlap are one. Until it leaves, an offline peer is a remaining peer, even
  before it joins.
- A departure is for good, and happens on time even if the peer is offline. At one moment, departures
  come first, then outages, joins and returns, and then the tracker's introductions. So a peer whose
  `leaves_at` is its time to join, even 0s, never joins. The exception is a peer that finishes at that
  moment and leaves at once.
- A peer that starts with the file and has a `leaves_after_finishing` of 0s is shown as having joined,
  though it meets nobody.
- A peer leaves or goes offline without warning. The block that it's sending is lost, and those already
  sent arrive. What's on its way to it is lost, and so is what's sent while it's offline, even if it's
  back before that would arrive. A block is on its way from when its sender starts on it.
- Since neighbors aren't told of an outage, one that still knows the peer doesn't greet it again, and the
  peer may wait up to 5 s to hear its pieces. The peer's rounds keep their times, and gifts of the last
  20 s still count toward its slots.
- A long wait for an offline peer is skipped up to its last 30 s, in which the online peers find their
  neighbors afresh.

### The end of a run
- A run ends once every remaining peer has every piece that's left, and no block is on its way to one of
  them. A stuck piece is one that's left, so it doesn't end the run any sooner.
- Departures up to that moment are shown, unless the peer has only just finished. Later ones don't count,
  so a swarm that finishes and then goes home has lost nothing. A join at that very moment is shown.

### The network
- Only blocks use bandwidth, and a block is lost whole. Messages of one kind between two peers stay in
  order, but small messages overtake blocks. The file's contents aren't simulated.

### Neighbors
- The tracker never fails. It draws neighbors for a peer as soon as it comes online, and every 5 s while
  it has too few, and only from those that are online. A download that has stored nothing for 30 s gets
  one more each time, if one that can upload is drawn.
- A download counts as being sent nothing if it has stored nothing for 5 s, and isn't receiving a block.
  A peer with slots counts as idle if one of them is free, or it isn't sending. Idle peers take turns at
  being offered, from the quickest to send a block, and one that the download already knows isn't
  replaced by another. A peer with 100% loss is left out of all this, and so is a supplier that couldn't
  send a block within `give_up_after`.
- Every 5 s a peer repeats its pieces to its neighbors.

### Requests
- A supplier is asked first for blocks that were lost, refused, stalled or cut off, then for the rest of
  its own piece, then for a new piece, and last to help with another supplier's. Ties in rarity are
  broken at random.
- A block is asked of one neighbor at a time. Each neighbor has a window of 2 to 64 open requests, or
  of one to two times the blocks that it has just sent in its quickest round trip, where that's more.
  A window starts at 2, and up to doubles in each round trip until answers queue for a second. Past 128
  blocks a round trip, it grows up to eightfold, and holds up to eight times those blocks, while answers
  queue for less than an eighth of a round trip.
- A request stalls after 2 s, or three times that neighbor's last round trip if that's longer. Time that
  blocks spend on the receiver's own link counts toward neither, so a request only stalls once the blocks
  that reached the link in time have been received. The 2 s doubles with each stall in a row, up to 32 s,
  and that neighbor isn't asked again until it's heard from.
- A request is replaced at once if a later one to the same neighbor is answered first.
- Stalled, lost and refused blocks are offered first to the neighbors with the fewest stalls in a row.
- Each second, if the peer's own link is idle, a neighbor with nothing else to send takes over requests
  that have waited as long as its own would take to stall. It needs room in its window for all of the
  slower neighbor's requests. The first request is canceled, and is a repeat if it's answered anyway.

### Upload slots
- There's an open slot in every round with three slots or more, and in every third round with one or two.
- Ties for the other slots also go to the longest wait, so a peer that has the file serves its neighbors
  in turn. A neighbor that hasn't had a turn counts as having waited longest.
- A holder keeps its slot in a tie while a request is queued there for the first piece that it asked
  for, unless the slot has already sent it two pieces' worth of blocks.
- A neighbor with a round trip of 5 s or more keeps its slot in a tie until it has asked for a block,
  and for one more round. It has three round trips, rounded up to whole rounds, in which to ask. The
  round trip is judged from the time on its requests, so peers share a clock.
- The slots share the link, a block from each at a time. Whoever keeps a slot keeps its place in that
  order, and a new holder goes last.
- A neighbor that has all of a peer's pieces loses its slot at once. Spare slots go to anyone who
  wants one, so a peer that only takes still finishes, and may even finish first.
