# Rarest Pieces First

Simulates a swarm that spreads a large file. Peers fetch the pieces that are rarest among their
neighbors, give their upload slots mostly to those who give back, and replace requests that stall.
The report says when each peer finished, who supplied it, and whether any piece disappeared.

    stet build -o tmp/swarm
    tmp/swarm examples/release.json             # the build server leaves, and everyone still finishes
    tmp/swarm examples/release.json --seed 2    # another run of the same swarm
    tmp/swarm examples/next-morning.json        # a laptop turns up while its suppliers are down
    tmp/swarm examples/early-exit.json          # the build server leaves too soon

The last of those prints:

    8.0 MiB in 32 pieces

    Peer    Finished    Left  Pieces     Sent  Repeats
    build   had file   6.00s      32  7.1 MiB      0 B
    laptop        no  10.00s      22  1.1 MiB      0 B
    web-1         no       -      19  3.5 MiB      0 B
    web-2         no       -      19  3.4 MiB      0 B

    laptop was supplied by build 2.4 MiB, web-1 1.6 MiB, web-2 1.5 MiB
    web-1 was supplied by build 2.4 MiB, web-2 1.9 MiB, laptop 560.0 KiB
    web-2 was supplied by build 2.4 MiB, web-1 1.9 MiB, laptop 560.0 KiB

    0 of 3 downloads finished.
    13 pieces disappeared from the swarm:
      with build at 6.00s: 1, 4, 8, 13, 16, 18-20, 26, 31
      with laptop at 10.00s: 21, 24-25

If a run gives up because the only copies of some pieces are with peers whose `upload_slots` is 0, the
line after "Gave up" names those stuck pieces:

    4 pieces are held only by peers with no upload slots: 0-3

If any peer is set to join late or has an outage, the table also has `Joined`, which is when the peer
was first online, and `Offline`, which is its time offline since then. A line says how long somebody
was online while only offline peers held some piece, unless that never happened:

    Peers waited 3600.00s for pieces that only offline peers held.

A peer that resumes an interrupted download counts as a download, and its line of suppliers ends with how
much it had stored at the start:

    laptop was supplied by build 2.0 KiB, and started with 1.0 KiB

A scenario and a seed always give the same report. The exit code is 0 however the swarm fared, 2 for
a bad scenario or option, 3 if the report couldn't be written, and 102 if the swarm's peers or blocks
don't fit in memory. `count` has no limit, and the system may kill a swarm that's far too large before
it can exit with 102.

1 GiB among 100 peers takes about 15 seconds to simulate, and one download of 1 TiB four or five
minutes. Large pieces cost about the same, and a slot for every neighbor about twice as much. Hundreds
of peers that all wait a long time for a block take minutes. So can a long wait that isn't skipped,
such as a day's `give_up_after` among 100 peers. Swarms on long, very fast links cost more for each
block: 16 GiB among six peers at 10 Gbit/s with 75 ms of latency takes about 25 seconds. A very large
file costs more for each block too, however much of it a peer starts with: fetching the last 93 GiB of
1 TiB takes over a minute.

A long wait for an offline peer is skipped if nobody has anything to fetch, so 100 peers, 8 MiB and a
laptop that joins a day later take under a second. Up to a minute before each peer that brings work is
still simulated: 1,000 peers that join a minute apart take about a minute and a half.

A neighbor may get a slot before it has been heard from. So among dead links, or round trips of over 30 s,
a supplier with one slot can spend minutes on strangers while a download that it knows waits.

## Scenarios
A scenario is a JSON file, or `-` for standard input. This is examples/early-exit.json:

    {
      "file_size": "8MiB",
      "peers": [
        {"name": "build", "has_file": true, "upload": "10Mbit/s", "leaves_at": "6s"},
        {"name": "laptop", "upload": "1Mbit/s", "leaves_at": "10s"},
        {"name": "web", "count": 2}
      ]
    }

| For the swarm | Default | |
|-|-|-|
| `file_size` | required | up to `"1TiB"` |
| `piece_size` | `"256KiB"` | what a peer advertises; a multiple of `block_size` |
| `block_size` | `"16KiB"` | what a peer requests and sends |
| `neighbors` | `8` | how many each peer looks for; others may add it too |
| `give_up_after` | `"10m"` | the run ends if nobody stores a block or comes online for this long, and nobody is offline |
| `peers` | required | at least one has to start with the whole file |

| For each peer | Default | |
|-|-|-|
| `name` | required | one word |
| `count` | `1` | makes that many alike, named `web-1`, `web-2` and so on |
| `has_file` | `false` | starts with the whole file |
| `starts_with` | `"0B"` | how much of the file it starts with, from the first byte, such as `"300MiB"` |
| `upload`, `download` | `"20Mbit/s"`, `"100Mbit/s"` | its link's speeds |
| `latency` | `"10ms"` | one way; a message takes the sender's plus the receiver's |
| `loss` | `"0%"` | the share of blocks and other messages lost, in each direction |
| `upload_slots` | `4` | `0` makes a peer that only takes |
| `leaves_at` | never | its departure time, from the start of the run |
| `leaves_after_finishing` | never | how long it stays once it has joined and has the file; the earlier departure wins |
| `joins_at` | `"0s"` | it's offline until then |
| `outages` | none | when it's offline, as in `[{"from": "20s", "until": "50s"}]`; they may overlap |
| `join_stagger` | `"0s"` | each member of a group joins this much later than the one before |

Each member of a group gets the whole `starts_with`. It's rounded down to whole blocks, and the peer
shares the whole pieces among them from when it's first online. If it has part of a piece, it asks for
the rest of that piece first, however common it is, which can slow a rollout that has large pieces. The
file's whole size is the same as `"has_file": true`. More than that is a bad scenario, and so is more
than `"0B"` beside `"has_file": true`.

Speeds are in bits, as in `"100Mbit/s"`, `"100 Mbit/s"` or `"100Mibit/s"`. One with a byte unit, such as
`"100MBbit/s"`, is a bad scenario. A link that's thin at both ends and distant may not be filled: at
128kbit/s with 300 ms of latency, a download takes 30% longer than its link needs.

A peer's neighbors are drawn at random. But every 5 s, a download that's being sent nothing is also
introduced to an idle peer that has a piece for it, so it finds the build server in a crowd that only
takes.

An outage may have a `stagger`, which shifts it likewise for each member, as in a rolling reboot. All
times count from the start of the run, and joins and outages have to be within 30,000 years of it.
An offline peer keeps its blocks, and its pieces haven't disappeared. The run waits for it if it lacks
a piece that's left.

## What's proved
The proofs cover a peer's own decisions, and some of the steps in running a swarm and reporting on it.
They don't rule out a panic. These jobs around them are only tested:
- giving each peer the scenario's settings, and making it join, go offline, restart and leave on time
- sending each request, grant and refusal to the right neighbor
- gathering the peers' states for the steps below, and turning the answers into text

For one peer, whatever it's told and in whatever order:
- **Adverts.** A peer only advertises a piece if it has stored all of its blocks.
- **Rarest first.** A peer starts one of the rarest pieces that the supplier offers, out of those that it
  hasn't started. It judges by all the adverts that it has received. It only drops those when it
  restarts, or at a tick (once a second) when their sender was last heard from 30 s ago or more. Keeping
  track of that time is only tested.
- **Credit.** The first copy of a block earns its size for its sender alone, and nothing else changes
  what's stored or credited. The credits add up to exactly what the peer has stored, less what it
  started with.
- **Resuming.** A peer begins with just the whole blocks within its `starts_with`, and never loses them.
  At that point, only the pieces of which it has a block count as started. That it asks first for a
  piece that was cut off is only tested.
- **Slots.** A peer never has more upload slots in use than its limit, and uploads only to their holders.
- **Giving back.** The slots are shared out again at the first tick after each round of 10 s. A neighbor
  that lacks one of the peer's pieces then goes without only if every slot is taken by one that gave at
  least as much in the last two rounds. The exception is one open slot, which needn't be earned. Over any
  three rounds in a row, at most a third of the slots are open. Between rounds, a free slot never passes
  over a better giver. That holders lack a piece, and take turns, is only tested.
- **No stranded block.** Each missing block of a started piece is either in one open request, or waiting
  to be asked for. When a peer looks for something to ask of a supplier, and has room for another request
  there, it finds something unless all that the supplier offers is stored or asked for. When it looks, and
  how many requests it has room for, are only tested.
- **Stalls.** No request stays open to a forgotten neighbor. After a tick, no open request has waited
  32 s, or three times as long as that neighbor's last answer took if that's longer. Time spent queuing on
  the peer's own link doesn't count. The shorter timeouts, measuring those times, and when a quicker
  neighbor takes over a request are only tested.
- **Coming back.** A peer restarts when it comes online, and after a skipped wait. A restart keeps its
  blocks and credits exactly, and leaves it no neighbors, adverts, open requests or slots. If it missed a
  round, the next is due within 10 s. Recent gifts still count if it missed no round, and none do if it
  missed two or more.

For links and introductions:
- **Speed.** In each direction of a link, a block takes exactly its bits divided by the speed, and is
  through at the next whole microsecond. A block that's ready by then starts where the last one exactly
  ended, so rounding never adds up, until the clock ends after 36,000 years. That the network times every
  block this way, and that a download keeps its link busy, are only tested.
- **Meeting a supplier.** If any idle peer has a piece for a download that's being sent nothing, the
  download either knows such a peer or is paired with one. Picking out the idle peers and those
  downloads, offering the quickest first, and making the introduction are only tested.

For joins and outages:
- Nothing is delivered to a peer that's offline at that moment. That an outage also loses what was on
  its way is only tested.
- Merging outages that touch or overlap doesn't change when a peer is due to be offline.
- While anybody is online, the pieces that peers wait for are exactly those that only offline peers hold.
  Adding up the time that they wait is only tested.
- A wait's end is worked out to be no later than when two peers could first trade a piece. That the run
  then skips ahead, and stops short of that time, is only tested.

For the report:
- A peer has a finishing time only if it has stored every block.
- A peer's suppliers are those that it credited, by name and amount.
- "The last" finish is the latest of the downloads' finishing times.
- The pieces that disappeared are exactly those that no remaining peer has stored in full. Each is put
  down to the last of its holders to leave.
- The stuck pieces are exactly those that one remaining peer lacks and another has stored in full, where
  no remaining holder has an upload slot.

## What's checked as it runs
That a peer only uploads blocks that it has stored, and only receives blocks of pieces that it has
started, is checked on every block. That an offline peer is told nothing and sends nothing is checked on
every input, message and block. That no neighbor is chosen for two slots is checked in every round.

## What's only tested
That downloads finish, and how soon, the cutting of the file into blocks, the rest of the network, when a
run ends, reading a scenario, and the report's times and text.

src/audit.tests runs generated swarms with loss and departures. From its own record of each peer's
traffic, it checks adverts, rarity, timeouts, idle suppliers, slots and each block's journey, and then
the report's times, suppliers, and lost and stuck pieces. If every peer has a slot, the run mustn't
give up.

| Peers | Blocks | Slowest block | Loss on a link | `give_up_after` |
|-|-|-|-|-|
| up to 7 | up to 40 | 40 s | none | the default |
| up to 7 | up to 40 | 40 s | up to 30% | 30m, or 3h if an upload takes 40 s |
| 4 | 600 | 10 s | up to 5% | the default |
| 40 | 60 | 10 s | up to 5% | the default |

Those have latencies of up to 1.5 s. Swarms of up to 13 peers, with fast links and no loss, are also run
with latencies of up to 20 s, and swarms of four with links of up to 400 Gbit/s.

Each of those kinds of swarm, but the last, is also run with late joins, and with outages from a microsecond to minutes,
under the same checks. The audit then also checks that nothing gets through an outage, that a peer is
introduced as soon as it's online, that ticks are only skipped while there's nothing to fetch, and the
times joined, offline and waited. src/outages.tests checks that a download of one second is done within
6 s of an outage's end, however short the outage was.

The kinds in the table are also run with peers that resume from anywhere in the file, with and without
joins and outages. The audit then checks that none asks for a block that it started with, and that the
report says how much that was.

src/rollouts.tests checks finishing times on a fixed set of swarms, in which repeats have to stay under 2%
of the bytes stored:
- Up to 100 peers behind a slow build server get 16 to 32 pieces before it could have sent them 2.5 times.
- One download over a link of 30 Mbit/s to 400 Gbit/s takes what the link needs, and up to 20 round trips.
  test/links.sh checks that on millions of blocks, as small as 1500 B.
- With up to three slow uploaders, a swarm takes at most a quarter and 5 s longer than if they only took.

It also checks that a peer's turn at a slot comes round, however slow, distant, lossy or gone its rival is.

src/crowds.tests checks that downloads get what an idle peer could supply, among up to 300 peers that
only take, and in smaller crowds that withhold the file or are too slow or distant to send it.

test/run.sh runs the built program on 1 GiB among 20 peers, on 64 GiB, on 1,000 peers, on a modem
among 100 fast peers, on resuming near the end of 1 TiB, and on waits of a day, which have to take under
10 s. test/growth.sh checks how its running time grows with the file, the peers and the links' speed.
test/pieces.sh and test/slots.sh check that large pieces and many slots take at most three times as long
to simulate as the defaults.

`give_up_after` counts from the last stored block, even while blocks are being sent. So where a block
takes tens of seconds, a run of losses or repeats can outlast the default, though the swarm would have
finished. Raise it, or use smaller blocks.

## The code
src/peer.stet has the rules that each node follows, built from src/downloads.stet and
src/uploads.stet. src/swarm.stet runs the peers on src/network.stet. It takes them offline by
src/absences.stet, times their waits by src/waits.stet, skips idle time by src/lulls.stet, and finds
idle suppliers by src/tracker.stet.
