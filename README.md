# Rarest Pieces First

One build server can't upload a large release to every machine at once, so the machines pass it on to
each other. This command simulates such a swarm. You describe each machine's link and when it comes and
goes. The report says when each one finished, who supplied it, and whether any piece of the file
disappeared from the swarm altogether.

## Running a scenario
A scenario is a JSON file. In this one, examples/early-exit.json, the build server leaves too soon:

    {
      "file_size": "8MiB",
      "peers": [
        {"name": "build", "has_file": true, "upload": "10Mbit/s", "leaves_at": "6s"},
        {"name": "laptop", "upload": "1Mbit/s", "leaves_at": "10s"},
        {"name": "web", "count": 2}
      ]
    }

Build the program and run it from the top of this repository:

    stet build -o tmp/swarm
    tmp/swarm examples/early-exit.json

It prints this report:

    8.0 MiB in 32 pieces

    Peer    Finished    Left  Pieces     Sent  Repeats
    build   had file   6.00s      32  7.1 MiB      0 B
    laptop        no  10.00s      22  1.1 MiB      0 B
    web-1         no       -      19  3.5 MiB      0 B
    web-2         no       -      19  3.4 MiB      0 B

    laptop was supplied by build 2.4 MiB, web-1 1.6 MiB, web-2 1.5 MiB
    web-1 was supplied by build 2.4 MiB, web-2 1.9 MiB, laptop 560.0 KiB
    web-2 was supplied by build 2.4 MiB, web-1 1.9 MiB, laptop 560.0 KiB

    0 of 3 downloads finished.
    13 pieces disappeared from the swarm:
      with build at 6.00s: 1, 4, 8, 13, 16, 18-20, 26, 31
      with laptop at 10.00s: 21, 24-25

Here are some more to try:

    tmp/swarm examples/release.json             # the build server leaves, and everyone still finishes
    tmp/swarm examples/release.json --seed 2    # another run of the same swarm
    tmp/swarm examples/next-morning.json        # a laptop turns up while its suppliers are down
    tmp/swarm - < examples/release.json         # a dash reads the scenario from standard input

A scenario and a seed always give the same report. The exit code is 0 however the swarm fared, 2 for
a bad scenario or option, 3 if the report couldn't be written, and 102 if the swarm's peers or blocks
don't fit in memory.

## How the swarm works
Each machine is a **peer**, and one that starts with less than the whole file is a **download**. The file
is cut into **pieces**, and each piece into **blocks**. A peer advertises its complete pieces to its
**neighbors**, which are the few peers that it knows. It asks them for blocks, and starts on the pieces
that are rarest among them.

The **tracker** is the service that introduces peers to each other. It draws a peer's neighbors at random.
Every 5 s it also introduces a download that's being sent nothing to an idle peer that has a piece for it,
so that the download finds the build server even in a crowd that only takes.

A peer acts when a message arrives, and also once a second, which is called a **tick**. At a tick it
replaces the requests that have stalled, and forgets the neighbors that have fallen silent.

A peer only uploads to the neighbors that hold its **upload slots**. It shares those out again every 10 s,
which is called a **round**. They go to the neighbors that gave it the most bytes in the last two rounds,
except that one **open slot** may go to whoever has waited longest.

## Reading the report
The table has a row for each peer. Its times are simulated, and count from the start of the run.

| Column | What it says |
|-|-|
| `Finished` | when the peer had stored the whole file, or `had file` if it started with it, or `no` |
| `Left` | when it left for good, if it did |
| `Pieces` | how many complete pieces it held at the end |
| `Sent` | how much it uploaded, including blocks that were then lost |
| `Repeats` | how much it received that it had already stored |
| `Joined` | when it was first online |
| `Offline` | how long it was offline after that |

`Joined` and `Offline` only appear if some peer is set to join late or has an outage.

Below the table, each download's line says how much of the file came from each supplier. If the peer
resumed an interrupted download, the line ends with how much it had stored at the start:

    laptop was supplied by build 2.0 KiB, and started with 1.0 KiB

A piece has disappeared if every peer that held all of it has left. The report lists those pieces, which
are numbered from 0, under the last peer to leave with them.

An offline peer keeps its blocks, so its pieces haven't disappeared. One line says how long somebody was
online while only offline peers held some piece, unless that never happened:

    Peers waited 3600.00s for pieces that only offline peers held.

A piece is stuck if a remaining peer lacks it, and its only remaining copies are with peers whose
`upload_slots` is 0. If a run gives up with such pieces, the line after "Gave up" names them:

    4 pieces are held only by peers with no upload slots: 0-3

## Writing a scenario

| For the swarm | Default | What it sets |
|-|-|-|
| `file_size` | required | the size of the file to spread |
| `piece_size` | `"256KiB"` | what a peer advertises; a multiple of `block_size` |
| `block_size` | `"16KiB"` | what a peer requests and sends |
| `neighbors` | `8` | how many each peer looks for; others may add it too |
| `give_up_after` | `"10m"` | the run ends if nobody stores a block or comes online for this long, and nobody is offline |
| `peers` | required | a list of peers, of which at least one has to start with the whole file |

| For each peer | Default | What it sets |
|-|-|-|
| `name` | required | one word |
| `count` | `1` | makes a group of that many alike, named `web-1`, `web-2` and so on |
| `has_file` | `false` | starts with the whole file |
| `starts_with` | `"0B"` | how much of the file it starts with, from the first byte, such as `"300MiB"` |
| `upload`, `download` | `"20Mbit/s"`, `"100Mbit/s"` | its link's speeds |
| `latency` | `"10ms"` | one way; a message takes the sender's plus the receiver's |
| `loss` | `"0%"` | the share of blocks and other messages lost, in each direction |
| `upload_slots` | `4` | `0` makes a peer that only takes |
| `leaves_at` | never | its departure time, from the start of the run |
| `leaves_after_finishing` | never | how long it stays once it has joined and has the file; the earlier departure wins |
| `joins_at` | `"0s"` | it's offline until then |
| `outages` | none | when it's offline, as in `[{"from": "20s", "until": "50s"}]`; they may overlap |
| `join_stagger` | `"0s"` | each member of a group joins this much later than the one before |

Speeds are in bits, as in `"100Mbit/s"`, `"100 Mbit/s"` or `"100Mibit/s"`. One with a byte unit in either
case, such as `"100MBbit/s"` or `"100Mbbit/s"`, is a bad scenario.

Each member of a group gets the whole `starts_with`. It's rounded down to whole blocks, and the peer
shares the whole pieces among them from when it's first online. If it has part of a piece, it asks for
the rest of that piece first, however common it is, which can slow a rollout that has large pieces. The
file's whole size is the same as `"has_file": true`. More than that is a bad scenario, and so is more
than `"0B"` beside `"has_file": true`.

An outage may have a `stagger`, which shifts it for each member of a group as `join_stagger` shifts the
join, as in a rolling reboot. Joins and outages count from the start of the run. The run waits for an
offline peer if it lacks a piece that's left.

## Limits and running times
- A file may be up to 1 TiB, and joins and outages have to be within 30,000 years of the start.
- `count` has no limit, and the system may kill a swarm that's far too large before it can exit with 102.
- A neighbor may get a slot before it has been heard from. So among dead links, or round trips of over
  30 s, a supplier with one slot can spend minutes on strangers while a download that it knows waits.
  Behind a build server with one slot, 8 MiB takes 3.49 s. With ten more peers on dead links, it took from
  13 to 121 s over seeds 1 to 5.
- A link that's thin at both ends and distant may not be filled. At 128kbit/s with 300 ms of latency, a
  download takes 30% longer than its link needs.
- `give_up_after` counts from the last stored block, even while blocks are being sent. So where a block
  takes tens of seconds, a run of losses or repeats can outlast the default, though the swarm would have
  finished. Raise it, or use smaller blocks.

The time that the command itself takes follows the blocks that it moves and the seconds that it simulates.
A long wait for an offline peer is skipped if nobody has anything to fetch, but up to a minute before each
peer that brings work is still simulated. These times were measured on one machine. Each swarm has a build
server as well, and default settings unless it says otherwise.

| Swarm | Time to simulate |
|-|-|
| One download of 64 GiB | 3 s |
| One download of 1 TiB | 284 s, and 195 s on another machine |
| One download that resumes 93 GiB from the end of 1 TiB | 46 s |
| 1 GiB to 100 peers | 11 s |
| The same in pieces of 16 MiB | 7 s |
| 256 MiB to 100 peers that are all neighbors | 7 s |
| The same with a slot for every neighbor | 11 s |
| 16 GiB to five peers, where every link has 10 Gbit/s and 75 ms of latency | 15 s |
| 1 MiB to 300 peers, from a build server that uploads at 9600 bit/s | 35 s |
| 8 MiB to 100 peers, and to a laptop that joins a day later | 0.1 s |
| 8 MiB to 1,000 peers that join a minute apart | 85 s |
| 100 peers that wait out a `give_up_after` of a day, for 8 MiB from a build server with no slots | 66 s |

## What's proved
The proofs cover a peer's own decisions, and some of the steps in running a swarm and reporting on it.
They don't rule out a panic. These jobs around them are only tested:
- giving each peer the scenario's settings, and making it join, go offline, restart and leave on time
- sending each request, grant and refusal to the right neighbor
- gathering the peers' states for the steps below, and turning the answers into text

For one peer, whatever it's told and in whatever order:
- **Adverts.** A peer only advertises a piece if it has stored all of its blocks.
- **Rarest first.** A peer starts one of the rarest pieces that the supplier offers, out of those that it
  hasn't started. It judges by all the adverts that it has received. It only drops those when it
  restarts, or at a tick when their sender was last heard from 30 s ago or more. Keeping
  track of that time is only tested.
- **Credit.** The first copy of a block earns its size for its sender alone, and nothing else changes
  what's stored or credited. The credits add up to exactly what the peer has stored, less what it
  started with.
- **Resuming.** A peer begins with just the whole blocks within its `starts_with`, and never loses them.
  At that point, only the pieces of which it has a block count as started. That it asks first for a
  piece that was cut off is only tested.
- **Slots.** A peer never has more upload slots in use than its limit, and uploads only to their holders.
- **Giving back.** The slots are shared out again at the first tick after each round. A neighbor
  that lacks one of the peer's pieces then goes without only if every slot is taken by one that gave at
  least as much in the last two rounds. The exception is one open slot, which needn't be earned. Over any
  three rounds in a row, at most a third of the slots are open. Between rounds, a free slot never passes
  over a better giver. That holders lack a piece, and take turns, is only tested.
- **No stranded block.** Each missing block of a started piece is either in one open request, or waiting
  to be asked for. When a peer looks for something to ask of a supplier, and has room for another request
  there, it finds something unless all that the supplier offers is stored or asked for. When it looks, and
  how many requests it has room for, are only tested.
- **Stalls.** No request stays open to a forgotten neighbor. After a tick, no open request has waited
  32 s, or three times as long as that neighbor's last answer took if that's longer. Time spent queuing on
  the peer's own link doesn't count. The shorter timeouts, measuring those times, and when a quicker
  neighbor takes over a request are only tested.
- **Coming back.** A peer restarts when it comes online, and after a skipped wait. A restart keeps its
  blocks and credits exactly, and leaves it no neighbors, adverts, open requests or slots. If it missed a
  round, the next is due within 10 s. Recent gifts still count if it missed no round, and none do if it
  missed two or more.

For links and introductions:
- **Speed.** In each direction of a link, a block takes exactly its bits divided by the speed, and is
  through at the next whole microsecond. A block that's ready by then starts where the last one exactly
  ended, so rounding never adds up, until the clock ends after 36,000 years. That the network times every
  block this way, and that a download keeps its link busy, are only tested.
- **Meeting a supplier.** If any idle peer has a piece for a download that's being sent nothing, the
  download either knows such a peer or is paired with one. Picking out the idle peers and those
  downloads, offering the quickest first, and making the introduction are only tested.

For joins and outages:
- Nothing is delivered to a peer that's offline at that moment. That an outage also loses what was on
  its way is only tested.
- Merging outages that touch or overlap doesn't change when a peer is due to be offline.
- While anybody is online, the pieces that peers wait for are exactly those that only offline peers hold.
  Adding up the time that they wait is only tested.
- A wait's end is worked out to be no later than when two peers could first trade a piece. That the run
  then skips ahead, and stops short of that time, is only tested.

For the report:
- A peer has a finishing time only if it has stored every block.
- A peer's suppliers are those that it credited, by name and amount.
- "The last" finish is the latest of the downloads' finishing times.
- The pieces that disappeared are exactly those that no remaining peer has stored in full. Each is put
  down to the last of its holders to leave.
- The stuck pieces are exactly those that one remaining peer lacks and another has stored in full, where
  no remaining holder has an upload slot.

## What's checked as it runs
On every block, the program checks that the sender has stored it, and that the receiver has started its
piece. On every input, message and block, it checks that an offline peer is told nothing and sends nothing.
In every round, it checks that no neighbor is chosen for two slots.

## What's only tested
Only tests show that downloads finish, and how soon. The same goes for the cutting of the file into blocks,
the rest of the network, when a run ends, reading a scenario, and the report's times and text.

src/audited.tests runs generated swarms with loss and departures under the audit of src/audit.tests.
From its own record of each peer's traffic, the audit checks adverts, rarity, timeouts, idle suppliers,
slots and each block's journey, and then the report's times, suppliers, and lost and stuck pieces. If
every peer has a slot, the run mustn't give up.

| Peers | Blocks | Slowest block | Loss on a link | `give_up_after` |
|-|-|-|-|-|
| up to 7 | up to 40 | 40 s | none | the default |
| up to 7 | up to 40 | 40 s | up to 30% | 30m, or 3h if an upload takes 40 s |
| 4 | 600 | 10 s | up to 5% | the default |
| 40 | 60 | 10 s | up to 5% | the default |

Those have latencies of up to 1.5 s. Swarms of up to 13 peers, with fast links and no loss, are also run
with latencies of up to 20 s, and swarms of four with links of up to 400 Gbit/s.

Each of those kinds of swarm, but the last, is also run with late joins, and with outages from a
microsecond to minutes, under the same checks. The audit then also checks that nothing gets through an
outage, that a peer is introduced as soon as it's online, that ticks are only skipped while there's
nothing to fetch, and the times joined, offline and waited. src/outages.tests checks that a download of
one second is done within 6 s of an outage's end, however short the outage was.

The kinds in the table are also run with peers that resume from anywhere in the file, with and without
joins and outages. The audit then checks that none asks for a block that it started with, and that the
report says how much that was.

src/rollouts.tests checks finishing times on a fixed set of swarms, in which repeats have to stay under 2%
of the bytes stored:
- Up to 100 peers behind a slow build server get 16 to 32 pieces before it could have sent them 2.5 times.
- One download over a link of 30 Mbit/s to 400 Gbit/s takes what the link needs, and up to 20 round trips.
  test/links.sh checks that on millions of blocks, as small as 1500 B.
- With up to three slow uploaders, a swarm takes at most a quarter and 5 s longer than if they only took.

It also checks that a peer's turn at a slot comes round, however slow, distant, lossy or gone its rival is.

src/crowds.tests checks that downloads get what an idle peer could supply, among up to 300 peers that
only take, and in smaller crowds that withhold the file or are too slow or distant to send it.

test/run.sh runs the built program on 1 GiB among 20 peers, on 64 GiB, on 1,000 peers, on a modem
among 100 fast peers, on resuming near the end of 1 TiB, and on waits of a day, which have to take under
10 s. test/growth.sh checks how its running time grows with the file, the peers and the links' speed.
test/pieces.sh and test/slots.sh check that large pieces and many slots take at most three times as long
to simulate as the defaults.

## The code
- src/scenario.stet reads a scenario, and src/report.stet writes the report.
- src/peer.stet has the rules that each peer follows, built from src/downloads.stet and src/uploads.stet.
- src/world.stet puts the peers on the simulated network of src/network.stet.
- src/swarm.stet is the event loop. It leaves introductions to src/tracker.stet, joins, outages and
  departures to src/attendance.stet, and the decision that a run is over to src/judge.stet. It times
  waits by src/waits.stet, and skips idle ones by src/lulls.stet.

`stet prove` proves the claims, and `stet test --scripts` runs the tests. NOTES.md has the rules that must
always hold, and the finer rules that this page leaves out.
