# Rarest Pieces First

Simulates a swarm that spreads a large file. Peers fetch the pieces that are rarest among their
neighbors, give their upload slots mostly to those who give back, and replace requests that stall.
The report says when each peer finished, who supplied it, and whether any piece disappeared.

    stet build -o tmp/swarm
    tmp/swarm examples/release.json             # the build server leaves, and everyone still finishes
    tmp/swarm examples/release.json --seed 2    # another run of the same swarm
    tmp/swarm examples/early-exit.json          # the build server leaves too soon

The last of those prints:

    8.0 MiB in 32 pieces

    Peer    Finished    Left  Pieces     Sent  Repeats
    build   had file   6.00s      32  7.1 MiB      0 B
    laptop        no  10.00s      22  1.1 MiB      0 B
    web-1         no       -      21  3.8 MiB      0 B
    web-2         no       -      21  4.2 MiB      0 B

    laptop was supplied by build 2.4 MiB, web-2 1.8 MiB, web-1 1.4 MiB
    web-1 was supplied by web-2 2.4 MiB, build 2.3 MiB, laptop 560.0 KiB
    web-2 was supplied by build 2.4 MiB, web-1 2.4 MiB, laptop 560.0 KiB

    0 of 3 downloads finished.
    11 pieces disappeared from the swarm:
      with build at 6.00s: 3-4, 6, 15-17, 19, 26, 29, 31
      with laptop at 10.00s: 20

A scenario and a seed always give the same report. The exit code is 0 however the swarm fared, 2 for
a bad scenario or option, and 3 if the report couldn't be written. 1 GiB among 100 peers takes about
15 seconds to simulate.

## Scenarios
A scenario is a JSON file, or `-` for standard input. This is examples/early-exit.json:

    {
      "file_size": "8MiB",
      "peers": [
        {"name": "build", "has_file": true, "upload": "10Mbit/s", "leaves_at": "6s"},
        {"name": "laptop", "upload": "1Mbit/s", "leaves_at": "10s"},
        {"name": "web", "count": 2}
      ]
    }

| For the swarm | Default | |
|-|-|-|
| `file_size` | required | up to `"1TiB"` |
| `piece_size` | `"256KiB"` | what a peer advertises; a multiple of `block_size` |
| `block_size` | `"16KiB"` | what a peer requests and sends |
| `neighbors` | `8` | how many each peer looks for; others may add it too |
| `give_up_after` | `"10m"` | the run ends if nobody stores a block for this long |
| `peers` | required | at least one has to have the file |

| For each peer | Default | |
|-|-|-|
| `name` | required | one word |
| `count` | `1` | makes that many alike, named `web-1`, `web-2` and so on |
| `has_file` | `false` | starts with the whole file |
| `upload`, `download` | `"20Mbit/s"`, `"100Mbit/s"` | its link's speeds |
| `latency` | `"10ms"` | one way; a message takes the sender's plus the receiver's |
| `loss` | `"0%"` | the share of blocks and other messages lost, in each direction |
| `upload_slots` | `4` | `0` makes a peer that only takes |
| `leaves_at` | never | its departure time, from the start of the run |
| `leaves_after_finishing` | never | how long it stays once it has the file; the earlier departure wins |

## What's proved
- Every piece that a peer advertises has all of its blocks in that peer's storage.
- When a peer starts a piece, the supplier has no unstarted piece that fewer neighbors hold, by the
  adverts that the peer has recorded. Recording the adverts as they arrive is only tested.
- Storing a block again changes nobody's credit, a new block adds its size for just the supplier
  named, and a peer's credits never add up to more than the file.
- A peer never has more upload slots in use than its limit, and uploads only to their holders.
- The choice of slots passes over nobody who gave more, except for one open slot, and in any three
  rounds in a row the open ones are at most a third. Measuring the gifts and applying the choice are
  only tested.
- Given the peers' final states, the pieces found to have disappeared are exactly those that no
  remaining peer has stored in full.

## What's only tested
That downloads make progress at all, that stalled and lost requests are replaced, the cutting of the
file into blocks, the network, when a run ends, reading a scenario, and the report's times and text.
src/audit.tests runs generated swarms with loss and departures, and checks the rules and the outcome
against its own record of each peer's traffic. That a peer is only asked for blocks that it has stored
is checked on every upload.

## The code
src/peer.stet has the rules that each node follows, built from src/downloads.stet and
src/uploads.stet. src/swarm.stet runs the peers on src/network.stet.
