# Reviews

## 2027-01-07, at 463a408

### What was tried
- 6,000 drawn swarms that mix `starts_with`, loss, slots, joins, outages and departures. Each report was
  checked from outside: suppliers and starts add up, nobody beats its link or finishes while offline,
  the remaining peers hold every piece that's left, and a run only gives up with stuck pieces. All passed.
- The edges of `starts_with`, odd sizes and names, repeated keys, times up to the clock's end, and a
  1 TiB block at 1 bit/s.
- Resuming among 300 peers, in 64 GiB and with 1 GiB pieces; nightly outages; latencies of 20 s; losses
  of up to 100%; and crowds that only take.

### Bug: among many peers that only take, a download is given up on while the server is idle
This is a rollout from the build server alone, which is the natural baseline to compare a swarm with:

    {"file_size": "8MiB", "peers": [
      {"name": "build", "has_file": true},
      {"name": "web", "count": 300, "upload_slots": 0},
      {"name": "laptop", "joins_at": "1h", "upload_slots": 0}]}

**The right answer** is 301 of 301 finished. Nothing is lost and nobody leaves. When the laptop joins,
build is online with the whole file and four free slots, and needs under 4 s to send it. NOTES.md says
that "a peer that only takes still finishes".

**The program** says this with the default seed, and also gives up with seeds 3, 5, 8, 9 and 10:

    laptop was supplied by nobody
    300 of 301 downloads finished, the last at 1125.49s.
    Gave up at 4200.00s: nobody had stored a block for 600.00s.
    No piece disappeared from the swarm.

Nothing in the report says why. With `"neighbors": 301` the laptop finishes at 3603.49s, and with
`"give_up_after": "2h"` at 4793.49s. It also happens with 150 web peers and a laptop that has slots (seed 3).

Such a crowd's times are far out even when all finish. Without the laptop, and with build uploading at
1 Gbit/s, the 300 copies need 20 s of its link. The last finishes at 1065.88s, or at 65.82s with
`"neighbors": 300`.

### For the owner to decide
README.md or NOTES.md names each of these, so they aren't counted as bugs.
- **Leftovers can make a rollout slower.** A piece that was cut off is fetched first, however common it
  is. Take 256 MiB in 16 MiB pieces, a build server and 20 peers, with seeds 1 to 3. Starting with nothing
  takes 237 to 250 s, and starting with `"1MiB"` each takes 263 to 296 s. If build leaves at 200 s, 3 or 4
  pieces disappear in place of 1 to 3. With 8 MiB in default pieces and a 16 KiB start, there was little
  difference. Should a cut-off piece wait its turn by rarity?
- **Some long waits take long to simulate.** 100 peers behind a build server with no slots take 80 s to
  give up if `give_up_after` is `"24h"`. A day's wait for a laptop among 100 peers takes 17 s if one other
  peer has 99% loss, and 0.3 s if it has 100%. Is that fast enough?
- **A swarm that's far too large may not exit with 102.** With a `count` of 10^12, the program was killed
  after 9 s with no message, presumably for memory. Should `count` have a limit?

Also tried, and harmless: a `starts_with` inside a block, departures after the run's end, and blocks of
34 s with 20% loss, which finished under the default `give_up_after` for six seeds of six.

## 2027-01-07, second review, at a2fcc66
The code hasn't changed since the review above, so its bug is still open.

### What was tried
- 732 drawn swarms with links of 1 Mbit/s to 100 Gbit/s, up to 50 slots, and blocks of up to 1 MiB. The
  worst were compared with what their links need. None gave up or panicked. Eight were stopped after 40 s,
  all with hours or days to simulate.
- 1,500 swarms with and without slow, distant, lossy or departing mirrors. Only eight took more
  than a quarter and 5 s longer with them, and the worst took 25 s against 11 s.
- Single downloads from 128 kbit/s to 400 Gbit/s, and with up to 20% loss.
- The time to simulate up to 20,000 peers, pieces of 16 KiB to 1 GiB, and 1 to 300 neighbors.
- Ways to write speeds, sizes and times; the seed's limits; a scenario that's cut short, is a folder or
  has a byte order mark; a report piped back in; and a full disk. Nothing was wrong there.

### Bug 1: fast links run well below their speed, so pieces are said to disappear when they wouldn't

    {"file_size": "64GiB", "peers": [
      {"name": "build", "has_file": true, "upload": "100Gbit/s", "latency": "1ms", "leaves_at": "7s"},
      {"name": "web", "download": "100Gbit/s", "latency": "1ms"}]}

**The right answer** is that web finishes by 5.58s and no piece disappears. The link needs 5.50 s, and
README.md says that one download over a link of up to 100 Gbit/s "takes what the link needs, and up to
20 round trips", which are 0.08 s here. With `"block_size": "256KiB"` it does finish, at 5.54s.

**The program** says that web didn't finish, and "44,923 pieces disappeared from the swarm". Without
`leaves_at`, and with both links at each of these speeds, it says:

| Gbit/s | 10 | 25 | 40 | 66 | 100 | 130 | 200 | 400 |
|-|-|-|-|-|-|-|-|-|
| The link needs | 54.98s | 21.99s | 13.74s | 8.33s | 5.50s | 4.23s | 2.75s | 1.37s |
| Finished | 58.76s | 25.21s | 16.82s | 8.44s | 8.44s | 8.44s | 4.25s | 4.25s |

So someone who is sizing a link is told that doubling it gains nothing. Small blocks make it worse: 1 GiB
in 1500 B blocks at 10 Gbit/s needs 0.86 s, and finishes at 1.48s. The test "any link is filled" passes,
since its limit comes from the same `time_to_send` that the network uses.

### Bug 2: many slots among many neighbors take minutes to simulate
This is how a user would ask what the limit on slots costs:

    {"file_size": "256MiB", "neighbors": 100, "peers": [
      {"name": "build", "has_file": true, "upload_slots": 100},
      {"name": "web", "count": 100, "upload_slots": 100}]}

**It should take** seconds. With the default slots, the same peers and neighbors move the same blocks in
10 s of processor time, and README.md gives about 15 s for four times the file among 100 peers.

**The program** takes 222 s of processor time. The rollout itself is about as long, 153 s against 124 s,
and nobody waits long for a block, so it's none of the slow cases that README.md names.

### Bug 3: large pieces take minutes to simulate

    {"file_size": "8GiB", "piece_size": "256MiB", "peers": [
      {"name": "build", "has_file": true}, {"name": "web", "count": 8}]}

**It should take** seconds. With default pieces the same blocks take under 10 s of processor time, the
rollout is less than twice as long with large ones, and README.md names no cost for them.

**The program** takes 117 s of processor time, or 42 s with 64 MiB pieces. 4 GiB in 1 GiB pieces takes
151 s, against 3 s with default pieces.

### For the owner to decide
- **A thin, distant link isn't filled.** 64 MiB from a build server that uploads at 128 kbit/s, to a peer
  that downloads at 128 kbit/s with 300 ms of latency, needs 4,194 s and takes 5,466 s. At 140 kbit/s it
  needs 3,835 s and takes 4,260 s. If either end is fast, the other is filled. README.md only speaks for
  links of 30 Mbit/s or more, so this isn't counted as a bug. Is 30% too long acceptable on such links?
