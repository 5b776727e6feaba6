# Reviews

## 2027-01-07, at 463a408

### What was tried
- 6,000 drawn swarms that mix `starts_with`, loss, slots, joins, outages and departures. Each report was
  checked from outside: suppliers and starts add up, nobody beats its link or finishes while offline,
  the remaining peers hold every piece that's left, and a run only gives up with stuck pieces. All passed.
- The edges of `starts_with`, odd sizes and names, repeated keys, times up to the clock's end, and a
  1 TiB block at 1 bit/s.
- Resuming among 300 peers, in 64 GiB and with 1 GiB pieces; nightly outages; latencies of 20 s; losses
  of up to 100%; and crowds that only take.

### Bug: among many peers that only take, a download is given up on while the server is idle
This is a rollout from the build server alone, which is the natural baseline to compare a swarm with:

    {"file_size": "8MiB", "peers": [
      {"name": "build", "has_file": true},
      {"name": "web", "count": 300, "upload_slots": 0},
      {"name": "laptop", "joins_at": "1h", "upload_slots": 0}]}

**The right answer** is 301 of 301 finished. Nothing is lost and nobody leaves. When the laptop joins,
build is online with the whole file and four free slots, and needs under 4 s to send it. NOTES.md says
that "a peer that only takes still finishes".

**The program** says this with the default seed, and also gives up with seeds 3, 5, 8, 9 and 10:

    laptop was supplied by nobody
    300 of 301 downloads finished, the last at 1125.49s.
    Gave up at 4200.00s: nobody had stored a block for 600.00s.
    No piece disappeared from the swarm.

Nothing in the report says why. With `"neighbors": 301` the laptop finishes at 3603.49s, and with
`"give_up_after": "2h"` at 4793.49s. It also happens with 150 web peers and a laptop that has slots (seed 3).

Such a crowd's times are far out even when all finish. Without the laptop, and with build uploading at
1 Gbit/s, the 300 copies need 20 s of its link. The last finishes at 1065.88s, or at 65.82s with
`"neighbors": 300`.

### For the owner to decide
README.md or NOTES.md names each of these, so they aren't counted as bugs.
- **Leftovers can make a rollout slower.** A piece that was cut off is fetched first, however common it
  is. Take 256 MiB in 16 MiB pieces, a build server and 20 peers, with seeds 1 to 3. Starting with nothing
  takes 237 to 250 s, and starting with `"1MiB"` each takes 263 to 296 s. If build leaves at 200 s, 3 or 4
  pieces disappear in place of 1 to 3. With 8 MiB in default pieces and a 16 KiB start, there was little
  difference. Should a cut-off piece wait its turn by rarity?
- **Some long waits take long to simulate.** 100 peers behind a build server with no slots take 80 s to
  give up if `give_up_after` is `"24h"`. A day's wait for a laptop among 100 peers takes 17 s if one other
  peer has 99% loss, and 0.3 s if it has 100%. Is that fast enough?
- **A swarm that's far too large may not exit with 102.** With a `count` of 10^12, the program was killed
  after 9 s with no message, presumably for memory. Should `count` have a limit?

Also tried, and harmless: a `starts_with` inside a block, departures after the run's end, and blocks of
34 s with 20% loss, which finished under the default `give_up_after` for six seeds of six.
