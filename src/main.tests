// These tests run the real main on a simulated machine.
import server/scenarios { CommandResult, run_command, write_file }
import ./small_swarm { SmallOutage, SmallPeer, SmallSwarm, build, laptop, web }

fn with_tool(scene: fn()) {
  scenarios.run(main, autostart: false, files: [("pair.json", source_of([build, web]))], scene)
}

fn source_of(peers: List<SmallPeer>) -> Text { SmallSwarm { peers }.source() }

fn expect_report(input: Str, expected: Str) {
  with_tool(() => expect run_command("-", input: input) == CommandResult { stdout: expected })
}

// --- Finishes and suppliers ---

test "the report says when each peer finished, and who supplied it" with scenarios {
  expected = """
    3.0 KiB in 3 pieces

    Peer   Finished  Left  Pieces     Sent  Repeats
    build  had file     -       3  3.0 KiB      0 B
    web       1.00s     -       3      0 B      0 B

    web was supplied by build 3.0 KiB

    1 of 1 download finished, the last at 1.00s.
    No piece disappeared from the swarm.

    """
  with_tool(() => expect run_command("pair.json") == CommandResult { stdout: expected })
}

test "a block that's asked for again after a stall shows as a repeat, without credit"
    with scenarios {
  expect_report(source_of([SmallPeer { ..build, upload: "4096bit/s" }, web]), """
    3.0 KiB in 3 pieces

    Peer   Finished  Left  Pieces     Sent  Repeats
    build  had file     -       3  4.0 KiB      0 B
    web       8.25s     -       3      0 B  1.0 KiB

    web was supplied by build 3.0 KiB

    1 of 1 download finished, the last at 8.25s.
    No piece disappeared from the swarm.

    """)
}

test "each message takes the latencies at both ends" with scenarios {
  peers: List<SmallPeer> = [
    SmallPeer { ..build, latency: "100ms" },
    SmallPeer { ..web, latency: "150ms" },
  ]
  expected = """
    1.0 KiB in 1 piece

    Peer   Finished  Left  Pieces     Sent  Repeats
    build  had file     -       1  1.0 KiB      0 B
    web       1.50s     -       1      0 B      0 B

    web was supplied by build 1.0 KiB

    1 of 1 download finished, the last at 1.50s.
    No piece disappeared from the swarm.

    """
  with_tool(() => {
    write_file("far.json", SmallSwarm { file_size: "1KiB", peers }.source())
    expect run_command("far.json --seed 9") == CommandResult { stdout: expected }
  })
}

test "a swarm may have no downloads" with scenarios {
  expect_report(source_of([SmallPeer { ..build, count: 2 }]), """
    3.0 KiB in 3 pieces

    Peer     Finished  Left  Pieces  Sent  Repeats
    build-1  had file     -       3   0 B      0 B
    build-2  had file     -       3   0 B      0 B

    0 of 0 downloads finished.
    No piece disappeared from the swarm.

    """)
}

test "a seed repeats its run, and another gives a different one" with scenarios {
  lossy = source_of([build, SmallPeer { ..web, loss: "40%" }])
  with_tool(() => {
    first = run_command("--seed 7 -", input: lossy)
    expect first.exit_code == 0 and run_command("--seed 7 -", input: lossy) == first
    expect run_command("--seed 8 -", input: lossy).stdout != first.stdout
  })
}

// --- Pieces that disappear ---

test "the report names the pieces that disappeared, and who took them" with scenarios {
  expected = """
    3.0 KiB in 3 pieces

    Peer   Finished   Left  Pieces  Sent  Repeats
    build  had file  0.20s       3   0 B      0 B
    web          no      -       0   0 B      0 B

    web was supplied by nobody

    0 of 1 download finished.
    3 pieces disappeared from the swarm:
      with build at 0.20s: 0-2

    """
  expect_report(source_of([SmallPeer { ..build, leaves_at: "200ms" }, web]), expected)
}

test "a late build server that started with the whole size stays for its time, and takes its piece"
    with scenarios {
  late = SmallPeer {
    name: "build",
    starts_with: "2560B",
    joins_at: "5s",
    leaves_after_finishing: "600ms",
  }

  expect_report(
    SmallSwarm { file_size: "2560B", piece_size: "3KiB", peers: [late, web] }.source(),
    """
      2.5 KiB in 1 piece

      Peer   Joined  Finished   Left  Offline  Pieces     Sent  Repeats
      build   5.00s  had file  5.60s    0.00s       1  2.0 KiB      0 B
      web     0.00s        no      -    0.00s       0      0 B      0 B

      web was supplied by build 2.0 KiB

      0 of 1 download finished.
      Peers waited 5.00s for pieces that only offline peers held.
      1 piece disappeared from the swarm:
        with build at 5.60s: 0

      """,
  )
}

test "a run ends before a peer joins, if nothing is left for it" with scenarios {
  peers: List<SmallPeer> = [
    SmallPeer { ..build, leaves_at: "10s" },
    SmallPeer { ..web, leaves_after_finishing: "20s" },
    SmallPeer { ..laptop, joins_at: "60s" },
  ]

  expect_report(source_of(peers), """
    3.0 KiB in 3 pieces

    Peer    Joined  Finished    Left  Offline  Pieces     Sent  Repeats
    build    0.00s  had file  10.00s    0.00s       3  3.0 KiB      0 B
    web      0.00s     1.00s  21.00s    0.00s       3      0 B      0 B
    laptop       -        no       -    0.00s       0      0 B      0 B

    web was supplied by build 3.0 KiB
    laptop was supplied by nobody

    1 of 2 downloads finished, the last at 1.00s.
    3 pieces disappeared from the swarm:
      with web at 21.00s: 0-2

    """)
}

test "pieces disappear when their offline holder leaves, and not before" with scenarios {
  peers: List<SmallPeer> = [SmallPeer { ..build, leaves_at: "40s" }.offline(200ms, 100s), web]
  expect_report(source_of(peers), """
    3.0 KiB in 3 pieces

    Peer   Joined  Finished    Left  Offline  Pieces  Sent  Repeats
    build   0.00s  had file  40.00s   39.80s       3   0 B      0 B
    web     0.00s        no       -    0.00s       0   0 B      0 B

    web was supplied by nobody

    0 of 1 download finished.
    Peers waited 39.80s for pieces that only offline peers held.
    3 pieces disappeared from the swarm:
      with build at 40.00s: 0-2

    """)
}

test "the start of a piece doesn't keep it from disappearing" with scenarios {
  peers: List<SmallPeer> = [
    SmallPeer { ..build, leaves_at: "0s" },
    SmallPeer { ..laptop, starts_with: "1KiB" },
  ]

  expect_report(SmallSwarm { piece_size: "2KiB", peers }.source(), """
    3.0 KiB in 2 pieces

    Peer    Finished   Left  Pieces  Sent  Repeats
    build   had file  0.00s       2   0 B      0 B
    laptop        no      -       0   0 B      0 B

    laptop was supplied by nobody, and started with 1.0 KiB

    0 of 1 download finished.
    2 pieces disappeared from the swarm:
      with build at 0.00s: 0-1

    """)
}

test "a group's members each start with as much, and pieces go with those who started with them"
    with scenarios {
  peers: List<SmallPeer> = [
    SmallPeer { ..build, upload_slots: 0, leaves_at: "1s" },
    SmallPeer { ..laptop, starts_with: "2KiB", upload_slots: 0, leaves_at: "2s" },
    SmallPeer { ..web, count: 2, starts_with: "1KiB" },
  ]

  expect_report(source_of(peers), """
    3.0 KiB in 3 pieces

    Peer    Finished   Left  Pieces  Sent  Repeats
    build   had file  1.00s       3   0 B      0 B
    laptop        no  2.00s       2   0 B      0 B
    web-1         no      -       1   0 B      0 B
    web-2         no      -       1   0 B      0 B

    laptop was supplied by nobody, and started with 2.0 KiB
    web-1 was supplied by nobody, and started with 1.0 KiB
    web-2 was supplied by nobody, and started with 1.0 KiB

    0 of 3 downloads finished.
    2 pieces disappeared from the swarm:
      with build at 1.00s: 2
      with laptop at 2.00s: 1

    """)
}

// --- Giving up, and stuck pieces ---

test "the report says when a run gave up" with scenarios {
  input = source_of([build, SmallPeer { ..web, loss: "100%" }])
  with_tool(() => {
    expect run_command("-", input: input).stdout.ends_with("""
      0 of 1 download finished.
      Gave up at 600.00s: nobody had stored a block for 600.00s.
      No piece disappeared from the swarm.

      """)
  })
}

test "a run doesn't give up during an outage" with scenarios {
  peers: List<SmallPeer> = [build.offline(300ms, 62s), web]
  expect_report(SmallSwarm { give_up_after: "30s", peers }.source(), """
    3.0 KiB in 3 pieces

    Peer   Joined  Finished  Left  Offline  Pieces     Sent  Repeats
    build   0.00s  had file     -   61.70s       3  3.0 KiB      0 B
    web     0.00s    62.75s     -    0.00s       3      0 B      0 B

    web was supplied by build 3.0 KiB

    1 of 1 download finished, the last at 62.75s.
    Peers waited 61.70s for pieces that only offline peers held.
    No piece disappeared from the swarm.

    """)
}

test "the report names the pieces that are stuck" with scenarios {
  input = `
    {"file_size": "1MiB", "peers": [
      {"name": "build", "has_file": true, "upload_slots": 0},
      {"name": "web"}]}
    `
  expect_report(input, """
    1.0 MiB in 4 pieces

    Peer   Finished  Left  Pieces  Sent  Repeats
    build  had file     -       4   0 B      0 B
    web          no     -       0   0 B      0 B

    web was supplied by nobody

    0 of 1 download finished.
    Gave up at 600.00s: nobody had stored a block for 600.00s.
    4 pieces are held only by peers with no upload slots: 0-3
    No piece disappeared from the swarm.

    """)
}

test "one stuck piece is named in the singular" with scenarios {
  input = `
    {"file_size": "100B", "give_up_after": "30s", "peers": [
      {"name": "build", "has_file": true, "upload_slots": 0},
      {"name": "web"}]}
    `
  expect_report(input, """
    100 B in 1 piece

    Peer   Finished  Left  Pieces  Sent  Repeats
    build  had file     -       1   0 B      0 B
    web          no     -       0   0 B      0 B

    web was supplied by nobody

    0 of 1 download finished.
    Gave up at 30.00s: nobody had stored a block for 30.00s.
    1 piece is held only by peers with no upload slots: 0
    No piece disappeared from the swarm.

    """)
}

test "pieces are stuck once their last holder with slots has left" with scenarios {
  input = `
    {"file_size": "256MiB", "peers": [
      {"name": "build", "has_file": true, "leaves_at": "0s"},
      {"name": "archive", "has_file": true, "upload_slots": 0},
      {"name": "web"}]}
    `
  expect_report(input, """
    256.0 MiB in 1,024 pieces

    Peer     Finished   Left  Pieces  Sent  Repeats
    build    had file  0.00s   1,024   0 B      0 B
    archive  had file      -   1,024   0 B      0 B
    web            no      -       0   0 B      0 B

    web was supplied by nobody

    0 of 1 download finished.
    Gave up at 600.00s: nobody had stored a block for 600.00s.
    1,024 pieces are held only by peers with no upload slots: 0-1023
    No piece disappeared from the swarm.

    """)
}

test "a piece isn't stuck if a holder has slots, even on a dead link" with scenarios {
  input = `
    {"file_size": "1MiB", "peers": [
      {"name": "build", "has_file": true, "loss": "100%"},
      {"name": "archive", "has_file": true, "upload_slots": 0},
      {"name": "web"}]}
    `
  expect_report(input, """
    1.0 MiB in 4 pieces

    Peer     Finished  Left  Pieces  Sent  Repeats
    build    had file     -       4   0 B      0 B
    archive  had file     -       4   0 B      0 B
    web            no     -       0   0 B      0 B

    web was supplied by nobody

    0 of 1 download finished.
    Gave up at 600.00s: nobody had stored a block for 600.00s.
    No piece disappeared from the swarm.

    """)
}

test "a piece that has disappeared isn't stuck" with scenarios {
  input = `
    {"file_size": "1MiB", "peers": [
      {"name": "build", "has_file": true, "upload_slots": 0, "leaves_at": "5s"},
      {"name": "web"}]}
    `
  expect_report(input, """
    1.0 MiB in 4 pieces

    Peer   Finished   Left  Pieces  Sent  Repeats
    build  had file  5.00s       4   0 B      0 B
    web          no      -       0   0 B      0 B

    web was supplied by nobody

    0 of 1 download finished.
    4 pieces disappeared from the swarm:
      with build at 5.00s: 0-3

    """)
}

// --- Joins and outages ---

test "the table has Joined and Offline just if somebody is set to be absent" with scenarios {
  (downloader, has_columns) = each(
    (SmallPeer { ..web, joins_at: "0s", join_stagger: "5s", outages: [] }, false),
    (SmallPeer { ..web, count: 2, join_stagger: "5s" }, true),
    (web.offline(1h, 2h), true),
  )

  with_tool(() => {
    output = run_command("-", input: source_of([build, downloader])).stdout
    expect output.contains("Finished") and output.contains("Joined") == has_columns
    expect output.contains("Offline") == has_columns
  })
}

test "a peer comes back with the blocks of its unfinished piece" with scenarios {
  peers: List<SmallPeer> = [build, web.offline(600ms, 62s)]
  expect_report(SmallSwarm { piece_size: "3KiB", peers }.source(), """
    3.0 KiB in 1 piece

    Peer   Joined  Finished  Left  Offline  Pieces     Sent  Repeats
    build   0.00s  had file     -    0.00s       1  5.0 KiB      0 B
    web     0.00s    62.75s     -   61.40s       1      0 B      0 B

    web was supplied by build 3.0 KiB

    1 of 1 download finished, the last at 62.75s.
    No piece disappeared from the swarm.

    """)
}

test "joins and outages are staggered, and a run gives up only after the last" with scenarios {
  peers: List<SmallPeer> = [
    SmallPeer { ..build, upload_slots: 0 },
    SmallPeer {
      ..web,
      count: 2,
      joins_at: "10s",
      join_stagger: "60s",
      outages: [SmallOutage { from: "20s", until: "25s", stagger: "48s" }],
    },
  ]

  expect_report(SmallSwarm { give_up_after: "30s", peers }.source(), """
    3.0 KiB in 3 pieces

    Peer   Joined  Finished  Left  Offline  Pieces  Sent  Repeats
    build   0.00s  had file     -    0.00s       3   0 B      0 B
    web-1  10.00s        no     -    5.00s       0   0 B      0 B
    web-2  73.00s        no     -    0.00s       0   0 B      0 B

    web-1 was supplied by nobody
    web-2 was supplied by nobody

    0 of 2 downloads finished.
    Gave up at 103.00s: nobody had stored a block for 30.00s.
    3 pieces are held only by peers with no upload slots: 0-2
    No piece disappeared from the swarm.

    """)
}

// --- Waiting for offline peers ---

test "the report says how long peers waited for a late build server" with scenarios {
  peers: List<SmallPeer> = [
    SmallPeer { ..build, joins_at: "20m2s", leaves_after_finishing: "5s" },
    web,
  ]

  expect_report(source_of(peers), """
    3.0 KiB in 3 pieces

    Peer     Joined  Finished  Left  Offline  Pieces     Sent  Repeats
    build  1202.00s  had file     -    0.00s       3  3.0 KiB      0 B
    web       0.00s  1203.00s     -    0.00s       3      0 B      0 B

    web was supplied by build 3.0 KiB

    1 of 1 download finished, the last at 1203.00s.
    Peers waited 1202.00s for pieces that only offline peers held.
    No piece disappeared from the swarm.

    """)
}

test "a wait for an offline peer counts only while somebody is online" with scenarios {
  peers: List<SmallPeer> = [
    SmallPeer { ..build, leaves_at: "10s" },
    SmallPeer {
      ..web,
      outages: [
        SmallOutage { from: "50s", until: "102s" },
        SmallOutage { from: "5s", until: "70s" },
      ],
    },
    SmallPeer { ..laptop, joins_at: "62s" },
  ]

  expect_report(source_of(peers), """
    3.0 KiB in 3 pieces

    Peer    Joined  Finished    Left  Offline  Pieces     Sent  Repeats
    build    0.00s  had file  10.00s    0.00s       3  3.0 KiB      0 B
    web      0.00s     1.00s       -   97.00s       3  3.0 KiB      0 B
    laptop  62.00s   103.00s       -    0.00s       3      0 B      0 B

    web was supplied by build 3.0 KiB
    laptop was supplied by web 3.0 KiB

    2 of 2 downloads finished, the last at 103.00s.
    Peers waited 40.00s for pieces that only offline peers held.
    No piece disappeared from the swarm.

    """)
}

test "peers wait for what an offline peer started with" with scenarios {
  peers: List<SmallPeer> = [
    SmallPeer { ..build, upload_slots: 0, leaves_at: "10s" },
    SmallPeer { ..laptop, starts_with: "2KiB", joins_at: "40s" },
    web,
  ]

  expect_report(source_of(peers), """
    3.0 KiB in 3 pieces

    Peer    Joined  Finished    Left  Offline  Pieces     Sent  Repeats
    build    0.00s  had file  10.00s    0.00s       3      0 B      0 B
    laptop  40.00s        no       -    0.00s       2  2.0 KiB      0 B
    web      0.00s        no       -    0.00s       2      0 B      0 B

    laptop was supplied by nobody, and started with 2.0 KiB
    web was supplied by laptop 2.0 KiB

    0 of 2 downloads finished.
    Peers waited 30.00s for pieces that only offline peers held.
    1 piece disappeared from the swarm:
      with build at 10.00s: 2

    """)
}

test "the wait comes before the line that says a run gave up" with scenarios {
  input = source_of([SmallPeer { ..build, upload_slots: 0, joins_at: "7s" }, web])
  with_tool(() => {
    expect run_command("-", input: input).stdout.contains("""
      0 of 1 download finished.
      Peers waited 7.00s for pieces that only offline peers held.
      Gave up at 607.00s
      """)
  })
}

// --- Resuming ---

test "a peer that resumes only fetches the rest" with scenarios {
  peers: List<SmallPeer> = [build, SmallPeer { ..laptop, starts_with: "1KiB" }]
  expect_report(source_of(peers), """
    3.0 KiB in 3 pieces

    Peer    Finished  Left  Pieces     Sent  Repeats
    build   had file     -       3  2.0 KiB      0 B
    laptop     0.75s     -       3      0 B      0 B

    laptop was supplied by build 2.0 KiB, and started with 1.0 KiB

    1 of 1 download finished, the last at 0.75s.
    No piece disappeared from the swarm.

    """)
}

test "a peer shares what it started with" with scenarios {
  peers: List<SmallPeer> = [
    SmallPeer { ..build, leaves_at: "0s" },
    SmallPeer { ..laptop, starts_with: "2KiB" },
    web,
  ]

  expect_report(source_of(peers), """
    3.0 KiB in 3 pieces

    Peer    Finished   Left  Pieces     Sent  Repeats
    build   had file  0.00s       3      0 B      0 B
    laptop        no      -       2  2.0 KiB      0 B
    web           no      -       2      0 B      0 B

    laptop was supplied by nobody, and started with 2.0 KiB
    web was supplied by laptop 2.0 KiB

    0 of 2 downloads finished.
    1 piece disappeared from the swarm:
      with build at 0.00s: 2

    """)
}

test "what a peer started with outlasts an outage" with scenarios {
  peers: List<SmallPeer> = [build, SmallPeer { ..laptop, starts_with: "2KiB" }.offline(0s, 10s)]
  expect_report(SmallSwarm { file_size: "2560B", piece_size: "2KiB", peers }.source(), """
    2.5 KiB in 2 pieces

    Peer    Joined  Finished  Left  Offline  Pieces   Sent  Repeats
    build    0.00s  had file     -    0.00s       2  512 B      0 B
    laptop  10.00s    10.25s     -    0.00s       2    0 B      0 B

    laptop was supplied by build 512 B, and started with 2.0 KiB

    1 of 1 download finished, the last at 10.25s.
    No piece disappeared from the swarm.

    """)
}

test "a peer keeps the whole blocks of a piece that was cut off, and fetches the block that was cut"
    with scenarios {
  // The second is the same swarm, with some settings written another way.
  peers = each<List<SmallPeer>>(
    [build, SmallPeer { ..laptop, starts_with: "1500B" }],
    [
      SmallPeer { ..build, upload: "32Kibit/s", starts_with: "0B" },
      SmallPeer { ..laptop, starts_with: "1500B", download: "32768 bit/s" },
    ],
  )

  expect_report(SmallSwarm { piece_size: "3KiB", peers }.source(), """
    3.0 KiB in 1 piece

    Peer    Finished  Left  Pieces     Sent  Repeats
    build   had file     -       1  2.0 KiB      0 B
    laptop     0.75s     -       1      0 B      0 B

    laptop was supplied by build 2.0 KiB, and started with 1.0 KiB

    1 of 1 download finished, the last at 0.75s.
    No piece disappeared from the swarm.

    """)
}

test "less than a block is as good as nothing" with scenarios {
  input = source_of([build, SmallPeer { ..web, starts_with: "1023B" }])
  with_tool(() => expect run_command("-", input: input) == run_command("pair.json"))
}

test "starting with the file's whole size is having the file" with scenarios {
  peers: List<SmallPeer> = [
    SmallPeer { name: "build", starts_with: "3KiB" },
    SmallPeer { ..laptop, starts_with: "0B" },
  ]

  expect_report(source_of(peers), """
    3.0 KiB in 3 pieces

    Peer    Finished  Left  Pieces     Sent  Repeats
    build   had file     -       3  3.0 KiB      0 B
    laptop     1.00s     -       3      0 B      0 B

    laptop was supplied by build 3.0 KiB

    1 of 1 download finished, the last at 1.00s.
    No piece disappeared from the swarm.

    """)
}

// --- Bad scenarios ---

test "a scenario that's missing or wrong exits with 2" with scenarios {
  with_tool(() => {
    expect run_command("missing.json")
      == CommandResult { exit_code: 2, stderr: "swarm: \"missing.json\": no such file or folder\n" }
    unitless = source_of([build, SmallPeer { ..web, loss: "5" }])
    expect run_command("-", input: unitless) == CommandResult {
      exit_code: 2,
      stderr: `swarm: "peers[1].loss": must be a percentage from 0 to 100, such as "2.5%"` + "\n",
    }

    expect run_command("").exit_code == 2
  })
}

test "a piece that isn't whole blocks exits with 2, and names the setting" with scenarios {
  input = SmallSwarm { piece_size: "1500B", peers: [build, web] }.source()
  stderr = "swarm: piece_size (1500 bytes) must be a multiple of block_size (1024)\n"
  with_tool(() => expect run_command("-", input: input) == CommandResult { exit_code: 2, stderr })
}

test "a speed with a byte unit exits with 2, and names the setting" with scenarios {
  (setting, downloader) = each(
    ("upload", SmallPeer { ..web, upload: "100MBbit/s" }),
    ("download", SmallPeer { ..web, download: "100MiBbit/s" }),
  )

  input = source_of([build, downloader])
  stderr = `swarm: "peers[1].SETTING": must be a speed above 0, such as "100Mbit/s"` + "\n"
  with_tool(() => {
    expect run_command("-", input: input)
      == CommandResult { exit_code: 2, stderr: stderr.replace("SETTING", setting) }
  })
}

test "an outage that doesn't end after it starts exits with 2" with scenarios {
  input = source_of([build, web.offline(20s, 20s)])
  stderr = `swarm: "peers[1].outages[0]": must end after it starts` + "\n"
  with_tool(() => expect run_command("-", input: input) == CommandResult { exit_code: 2, stderr })
}

test "a starts_with that's too large, or beside has_file, exits with 2" with scenarios {
  input = each(
    source_of([build, SmallPeer { ..web, starts_with: "4KiB" }]),
    source_of([SmallPeer { ..build, starts_with: each("1KiB", "3KiB") }, web]),
  )
  with_tool(() => {
    refused = run_command("-", input: input)
    expect refused.exit_code == 2
      and refused.stdout == ""
      and refused.stderr.contains("starts_with")
  })
}
