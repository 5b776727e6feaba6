const origin = `{"name": "build", "has_file": true}`

fn refusal(source: Str) -> Text {
  _ = parse(source) catch e { return e.message }
  "accepted"
}

fn refusal_of_peer(peer: Str) -> Text {
  refusal(`{"file_size": "1MiB", "peers": [` + "{origin}, {peer}]}")
}

test "a group becomes numbered peers that share its settings" {
  scenario = parse(`
    {"file_size": "1MiB", "block_size": "32KiB", "peers": [
      {"name": "build", "has_file": true, "leaves_at": "1m"},
      {"name": "web", "count": 2, "upload": "5Mbit/s", "loss": "2%"}]}
    `)

  expect scenario.layout
    == Layout { file_bytes: 1 << 20, block_bytes: 1 << 15, blocks_per_piece: 8 }
  expect scenario.peers.map(peer => peer.name).join(" ") == "build web-1 web-2"
  expect scenario.peers[0].leaves_at == 60s
  expect scenario.peers[2].upload.bits_per_second == 5_000_000
  expect scenario.peers[2].loss.percent == 2.0 and scenario.peers[2].leaves_at is none
}

test "a mistake in a peer is refused, with where it is" {
  expect refusal_of_peer(`{"name": "a", "upload": "fast"}`)
    == `"peers[1].upload": must be a speed above 0, such as "100Mbit/s"`
  expect refusal_of_peer(`{"name": "a b"}`) == `"peers[1].name": must be one printable word`
  expect refusal_of_peer(`{"name": "a", "count": 0}`).starts_with(`"peers[1].count"`)
  expect refusal_of_peer(`{"name": "a", "upload_slots": -1}`).starts_with(`"peers[1].upload_slots"`)
  expect refusal_of_peer(`{"name": "a", "leave_at": "5s"}`).contains("leave_at")
  expect refusal_of_peer(`{"name": "build"}`) == "two peers are named build"
}

test "a swarm needs the file, in pieces of whole blocks" {
  expect refusal(`{"file_size": "1MiB", "peers": [{"name": "a"}]}`)
    == `some peer must have "has_file": true`
  expect refusal(`{"file_size": "1MiB", "piece_size": "1KiB", "peers": [` + "{origin}]}")
    == "piece_size (1024 bytes) must be a multiple of block_size (16384)"
}

test "each member of a group joins later than the one before, and has its outages later" {
  scenario = parse(`
    {"file_size": "1MiB", "peers": [
      {"name": "web", "has_file": true, "count": 3, "joins_at": "1s", "join_stagger": "10s",
        "outages": [{"from": "50s", "until": "55s"}, {"from": "9s", "until": "12s", "stagger": "2s"}]}]}
    `)

  listed = scenario.peers.map(peer => peer.absences().map(each => "{each.from}-{each.until}"))
  expect listed.map(each => each.join(" "))
    == ["0s-1s 9s-12s 50s-55s", "0s-14s 50s-55s", "0s-21s 50s-55s"]
}

test "an outage has to end after it starts" {
  until = each("20s", "19s")
  expect refusal_of_peer(`{"name": "a", "outages": [{"from": "20s", "until": "` + until + `"}]}`)
    == `"peers[1].outages[0]": must end after it starts`
}

test "a join or an outage that's too late for the clock is refused" {
  expect refusal_of_peer(`{"name": "a", "joins_at": "30000y"}`) == "accepted"
  expect refusal_of_peer(`{"name": "a", "count": 9, "join_stagger": "30000y"}`)
    == "joins_at must be within 30,000 years, with any stagger"
  expect refusal_of_peer(
    `{"name": "a", "count": 3, "outages": [{"from": "1s", "until": "2s", "stagger": "20000y"}]}`
  ) == "outages must be within 30,000 years, with any stagger"
}

test "a peer can't start with more than the file, or with any of it beside has_file" {
  expect refusal_of_peer(`{"name": "a", "count": 2, "starts_with": "1048577B"}`)
    == "a's starts_with (1048577 bytes) is more than file_size (1048576)"
  expect refusal_of_peer(`{"name": "a", "starts_with": "` + each("-1B", "half", "9000PiB") + `"}`)
    == `"peers[1].starts_with": must be a size, such as "300MiB"`

  both = `{"name": "a", "has_file": true, "starts_with": "SIZE"}`
  expect refusal_of_peer(both.replace("SIZE", each("1B", "1MiB")))
    == `a can't have both starts_with and "has_file": true`
  expect refusal_of_peer(both.replace("SIZE", "0B")) == "accepted"
}

test "starting with nothing is the default, and with everything is having the file" {
  source =
    `{"file_size": "1000kB", "peers": [{"name": "a", "count": 2, FIRST}, {"name": "b"SECOND}]}`
  spelled_out = source
    .replace("FIRST", `"starts_with": "1MB"` + each("", `, "has_file": false`))
    .replace("SECOND", `, "starts_with": "0B"`)
  expect parse(spelled_out)
    == parse(source.replace("FIRST", `"has_file": true`).replace("SECOND", ""))
}

test "some peer still has to start with the whole file" {
  expect refusal(`{"file_size": "1MiB", "peers": [{"name": "a", "starts_with": "1048575B"}]}`)
    == `some peer must have "has_file": true`
}
