#!/bin/sh
# Runs the built program, $PROGRAM, on large files, a large swarm, a slow link in a crowd, resumed
# downloads and long waits.
set -eu

expect_line() {
  grep -q -- "$1" out || { echo "expected '$1', but got: $(tail -n 3 out)"; exit 1; }
}

cat > large.json <<'END'
{"file_size": "1GiB", "peers": [
  {"name": "build", "has_file": true, "upload": "100Mbit/s", "leaves_at": "3m"},
  {"name": "web", "count": 20, "upload": "50Mbit/s", "loss": "1%"}]}
END
"$PROGRAM" large.json > out
expect_line '^20 of 20 downloads finished'
expect_line '^No piece disappeared'

"$PROGRAM" - > out <<'END'
{"file_size": "8MiB", "peers": [{"name": "build", "has_file": true}, {"name": "web", "count": 1000}]}
END
expect_line '^1,000 of 1,000 downloads finished'

"$PROGRAM" - > out <<'END'
{"file_size": "4MiB", "peers": [{"name": "build", "has_file": true},
  {"name": "web", "count": 100}, {"name": "modem", "download": "33.6kbit/s"}]}
END
expect_line '^101 of 101 downloads finished, the last at 99[89]\.'

timeout 60 "$PROGRAM" - > out <<'END' || { echo "64 GiB failed, or took a minute"; exit 1; }
{"file_size": "64GiB", "peers": [{"name": "build", "has_file": true}, {"name": "web"}]}
END
expect_line '^1 of 1 download finished'

timeout 60 "$PROGRAM" - > out <<'END' || { echo "resuming 1 TiB failed, or took a minute"; exit 1; }
{"file_size": "1TiB", "peers": [{"name": "build", "starts_with": "1TiB"},
  {"name": "web", "starts_with": "1099GB"}]}
END
expect_line '^web was supplied by build 487.9 MiB, and started with 1023.5 GiB$'
expect_line '^1 of 1 download finished'

# Given the settings of the build server and of the 100 others
wait_for_laptop() {
  timeout 10 "$PROGRAM" - > out <<END || { echo "a day's wait failed, or took 10 s: $*"; exit 1; }
{"file_size": "8MiB", "peers": [{"name": "build", "has_file": true$1},
  {"name": "web", "count": 100$2}, {"name": "laptop", "joins_at": "24h"}]}
END
  expect_line '^101 of 101 downloads finished, the last at 864[0-9][0-9]\.'
}

wait_for_laptop '' ''
wait_for_laptop '' ', "outages": [{"from": "1h", "until": "61m", "stagger": "10m"}]'
wait_for_laptop ', "joins_at": "23h"' ', "join_stagger": "10m"'
expect_line '^Peers waited 82800.00s'

code=0
"$PROGRAM" missing.json 2> out || code=$?
[ "$code" = 2 ]
expect_line 'no such file or folder'
