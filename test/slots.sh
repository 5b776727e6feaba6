#!/bin/bash
# Checks that a swarm in which all are neighbors takes at most three times as long to simulate with
# a slot for each as with the default four, since it moves the same blocks.
set -euo pipefail

# Prints the milliseconds of CPU that a run takes, given: SLOTS PEERS FILE_SIZE PIECE_SIZE and,
# optionally, more settings for every peer
cost() {
  cat > swarm.json <<END
{"file_size": "$3", "piece_size": "$4", "neighbors": $2, "peers": [
  {"name": "build", "has_file": true, "upload_slots": $1${5:+, $5}},
  {"name": "web", "count": $2, "upload_slots": $1${5:+, $5}}]}
END
  local TIMEFORMAT=%3U
  { time "$PROGRAM" swarm.json > out; } 2>&1 | tr -dc 0-9
  grep -q "^$2 of $2 downloads finished" out
}

code=0
check() {
  usual=$(cost 4 "$@")
  many=$(cost "$1" "$@")
  if ((10#$many > 3 * 10#$usual)); then
    echo "$*: took $((10#$many)) ms, and $((10#$usual)) ms with default slots"
    code=1
  fi
}

check 100 256MiB 256KiB

# These are mostly adverts, mostly blocks, requests that go astray, and blocks that never queue.
check 100 2MiB 16KiB
check 100 64MiB 4MiB
check 60 32MiB 256KiB '"loss": "2%"'
check 100 16MiB 256KiB '"upload": "1Gbit/s", "download": "1Gbit/s"'
exit $code
