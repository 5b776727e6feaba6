#!/bin/bash
# Checks that a swarm takes at most three times as long to simulate with large pieces as with the
# default ones, since it moves the same blocks.
set -euo pipefail

# Prints the milliseconds of CPU that a run takes, given: PIECE_SIZE FILE_SIZE PEERS and, optionally,
# more settings for those peers
cost() {
  cat > swarm.json <<END
{"piece_size": "$1", "file_size": "$2", "peers": [
  {"name": "build", "has_file": true}, {"name": "web", "count": $3${4:+, $4}}]}
END
  local TIMEFORMAT=%3U
  { time "$PROGRAM" swarm.json > out; } 2>&1 | tr -dc 0-9
  grep -q "^$3 of $3 downloads finished" out
}

code=0
check() {
  usual=$(cost 256KiB "${@:2}")
  large=$(cost "$@")
  if ((10#$large > 3 * 10#$usual)); then
    echo "$*: took $((10#$large)) ms, and $((10#$usual)) ms with default pieces"
    code=1
  fi
}

check 256MiB 8GiB 8
check 1GiB 4GiB 8

# Each of these leaves unfinished pieces waiting in another way.
for piece in 32MiB 256MiB; do
  check $piece 1GiB 8 '"loss": "5%"'
  check $piece 1GiB 8 '"upload_slots": 1'
  check $piece 1GiB 8 '"starts_with": "1MiB"'
  check $piece 1GiB 8 '"outages": [{"from": "1m", "until": "2m", "stagger": "1m"}]'
done
exit $code
