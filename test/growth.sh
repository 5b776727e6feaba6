#!/bin/bash
# Checks that the time to simulate a swarm follows the number of blocks that it moves. In each way
# that a swarm can grow, one run of 16 times the size may cost 5 times as much as 16 small runs.
set -euo pipefail

# Prints the milliseconds of CPU that RUNS runs take, given: RUNS FILE_SIZE PIECE_SIZE PEERS UPLOAD
# and, optionally, DOWNLOAD
cost() {
  cat > swarm.json <<END
{"file_size": "$2", "piece_size": "$3", "peers": [
  {"name": "build", "has_file": true, "upload": "$5"},
  {"name": "web", "count": $4, "download": "${6:-100Mbit/s}"}]}
END
  local TIMEFORMAT=%3U
  { time for _ in $(seq "$1"); do "$PROGRAM" swarm.json > out; done; } 2>&1 | tr -dc 0-9
  grep -q '^\([0-9,]*\) of \1 downloads\? finished' out
}

code=0
check() {
  small=$(cost 16 $2)
  large=$(cost 1 $3)
  if ((10#$large > 5 * 10#$small)); then
    echo "$1: one large run took $((10#$large)) ms, and 16 small ones $((10#$small)) ms"
    code=1
  fi
}

check "more pieces" "1GiB 256KiB 1 20Mbit/s" "16GiB 256KiB 1 20Mbit/s"
check "more pieces, a block at a time" "1GiB 256KiB 1 1Mbit/s" "16GiB 256KiB 1 1Mbit/s"
check "larger pieces" "512MiB 512MiB 1 20Mbit/s" "8GiB 8GiB 1 20Mbit/s"
check "more peers" "16KiB 16KiB 2000 20Mbit/s" "16KiB 16KiB 32000 20Mbit/s"
check "wider windows" "512MiB 256KiB 1 5Gbit/s 5Gbit/s" "8GiB 256KiB 1 80Gbit/s 80Gbit/s"
exit $code
