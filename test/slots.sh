#!/bin/bash
# Checks that a swarm in which all are neighbors takes at most three times as long to simulate with
# a slot for each as with the default four, since it moves the same blocks.
source "$(dirname "$0")/timing.bash" || exit 1
max_ratio=3

# The first argument is how many downloads, neighbors and slots there are.
compare_with_default_slots() {
  local crowd=$1
  shift
  local slots="\"upload_slots\": $crowd"
  baseline downloads="$crowd" neighbors="$crowd" "$@"
  compare downloads="$crowd" neighbors="$crowd" build="$slots" web="$slots" "$@"
}

compare_with_default_slots 100 file_size=256MiB

# These are mostly adverts, mostly blocks, requests that go astray, and blocks that never queue.
compare_with_default_slots 100 file_size=2MiB piece_size=16KiB
compare_with_default_slots 100 file_size=64MiB piece_size=4MiB
compare_with_default_slots 60 file_size=32MiB all='"loss": "2%"'
compare_with_default_slots 100 file_size=16MiB all='"upload": "1Gbit/s", "download": "1Gbit/s"'
exit $code
