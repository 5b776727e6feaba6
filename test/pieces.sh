#!/bin/bash
# Checks that a swarm takes at most three times as long to simulate with large pieces as with the
# default ones, since it moves the same blocks.
source "$(dirname "$0")/timing.bash" || exit 1
max_ratio=3

compare_with_default_pieces() {
  baseline downloads=8 "$@" piece_size=256KiB
  compare downloads=8 "$@"
}

compare_with_default_pieces file_size=8GiB piece_size=256MiB
compare_with_default_pieces file_size=4GiB piece_size=1GiB

# Each of these leaves unfinished pieces waiting in another way.
troubles=(
  '"loss": "5%"'
  '"upload_slots": 1'
  '"starts_with": "1MiB"'
  '"outages": [{"from": "1m", "until": "2m", "stagger": "1m"}]'
)
for piece in 32MiB 256MiB; do
  for trouble in "${troubles[@]}"; do
    compare_with_default_pieces file_size=1GiB piece_size=$piece web="$trouble"
  done
done
exit $code
