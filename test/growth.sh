#!/bin/bash
# Checks that the time to simulate a swarm follows the number of blocks that it moves. In each way
# that a swarm can grow, one run of 16 times the size may cost 5 times as much as 16 small runs.
source "$(dirname "$0")/timing.bash" || exit 1
max_ratio=5

# More pieces
baseline file_size=1GiB runs=16
compare file_size=16GiB

# More pieces, a block at a time
baseline file_size=1GiB build='"upload": "1Mbit/s"' runs=16
compare file_size=16GiB build='"upload": "1Mbit/s"'

# Larger pieces
baseline file_size=512MiB piece_size=512MiB runs=16
compare file_size=8GiB piece_size=8GiB

# More peers
baseline file_size=16KiB piece_size=16KiB downloads=2000 runs=16
compare file_size=16KiB piece_size=16KiB downloads=32000

# Wider windows
baseline file_size=512MiB build='"upload": "5Gbit/s"' web='"download": "5Gbit/s"' runs=16
compare file_size=8GiB build='"upload": "80Gbit/s"' web='"download": "80Gbit/s"'
exit $code
