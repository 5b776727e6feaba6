#!/bin/sh
# Runs single downloads of up to millions of blocks over fast links.
set -eu

# Given the file's settings, the speed and latency at both ends, when the download has to finish by
# the earliest and the latest, and optionally more settings for the build server
download() {
  "$PROGRAM" - > out <<END
{$1, "peers": [{"name": "build", "has_file": true, "upload": "$2", "latency": "$3"${6:-}},
  {"name": "web", "download": "$2", "latency": "$3"}]}
END
  at=$(sed -n 's/^1 of 1 download finished, the last at \(.*\)s\.$/\1/p' out)
  if ! awk "BEGIN { exit !($4 <= ${at:--1} && ${at:--1} <= $5) }" || ! grep -q '^No piece dis' out; then
    echo "$*: $(grep -A 1 '^. of 1 download' out)"
    code=1
  fi
}

code=0
small='"block_size": "1500B", "piece_size": "150000B"'
download '"file_size": "64GiB"' 100Gbit/s 1ms 5.50 5.58 ', "leaves_at": "7s"'
download '"file_size": "8GiB"' 100Gbit/s 0s 0.69 0.69 ', "leaves_at": "800ms"'
download '"file_size": "8GiB"' 40Gbit/s 0s 1.72 1.72
download '"file_size": "1GiB", '"$small" 10Gbit/s 0s 0.86 0.86
download '"file_size": "8GiB", "piece_size": "1GiB"' 131072000bit/s 0s 524.29 524.29

# Millions of blocks fit in one round trip here, so the window has to open quickly too.
download '"file_size": "4GiB", '"$small" 400Gbit/s 10ms 0.09 0.88
download '"file_size": "4GiB", '"$small" 400Gbit/s 75ms 0.09 6.08
exit $code
