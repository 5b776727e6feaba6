# Compares how long the built program takes to simulate two swarms. A script sources this file, sets
# max_ratio, calls `baseline` and `compare` in pairs, and ends with `exit $code`.
set -euo pipefail

code=0

# Sets took_ms to the processor time for a build server and its downloads, which all have to finish.
# Each argument is NAME=VALUE, for one of the names below. If a name is repeated, the last one counts.
measure() {
  local file_size='' piece_size=256KiB neighbors=8 downloads=1
  local build='' web='' all=''  # more settings in JSON, for the build server, the downloads and both
  local runs=1                  # how many times to simulate it
  local setting
  for setting; do
    [[ -v ${setting%%=*} ]] || { echo "there's no such setting as $setting"; exit 1; }
    local "$setting"
  done

  cat > swarm.json <<END
{"file_size": "$file_size", "piece_size": "$piece_size", "neighbors": $neighbors, "peers": [
  {"name": "build", "has_file": true${build:+, $build}${all:+, $all}},
  {"name": "web", "count": $downloads${web:+, $web}${all:+, $all}}]}
END
  local TIMEFORMAT=%3U  # as in 0.085
  { time for _ in $(seq "$runs"); do "$PROGRAM" swarm.json > out; done; } 2> seconds

  # Without the 10#, bash would take the leading zero of 0085 to mean octal.
  took_ms=$((10#$(tr -dc 0-9 < seconds)))

  if ! grep -q "^$downloads of $downloads downloads\? finished" <(tr -d , < out); then
    echo "$*: not every download finished"
    exit 1
  fi
}

baseline() {
  measure "$@"
  baseline_ms=$took_ms
}

# Fails the script if this swarm takes over max_ratio times as long as the last baseline.
compare() {
  measure "$@"
  if ((took_ms > max_ratio * baseline_ms)); then
    echo "$*: took $took_ms ms, which is over $max_ratio times the baseline's $baseline_ms ms"
    code=1
  fi
}
