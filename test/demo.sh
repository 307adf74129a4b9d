#!/bin/sh
# Splices the demo's filter, while killing the wrapper too, and compares the series with a run that
# never crashed.
set -eu
filter=$(dirname "$0")/../demo/filter.py

set -- "$PROGRAM" --out quake --agree 100 --tolerance 1e-5 --tries 1 \
  "$filter" '{start}' --dies-after 30000 --dies-at 70000

for signal in KILL TERM; do
  : > log
  "$@" 2> log &
  until [ "$(wc -l < log)" -ge 2 ]; do
    kill -0 $!
    sleep 0.01
  done
  kill -s "$signal" $!
  if wait $!; then
    echo "the run that got SIG$signal reported success"
    exit 1
  fi
done

"$@" 2> log
"$filter" 0 > truth

python3 - <<'END'
truth = [float(line.split()[1]) for line in open("truth")]
series = [(int(sample), float(value)) for sample, value in map(str.split, open("quake/series.txt"))]
[(_, first, last, reason)] = [line.split() for line in open("quake/seams.txt") if "gap" in line]
gap = range(int(first), int(last) + 1)

assert reason == "crash" and 69_000 < gap[0] < 70_000 and gap[-1] == 76_000, gap
assert [sample for sample, _ in series] == [n for n in range(len(truth)) if n not in gap]
jolt = max(abs(value - truth[sample]) for sample, value in series)
assert jolt <= 1e-5, jolt
END
