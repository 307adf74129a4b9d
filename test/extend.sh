#!/bin/sh
# Extends a large series, with real processes. DAYS says how many days of readings at 100 Hz it has.
set -eu
old=$((${DAYS:-1} * 8640000))

# Extends the series to this many samples.
extend() {
  echo $(($1 - 1)) > last
  "$PROGRAM" --out long --agree 1000 --extend \
    bash -o pipefail -c 'seq {start} $(cat last) | sed "s/$/ -0.125/"' > totals
}

# How many bytes this script's finished children have read and written.
moved() { echo $(($(sed -n 's/^[rw]char: /+/p' /proc/$$/io))); }

extend "$old"
before=$(moved)
extend $((old + 1000))
[ $(($(moved) - before)) -lt 2000000 ]
grep -qx '1,000 samples added' totals

extend $((old + 8641000))
grep -qx '8,640,000 samples added' totals
grep -q '2 joins, 0 gaps' totals
seq 0 "$(cat last)" | sed 's/$/ -0.125/' | cmp - long/series.txt
