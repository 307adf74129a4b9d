#!/bin/sh
# Fills large series, with real processes. DAYS says how many days of readings at 100 Hz.
set -eu
last=$((${DAYS:-1} * 8640000 - 1))

# The file "script" says which samples are left out.
readings='echo {start} >> starts; seq {start} '$last' | sed -f script -e "s/$/ -0.125/"'

run() {
  : > starts
  "$PROGRAM" --agree 1000 "$@" bash -o pipefail -c "$readings" > totals 2> log
}

# How many bytes this script's finished children have written.
written() { sed -n 's/^wchar: //p' /proc/$$/io; }

# One gap has a million samples, and the others have ten.
printf '/5555.$/d\n/^2......$/d\n' > script
run --out long
: > script
before=$(written)
run --out long --fill
[ $(($(written) - before)) -lt $((3 * $(wc -c < long/series.txt))) ]
seq 0 "$last" | sed 's/$/ -0.125/' | cmp - long/series.txt
grep -q '0 gaps, 0 missing' totals
[ "$(cd long && echo *)" = 'checkpoint.json lock seams.txt series.txt' ]

# Only every tenth sample is printed, and one of those comes late.
printf '/[1-9]$/d\n/^4000000$/d\n' > script
run --out tenths
printf '/[1-9]$/d\n' > script
run --out tenths --fill
grep -qx '1 sample filled' totals
[ "$(wc -l < starts)" = 3 ]
seq 0 10 "$last" | sed 's/$/ -0.125/' | cmp - tenths/series.txt
