#!/bin/sh
# Splices readings at 100 Hz from a pipeline that dies after every 30 MB. DAYS says how many.
set -eu
last=$((${DAYS:-1} * 8640000 - 1))

readings='seq {start} '$last' | sed "s/$/ -0.125/"'
"$PROGRAM" --out long --agree 1000 bash -o pipefail -c "$readings | head -c 30000000" 2> log

seq 0 "$last" | sed 's/$/ -0.125/' | cmp - long/series.txt
[ "$(grep -c ^join long/seams.txt)" -ge 4 ]
[ "$(grep -c ^gap long/seams.txt)" = 0 ]
