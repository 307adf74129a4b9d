#!/bin/sh
# Runs the built program, $PROGRAM, with real processes. It starts in an empty folder.
set -eu

# Runs a command, saves what it prints in the files out and err, and checks its exit code.
expect_exit() {
  expected_code=$1
  shift
  code=0
  "$@" > out 2> err || code=$?
  if [ "$code" != "$expected_code" ]; then
    echo "$*: expected exit code $expected_code, but got $code: $(cat err)"
    exit 1
  fi
}

expect_text() {
  grep -qF -- "$2" "$1" || { echo "expected '$2' in $1, but got: $(cat "$1")"; exit 1; }
}

# Runs a processor whose first attempt prints samples 0 to 49 and then does $2, and checks that the
# series is complete, with one join.
expect_recovery() {
  expect_exit 0 "$PROGRAM" --out "$1" --agree 5 --warm-up 10 --stall 3s sh -c "
    if [ {start} = 0 ]; then seq -f '%g 0.125' 0 49; $2; else seq -f '%g 0.125' {start} 99; fi"
  seq -f '%g 0.125' 0 99 | diff - "$1/series.txt"
  expect_text out '100 samples, 1 join, 0 gaps'
}

expect_recovery killed 'printf "50 0.1"; kill -KILL $$'
expect_text err 'was killed by signal 9'

# A cut record that awk has ended looks whole, however the processor then crashes.
cut_record='printf "50 0.1" | awk 1'
expect_recovery completed "$cut_record; exit 1"
for signal in KILL TERM PIPE; do
  expect_recovery "completed-$signal" "$cut_record; kill -$signal \$\$"
  expect_text err 'was killed by signal'
done

expect_recovery hung "$cut_record; kill -STOP \$\$"
expect_text err 'printed nothing for 3s'

expect_recovery closed "$cut_record; exec sleep 60 >&-"

# Output that has stopped having newlines isn't gathered for as long as it lasts.
expect_recovery runaway 'head -c 200000000 /dev/zero; exit 1'
expect_text err 'without ending its line'

# What a crashed script leaves behind is killed, and doesn't hold up the restart.
expect_recovery orphan 'sleep 60 & echo $! > orphan.pid; exit 1'
expect_text err 'exited with code 1'
expect_exit 1 kill -0 "$(cat orphan.pid)"

expect_exit 1 "$PROGRAM" --out left --agree 1 sh -c 'sleep 60 & echo {start} 0'
expect_text err 'left processes running'

# A restart whose input has become shorter leaves the series unfinished, and as it was.
expect_exit 1 "$PROGRAM" --out shorter --agree 5 --warm-up 10 sh -c "
  if [ {start} = 0 ]; then seq -f '%g 0' 0 49; exit 1; else seq -f '%g 0' {start} 45; fi"
expect_text err 'now ends before the series does'
seq -f '%g 0' 0 48 | diff - shorter/series.txt

# A restart that ends without agreeing doesn't finish the series short of its last sample.
expect_exit 0 "$PROGRAM" --out thinner --agree 5 --warm-up 10 sh -c "
  if mkdir ran; then seq -f '%g 0' 0 49; exit 1; else seq -f '%g 0' {start} 44; echo 50 0; fi"
expect_text thinner/seams.txt 'gap 49 49 disagreement'
expect_text out '50 samples, 0 joins, 1 gap'

expect_exit 1 "$PROGRAM" --out missing --agree 1 ./no-such-filter '{start}'
expect_text err "can't run ./no-such-filter"

expect_exit 0 "$PROGRAM" --help
expect_text out usage
