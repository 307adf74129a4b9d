#!/bin/sh
# Runs small shell processors through the built program, and checks its answer and its seams.
set -eu

# Runs splice, and checks its exit code, its output, a part of its errors, and then its seams.
check() {
  expected_code=$1 output=$2 error=$3 seams=$4
  shift 4
  code=0
  "$PROGRAM" --out "$folder" --agree 5 --pause 0s "$@" '{start}' > out 2> err || code=$?
  if [ "$code" != "$expected_code" ] || [ "$(cat out)" != "$output" ] ||
    [ "$(cat "$folder/seams.txt")" != "$seams" ] || ! echo "$(cat err)" | grep -qF -- "$error"; then
    echo "$*: exited with $code, and gave:"
    cat out err "$folder/seams.txt"
    exit 1
  fi
}

# Its value depends a little on its start. From 1000, it dies in the middle of a line.
cat > noisy.sh <<'END'
n=$1
while [ $n -lt 1100 ]; do
  if [ $1 = 1000 ] && [ $n = 1050 ]; then printf '1050 0.'; exit 1; fi
  echo "$n 0.5$(($1 % 7)) nan"
  n=$((n + 1))
done
END
folder=noisy
join='join 1044 1048 agreed=5 start=1034'
set -- --warm-up 10 --first 1000
check 0 '100 samples, 1 join, 0 gaps, 0 missing' 'code 1' "$join" "$@" --tolerance 0.05 sh noisy.sh
check 1 '' another "$join" "$@" --tolerance 0.1 --extend sh noisy.sh

# series.txt is refused if it's a link to outside its folder, or if it has been cut.
mv noisy/series.txt moved.txt
ln -s ../moved.txt noisy/series.txt
check 1 '' series.txt "$join" "$@" --tolerance 0.05 --extend sh noisy.sh
rm noisy/series.txt
echo '1000 0.56 nan' > noisy/series.txt
check 1 '' checkpoint "$join" "$@" --tolerance 0.05 --extend sh noisy.sh

# From 0, it hangs at sample 50.
cat > hangs.sh <<'END'
n=$1
while [ $n -lt 100 ]; do
  if [ $1 = 0 ] && [ $n = 50 ]; then exec sleep 8; fi
  echo "$n 1"
  n=$((n + 1))
done
END
folder=hangs
check 0 '100 samples, 1 join, 0 gaps, 0 missing' 'printed nothing for 2s' \
  'join 44 48 agreed=5 start=34' --warm-up 10 --stall 2s sh hangs.sh

# It dies at each of samples 100 to 149.
cat > bad.sh <<'END'
n=$1
while [ $n -lt 300 ]; do
  if [ $n -ge 100 ] && [ $n -le 149 ]; then exit 1; fi
  echo "$n 1"
  n=$((n + 1))
done
END
folder=bad
check 1 '' --max-skip '' --warm-up 10 --max-skip 10 sh bad.sh
check 0 '234 samples, 0 joins, 1 gap, 66 missing' 'code 1' 'gap 99 164 crash' --warm-up 10 sh bad.sh

# It prints nothing for its first 30 samples. From 0, it dies at sample 195.
cat > quiet.sh <<'END'
n=$(($1 + 30))
while [ $n -lt 200 ]; do
  if [ $1 = 0 ] && [ $n = 195 ]; then exit 1; fi
  echo "$n 1"
  n=$((n + 1))
done
END
folder=quiet
check 1 '' ends 'gap 0 29 skipped' --warm-up 10 sh quiet.sh
check 0 '170 samples, 1 join, 1 gap, 30 missing' '' 'gap 0 29 skipped
join 189 193 agreed=5 start=159' --warm-up 30 sh quiet.sh
