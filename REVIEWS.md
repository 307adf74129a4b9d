# Reviews
The four bugs below have been fixed, and so has the outage that lasts through an extension. The other points for the owner stand.

## 2027-01-08, at 7635ea0
Two bugs were found. In each, good readings go into a `crash` gap with exit code 0, and `--fill` can't get them back while the bad sample is there.

I ran the built program on about 25,000 drawn sequences of extensions and fills. They had bad input and holes near each old end, strides, lost buffers, short lives and outages, and about half were also compared with one run over the same input. By hand I tried the demo filter against an unbroken run, kills and signals during 150 extensions, `nohup`, two runs at once, files that were cut, replaced, moved or linked, a limit on file size, splice reading its own series, and `--agree 1000000` at the last sample number. No run changed or lost a sample that the series had, left a missing one undeclared, miscounted or panicked.

### Bug 1. Nightly extensions get round the limit on a processor that never settles
`sum.py` keeps a running total, so it never settles. Only sample 1000 is bad.

    import sys
    total = 0
    for n in range(int(sys.argv[1]), int(open("end").read())):
        if n == 1000: sys.exit(1)
        total += 1
        print(n, total)

Run it as the input grows:

    for end in 1900 2800 3700 4600 5500 6400; do
      echo $end > end
      tmp/main --out o --agree 5 --warm-up 10 --pause 0s --extend python3 sum.py {start}
    done

**Right answer.** From the second night on, the gap would be over 100 times `--warm-up`. So splice should declare no more of it, say that the processor never settled, and exit with 1. That's README.md's "Never settling", and the ticket says that crashes and exit codes are as in any run. One run with `end` at 6400 does just that, and running it again with `--max-warm-up 100` keeps 6,248 samples.

**What it did.** Every night exits with 0, and each after the first prints `0 samples added` and lists the whole day as one more gap: `gap 999 1899 crash`, `gap 1900 2799 crash`, and so on to `gap 5500 6399 crash`. That's 5,401 samples, or 540 warm-ups, for one bad one, and it never says that the processor didn't settle. `--fill --max-warm-up 100` then fills none of them, and `--extend --max-warm-up 100` only keeps later ones.

README.md allows "a second gap" if the starts never agree, but not an endless row of them. It happens whenever a night adds no more than 100 warm-ups, as with a day at 100 Hz and `--warm-up 100000`.

### Bug 2. One outage is recorded as bad input, if a short-lived processor has a bad sample near the end
`q.sh` dies after 100 samples, and at sample 3030. Its first `down` starts fail, as in an outage.

    k=$(cat k); echo $((k + 1)) > k
    [ $k -lt $(cat down) ] && exit 1
    n=$1; end=$(cat end)
    while [ $n -lt $end ]; do
      [ $n = 3030 -o $((n - $1)) = 100 ] && exit 1
      echo "$n 1"; n=$((n + 1))
    done

Run it twice:

    echo 0 > k; echo 0 > down; echo 2000 > end
    tmp/main --out o --agree 5 --pause 0s --extend sh q.sh {start}
    echo 0 > k; echo 33 > down; echo 3050 > end
    tmp/main --out o --agree 5 --pause 0s --extend sh q.sh {start}

**Right answer.** `1,029 samples added` and `gap 3029 3049 crash`, as it gives with `down` at 0, 32 or 40. A single outage that's over is never recorded as bad input (NOTES.md's rule 10), and this processor's gap at one bad sample is shorter than two of its lives (README.md's "A short life"). The lost stretch isn't between two bad ones, so that limit doesn't excuse it.

**What it did.** `0 samples added`, `gap 2000 3049 crash` and exit code 0, for any `down` from 33 to 37. That's over ten lives. `--fill` says that the gap stays. It also happens with `end` at 3120, but not at 3200, and in one run without `--extend` whose outage begins at sample 2001.

### For the owner to decide
README.md or NOTES.md names each of these, but they could hurt a user.
- **An extension soon after a gap loses a good sample.** With `--agree 5 --warm-up 10`, a bad sample at 1000, and the input ending at 1019, 1022, 1025, 1028 and 2000 in turn, each of the four extensions left a one-sample `disagreement` gap, though the values had settled. `--fill` can't mend those while the `crash` gap stays. This is NOTES.md's first open question.
- **A processor whose last values depend on where its input ends,** as a centered filter's do, is never joined. Every night splice backs up all the way to sample 0, which took ten starts for 200,000 samples. Then one sample is lost, and the old end's wrong values stay. `--max-warm-up` only limits the cost.
- **An outage that lasts through an extension** turns all the new readings into a `crash` gap with exit code 0, if the processor still exits with 0 when it's started past the end. The next night doesn't go back for them, but `--fill` got all 8,000 back.
- **After a `crash` gap, two starts may be compared on fewer than `--agree` samples,** if the input ends there. One was enough with `--agree 5`.
- **Mending a last bad sample can make `--extend` exit with 1** until the input grows or `--fill` is run. With a processor that prints even samples and `gap 401 403 crash`, it said that the output now ends before the series does.

## 2027-01-08, a second review, at 7bd8ea6
Two more bugs were found: one loses the rest of the input with exit code 0, and one makes a fill take an hour. The code is the same as above, so those two bugs are still there.

I ran the built program on about 9,000 drawn series, each followed by two or three fills. They had several bad stretches and holes, strides, lost buffers, short lives, silent warm-ups, and input that got worse as well as better between fills. I counted the starts, and in half of them compared the values with an unbroken run's. I put a kill, a SIGTERM or an error at about 3,000 points among the system calls of a run and a fill. By hand I tried odd numbers, tabs and CRLF, 20,000 values to a line, odd arguments and folder names, closed and full standard streams, few file descriptors, ignored signals, a hang with `--stall`, a suspended splice, and 10,000 restarts in one run. No fill lost a sample, and no missing sample was undeclared.

### Bug 1. Two misnumbered lines lose all the readings after them, for good
Samples 5000 and 5001 have numbers that are far too high, as after a clock glitch. The processor passes them on.

    seq 0 99999 | awk '{ print ($1 == 5000 || $1 == 5001 ? $1 + 9000000 : $1), 1 }' > data
    tmp/main --out o --agree 5 --pause 0s sh -c 'tail -n +$(({start} + 1)) data'

**Right answer.** A `crash` gap around 5000 and 5001, and then the rest of the readings, or else exit code 1. The processor breaks the rule of order, but README.md says that such a line is a crash, and every start from 5002 on works. With only sample 5000 misnumbered, splice gives `gap 5000 6500 crash` and keeps 98,499 samples. `skipped` means that the processor left the samples out, and here splice logs 64 times that it `printed sample 5002 after sample 9005001`.

**What it did.** It exits with 0 and 5,001 samples. The last is `9005000 1`, and the only seam is `gap 5000 9004999 skipped`, so 94,998 good readings are lost. After 100,000 more arrive, `--extend` prints `0 samples added` and exits with 0. Mending the input doesn't help: `--fill` fills nothing and gives no reason, and `--extend` says that the output now ends before the series does. Only a new folder gets them back.

Three to five misnumbered lines do the same. With six or ten, it exits with 1, but the folder can't be carried on even after the input is mended. A processor that prints two such lines just once, as it dies, also leaves a folder that exits with 1 on every run. NOTES.md says that wrong lines stay "just before a `disagreement` gap", but here the series never goes on.

### Bug 2. A fill takes an hour if a processor with a stride has a bad sample near the beginning
`tenth.sh` prints every tenth sample, and dies at sample 500.

    n=$1
    while [ $n -lt 20000 ]; do
      [ $n = 500 ] && exit 1
      [ $((n % 10)) = 0 ] && echo "$n 1"
      n=$((n + 1))
    done
    exit 0

Make the series, which begins with `gap 0 2019 crash`, and then fill it:

    tmp/main --out o --agree 100 sh tenth.sh {start}
    tmp/main --out o --agree 100 --fill sh tenth.sh {start}

**Right answer.** `0 samples filled`, after about as many starts as the first run's 63. With the bad sample at 5000, the fill takes 65. README.md says that `skipped` gaps which are close together share one run of the processor.

**What it did.** It starts the processor 6,001 times, making the same search past sample 500 a hundred times over. With `--pause 0s` that took 11 seconds and filled nothing. With the default pause I stopped it after ten minutes and 939 starts, so it needs about an hour. Each later fill pays that again, before it gets to any other gap. It also happens if the beginning of the input only goes bad after the series is finished.

### For the owner to decide
- **A processor that prints nothing until it has warmed up isn't backed up further near the end of its input.** I tried one that's silent for 2,999 samples, with the default `--warm-up` and 100,000 samples. After a crash at 99,000, every run exits with 1 and says that the output now ends before the series does, which isn't so. `--extend` does the same with 0 or 1,000 new samples, though with 10,000 it backs up and joins. A fill leaves a gap that near the end. Nothing is lost, and `--warm-up 3000` cures it, but the message doesn't suggest that.
- **Late readings can't be filled within the first `--agree` samples after a `crash` gap that begins the series,** while that gap stays. With `--agree 100`, `gap 0 1510 crash` and `gap 1600 1609 skipped`, the ten readings stayed out, and nothing said why. README.md's rule is that such a fill starts at `--first`.
- **A series.txt that has been moved to another disk and linked back is refused.** Nothing is lost, but the message tells the user to edit package.stet.
