# Notes

## Open questions
None.

## Rules that must always hold
1. **Order.** Sample numbers in the series strictly increase.
2. **Declared gaps.** Every missing sample falls in a declared gap, and no sample in a declared gap is in the series. series.txt never has samples after a gap that seams.txt doesn't list, even during a run. The two files can't be replaced at once, so a fill's gaps are still listed between its replacing series.txt and seams.txt, or until the next run if it's stopped there.
3. **Joins.** Two attempts' samples, or a fill's and the old series', touch only where `--agree` consecutive samples agreed, and each join is listed with those samples.
4. **Sound lines.** A partial last record from a crashed attempt is never kept. Within README.md's limit, nor is a misnumbered line.
5. **Warm-ups.** What a restarted processor prints while it warms up is never kept, and values that follow a `crash` gap have been seen to agree between two starts.
6. **No needless gap.** A crash that a restart gets past leaves no gap, and a single outage that's over is never recorded as bad input. Within README.md's limits, a `crash` gap is declared only around input that no start gets past, and never takes a long stretch of good readings.
7. **No loss.** Neither an extension nor a fill loses a sample that the finished series had. An extension changes none, and a fill changes none before its join or after its rejoin.
8. **Stopping.** However splice is stopped, even by a kill or a power cut, the same command carries on with all of these rules intact. After a stopped fill, the next run finds a finished series, with each gap either filled or as it was.
9. **Never settling.** Extending nightly never gets round the limit on a processor that doesn't settle.
10. **A fill's cost.** The starts that a fill spends on one bad stretch don't grow with the number of gaps near it.

## Other rules of the processor
- It gets no standard input, and shares splice's standard error. To stop it, splice closes its output and sends SIGTERM, and SIGKILL 2 seconds later.
- Sample numbers are from 0 to 2^62 - 1. Values are compared as 64-bit floats, so 0.7 and 0.8 are just over 0.1 apart, and a line with 1e999 isn't a record. The tolerance is absolute.
- A crashed attempt also loses its last line that has a newline, since something else may have ended it. Output that ends without a newline is a crash, even after exit code 0, and so is more than 64 MB without one.
- While the lines from a jump on are held back, the series lags up to 100 lines behind, as it always does with a stride. A signal leaves those lines to the next run.
- A bad line within 100 lines of a jump doesn't stop splice from reading the rest of those, to see whether the numbers fall back. It keeps none of them, and 2 seconds of silence then counts as a stall.
- Left-out samples are only a stride if just as many were left out between the last two lines. Those at the very end aren't a gap, since the series ends where the output does.
- If a restart exits with 0 before the end of the series, or the processor exits with 0 and leaves processes running for over a second, splice exits with 1 and declares no gap.

## Other rules of joins
- The samples that have to agree are the series' last ones. They may span samples that both attempts skipped.
- A restart that agrees, but adds nothing before it crashes or the input ends, isn't listed as a join.
- An attempt at the start of the series, or after a gap, keeps nothing if it crashes before it has `--agree` whole samples.
- A restart never replaces what was kept before. So if a dying processor prints several whole but wrong lines, they stay, just before a `disagreement` gap.
- A restart never backs up past `--first`, or past the start of the attempt that followed the last `crash` or `disagreement` gap, unless it extends a series that ends with a `crash` gap.
- A longer warm-up that turned out to be needed is used for the rest of the run, even for a fill's later gaps. A shorter one is only used for later joins. Holes that a join backed up across aren't part of it, though `--max-warm-up` limits the whole distance.
- After `--tries` crashes in a row that add nothing, splice starts the processor where it died. If that gets further, the input isn't bad. The start gets its tries again, and then the warm-up is halved, or cut to half of what the last try printed if that's less. The same goes for the warm-up after a gap.
- If a shorter warm-up has already disagreed, the series goes on with that one, after a `disagreement` gap. If no such restart lives to add `--agree` samples, nearer ones are tried, by halving. Starts between the one that disagreed and the one that died are only tried if the first had printed under a quarter of a life, as after a hole.
- A sample that only kills the processor a few samples later, or more, isn't bad, since a near restart gets past it. So it ends in a join, or in a `disagreement` gap of one sample that unsettled values follow.

## Other rules of bad input
- If the input is bad, or even a warm-up of one sample is too long, splice looks ahead for a start that works, by doubling and then halving. If none within `--max-skip` works, it exits with 1 and declares no gap.
- After bad input, one and a half warm-ups are dropped, not counting holes. The warm-up doubles until a start that's half a warm-up later agrees on the first `--agree` samples to be kept, or on fewer if the input ends. At `--max-warm-up`, or if the processor dies of age first, they're kept without agreeing, and the gap's reason is `disagreement`.
- If the input ends during that warm-up, the starts "still disagree" if they did when last compared. If they never were, they're compared on the input's last `--agree` samples. Input that ends within one and a half times `--warm-up` of the bad input, not counting holes, ends the series with a gap, however long the bad stretch was.
- Before splice declares the gap, or says after which sample the processor never settled, it tries the join again. Then the last start that the search found bad has to fail again, `--tries` times. So does the first, unless it's next to the last or the series is empty, and any that found a last `crash` gap's input still bad.
- If one of those gets `--agree` samples past where it died before, or one of the latter two prints a whole record where it had printed none, the search begins afresh from the join. That happens up to `--tries` times until the series next grows. After that, splice declares no gap and exits with 1, and the same command carries on.
- If the bad input is long enough to hide a long good stretch, up to 24 evenly spaced starts in it have to fail too. They're tried in two sweeps, and the good start has to work again between those. If one works, the search goes back to the input before it. A lone bad sample is swept too, just after a lost buffer or a hole that's longer than ten times the sum of `--agree` and the warm-up, since rule 6 matters more than the cost.

## Other rules of the folder
- checkpoint.json is saved about every 5 seconds while output arrives, after each crash that added something, and at SIGINT, SIGTERM or SIGHUP. The next run cuts both files back to it, and carries on with a join.
- Each batch of output (up to 64 KB) that has a gap waits for a sync of seams.txt, so a processor that keeps skipping samples is slowed by a slow disk.
- A folder that has a series only takes the same processor command, `--first`, `--agree` and `--tolerance`, and one run at a time. Running a finished one again without `--fill` or `--extend` only prints its totals. Those two can't be combined.
- If either file doesn't end as it should where the checkpoint says, or a finished one has changed size, splice exits with 1 and cuts neither. An edit that keeps the size may go unnoticed.

## Other rules of `--extend`
- Before the totals it prints what this run added, as in `1,000 samples added`, which leaves out what an earlier, stopped run had saved.
- It only reads the end of the old series. If the input hasn't grown, both files stay as they were.
- The series stays finished, even if splice exits with 1, until the first new samples or gap have been saved, which is done at once. From then on it's unfinished like any other: a run without `--extend` carries it on too, and `--fill` refuses it. If that first write is cut short, the next run of any kind removes it.
- While the series is still finished, no gap past bad input is declared unless some attempt of this run has printed a sample, even one that its crash lost. Instead splice says that the processor printed nothing, and exits with 1.
- A series with fewer than `--agree` samples, in all or since its last `crash` or `disagreement` gap, goes on after a `disagreement` gap of one sample. That happens each time, until an extension adds `--agree` samples.
- A series that ends with a gap goes on from that gap's end, with no `join` line, and the gap is left for `--fill`. Output that now ends inside the gap makes the extension exit with 1.
- If that's a `disagreement` gap, the start that followed it is run again, and kept from the old end.
- If it's a `crash` gap, the processor starts one and a half warm-ups before the old end, in case the input has been mended. If that crashes `--tries` times, it starts no earlier than the start that followed the gap. If the warm-up, not counting holes, runs past the old end, or two starts never agree, a second gap follows the first at once.
- The limit on never settling only refuses a new gap, so an extension whose input hasn't grown exits with 0. Past the limit, holes in the old gap don't excuse a short night: the starts are compared on the input's last `--agree` samples. With `--max-warm-up`, a night of one sample is then a `disagreement` gap.

## Other rules of `--fill`
- Before the totals it prints what was gained, as in `1,017 samples filled`, and it exits with 0 even if gaps stay. Standard error says why each stays, unless it's `skipped`. A rejoin counts as a join.
- Without a finished series it exits with 1, and leaves the folder untouched. A finished series with no samples counts as finished.
- It tries the gaps in order. Each fill joins on the `--agree` samples before its gap, as the earlier fills left them, or starts at `--first` if there are fewer. If the processor exits with 0 before a rejoin, its output replaces the rest of the series. If that ends inside a gap that ended the series, the rest of that gap is no longer listed.
- A gap's fill counts any sample that it adds, even in a later gap or past the old end. So among close gaps, the join may be listed a few gaps before the first new sample. The gaps that it leaves, up to its rejoin, aren't tried again in that run.
- A gap that follows another at once is filled with it, or stays for the same reason.
- An old join that ends just before a filled gap, or at the rejoin's last sample, stays listed. The new seams go between those two.
- A folder only records the start that followed its last `crash` or `disagreement` gap. After earlier ones that stay, a fill backs up no further than the beginning of a `crash` gap, or the end of any bad input that this run has found.
- A fill searches past bad input before it lets a gap stay, so one outage doesn't keep a gap, but it compares no starts there. If a join crashed short of the gap, it searches past that crash too.
- Where a usual run would exit with 1 because no start works, starts keep failing and then working, or the output ends early, the gap stays and the fill goes on. A processor that can't be run or leaves processes running, or a failing disk, exits with 1.
- A gap of any kind stays without a start if it, the samples that it would join on, or the `--agree` after it are in input that this run's last search found bad. What that search's attempts got through isn't counted as bad. A search that reached `--max-skip` may have met an outage, so it only counts if it began within another that did.
- A `skipped` gap gets no start of its own if the attempts for an earlier gap have passed it, and either printed nothing in it that its fill could add, or printed other samples than the series has among the `--agree` before it. They carry on for this while the next gap is `skipped`, and within `--warm-up` + `--agree` samples.
- Nor does each of a run of `skipped` gaps, at most `--agree` samples apart, in input that those attempts found to be bad or gone. Close `skipped` gaps that disagree with the first good start after bad input get no nearer start.
- The files are replaced once, after the last gap or at SIGINT, SIGTERM or SIGHUP, with the fills that are complete. A kill or a failure before then leaves every gap as it was, and so does a signal if the copy takes over 12 seconds. The next run, with or without `--fill`, puts any `.draft` and `.ready` files in place or removes them.
