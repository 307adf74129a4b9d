# Notes

## Open questions
- SPEC.md doesn't say how the processor is started, or what it prints. Here it takes its first sample number as an argument, and prints a line of text for each sample. A binary format needs a converter after it.

## Rules that must always hold
1. Sample numbers in the series strictly increase.
2. Every missing sample falls in a declared gap, and no sample in a declared gap is in the series.
3. Two attempts are joined only where the stated number of consecutive samples agree.
4. A partial last record from a crashed attempt is never kept.
5. What a restarted processor prints while it warms up is never kept.
6. A crash that a restart can get past leaves no gap.
7. If the wrapper itself is killed, or the power fails, running it again carries on with all of these intact.
