#!/usr/bin/env python3
"""An unreliable high-pass filter over made-up ground motion, for trying splice."""
import argparse
import math
import os
import signal

parser = argparse.ArgumentParser(description=__doc__)
parser.add_argument("start", type=int, help="the first sample to read")
parser.add_argument("--end", type=int, default=100_000, help="how many samples there are")
parser.add_argument("--dies-after", type=int, help="die after this many samples")
parser.add_argument("--dies-at", type=int, help="always die at this sample")
options = parser.parse_args()


def reading(sample):
    """The sensor's offset of 500 is what makes a restarted filter jolt."""
    return 500 + 3 * math.sin(sample / 95) + math.sin(sample / 7)


# Like most programs, this one buffers its output, so dying loses the end of it.
with open(1, "w", buffering=4096) as output:
    previous = filtered = 0.0
    for sample in range(options.start, options.end):
        if sample == options.dies_at or sample - options.start == options.dies_after:
            os.kill(os.getpid(), signal.SIGKILL)
        current = reading(sample)
        filtered = 0.995 * (filtered + current - previous)
        previous = current
        output.write(f"{sample} {filtered:.6f}\n")
