// Chooses the starts at which to look again for good input that a search has jumped over.
import ../attempts { Count }

// The longest good stretch between two bad ones that a gap of this size may cover.
fn longest_lost(gap: Int, agree: Count, warm_up: Count) -> Int {
  max(gap / 8, 10 * (agree + warm_up))
}

// Returns two sweeps of the samples in `from..to`. An outage may spoil one, so each finds every
// long stretch by itself. They interleave, which leaves room for output that's lost in a buffer.
pub fn across(from: Int, to: Int, agree: Count, warm_up: Count) -> (List<Int>, List<Int>) {
  claim finds_every_long_stretch(result.0, from, to, agree, warm_up)
  claim finds_every_long_stretch(result.1, from, to, agree, warm_up)

  // A short gap costs no attempts.
  claim if to - from <= 10 * (agree + warm_up) { result.0.is_empty() and result.1.is_empty() }

  limit = longest_lost(to - from, agree, warm_up)
  if to - from <= limit { return ([], []) }

  // The other fifth of a long stretch is room for the probe to run.
  step = 4 * (limit / 5)
  (every_nth(from + step / 2, to, step), every_nth(from + step, to, step))
}

fn every_nth(first: Int, to: Int, step: Int) -> List<Int> {
  require step > 0
  claim every sample in first - step + 1..to - step + 1 {
    any start in result { sample <= start < sample + step }
  }

  var starts = List<Int>(), next = first
  while next < to {
    starts.push(next)
    next += step
  }

  starts
}

// Each stretch that's over README.md's limit has a start, with room after it for one and a half
// warm-ups, a window, and the line that shows the window to be whole.
spec fn finds_every_long_stretch(
  starts: [Int],
  from: Int,
  to: Int,
  agree: Int,
  warm_up: Int,
) -> Bool {
  every first in from..to {
    every end in first..=to {
      if 8 * (end - first) > to - from and end - first > 10 * (agree + warm_up) {
        any start in starts {
          first <= start and start + (3 * warm_up + 1) / 2 + agree + 1 <= end
        }
      }
    }
  }
}
