// Checks what a run of fake_filter.tests has left.
import server/scenarios { CommandResult, read_file }
import ./draws { InInput }
import ./fake_filter
import ./runs { number, series }
import ./seam_lines { gaps, missing_samples, read_seams }

// What a filter that never crashed prints for these samples.
pub fn truth(from: Int, to: Int, memory: Int = 3) -> Text {
  var lines = ""
  for sample in from..to {
    lines.add("{sample} {fake_filter.value(sample, 0, memory)}\n")
  }

  lines
}

// Checks the two files against SPEC.md: outside the declared gaps, the series is exactly what a
// filter that never crashed would print, but for the values of up to `step` samples after a
// disagreement. Returns the missing samples.
pub fn expect_true_series(
  end: Int,
  memory: Int = 3,
  omitted: [InInput] = [],
  step: Int = 0,
) -> List<Int> {
  missing = missing_samples(read_seams())
  for i, sample in missing {
    expect 0 <= sample < end and missing[..i].all(earlier => earlier < sample)
  }

  disagreements = gaps().filter(gap => gap.reason is :disagreement)
  var expected = ""
  for sample in 0..end {
    // Samples that the filter leaves out at the very end look just like a shorter input.
    if every later in sample..end { omitted.any(left_out => left_out == later) } { break }
    if missing.has(sample) { continue }
    expected += if disagreements.any(gap => gap.last < sample <= gap.last + step) {
      "{sample} {values().get(sample) else panic("it's in no gap")}\n"
    } else {
      truth(sample, sample + 1, memory)
    }
  }

  expect series() == expected
  missing
}

// The series, by sample number.
pub fn values() -> Map<Int, Int> {
  Map.of(series().lines(), line => {
    [sample, value] = line.words().list() else panic("a record")
    (number(sample), number(value))
  })
}

pub fn expect_settled_after_crash_gaps(settles: Int) {
  kept = values()
  for gap in gaps() {
    if gap.reason is :crash and kept.get(gap.last + 1) is some(value) { expect value == settles }
  }
}

// Outside its gaps, the series has to be what one unbroken run of `aging` prints.
pub fn expect_ages_outside_gaps(end: Int, settles: Int) {
  declared = gaps()
  var expected = ""
  for sample in 0..end {
    if declared.any(gap => gap.first <= sample <= gap.last) { continue }
    expected.add("{sample} {min(sample, settles)}\n")
  }

  expect series() == expected
}

// The filter has to have been given --enough.
pub fn is_rightly_refused(result: CommandResult) -> Bool {
  result.stderr.contains("never printed enough") and read_file("enough") is none
}

pub fn expect_refused_as_unjoinable(result: CommandResult) {
  expect result.exit_code == 1 and result.stdout == ""
  expect gaps().all(gap => gap.reason is not :crash)
  expect result.stderr.contains("never printed enough to be joined")
  expect result.stderr.contains("--agree")
}
