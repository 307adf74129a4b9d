// Builds commands for fake_filter.tests.

// A command for a filter that prints its age, and so is wrong, until it's `settles` samples old.
pub fn aging(options: Str, end: Int, settles: Int) -> Text {
  "--out out {options} filter \{start} --end {end} --settles {settles}"
}

// The filter's options for a hole in its input.
pub fn hole(from: Int, to: Int) -> Text {
  List.filled_by(to - from, i => " --omit {from + i}").join("")
}

pub fn bad_stretch(first: Int, last: Int) -> Text { " --bad-from {first} --bad-to {last}" }
