// How much input a run of the processor has had, as far as its output shows.
//
// Samples that it leaves out are taken for a hole in its input, which doesn't warm it up. But if it
// leaves out as many as between its last two lines, that's its stride, as when it prints every
// tenth.

pub type Age {
  pub readonly samples: Int = 0,  // How many it has had.
  pub readonly holes: Int = 0,    // How many more it would have had, but for holes.
  next: Int,
  last_skip: Int = 0,
}
  claim @holes >= 0

pub fn Age.new(start: Int) -> Age { Age { next: start } }

// Notes the next sample that was printed.
pub fn Age.reach(edit self, sample: Int) {
  if sample < @next { return }
  skip = sample - @next
  if skip == @last_skip { @samples += skip } else { @holes += skip }
  @samples += 1

  // The first skip only shows where it was started.
  if @samples > 1 { @last_skip = skip }
  @next = sample + 1
}
