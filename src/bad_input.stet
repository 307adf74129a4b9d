// What one gap's search has found of bad input, so that the gaps near it needn't search again.

// The samples in `from..to`.
data Span { from: Int, to: Int }

pub type BadInput {
  stretches: List<Span> = [],  // Those of the last search, in order.
  crashes: List<Span> = [],    // What each of this gap's crashed attempts got through first.
  stuck_to: Int = 0,           // How far the last search looked that found no start to work.
}

pub fn BadInput.new() -> BadInput { BadInput {} }

pub fn BadInput.note_crash(edit self, start: Int, reached: Int) {
  @crashes.push(Span { from: start, to: reached })
}

pub fn BadInput.forget_crashes(edit self) { @crashes.clear() }

// The furthest that a crashed attempt got, of those that didn't get to this sample.
pub fn BadInput.last_crash_before(self, sample: Int) -> Int? {
  @crashes.map(crash => crash.to).filter(reached => reached < sample).max()
}

// A search from one sample has come out at another. What its attempts got through on the way isn't
// bad, and may have room for a fill.
pub fn BadInput.note_search(edit self, from: Int, to: Int) {
  if to <= from { return }
  @stretches.clear()
  var next = from
  for good in @crashes.sorted_by(crash => crash.from) {
    if not (from < good.from < good.to < to) { continue }
    if good.from > next { @stretches.push(Span { from: next, to: good.from }) }
    next = max(next, good.to)
  }

  @stretches.push(Span { from: next, to })
  @forget_crashes()
}

// No start has worked from one sample up to another. That may have been an outage, so it takes a
// second such search to show that the input is bad.
pub fn BadInput.note_stuck(edit self, from: Int, to: Int) {
  if from < @stuck_to { @note_search(from, to) }
  @stuck_to = to
  @forget_crashes()
}

// The end of the last bad stretch that has any of these samples.
pub fn BadInput.end_among(self, first: Int, last: Int) -> Int? {
  @stretches.last_where(stretch => stretch.from <= last and first < stretch.to)?.to
}

// The earliest start that may get to this sample, if a bad stretch comes before it.
pub fn BadInput.good_start(self, sample: Int) -> Int? {
  @stretches.last_where(stretch => stretch.to <= sample)?.to
}
