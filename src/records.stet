// One line of the processor's output, and what it means for two of them to agree.

// The range leaves room to add a count to a sample number.
pub type Sample = Int where 0 <= it < 1 << 62

// `line` is what the processor printed, without its newline. The series gets those very bytes, so
// no value is ever rounded on its way through.
pub data Record { sample: Sample, values: List<F64>, line: List<u8> }

// Reads a sample number and one or more values, such as "1200 0.25 -1.5e-3".
pub fn parse(line: [u8]) -> Record? {
  claim if result is some(record) { record.line == line }

  var words = line.words()
  sample = try Sample.of(try (try words.next()).parse_digits(10))
  var values = List<F64>()
  while words.next() is some(word) { values.push(try (word.to_float() else word.to_inf_or_nan())) }
  if values.is_empty() { return none }
  Record { sample, values, line }
}

// A NaN agrees only with a NaN, and an infinity only with itself, so that a processor which repeats
// its output exactly can always be joined.
fn values_agree(a: F64, b: F64, tolerance: F64) -> Bool {
  a == b or (a - b).abs() <= tolerance or (a.is_nan() and b.is_nan())
}

pub fn agree(a: Record, b: Record, tolerance: F64) -> Bool {
  claim if result { a.sample == b.sample and a.values.size == b.values.size }

  // No jolt that's larger than the tolerance passes for agreement, in either direction.
  claim if result {
    every i in 0..a.values.size {
      a.values[i] == b.values[i] or not ((a.values[i] - b.values[i]).abs() > tolerance)
    }
  }

  claim if identical(a, b) { result }

  a.sample == b.sample
    and a.values.size == b.values.size
    and every i in 0..a.values.size { values_agree(a.values[i], b.values[i], tolerance) }
}
