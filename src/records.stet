// One line of the processor's output, and what it means for two of them to agree.

// The range leaves room to add a count to a sample number.
pub type Sample = Int where 0 <= it < 1 << 62

// `line` is what the processor printed, without its newline. The series gets those very bytes, so
// no value is ever rounded on its way through.
pub type Record {
  pub readonly sample: Sample,
  pub readonly values: List<F64>,
  pub readonly line: List<u8>,
}
  // The numbers that are compared are the ones in the line, and none is left out.
  claim spells(@line.word_list(), @sample, @values)

spec fn spells(words: [[u8]], sample: Int, values: [F64]) -> Bool {
  values.size >= 1
    and words.size == 1 + values.size
    and words[0].parse_digits(10) is some(number)
    and number == sample
    and every i in 0..values.size {
      parse_value(words[1 + i]) is some(value) and identical(value, values[i])
    }
}

// These records' lines, each with its newline.
pub spec fn text_of(records: [Record]) -> [u8] { records.flat_map(record => record.line + ['\n']) }

fn parse_value(word: [u8]) -> F64? { word.to_float() else word.to_inf_or_nan() }

// Reads a sample number and one or more values, such as "1200 0.25 -1.5e-3".
pub fn parse(line: [u8]) -> Record? {
  claim if result is some(record) { record.line == line }

  // No such line is turned down.
  claim every sample: Sample {
    every values: List<F64> {
      if spells(line.word_list(), sample, values) { result is not none }
    }
  }

  var words = line.words()
  sample = try Sample.of(try (try words.next()).parse_digits(10))
  var values = List<F64>()
  while words.next() is some(word) { values.push(try parse_value(word)) }
  if values.is_empty() { return none }
  Record { sample, values, line }
}

// A NaN agrees only with a NaN, and an infinity only with itself, so that a processor which repeats
// its output exactly can always be joined.
fn values_agree(a: F64, b: F64, tolerance: F64) -> Bool {
  a == b or (a - b).abs() <= tolerance or (a.is_nan() and b.is_nan())
}

pub fn agree(a: Record, b: Record, tolerance: F64) -> Bool {
  claim if result { a.sample == b.sample and a.values.size == b.values.size }

  // No jolt that's larger than the tolerance passes for agreement, in either direction.
  claim if result {
    every i in 0..a.values.size {
      a.values[i] == b.values[i] or not ((a.values[i] - b.values[i]).abs() > tolerance)
    }
  }

  // A NaN never passes for a number.
  claim if result {
    every i in 0..a.values.size { a.values[i].is_nan() == b.values[i].is_nan() }
  }

  claim if identical(a, b) { result }

  // Records are only told apart by a different sample or width, a lone NaN, or too large a jolt.
  claim if not result
      and a.sample == b.sample
      and a.values.size == b.values.size
      and tolerance >= 0.0 {
    any i in 0..a.values.size {
      a.values[i].is_nan() != b.values[i].is_nan() or (a.values[i] - b.values[i]).abs() > tolerance
    }
  }

  a.sample == b.sample
    and a.values.size == b.values.size
    and every i in 0..a.values.size { values_agree(a.values[i], b.values[i], tolerance) }
}
