import ./records { Record }

pub fn record(sample: Int, value: Int = 0) -> Record {
  records.parse("{sample} {value}") else panic("a test's sample is in range")
}
