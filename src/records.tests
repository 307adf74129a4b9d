fn lines_agree(a: Str, b: Str, tolerance: F64 = 0.0) -> Bool {
  agree(parse(a) else panic("a record"), parse(b) else panic("a record"), tolerance)
}

test "a record is a sample number and its values" {
  record = parse(" 12\t0.25  -1.5e3\r") else panic("a record")
  expect record.sample == 12 and record.values == [0.25, -1500.0]
  expect record.line == " 12\t0.25  -1.5e3\r"
}

test "anything else isn't a record" {
  expect parse(each("", "12", "-1 0.5", "1.5 2", "12 1e", "12 0.5 Aborted", "# sample value"))
    is none
  expect parse("4611686018427387903 0") is not none
  expect parse(each("4611686018427387904 0", "99999999999999999999999 0")) is none
}

test "every value has to be within the tolerance" {
  expect lines_agree("1 0.50", "1 5e-1") and lines_agree("1 -0.0", "1 0")
  expect lines_agree("1 1 2", "1 1.25 1.75", 0.25)
  expect not lines_agree("1 1 2", each("1 1.26 2", "1 1 1.74"), 0.25)
}

test "records of different samples or widths don't agree" {
  expect not lines_agree("1 5", each("2 5", "1 5 5"), 100.0)
}

test "a NaN or an infinity agrees only with itself" {
  odd = each("nan", "-nan", "NaN", "inf", "-inf")
  expect lines_agree("1 {odd}", "1 {odd}")
  expect not lines_agree("1 {odd}", "1 0", 1e300) and not lines_agree("1 0", "1 {odd}", 1e300)
  expect not lines_agree("1 inf", each("1 -inf", "1 nan"), 1e300)
}

test "a value is read to the last bit of a 64-bit float" (bits: u64) {
  value = F64.from_bits(bits)
  record = parse("1 {value}") else panic("a record")
  expect record.values == [value] or (value.is_nan() and record.values[0].is_nan())
  expect not lines_agree("1 1", "1 1.0000000000000002")
}
