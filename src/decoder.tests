const output = "1 0.125\n2 -30.5\n5 1e-10\n6 4\n"

fn lines_of(whole: [Record]) -> List<Text> { whole.map(record => record.line.utf8_lossy()) }

test "wherever the output is cut off, and however it arrives, only true lines come out" {
  cut = output[..each(0..=output.size)]
  printed = cut + each("", "\n", "\nSegmentation fault\n")
  var decoder = Decoder.new(), whole = List<Record>()
  for chunk in printed.bytes.chunks(each(1, 3, 100)) {
    decoder.feed(chunk, edit whole) catch :not_a_record(_) { break }
  }

  expect lines_of(whole) == output.lines()[..whole.size].map(line => "{line}")
  expect whole.size >= cut.count("\n") - 1
}

test "a clean exit releases the last record" {
  var decoder = Decoder.new(), whole = List<Record>()
  decoder.feed(output, edit whole)
  expect lines_of(whole) == ["1 0.125", "2 -30.5", "5 1e-10"]
  expect decoder.finish()?.sample == 6
}

test "output that ends in the middle of a line isn't clean" {
  var decoder = Decoder.new(), whole = List<Record>()
  decoder.feed("1 0.5\n2 0.2", edit whole)
  expect decoder.finish() fails :unfinished_line
}

test "a sample number that doesn't increase casts doubt on the one before it" {
  var decoder = Decoder.new(), whole = List<Record>()
  expect decoder.feed("1 0\n900 0\n{each(3, 900)} 0\n", edit whole) fails :out_of_order(_, 900)
  expect lines_of(whole) == ["1 0"]
}
