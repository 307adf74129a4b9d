const output = "1 0.125\n2 -30.5\n5 1e-10\n6 4\n"

fn lines_of(whole: [Record]) -> List<Text> { whole.map(record => record.line.utf8_lossy()) }

test "wherever the output is cut off, and however it arrives, only true lines come out" {
  cut = output[..each(0..=output.size)]
  printed = cut + each("", "\n", "\nSegmentation fault\n")
  var decoder = Decoder.new(), whole = List<Record>()
  for chunk in printed.bytes.chunks(each(1, 3, 100)) {
    decoder.feed(chunk, edit whole) catch :not_a_record(_) { break }
  }

  expect lines_of(whole) == output.lines()[..whole.size].map(line => "{line}")
  expect whole.size >= cut.count("\n") - 1
}

test "a clean exit releases the last record" {
  var decoder = Decoder.new(), whole = List<Record>()
  decoder.feed(output, edit whole)
  expect lines_of(whole) == ["1 0.125", "2 -30.5", "5 1e-10"]
  expect decoder.finish()?.sample == 6
}

test "output that ends in the middle of a line isn't clean" {
  var decoder = Decoder.new(), whole = List<Record>()
  decoder.feed("1 0.5\n2 0.2", edit whole)
  expect decoder.finish() fails :unfinished_line
}

test "a sample number that doesn't increase casts doubt on the one before it" {
  var decoder = Decoder.new(), whole = List<Record>()
  expect decoder.feed("1 0\n900 0\n{each(3, 900)} 0\n", edit whole) fails :out_of_order(_, 900)
  expect lines_of(whole) == ["1 0"]
}

test "however it arrives, each line from the first bad one on is skimmed" {
  var decoder = Decoder.new(), whole = List<Record>(), strays = List<Sample?>()
  for chunk in "1 0\n900 0\n30 0\noops\n40 0\n5".bytes.chunks(each(1..30)) {
    if strays.is_empty() {
      decoder.feed(chunk, edit whole) catch _ { strays = decoder.skim([]) }
    } else {
      strays += decoder.skim(chunk)
    }
  }

  expect strays == [30, none, 40]
}

test "however it arrives, only so much of a line is held, and a line that fits is never refused" (
  padding: u8,
  limit: u8,
  chunk_size: u8,
) {
  line = "3 0" + " ".repeat(padding)
  max_held = Int(limit) + 3
  var decoder = Decoder.new(max_held), whole = List<Record>()
  for chunk in "1 0\n2 0\n{line}\n4 0\n".bytes.chunks(Int(chunk_size) + 1) {
    decoder.feed(chunk, edit whole) catch :endless_line {
      expect line.size > max_held and lines_of(whole) == ["1 0"]
      return
    }

    expect decoder.unfinished_line.size <= max_held
  }

  expect lines_of(whole) == ["1 0", "2 0", line]
}
