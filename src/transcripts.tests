const output = "1 0.125\n2 -30.5\n5 1e-10\n6 4\n"

fn lines_of(whole: [Record]) -> List<Text> { whole.map(record => record.line.utf8_lossy()) }

// Reads this output in chunks of this size, and returns the lines that would outlast a crash.
fn Transcript.read_all(edit self, printed: Str, chunk_size: Size = 100) -> List<Text> {
  var whole = List<Record>()
  for chunk in printed.bytes.chunks(chunk_size) {
    if @problem is none {
      whole += @read(chunk).records
      expect @problem is not none or @decoder.unfinished_line.size <= @max_line_bytes
    } else if @may_fall_back() {
      @read_strays(chunk)
    }
  }

  lines_of(whole + @take_whole().records)
}

test "wherever the output is cut off, and however it arrives, only true lines come out" {
  cut = output[..each(0..=output.size)]
  var transcript = Transcript.new(1)
  whole = transcript.read_all(cut + each("", "\n", "\nSegmentation fault\n"), each(1, 3, 100))
  expect transcript.problem is none | some(:not_a_record(_))
  expect whole == output.lines()[..whole.size].map(line => "{line}")
  expect whole.size >= cut.count("\n") - 1
}

test "a clean exit releases the last record" {
  var transcript = Transcript.new(1)
  expect transcript.read_all(output) == ["1 0.125", "2 -30.5", "5 1e-10"]
  expect lines_of(transcript.finish().records) == ["6 4"]
}

test "output that ends in the middle of a line isn't clean" {
  var transcript = Transcript.new(1)
  _ = transcript.read_all("1 0.5\n2 0.2")
  expect transcript.problem is none
  expect transcript.finish() fails :unfinished_line
}

test "a sample number that doesn't increase casts doubt on the one before it" {
  var transcript = Transcript.new(1)
  expect transcript.read_all("1 0\n900 0\n{each(3, 900)} 0\n") == ["1 0"]
  expect transcript.problem is some(:out_of_order(_, 900))
}

test "however it arrives, any line from the first bad one on may show a jump to be false" {
  (later, expected) = each(
    ("30 0\noops\n850 0\n5", "1 0"),
    ("850 0\noops\n40 0\n5", "1 0"),
    ("850 0\noops\n860 0\n5", "1 0, 800 0"),
  )
  var transcript = Transcript.new(1)
  expect transcript.read_all("1 0\n800 0\n900 0\n{later}", each(1..40)).join(", ") == expected
}

test "however it arrives, only so much of a line is held, and a line that fits is never refused" (
  padding: u8,
  limit: u8,
  chunk_size: u8,
) {
  line = "3 0" + " ".repeat(padding)
  max_held = Int(limit) + 3
  var transcript = Transcript.new(1, max_held)
  whole = transcript.read_all("1 0\n2 0\n{line}\n4 0\n", Int(chunk_size) + 1)
  if transcript.problem is some(problem) {
    expect problem is :endless_line and line.size > max_held and whole == ["1 0"]
  } else {
    expect whole == ["1 0", "2 0", line]
  }
}
