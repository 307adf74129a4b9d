test "however the output arrives, each of its lines is decoded, even after a bad one" {
  var decoder = Decoder.new(), samples = List<Sample?>()
  for chunk in "1 0\n900 0\n30 0\noops\n40 0\n5".bytes.chunks(each(1..30)) {
    var at: Size = 0
    while decoder.next_line(chunk, edit at) is some(line) { samples.push(line.sample()) }
  }

  expect samples == [1, 900, 30, none, 40] and decoder.unfinished_line == "5"
}
