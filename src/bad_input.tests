test "all that a search went past is bad, but for what its attempts got through" {
  var bad = BadInput.new()
  for (start, reached) in [(80, 99), (100, 100), (150, 199), (102, 160), (201, 240)] {
    bad.note_crash(start, reached)
  }

  bad.note_search(99, 201)
  sample = each(90..210)
  expect (bad.end_among(sample, sample) is not none) == (99 <= sample < 102 or 199 <= sample < 201)
  expect bad.end_among(0, 300) == 201 and bad.good_start(150) == 102
}

test "input is only bad once a second search has been stuck in it" {
  var bad = BadInput.new()
  for from in [10, 200] {
    bad.note_stuck(from, from + 100)
    expect bad.end_among(0, 999) is none
  }

  bad.note_stuck(250, 350)
  expect bad.end_among(0, 999) == 350
}
