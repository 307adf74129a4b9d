// Returns the samples and the holes of a run that was started at 10.
fn age_after(printed: [Int]) -> (Int, Int) {
  var age = Age.new(10)
  for sample in printed { age.reach(sample) }
  (age.samples, age.holes)
}

test "a hole doesn't add to the age, wherever it is" {
  expect age_after([15, 16, 22, 23]) == (4, 10)
  expect age_after([10, 50, 100]) == (3, 88)
}

test "a stride does, once it has been repeated" { expect age_after([10, 20, 30, 40]) == (22, 9) }

test "samples before the start don't count" { expect age_after([2, 8, 9, 10, 11]) == (2, 0) }

test "as many lines of a stride make the same age, wherever they begin" {
  first = each(10..40)
  expect age_after([first, first + 10, first + 20]).0 == 12
}
