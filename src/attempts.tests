import ./helpers { record }

const rule = Rule { agree: 3, tolerance: 0.0 }

// The series ends with samples 7 to 9, whose values are 0.
fn joining() -> Attempt {
  goal = Goal.join([record(7), record(8), record(9)])
  Attempt.new(Plan { start: 5, settled: 7, goal }, rule, 10)
}

fn after_gap(take goal: Goal) -> Attempt {
  Attempt.new(Plan { start: 20, settled: 22, goal }, rule, 10)
}

fn Attempt.offer_all(edit self, samples: [Int]) {
  for sample in samples { @offer(record(sample)) }
}

fn Attempt.written(edit self) -> Text {
  batch = @take_batch() else return ""
  batch.seam_lines() + batch.series_lines().utf8_lossy()
}

test "a join ignores the warm-up, keeps what follows the overlap, and is listed once" {
  var attempt = joining()
  for sample in [5, 6] { attempt.offer(record(sample, 99)) }
  attempt.offer_all([7, 8, 9])
  expect attempt.written() == ""
  attempt.offer_all([10])
  expect attempt.written() == "join 7 9 agreed=3 start=5\n10 0\n"
  attempt.offer_all([12])
  expect attempt.written() == "gap 11 11 skipped\n12 0\n"
}

test "a join that nothing follows isn't listed" {
  var attempt = joining()
  attempt.offer_all([5, 6, 7, 8, 9])
  attempt.reach_end()
  expect attempt.stage is :keeping and attempt.written() == ""
}

test "one wrong or missing sample in the window prevents a join" {
  odd = each(7..=9)
  is_missing = each(false, true)
  var attempt = joining()
  for sample in 5..20 {
    if sample != odd {
      attempt.offer(record(sample))
    } else if not is_missing {
      attempt.offer(record(sample, 1))
    }
  }

  expect attempt.stage is :disagreed and attempt.written() == ""
}

test "an input that has become shorter than the series isn't taken for its end" {
  var attempt = joining()
  attempt.offer_all([5, 6, 7, 8][..each(0..=4)])
  expect attempt.reach_end() fails EndedEarly {}
}

test "a new segment is kept once it's long enough to be joined" {
  var attempt = after_gap(:resume([22, 23, 25].map(sample => record(sample))))
  attempt.offer_all([20, 21, 22, 23])
  expect attempt.written() == ""
  attempt.offer_all([25])
  expect attempt.written() == "gap 10 21 crash\ngap 24 24 skipped\n22 0\n23 0\n25 0\n"
}

test "the last segment may be short, or be only a gap" {
  (count, expected) =
    each((0, "gap 10 19 crash\n"), (1, "gap 10 20 crash\n"), (3, "gap 10 21 crash\n22 0\n"))
  witness: List<Record> = if count == 3 { [record(22)] } else { [] }
  var attempt = after_gap(:resume(witness))
  attempt.offer_all([20, 21, 22][..count])
  attempt.reach_end()
  expect attempt.written() == expected
}

test "a gap isn't a crash if another start gave fewer or more samples after it" {
  (witnessed, printed) = each((0, 3), (2, 3), (3, 2))
  var attempt = after_gap(:resume(List.filled_by(witnessed, i => record(22 + i))))
  attempt.offer_all([22, 23, 24][..printed])
  attempt.reach_end()
  expect attempt.written().starts_with("gap 10 21 disagreement\n22 0\n")
}

test "a probe keeps nothing" {
  var attempt = after_gap(:probe)
  attempt.offer_all([20, 21, 22, 23, 24, 25][..each(0..=6)])
  attempt.reach_end()
  expect attempt.stage is :survived and attempt.written() == ""
}

test "nothing follows an old crash gap unless another start gave the same" {
  (value, expected) = each((0, "10 0\n11 0\n12 0\n13 0\n"), (1, ""))
  goal = Goal.follow([record(10), record(11), record(12, value)])
  var attempt = Attempt.new(Plan { start: 8, settled: 10, goal }, rule, 10)
  attempt.offer_all([8, 9, 10, 11, 12, 13])
  expect attempt.written() == expected
}
