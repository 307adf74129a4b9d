import ./helpers { record }

// Each character is the value of a sample, or a dot if it's missing.
fn records_of(picture: Str) -> List<Record> {
  var found = List<Record>()
  for sample, value in picture.bytes {
    if value != '.' { found.push(record(sample, value)) }
  }

  found
}

// Fills samples 3 and 4, from the beginning of the series.
fn filled(was: Str, now: Str) -> Fill {
  old_records = records_of(was)
  gap = Gap { first: 3, last: 4, reason: :crash }
  var fill = Fill.new(gap, Rule { agree: 3, tolerance: 0.0 }, 0), next = 0
  for printed in records_of(now) {
    fill.offer(printed, old_records.first_where(former => former.sample >= next), 77)
    next = printed.sample + 1
  }

  fill.reach_end(old_records.first_where(former => former.sample >= next))
  fill
}

test "a fill stops at the first consecutive samples after its gap that agree" {
  (was, now, first, last) = each(
    ("000..0000000", "000000000000", 5, 7),
    ("000..0010000", "000000000000", 8, 10),
    ("000..00.0000", "000000000000", 8, 10),
    ("000..00.0000", "0000000.0000", 5, 8),
    ("000..0000000", "000.0000.111", 5, 7),
    ("000..000", "00000000", 5, 7),
  )
  var fill = filled(was, now)
  expect fill.has_succeeded()
  expect fill.stage == :rejoined(Join { first, last, agreed: 3, start: 77 })
  expect fill.take_batch().records == records_of(now[..last + 1])
}

test "a fill only succeeds if it adds a sample and loses none" {
  (now, stage, has_succeeded) = each(
    ("000001111", Stage.ended, true),
    ("000..11111", Stage.ended, true),
    ("000..1111", Stage.given_up(:nothing_new), false),
    ("0.0000000", Stage.given_up(:loss(1)), false),
    ("0000000.0", Stage.given_up(:loss(7)), false),
    ("00000111", Stage.given_up(:loss(8)), false),
  )
  fill = filled("000..0000", now)
  expect fill.stage == stage and fill.has_succeeded() == has_succeeded
}

test "samples that a fill leaves out are skipped" {
  var fill = filled("000..000", "0000.000")
  expect fill.take_batch().seam_lines() == "gap 4 4 skipped\n"
}
