import ./helpers { record }

test "samples that are passed over become gaps" {
  var batch = Batch.after_join(10, Join { first: 7, last: 9, agreed: 3, start: 2 })
  for sample in [10, 11, 13] { batch.keep(record(sample), :skipped) }
  batch.skip_to(20, :crash)
  expect batch.series_lines() == "10 0\n11 0\n13 0\n"
  expect batch.seam_lines() == "join 7 9 agreed=3 start=2\ngap 12 12 skipped\ngap 14 19 crash\n"
}

test "skipping nothing declares no gap" {
  var batch = Batch.new(5)
  batch.skip_to(5, :crash)
  expect batch.is_empty() and batch.seam_lines() == ""
}

expect parse_seam("gap 14 19 crash") == Seam.gap(Gap { first: 14, last: 19, reason: :crash })
expect parse_seam("join 7 9 agreed=3 start=2") == Seam.join(9)
expect parse_seam("rejoin 7 9 agreed=3 start=2") == Seam.join(9)
expect parse_seam(each("", "gap 14 19", "gap -1 19 crash", "gap 14 19 lost", "join 7 9")) is none
