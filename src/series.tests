import ./helpers { record }

test "samples that are passed over become gaps" {
  var stretch = Stretch.after_join(10, Join { first: 7, last: 9, agreed: 3, start: 2 })
  for sample in [10, 11, 13] { stretch.keep(record(sample), :skipped) }
  stretch.skip_to(20, :crash)
  expect stretch.series_lines() == "10 0\n11 0\n13 0\n"
  expect stretch.seam_lines() == "join 7 9 agreed=3 start=2\ngap 12 12 skipped\ngap 14 19 crash\n"
}

test "skipping nothing declares no gap" {
  var stretch = Stretch.new(5)
  stretch.skip_to(5, :crash)
  expect stretch.is_empty() and stretch.seam_lines() == ""
}

expect parse_seam("gap 14 19 crash") == Seam.gap(Gap { first: 14, last: 19, reason: :crash })
expect parse_seam("join 7 9 agreed=3 start=2") == Seam.join(9)
expect parse_seam("rejoin 7 9 agreed=3 start=2") == Seam.join(9)
expect parse_seam(each("", "gap 14 19", "gap -1 19 crash", "gap 14 19 lost", "join 7 9")) is none
