import system { FakeDisk }
import ./helpers { record }

with Fs, Disk, FileInfo, FileControl = FakeDisk.new()

fn job(command: Str = "filter", agree: attempts.Count = 2) -> Job {
  Job { command: [command], first: 0, rule: Rule { agree, tolerance: 0.1 } }
}

fn Archive.add_samples(edit self, samples: [Int], origin: Int = 0) {
  var stretch = Stretch.new(@state.next)
  for sample in samples { stretch.keep(record(sample), :skipped) }
  @add(stretch, origin)
}

fn save_samples(samples: [Int]) {
  var archive = Archive.open("out", job())
  archive.add_samples(samples)
  archive.save()
}

fn refusal(job: Job) -> Text {
  _ = Archive.open("out", job).position() catch e { return "{e}" }
  "no refusal"
}

test "opening a folder again drops what came after its checkpoint" {
  var first = Archive.open("out", job())
  first.add_samples([1, 2, 3], origin: 1)
  first.save()
  first.add_samples([8, 9], origin: 7)
  _ = take first

  second = Archive.open("out", job())
  expect second.position() == Position { next: 4, origin: 1, tail: [record(2), record(3)] }
  expect second.totals() == Totals { samples: 3, gaps: 1, missing: 1 }
  expect io.read("out/series.txt") == "1 0\n2 0\n3 0\n"
  expect io.read("out/seams.txt") == "gap 0 0 skipped\n"
}

test "a long tail is read back whole" {
  agree = each(1, 584, 585, 586, 1999, 2000)  // The first read has 585 lines.
  var archive = Archive.open("out", job(agree: agree))
  archive.add_samples(List.filled_by(2000, i => i))
  expect archive.position().tail == List.filled_by(agree, i => record(2000 - agree + i))
}

test "another job can only take over a folder whose series is empty" {
  _ = Archive.open("out", job("fliter"))
  save_samples([0, 1])
  expect refusal(each(job("other"), job(agree: 1))).contains("has a series from another command")
}

test "a folder that's in use is refused" {
  _archive = Archive.open("out", job())
  expect refusal(job()) == "another splice is using out"
}

test "a series that has no checkpoint is left alone" {
  Fs.files["out/series.txt"] = copy "0 1\n".bytes
  expect refusal(job()) == "there's a series in out, but no checkpoint.json"
  expect io.read("out/series.txt") == "0 1\n"
}

test "a damaged folder is refused" {
  (name, contents, message) = each(
    ("series.txt", "0 0\n", "is shorter than its checkpoint says"),
    ("series.txt", "0 0\n7 0\n", "doesn't match its checkpoint"),
    ("series.txt", "0 x\n1 0\n", "doesn't match its checkpoint"),
    ("checkpoint.json", "", "checkpoint.json is damaged"),
  )
  save_samples([0, 1])
  io.save("out/{name}", contents)
  expect refusal(job()).contains(message)
}
