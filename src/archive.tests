import system { FakeDisk }
import ./helpers { record }

with Fs, Disk, FileInfo, FileControl = FakeDisk.new()

fn job(command: Str = "filter", agree: attempts.Count = 2) -> Job {
  Job { command: [command], first: 0, rule: Rule { agree, tolerance: 0.1 } }
}

fn Archive.add_samples(edit self, samples: [Int], origin: Int = 0) {
  var batch = Batch.new(@state.next)
  for sample in samples { batch.keep(record(sample), :skipped) }
  @add(batch, origin)
}

fn save_samples(samples: [Int]) {
  var archive = Archive.open("out", job())
  archive.add_samples(samples)
  archive.save()
}

fn refusal(job: Job) -> Text {
  _ = Archive.open("out", job).position() catch e { return "{e}" }
  "no refusal"
}

test "opening a folder again drops what came after its checkpoint" {
  var first = Archive.open("out", job())
  first.add_samples([1, 2, 3], origin: 1)
  first.save()
  first.add_samples([8, 9], origin: 7)
  _ = take first

  second = Archive.open("out", job())
  expect second.position() == Position { next: 4, origin: 1, tail: [record(2), record(3)] }
  expect second.totals() == Totals { samples: 3, gaps: 1, missing: 1 }
  expect io.read("out/series.txt") == "1 0\n2 0\n3 0\n"
  expect io.read("out/seams.txt") == "gap 0 0 skipped\n"
}

fn lines_on_disk(name: Str) -> List<Text> {
  contents = Fs.files.get("out/{name}") else return []
  contents.utf8_lossy().lines().map(line => "{line}")
}

// Whether a reader would find each hole in the series declared, if it looked now.
fn are_holes_declared() -> Bool {
  seams = lines_on_disk("seams.txt")
  var next = 0
  for line in lines_on_disk("series.txt") {
    sample = records.parse(line)?.sample else break  // A failed write may have torn the last line.
    if sample > next and not seams.has("gap {next} {sample - 1} skipped") { return false }
    next = sample + 1
  }

  true
}

test "a reader never sees an undeclared gap, while the files grow or are cut back" {
  always(are_holes_declared, () => {
    save_samples([1, 2])
    simulate(() => {
      {
        var archive = Archive.open("out", job())
        archive.add_samples([5, 6, 8])
      } catch _ {}

      _ = Archive.open("out", job()) catch _ {}
    })

    _ = Archive.open("out", job())
  })

  expect lines_on_disk("series.txt") == ["1 0", "2 0"]
}

test "a reader never sees an undeclared gap after a failed save" {
  always(are_holes_declared, () => {
    save_samples([1, 2])
    simulate(() => {
      save_samples([5, 6, 8]) catch _ {}
    })
  })
}

test "a sync that fails doesn't take back a gap whose samples are there" {
  var archive = Archive.open("out", job())
  archive.add_samples([1, 2])
  Fs.failing_syncs = 1
  expect archive.save() fails io.Error { .. }
  expect lines_on_disk("seams.txt") == ["gap 0 0 skipped"]
}

test "a reader never sees an undeclared gap after a power cut" {
  save_samples([1, 2])
  var archive = Archive.open("out", job())
  archive.add_samples([5, 6, 8])
  if each(false, true) {
    // The run is killed just before its checkpoint, so the next one cuts both files back.
    io.sync("out/seams.txt")
    io.sync("out/series.txt")
    _ = take archive
    _ = Archive.open("out", job())
  }

  Disk.restart(each(0..20))
  expect are_holes_declared()
}

test "a long tail is read back whole" {
  agree = each(1, 584, 585, 586, 1999, 2000)  // The first read has 585 lines.
  var archive = Archive.open("out", job(agree: agree))
  archive.add_samples(List.filled_by(2000, i => i))
  expect archive.position().tail == List.filled_by(agree, i => record(2000 - agree + i))
}

test "another job can only take over a folder whose series is empty" {
  _ = Archive.open("out", job("fliter"))
  save_samples([0, 1])
  other = each(
    job("other"),
    job(agree: 1),
    Job { ..job(), first: 1 },
    Job { ..job(), rule: Rule { agree: 2, tolerance: 0.2 } },
  )
  expect refusal(other).contains("has a series from another command")
}

test "the folders of earlier versions still open, and their checkpoints keep their form" {
  (flags, is_finished, uncounted) = each(
    (`"is_finished":false,"is_unsealed":false`, false, "2 0\n"),
    (`"is_finished":true,"is_unsealed":false`, true, ""),
    (`"is_finished":true,"is_unsealed":true`, true, "2 0\n"),
  )
  rest = `{"job":{"command":["filter"],"first":0,"rule":{"agree":2,"tolerance":0.1}},`
    + `"next":2,"origin":0,"series_bytes":8,"seams_bytes":0,"seams_ending":"",`
    + `"totals":{"samples":2,"joins":0,"gaps":0,"missing":0},`
  io.make_folders("out")
  io.save("out/checkpoint.json", rest + flags + "}")
  io.save("out/series.txt", "0 0\n1 0\n{uncounted}")
  io.save("out/seams.txt", "")

  expect Archive.open("out", job()).is_finished() == is_finished
  expect io.read("out/series.txt") == "0 0\n1 0\n"
  expect io.read_text("out/checkpoint.json")
    == rest + "\"is_finished\":{is_finished},\"is_unsealed\":false}"
}

test "a finished series with no samples is begun afresh by a run, or another job's extension" {
  (purpose, command, expected) = each(
    (Purpose.run, "filter", "afresh"),
    (Purpose.run, "other", "afresh"),
    (Purpose.extend, "filter", "kept"),
    (Purpose.extend, "other", "afresh"),
    (Purpose.fill, "filter", "kept"),
    (Purpose.fill, "other", "refused"),
  )
  finish_samples([])
  found = (if Archive.open("out", job(command), purpose).is_finished() {
    "kept"
  } else {
    "afresh"
  }) catch _ {
    "refused"
  }

  expect found == expected
}

test "a folder that's in use is refused" {
  _archive = Archive.open("out", job())
  expect refusal(job()) == "another splice is using out"
}

test "a series that has no checkpoint is left alone" {
  Fs.files["out/series.txt"] = copy "0 1\n".bytes
  expect refusal(job()) == "there's a series in out, but no checkpoint.json"
  expect io.read("out/series.txt") == "0 1\n"
}

test "a damaged folder is refused" {
  (name, contents, message) = each(
    ("series.txt", "0 0\n", "is shorter than its checkpoint says"),
    ("series.txt", "0 0\n7 0\n", "doesn't match its checkpoint"),
    ("series.txt", "0 x\n1 0\n", "doesn't match its checkpoint"),
    ("checkpoint.json", "", "checkpoint.json is damaged"),
  )
  save_samples([0, 1])
  io.save("out/{name}", contents)
  expect refusal(job()).contains(message)
}

test "a finished series that has been given a heading isn't cut" {
  var archive = Archive.open("out", job())
  archive.add_samples([0, 1])
  archive.finish()
  _ = take archive

  io.save("out/series.txt", "#\n0 0\n1 0\n")
  _ = refusal(job())
  expect io.read("out/series.txt") == "#\n0 0\n1 0\n"
}

test "wherever text has been put in, the folder is refused, and neither file is touched" {
  var archive = Archive.open("out", job())
  archive.add_samples([1, 2, 3])
  if each(false, true) {
    archive.finish()
  } else {
    archive.save()
    archive.add_samples([8, 9])
  }

  _ = take archive
  (name, saved_bytes) = each(("series.txt", 12), ("seams.txt", 16))
  at = each(0..saved_bytes)
  contents = io.read_text("out/{name}")
  io.save("out/{name}", contents[..at] + each("\r", "#\n", "# a\n") + contents[at..])

  before = (io.read("out/series.txt"), io.read("out/seams.txt"))
  message = refusal(job())
  expect (io.read("out/series.txt"), io.read("out/seams.txt")) == before
  expect message.contains(name) and message.contains("doesn't match its checkpoint")
}

test "any sample is found in the series, however long its lines are" {
  (count, width) = each((0, 1), (3, 1), (200, 200), (12, 9000))
  lines = List.filled_by(count, i => "{3 * i + 1}{" 0".repeat(width * (1 + i % 2))}\n")
  Fs.files["out/series.txt"] = lines.join("").into_bytes()
  var reader = SeriesReader.open("out")
  for passed in reverse 0..=count {
    reader.seek(3 * passed + passed % 2)
    expect reader.offset == lines[..passed].sum(line => line.size)
    expect reader.record?.sample == if passed < count { some(3 * passed + 1) } else { none }
  }
}

fn read_gaps(seams: Str) -> List<Int> {
  Fs.files["out/seams.txt"] = copy seams.bytes
  var reader = SeamReader.open("out"), firsts = List<Int>()
  while reader.next_gap() is some(gap) { firsts.push(gap.first) }
  firsts
}

test "the gaps are read back in order, and damage is refused" {
  expect read_gaps("") == []
  expect read_gaps("gap 0 3 crash\njoin 7 9 agreed=3 start=2\ngap 10 10 skipped\n") == [0, 10]
  expect read_gaps("gap 0 3 crash\n# a note\n") fails error.Error { .. }
  expect read_gaps("gap 10 10 skipped\ngap 0 3 crash\n") fails error.Error { .. }
  expect read_gaps("gap 9 9 skipped\ngap 4 24 skipped\n") fails error.Error { .. }
}

fn finish_samples(samples: [Int]) {
  var archive = Archive.open("out", job())
  archive.add_samples(samples)
  archive.finish()
}

// Begins a patch at a gap of one sample, and adds these samples to it, with the value 1.
fn Draft.patch_with(edit self, missing: Int, samples: [Int]) -> Position {
  position = @begin(Gap { first: missing, last: missing, reason: :skipped })
  var batch = Batch.new(position.next)
  for sample in samples { batch.keep(record(sample, 1), :skipped) }
  @add(batch)
  position
}

const usual_names: List<Text> = ["checkpoint.json", "lock", "seams.txt", "series.txt"]

test "a draft has the patches that were kept, and no trace of the others" {
  finish_samples([0, 1, 3, 4, 6, 7, 8, 10])
  var draft = Draft.open("out", job())
  _ = draft.patch_with(2, [2, 4, 6])
  _ = draft.patch_with(5, [5, 6, 7])
  draft.keep(Join { first: 6, last: 7, agreed: 2, start: 1 })
  expect draft.patch_with(9, [9, 10, 20, 30]).tail == [record(7, 1), record(8)]
  draft.publish()
  totals = draft.totals()
  _ = take draft

  expect totals == Totals { samples: 9, joins: 1, gaps: 2, missing: 2 }
  expect io.read("out/series.txt") == "0 0\n1 0\n3 0\n4 0\n5 1\n6 1\n7 1\n8 0\n10 0\n"
  expect lines_on_disk("seams.txt")
    == ["gap 2 2 skipped", "rejoin 6 7 agreed=2 start=1", "gap 9 9 skipped"]
  expect io.list_names("out") == usual_names and Archive.open("out", job()).totals() == totals
}

test "a draft isn't published if seams.txt has grown since it was checked" {
  finish_samples([0, 2, 3])
  var draft = Draft.open("out", job())
  io.open_to_write("out/seams.txt").add("gap 9 9 skipped\n")
  draft.old_seams = draft.read_old_seams()
  _ = draft.patch_with(1, [0, 1, 2, 3])
  draft.keep(none)
  expect draft.publish() fails error.Error { .. }
}

// This removes one gap, and adds another past the old end.
fn publish_longer_series() {
  var draft = Draft.open("out", job())
  _ = draft.patch_with(1, [0, 1, 2, 3, 5])
  draft.keep(none)
  draft.publish()
}

fn expect_old_or_longer_series() {
  archive = Archive.open("out", job())
  found = (archive.totals().samples, io.read_text("out/series.txt"), io.read_text("out/seams.txt"))
  expect found == (3, "0 0\n2 0\n3 0\n", "gap 1 1 skipped\n")
    or found == (5, "0 1\n1 1\n2 1\n3 1\n5 1\n", "gap 4 4 skipped\n")
  expect archive.is_finished() and io.list_names("out") == usual_names
}

test "a reader never sees an undeclared gap while a draft is published, whatever fails" {
  finish_samples([0, 2, 3])
  always(are_holes_declared, () => {
    simulate(() => {
      publish_longer_series() catch _ {}
      _ = Archive.open("out", job()) catch _ {}
    })

    expect_old_or_longer_series()
  })
}

test "a power cut at any step leaves the old series or the new, and no undeclared gap" {
  finish_samples([0, 2, 3])
  steps = each(0..=60)
  Disk.power_loss_after = steps
  publish_longer_series() catch _ { expect steps < 60 }
  Disk.restart(each(0..10))
  always(are_holes_declared, expect_old_or_longer_series)
}

test "an extension's first write is dropped if it wasn't saved, and the series is sealed again" {
  finish_samples([0, 1])
  sealed = io.read("out/checkpoint.json")
  var archive = Archive.open("out", job(), :extend)
  archive.begin_extension()
  archive.add_samples([3, 4])
  _ = take archive

  expect Archive.open("out", job(), each(Purpose.all)).is_finished()
  expect io.read("out/series.txt") == "0 0\n1 0\n" and io.read("out/seams.txt") == ""
  expect io.read("out/checkpoint.json") == sealed
}

test "an extension doesn't cut off what someone else has added to a finished series" {
  finish_samples([0, 1])
  io.append_lines("out/series.txt", "2 0\n")
  expect Archive.open("out", job(), :extend) fails error.Error { .. }
  expect io.read("out/series.txt") == "0 0\n1 0\n2 0\n"
}

test "a series that stops short of its checkpoint is refused, unless its last gap says why" {
  save_samples([1, 2, 5])
  io.save("out/series.txt", "1 0\n2 0\n3 0\n")
  expect refusal(job()).contains("doesn't match its checkpoint")
}

test "the crash gaps that touch at the end of the series are read back as one" {
  count = each(1..=9)
  var archive = Archive.open("out", job()), batch = Batch.new(0)
  batch.skip_to(10, :crash)
  from = each(0, 11, 12)
  if from == 11 { batch.keep(record(10), :skipped) }
  if from == 12 { batch.skip_to(12, :disagreement) }
  for night in 1..=count { batch.skip_to(20 * night, :crash) }
  archive.add(batch, 0)
  expect archive.position().first_lost() == from
}
