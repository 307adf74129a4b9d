// The output folder.
//
// Until they're finished, series.txt and seams.txt only grow. checkpoint.json says how much of each
// has been synced, and opening the folder cuts them back to that, so that a kill or a power cut
// can't leave a torn line or put the two out of step. After that, only an extension adds to them,
// and only a Draft replaces them.
part checkpoints, drafts, readers

import error
import io
import json { Json }
import streams
import system
import tasks
import ./attempts { Rule }
import ./records { Record, Sample }
import ./series { Ending, Gap, Join, Position, Seam, Batch }

// This bounds the work that a kill can lose.
const checkpoint_interval = 5s

const ending_bytes = 100  // This holds the longest line of seams.txt.

pub type Archive {
  folder: Path,
  lock: io.Lock,
  series: io.Appender,
  seams: io.Appender,
  state: Checkpoint,
  saved_at: MonotonicTime,
}
  claim every method except [add] { @state.next == old @state.next }

// Begins a series in this folder, or carries on the one that's there.
pub fn Archive.open(folder: Path, job: Job, purpose: Purpose = :run) -> Archive {
  // A fill that's refused makes nothing, so it asks here too, before it has the lock.
  if purpose is :fill { _ = load_checkpoint(folder, job, purpose) }
  io.make_folders(folder)
  lock = io.lock("{folder}/lock", 0s) catch io.Error { reason: :busy, .. } {
    fail error.other("another splice is using {folder.display()}")
  }

  settle_draft(folder)
  state = load_checkpoint(folder, job, purpose)
  stage = state.stage()
  io.save("{folder}/checkpoint.json", json.encode(state))
  var archive = Archive {
    folder,
    lock,
    series: open_checked("{folder}/series.txt", state.series_bytes, "\n", stage),
    seams: open_checked("{folder}/seams.txt", state.seams_bytes, state.seams_ending, stage),
    state,
    saved_at: Clock.monotonic(),
  }

  match stage {
    :unfinished => archive.cut_back()
    :sealed => {}
    :extending => {
      archive.cut_back()
      archive.finish()
    }
  }

  archive
}

// Refuses a file that can't be as splice left it, since what follows `size` may then be wanted.
fn open_checked(path: Path, size: Size, ending: Str, stage: Stage) -> io.Appender {
  var file = io.open_appender(path)
  if file.size < size {
    fail error.other("{path.display()} is shorter than its checkpoint says")
  }

  length = min(size, ending.size)
  found = file.file.read_exact(size - length, length) else fail file.file.error(:changed)
  if not ending.bytes.ends_with(found) or (stage is :sealed and file.size > size) {
    fail error.other("{path.display()} doesn't match its checkpoint")
  }

  file
}

// Drops what was added after the checkpoint, once the series is seen to end there.
fn Archive.cut_back(edit self) {
  // Nothing that the checkpoint counts is lost.
  claim before io.Appender.cut_to(target, size) {
    (target.file.name == old @series.file.name and size == old @state.series_bytes)
      or (target.file.name == old @seams.file.name and size == old @state.seams_bytes)
  }

  _ = @read_end(@state.series_bytes)

  // The samples go first, so that none outlasts the gap before it.
  @series.cut_to(@state.series_bytes)
  @series.sync()
  @seams.cut_to(@state.seams_bytes)
  @seams.sync()
}

pub fn Archive.is_finished(self) -> Bool { @state.stage() is :sealed | :extending }
pub fn Archive.next(self) -> Int { @state.next }
pub fn Archive.totals(self) -> Totals { @state.totals }

pub spec fn Archive.is_sealed(self) -> Bool { @state.stage() is :sealed }
pub spec fn Archive.is_empty(self) -> Bool { @series.size == 0 }

// Whether this is where the series ends.
pub spec fn Archive.is_at(self, position: Position) -> Bool {
  position.next == @state.next
    and if position.tail.last() is some(last) {
      last.sample < @state.next and (last.sample + 1 == @state.next) == (position.ending is :sample)
    } else {
      @is_empty()
    }
}

pub fn Archive.position(self) -> Position {
  claim if succeeds { @is_at(result) }

  @read_end(@series.size)
}

// Reads how the first `size` bytes of the series end.
fn Archive.read_end(self, size: Size) -> Position {
  Checkpoint { job, next, origin, totals, .. } = @state
  lines = tasks.uncanceled(forever, () => last_lines(@series.file, size, job.rule.agree))
  tail = lines.filter_map(line => records.parse(line))
  after_tail = (tail.last()?.sample else job.first - 1) + 1
  if tail.size != min(job.rule.agree, totals.samples)
      or tail.is_empty() != (size == 0)
      or after_tail > next {
    fail mismatched_end()
  }

  ending: Ending = if after_tail == next { :sample } else { @read_last_gap(after_tail) }
  Position { next, origin, tail, ending }
}

// The series has no samples from this one on, so its last seam has to be a gap that ends it.
fn Archive.read_last_gap(self, from: Int) -> Ending {
  claim if succeeds { result is not :sample }

  [:gap(gap)] = @last_seams(1) else fail mismatched_end()
  if gap.first < from or gap.last + 1 != @state.next { fail mismatched_end() }
  match gap.reason {
    :crash => :crash_gap(@find_first_lost(), @state.job.first)
    :disagreement => :disagreement_gap
    :skipped => fail mismatched_end()
  }
}

// Where the touching crash gaps that end the series begin.
fn Archive.find_first_lost(self) -> Int {
  var count: Size = 2
  loop {
    seams = @last_seams(count)
    var from = @state.next
    for seam in reverse seams {
      :gap(gap) = seam else return from
      if gap.reason is not :crash or gap.last + 1 != from { return from }
      from = gap.first
    }

    if seams.size < count { return from }
    count *= 2
  }
}

fn Archive.last_seams(self, count: Size) -> List<Seam> {
  lines = tasks.uncanceled(forever, () => last_lines(@seams.file, @state.seams_bytes, count))
  lines.map(line => series.parse_seam(line) else fail mismatched_end())
}

fn mismatched_end() -> error.Error {
  error.other("the end of series.txt doesn't match its checkpoint")
}

// Returns the last `count` whole lines of a file of this size, or all if it has fewer.
fn last_lines(file: io.File, size: Size, count: Size) -> List<List<u8>> {
  var length = min(size, 4096)
  loop {
    end = file.read_exact(size - length, length) else fail file.error(:changed)
    var lines = end.split('\n').map(line => copy line)
    _ = lines.pop()  // This is what follows the last newline.

    // The first line may be cut, unless it's the file's first.
    if lines.size > count or length == size { return copy lines.last_items(count) }
    length = min(size, length * 2)
  }
}

// Lets a finished series be added to. On disk it stays finished until a checkpoint counts more, so
// a first write that fails or is cut short leaves it as it was.
pub fn Archive.begin_extension(edit self) {
  @state.set_stage(:extending)
  @save()
}

// Adds the next batch of the series. `origin` is as in a Position.
pub fn Archive.add(edit self, batch: Batch, origin: Int) {
  require batch.from == @state.next

  // The seams go first, so that a reader never sees a gap that hasn't been declared.
  claim before io.Appender.add(target, _) {
    target.file.name == old @seams.file.name or any io.Appender.add(earlier, lines) returned _ {
      earlier.file.name == old @seams.file.name and lines == batch.seam_lines().bytes
    }
  }

  // A gap is synced first too. Otherwise a power cut, or a later sync that fails, could take it
  // away and leave the samples that follow it.
  claim before io.Appender.add(target, _) {
    target.file.name == old @seams.file.name
      or batch.gaps.is_empty()
      or after io.Appender.add(_, _) returned _ { has_synced(old @seams.file.name) }
  }

  claim if succeeds {
    @seams.added == old @seams.added + batch.seam_lines().bytes
      and @series.added == old @series.added + records.text_of(batch.records)
      and @state.next == batch.next
  }

  seam_lines = batch.seam_lines()
  @seams.add(seam_lines)
  if not batch.gaps.is_empty() { @seams.sync() }
  @series.add(batch.series_lines())
  @state.next = batch.next
  @state.origin = origin
  @state.series_bytes = @series.size
  @state.seams_bytes = @seams.size
  if not seam_lines.is_empty() { @state.seams_ending = seam_lines.last_bytes(ending_bytes) }
  @state.totals.count(batch)
  @state.set_stage(:unfinished)
}

fn Totals.count(edit self, batch: Batch) {
  @samples += batch.records.size
  @gaps += batch.gaps.size
  @missing += batch.next - batch.from - batch.records.size
  if batch.join is not none { @joins += 1 }
}

// Makes all that has been added survive a power cut.
pub fn Archive.save(edit self) {
  // A checkpoint never counts bytes that a power cut could lose.
  claim before io.save(_, _) {
    has_synced(old @seams.file.name) and has_synced(old @series.file.name)
  }

  // A signal mustn't cost the work since the last checkpoint.
  tasks.uncanceled(forever, () => {
    @seams.sync()
    @series.sync()
    io.save("{@folder}/checkpoint.json", json.encode(@state))
  })

  @saved_at = Clock.monotonic()
}

spec fn has_synced(name: Str) -> Bool {
  any io.Appender.sync(synced) returned _ { synced.file.name == name }
}

pub fn Archive.save_if_due(edit self) {
  if Clock.monotonic() - @saved_at >= checkpoint_interval { @save() }
}

pub fn Archive.finish(edit self) {
  @state.set_stage(:sealed)
  @save()
}
