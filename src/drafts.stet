// A new version of a finished series, which is written beside it, and then takes its place.
part of archive

// A copy of a file, with patches in place of some of its bytes. A patch is written straight to
// where it will belong, and the bytes before it are only copied once it's kept.
type Rewrite {
  source: io.File,
  target: io.File,
  passed: Size = 0,  // How much of the source has been copied or replaced.
  size: Size = 0,    // How much of the target that has made.
  patch_at: Size = 0,
  patch_size: Size = 0,
}

fn Rewrite.create(source: Path, target: Path) -> Rewrite {
  Rewrite { source: io.open(source), target: io.create_new(target, replacing: source) }
}

// Begins a patch at this offset in the source, and drops any that wasn't kept.
fn Rewrite.begin(edit self, offset: Size) {
  if offset < @passed { fail damaged(@source) }
  @patch_at = offset
  @patch_size = 0
}

fn Rewrite.add(edit self, bytes: [u8]) {
  @target.write_at(@size + (@patch_at - @passed) + @patch_size, bytes)
  @patch_size += bytes.size
}

// The patch replaces the source up to this offset.
fn Rewrite.keep(edit self, offset: Size) {
  while read_chunk(@source, edit @passed, @patch_at) is some(chunk) {
    @target.write_at(@size, chunk)
    @size += chunk.size
  }

  @size += @patch_size
  @passed = offset
  @begin(offset)
}

fn Rewrite.finish(edit self, source_size: Size) {
  @begin(source_size)
  @keep(source_size)
  @target.resize(@size)
  @target.sync()
}

pub type Draft {
  archive: Archive,
  old_series: SeriesReader,
  old_seams: SeamReader,
  series: Rewrite,
  seams: Rewrite,
  // The old seams, and any new gaps past the old end. That lists the gaps of both versions.
  interim_seams: Rewrite,
  state: Checkpoint,
  pub readonly replaced_to: Int = 0,  // The kept patches end before this sample.
  // The last crash or disagreement gap. The checkpoint only has the origin that follows that one.
  last_break: Gap?,
  origin: Int,  // As in a Position, or earlier if it isn't known.
  // What the current patch has in it, and the first sample after it.
  patch: Totals = Totals {},
  patch_next: Int = 0,
}

pub fn Draft.open(folder: Path, job: Job) -> Draft {
  archive = Archive.open(folder, job, :fill)
  Draft {
    last_break: find_last_break(folder),
    old_series: SeriesReader.open(folder),
    old_seams: SeamReader.open(folder),
    series: Rewrite.create("{folder}/series.txt", "{folder}/series.draft"),
    seams: Rewrite.create("{folder}/seams.txt", "{folder}/seams.draft"),
    interim_seams: Rewrite.create("{folder}/seams.txt", "{folder}/interim.draft"),
    state: archive.state,
    origin: job.first,
    archive,
  }
}

fn find_last_break(folder: Path) -> Gap? {
  var seams = SeamReader.open(folder), found: Gap? = none
  while seams.next_gap() is some(gap) {
    if gap.reason is not :skipped { found = gap }
  }

  found
}

pub fn Draft.totals(self) -> Totals { @state.totals }
pub fn Draft.read_old_seams(self) -> SeamReader { SeamReader.open(@archive.folder) }

// This gap stays, which may limit how far a later fill backs up. If it continues another, the start
// that followed it may be in that one.
pub fn Draft.leave(edit self, gap: Gap, is_continued: Bool) {
  if gap == @last_break {
    @origin = @state.origin
  } else if gap.reason is :crash and not is_continued {
    @origin = gap.first
  }
}

// Begins a patch for this gap, and returns the end of the series before it. If that's too short to
// be joined, the patch replaces it too. Gaps have to be taken in order.
pub fn Draft.begin(edit self, gap: Gap) -> Position {
  Job { first, rule, .. } = @state.job
  @old_series.seek(gap.first)
  var position = Position { next: gap.first, origin: @origin, tail: @read_tail() }
  if (position.tail.last()?.sample else first - 1) != gap.first - 1 {
    fail error.other("series.txt doesn't match seams.txt before sample {gap.first}")
  }

  if position.tail.size < rule.agree {
    position = Position { next: first, origin: first, tail: [] }
    @old_series.seek(first)
  }

  _ = @old_seams.skip_to(position.next)
  @series.begin(@old_series.offset)
  @seams.begin(@old_seams.offset)
  @interim_seams.begin(@archive.state.seams_bytes)
  @patch = Totals {}
  @patch_next = position.next
  position
}

// The last records before the old series' current one, as the kept patches have left them.
fn Draft.read_tail(self) -> List<Record> {
  count = @state.job.rule.agree
  var tail = last_records(@series.target, @series.size, count)
  tail += last_records(@series.source, @old_series.offset, count)
    .filter(record => record.sample >= @replaced_to)
  copy tail.last_items(count)
}

fn last_records(file: io.File, size: Size, count: Size) -> List<Record> {
  last_lines(file, size, count).map(line => records.parse(line) else fail damaged(file))
}

// The old series' first record that hasn't been passed since the patch began.
pub fn Draft.next_old(self) -> read Record? { @old_series.record }

// Passes the old records before this sample.
pub fn Draft.pass_old(edit self, sample: Int) { @old_series.skip_to(sample) }

// Adds the next batch of the patch.
pub fn Draft.add(edit self, batch: Batch) {
  require batch.from == @patch_next

  @series.add(batch.series_lines())
  @seams.add(batch.seam_lines())
  old_end = @archive.state.next
  later_gaps = batch.gaps
    .filter(gap => gap.last >= old_end)
    .map(gap => Gap { ..gap, first: max(gap.first, old_end) }.line())
  @interim_seams.add(later_gaps.join(""))
  @patch.count(batch)
  @patch_next = batch.next
}

// The patch replaces the old series up to its rejoin, or all the rest if it has none.
pub fn Draft.keep(edit self, rejoin: Join?) {
  if rejoin is some(join) {
    @seams.add(join.rejoin_line())
    @patch.joins += 1
    @replaced_to = @patch_next
  } else {
    @replaced_to = Int.max_value()
    @state.next = @patch_next
    @interim_seams.keep(@archive.state.seams_bytes)
  }

  if @last_break is some(gap)
      and @old_seams.seam is some(seam)
      and seam.last() <= gap.last < @replaced_to {
    @state.origin = @origin
  }

  @old_series.skip_to(@patch_next)
  gone = @old_seams.skip_to(@replaced_to - 1)
  @series.keep(@old_series.offset)
  @seams.keep(@old_seams.offset)

  @state.totals.joins += @patch.joins - gone.joins
  @state.totals.gaps += @patch.gaps - gone.gaps
  @state.totals.missing += @patch.missing - gone.missing
  @state.totals.samples = @state.next - @state.job.first - @state.totals.missing
}

// Replaces the series with one that has all the kept patches.
pub fn Draft.publish(edit self) {
  // A draft is never marked as ready while a power cut could lose any of its series or seams.
  claim before io.stage(_, _, _, _) {
    has_synced_file(old @series.target.name) and has_synced_file(old @seams.target.name)
  }

  Archive { folder, state: was, .. } = @archive
  if @state.totals != was.totals {
    @series.finish(was.series_bytes)
    @seams.finish(was.seams_bytes)
    if @state.next > was.next {
      @interim_seams.finish(was.seams_bytes)
    } else {
      io.remove("{folder}/interim.draft")
    }

    @state.series_bytes = @series.size
    @state.seams_bytes = @seams.size
    @state.seams_ending =
      last_lines(@seams.target, @seams.size, 1).map(line => "{line.utf8_lossy()}\n").join("")
    io.stage("{folder}/checkpoint.json", json.encode(@state), at: "{folder}/checkpoint.draft")
    io.sync(folder)
    io.rename("{folder}/checkpoint.draft", "{folder}/checkpoint.ready")
  }

  @settle()
}

spec fn has_synced_file(name: Str) -> Bool {
  any io.File.sync(synced) returned _ { synced.name == name }
}

pub fn Draft.settle(self) { settle_draft(@archive.folder) }

// In this order, seams.txt always lists every gap that series.txt has.
const replacements: List<(Text, Text)> = [
  ("interim.draft", "seams.txt"),
  ("series.draft", "series.txt"),
  ("seams.draft", "seams.txt"),
  ("checkpoint.ready", "checkpoint.json"),
]

// Puts a draft that's ready in the series' place, or removes one that isn't. If that's cut short,
// the next run carries it on.
fn settle_draft(folder: Path) {
  names = io.list_names(folder)
  is_ready = names.has("checkpoint.ready") and names.has("checkpoint.json")

  // A run that was killed may not have synced its last step.
  if is_ready { io.sync(folder) }
  for (draft, name) in replacements {
    if not names.has(draft) { continue }
    if is_ready {
      io.rename("{folder}/{draft}", "{folder}/{name}")
    } else {
      io.remove("{folder}/{draft}")
    }
  }

  if names.has("checkpoint.draft") { io.remove("{folder}/checkpoint.draft") }
}
