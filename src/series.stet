// The final series, a batch at a time, since months of it don't fit in memory.
import ./records { Record, Sample, text_of }

// Why some samples are missing.
pub type Reason =
  | crash         // The processor couldn't get past them, or was warming up afterward.
  | disagreement  // No two starts agreed on what follows, so it may not have settled.
  | skipped       // The processor itself left them out.

pub data Gap { first: Int, last: Int, reason: Reason }

// The attempt that began at `start` agreed on `agreed` samples, from `first` to `last`. What
// follows `last` is that attempt's.
pub data Join { first: Int, last: Int, agreed: Int, start: Int }

pub spec fn Gap.covers(self, sample: Int) -> Bool { @first <= sample <= @last }

// The part of the series that accounts for the samples in `from..next`.
pub type Batch {
  pub readonly from: Int,
  pub readonly next: Int,
  pub readonly join: Join? = none,
  pub readonly records: List<Record> = [],
  pub readonly gaps: List<Gap> = [],
}
  claim @from <= @next
  claim every record in @records { @from <= record.sample < @next }
  claim every gap in @gaps { @from <= gap.first <= gap.last < @next }

  // Sample numbers strictly increase.
  claim every i in 1..@records.size { @records[i - 1].sample < @records[i].sample }

  // Every missing sample falls in a declared gap.
  claim every sample in @from..@next {
    (any record in @records { record.sample == sample })
      or (any gap in @gaps { gap.covers(sample) })
  }

  // The gaps are in order, and don't overlap.
  claim every i in 1..@gaps.size { @gaps[i - 1].last < @gaps[i].first }

  // No gap hides a sample that's there.
  claim every gap in @gaps {
    every record in @records { not gap.covers(record.sample) }
  }

pub fn Batch.new(from: Int) -> Batch { Batch { from, next: from } }

// Begins a batch that carries on from a join.
pub fn Batch.after_join(from: Int, join: Join) -> Batch { Batch { from, next: from, join } }

pub fn Batch.is_empty(self) -> Bool {
  claim if result { @records.is_empty() and @gaps.is_empty() }

  @next == @from
}

// Adds a record. Any samples that it passes over become a gap with this reason.
pub fn Batch.keep(edit self, take record: Record, reason: Reason) {
  require record.sample >= @next
  claim identical(@records, old @records + [old record])
  claim @from == old @from and @join == old @join and @next == (old record).sample + 1

  @skip_to(record.sample, reason)
  @next = record.sample + 1
  @records.push(record)
}

// Declares that the samples before `next` that aren't accounted for yet are missing.
pub fn Batch.skip_to(edit self, next: Int, reason: Reason) {
  require next >= @next
  claim identical(@records, old @records)
  claim @from == old @from and @join == old @join and @next == next

  if next > @next { @gaps.push(Gap { first: @next, last: next - 1, reason }) }
  @next = next
}

// The batch's lines of series.txt.
pub fn Batch.series_lines(self) -> List<u8> {
  claim result == text_of(@records)

  var lines = List<u8>()
  for record in @records {
    lines.extend(record.line)
    lines.push('\n')
  }

  lines
}

// The batch's lines of seams.txt. A seam is a join or a gap.
pub fn Batch.seam_lines(self) -> Text {
  claim result.bytes == join_text(@join) + @gaps.flat_map(gap => gap_text(gap))

  var lines = ""
  if @join is some(join) { lines.add(join.line()) }
  for gap in @gaps { lines.add(gap.line()) }
  lines
}

pub fn Join.line(self) -> Text { @line_named("join") }

// A rejoin leads from a fill's output back to the old series.
pub fn Join.rejoin_line(self) -> Text { @line_named("rejoin") }

fn Join.line_named(self, name: Str) -> Text {
  "{name} {@first} {@last} agreed={@agreed} start={@start}\n"
}

pub fn Gap.line(self) -> Text { "gap {@first} {@last} {@reason.name}\n" }

// These are the two kinds of line that README.md shows.
spec fn join_text(join: Join?) -> [u8] {
  some(Join { first, last, agreed, start }) = join else return []
  "join {first} {last} agreed={agreed} start={start}\n".bytes
}

spec fn gap_text(gap: Gap) -> [u8] { "gap {gap.first} {gap.last} {gap.reason.name}\n".bytes }

// A line of seams.txt that has been read back. A rejoin counts as a join.
pub type Seam = gap(Gap) | join(last: Int)

// seams.txt is in order of this sample.
pub fn Seam.last(self) -> Int {
  match self {
    :gap(gap) => gap.last
    :join(last) => last
  }
}

pub fn parse_seam(line: [u8]) -> Seam? {
  match (try line.utf8()).words().list() {
    ["gap", first, last, reason] => :gap(Gap {
      first: try Sample.of(try first.to_int()),
      last: try Sample.of(try last.to_int()),
      reason: try Reason.from_name(reason),
    })
    ["join" | "rejoin", _, last, _, _] => :join(try last.to_int())
    else => none
  }
}

// What the series ends with. It's only a gap if the input ended there.
pub type Ending =
  | sample
  | disagreement_gap
  // `from` is where it begins, with any crash gaps that touch it, and `input_from` is --first.
  | crash_gap(from: Int, input_from: Int)

// What a restart needs to know about the end of the series.
//
// A segment is a part of the series whose attempts are all joined to one another. The first begins
// the series, and another begins after each crash or disagreement gap.
pub data Position {
  next: Int,           // The first sample that isn't accounted for.
  origin: Int,         // Where the attempt that began the last segment was started.
  tail: List<Record>,  // The records that a join has to agree with, or none if the series is empty.
  ending: Ending = :sample,
}

// Where a new crash gap would begin, counting any that it would touch.
pub fn Position.first_lost(self) -> Int {
  if @ending is :crash_gap(from, _) { from } else { @next }
}

// Moves to the end of the next batch, and keeps a tail of `count` records.
pub fn Position.advance(edit self, batch: Batch, count: Size) {
  @next = batch.next
  @tail.extend(batch.records.last_items(count))
  if @tail.size > count { @tail.remove_range(0, @tail.size - count) }
}
