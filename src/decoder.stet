// Turns the bytes of one attempt's output into records that can be trusted to be whole.
//
// A newline doesn't show that a record is whole. If a processor dies after "7 0.1" of "7 0.125", a
// crash handler or an awk further down its pipeline may still end the line. So each record is held
// back until another follows it, or the processor exits with success.
import ./records { Record, Sample, text_of }

pub type Decoder {
  max_line_bytes: Size,
  unfinished_line: List<u8> = [],
  held: Record? = none,
  unread: List<u8> = [],  // What `feed` left of its chunk, from a bad line on.
}

pub type BadOutput =
  | not_a_record(Text)
  | out_of_order(sample: Int, after: Int)
  | unfinished_line
  | endless_line

pub BadOutput is Shown {
  fn text(self) -> LogLine {
    match self {
      :not_a_record(line) => "printed {line}, which isn't a record"
      :out_of_order(sample, after) => "printed sample {sample} after sample {after}"
      :unfinished_line => "ended in the middle of a line"
      :endless_line => "printed too much without ending its line"
    }
  }
}

const quoted_bytes = 80  // How much of a bad line a message shows.

// What has been fed, and not yet released.
pub spec fn Decoder.pending(self) -> [u8] { @held_text() + @unfinished_line }

spec fn Decoder.held_text(self) -> [u8] {
  if @held is some(record) { record.line + ['\n'] } else { [] }
}

// Whether this output begins with the lines of `records`, and then the whole line of another.
pub spec fn goes_past(output: [u8], records: [Record]) -> Bool {
  any later: Record {
    (text_of(records) + later.line + ['\n']).is_prefix_of(output)
  }
}

pub spec fn shows_whole(output: [u8], records: [Record]) -> Bool {
  records.is_empty() or goes_past(output, records)
}

// Records stay whole as more output comes, and shows more to be whole.
pub proof fn still_whole(
  output: [u8],
  earlier: [Record],
  pending: [u8],
  chunk: [u8],
  more: [Record],
) {
  require text_of(earlier) + pending == output
  require shows_whole(output, earlier) and shows_whole(pending + chunk, more)
  claim shows_whole(output + chunk, earlier + more)
}

// The first of some whole records are whole too.
pub proof fn first_are_whole(output: [u8], first: [Record], rest: [Record]) {
  require shows_whole(output, first + rest)
  claim shows_whole(output, first)

  if not rest.is_empty() { prove identical(rest, [rest[0]] + rest[1..]) }
}

// The usual limit has room for millions of values to a sample.
pub fn Decoder.new(max_line_bytes: Size = 64 << 20) -> Decoder { Decoder { max_line_bytes } }

// Adds to `whole` the records that this chunk shows to be whole. If it fails, those that came
// before the bad line have been added, and what follows can only be skimmed.
pub fn Decoder.feed(edit self, chunk: [u8], edit whole: List<Record>) {
  spec output = text_of(old whole) + (old self).pending() + chunk

  // No byte is lost, repeated or changed, wherever the chunks are cut.
  claim if succeeds { text_of(whole) + @pending() == output }
  claim identical(whole, old whole) or goes_past(output, whole)

  // Output that never ends its line can't use up the memory.
  claim if succeeds { @unfinished_line.size <= old @max_line_bytes }

  var rest = chunk
  while rest.find('\n') is some(end) {
    invariant text_of(whole) + @pending() + rest == output
    invariant identical(whole, old whole) or @held is not none

    released = @end_line(rest[..end]) catch e {
      @unread = copy rest
      fail e
    }

    @unfinished_line.clear()
    if take released is some(record) { whole.push(record) }
    rest = rest[end + 1..]
  }

  @unfinished_line.extend(rest)
  if @unfinished_line.size > @max_line_bytes { fail BadOutput.endless_line }
}

fn Decoder.end_line(edit self, ending: [u8]) -> Record? {
  if @unfinished_line.is_empty() { return @accept_line(ending) }
  @accept_line(@unfinished_line + ending)
}

// Holds this line's record, and returns the one before it.
fn Decoder.accept_line(edit self, line: [u8]) -> Record? {
  // A record is only released once a later one has taken its place.
  claim if succeeds and result is some(released) {
    @held is some(later) and later.line == line and later.sample > released.sample
  }

  record = records.parse(line)
    else fail BadOutput.not_a_record(line.first_items(quoted_bytes).utf8_lossy())

  if @held is some(before) and record.sample <= before.sample {
    fail BadOutput.out_of_order(record.sample, before.sample)
  }

  replace(edit @held, record)
}

// Takes the place of `feed` once that has failed. Returns the sample of each further line, from the
// bad one on, or none for a line that isn't a record.
pub fn Decoder.skim(edit self, chunk: [u8]) -> List<Sample?> {
  if @unfinished_line.size > @max_line_bytes { fail BadOutput.endless_line }
  bytes = replace(edit @unread, []) + chunk
  var samples = List<Sample?>(), rest = bytes[..]
  while rest.find('\n') is some(end) {
    samples.push(records.parse(replace(edit @unfinished_line, []) + rest[..end])?.sample)
    rest = rest[end + 1..]
  }

  @unfinished_line.extend(rest)
  samples
}

pub fn Decoder.has_seen_record(self) -> Bool { @held is not none }

// Returns the last record. Only call this if the processor exited with success.
pub fn Decoder.finish(take self) -> Record? {
  if not @unfinished_line.is_empty() { fail BadOutput.unfinished_line }
  @held
}
