// Decides which records of one attempt's output can be passed on, and when.
//
// The output is good up to its first bad line. Nothing from there on is kept, but those lines may
// still show that earlier ones were misnumbered.
import ./backlogs { Backlog }
import ./decoder { Decoder, Line }
import ./records { Record, text_of }

pub type BadOutput =
  | not_a_record(Text)
  | out_of_order(sample: Int, after: Int)
  | unfinished_line
  | endless_line

pub BadOutput is Shown {
  fn text(self) -> LogLine {
    match self {
      :not_a_record(line) => "printed {line}, which isn't a record"
      :out_of_order(sample, after) => "printed sample {sample} after sample {after}"
      :unfinished_line => "ended in the middle of a line"
      :endless_line => "printed too much without ending its line"
    }
  }
}

const quoted_bytes = 80  // How much of a bad line a message shows.

// The next records to pass on. For the claims, `earlier` is those that came before them, and
// `printed` is the output that has been read.
pub type Release {
  pub readonly records: List<Record>,
  pub readonly earlier: ProofOnly<List<Record>>,
  pub readonly printed: ProofOnly<List<u8>>,
}

pub type Transcript {
  max_line_bytes: Size,
  decoder: Decoder = Decoder.new(),
  backlog: Backlog,
  pub readonly problem: BadOutput? = none,  // What was wrong with the first bad line.
  pub readonly has_seen_record: Bool = false,
  // All the output that `read` has been given, and all the records that have been released.
  printed: ProofOnly<List<u8>> = proof_only([]),
  released: ProofOnly<List<Record>> = proof_only([]),
}
  // Up to a bad line, no byte is lost, repeated or changed.
  claim if @problem is none {
    text_of(@released + @backlog.records) + @decoder.unfinished_line == @printed
  }

  // Only `finish` releases a record that no other has followed.
  claim shows_whole(@printed, @released + @backlog.whole())
  claim @backlog.is_open() == (@problem is none)
  claim if @problem is none and @backlog.records.is_empty() { @released.is_empty() }

  // Output that never ends its line can't use up the memory.
  claim if @problem is none { @decoder.unfinished_line.size <= @max_line_bytes }

// Whether this output begins with the lines of `records`, and then the whole line of another.
pub spec fn goes_past(output: [u8], records: [Record]) -> Bool {
  any later: Record {
    (text_of(records) + later.line + ['\n']).is_prefix_of(output)
  }
}

spec fn shows_whole(output: [u8], records: [Record]) -> Bool {
  records.is_empty() or goes_past(output, records)
}

// Whether this release is all that has been released since `earlier`.
spec fn Transcript.has_released(self, release: Release, earlier: [Record]) -> Bool {
  identical(release.earlier, earlier)
    and identical(@released, earlier + release.records)
    and release.printed == @printed
}

// The usual limit has room for millions of values to a sample.
pub fn Transcript.new(start: Int, max_line_bytes: Size = 64 << 20) -> Transcript {
  Transcript { max_line_bytes, backlog: Backlog.new(start) }
}

// Takes the next chunk of output, and returns the records that it has put beyond doubt.
pub fn Transcript.read(edit self, chunk: [u8]) -> Release {
  require @problem is none
  claim @printed == old @printed + chunk and @has_released(result, old @released)
  claim shows_whole(@printed, @released)

  var at: Size = 0
  bad = @hold(chunk, edit at)
  sure = @take_sure()
  if bad is some(line) {
    @note_stray(line)
    @read_strays(chunk[at..])
  }

  sure
}

// Holds the chunk's good records. If it has a bad line, returns that, with `at` just past it.
fn Transcript.hold(edit self, chunk: [u8], edit at: Size) -> Line? {
  require @problem is none and at == 0

  bad = hold_good_lines(edit @decoder, chunk, edit at, edit @backlog)
  @printed = proof_only(@printed + chunk)
  proof all_but_last_are_whole(@printed, @released, @backlog.records)
  if not @backlog.records.is_empty() { @has_seen_record = true }
  if bad is some(line) {
    @problem = fault_of(line, @backlog)
  } else if @decoder.unfinished_line.size > @max_line_bytes {
    @problem = :endless_line
  }

  if @problem is not none { @backlog.drop_last() }
  bad
}

// Adds the chunk's lines to the backlog, up to the first bad one, which it returns.
fn hold_good_lines(
  edit decoder: Decoder,
  chunk: [u8],
  edit at: Size,
  edit backlog: Backlog,
) -> Line? {
  require backlog.is_open() and at == 0
  spec output = text_of(old backlog.records) + old decoder.unfinished_line + chunk
  claim backlog.is_open() and at <= chunk.size and backlog.records.size >= old backlog.records.size
  claim text_of(backlog.records).is_prefix_of(output)
  claim if result is none { text_of(backlog.records) + decoder.unfinished_line == output }

  loop {
    invariant at <= chunk.size
      and text_of(backlog.records) + decoder.unfinished_line + chunk[at..] == output

    match take (try decoder.next_line(chunk, edit at)) {
      :record(record) if backlog.is_in_order(record) => backlog.add(record)
      bad => return bad
    }
  }
}

fn fault_of(bad: Line, backlog: Backlog) -> BadOutput {
  match bad {
    :other(bytes) => :not_a_record(bytes.first_items(quoted_bytes).utf8_lossy())
    :record(record) =>
      :out_of_order(record.sample, backlog.records.last()?.sample else panic("a record came first"))
  }
}

// Whether the lines that follow the bad one could still show some records to be misnumbered.
pub fn Transcript.may_fall_back(self) -> Bool {
  @problem is not none and @decoder.unfinished_line.size <= @max_line_bytes and @backlog.has_doubt()
}

// Takes the next chunk of the output that follows the bad line.
pub fn Transcript.read_strays(edit self, chunk: [u8]) {
  require @problem is not none
  claim @printed == old @printed and identical(@released, old @released)

  // Those lines can only take records away.
  claim identical(@backlog.records, (old @backlog.records)[..@backlog.records.size])

  var at: Size = 0
  while @decoder.next_line(chunk, edit at) is some(line) { @note_stray(line) }
}

fn Transcript.note_stray(edit self, line: Line) {
  require @problem is not none

  spec held = @backlog.records
  @backlog.note_stray(line.sample())
  proof first_are_whole(@printed, @released + @backlog.records, held[@backlog.records.size..])
}

fn Transcript.take_sure(edit self) -> Release {
  claim @has_released(result, old @released) and shows_whole(@printed, @released)

  sure = Release { records: @backlog.take_sure(), earlier: @released, printed: @printed }
  @released = proof_only(@released + sure.records)
  proof first_are_whole(@printed, @released, @backlog.whole())
  sure
}

// Returns the rest of the records that another has followed. Only call this if no more output will
// be read.
pub fn Transcript.take_whole(edit self) -> Release {
  claim @printed == old @printed and @has_released(result, old @released)
  claim shows_whole(@printed, @released)

  whole = Release { records: @backlog.take_whole(), earlier: @released, printed: @printed }
  @released = proof_only(@released + whole.records)
  whole
}

// Returns the records that are left. Only call this if the processor exited with success.
pub fn Transcript.finish(take self) -> Release {
  require @problem is none
  claim if succeeds {
    identical(result.earlier, old @released) and result.printed == old @printed
  }

  claim if succeeds { text_of(result.earlier + result.records) == result.printed }

  if not @decoder.unfinished_line.is_empty() { fail BadOutput.unfinished_line }
  Release { records: @backlog.records, earlier: @released, printed: @printed }
}

// The first of some whole records are whole too.
proof fn first_are_whole(output: [u8], first: [Record], rest: [Record]) {
  require shows_whole(output, first + rest)
  claim shows_whole(output, first)

  if not rest.is_empty() { prove identical(rest, [rest[0]] + rest[1..]) }
}

proof fn all_but_last_are_whole(output: [u8], earlier: [Record], held: [Record]) {
  require text_of(earlier + held).is_prefix_of(output)
  require earlier.is_empty() or not held.is_empty()
  claim shows_whole(output, earlier + held[..max(held.size - 1, 0)])
}
