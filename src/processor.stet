// Runs the operator's stream processor once, as a child process.
import error
import exec
import net
import system
import tasks
import ./decoder { BadOutput, Decoder }
import ./jumps { Backlog }
import ./records { Record, text_of }

pub const placeholder = `{start}`

// How long a processor has to clean up, between SIGTERM and SIGKILL.
pub const grace = 2s

const pipe_bytes = 64 << 10

pub data Processor { program: Setting, arguments: List<Text>, stall: Duration }

pub type End =
  // It exited with success, and all its output was good.
  | finished
  // `how` is what it did, as in "exited with code 3". It may have printed a record that was lost.
  | crashed(how: LogLine, has_printed: Bool)
  // The caller had seen enough.
  | not_wanted

pub data Interrupted {}

pub Interrupted is Shown {
  fn text(self) -> LogLine { "interrupted; run the same command to carry on" }
}

// Passes the records that are known to be whole, and weren't seen to be misnumbered, to
// `on_records`, until that returns false. When this returns, the processor and all that it started
// are gone.
pub fn Processor.run<E>(
  self,
  start: Int,
  on_records: fn(take List<Record>) -> Bool fails E,
) -> End {
  child = @launch(start)
  output = Exec.stream(child, :output) else panic("the output is a pipe")
  end = @follow(start, child, output, on_records) catch e {
    stop(child, output)
    fail e
  }

  stop(child, output)
  end
}

fn Processor.launch(self, start: Int) -> exec.Child {
  arguments = @arguments.map(word => word.replace(placeholder, "{start}"))

  // In a tree, whatever outlives a crashed script is killed, and so can't hold the pipe open.
  options = exec.Start { output: :pipe, error: :inherit, group: :tree(1s) }
  match exec.start(exec.any_program(@program, arguments), options) {
    :started(child) => child
    :not_runnable => fail error.other("can't run {@program}: it isn't a program")
    :failed(_) if tasks.is_canceled() => fail Interrupted {}
    :failed(cause) => fail error.other("can't run {@program}: {cause}")
  }
}

fn Processor.follow<E>(
  self,
  start: Int,
  child: exec.Child,
  output: net.ConnId,
  on_records: fn(take List<Record>) -> Bool fails E,
) -> End {
  // A partial last record is never passed on. What is passed on is the start of the output, in
  // whole lines, and it stops a whole record short of the end unless the processor has exited
  // with 0.
  claim before pass_on(whole, earlier, printed, _) {
    whole.is_empty()
      or decoder.goes_past(printed, earlier + whole)
      or (has_succeeded() and text_of(earlier + whole) == printed)
  }

  claim if succeeds and result is :finished { has_succeeded() }

  spec var printed: [u8] = []
  spec var passed: [Record] = []
  var lines = Decoder.new(), backlog = Backlog.new(start), chunk = List<u8>()
  var crash: LogLine? = none
  loop {
    invariant text_of(passed + backlog.records) + lines.pending() == printed
    invariant decoder.shows_whole(printed, passed + backlog.records)

    read = read_chunk(output, edit chunk, @stall)
    if read is not :ok(_) {
      crash = match read {
        :ok(_) | :closed => none
        :timed_out | :canceled => "printed nothing for {@stall}"
        :malformed => "lost its output"
      }

      break
    }

    spec pending = lines.pending()
    var whole = List<Record>()
    lines.feed(chunk, edit whole) catch problem { crash = problem.text() }
    proof decoder.still_whole(printed, passed + backlog.records, pending, chunk, whole)
    spec printed += chunk
    spec decoded = passed + backlog.records + whole
    backlog.add(whole)
    sure = backlog.take_sure()
    spec earlier = passed
    spec passed += sure
    prove identical(passed + backlog.records, decoded)
    proof decoder.first_are_whole(printed, passed, backlog.records)
    if not pass_on(sure, proof_only(earlier), proof_only(printed), on_records) {
      return :not_wanted
    }

    if crash is not none {
      spec held = backlog.records
      look_for_fall_back(output, edit lines, edit backlog, min(@stall, grace))
      proof decoder.first_are_whole(printed, passed + backlog.records, held[backlog.records.size..])
      break
    }
  }

  rest = backlog.take_all()
  spec all_but_rest = passed
  spec passed += rest
  if not pass_on(rest, proof_only(all_but_rest), proof_only(printed), on_records) {
    return :not_wanted
  }

  has_printed = lines.has_seen_record()
  if (crash else @wait_for_exit(child)) is some(how) { return :crashed(how, has_printed) }
  last = lines.finish() catch problem { return :crashed(problem.text(), has_printed) }
  if last is some(record) {
    _ = pass_on([record], proof_only(passed), proof_only(printed), on_records)
  }

  :finished
}

fn read_chunk(output: net.ConnId, edit chunk: List<u8>, patience: Duration) -> Net.read {
  chunk.clear()
  chunk.reserve(pipe_bytes)
  read = tasks.limit_waits(patience, () => Net.read(output, edit chunk, pipe_bytes))
  if tasks.is_canceled() { fail Interrupted {} }
  read
}

// Misnumbered lines needn't be in order themselves, so it may be a line after the first bad one
// that falls back. Only a recent jump makes this wait for more output.
fn look_for_fall_back(
  output: net.ConnId,
  edit lines: Decoder,
  edit backlog: Backlog,
  patience: Duration,
) {
  claim identical(backlog.records, (old backlog).records[..backlog.records.size])

  var chunk = List<u8>()
  loop {
    strays = lines.skim(chunk) catch _ { return }
    for stray in strays { backlog.note_stray(stray) }
    if not backlog.has_doubt() or read_chunk(output, edit chunk, patience) is not :ok(_) { return }
  }
}

// The output was read to its end, and the processor exited with 0.
spec fn has_succeeded() -> Bool {
  last Net.read returned :closed and exec.wait_for_end returned :exited(0)
}

// Every call of `on_records` goes through here, so that a claim can name it. `earlier` is the
// records that have been passed on already, and `printed` is all the output that has been read.
fn pass_on<E>(
  take whole: List<Record>,
  _earlier: ProofOnly<List<Record>>,
  _printed: ProofOnly<List<u8>>,
  on_records: fn(take List<Record>) -> Bool fails E,
) -> Bool {
  on_records(whole)
}

// Returns how it crashed, if it did.
fn Processor.wait_for_exit(self, child: exec.Child) -> LogLine? {
  waited = tasks.limit_waits(@stall, () => Exec.wait_without_reaping(child))
  if tasks.is_canceled() { fail Interrupted {} }
  if waited is not :exited { return "closed its output, but didn't exit" }
  had_leftovers = Exec.killed_leftovers(child)
  match exec.wait_for_end(child) {
    // They may have had more to print, so this can't be taken for the end of the input.
    :exited(0) if had_leftovers => fail error.other("{@program} exited, but left processes running")
    :exited(0) => none
    :exited(code) => "exited with code {code}"
    :killed(signal) => "was killed by signal {signal}"
    :gone | :timed_out => "ended in an unknown way"
  }
}

fn stop(child: exec.Child, output: net.ConnId) {
  // Closing the pipe first frees a processor that's blocked on writing to it.
  Net.close(output)
  _ = exec.stop(child, :term, grace)
}
