// Runs the operator's stream processor once, as a child process.
import error
import exec
import net
import system
import tasks
import ./records { Record, text_of }
import ./transcripts { Release, Transcript, goes_past }

pub const placeholder = `{start}`

// How long a processor has to clean up, between SIGTERM and SIGKILL.
pub const grace = 2s

const pipe_bytes = 64 << 10

pub data Processor { program: Setting, arguments: List<Text>, stall: Duration }

pub type End =
  // It exited with success, and all its output was good.
  | finished
  // `how` is what it did, as in "exited with code 3". It may have printed a record that was lost.
  | crashed(how: LogLine, has_printed: Bool)
  // The caller had seen enough.
  | not_wanted

pub data Interrupted {}

pub Interrupted is Shown {
  fn text(self) -> LogLine { "interrupted; run the same command to carry on" }
}

// Passes the records that are known to be whole, and weren't seen to be misnumbered, to
// `on_records`, until that returns false. When this returns, the processor and all that it started
// are gone.
pub fn Processor.run<E>(
  self,
  start: Int,
  on_records: fn(take List<Record>) -> Bool fails E,
) -> End {
  child = @launch(start)
  output = Exec.stream(child, :output) else panic("the output is a pipe")
  end = @follow(start, child, output, on_records) catch e {
    stop(child, output)
    fail e
  }

  stop(child, output)
  end
}

fn Processor.launch(self, start: Int) -> exec.Child {
  arguments = @arguments.map(word => word.replace(placeholder, "{start}"))

  // In a tree, whatever outlives a crashed script is killed, and so can't hold the pipe open.
  options = exec.Start { output: :pipe, error: :inherit, group: :tree(1s) }
  match exec.start(exec.any_program(@program, arguments), options) {
    :started(child) => child
    :not_runnable => fail error.other("can't run {@program}: it isn't a program")
    :failed(_) if tasks.is_canceled() => fail Interrupted {}
    :failed(cause) => fail error.other("can't run {@program}: {cause}")
  }
}

fn Processor.follow<E>(
  self,
  start: Int,
  child: exec.Child,
  output: net.ConnId,
  on_records: fn(take List<Record>) -> Bool fails E,
) -> End {
  // A partial last record is never passed on. What is passed on is the start of the output, in
  // whole lines, and it stops a whole record short of the end unless the processor has exited
  // with 0.
  claim before pass_on(release, _) {
    release.records.is_empty()
      or goes_past(release.printed, release.earlier + release.records)
      or (has_succeeded() and text_of(release.earlier + release.records) == release.printed)
  }

  claim if succeeds and result is :finished { has_succeeded() }

  var transcript = Transcript.new(start), chunk = List<u8>()
  var reading = @read_more(output, edit chunk, transcript)
  while reading is :more {
    invariant if reading is :closed { last Net.read returned :closed }

    if not pass_on(transcript.read(chunk), on_records) { return :not_wanted }
    reading = @read_more(output, edit chunk, transcript)
  }

  if reading is :broken(_) { @look_for_fall_back(output, edit transcript) }
  if not pass_on(transcript.take_whole(), on_records) { return :not_wanted }

  has_printed = transcript.has_seen_record
  crash = if reading is :broken(how) { some(how) } else { @wait_for_exit(child) }
  if crash is some(how) { return :crashed(how, has_printed) }
  last = transcript.finish() catch problem { return :crashed(problem.text(), has_printed) }
  if not last.records.is_empty() { _ = pass_on(last, on_records) }
  :finished
}

type Reading = more | closed | broken(how: LogLine)

// Reads the next chunk, unless the output has ended or had a bad line.
fn Processor.read_more(
  self,
  output: net.ConnId,
  edit chunk: List<u8>,
  transcript: Transcript,
) -> Reading {
  if transcript.problem is some(problem) { return :broken(problem.text()) }
  match read_chunk(output, edit chunk, @stall) {
    :ok(_) => :more
    :closed => :closed
    :timed_out | :canceled => :broken("printed nothing for {@stall}")
    :malformed => :broken("lost its output")
  }
}

// Misnumbered lines needn't be in order themselves, so it may be a line after the first bad one
// that falls back. Only a recent jump makes this wait for more output.
fn Processor.look_for_fall_back(self, output: net.ConnId, edit transcript: Transcript) {
  var chunk = List<u8>()
  while transcript.may_fall_back()
      and read_chunk(output, edit chunk, min(@stall, grace)) is :ok(_) {
    transcript.read_strays(chunk)
  }
}

fn read_chunk(output: net.ConnId, edit chunk: List<u8>, patience: Duration) -> Net.read {
  chunk.clear()
  chunk.reserve(pipe_bytes)
  read = tasks.limit_waits(patience, () => Net.read(output, edit chunk, pipe_bytes))
  if tasks.is_canceled() { fail Interrupted {} }
  read
}

// The output was read to its end, and the processor exited with 0.
spec fn has_succeeded() -> Bool {
  last Net.read returned :closed and exec.wait_for_end returned :exited(0)
}

// Every call of `on_records` goes through here, so that a claim can name it.
fn pass_on<E>(take release: Release, on_records: fn(take List<Record>) -> Bool fails E) -> Bool {
  on_records(release.records)
}

// Returns how it crashed, if it did.
fn Processor.wait_for_exit(self, child: exec.Child) -> LogLine? {
  waited = tasks.limit_waits(@stall, () => Exec.wait_without_reaping(child))
  if tasks.is_canceled() { fail Interrupted {} }
  if waited is not :exited { return "closed its output, but didn't exit" }
  had_leftovers = Exec.killed_leftovers(child)
  match exec.wait_for_end(child) {
    // They may have had more to print, so this can't be taken for the end of the input.
    :exited(0) if had_leftovers => fail error.other("{@program} exited, but left processes running")
    :exited(0) => none
    :exited(code) => "exited with code {code}"
    :killed(signal) => "was killed by signal {signal}"
    :gone | :timed_out => "ended in an unknown way"
  }
}

fn stop(child: exec.Child, output: net.ConnId) {
  // Closing the pipe first frees a processor that's blocked on writing to it.
  Net.close(output)
  _ = exec.stop(child, :term, grace)
}
