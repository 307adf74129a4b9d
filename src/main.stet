// splice --out FOLDER --agree N [OPTIONS] PROGRAM ARGUMENT...
import cli
import error
import exec
import io
import sockets
import tasks
import ./archive { Archive, Draft, Job, Purpose, Totals }
import ./attempts { Count, Rule }
import ./filler
import ./planning/planner { Erratic }
import ./planning/searches { NeverSettled, Stuck }
import ./planning/situations { Policy, no_limit }
import ./processor { Interrupted, Processor }
import ./records { Sample }
import ./supervisor { NotSeenToWork, Supervisor }

// An attempt only gets records that have been shown to be whole.
claim before attempts.Attempt.offer(_, _) inside processor.pass_on { true }

// Nothing else adds to an unfinished series, so these functions' claims cover every line of it.
claim never uses io.Appender.add except [Archive.add]
claim never uses Archive.add except [Supervisor.attempt]

// Runs a stream processor, restarts it whenever it crashes, and joins its outputs where they agree.
data Options {
  out: cli.File,                // where to write series.txt and seams.txt
  agree: Count,                 // how many consecutive samples have to agree at a join
  tolerance: Tolerance = 0.0,   // how far apart two values may be, and still agree
  first: Sample = 0,            // the number of the first sample
  warm_up: Count = 1000,        // how many samples before the overlap to restart, at first
  max_warm_up: Count?,          // the longest warm-up to try
  tries: Count = 3,             // how many times to try a start that gets nowhere
  max_skip: Size = 10_000_000,  // how far ahead to look for a start that works
  pause: Duration = 1s,         // how long to wait between tries of the same start
  stall: Stall?,                // treat this long without output as a crash
  fill: Bool,                   // try to fill the gaps of a finished series
  extend: Bool,                 // carry a finished series on to the new end of its input
  program: cli.Setting,         // the processor
  arguments: cli.Rest,          // its arguments, where {start} stands for the sample to start at
}
  where warm_up <= (max_warm_up else no_limit), "--warm-up is above --max-warm-up",
    not (extend and fill), "--extend can't be used with --fill",
    arguments.texts().any(word => word.contains(processor.placeholder)),
    "one of the processor's arguments has to contain \{start}"

Options is cli.Cli {
  out as "-o --out FOLDER", program as "PROGRAM", arguments as "ARGUMENT"
}

type Tolerance = F64 where 0.0 <= it <= F64.max_value(), "can't be negative"
type Stall = Duration where it > 0s, "has to be longer than 0s"

fn splice(options: Options) -> Totals {
  claim if not options.fill { Draft.open never called }

  rule = Rule { agree: options.agree, tolerance: options.tolerance }
  arguments = options.arguments.texts()
  runner = Supervisor {
    processor: Processor {
      program: options.program.setting(),
      arguments,
      stall: options.stall else forever,
    },
    rule,
    policy: Policy {
      warm_up: options.warm_up,
      max_warm_up: options.max_warm_up else no_limit,
      tries: options.tries,
      max_skip: options.max_skip,
    },
    pause: options.pause,
  }

  var command: List<Text> = [options.program.text()]
  command += arguments
  job = Job { command, first: options.first, rule }
  if options.fill { return fill(runner, options.out.path(), job) }
  purpose: Purpose = if options.extend { :extend } else { :run }
  var output = tasks.uncanceled(forever, () => Archive.open(options.out.path(), job, purpose))
  samples_before = output.totals().samples
  if options.extend or not output.is_finished() { complete(runner, edit output) }
  added = output.totals().samples - samples_before
  if options.extend {
    Console.print("{added.with_noun("sample", "samples")} added")
  }

  output.totals()
}

fn complete(runner: Supervisor, edit output: Archive) {
  // An open series is only added to, so an extension can't change or lose what it had.
  claim never uses files except [
    files.read,
    io.Appender.add,
    io.Appender.sync,
    Archive.save,
    exec.start,
  ]

  runner.complete(edit output) catch e {
    if e is Interrupted(_) { output.save() }
    fate: LogLine = match e {
      Stuck(_) | NotSeenToWork(_) if output.is_finished() => "wasn't extended"
      Stuck(_) | NotSeenToWork(_) => "is unfinished"
      NeverSettled(_) => "stops before {output.next()}; {settling_advice()}"
      Erratic(_) => "stops before {output.next()}; run the same command to carry on"
      else => fail e
    }

    fail error.other("{e}, so the series {fate}")
  }
}

fn settling_advice() -> LogLine {
  "carry on with a short enough --max-warm-up, or use a new folder and a larger --tolerance"
}

fn fill(runner: Supervisor, folder: Path, job: Job) -> Totals {
  draft = tasks.uncanceled(forever, () => Draft.open(folder, job))
  samples_before = draft.totals().samples
  totals = filler.fill_gaps(runner, draft)
  gained = totals.samples - samples_before
  Console.print("{gained.with_noun("sample", "samples")} filled")
  totals
}

fn run(options: Options) -> u8 {
  totals = splice(options) catch e { return io.report(1, "splice: {e}") }
  samples = totals.samples.with_noun("sample", "samples")
  joins = totals.joins.with_noun("join", "joins")
  gaps = totals.gaps.with_noun("gap", "gaps")
  Console.print("{samples}, {joins}, {gaps}, {totals.missing.with_commas()} missing")
  0
}

pub fn main() -> u8 {
  options = cli.read<Options>("splice") catch e { return cli.report(e) }

  // A signal cancels the work, which then has to stop the processor and save a checkpoint.
  (exit_code, received) =
    sockets.until_signal([:int, :term, :hup], processor.grace + 10s, () => run(options))
  if received is some(signal) { Signals.exit_with_signal(signal) }
  exit_code
}
