import exec { FakeExec, FakeStreams, Script, Scripts }
import sim

with Exec, Scripts = FakeExec.new(), Net = FakeStreams.new()

fn filter() -> Processor {
  Processor { program: "filter", arguments: [`--from={start}`], stall: 1m }
}

// Returns the samples that were passed on, and how the run ended.
fn play(script: Script, wants_more: Bool = true) -> Text {
  Exec.register("filter", script)
  var samples = List<Int>()
  end = filter().run(7, whole => {
    for record in whole { samples.push(record.sample) }
    wants_more
  })

  match end {
    :finished => "{samples} finished"
    :crashed(how, _) => "{samples} {how}"
    :not_wanted => "{samples} not wanted"
  }
}

test "the processor is told where to start, and a clean run gives every record" {
  expect play(Script { steps: [:stdout("7 0\n8"), :sleep(59s), :stdout(" 0\n"), :sleep(59s)] })
    == "[7, 8] finished"
  expect Exec.calls == [["filter", "--from=7"]]
}

test "a crashed run's last record is dropped" {
  expect play(Script { code: 3, steps: [:stdout("7 0\n8 0.1\n")] }) == "[7] exited with code 3"
}

const printed = "7 0.125\n8 -30.5\n10 1e-10\n"

type Crash = exits | is_killed | vanishes | hangs | only_closes_output

test "wherever a run is cut off, and however it crashes, only true lines are passed on" {
  cut = printed[..each(0..=printed.size)]
  var script = Script { steps: [:stdout(cut + each("", "\n"))] }
  match each(Crash.all) {
    :exits => script.code = each(1, 141, 255)
    :is_killed => Exec.wait.answer_next(:killed(each(9, 11, 13, 15)))
    :vanishes => Exec.wait.answer_next(:closed)
    :hangs => script.steps.push(:sleep(24h))
    :only_closes_output => Exec.wait_without_reaping.answer_next(:timed_out)
  }

  Exec.register("filter", script)
  var passed = ""
  end = filter().run(7, whole => {
    for record in whole { passed.add("{record.line.utf8_lossy()}\n") }
    true
  })

  expect end is :crashed(_, _)
  expect printed.starts_with(passed) and passed.count("\n") >= cut.count("\n") - 1
}

// A pipe that breaks where it would have closed.
data BreakingPipe {}

BreakingPipe is Net {
  fn read(self, pipe: net.Conn, edit into: List<u8>, max_bytes: Int) -> Net.read {
    outcome = Net.read(pipe, edit into, max_bytes)
    if outcome is :closed { :malformed } else { outcome }
  }

  forward close,
    listen,
    listen_as,
    accept,
    connect,
    connect_public,
    write,
    write_pieces,
    write_counted,
    read_some,
    peek,
    write_some,
    wait_for_any,
    wait_for_close,
    bytes_written,
    unacked_bytes,
    peer_key,
    cancel_on_close,
    shutdown,
    cancel_holder,
    reset_on_close,
    is_open,
    keep_open,
    attach_to_task
}

test "output that's lost is a crash, even if the processor exits with 0" {
  with Net = BreakingPipe {} {
    expect play(Script { steps: [:stdout("7 0\n8 0.1\n")] }) == "[7] lost its output"
  }
}

test "bad output is a crash, whatever the exit code" {
  expect play(Script { steps: [:stdout("7 0\n8 0\n9 0.")] }) == "[7] ended in the middle of a line"
  expect play(Script { steps: [:stdout("7 0\n8 0\nout of memory\n9 0\n")] })
    == `[7] printed "out of memory", which isn't a record`
}

// Runs of sample numbers, with holes, strides and wrong numbers. None stands for any other line.
fn draw_numbers() -> List<Int?> {
  var numbers = List<Int?>(), next = 7
  stride = sim.one_of([1, 1, 3])
  for _ in 0..Sim.below(7) {
    next += sim.one_of([0, 0, 0, 5])
    offset = sim.one_of([0, 0, 0, -4, 50, 5000, 9000])
    for _ in 0..sim.one_of([1, 2, 3, 50, 98, 99, 100, 101]) {
      numbers.push(next + offset)
      next += stride
    }

    if Sim.below(8) == 0 { numbers.push(none) }
  }

  numbers
}

// The samples that README.md lets a run from sample 7 keep.
fn sound_samples(numbers: [Int?], has_crashed: Bool) -> List<Int> {
  var sound = List<Int>(), next = 7
  for i, number in numbers {
    sample = number else break
    later = numbers[i + 1..].first_items(100)
    is_whole = if later.is_empty() { not has_crashed } else { (later[0] else -1) > sample }
    if not is_whole or later.any(other => next <= (other else -1) < sample) { break }
    sound.push(sample)
    next = sample + 1
  }

  sound
}

test "just the lines before the first bad one, or a jump that falls back, are passed on" (
  has_crashed: Bool,
) {
  numbers = draw_numbers()
  lines = numbers.map(number => if number is some(sample) { "{sample} 0\n" } else { "oops\n" })
  var script = Script { code: if has_crashed { 1 } else { 0 } }
  for block in lines.chunks(sim.one_of([1, 7, 1000])) {
    script.steps += [:stdout(block.join("")), :sleep(1s)]
  }

  expect play(script).starts_with("{sound_samples(numbers, has_crashed)} ")
}

test "a processor that hangs after a bad line is only waited for after a jump, and not for long" {
  (first, waited) = each((7, 0), (8, 2))
  began = Clock.monotonic()
  expect play(Script { steps: [:stdout("{first} 0\n9 0\noops\n"), :sleep(24h)] })
    == "[{first}] printed oops, which isn't a record"
  expect (Clock.monotonic() - began).seconds() == waited
}

test "a processor that hangs is killed" {
  hung = Script { steps: [:stdout("7 0\n8 0\n"), :sleep(24h)], ignores_signals: true }
  expect play(hung) == "[7] printed nothing for 60s"
  expect Exec.signals.has(:kill)
}

test "a processor that's no longer wanted is stopped" {
  expect play(Script { steps: [:stdout("7 0\n8 0\n"), :sleep(24h)] }, false) == "[7] not wanted"
  expect Exec.signals.has(:term)
}

test "a program that can't be run hasn't crashed" {
  expect play(Script { runnable: false }) fails error.Error { .. }
}
