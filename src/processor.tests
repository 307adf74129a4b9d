import exec { FakeExec, FakeStreams, Script, Scripts }

with Exec, Scripts = FakeExec.new(), Net = FakeStreams.new()

fn filter() -> Processor {
  Processor { program: "filter", arguments: [`--from={start}`], stall: 1m }
}

// Returns the samples that were passed on, and how the run ended.
fn play(script: Script, wants_more: Bool = true) -> Text {
  Exec.register("filter", script)
  var samples = List<Int>()
  end = filter().run(7, whole => {
    for record in whole { samples.push(record.sample) }
    wants_more
  })

  match end {
    :finished => "{samples} finished"
    :crashed(how) => "{samples} {how}"
    :not_wanted => "{samples} not wanted"
  }
}

test "the processor is told where to start, and a clean run gives every record" {
  expect play(Script { steps: [:stdout("7 0\n8"), :sleep(59s), :stdout(" 0\n"), :sleep(59s)] })
    == "[7, 8] finished"
  expect Exec.calls == [["filter", "--from=7"]]
}

test "a crashed run's last record is dropped" {
  expect play(Script { code: 3, steps: [:stdout("7 0\n8 0.1\n")] }) == "[7] exited with code 3"
}

test "bad output is a crash, whatever the exit code" {
  expect play(Script { steps: [:stdout("7 0\n8 0\n9 0.")] }) == "[7] ended in the middle of a line"
  expect play(Script { steps: [:stdout("7 0\n8 0\nout of memory\n9 0\n")] })
    == `[7] printed "out of memory", which isn't a record`
}

test "a processor that hangs is killed" {
  hung = Script { steps: [:stdout("7 0\n8 0\n"), :sleep(24h)], ignores_signals: true }
  expect play(hung) == "[7] printed nothing for 60s"
  expect Exec.signals.has(:kill)
}

test "a processor that's no longer wanted is stopped" {
  expect play(Script { steps: [:stdout("7 0\n8 0\n"), :sleep(24h)] }, false) == "[7] not wanted"
  expect Exec.signals.has(:term)
}

test "a program that can't be run hasn't crashed" {
  expect play(Script { runnable: false }) fails error.Error { .. }
}
