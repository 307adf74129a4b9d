// Tests of signals, kills, power cuts, a failing disk, and several runs at once.
import tasks
import unix
import server/scenarios { power_loss, read_file, run_command, set_disk_fault, start_command, wait }
import ./helpers/expectations { expect_true_series, truth }
import ./helpers/runs { brief, seams, series, starts, with_tool }

test "after a kill, a power cut or a failing disk, the same command finishes the series"
    with scenarios {
  command = "{brief} filter \{start} --end 12 --omit 2 --lifetime 45"
  with_tool(() => {
    simulate(() => { _ = run_command(command) })
    expect run_command(command).exit_code == 0
    power_loss()
    expect expect_true_series(12) == [2]
  })
}

test "a run that's stopped is carried on with a join, from its last checkpoint" with scenarios {
  (signal, expected) = each(
    (unix.SignalKind.term, "join 9 11 agreed=3 start=7\n"),
    (unix.SignalKind.int, "join 9 11 agreed=3 start=7\n"),
    (unix.SignalKind.hup, "join 9 11 agreed=3 start=7\n"),
    (unix.SignalKind.kill, "join 7 9 agreed=3 start=5\n"),  // The checkpoints are at 5 and 11 s.
  )
  command = "{brief} filter \{start} --slow"
  with_tool(() => {
    first = start_command(command)
    wait(13.8s)
    first.signal(signal)
    expect first.wait_for_exit(5s) != 0
    expect run_command(command).exit_code == 0
    expect series() == truth(0, 40) and seams() == expected
  })
}

test "a crash saves a checkpoint, and a start that got nowhere waits for --pause" with scenarios {
  command = "{brief} --pause 1h filter \{start} --lifetime 134 --lifetime 0"
  with_tool(() => {
    first = start_command(command)
    wait(59m)
    expect starts() == [0, 14]
    first.signal(each(unix.SignalKind.term, :kill))
    expect first.wait_for_exit(5s) != 0 and starts() == [0, 14]
    power_loss()

    expect run_command(command).exit_code == 0
    expect series() == truth(0, 40) and seams() == "join 16 18 agreed=3 start=14\n"
  })
}

test "of several runs at once in one folder, only one writes" with scenarios {
  with_tool(() => {
    results = tasks.map_index(3, _ => run_command("{brief} filter \{start} --slow"))
    expect results.count(result => result.exit_code == 0) == 1
    expect results.count(result => result.stderr.contains("another splice is using")) == 2
    expect series() == truth(0, 40) and starts() == [0]
  })
}

// Signals a run on a slow disk. It has to save all that it had written, and say how to carry on.
fn expect_clean_stop(command: Str, after: Duration, signal: unix.SignalKind) {
  set_disk_fault(:slow(100ms))
  stopped = start_command(command)
  wait(after)
  stopped.signal(signal)
  expect stopped.wait_for_exit(5s) is not none
  expect stopped.stdout().contains("missing") or stopped.stderr().contains("run the same command")
  checkpoint = read_file("out/checkpoint.json") else panic("it was saved")
  expect checkpoint.contains("\"series_bytes\":{series().size},")
  set_disk_fault(:ok)
}

test "a signal that comes during a checkpoint doesn't lose it" with scenarios {
  with_tool(
    () => expect_clean_stop("{brief} filter \{start} --lifetime 134", 100ms * each(10..16), :term)
  )
}

test "whenever a signal comes, all that was written is saved, and the same command carries on"
    with scenarios {
  command = "{brief} --pause 200ms filter \{start} --omit 5 --lifetime 134 --lifetime 0"
  after = 50ms * each(1..60)
  with_tool(() => {
    expect_clean_stop(command, after, each(unix.SignalKind.term, :int, :hup))
    expect run_command(command).exit_code == 0 and expect_true_series(40) == [5]
  })
}
