// Tests of restarting after a crash, and of joining the outputs.
import server/scenarios { CommandResult, run_command }
import ./helpers/draws { InInput, Samples, Trouble }
import ./helpers/expectations { expect_true_series, truth }
import ./helpers/runs { brief, seams, series, with_tool }

test "a restart backs up until it agrees, and leaves no jolt" with scenarios {
  with_tool(() => {
    lifetime = truth(0, 20, memory: 7).size + 4  // It dies in the middle of sample 20's value.
    expect run_command("{brief} filter \{start} --memory 7 --lifetime {lifetime}")
      == CommandResult {
        stdout: "40 samples, 1 join, 0 gaps, 0 missing\n",
        stderr: """
          splice: the attempt from sample 0 exited with code 9
          splice: the attempt from sample 14 disagreed with the series
          splice: the attempt from sample 12 disagreed with the series

          """,
      }

    expect series() == truth(0, 40, memory: 7)
    expect seams() == "join 16 18 agreed=3 start=8\n"
  })
}

test "attempts that never agree are kept apart by a gap" with scenarios {
  (tolerance, expected) =
    each(("0.9", "gap 19 19 disagreement\n"), ("1", "join 16 18 agreed=3 start=14\n"))
  with_tool(() => {
    command = "{brief} --tolerance {tolerance} filter \{start} --drifts --lifetime 134"
    expect run_command(command).exit_code == 0 and seams() == expected
  })
}

test "samples that the processor leaves out are declared, and don't prevent a join" with scenarios {
  with_tool(() => {
    result = run_command("{brief} --first 10 filter \{start} --omit 10 --omit 17 --lifetime 56")
    expect result.stdout == "28 samples, 1 join, 2 gaps, 2 missing\n"
    expect seams() == "gap 10 10 skipped\ngap 17 17 skipped\njoin 15 18 agreed=3 start=13\n"
  })
}

test "crashes that a restart gets past leave no trace in the series" (trouble: Trouble)
    with scenarios {
  with_tool(() => {
    expect run_command("--tries 9 {trouble.arguments()}").exit_code == 0
    expect expect_true_series(40, trouble.memory, trouble.omitted)
      .all(sample => trouble.omitted.any(each => each == sample))
  })
}

test "whatever the processor does, only a declared disagreement has untrue values" (
  trouble: Trouble,
  poison: Samples,
) with scenarios {
  expect_only_true_values(trouble, poison)
}

test "deaths that happen to look like old age are a disagreement" with scenarios {
  trouble = Trouble {
    agree: 1,
    warm_up: 1,
    memory: 6,
    lifetimes: [60, 255, 0, 255, 0],
    omitted: [],
  }

  expect_only_true_values(trouble, [])
}

fn expect_only_true_values(trouble: Trouble, poison: [InInput]) {
  var arguments = "--tries 1 {trouble.arguments()}"
  for sample in poison { arguments.add(" --poison {sample}") }
  with_tool(() => {
    expect run_command(arguments).exit_code == 0

    // It takes a crash, a disagreement, and a death on each side of a probe to give up on agreeing.
    step = if trouble.lifetimes.size >= 5 { trouble.memory - 1 } else { 0 }
    _ = expect_true_series(40, trouble.memory, trouble.omitted, step)
  })
}
