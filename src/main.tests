// Tests of the command line. The other tests of the whole program are in end_to_end/, by subject.
import server/scenarios { CommandResult, run_command }
import ./end_to_end/helpers/expectations { truth }
import ./end_to_end/helpers/runs { brief, seams, series, starts, with_tool }

test "a processor that doesn't crash is run once" with scenarios {
  with_tool(() => {
    for _ in 0..2 {
      expect run_command("{brief} filter \{start}")
        == CommandResult { stdout: "40 samples, 0 joins, 0 gaps, 0 missing\n" }
    }

    expect series() == truth(0, 40) and seams() == "" and starts() == [0]
  })
}

test "a wrong command line is refused" with scenarios {
  (arguments, message) = each(
    ("filter 0", `has to contain {start}`),
    (`--agree 0 filter {start}`, "--agree"),
    (`--tolerance -1 filter {start}`, "can't be negative"),
    (`--max-warm-up 1 filter {start}`, "--warm-up is above --max-warm-up"),
  )
  with_tool(() => {
    result = run_command("{brief} {arguments}")
    expect result.exit_code == 2 and result.stderr.contains(message) and starts() == []
  })
}
