// Tests of the warm-up after bad input, and of the limit on a processor that never settles.
import server/scenarios { run_command }
import ./helpers/draws { Few, InInput, Samples }
import ./helpers/expectations { expect_settled_after_crash_gaps, truth, values }
import ./helpers/runs { brief, seams, series, with_tool }
import ./helpers/troubles { aging }

test "the warm-up after a gap grows until two starts agree, or up to its limit" with scenarios {
  (limit, settled, reason) = each(("", 13, "crash"), ("--max-warm-up 4", 7, "disagreement"))
  with_tool(() => {
    expect run_command("{brief} {limit} filter \{start} --poison 0 --memory 7").exit_code == 0
    expect series() == truth(settled, 40, memory: 7) and seams() == "gap 0 {settled - 1} {reason}\n"
  })
}

test "a gap is a disagreement if two starts didn't agree on what follows it" with scenarios {
  (limit, settles, reason) = each(("--max-warm-up 10", 9999, "disagreement"), ("", 3, "crash"))
  command = aging("--agree 5 --warm-up 10 {limit}", 3000, settles)
  with_tool(() => {
    result = run_command("{command} --poison 100")
    expect result.exit_code == 0 and result.stdout == "2,983 samples, 0 joins, 1 gap, 17 missing\n"
    expect seams() == "gap 99 115 {reason}\n"
  })
}

test "only settled values follow a crash gap" (
  agree: Few,
  warm_up: Few,
  growth: Few,
  settles: InInput,
  first_bad: InInput,
  more_bad: Samples,
) with scenarios {
  options = "--tries 1 --agree {agree} --warm-up {warm_up} --max-warm-up {warm_up * growth}"
  var command = "{aging(options, 90, settles)} --poison {first_bad}"
  for sample in more_bad { command.add(" --poison {sample}") }
  with_tool(() => {
    expect run_command(command).exit_code == 0
    expect_settled_after_crash_gaps(settles)
  })
}

test "values that only one attempt gave never follow a crash gap" with scenarios {
  command = aging("--tries 1 --agree 3 --warm-up 2", 40, 2)
  fluke = each(1..12)
  with_tool(() => {
    expect run_command("{command} --poison 20 --fluke {fluke}").exit_code == 0
    expect_settled_after_crash_gaps(2)
  })
}

test "a processor that never settles leaves the series for a run with --max-warm-up"
    with scenarios {
  command = aging("--agree 5 --warm-up 10", 3000, 9999) + " --poison 100"
  with_tool(() => {
    result = run_command(command)
    expect result.exit_code == 1 and result.stdout == ""
    for part in ["never settled after sample 100", "--tolerance", "--max-warm-up"] {
      expect result.stderr.contains(part)
    }

    expect values().keys() == List.filled_by(99, sample => sample) and seams() == ""

    later = run_command("--max-warm-up 10 {command}")
    expect later.exit_code == 0 and later.stdout == "2,983 samples, 0 joins, 1 gap, 17 missing\n"
    expect seams() == "gap 99 115 disagreement\n"
  })
}

test "input that ends soon after a bad sample ends the series with a gap" with scenarios {
  with_tool(() => {
    result = run_command(aging("--agree 5 --warm-up 10", 3000, 50) + " --poison 2970")
    expect result.exit_code == 0 and result.stdout == "2,969 samples, 0 joins, 1 gap, 31 missing\n"
    expect seams() == "gap 2969 2999 crash\n"
  })
}

// The later the bad sample, the more the warm-up has doubled before the search for a gap begins.
test "starts that never agree cost at most 100 warm-ups, wherever the bad input is" (
  offset: u8,
  more_bad: Samples,
  is_too_long: Bool,
) with scenarios {
  next = Int(offset) + 3
  end = next + if is_too_long { 201 } else { 200 }
  var command = aging("--tries 1 --agree 3 --warm-up 2", end, 9999) + " --poison {next + 1}"
  for distance in more_bad { command.add(" --poison {next + 1 + distance}") }
  with_tool(() => {
    expect run_command(command).exit_code == if is_too_long { 1 } else { 0 }
    expect seams() == if is_too_long { "" } else { "gap {next} {end - 1} crash\n" }
    expect values().size == next
  })
}

test "a long warm-up may end the series if two starts agree by the end of the input"
    with scenarios {
  (end, exit_code, expected) = each((480, 0, "gap 299 479 crash\n"), (440, 1, ""))
  with_tool(() => {
    result = run_command(aging("--agree 3 --warm-up 1", end, 100) + " --poison 300")
    expect result.exit_code == exit_code and seams() == expected
  })
}
