// Tests of a processor that can't be joined, or whose input has become shorter.
import sim
import server/scenarios { run_command }
import ./helpers/draws { Few, InInput, Samples, Trouble }
import ./helpers/expectations {
  expect_ages_outside_gaps, expect_refused_as_unjoinable, is_rightly_refused, truth, values,
}
import ./helpers/runs { brief, seams, series, starts, with_tool }
import ./helpers/seam_lines { gaps }
import ./helpers/troubles { aging }

test "a processor that can never be joined leaves the series unfinished" with scenarios {
  (trouble, kept) = each(("--life 0", 0), ("--life 7", 6), ("--poison-from 0", 0))
  command = aging("--agree 5 --warm-up 10", 100, 0)
  with_tool(() => {
    for _ in 0..2 {
      expect_refused_as_unjoinable(run_command("{command} {trouble}"))
      expect seams() == ""
      expect_ages_outside_gaps(kept, 0)
    }
  })
}

test "a processor that only just prints enough to be joined leaves no gap" with scenarios {
  with_tool(() => {
    result = run_command(aging("--agree 5 --warm-up 10", 20, 0) + " --life 8")
    expect result.exit_code == 0 and result.stdout == "20 samples, 12 joins, 0 gaps, 0 missing\n"
  })
}

test "a short or empty input finishes, even after an outage" with scenarios {
  end = each(0, 1, 5, 7)
  command = aging("--agree 5 --warm-up 10", end, 0) + " --outage {each(0, 7)}"
  with_tool(() => {
    expect run_command(command).exit_code == 0 and seams() == ""
    expect_ages_outside_gaps(end, 0)
  })
}

test "bad input is only blamed if the processor has printed enough to be joined" (
  agree: Few,
  warm_up: Few,
  has_bad_sample: Bool,
) with scenarios {
  life = Sim.below(agree + 8)
  end = Sim.below(2 * agree + 9)
  bad = if has_bad_sample { Sim.below(end + 1) } else { end }
  command = aging("--tries 1 --agree {agree} --warm-up {warm_up}", end, 0)
  most_printed = min(life, max(bad, end - bad - 1))
  with_tool(() => {
    result = run_command("{command} --life {life} --poison {bad}")
    if most_printed < min(agree + 3, end) {
      expect_refused_as_unjoinable(result)
      expect gaps() == []
    } else {
      expect result.exit_code == 0 and gaps().size == if bad < end { 1 } else { 0 }
    }
  })
}

test "a last line counts as printed just once, whether or not the processor then dies"
    with scenarios {
  (bad, end, exit_code) = each((0, 8, 1), (0, 9, 0), (7, 9, 1), (8, 9, 0))
  command = aging("--agree 5 --warm-up {each(1, 10)}", end, 0)
  with_tool(() => {
    expect run_command("{command} --poison {bad}").exit_code == exit_code
  })
}

test "a long enough series from an earlier run shows that the processor can be joined"
    with scenarios {
  (bad, exit_code, expected) = each((7, 1, ""), (8, 0, "gap 7 39 crash\n"))
  command = aging("--tries 1 --agree 5 --warm-up 10", 40, 0)
    + " --poison {bad} --life 40"
    + " --life 0".repeat(99)
  with_tool(() => {
    expect run_command("--max-skip 0 {command}").exit_code == 1
    expect run_command(command).exit_code == exit_code and seams() == expected
  })
}

test "a refusal keeps an earlier gap that wasn't past bad input" with scenarios {
  command = aging("--tries 1 --agree 1 --warm-up 1", 40, 0)
  with_tool(() => {
    expect_refused_as_unjoinable(run_command("{command} --drifts --omit 1 --life 2"))
    expect seams() == "gap 1 1 disagreement\n" and values().keys() == [0, 2]
  })
}

test "a restart that ends early doesn't finish the series, even once none can agree"
    with scenarios {
  command = "{brief} --max-warm-up 2 filter \{start} --drifts --lifetime 134"
  with_tool(() => {
    result = run_command("{command} --ends 40 --ends 40 --ends 16")
    expect result.exit_code == 1 and result.stderr.contains("now ends before the series does")
    expect series() == truth(0, 19) and seams() == ""
  })
}

test "whichever attempt finds the input shorter than the series, that isn't its end" (
  trouble: Trouble,
  drifts: Bool,
  poison: Samples,
  shorter: InInput,
) with scenarios {
  good_runs = 1 + Sim.below(8)
  var command = "--tries 1 {trouble.arguments()}" + " --ends 40".repeat(good_runs)
  command.add(" --end {shorter} --poison-from 40 --enough {trouble.agree + 3}")
  if drifts { command.add(" --drifts") }
  for sample in poison { command.add(" --poison {sample}") }
  with_tool(() => {
    result = run_command(command)
    if is_rightly_refused(result) { return expect_refused_as_unjoinable(result) }
    last_kept = values().keys().last() else -1
    last_start = starts().last() else panic("it was run")
    if result.exit_code == 0 {
      expect starts().size <= good_runs or max(shorter, last_start) > last_kept
    } else {
      expect result.exit_code == 1 and result.stderr.contains("now ends before the series does")
      expect shorter <= last_kept
    }
  })
}
