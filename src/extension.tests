// Tests of --extend, which run the real main on a simulated machine.
import server/scenarios { CommandResult }
import ./changing_filter { Input }
import ./runs {
  both_files, contents, expect_unbroken, finish, number, outline, range, splice, starts, usual,
  with_tool,
}

fn extend(input: Input, options: Str = usual) -> CommandResult {
  splice(input, "--extend {options}")
}

// Only a finished series can be filled, and this processor can't change it.
fn is_finished(options: Str = usual) -> Bool {
  splice(Input { end: 0 }, "--fill {options}").exit_code == 0
}

test "one command begins a series, and extends it as its input grows" with scenarios {
  totals = "2,000 samples, 1 join, 0 gaps, 0 missing\n"
  early = "splice: the processor's output now ends before the series does\n"
  troubled = Input { dies: [2500], left_out: range(2000, 2010) }
  with_tool(() => {
    expect extend(Input { end: 1000 }).stdout
      == "1,000 samples added\n1,000 samples, 0 joins, 0 gaps, 0 missing\n"
    expect splice(Input { end: 2000 }).stdout == "1,000 samples, 0 joins, 0 gaps, 0 missing\n"

    for (option, input, expected) in [
      ("--extend", Input { end: 2000 }, CommandResult { stdout: "1,000 samples added\n{totals}" }),
      ("--extend", Input { end: 2000 }, CommandResult { stdout: "0 samples added\n{totals}" }),
      ("--extend", Input { end: 1500 }, CommandResult { exit_code: 1, stderr: early }),
      ("--fill", troubled, CommandResult { stdout: "0 samples filled\n{totals}" }),
    ] {
      expect splice(input, "{option} {usual}") == expected
      expect contents("out/seams.txt") == "join 995 999 agreed=5 start=985\n"
      expect_unbroken(Input { end: 2000 })
    }

    result = extend(troubled)
    expect result.exit_code == 0
    expect result.stdout == "973 samples added\n2,973 samples, 2 joins, 2 gaps, 27 missing\n"
    expect contents("out/seams.txt") == """
      join 995 999 agreed=5 start=985
      join 1995 1999 agreed=5 start=1985
      gap 2000 2009 skipped
      gap 2499 2515 crash

      """

    both = extend(troubled, "--fill {usual}")
    expect both.exit_code == 2 and both.stdout == "" and starts() == []
  })
}

test "an unfinished series is finished, and only this run's samples are counted" with scenarios {
  with_tool(() => {
    expect splice(Input { dies: [20] }, "{usual} --max-skip 0").exit_code == 1
    expect extend(Input { end: 20 }).stdout
      == "1 sample added\n20 samples, 1 join, 0 gaps, 0 missing\n"
  })
}

test "an extension that exits with 1 before adding anything leaves the series finished"
    with scenarios {
  (end, input, why) = each(
    (40, Input { end: 39 }, "ends before the series does"),
    (40, Input { outage: range(0, 99) }, "--max-skip works, so the series wasn't extended"),
    (0, Input { outage: range(0, 99) }, "--max-skip works, so the series wasn't extended"),
    (0, Input { life: 0 }, "with --agree 5, so the series wasn't extended"),
  )
  with_tool(() => {
    finish(Input { end })
    before = (both_files(), contents("out/checkpoint.json"))
    result = extend(input)
    expect result.exit_code == 1 and result.stdout == "" and result.stderr.ends_with("{why}\n")
    expect (both_files(), contents("out/checkpoint.json")) == before and is_finished()
  })
}

test "an extension that exits with 1 later leaves it unfinished, for any run to carry on"
    with scenarios {
  with_tool(() => {
    finish(Input { end: 40 })
    result = extend(Input { dies: [60] }, "{usual} --max-skip 0")
    expect result.exit_code == 1 and not is_finished()
    expect result.stderr.ends_with(
      "splice: no start from sample 59 up to --max-skip works, so the series is unfinished\n"
    )
    finish(Input { end: 80 }, "{usual} {each("", "--extend")}")
    expect outline() == "join 35 39, join 54 58"
    expect_unbroken(Input { end: 80 })
  })
}

test "an extension that can't agree leaves out one sample, but only if the input has grown"
    with scenarios {
  (end, expected) = each((40, ""), (80, "gap 40 40 disagreement"))
  with_tool(() => {
    finish(Input { end: 40 })
    expect extend(Input { end, altered: [38] }).exit_code == 0
    expect outline() == expected and starts() == [25, 15, 0, 0]
  })
}

test "a series that's too short to be joined loses one sample, which a fill restores"
    with scenarios {
  (end, expected) =
    each((0, ""), (1, "gap 1 1 disagreement"), (4, "gap 4 4 disagreement"), (5, "join 0 4"))
  with_tool(() => {
    finish(Input { end })
    expect extend(Input { end }).stdout.starts_with("0 samples added") and outline() == ""
    expect extend(Input { end: 40 }).exit_code == 0 and outline() == expected
    finish(Input { end: 40 }, "--fill {usual}")
    expect_unbroken(Input { end: 40 })
  })
}

test "samples before a crash gap don't count toward a join after it" with scenarios {
  (end, expected) = each((40, "gap 40 40 disagreement"), (41, "join 36 40"))
  with_tool(() => {
    finish(Input { end, dies: [20] })
    expect extend(Input { end: 80, dies: [20] }).exit_code == 0
    expect outline() == "gap 19 35 crash, {expected}"
  })
}

test "a series that ends with a crash gap goes on with settled values, as soon as it can"
    with scenarios {
  (bad, later, expected) = each(
    (84, Input { dies: [84] }, "gap 83 99 crash"),
    (85, Input { dies: [85] }, "gap 84 99 crash, gap 100 100 crash"),
    (99, Input { dies: [99] }, "gap 98 99 crash, gap 100 114 crash"),
    (99, Input {}, "gap 98 99 crash"),
    (99, Input { settles: 30 }, "gap 98 99 crash"),
    (84, Input { dies: [84], settles: 15 }, "gap 83 99 crash, gap 100 114 crash"),
    (84, Input { dies: [84, 102] }, "gap 83 99 crash, gap 100 117 crash"),
  )
  input = Input { ..later, end: 200 }
  with_tool(() => {
    finish(Input { end: 100, dies: [bad] })
    before = both_files()
    expect extend(Input { ..input, end: 100 }).stdout.starts_with("0 samples added")
    expect extend(Input { end: 99 }).stderr.contains("ends before the series does")
    expect both_files() == before and is_finished()

    expect extend(input).exit_code == 0 and outline() == expected
    kept = range(number(expected, expected.words().count() - 2) + 1, 200)
    expect both_files().0 == before.0 + kept.map(sample => "{sample} {input.settles}\n").join("")
  })
}

test "one outage doesn't lengthen the crash gap that ended a series" with scenarios {
  (bad, more) = each((84, ""), (200, ""), (90, ", gap 100 105 crash"))
  from = each(0..8)
  with_tool(() => {
    finish(Input { end: 100, dies: [min(bad, 99)] })
    input = Input { end: 200, dies: [bad], outage: range(from, from + each(1, 3, 7, 20)) }
    expect extend(input).exit_code == 0 and outline().ends_with(" 99 crash{more}")
  })
}

test "values that two starts didn't agree on never follow the old crash gap" with scenarios {
  input = Input { end: 100, dies: [84], settles: 9999 }
  options = "{usual} --max-warm-up 10"
  with_tool(() => {
    finish(input, options)
    expect extend(Input { ..input, end: 200 }, options).exit_code == 0
    expect outline() == "gap 83 99 crash, gap 100 100 disagreement"
  })
}

test "a series that's only a gap still needs its warm-up" with scenarios {
  with_tool(() => {
    expect extend(Input { end: 10, dies: [0] }).stdout.ends_with("1 gap, 10 missing\n")
    expect extend(Input { end: 40, dies: [0] }).stdout.starts_with("24 samples added")
    expect outline() == "gap 0 9 crash, gap 10 15 crash"
  })
}

test "a series that ends with a disagreement needs no second one" with scenarios {
  input = Input { end: 41, altered: [38] }
  (life, expected) = each((99, "[0]"), (30, "[0, 0, 0, 41, 0, 0, 0, 21]"))
  with_tool(() => {
    finish(Input { end: 40 })
    expect extend(input).stdout.starts_with("0 samples added")
    expect extend(Input { ..input, end: 50, life }).stdout.starts_with("9 samples added")
    expect outline() == "gap 40 40 disagreement" and "{starts()}" == expected
  })
}

test "two gaps that touch stay together, and are filled together" with scenarios {
  input = Input { end: 200, dies: [90] }
  with_tool(() => {
    finish(Input { ..input, end: 100 })
    expect extend(input).exit_code == 0
    result = splice(input, "--fill {usual}")
    expect result.stdout.starts_with("0 samples filled")
    for gap in ["89 99", "100 105"] {
      expect result.stderr.contains("gap {gap} crash stays: its fill would need a crash gap")
    }

    finish(Input { end: 200 }, "--fill {usual}")
    expect outline() == "join 84 88, rejoin 106 110"
    expect_unbroken(Input { end: 200 })
  })
}
