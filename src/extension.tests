// Tests of --extend, which run the real main on a simulated machine.
import server/scenarios { CommandResult }
import ./changing_filter { Input }
import ./runs {
  both_files, contents, expect_unbroken, finish, outline, range, splice, starts, usual, with_tool,
}

fn extend(input: Input, options: Str = usual) -> CommandResult {
  splice(input, "--extend {options}")
}

// Only a finished series can be filled, and this processor can't change it.
fn is_finished(options: Str = usual) -> Bool {
  splice(Input { end: 0 }, "--fill {options}").exit_code == 0
}

test "one command begins a series, and extends it as its input grows" with scenarios {
  totals = "2,000 samples, 1 join, 0 gaps, 0 missing\n"
  early = "splice: the processor's output now ends before the series does\n"
  troubled = Input { dies: [2500], left_out: range(2000, 2010) }
  with_tool(() => {
    expect extend(Input { end: 1000 }).stdout
      == "1,000 samples added\n1,000 samples, 0 joins, 0 gaps, 0 missing\n"
    expect splice(Input { end: 2000 }).stdout == "1,000 samples, 0 joins, 0 gaps, 0 missing\n"

    for (option, input, expected) in [
      ("--extend", Input { end: 2000 }, CommandResult { stdout: "1,000 samples added\n{totals}" }),
      ("--extend", Input { end: 2000 }, CommandResult { stdout: "0 samples added\n{totals}" }),
      ("--extend", Input { end: 1500 }, CommandResult { exit_code: 1, stderr: early }),
      ("--fill", troubled, CommandResult { stdout: "0 samples filled\n{totals}" }),
    ] {
      expect splice(input, "{option} {usual}") == expected
      expect contents("out/seams.txt") == "join 995 999 agreed=5 start=985\n"
      expect_unbroken(Input { end: 2000 })
    }

    result = extend(troubled)
    expect result.exit_code == 0
    expect result.stdout == "973 samples added\n2,973 samples, 2 joins, 2 gaps, 27 missing\n"
    expect contents("out/seams.txt") == """
      join 995 999 agreed=5 start=985
      join 1995 1999 agreed=5 start=1985
      gap 2000 2009 skipped
      gap 2499 2515 crash

      """

    both = extend(troubled, "--fill {usual}")
    expect both.exit_code == 2 and both.stdout == "" and starts() == []
  })
}

test "an unfinished series is finished, and only this run's samples are counted" with scenarios {
  with_tool(() => {
    expect splice(Input { dies: [20] }, "{usual} --max-skip 0").exit_code == 1
    expect extend(Input { end: 20 }).stdout
      == "1 sample added\n20 samples, 1 join, 0 gaps, 0 missing\n"
  })
}

test "an extension that exits with 1 before adding anything leaves the series finished"
    with scenarios {
  (end, input, why) = each(
    (40, Input { end: 39 }, "ends before the series does"),
    (40, Input { outage: range(0, 99) }, "--max-skip works, so the series wasn't extended"),
    (0, Input { outage: range(0, 99) }, "--max-skip works, so the series wasn't extended"),
    (0, Input { life: 0 }, "with --agree 5, so the series wasn't extended"),
  )
  with_tool(() => {
    finish(Input { end })
    before = (both_files(), contents("out/checkpoint.json"))
    result = extend(input)
    expect result.exit_code == 1 and result.stdout == "" and result.stderr.ends_with("{why}\n")
    expect (both_files(), contents("out/checkpoint.json")) == before and is_finished()
  })
}

test "an extension that exits with 1 later leaves it unfinished, for any run to carry on"
    with scenarios {
  with_tool(() => {
    finish(Input { end: 40 })
    result = extend(Input { dies: [60] }, "{usual} --max-skip 0")
    expect result.exit_code == 1 and not is_finished()
    expect result.stderr.ends_with(
      "splice: no start from sample 59 up to --max-skip works, so the series is unfinished\n"
    )
    finish(Input { end: 80 }, "{usual} {each("", "--extend")}")
    expect outline() == "join 35 39, join 54 58"
    expect_unbroken(Input { end: 80 })
  })
}

test "an extension that can't agree leaves out one sample, but only if the input has grown"
    with scenarios {
  (end, expected) = each((40, ""), (80, "gap 40 40 disagreement"))
  with_tool(() => {
    finish(Input { end: 40 })
    expect extend(Input { end, altered: [38] }).exit_code == 0
    expect outline() == expected and starts() == [25, 15, 0, 0]
  })
}

test "a series that's too short to be joined loses one sample, which a fill restores"
    with scenarios {
  (end, expected) =
    each((0, ""), (1, "gap 1 1 disagreement"), (4, "gap 4 4 disagreement"), (5, "join 0 4"))
  with_tool(() => {
    finish(Input { end })
    expect extend(Input { end }).stdout.starts_with("0 samples added") and outline() == ""
    expect extend(Input { end: 40 }).exit_code == 0 and outline() == expected
    finish(Input { end: 40 }, "--fill {usual}")
    expect_unbroken(Input { end: 40 })
  })
}

test "samples before a crash gap don't count toward a join after it" with scenarios {
  (end, expected) = each((40, "gap 40 40 disagreement"), (41, "join 36 40"))
  with_tool(() => {
    finish(Input { end, dies: [20] })
    expect extend(Input { end: 80, dies: [20] }).exit_code == 0
    expect outline() == "gap 19 35 crash, {expected}"
  })
}
