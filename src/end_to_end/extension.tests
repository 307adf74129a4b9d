// Tests of --extend.
import sim
import tasks
import unix
import server/scenarios {
  CommandResult, power_loss, run_command, set_disk_fault, start_command, wait,
}
import ./helpers/changing_filter { Input, Line }
import ./helpers/draws { VeryFew, draw_samples }
import ./helpers/fill_model { Model }
import ./helpers/runs {
  both_files, command, contents, expect_unbroken, finish, lines_of, number, outline, range, seams,
  set_input, splice, starts, usual, with_tool,
}
import ./helpers/seam_lines { Seam, missing_samples, read_seams }

fn extend(input: Input, options: Str = usual) -> CommandResult {
  splice(input, "--extend {options}")
}

// Only a finished series can be filled, and this processor can't change it.
fn is_finished(options: Str = usual) -> Bool {
  splice(Input { end: 0 }, "--fill {options}").exit_code == 0
}

test "one command begins a series, and extends it as its input grows" with scenarios {
  totals = "2,000 samples, 1 join, 0 gaps, 0 missing\n"
  early = "splice: the processor's output now ends before the series does\n"
  troubled = Input { dies: [2500], left_out: range(2000, 2010) }
  with_tool(() => {
    expect extend(Input { end: 1000 }).stdout
      == "1,000 samples added\n1,000 samples, 0 joins, 0 gaps, 0 missing\n"
    expect splice(Input { end: 2000 }).stdout == "1,000 samples, 0 joins, 0 gaps, 0 missing\n"

    for (option, input, expected) in [
      ("--extend", Input { end: 2000 }, CommandResult { stdout: "1,000 samples added\n{totals}" }),
      ("--extend", Input { end: 2000 }, CommandResult { stdout: "0 samples added\n{totals}" }),
      ("--extend", Input { end: 1500 }, CommandResult { exit_code: 1, stderr: early }),
      ("--fill", troubled, CommandResult { stdout: "0 samples filled\n{totals}" }),
    ] {
      expect splice(input, "{option} {usual}") == expected
      expect seams() == "join 995 999 agreed=5 start=985\n"
      expect_unbroken(Input { end: 2000 })
    }

    result = extend(troubled)
    expect result.exit_code == 0
    expect result.stdout == "973 samples added\n2,973 samples, 2 joins, 2 gaps, 27 missing\n"
    expect seams() == """
      join 995 999 agreed=5 start=985
      join 1995 1999 agreed=5 start=1985
      gap 2000 2009 skipped
      gap 2499 2515 crash

      """

    both = extend(troubled, "--fill {usual}")
    expect both.exit_code == 2 and both.stdout == "" and starts() == []
  })
}

test "an unfinished series is finished, and only this run's samples are counted" with scenarios {
  with_tool(() => {
    expect splice(Input { dies: [20] }, "{usual} --max-skip 0").exit_code == 1
    expect extend(Input { end: 20 }).stdout
      == "1 sample added\n20 samples, 1 join, 0 gaps, 0 missing\n"
  })
}

test "a series from another command, --first, --agree or --tolerance isn't extended"
    with scenarios {
  other = each(
    command("--extend {usual}") + " --another-argument",
    command("--extend {usual} --first 1"),
    command("--extend --agree 4 --warm-up 10"),
    command("--extend {usual} --tolerance 0.1"),
  )
  refusal = `splice: "out" has a series from another command, --first, --agree or --tolerance`
  with_tool(() => {
    finish(Input { end: 40 })
    before = (both_files(), contents("out/checkpoint.json"))
    set_input(Input { end: 80 })
    expect run_command(other) == CommandResult { exit_code: 1, stderr: "{refusal}\n" }
    expect (both_files(), contents("out/checkpoint.json")) == before and starts() == []
  })
}

test "an extension that exits with 1 before adding anything leaves the series finished"
    with scenarios {
  (end, input, why) = each(
    (40, Input { end: 39 }, "ends before the series does"),
    (40, Input { outage: range(0, 99) }, "--max-skip works, so the series wasn't extended"),
    (0, Input { outage: range(0, 99) }, "--max-skip works, so the series wasn't extended"),
    (0, Input { life: 0 }, "with --agree 5, so the series wasn't extended"),
  )
  with_tool(() => {
    finish(Input { end })
    before = (both_files(), contents("out/checkpoint.json"))
    result = extend(input)
    expect result.exit_code == 1 and result.stdout == "" and result.stderr.ends_with("{why}\n")
    expect (both_files(), contents("out/checkpoint.json")) == before and is_finished()
  })
}

test "an extension that exits with 1 later leaves it unfinished, for any run to carry on"
    with scenarios {
  with_tool(() => {
    finish(Input { end: 40 })
    result = extend(Input { dies: [60] }, "{usual} --max-skip 0")
    expect result.exit_code == 1 and not is_finished()
    expect result.stderr.ends_with(
      "splice: no start from sample 59 up to --max-skip works, so the series is unfinished\n"
    )
    finish(Input { end: 80 }, "{usual} {each("", "--extend")}")
    expect outline() == "join 35 39, join 54 58"
    expect_unbroken(Input { end: 80 })
  })
}

test "an extension that can't agree leaves out one sample, but only if the input has grown"
    with scenarios {
  (end, expected) = each((40, ""), (80, "gap 40 40 disagreement"))
  with_tool(() => {
    finish(Input { end: 40 })
    expect extend(Input { end, altered: [38] }).exit_code == 0
    expect outline() == expected and starts() == [25, 15, 0, 0]
  })
}

test "a series that's too short to be joined loses one sample, which a fill restores"
    with scenarios {
  (end, expected) =
    each((0, ""), (1, "gap 1 1 disagreement"), (4, "gap 4 4 disagreement"), (5, "join 0 4"))
  with_tool(() => {
    finish(Input { end })
    expect extend(Input { end }).stdout.starts_with("0 samples added") and outline() == ""
    expect extend(Input { end: 40 }).exit_code == 0 and outline() == expected
    finish(Input { end: 40 }, "--fill {usual}")
    expect_unbroken(Input { end: 40 })
  })
}

test "samples before a crash gap don't count toward a join after it" with scenarios {
  (end, expected) = each((40, "gap 40 40 disagreement"), (41, "join 36 40"))
  with_tool(() => {
    finish(Input { end, dies: [20] })
    expect extend(Input { end: 80, dies: [20] }).exit_code == 0
    expect outline() == "gap 19 35 crash, {expected}"
  })
}

test "a series that ends with a crash gap goes on with settled values, as soon as it can"
    with scenarios {
  (bad, later, expected) = each(
    (84, Input { dies: [84] }, "gap 83 99 crash"),
    (85, Input { dies: [85] }, "gap 84 99 crash, gap 100 100 crash"),
    (99, Input { dies: [99] }, "gap 98 99 crash, gap 100 114 crash"),
    (99, Input {}, "gap 98 99 crash"),
    (99, Input { settles: 30 }, "gap 98 99 crash"),
    (84, Input { dies: [84], settles: 15 }, "gap 83 99 crash, gap 100 114 crash"),
    (84, Input { dies: [84, 102] }, "gap 83 99 crash, gap 100 117 crash"),
  )
  input = Input { ..later, end: 200 }
  with_tool(() => {
    finish(Input { end: 100, dies: [bad] })
    before = both_files()
    expect extend(Input { ..input, end: 100 }).stdout.starts_with("0 samples added")
    expect extend(Input { end: 99 }).stderr.contains("ends before the series does")
    expect both_files() == before and is_finished()

    expect extend(input).exit_code == 0 and outline() == expected
    kept = range(number(expected, expected.words().count() - 2) + 1, 200)
    expect both_files().0 == before.0 + kept.map(sample => "{sample} {input.settles}\n").join("")
  })
}

test "one outage doesn't lengthen the crash gap that ended a series" with scenarios {
  (bad, more) = each((84, ""), (200, ""), (90, ", gap 100 105 crash"))
  from = each(0..8)
  with_tool(() => {
    finish(Input { end: 100, dies: [min(bad, 99)] })
    input = Input { end: 200, dies: [bad], outage: range(from, from + each(1, 3, 7, 20)) }
    expect extend(input).exit_code == 0 and outline().ends_with(" 99 crash{more}")
  })
}

test "values that two starts didn't agree on never follow the old crash gap" with scenarios {
  input = Input { end: 100, dies: [84], settles: 9999 }
  options = "{usual} --max-warm-up 10"
  with_tool(() => {
    finish(input, options)
    expect extend(Input { ..input, end: 200 }, options).exit_code == 0
    expect outline() == "gap 83 99 crash, gap 100 100 disagreement"
  })
}

test "a start that only just lives to be compared isn't tried forever" with scenarios {
  input = Input { end: 100, dies: [84], settles: 9999 }
  with_tool(() => {
    finish(input)
    expect extend(Input { ..input, end: 108, life: 21 }).exit_code == 0
    expect outline() == "gap 83 99 crash, gap 100 100 disagreement"
  })
}

test "a series that's only a gap still needs its warm-up" with scenarios {
  with_tool(() => {
    expect extend(Input { end: 10, dies: [0] }).stdout.ends_with("1 gap, 10 missing\n")
    expect extend(Input { end: 40, dies: [0] }).stdout.starts_with("24 samples added")
    expect outline() == "gap 0 9 crash, gap 10 15 crash"
  })
}

test "a series that ends with a disagreement needs no second one" with scenarios {
  input = Input { end: 41, altered: [38] }
  (life, expected) = each((99, "[0]"), (30, "[0, 0, 0, 41, 0, 0, 0, 21]"))
  with_tool(() => {
    finish(Input { end: 40 })
    expect extend(input).stdout.starts_with("0 samples added")
    expect extend(Input { ..input, end: 50, life }).stdout.starts_with("9 samples added")
    expect outline() == "gap 40 40 disagreement" and "{starts()}" == expected
  })
}

test "two gaps that touch stay together, and are filled together" with scenarios {
  input = Input { end: 200, dies: [90] }
  with_tool(() => {
    finish(Input { ..input, end: 100 })
    expect extend(input).exit_code == 0
    result = splice(input, "--fill {usual}")
    expect result.stdout.starts_with("0 samples filled")
    for gap in ["89 99", "100 105"] {
      expect result.stderr.contains("gap {gap} crash stays: its fill would need a crash gap")
    }

    finish(Input { end: 200 }, "--fill {usual}")
    expect outline() == "join 84 88, rejoin 106 110"
    expect_unbroken(Input { end: 200 })
  })
}

// Each search's last bad start works when it's tried again.
test "starts that keep failing and then working get no gap, and the same command carries on"
    with scenarios {
  options = "{usual} --tries 1"
  with_tool(() => {
    finish(Input { end: 40 })
    result = extend(Input { end: 80, outage: [0, 1, 5, 7, 8, 12] }, options)
    expect result.exit_code == 1 and outline() == ""
    expect result.stderr.ends_with(
      "splice: starts keep failing and then working, so the series stops before 40;"
        + " run the same command to carry on\n"
    )

    expect extend(Input { end: 80 }, options).exit_code == 0 and outline() == "join 35 39"
  })
}

test "a second night doesn't get round the limit on a processor that never settles" with scenarios {
  input = Input { end: 2800, dies: [1000], settles: 1_000_000 }
  with_tool(() => {
    expect extend(Input { ..input, end: 1900 }).stdout
      == "999 samples added\n999 samples, 0 joins, 1 gap, 901 missing\n"
    before = both_files()
    result = extend(input)
    expect outline() == "gap 999 1899 crash" and both_files() == before
    expect result.exit_code == 1 and result.stdout == "" and is_finished()
    expect result.stderr.contains(
      "never settled after sample 1000, so the series stops before 1900"
    )

    expect extend(input, "{usual} --max-warm-up 100").stdout
      == "899 samples added\n1,898 samples, 0 joins, 2 gaps, 902 missing\n"
    expect outline() == "gap 999 1899 crash, gap 1900 1900 disagreement"
  })
}

fn expect_refused_as_silent(input: Input, options: Str = usual) {
  before = both_files()
  result = extend(input, options)
  expect both_files().1 == before.1 and both_files().0 == before.0
  expect result.exit_code == 1 and result.stdout == "" and is_finished(options)
  expect result.stderr.contains("splice: the processor printed nothing")
}

test "an outage that lasts through an extension doesn't turn the night into a gap" with scenarios {
  input = Input { end: 2800, dies: [1000], settles: 1_000_000 }
  with_tool(() => {
    finish(Input { ..input, end: 1900 })
    finish(input, "--extend {usual} --max-warm-up 100")
    expect_refused_as_silent(Input { end: 3700, dies: range(0, 3700) })
  })
}

fn true_output(input: Input) -> List<Line> { Input { ..input, dies: [], life: none }.output(0).0 }

// The rules that must hold of a series whose lines each end with the number of their run.
// Returns the sample after its end.
fn expect_sound(input: Input, agree: Int) -> Int {
  series = lines_of("out/series.txt")
  listed = read_seams()
  samples = series.map(line => number(line))
  missing = missing_samples(listed)
  expect samples.is_sorted() and listed.map(seam => seam.last).is_sorted()
  expect (samples + missing).sorted() == range(0, samples.size + missing.size)

  truth = true_output(input)
  for i, line in series {
    (whole, run) = line.cut('.')
    earlier = listed.filter(seam => seam.last < samples[i])
    if not earlier.any(seam => seam.kind is :gap(:disagreement)) {
      expect truth.any(printed => "{printed.sample} {printed.value}" == whole)
    }

    if i == 0 or run == series[i - 1].cut('.').1 { continue }
    is_break = earlier.any(
      seam => seam.kind is :gap(:crash | :disagreement) and seam.first == samples[i - 1] + 1
    )
    expect is_break
      or earlier.has(Seam { kind: :join, first: samples[i - agree], last: samples[i - 1] })
  }

  samples.size + missing.size
}

test "night after night, whatever the processor does, a series only grows, and stays sound" (
  agree: VeryFew,
  warm_up: VeryFew,
  is_limited: Bool,
) with scenarios {
  set_time_limit(120s)
  options = "--agree {agree} --warm-up {warm_up} --tolerance 0.1 --tries 1"
    + if is_limited { " --max-warm-up 4" } else { "" }
  with_tool(() => {
    var input = Input {
      end: 0,
      settles: sim.one_of([0, 2, 9, 99]),
      left_out: draw_samples(sim.one_of([0, 4, 20]), 60),
      stride: sim.one_of([1, 1, 2]),
    }

    finish(input, options)
    var was_finished = true, finished_end = 0, series_end = 0
    for night in 1..=6 {
      input.end += Sim.below(sim.one_of([3, 12, 25]))
      input.dies.retain(_ => Sim.below(4) > 0)
      if Sim.below(2) == 0 { input.dies.push(input.end - 1 - Sim.below(8)) }
      input.life = if Sim.below(4) == 0 { some(Sim.below(30)) } else { none }
      outage = Sim.below(20)
      input.outage = range(outage, outage + Sim.below(6))
      input.fraction = ".0{night}"

      before = both_files()
      result = extend(input, options)
      (series, seams) = both_files()
      expect series.starts_with(before.0) and seams.starts_with(before.1)

      // A sample past the series' end that now kills is new input, even if it was left out before.
      has_grown = input.end > finished_end or input.output(series_end).1 != 0
      expect has_grown or both_files() == before
      series_end = expect_sound(input, agree)
      if result.exit_code == 0 {
        added = (series.count("\n") - before.0.count("\n")).with_noun("sample", "samples")
        now = Model {
          agree,
          warm_up,
          series: lines_of("out/series.txt"),
          seams: lines_of("out/seams.txt"),
        }

        expect result.stdout == "{added} added\n{now.totals()}"
        (was_finished, finished_end) = (true, input.end)
      } else {
        if result.stderr.contains("ends before the series does") {
          // The bad input that ended the series is now left out.
          expect (true_output(input).last()?.sample else -1) + 1 < series_end
        } else if result.stderr.contains("printed nothing") {
          expect was_finished and both_files() == before
          for attempt, start in starts() {
            expect input.outage.has(attempt) or input.output(start).0.is_empty()
          }
        } else {
          expect result.stderr.contains("never printed enough") and series.count("\n") < agree + 2
        }

        was_finished = was_finished and both_files() == before
      }

      expect is_finished(options) == was_finished
    }
  })
}

// How many samples are in the crash gaps that follow the series' last sample and other seams.
fn lost_at_end() -> Int {
  last_kept = lines_of("out/series.txt").last().map(line => number(line)) else -1
  var lost = 0
  for seam in reverse read_seams() {
    if seam.kind is not :gap(:crash) or seam.first < last_kept { break }
    lost += seam.last + 1 - seam.first
  }

  lost
}

test "however short the nights, a processor that never settles loses at most 100 warm-ups" (
  agree: VeryFew,
  warm_up: VeryFew,
  is_limited: Bool,
) with scenarios {
  set_time_limit(120s)
  options = "--agree {agree} --warm-up {warm_up} --tries 1"
    + if is_limited { " --max-warm-up {80 * warm_up}" } else { "" }
  limit = 19 + 100 * warm_up
  with_tool(() => {
    var input = Input { end: limit - Sim.below(sim.one_of([4, 60])), dies: [20], settles: 9999 }
    finish(input, "--agree {agree} --warm-up {warm_up} --tries 1")
    longest_night = sim.one_of([1, 3, 40])
    for _ in 0..6 {
      input.end += Sim.below(longest_night + 1)
      if Sim.below(12) == 0 { input.dies = [] }
      before = both_files()
      result = extend(input, options)
      expect lost_at_end() <= 100 * warm_up
      if result.exit_code != 0 {
        expect result.exit_code == 1 and result.stderr.contains("never settled")
        expect input.end > limit and both_files() == before
      }
    }
  })
}

test "a night of one sample doesn't get round the limit, even with --max-warm-up" with scenarios {
  input = Input { end: 1019, dies: [20], settles: 9999 }
  with_tool(() => {
    finish(input)
    for end in [1020, 1021] {
      finish(Input { ..input, end }, "--extend {usual} --max-warm-up 10")
      expect outline() == "gap 19 1018 crash, gap 1019 1019 disagreement"
    }
  })
}

// The hole is in the warm-up that the extension begins with.
test "a night that's shorter than a hole doesn't get round the limit" with scenarios {
  (settles, exit_code) = each((9999, 1), (0, 0))
  input = Input { end: 1019, dies: [20], settles: 9999, stride: 2 }
  with_tool(() => {
    finish(Input { ..input, end: 1017 })
    expect extend(Input { ..input, settles }).exit_code == exit_code
  })
}

test "only crash gaps that touch count together, and only toward a new one" with scenarios {
  input = Input { end: 1600, dies: range(20, 1500) + [1590] }
  with_tool(() => {
    for _ in 0..2 { finish(Input { ..input, end: 1510 }, "--extend {usual}") }
    finish(Input { ..input, end: 1510, dies: [], settles: 9999 }, "--extend {usual}")
    for end in [1515, 1600] { finish(Input { ..input, end }, "--extend {usual}") }
    finish(Input { ..input, end: 1700, settles: 9999 }, "--extend {usual}")
    expect outline()
      == "gap 19 1509 crash, gap 1510 1514 crash, gap 1589 1599 crash, gap 1600 1699 crash"
  })
}

test "however a series ends, a processor that prints nothing leaves it as it was" (
  agree: VeryFew,
  warm_up: VeryFew,
  tries: VeryFew,
) with scenarios {
  options = "--agree {agree} --warm-up {warm_up} --tries {tries}"
  input = Input { end: sim.one_of([0, 2, 40, 40, 40]), dies: range(sim.one_of([30, 39, 40]), 40) }
  with_tool(() => {
    finish(input, options)
    if Sim.below(3) == 0 {
      finish(Input { ..input, end: input.end + 1, altered: [39] }, "--extend {options}")
    }

    old_end = expect_sound(Input { ..input, end: input.end + 1 }, agree)
    end = old_end + sim.one_of([0, 1, 2, 30, 2000])
    silent = Input { end, life: 0 }
    if end > old_end { return expect_refused_as_silent(silent, options) }

    // It needs no gap, so it's only refused if it has to join a series that's too short.
    before = both_files()
    result = extend(silent, options)
    expect both_files() == before and not result.stderr.contains("printed nothing")
    expect result.exit_code
      == if not outline().contains("gap") and 0 < old_end < agree + 2 { 1 } else { 0 }
  })
}

test "one sample from any attempt lets an extension declare its gap" with scenarios {
  input = each(Input { end: 80, dies: range(40, 80) }, Input { end: 80, dies: range(26, 80) })
  with_tool(() => {
    finish(Input { end: 40 })
    expect extend(input).exit_code == 0 and outline() == "gap 40 79 crash"
  })
}

// The search doubles its distance, so an outage often takes it to just before the bad sample.
test "wherever one outage falls, and however short the processor's life, it begins no gap" (
  agree: VeryFew,
  tries: VeryFew,
  ends_with_gap: Bool,
  is_mended: Bool,
) with scenarios {
  set_time_limit(120s)
  options = "--agree {agree} --warm-up {sim.one_of([2, 10, 100])} --tries {tries}"
  doublings = 1 + Sim.below(6)
  bad = 100 + (1 << doublings) + Sim.below(4)
  outage = Sim.below(2 * tries + 1)
  input = Input {
    end: bad + 1 + Sim.below(40),
    settles: 0,
    dies: if ends_with_gap and not is_mended { [bad, 97] } else { [bad] },
    life: sim.one_of([4 * agree + 4, 40, 999]),
  }

  // The samples before the bad one, after a night with these failed attempts.
  var kept = List<List<Text>>()
  for failed in [range(0, 0), range(outage, (doublings + 2) * tries + Sim.below(3))] {
    with_tool(() => {
      finish(Input { end: 100, settles: 0, dies: if ends_with_gap { [97] } else { [] } }, options)
      finish(Input { ..input, outage: failed }, "--extend {options}")
      kept.push(lines_of("out/series.txt").filter(line => number(line) < bad))
    })
  }

  expect kept[1].size >= kept[0].size
}

test "after a kill, a power cut or a failing disk, the same extension carries on" with scenarios {
  options = "--agree 2 --warm-up 1"
  input = Input { end: 20, settles: 0, left_out: [6, 15] }
  with_tool(() => {
    finish(Input { ..input, end: 6 }, options)
    before = both_files()
    set_input(input)
    simulate(() => { _ = run_command(command("--extend {options}")) })
    expect both_files().0.starts_with(before.0)
    if both_files().0 == before.0 { expect is_finished(options) and both_files() == before }

    expect extend(input, options).exit_code == 0
    power_loss()
    expect_unbroken(input)
    expect expect_sound(input, 2) == 20
  })
}

test "an extension that's stopped is carried on, and is only unfinished once it has added something"
    with scenarios {
  (after, has_added) = each((5s, false), (17.5s, true), (30s, true))
  with_tool(() => {
    finish(Input { end: 40 })
    set_input(Input { end: 80, is_slow: true })
    stopped = start_command(command("--extend {usual}"))
    wait(after)
    stopped.signal(each(unix.SignalKind.term, :int, :hup, :kill))
    expect stopped.wait_for_exit(5s) != 0
    if each(false, true) { power_loss() }
    expect is_finished() != has_added
    expect extend(Input { end: 80 }).exit_code == 0
    expect_unbroken(Input { end: 80 })
  })
}

test "whenever a signal comes, the same extension carries on" with scenarios {
  after = 100ms * each(0..30)
  with_tool(() => {
    finish(Input { end: 40 })
    set_input(Input { end: 60 })
    set_disk_fault(:slow(100ms))
    stopped = start_command(command("--extend {usual}"))
    wait(after + 50ms)
    stopped.signal(:term)
    expect stopped.wait_for_exit(10s) is not none
    expect stopped.stdout().contains("missing") or stopped.stderr().contains("run the same command")
    set_disk_fault(:ok)
    expect extend(Input { end: 60 }).exit_code == 0
    expect_unbroken(Input { end: 60 })
  })
}

test "of several extensions at once, only one writes" with scenarios {
  with_tool(() => {
    finish(Input { end: 40 })
    set_input(Input { end: 60, is_slow: true })
    results = tasks.map_index(3, _ => run_command(command("--extend {usual}")))
    expect results.count(result => result.stdout.starts_with("20 samples added")) == 1
    expect results.count(result => result.stderr.contains("another splice is using")) == 2
    expect_unbroken(Input { end: 60 })
  })
}
