// Tests of --fill.
import sim
import tasks
import unix
import server/scenarios {
  CommandResult, power_loss, read_file, run_command, set_disk_fault, start_command, wait,
}
import ./helpers/changing_filter { Input }
import ./helpers/draws { VeryFew, draw_samples }
import ./helpers/fill_model { Model }
import ./helpers/runs {
  both_files, command, contents, expect_unbroken, finish, lines_of, number, outline, range, seams,
  set_input, splice, starts, usual, with_tool,
}
import ./helpers/seam_lines { Kind, Seam, missing_samples, parse_seams }

fn fill(input: Input, options: Str = usual) -> CommandResult {
  result = splice(input, "--fill {options}")
  expect result.exit_code == 0
  result
}

test "gaps are filled as their input is mended, and stay until then" with scenarios {
  with_tool(() => {
    expect splice(Input { dies: [100, 2000], left_out: range(1000, 1100) }).stdout
      == "2,866 samples, 0 joins, 3 gaps, 134 missing\n"

    partly = fill(Input { dies: [100], left_out: [2017] })
    expect partly.stdout == "100 samples filled\n2,966 samples, 2 joins, 2 gaps, 34 missing\n"
    expect partly.stderr.contains("gap 99 115 crash stays: its fill would need a crash gap\n")
    expect partly.stderr.contains("gap 1999 2015 crash stays: its fill would lose sample 2017\n")
    expect outline() == "gap 99 115 crash, join 995 999, rejoin 1103 1107, gap 1999 2015 crash"

    totals = "2,999 samples, 6 joins, 1 gap, 1 missing\n"
    expect fill(Input { left_out: [100] })
      == CommandResult { stdout: "33 samples filled\n{totals}" }
    expect seams() == """
      join 94 98 agreed=5 start=84
      gap 100 100 skipped
      rejoin 116 120 agreed=5 start=84
      join 995 999 agreed=5 start=985
      rejoin 1103 1107 agreed=5 start=985
      join 1994 1998 agreed=5 start=1984
      rejoin 2016 2020 agreed=5 start=1984

      """
    expect_unbroken(Input { left_out: [100] })
    expect splice(Input {}) == CommandResult { stdout: totals } and starts() == []
  })
}

test "a fill needs no join at the beginning, passes close gaps, and needs no rejoin at the end"
    with scenarios {
  with_tool(() => {
    expect splice(Input { dies: [2, 2990], left_out: [500, 503] }).stdout
      == "2,969 samples, 0 joins, 4 gaps, 31 missing\n"
    expect fill(Input {}).stdout == "31 samples filled\n3,000 samples, 4 joins, 0 gaps, 0 missing\n"
    expect outline() == "rejoin 18 22, join 495 499, rejoin 507 511, join 2984 2988"
    expect_unbroken(Input {})
  })
}

test "a fill backs up until it agrees, and replaces the rest if that never does" with scenarios {
  options = "--agree 5 --warm-up 100"
  input = Input { end: 810, settles: 9999 }
  short_lived = Input { ..input, life: 800 }
  with_tool(() => {
    expect splice(short_lived, options).stdout == "809 samples, 0 joins, 1 gap, 1 missing\n"
    expect fill(short_lived, options).stderr
      .contains("gap 799 799 disagreement stays: its fill would need a disagreement gap\n")
    expect fill(input, options).stdout
      == "1 sample filled\n810 samples, 1 join, 0 gaps, 0 missing\n"
    expect outline() == "join 794 798"
    expect_unbroken(input)
  })
}

test "only a finished series can be filled" with scenarios {
  with_tool(() => {
    if each(false, true) {
      expect splice(Input { dies: [20] }, "{usual} --max-skip 0").exit_code == 1
    }

    checkpoint = read_file("out/checkpoint.json")
    result = splice(Input { end: 810 }, "{usual} --fill")
    expect result.exit_code == 1 and result.stdout == "" and result.stderr.contains("--fill")
    expect starts() == [] and read_file("out/checkpoint.json") == checkpoint
  })
}

test "a series with no gaps starts no processor, even if it's empty" with scenarios {
  end = each(0, 40)
  with_tool(() => {
    finish(Input { end })
    for _ in 0..2 {
      expect fill(Input {}).stdout
        == "0 samples filled\n{end} samples, 0 joins, 0 gaps, 0 missing\n"
      expect starts() == []
    }
  })
}

test "a gap stays exactly as it was, whatever is in the way" with scenarios {
  (input, why) = each(
    (Input { left_out: range(99, 116) }, "would add no sample"),
    (Input { end: 118 }, "would lose sample 118"),
    (Input { end: 90 }, "would lose samples, as"),
    (Input { dies: [118] }, "would need a crash gap"),
    (Input { outage: range(0, 99) }, "would need a crash gap"),
    (Input { altered: [96] }, "would need a disagreement gap"),
  )
  with_tool(() => {
    finish(Input { end: 200, dies: [100] })
    before = both_files()
    result = fill(input)
    expect result.stdout == "0 samples filled\n183 samples, 0 joins, 1 gap, 17 missing\n"
    expect result.stderr.contains("gap 99 115 crash stays: its fill {why}")
    expect both_files() == before
  })
}

test "a fill is joined after each crash, even among the samples that rejoin" with scenarios {
  with_tool(() => {
    finish(Input { end: 200, dies: [100] })
    _ = fill(Input { life: 26 })
    expect seams() == """
      join 94 98 agreed=5 start=84
      join 104 108 agreed=5 start=94
      join 114 118 agreed=5 start=104
      rejoin 116 120 agreed=5 start=104

      """
    expect_unbroken(Input { end: 200 })
  })
}

test "one outage doesn't keep a gap, even if the processor dies young" with scenarios {
  from = each(0..6)
  input = Input { life: each(14, 26), outage: range(from, from + each(1, 7, 20)) }
  with_tool(() => {
    finish(Input { end: 200, dies: [100] })
    _ = fill(input)
    expect_unbroken(Input { end: 200 })
  })
}

test "a fill doesn't filter on to compare two starts after bad input" with scenarios {
  input = Input { dies: [100], settles: 9999 }
  with_tool(() => {
    finish(input, "{usual} --max-warm-up 10")
    _ = fill(input)
    expect starts().max() == 102
  })
}

// Only the start that first followed each crash gap gives the values before the hole after it.
test "a fill backs up as far as bad input that's still there, and no further" with scenarios {
  input = Input { end: 500, dies: [100, 300], settles: 60 }
  with_tool(() => {
    finish(Input { ..input, left_out: [150, 350] }, "{usual} --max-warm-up 10")
    expect fill(input).stdout.starts_with("2 samples filled")
    for join in ["145 149 agreed=5 start=101", "345 349 agreed=5 start=301"] {
      expect seams().contains(join)
    }
  })
}

test "a fill doesn't back up past the start that followed a gap, until that's filled"
    with scenarios {
  with_tool(() => {
    finish(Input { end: 200, dies: [100], left_out: [150] })
    _ = fill(Input { end: 200, left_out: [117], altered: [148] })
    expect starts() == [84, 135, 125, 105, 101]
    _ = fill(Input { end: 200, altered: [148] })
    expect starts() == [84, 135, 125, 105, 65, 0]
  })
}

test "the start that followed a gap is forgotten once it's filled" with scenarios {
  with_tool(() => {
    finish(Input { end: 200, dies: [50, 150], left_out: [100] })
    _ = fill(Input { end: 200, dies: [50], left_out: [100] })
    _ = fill(Input { end: 200, dies: [50] })
    expect outline() == "gap 49 65 crash, join 95 99, rejoin 104 108, join 144 148, rejoin 166 170"
  })
}

test "a gap just after a crash gap that begins the series stays for as long as that does"
    with scenarios {
  with_tool(() => {
    finish(Input { end: 100, dies: [0], left_out: [18] })
    _ = fill(Input { end: 100, dies: [0] })
    expect outline() == "gap 0 15 crash, gap 18 18 skipped"
    _ = fill(Input { end: 100 })
    expect_unbroken(Input { end: 100 })
  })
}

test "a warm-up that one gap needed is used for the next" with scenarios {
  input = Input { end: 300, settles: 15 }
  with_tool(() => {
    finish(Input { ..input, left_out: [100, 200] })
    _ = fill(input)
    expect starts() == [85, 75, 175]
  })
}

const tenths = Input { stride: 10 }

// There are 299 gaps.
test "a processor that prints every tenth sample isn't started for each gap" with scenarios {
  (input, gained, most_starts) = each(
    (tenths, 0, 1),
    (Input { ..tenths, life: 100 }, 0, 4),
    (Input { ..tenths, settles: 2 }, 0, 1),
    (Input { ..tenths, altered: range(1000, 2000) }, 0, 1),
    (Input { ..tenths, left_out: [1500] }, 0, 1),
    (Input { ..tenths, end: 1500 }, 0, 1),
    (Input { ..tenths, end: 3100 }, 10, 2),
    (Input { ..tenths, dies: [1505] }, 0, 45),
    (Input { ..tenths, outage: range(0, 999) }, 0, 80),
    (Input {}, 2700, 1),
    (Input { left_out: [2990] }, 0, 1),
    (Input { dies: [1505] }, 0, 30),
  )
  with_tool(() => {
    finish(tenths)
    expect fill(input).stdout.starts_with("{gained.with_commas()} samples filled")
    expect starts().size <= most_starts
  })
}

test "a real gap is filled among those of a stride, and costs few starts until then"
    with scenarios {
  with_tool(() => {
    finish(Input { ..tenths, dies: [1005], left_out: [2000] })
    expect fill(Input { ..tenths, dies: [1005] }).stdout.starts_with("1 sample filled")
    expect starts().size <= 80
    _ = fill(tenths)
    expect starts().size == 3
    expect_unbroken(tenths)
  })
}

test "a bad sample near the beginning isn't searched for again for each gap" with scenarios {
  input = Input { ..tenths, end: 20_000, settles: 0, dies: [500] }
  totals = "1,798 samples, 0 joins, 1,798 gaps, 18,193 missing\n"
  with_tool(() => {
    expect splice(input, "--agree 100").stdout == totals
    before = both_files()
    expect before.1.starts_with("gap 0 2019 crash\n") and before.1.count("skipped") == 1797

    set_input(input)
    running = start_command(command("--fill --agree 100"))
    exit_code = running.wait_for_exit(150s)
    expect starts().size <= 150
    expect exit_code == 0 and running.stdout() == "0 samples filled\n{totals}"
    expect both_files() == before
  })
}

test "the output isn't watched across a long stretch" with scenarios {
  input = Input { left_out: [100, 110, 2000] }
  with_tool(() => {
    finish(input)
    _ = fill(input)
    expect starts() == [85, 1985]
  })
}

// A gap that's filled needs a start of its own, and the others are spent on the bad stretch.
fn expect_few_starts(was: Input, now: Input, options: Str) {
  with_tool(() => {
    finish(was, options)
    _ = fill(now, options)
    expect starts().size - outline().count("rejoin") <= 70
  })
}

test "however many gaps are before, in or after a bad stretch, it costs few starts" (
  is_new: Bool,
  have_readings_come: Bool,
) with scenarios {
  set_time_limit(120s)
  bad = sim.one_of([Sim.below(20), 200])
  dies = range(bad, bad + sim.one_of([1, 1, 20, 150]))
  (first, spacing) = (bad + sim.one_of([-100, -5, 3, 25]), sim.one_of([2, 3, 7]))
  input = Input {
    end: 700,
    settles: 0,
    dies,
    left_out: List.filled_by(60, i => first + i * spacing),
  }

  expect_few_starts(
    Input { ..input, dies: if is_new { [] } else { dies } },
    Input { ..input, left_out: if have_readings_come { [] } else { input.left_out } },
    "--agree {sim.one_of([2, 5, 30])} --warm-up {sim.one_of([10, 50])} --tries 1",
  )
}

test "gaps whose joins would have to back up past a new bad sample share a start" with scenarios {
  input = Input { end: 1500, settles: 1000, left_out: List.filled_by(80, i => 420 + 12 * i) }
  expect_few_starts(input, Input { ..input, left_out: [], dies: [400] }, "{usual} --tries 1")
}

test "crash gaps in input that has all gone bad are only searched past once" with scenarios {
  input = Input { end: 700, dies: List.filled_by(10, i => 100 + 50 * i) }
  expect_few_starts(input, Input { ..input, dies: range(50, 600) }, "{usual} --tries 1")
}

test "bad input behind the gaps isn't searched for each, even if it's longer than --max-skip"
    with scenarios {
  input = Input { end: 700, settles: 0, left_out: List.filled_by(60, i => 210 + 2 * i) }
  options = "--agree 60 --warm-up 10 --tries 1 --max-skip 1"
  expect_few_starts(input, Input { ..input, dies: [200] }, options)
}

// The search for the first gap's fill goes past both, as they're within a warm-up of each other.
test "a gap between two bad samples is still filled" with scenarios {
  options = "--agree 5 --warm-up 100"
  input = Input { end: 500, settles: 0 }
  with_tool(() => {
    finish(Input { ..input, left_out: [98, 150, 300] }, options)
    _ = fill(Input { ..input, dies: [100, 200] }, options)
    expect outline()
      == "gap 98 98 skipped, join 145 149, rejoin 151 155, join 295 299, rejoin 301 305"
  })
}

test "an outage that lasts up to --max-skip only keeps one gap" with scenarios {
  with_tool(() => {
    finish(Input { end: 300, dies: [100, 200] })
    _ = fill(Input { end: 300, outage: range(0, 99) })
    expect outline() == "gap 99 115 crash, join 194 198, rejoin 216 220"
  })
}

fn draw_input(settles: Int) -> Input {
  Input {
    end: 60,
    settles,
    dies: draw_samples(2, 70),
    left_out: draw_samples(sim.one_of([4, 20]), 70),
    stride: sim.one_of([1, 1, 2]),
  }
}

// Mends some of the input, and may spoil some.
fn draw_change(input: Input, round: Int) -> Input {
  Input {
    ..input,
    end: input.end + sim.one_of([0, 0, 6, -3]),
    dies: input.dies.filter(_ => Sim.below(2) == 0),
    left_out: input.left_out.filter(_ => Sim.below(3) > 0) + draw_samples(2, 70),
    altered: draw_samples(3, 70),
    stride: sim.one_of([input.stride, input.stride, 1]),
    fraction: ".{round}",
  }
}

fn read_model(agree: Int, warm_up: Int) -> Model {
  Model { agree, warm_up, series: lines_of("out/series.txt"), seams: lines_of("out/seams.txt") }
}

fn report(was: Model, now: Model) -> Text {
  "{(now.series.size - was.series.size).with_noun("sample", "samples")} filled\n{now.totals()}"
}

// Early bad input can make splice refuse the first run, which leaves nothing to fill.
fn can_finish(input: Input, options: Str) -> Bool {
  result = splice(input, options)
  if result.exit_code == 0 { return true }
  expect result.exit_code == 1 and result.stderr.contains("never printed enough to be joined")
  expect splice(input, "--fill {options}").stderr.contains("--fill needs a finished series")
  false
}

test "a series whose processor was never seen to work can't be filled" with scenarios {
  input = Input { end: 60, settles: 0, dies: [7, 20], stride: 2, life: 6 }
  with_tool(() => {
    expect not can_finish(input, "--agree 4 --warm-up 1 --tries 1")
  })
}

test "two fills in a row do just what the model does" (agree: VeryFew, warm_up: VeryFew)
    with scenarios {
  options = "--agree {agree} --warm-up {warm_up} --tolerance 0.15 --tries 1"
  with_tool(() => {
    var input = draw_input(Sim.below(warm_up + 1))
    if not can_finish(input, options) { return }
    for round in 1..=2 {
      was = read_model(agree, warm_up)
      var model = copy was
      input = draw_change(input, round)
      model.fill(input)
      result = fill(input, options)
      expect read_model(agree, warm_up) == model
      expect result.stdout == report(was, model)
      for seam in model.seams {
        expect result.stderr.contains("{seam} stays")
          == (seam.ends_with("crash") or seam.ends_with("disagreement"))
      }
    }
  })
}

// The rules that must hold of a fill whose lines all end with ".0".
fn expect_no_harm(was: Model, now: Model) {
  samples = now.series.map(line => number(line))
  expect was.series.all(line => samples.has(number(line)))
  listed = parse_seams(now.seams)
  missing = missing_samples(listed)
  expect samples.is_sorted()
    and (samples + missing).sorted() == range(0, samples.size + missing.size)

  for i in 1..samples.size {
    is_new = now.series[i].ends_with(".0")
    if is_new == now.series[i - 1].ends_with(".0") { continue }
    kind: Kind = if is_new { :join } else { :rejoin }
    expect listed.has(Seam { kind, first: samples[i - now.agree], last: samples[i - 1] })
    expect now.series[i - now.agree..i].all(line => was.series.has(line.trim_suffix(".0")))
  }
}

test "a processor that dies young and settles slowly does a series no harm" (
  agree: VeryFew,
  warm_up: VeryFew,
) with scenarios {
  options = "--agree {agree} --warm-up {warm_up} --max-warm-up 16 --tries 1"
  with_tool(() => {
    input = Input { ..draw_input(sim.one_of([2, 9, 99])), life: 8 + Sim.below(50) }
    if not can_finish(input, options) { return }
    was = read_model(agree, warm_up)
    result = fill(
      Input { ..draw_change(input, 0), dies: draw_samples(1, 70), life: Sim.below(80) },
      options,
    )
    now = read_model(agree, warm_up)
    expect_no_harm(was, now)
    expect result.stdout == report(was, now) and splice(input, options).stdout == now.totals()
  })
}

test "after a kill, a power cut or a failing disk, each gap is filled or as it was" with scenarios {
  options = "--agree 2 --warm-up 1"
  with_tool(() => {
    finish(Input { end: 12, settles: 0, left_out: [3, 10] }, options)
    was = read_model(2, 1)
    input = Input { end: 14, settles: 0, left_out: [12], fraction: ".0" }
    set_input(input)
    result = simulate(() => run_command(command("--fill {options}")))
    expect_holes_declared(read_model(2, 1))

    totals = run_command(command(options)).stdout
    power_loss()
    now = read_model(2, 1)
    expect totals == now.totals()
    expect_no_harm(was, now)

    // A fault in the processor can add a join, so only the series is compared.
    var filled = copy was, half_filled = copy was
    filled.fill(input)
    half_filled.fill(Input { ..input, end: 12, left_out: [10] })
    if now.series != filled.series {
      expect result.exit_code != 0 and (now == was or now.series == half_filled.series)
    }

    _ = fill(input, options)
    expect lines_of("out/series.txt") == filled.series
  })
}

fn expect_holes_declared(now: Model) {
  samples = now.series.map(line => number(line))
  missing = missing_samples(parse_seams(now.seams))
  expect every sample in 0..samples[samples.size - 1] { samples.has(sample) or missing.has(sample) }
}

const two_holes = Input { end: 100, left_out: [20, 60] }

test "a signal keeps the fills that are complete, and a kill leaves the gaps as they were"
    with scenarios {
  signal = each(unix.SignalKind.term, :int, :hup, :kill)
  with_tool(() => {
    finish(two_holes)
    set_input(Input { end: 100, is_slow: true })
    stopped = start_command(command("--fill {usual}"))
    wait(45s)
    stopped.signal(signal)
    expect stopped.wait_for_exit(5s) != 0
    power_loss()
    expect splice(two_holes).exit_code == 0 and starts() == []
    first = if signal is :kill { "gap 20 20 skipped" } else { "join 15 19, rejoin 24 28" }
    expect outline() == "{first}, gap 60 60 skipped" and read_file("out/series.draft") is none
  })
}

test "whenever a signal comes, the same fill carries on" with scenarios {
  after = 300ms * each(0..40)
  with_tool(() => {
    finish(two_holes)
    set_input(Input { end: 100 })
    set_disk_fault(:slow(100ms))
    stopped = start_command(command("--fill {usual}"))
    wait(after + 50ms)
    stopped.signal(:term)
    expect stopped.wait_for_exit(10s) is not none
    expect stopped.stdout().contains("missing") or stopped.stderr().contains("run the same command")
    set_disk_fault(:ok)
    _ = fill(Input { end: 100 })
    expect outline() == "join 15 19, rejoin 24 28, join 55 59, rejoin 64 68"
    expect_unbroken(Input { end: 100 })
  })
}

test "while a fill runs, no other run touches its draft" with scenarios {
  with_tool(() => {
    finish(two_holes)
    set_input(Input { end: 100, is_slow: true })
    results = tasks.map_index(4, i => {
      _ = tasks.sleep(20s * (i / 2))
      run_command(command(if i == 3 { usual } else { "--fill {usual}" }))
    })

    expect results.count(result => result.stdout.starts_with("2 samples filled")) == 1
    expect results.count(result => result.stderr.contains("another splice is using")) == 3
    expect_unbroken(Input { end: 100 })
  })
}
