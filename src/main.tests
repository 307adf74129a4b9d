// These tests run the real main on a simulated machine, with fake_filter.tests as the processor.
import sim
import server/scenarios { CommandResult, read_file, run_command }
import ./end_to_end/helpers/draws { Few, InInput, Samples, Settling, ShortLived, Trouble }
import ./end_to_end/helpers/expectations {
  expect_ages_outside_gaps, expect_refused_as_unjoinable, expect_settled_after_crash_gaps,
  is_rightly_refused, truth, values,
}
import ./end_to_end/helpers/runs { brief, range, seams, series, starts, with_tool }
import ./end_to_end/helpers/seam_lines { gaps }
import ./end_to_end/helpers/troubles { aging, bad_stretch, hole }
import ./series as series_module { Gap, Reason }

test "a processor that doesn't crash is run once" with scenarios {
  with_tool(() => {
    for _ in 0..2 {
      expect run_command("{brief} filter \{start}")
        == CommandResult { stdout: "40 samples, 0 joins, 0 gaps, 0 missing\n" }
    }

    expect series() == truth(0, 40) and seams() == "" and starts() == [0]
  })
}

test "a wrong command line is refused" with scenarios {
  (arguments, message) = each(
    ("filter 0", `has to contain {start}`),
    (`--agree 0 filter {start}`, "--agree"),
    (`--tolerance -1 filter {start}`, "can't be negative"),
    (`--max-warm-up 1 filter {start}`, "--warm-up is above --max-warm-up"),
  )
  with_tool(() => {
    result = run_command("{brief} {arguments}")
    expect result.exit_code == 2 and result.stderr.contains(message) and starts() == []
  })
}

test "an outage that outlasts the tries leaves no gap" with scenarios {
  outage = " --lifetime 0".repeat(each(3, 10))
  with_tool(() => {
    expect run_command("{brief} filter \{start} --lifetime 134{outage}").exit_code == 0
    expect series() == truth(0, 40) and seams() == "join 16 18 agreed=3 start=14\n"
  })
}

test "a hole in the input after a gap doesn't count as warm-up" with scenarios {
  var command = "{brief} filter \{start} --poison 20"
  for sample in 21..30 { command.add(" --omit {sample}") }
  with_tool(() => {
    expect run_command(command).exit_code == 0
    expect series() == truth(0, 19) + truth(33, 40) and seams() == "gap 19 32 crash\n"
  })
}

fn ShortLived.expect_only_the_hole(self, first: Int, last: Int) {
  var command = @command(@end() + last - first)
  for sample in first..=last { command.add(" --omit {sample}") }
  with_tool(() => {
    expect run_command(command).exit_code == 0
    expect gaps() == [Gap { first, last, reason: :skipped }]
  })
}

test "a short-lived processor that dies just after a hole is joined from before it" with scenarios {
  filter = ShortLived { agree: 5, settles: 7, spare: [], warm_up: 3, doublings: 0 }
  filter.expect_only_the_hole(42, 83)
}

test "no hole in the input costs a short-lived processor its join" (filter: ShortLived, length: u8)
    with scenarios {
  first = filter.life() - Sim.below(filter.settles + filter.agree + 2)
  filter.expect_only_the_hole(first, first + Int(length))
}

test "a hole partway through the warm-up after a gap doesn't count as warm-up" with scenarios {
  command = aging("--agree 3 --warm-up 10", 100, 8) + " --blank --poison 20" + hole(23, 50)
  with_tool(() => {
    expect run_command(command).exit_code == 0
    expect_settled_after_crash_gaps(8)
    expect seams() == "gap 19 62 crash\n"
  })
}

test "a hole between two bad samples isn't crossed a sample at a time" with scenarios {
  command = aging("--tries 1 --agree 3 --warm-up 10", 200, 8) + hole(21, 120)
  with_tool(() => {
    expect run_command("{command} --poison 20 --poison 126").exit_code == 0
    expect seams() == "gap 19 141 crash\n" and starts().size <= 30
  })
}

// So many samples of input, and then a hole. A run of at least two can't pass for a stride.
data Dropout { run: Run, length: u8 }
type Run = Int where 2 <= it <= 12
type Dropouts = List<Dropout> where 1 <= it.size <= 3

// The samples that an input has, and the filter's options for it.
data Input { samples: List<Int>, options: Text }

fn input_with(dropouts: [Dropout], size: Size) -> Input {
  var samples = List<Int>(), options = "", next = 0
  for Dropout { run, length } in dropouts {
    for sample in next..next + run { samples.push(sample) }
    options.add(hole(next + run, next + run + length))
    next += run + length
  }

  end = next + size - samples.size
  for sample in next..end { samples.push(sample) }
  Input { samples, options: "--end {end}{options}" }
}

// The filter prints 0 until it settles, so two starts agree even if they haven't.
test "wherever the holes are, bad input costs one and a half real warm-ups, and few attempts" (
  agree: Few,
  half: Few,
  dropouts: Dropouts,
) with scenarios {
  input = input_with(dropouts, 80)
  last_bad = Sim.below(3 * half)
  command = "--out out --tries 1 --agree {agree} --warm-up {2 * half} filter \{start}"
    + " {input.options} --blank --settles {2 * half} --poison 0 --poison {input.samples[last_bad]}"
  with_tool(() => {
    expect run_command(command).exit_code == 0
    kept = input.samples[last_bad + 1 + 3 * half..]
    expect series() == kept.map(sample => "{sample} {2 * half}\n").join("")
    expect gaps()[0] == Gap { first: 0, last: kept[0] - 1, reason: :crash }

    // The witness is half a warm-up younger. Then sample 0 and the last bad one are tried again.
    witness = input.samples[last_bad + 1 + half]
    bad = input.samples[last_bad]
    tried = starts()
    searched = range(1, tried.size - 3).first_where(i => tried[i..i + 3] == [witness, 0, bad])
      else panic("they're tried")
    expect searched + 4 <= 30 and tried.last() == bad + 1

    // Starts in a hole look bad, so a long one is swept for good input.
    expect tried[searched + 3..].size <= if bad < 10 * (agree + 2 * half) { 1 } else { 26 }
  })
}

test "a stride isn't a hole, so it adds at most three strides to the gap at a bad sample" (
  agree: Few,
  stride: Few,
  held: InInput,
  place: InInput,
) with scenarios {
  bad = place * stride
  command = aging("--tries 1 --agree {agree} --warm-up {6 * stride}", 80 * stride, 2)
  with_tool(() => {
    expect run_command("{command} --stride {stride} --block {held + 1} --poison {bad}").exit_code
      == 0
    declared = gaps().filter(gap => gap.reason is not :skipped)
    expect declared.map(gap => gap.reason) == [Reason.crash]
    expect bad + 9 * stride <= declared[0].last < bad + 12 * stride
    expect_settled_after_crash_gaps(2)
  })
}

test "backing up across a hole doesn't widen the gap at a later bad sample" with scenarios {
  (trouble, bad) = each(("", 324), ("--lifetime 114", 350))
  command = aging("--tries 1 --agree 2 --warm-up 6", 400, 5) + hole(20, 320)
  with_tool(() => {
    expect run_command("{command} {trouble} --poison {bad}").exit_code == 0
    expect gaps().last() == Gap { first: bad - 1, last: bad + 9, reason: :crash }
  })
}

// Doubling overshoots, so a warm-up may be up to twice what's needed.
test "no earlier hole makes a bad sample cost over three times what the processor needs to settle" (
  agree: Few,
  warm_up: Few,
  settles: Settling,
  dropouts: Dropouts,
  lifetime: u8?,
  place: InInput,
) with scenarios {
  input = input_with(dropouts, 120)
  var command = "--out out --tries 2 --agree {agree} --warm-up {warm_up} filter \{start}"
    + " {input.options} --settles {settles} --poison {input.samples[place]}"
  if lifetime is some(bytes) { command.add(" --lifetime {bytes}") }
  with_tool(() => {
    expect run_command(command).exit_code == 0
    kept = values()
    for sample in input.samples[place + 1 + 3 * max(settles, warm_up)..] {
      expect kept.get(sample) == settles
    }

    expect gaps().all(gap => gap.reason is not :disagreement)
    expect_settled_after_crash_gaps(settles)
  })
}

test "a restart that ends early doesn't finish the series, even once none can agree"
    with scenarios {
  command = "{brief} --max-warm-up 2 filter \{start} --drifts --lifetime 134"
  with_tool(() => {
    result = run_command("{command} --ends 40 --ends 40 --ends 16")
    expect result.exit_code == 1 and result.stderr.contains("now ends before the series does")
    expect series() == truth(0, 19) and seams() == ""
  })
}

test "whichever attempt finds the input shorter than the series, that isn't its end" (
  trouble: Trouble,
  drifts: Bool,
  poison: Samples,
  shorter: InInput,
) with scenarios {
  good_runs = 1 + Sim.below(8)
  var command = "--tries 1 {trouble.arguments()}" + " --ends 40".repeat(good_runs)
  command.add(" --end {shorter} --poison-from 40 --enough {trouble.agree + 3}")
  if drifts { command.add(" --drifts") }
  for sample in poison { command.add(" --poison {sample}") }
  with_tool(() => {
    result = run_command(command)
    if is_rightly_refused(result) { return expect_refused_as_unjoinable(result) }
    last_kept = values().keys().last() else -1
    last_start = starts().last() else panic("it was run")
    if result.exit_code == 0 {
      expect starts().size <= good_runs or max(shorter, last_start) > last_kept
    } else {
      expect result.exit_code == 1 and result.stderr.contains("now ends before the series does")
      expect shorter <= last_kept
    }
  })
}

// Attempt 10 is the first that starts after the bad sample.
test "an outage during the search doesn't widen the gap" with scenarios {
  command = aging("--agree 5 --warm-up 10", 3000, 0) + " --poison 100"
  outage = each(36, 12)
  with_tool(() => {
    result = run_command("{command} --outage-at 10 --outage {outage}")
    expect seams() == "gap 99 115 crash\n"
    expect result.exit_code == 0 and result.stdout == "2,983 samples, 0 joins, 1 gap, 17 missing\n"
  })
}

// Attempt 50 is the first restart at sample 2000.
test "an outage isn't bad input because the search ran into a bad sample" with scenarios {
  command = aging("--agree 5", 3050, 0)
    + " --life 100 --poison 3036"
    + " --lifetime 9999".repeat(49)
    + " --lifetime {74 * "2000 0\n".size}"
  with_tool(() => {
    result = run_command("{command} --outage-at 50 --outage {each(32, 35, 40)}")
    expect gaps() == [Gap { first: 3035, last: 3049, reason: :crash }]
    expect result.exit_code == 0 and result.stdout == "3,035 samples, 64 joins, 1 gap, 15 missing\n"
  })
}

type Tries = Int where 1 <= it <= 3

test "wherever one outage falls, the gaps are as they'd be without it" (
  agree: Few,
  warm_up: Few,
  tries: Tries,
  settles: Settling,
  bad: InInput,
) with scenarios {
  command =
    aging("--tries {tries} --agree {agree} --warm-up {warm_up}", 120, settles) + " --poison {bad}"
  with_tool(() => {
    expect run_command(command.replace("--out out", "--out calm")).exit_code == 0
    attempts = starts().size

    // The filter goes on counting its attempts. This outage is over before --max-skip is reached.
    outage = "--outage-at {attempts + Sim.below(attempts)} --outage {1 + Sim.below(16 * tries)}"
    expect run_command("{command} {outage}").exit_code == 0
    expect read_file("calm/seams.txt") == seams() and read_file("calm/series.txt") == series()
  })
}

// The outage takes the search to sample 1123, which is too near the end for the filter to settle.
test "an outage doesn't pass for a processor that never settles" with scenarios {
  command = aging("--tries 1 --agree 3 --warm-up 2", 1150, 50) + " --poison 100"
  with_tool(() => {
    expect run_command("{command} --outage-at 8 --outage 10").exit_code == 0
    expect starts()[..starts().size - 1].has(1123) and seams() == "gap 99 196 crash\n"
  })
}

test "a long good stretch between two bad ones is kept" with scenarios {
  (first, last, gap, totals) = each(
    (4200, 4200, "4199 4215", "3,866 samples, 0 joins, 2 gaps, 2,134 missing\n"),
    (4000, 5999, "3999 5999", "1,882 samples, 0 joins, 2 gaps, 4,118 missing\n"),
  )
  command = aging("--agree 5 --warm-up 10", 6000, 0) + bad_stretch(100, 2200)
  with_tool(() => {
    result = run_command(command + bad_stretch(first, last))
    expect seams() == "gap 99 2215 crash\ngap {gap} crash\n"
    expect result.exit_code == 0 and result.stdout == totals
  })
}

data Span { first: Int, last: Int }

// An input whose good and bad stretches alternate.
data Patchy { bad: List<Span>, end: Int }

fn draw_length() -> Int { 1 + Sim.below(sim.one_of([3, 40, 150, 400])) }

fn draw_patchy(stretches: Int, ends_badly: Bool) -> Patchy {
  var bad = List<Span>(), next = Sim.below(30)
  for _ in 0..stretches {
    last = next + draw_length() - 1
    bad.push(Span { first: next, last })
    next = last + 1 + draw_length()
  }

  next += 30
  end = next + draw_length()
  if ends_badly { bad.push(Span { first: next, last: end - 1 }) }
  Patchy { bad, end }
}

fn Patchy.command(self, options: Str) -> Text {
  aging(options, @end, 0) + @bad.map(span => bad_stretch(span.first, span.last)).join("")
}

// This is README.md's limit.
fn Patchy.expect_no_long_stretch_lost(self, agree: Int, warm_up: Int) {
  for gap in gaps() {
    expect gap.last < @end
    covered = @bad.filter(span => gap.first <= span.first and span.last <= gap.last)
    expect not covered.is_empty()
    for i in 1..covered.size {
      good = covered[i].first - covered[i - 1].last - 1
      expect 8 * good <= gap.last + 1 - gap.first or good <= 10 * (agree + warm_up)
    }
  }

  expect_ages_outside_gaps(@end, 0)
}

test "no gap covers a long good stretch, however short the processor's life" (
  agree: Few,
  warm_up: Few,
  stretches: Few,
  ends_badly: Bool,
  spare: InInput?,
) with scenarios {
  set_time_limit(120s)
  input = draw_patchy(stretches, ends_badly)
  var command = input.command("--tries 1 --agree {agree} --warm-up {warm_up}")
  if spare is some(more) { command.add(" --life {4 * agree + 4 + more}") }
  with_tool(() => {
    expect run_command(command).exit_code == 0
    input.expect_no_long_stretch_lost(agree, warm_up)
  })
}

test "no gap covers a long good stretch, wherever one outage falls" (
  agree: Few,
  warm_up: Few,
  stretches: Few,
  ends_badly: Bool,
) with scenarios {
  set_time_limit(120s)
  input = draw_patchy(stretches, ends_badly)
  command = input.command("--tries 1 --agree {agree} --warm-up {warm_up}")
    + " --outage-at {Sim.below(60)} --outage {Sim.below(13)}"
  with_tool(() => {
    expect run_command(command).exit_code == 0
    input.expect_no_long_stretch_lost(agree, warm_up)
  })
}

// The search jumps from sample 136 to 264, so only a sweep finds the good stretch.
test "an outage during either sweep doesn't hide a good stretch" with scenarios {
  set_time_limit(120s)
  command =
    aging("--tries 1 --agree 1 --warm-up 1", 300, 0) + bad_stretch(10, 149) + bad_stretch(184, 270)
  outage = "--outage-at {each(20..48)} --outage 12"
  with_tool(() => {
    expect run_command("{command} {outage}").exit_code == 0
    expect seams() == "gap 9 151 crash\ngap 183 272 crash\n"
  })
}

test "a death of age in a good stretch doesn't make it look bad" with scenarios {
  command = aging("--tries 1 --agree 2 --warm-up 40", 1500, 0)
    + bad_stretch(10, 549)
    + bad_stretch(1000, 1499)
  with_tool(() => {
    expect run_command("{command} --life 50").exit_code == 0

    // The warm-up is halved to 20.
    expect gaps().map(gap => (gap.first, gap.last)) == [(9, 579), (999, 1499)]
  })
}

test "a processor that can never be joined leaves the series unfinished" with scenarios {
  (trouble, kept) = each(("--life 0", 0), ("--life 7", 6), ("--poison-from 0", 0))
  command = aging("--agree 5 --warm-up 10", 100, 0)
  with_tool(() => {
    for _ in 0..2 {
      expect_refused_as_unjoinable(run_command("{command} {trouble}"))
      expect seams() == ""
      expect_ages_outside_gaps(kept, 0)
    }
  })
}

test "a processor that only just prints enough to be joined leaves no gap" with scenarios {
  with_tool(() => {
    result = run_command(aging("--agree 5 --warm-up 10", 20, 0) + " --life 8")
    expect result.exit_code == 0 and result.stdout == "20 samples, 12 joins, 0 gaps, 0 missing\n"
  })
}

test "a short or empty input finishes, even after an outage" with scenarios {
  end = each(0, 1, 5, 7)
  command = aging("--agree 5 --warm-up 10", end, 0) + " --outage {each(0, 7)}"
  with_tool(() => {
    expect run_command(command).exit_code == 0 and seams() == ""
    expect_ages_outside_gaps(end, 0)
  })
}

test "bad input is only blamed if the processor has printed enough to be joined" (
  agree: Few,
  warm_up: Few,
  has_bad_sample: Bool,
) with scenarios {
  life = Sim.below(agree + 8)
  end = Sim.below(2 * agree + 9)
  bad = if has_bad_sample { Sim.below(end + 1) } else { end }
  command = aging("--tries 1 --agree {agree} --warm-up {warm_up}", end, 0)
  most_printed = min(life, max(bad, end - bad - 1))
  with_tool(() => {
    result = run_command("{command} --life {life} --poison {bad}")
    if most_printed < min(agree + 3, end) {
      expect_refused_as_unjoinable(result)
      expect gaps() == []
    } else {
      expect result.exit_code == 0 and gaps().size == if bad < end { 1 } else { 0 }
    }
  })
}

test "a last line counts as printed just once, whether or not the processor then dies"
    with scenarios {
  (bad, end, exit_code) = each((0, 8, 1), (0, 9, 0), (7, 9, 1), (8, 9, 0))
  command = aging("--agree 5 --warm-up {each(1, 10)}", end, 0)
  with_tool(() => {
    expect run_command("{command} --poison {bad}").exit_code == exit_code
  })
}

test "a long enough series from an earlier run shows that the processor can be joined"
    with scenarios {
  (bad, exit_code, expected) = each((7, 1, ""), (8, 0, "gap 7 39 crash\n"))
  command = aging("--tries 1 --agree 5 --warm-up 10", 40, 0)
    + " --poison {bad} --life 40"
    + " --life 0".repeat(99)
  with_tool(() => {
    expect run_command("--max-skip 0 {command}").exit_code == 1
    expect run_command(command).exit_code == exit_code and seams() == expected
  })
}

test "a refusal keeps an earlier gap that wasn't past bad input" with scenarios {
  command = aging("--tries 1 --agree 1 --warm-up 1", 40, 0)
  with_tool(() => {
    expect_refused_as_unjoinable(run_command("{command} --drifts --omit 1 --life 2"))
    expect seams() == "gap 1 1 disagreement\n" and values().keys() == [0, 2]
  })
}
