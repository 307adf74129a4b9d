// These tests run the real main on a simulated machine, with fake_filter.tests as the processor.
import sim
import server/scenarios { CommandResult, read_file, run_command }
import ./end_to_end/helpers/draws { Few, InInput, Samples, Settling, ShortLived, Trouble }
import ./end_to_end/helpers/expectations {
  expect_ages_outside_gaps, expect_refused_as_unjoinable, expect_settled_after_crash_gaps,
  is_rightly_refused, truth, values,
}
import ./end_to_end/helpers/runs { brief, range, seams, series, starts, with_tool }
import ./end_to_end/helpers/seam_lines { gaps }
import ./end_to_end/helpers/troubles { aging, bad_stretch, hole }
import ./series as series_module { Gap, Reason }

test "a processor that doesn't crash is run once" with scenarios {
  with_tool(() => {
    for _ in 0..2 {
      expect run_command("{brief} filter \{start}")
        == CommandResult { stdout: "40 samples, 0 joins, 0 gaps, 0 missing\n" }
    }

    expect series() == truth(0, 40) and seams() == "" and starts() == [0]
  })
}

test "a wrong command line is refused" with scenarios {
  (arguments, message) = each(
    ("filter 0", `has to contain {start}`),
    (`--agree 0 filter {start}`, "--agree"),
    (`--tolerance -1 filter {start}`, "can't be negative"),
    (`--max-warm-up 1 filter {start}`, "--warm-up is above --max-warm-up"),
  )
  with_tool(() => {
    result = run_command("{brief} {arguments}")
    expect result.exit_code == 2 and result.stderr.contains(message) and starts() == []
  })
}

test "a sample that always kills the processor costs the one before it, and a warm-up"
    with scenarios {
  (poison, first, last) = each((20, 19, 23), (0, 0, 3), (2, 0, 5), (38, 37, 39), (39, 38, 39))
  with_tool(() => {
    expect run_command("{brief} filter \{start} --poison {poison}").exit_code == 0
    expect series() == truth(0, first) + truth(last + 1, 40)
    expect seams() == "gap {first} {last} crash\n"
  })
}

test "an outage that outlasts the tries leaves no gap" with scenarios {
  outage = " --lifetime 0".repeat(each(3, 10))
  with_tool(() => {
    expect run_command("{brief} filter \{start} --lifetime 134{outage}").exit_code == 0
    expect series() == truth(0, 40) and seams() == "join 16 18 agreed=3 start=14\n"
  })
}

test "when no start works, no gap is declared, and a later run carries on" with scenarios {
  with_tool(() => {
    stuck = run_command("{brief} --max-skip 1 filter \{start} --poison 20")
    expect stuck.exit_code == 1 and stuck.stderr.contains("no start from sample 19")
    expect series() == truth(0, 19) and seams() == ""
    expect starts() == [0, 14, 14, 14, 19, 19, 19, 20, 20, 20]

    expect run_command("{brief} filter \{start} --poison 20").exit_code == 0
    expect series() == truth(0, 19) + truth(24, 40)
  })
}

test "the warm-up after a gap grows until two starts agree, or up to its limit" with scenarios {
  (limit, settled, reason) = each(("", 13, "crash"), ("--max-warm-up 4", 7, "disagreement"))
  with_tool(() => {
    expect run_command("{brief} {limit} filter \{start} --poison 0 --memory 7").exit_code == 0
    expect series() == truth(settled, 40, memory: 7) and seams() == "gap 0 {settled - 1} {reason}\n"
  })
}

test "a hole in the input after a gap doesn't count as warm-up" with scenarios {
  var command = "{brief} filter \{start} --poison 20"
  for sample in 21..30 { command.add(" --omit {sample}") }
  with_tool(() => {
    expect run_command(command).exit_code == 0
    expect series() == truth(0, 19) + truth(33, 40) and seams() == "gap 19 32 crash\n"
  })
}

test "a gap is a disagreement if two starts didn't agree on what follows it" with scenarios {
  (limit, settles, reason) = each(("--max-warm-up 10", 9999, "disagreement"), ("", 3, "crash"))
  command = aging("--agree 5 --warm-up 10 {limit}", 3000, settles)
  with_tool(() => {
    result = run_command("{command} --poison 100")
    expect result.exit_code == 0 and result.stdout == "2,983 samples, 0 joins, 1 gap, 17 missing\n"
    expect seams() == "gap 99 115 {reason}\n"
  })
}

test "only settled values follow a crash gap" (
  agree: Few,
  warm_up: Few,
  growth: Few,
  settles: InInput,
  first_bad: InInput,
  more_bad: Samples,
) with scenarios {
  options = "--tries 1 --agree {agree} --warm-up {warm_up} --max-warm-up {warm_up * growth}"
  var command = "{aging(options, 90, settles)} --poison {first_bad}"
  for sample in more_bad { command.add(" --poison {sample}") }
  with_tool(() => {
    expect run_command(command).exit_code == 0
    expect_settled_after_crash_gaps(settles)
  })
}

test "values that only one attempt gave never follow a crash gap" with scenarios {
  command = aging("--tries 1 --agree 3 --warm-up 2", 40, 2)
  fluke = each(1..12)
  with_tool(() => {
    expect run_command("{command} --poison 20 --fluke {fluke}").exit_code == 0
    expect_settled_after_crash_gaps(2)
  })
}

test "a processor that never settles leaves the series for a run with --max-warm-up"
    with scenarios {
  command = aging("--agree 5 --warm-up 10", 3000, 9999) + " --poison 100"
  with_tool(() => {
    result = run_command(command)
    expect result.exit_code == 1 and result.stdout == ""
    for part in ["never settled after sample 100", "--tolerance", "--max-warm-up"] {
      expect result.stderr.contains(part)
    }

    expect values().keys() == List.filled_by(99, sample => sample) and seams() == ""

    later = run_command("--max-warm-up 10 {command}")
    expect later.exit_code == 0 and later.stdout == "2,983 samples, 0 joins, 1 gap, 17 missing\n"
    expect seams() == "gap 99 115 disagreement\n"
  })
}

test "input that ends soon after a bad sample ends the series with a gap" with scenarios {
  with_tool(() => {
    result = run_command(aging("--agree 5 --warm-up 10", 3000, 50) + " --poison 2970")
    expect result.exit_code == 0 and result.stdout == "2,969 samples, 0 joins, 1 gap, 31 missing\n"
    expect seams() == "gap 2969 2999 crash\n"
  })
}

// The later the bad sample, the more the warm-up has doubled before the search for a gap begins.
test "starts that never agree cost at most 100 warm-ups, wherever the bad input is" (
  offset: u8,
  more_bad: Samples,
  is_too_long: Bool,
) with scenarios {
  next = Int(offset) + 3
  end = next + if is_too_long { 201 } else { 200 }
  var command = aging("--tries 1 --agree 3 --warm-up 2", end, 9999) + " --poison {next + 1}"
  for distance in more_bad { command.add(" --poison {next + 1 + distance}") }
  with_tool(() => {
    expect run_command(command).exit_code == if is_too_long { 1 } else { 0 }
    expect seams() == if is_too_long { "" } else { "gap {next} {end - 1} crash\n" }
    expect values().size == next
  })
}

test "input that's bad to its end is a gap, however long" with scenarios {
  with_tool(() => {
    command = aging("--agree 3 --warm-up 2", 1000, each(1, 9999))
    expect run_command("{command} --poison-from 20").exit_code == 0
    expect seams() == "gap 19 999 crash\n"
  })
}

test "a long warm-up may end the series if two starts agree by the end of the input"
    with scenarios {
  (end, exit_code, expected) = each((480, 0, "gap 299 479 crash\n"), (440, 1, ""))
  with_tool(() => {
    result = run_command(aging("--agree 3 --warm-up 1", end, 100) + " --poison 300")
    expect result.exit_code == exit_code and seams() == expected
  })
}

test "a processor that dies younger than --warm-up is still joined" with scenarios {
  (options, settles) = each(("", 0), ("--warm-up 5000", 150))
  with_tool(() => {
    result = run_command(aging("--agree 5 {options}", 810, settles) + " --life 800")
    expect result.exit_code == 0 and result.stdout == "810 samples, 1 join, 0 gaps, 0 missing\n"
  })
}

test "a short-lived processor leaves no gap, whatever the warm-up" (filter: ShortLived)
    with scenarios {
  with_tool(() => {
    expect run_command(filter.command(filter.end())).exit_code == 0 and gaps() == []
    expect_ages_outside_gaps(filter.end(), filter.settles)
  })
}

test "one bad sample costs a short-lived processor less than two lives" (filter: ShortLived)
    with scenarios {
  bad = Sim.below(filter.end())
  with_tool(() => {
    expect run_command("{filter.command(filter.end())} --poison {bad}").exit_code == 0
    expect gaps().size == 1
    gap = gaps()[0]
    expect gap.reason is :crash and gap.last >= bad
    expect gap.first == if bad <= filter.agree { 0 } else { bad - 1 }
    expect gap.last + 1 - gap.first < 2 * filter.life() + (filter.spare.max() else 0)
    expect_ages_outside_gaps(filter.end(), filter.settles)
  })
}

test "a death of age just before a bad sample doesn't cost another sample" with scenarios {
  filter = ShortLived { agree: 3, settles: 2, spare: [19, 3, 0], warm_up: 1, doublings: 6 }
  with_tool(() => {
    expect run_command("{filter.command(120)} --poison 96").exit_code == 0
    expect gaps() == [Gap { first: 95, last: 119, reason: :crash }]
  })
}

test "if restarts disagree or die, the furthest that lives goes on after one sample"
    with scenarios {
  with_tool(() => {
    result = run_command(aging("--agree 5 --warm-up 100", 810, 9999) + " --life 800")
    expect result.exit_code == 0 and result.stdout == "809 samples, 0 joins, 1 gap, 1 missing\n"
    expect seams() == "gap 799 799 disagreement\n" and values().get(800) == 800 - 394
  })
}

test "if old age cuts the warm-up after bad input short, the longest one that was lived is used"
    with scenarios {
  with_tool(() => {
    command = aging("--agree 3 --warm-up 4", 70, 9999)
    expect run_command("{command} --poison 10 --life 50").exit_code == 0

    // The start is 11. It lives through one and a half warm-ups of 16, and a window, but not of 32.
    expect seams() == "gap 9 34 disagreement\ngap 60 60 disagreement\n"
    expect values().get(35) == 24
  })
}

test "with no bad input, a gap is one sample, and the furthest start that lives follows it" (
  agree: Few,
  spare: InInput,
  settles: InInput,
  warm_up: Few,
  doublings: Few,
) with scenarios {
  life = agree + 3 + spare
  end = 2 * life + 10
  options = "--tries 1 --agree {agree} --warm-up {warm_up << (doublings - 1)}"
  with_tool(() => {
    expect run_command("{aging(options, end, settles)} --life {life}").exit_code == 0
    expect gaps().all(gap => gap.reason is :disagreement and gap.first == gap.last)
    expect values().size + gaps().size == end

    // To add anything, a start has to print the gap, a whole window, and the line that it loses.
    if gaps().first() is some(gap) {
      furthest = starts().filter(start => start + life >= gap.first + agree + 2).min()
      expect values().get(gap.last + 1) == furthest.map(start => min(gap.last + 1 - start, settles))
    }
  })
}

test "output that's lost in a buffer doesn't make bad input look like old age" with scenarios {
  bad = each(96..104)
  with_tool(() => {
    command = aging("--tries 1 --agree 2 --warm-up 3", 160, 10)
    expect run_command("{command} --block 8 --poison {bad}").exit_code == 0
    expect gaps().map(gap => (gap.last, gap.reason)) == [(bad + 18, Reason.crash)]
    expect_ages_outside_gaps(160, 10)
  })
}

test "output that's lost in a buffer doesn't shorten the warm-up after a second bad sample"
    with scenarios {
  second = each(50..58)
  with_tool(() => {
    command = aging("--tries 1 --agree 2 --warm-up 40", 160, 3)
    expect run_command("{command} --block 8 --poison 20 --poison {second}").exit_code == 0
    expect seams() == "gap 15 {second + 60} crash\n"
  })
}

test "a buffer of two lines doesn't shorten the warm-up after a bad sample" with scenarios {
  with_tool(() => {
    command = aging("--tries 1 --agree 2 --warm-up 6", 80, 2)
    expect run_command("{command} --block 2 --poison 3").exit_code == 0
    expect seams() == "gap 0 12 crash\n"
  })
}

fn ShortLived.expect_only_the_hole(self, first: Int, last: Int) {
  var command = @command(@end() + last - first)
  for sample in first..=last { command.add(" --omit {sample}") }
  with_tool(() => {
    expect run_command(command).exit_code == 0
    expect gaps() == [Gap { first, last, reason: :skipped }]
  })
}

test "a short-lived processor that dies just after a hole is joined from before it" with scenarios {
  filter = ShortLived { agree: 5, settles: 7, spare: [], warm_up: 3, doublings: 0 }
  filter.expect_only_the_hole(42, 83)
}

test "no hole in the input costs a short-lived processor its join" (filter: ShortLived, length: u8)
    with scenarios {
  first = filter.life() - Sim.below(filter.settles + filter.agree + 2)
  filter.expect_only_the_hole(first, first + Int(length))
}

test "a hole partway through the warm-up after a gap doesn't count as warm-up" with scenarios {
  command = aging("--agree 3 --warm-up 10", 100, 8) + " --blank --poison 20" + hole(23, 50)
  with_tool(() => {
    expect run_command(command).exit_code == 0
    expect_settled_after_crash_gaps(8)
    expect seams() == "gap 19 62 crash\n"
  })
}

test "a hole between two bad samples isn't crossed a sample at a time" with scenarios {
  command = aging("--tries 1 --agree 3 --warm-up 10", 200, 8) + hole(21, 120)
  with_tool(() => {
    expect run_command("{command} --poison 20 --poison 126").exit_code == 0
    expect seams() == "gap 19 141 crash\n" and starts().size <= 30
  })
}

test "a buffer doesn't make bad input look like old age if only some samples are printed"
    with scenarios {
  (warm_up, trouble) = each(
    (2, "--stride 10 --block 4 --poison 70"),
    (14, "--stride 3 --block 2 --poison 141 --life 12"),
    (36, "--stride 6 --block 3 --poison 30"),
  )
  command = aging("--tries 1 --agree 1 --warm-up {warm_up}", 200, 2)
  with_tool(() => {
    expect run_command("{command} {trouble}").exit_code == 0
    expect gaps().all(gap => gap.reason is not :disagreement)
  })
}

// So many samples of input, and then a hole. A run of at least two can't pass for a stride.
data Dropout { run: Run, length: u8 }
type Run = Int where 2 <= it <= 12
type Dropouts = List<Dropout> where 1 <= it.size <= 3

// The samples that an input has, and the filter's options for it.
data Input { samples: List<Int>, options: Text }

fn input_with(dropouts: [Dropout], size: Size) -> Input {
  var samples = List<Int>(), options = "", next = 0
  for Dropout { run, length } in dropouts {
    for sample in next..next + run { samples.push(sample) }
    options.add(hole(next + run, next + run + length))
    next += run + length
  }

  end = next + size - samples.size
  for sample in next..end { samples.push(sample) }
  Input { samples, options: "--end {end}{options}" }
}

// The filter prints 0 until it settles, so two starts agree even if they haven't.
test "wherever the holes are, bad input costs one and a half real warm-ups, and few attempts" (
  agree: Few,
  half: Few,
  dropouts: Dropouts,
) with scenarios {
  input = input_with(dropouts, 80)
  last_bad = Sim.below(3 * half)
  command = "--out out --tries 1 --agree {agree} --warm-up {2 * half} filter \{start}"
    + " {input.options} --blank --settles {2 * half} --poison 0 --poison {input.samples[last_bad]}"
  with_tool(() => {
    expect run_command(command).exit_code == 0
    kept = input.samples[last_bad + 1 + 3 * half..]
    expect series() == kept.map(sample => "{sample} {2 * half}\n").join("")
    expect gaps()[0] == Gap { first: 0, last: kept[0] - 1, reason: :crash }

    // The witness is half a warm-up younger. Then sample 0 and the last bad one are tried again.
    witness = input.samples[last_bad + 1 + half]
    bad = input.samples[last_bad]
    tried = starts()
    searched = range(1, tried.size - 3).first_where(i => tried[i..i + 3] == [witness, 0, bad])
      else panic("they're tried")
    expect searched + 4 <= 30 and tried.last() == bad + 1

    // Starts in a hole look bad, so a long one is swept for good input.
    expect tried[searched + 3..].size <= if bad < 10 * (agree + 2 * half) { 1 } else { 26 }
  })
}

test "a stride isn't a hole, so it adds at most three strides to the gap at a bad sample" (
  agree: Few,
  stride: Few,
  held: InInput,
  place: InInput,
) with scenarios {
  bad = place * stride
  command = aging("--tries 1 --agree {agree} --warm-up {6 * stride}", 80 * stride, 2)
  with_tool(() => {
    expect run_command("{command} --stride {stride} --block {held + 1} --poison {bad}").exit_code
      == 0
    declared = gaps().filter(gap => gap.reason is not :skipped)
    expect declared.map(gap => gap.reason) == [Reason.crash]
    expect bad + 9 * stride <= declared[0].last < bad + 12 * stride
    expect_settled_after_crash_gaps(2)
  })
}

test "backing up across a hole doesn't widen the gap at a later bad sample" with scenarios {
  (trouble, bad) = each(("", 324), ("--lifetime 114", 350))
  command = aging("--tries 1 --agree 2 --warm-up 6", 400, 5) + hole(20, 320)
  with_tool(() => {
    expect run_command("{command} {trouble} --poison {bad}").exit_code == 0
    expect gaps().last() == Gap { first: bad - 1, last: bad + 9, reason: :crash }
  })
}

// Doubling overshoots, so a warm-up may be up to twice what's needed.
test "no earlier hole makes a bad sample cost over three times what the processor needs to settle" (
  agree: Few,
  warm_up: Few,
  settles: Settling,
  dropouts: Dropouts,
  lifetime: u8?,
  place: InInput,
) with scenarios {
  input = input_with(dropouts, 120)
  var command = "--out out --tries 2 --agree {agree} --warm-up {warm_up} filter \{start}"
    + " {input.options} --settles {settles} --poison {input.samples[place]}"
  if lifetime is some(bytes) { command.add(" --lifetime {bytes}") }
  with_tool(() => {
    expect run_command(command).exit_code == 0
    kept = values()
    for sample in input.samples[place + 1 + 3 * max(settles, warm_up)..] {
      expect kept.get(sample) == settles
    }

    expect gaps().all(gap => gap.reason is not :disagreement)
    expect_settled_after_crash_gaps(settles)
  })
}

test "a restart that ends early doesn't finish the series, even once none can agree"
    with scenarios {
  command = "{brief} --max-warm-up 2 filter \{start} --drifts --lifetime 134"
  with_tool(() => {
    result = run_command("{command} --ends 40 --ends 40 --ends 16")
    expect result.exit_code == 1 and result.stderr.contains("now ends before the series does")
    expect series() == truth(0, 19) and seams() == ""
  })
}

test "whichever attempt finds the input shorter than the series, that isn't its end" (
  trouble: Trouble,
  drifts: Bool,
  poison: Samples,
  shorter: InInput,
) with scenarios {
  good_runs = 1 + Sim.below(8)
  var command = "--tries 1 {trouble.arguments()}" + " --ends 40".repeat(good_runs)
  command.add(" --end {shorter} --poison-from 40 --enough {trouble.agree + 3}")
  if drifts { command.add(" --drifts") }
  for sample in poison { command.add(" --poison {sample}") }
  with_tool(() => {
    result = run_command(command)
    if is_rightly_refused(result) { return expect_refused_as_unjoinable(result) }
    last_kept = values().keys().last() else -1
    last_start = starts().last() else panic("it was run")
    if result.exit_code == 0 {
      expect starts().size <= good_runs or max(shorter, last_start) > last_kept
    } else {
      expect result.exit_code == 1 and result.stderr.contains("now ends before the series does")
      expect shorter <= last_kept
    }
  })
}

// Attempt 10 is the first that starts after the bad sample.
test "an outage during the search doesn't widen the gap" with scenarios {
  command = aging("--agree 5 --warm-up 10", 3000, 0) + " --poison 100"
  outage = each(36, 12)
  with_tool(() => {
    result = run_command("{command} --outage-at 10 --outage {outage}")
    expect seams() == "gap 99 115 crash\n"
    expect result.exit_code == 0 and result.stdout == "2,983 samples, 0 joins, 1 gap, 17 missing\n"
  })
}

// Attempt 50 is the first restart at sample 2000.
test "an outage isn't bad input because the search ran into a bad sample" with scenarios {
  command = aging("--agree 5", 3050, 0)
    + " --life 100 --poison 3036"
    + " --lifetime 9999".repeat(49)
    + " --lifetime {74 * "2000 0\n".size}"
  with_tool(() => {
    result = run_command("{command} --outage-at 50 --outage {each(32, 35, 40)}")
    expect gaps() == [Gap { first: 3035, last: 3049, reason: :crash }]
    expect result.exit_code == 0 and result.stdout == "3,035 samples, 64 joins, 1 gap, 15 missing\n"
  })
}

type Tries = Int where 1 <= it <= 3

test "wherever one outage falls, the gaps are as they'd be without it" (
  agree: Few,
  warm_up: Few,
  tries: Tries,
  settles: Settling,
  bad: InInput,
) with scenarios {
  command =
    aging("--tries {tries} --agree {agree} --warm-up {warm_up}", 120, settles) + " --poison {bad}"
  with_tool(() => {
    expect run_command(command.replace("--out out", "--out calm")).exit_code == 0
    attempts = starts().size

    // The filter goes on counting its attempts. This outage is over before --max-skip is reached.
    outage = "--outage-at {attempts + Sim.below(attempts)} --outage {1 + Sim.below(16 * tries)}"
    expect run_command("{command} {outage}").exit_code == 0
    expect read_file("calm/seams.txt") == seams() and read_file("calm/series.txt") == series()
  })
}

// The outage takes the search to sample 1123, which is too near the end for the filter to settle.
test "an outage doesn't pass for a processor that never settles" with scenarios {
  command = aging("--tries 1 --agree 3 --warm-up 2", 1150, 50) + " --poison 100"
  with_tool(() => {
    expect run_command("{command} --outage-at 8 --outage 10").exit_code == 0
    expect starts()[..starts().size - 1].has(1123) and seams() == "gap 99 196 crash\n"
  })
}

test "a long good stretch between two bad ones is kept" with scenarios {
  (first, last, gap, totals) = each(
    (4200, 4200, "4199 4215", "3,866 samples, 0 joins, 2 gaps, 2,134 missing\n"),
    (4000, 5999, "3999 5999", "1,882 samples, 0 joins, 2 gaps, 4,118 missing\n"),
  )
  command = aging("--agree 5 --warm-up 10", 6000, 0) + bad_stretch(100, 2200)
  with_tool(() => {
    result = run_command(command + bad_stretch(first, last))
    expect seams() == "gap 99 2215 crash\ngap {gap} crash\n"
    expect result.exit_code == 0 and result.stdout == totals
  })
}

data Span { first: Int, last: Int }

// An input whose good and bad stretches alternate.
data Patchy { bad: List<Span>, end: Int }

fn draw_length() -> Int { 1 + Sim.below(sim.one_of([3, 40, 150, 400])) }

fn draw_patchy(stretches: Int, ends_badly: Bool) -> Patchy {
  var bad = List<Span>(), next = Sim.below(30)
  for _ in 0..stretches {
    last = next + draw_length() - 1
    bad.push(Span { first: next, last })
    next = last + 1 + draw_length()
  }

  next += 30
  end = next + draw_length()
  if ends_badly { bad.push(Span { first: next, last: end - 1 }) }
  Patchy { bad, end }
}

fn Patchy.command(self, options: Str) -> Text {
  aging(options, @end, 0) + @bad.map(span => bad_stretch(span.first, span.last)).join("")
}

// This is README.md's limit.
fn Patchy.expect_no_long_stretch_lost(self, agree: Int, warm_up: Int) {
  for gap in gaps() {
    expect gap.last < @end
    covered = @bad.filter(span => gap.first <= span.first and span.last <= gap.last)
    expect not covered.is_empty()
    for i in 1..covered.size {
      good = covered[i].first - covered[i - 1].last - 1
      expect 8 * good <= gap.last + 1 - gap.first or good <= 10 * (agree + warm_up)
    }
  }

  expect_ages_outside_gaps(@end, 0)
}

test "no gap covers a long good stretch, however short the processor's life" (
  agree: Few,
  warm_up: Few,
  stretches: Few,
  ends_badly: Bool,
  spare: InInput?,
) with scenarios {
  set_time_limit(120s)
  input = draw_patchy(stretches, ends_badly)
  var command = input.command("--tries 1 --agree {agree} --warm-up {warm_up}")
  if spare is some(more) { command.add(" --life {4 * agree + 4 + more}") }
  with_tool(() => {
    expect run_command(command).exit_code == 0
    input.expect_no_long_stretch_lost(agree, warm_up)
  })
}

test "no gap covers a long good stretch, wherever one outage falls" (
  agree: Few,
  warm_up: Few,
  stretches: Few,
  ends_badly: Bool,
) with scenarios {
  set_time_limit(120s)
  input = draw_patchy(stretches, ends_badly)
  command = input.command("--tries 1 --agree {agree} --warm-up {warm_up}")
    + " --outage-at {Sim.below(60)} --outage {Sim.below(13)}"
  with_tool(() => {
    expect run_command(command).exit_code == 0
    input.expect_no_long_stretch_lost(agree, warm_up)
  })
}

// The search jumps from sample 136 to 264, so only a sweep finds the good stretch.
test "an outage during either sweep doesn't hide a good stretch" with scenarios {
  set_time_limit(120s)
  command =
    aging("--tries 1 --agree 1 --warm-up 1", 300, 0) + bad_stretch(10, 149) + bad_stretch(184, 270)
  outage = "--outage-at {each(20..48)} --outage 12"
  with_tool(() => {
    expect run_command("{command} {outage}").exit_code == 0
    expect seams() == "gap 9 151 crash\ngap 183 272 crash\n"
  })
}

test "a death of age in a good stretch doesn't make it look bad" with scenarios {
  command = aging("--tries 1 --agree 2 --warm-up 40", 1500, 0)
    + bad_stretch(10, 549)
    + bad_stretch(1000, 1499)
  with_tool(() => {
    expect run_command("{command} --life 50").exit_code == 0

    // The warm-up is halved to 20.
    expect gaps().map(gap => (gap.first, gap.last)) == [(9, 579), (999, 1499)]
  })
}

test "a lone bad sample is tried --tries more times, and nothing is swept" with scenarios {
  with_tool(() => {
    expect run_command(aging("--agree 5 --warm-up 10", 200, 0) + " --poison 100").exit_code == 0
    expect starts() == [
      0, 84, 84, 84, 99, 99, 99, 100, 100, 100, 102, 101, 101, 106, 84, 84, 84, 100, 100, 100, 101,
    ]
  })
}

test "a processor that can never be joined leaves the series unfinished" with scenarios {
  (trouble, kept) = each(("--life 0", 0), ("--life 7", 6), ("--poison-from 0", 0))
  command = aging("--agree 5 --warm-up 10", 100, 0)
  with_tool(() => {
    for _ in 0..2 {
      expect_refused_as_unjoinable(run_command("{command} {trouble}"))
      expect seams() == ""
      expect_ages_outside_gaps(kept, 0)
    }
  })
}

test "a processor that only just prints enough to be joined leaves no gap" with scenarios {
  with_tool(() => {
    result = run_command(aging("--agree 5 --warm-up 10", 20, 0) + " --life 8")
    expect result.exit_code == 0 and result.stdout == "20 samples, 12 joins, 0 gaps, 0 missing\n"
  })
}

test "input may begin with a long bad stretch" with scenarios {
  with_tool(() => {
    result = run_command(aging("--agree 5 --warm-up 10", 6000, 0) + bad_stretch(0, 2200))
    expect result.exit_code == 0 and seams() == "gap 0 2215 crash\n"
    expect result.stdout == "3,784 samples, 0 joins, 1 gap, 2,216 missing\n"
  })
}

test "a short or empty input finishes, even after an outage" with scenarios {
  end = each(0, 1, 5, 7)
  command = aging("--agree 5 --warm-up 10", end, 0) + " --outage {each(0, 7)}"
  with_tool(() => {
    expect run_command(command).exit_code == 0 and seams() == ""
    expect_ages_outside_gaps(end, 0)
  })
}

test "bad input is only blamed if the processor has printed enough to be joined" (
  agree: Few,
  warm_up: Few,
  has_bad_sample: Bool,
) with scenarios {
  life = Sim.below(agree + 8)
  end = Sim.below(2 * agree + 9)
  bad = if has_bad_sample { Sim.below(end + 1) } else { end }
  command = aging("--tries 1 --agree {agree} --warm-up {warm_up}", end, 0)
  most_printed = min(life, max(bad, end - bad - 1))
  with_tool(() => {
    result = run_command("{command} --life {life} --poison {bad}")
    if most_printed < min(agree + 3, end) {
      expect_refused_as_unjoinable(result)
      expect gaps() == []
    } else {
      expect result.exit_code == 0 and gaps().size == if bad < end { 1 } else { 0 }
    }
  })
}

test "a last line counts as printed just once, whether or not the processor then dies"
    with scenarios {
  (bad, end, exit_code) = each((0, 8, 1), (0, 9, 0), (7, 9, 1), (8, 9, 0))
  command = aging("--agree 5 --warm-up {each(1, 10)}", end, 0)
  with_tool(() => {
    expect run_command("{command} --poison {bad}").exit_code == exit_code
  })
}

test "a long enough series from an earlier run shows that the processor can be joined"
    with scenarios {
  (bad, exit_code, expected) = each((7, 1, ""), (8, 0, "gap 7 39 crash\n"))
  command = aging("--tries 1 --agree 5 --warm-up 10", 40, 0)
    + " --poison {bad} --life 40"
    + " --life 0".repeat(99)
  with_tool(() => {
    expect run_command("--max-skip 0 {command}").exit_code == 1
    expect run_command(command).exit_code == exit_code and seams() == expected
  })
}

test "a refusal keeps an earlier gap that wasn't past bad input" with scenarios {
  command = aging("--tries 1 --agree 1 --warm-up 1", 40, 0)
  with_tool(() => {
    expect_refused_as_unjoinable(run_command("{command} --drifts --omit 1 --life 2"))
    expect seams() == "gap 1 1 disagreement\n" and values().keys() == [0, 2]
  })
}
