// Tests of samples that the processor leaves out, which don't count as warm-up.
import sim
import server/scenarios { run_command }
import ./helpers/draws { Few, InInput, Settling, ShortLived }
import ./helpers/expectations { expect_settled_after_crash_gaps, truth, values }
import ./helpers/runs { brief, range, seams, series, starts, with_tool }
import ./helpers/seam_lines { gaps }
import ./helpers/troubles { aging, hole }
import /src/series as series_module { Gap, Reason }

test "a hole in the input after a gap doesn't count as warm-up" with scenarios {
  var command = "{brief} filter \{start} --poison 20"
  for sample in 21..30 { command.add(" --omit {sample}") }
  with_tool(() => {
    expect run_command(command).exit_code == 0
    expect series() == truth(0, 19) + truth(33, 40) and seams() == "gap 19 32 crash\n"
  })
}

test "a hole partway through the warm-up after a gap doesn't count as warm-up" with scenarios {
  command = aging("--agree 3 --warm-up 10", 100, 8) + " --blank --poison 20" + hole(23, 50)
  with_tool(() => {
    expect run_command(command).exit_code == 0
    expect_settled_after_crash_gaps(8)
    expect seams() == "gap 19 62 crash\n"
  })
}

test "a hole between two bad samples isn't crossed a sample at a time" with scenarios {
  command = aging("--tries 1 --agree 3 --warm-up 10", 200, 8) + hole(21, 120)
  with_tool(() => {
    expect run_command("{command} --poison 20 --poison 126").exit_code == 0
    expect seams() == "gap 19 141 crash\n" and starts().size <= 30
  })
}

fn ShortLived.expect_only_the_hole(self, first: Int, last: Int) {
  var command = @command(@end() + last - first)
  for sample in first..=last { command.add(" --omit {sample}") }
  with_tool(() => {
    expect run_command(command).exit_code == 0
    expect gaps() == [Gap { first, last, reason: :skipped }]
  })
}

test "a short-lived processor that dies just after a hole is joined from before it" with scenarios {
  filter = ShortLived { agree: 5, settles: 7, spare: [], warm_up: 3, doublings: 0 }
  filter.expect_only_the_hole(42, 83)
}

test "no hole in the input costs a short-lived processor its join" (filter: ShortLived, length: u8)
    with scenarios {
  first = filter.life() - Sim.below(filter.settles + filter.agree + 2)
  filter.expect_only_the_hole(first, first + Int(length))
}

// So many samples of input, and then a hole. A run of at least two can't pass for a stride.
data Dropout { run: Run, length: u8 }
type Run = Int where 2 <= it <= 12
type Dropouts = List<Dropout> where 1 <= it.size <= 3

// The samples that an input has, and the filter's options for it.
data Input { samples: List<Int>, options: Text }

fn input_with(dropouts: [Dropout], size: Size) -> Input {
  var samples = List<Int>(), options = "", next = 0
  for Dropout { run, length } in dropouts {
    for sample in next..next + run { samples.push(sample) }
    options.add(hole(next + run, next + run + length))
    next += run + length
  }

  end = next + size - samples.size
  for sample in next..end { samples.push(sample) }
  Input { samples, options: "--end {end}{options}" }
}

// The filter prints 0 until it settles, so two starts agree even if they haven't.
test "wherever the holes are, bad input costs one and a half real warm-ups, and few attempts" (
  agree: Few,
  half: Few,
  dropouts: Dropouts,
) with scenarios {
  input = input_with(dropouts, 80)
  last_bad = Sim.below(3 * half)
  command = "--out out --tries 1 --agree {agree} --warm-up {2 * half} filter \{start}"
    + " {input.options} --blank --settles {2 * half} --poison 0 --poison {input.samples[last_bad]}"
  with_tool(() => {
    expect run_command(command).exit_code == 0
    kept = input.samples[last_bad + 1 + 3 * half..]
    expect series() == kept.map(sample => "{sample} {2 * half}\n").join("")
    expect gaps()[0] == Gap { first: 0, last: kept[0] - 1, reason: :crash }

    // The witness is half a warm-up younger. Then sample 0 and the last bad one are tried again.
    witness = input.samples[last_bad + 1 + half]
    bad = input.samples[last_bad]
    tried = starts()
    searched = range(1, tried.size - 3).first_where(i => tried[i..i + 3] == [witness, 0, bad])
      else panic("they're tried")
    expect searched + 4 <= 30 and tried.last() == bad + 1

    // Starts in a hole look bad, so a long one is swept for good input.
    expect tried[searched + 3..].size <= if bad < 10 * (agree + 2 * half) { 1 } else { 26 }
  })
}

test "a stride isn't a hole, so it adds at most three strides to the gap at a bad sample" (
  agree: Few,
  stride: Few,
  held: InInput,
  place: InInput,
) with scenarios {
  bad = place * stride
  command = aging("--tries 1 --agree {agree} --warm-up {6 * stride}", 80 * stride, 2)
  with_tool(() => {
    expect run_command("{command} --stride {stride} --block {held + 1} --poison {bad}").exit_code
      == 0
    declared = gaps().filter(gap => gap.reason is not :skipped)
    expect declared.map(gap => gap.reason) == [Reason.crash]
    expect bad + 9 * stride <= declared[0].last < bad + 12 * stride
    expect_settled_after_crash_gaps(2)
  })
}

test "backing up across a hole doesn't widen the gap at a later bad sample" with scenarios {
  (trouble, bad) = each(("", 324), ("--lifetime 114", 350))
  command = aging("--tries 1 --agree 2 --warm-up 6", 400, 5) + hole(20, 320)
  with_tool(() => {
    expect run_command("{command} {trouble} --poison {bad}").exit_code == 0
    expect gaps().last() == Gap { first: bad - 1, last: bad + 9, reason: :crash }
  })
}

// Doubling overshoots, so a warm-up may be up to twice what's needed.
test "no earlier hole makes a bad sample cost over three times what the processor needs to settle" (
  agree: Few,
  warm_up: Few,
  settles: Settling,
  dropouts: Dropouts,
  lifetime: u8?,
  place: InInput,
) with scenarios {
  input = input_with(dropouts, 120)
  var command = "--out out --tries 2 --agree {agree} --warm-up {warm_up} filter \{start}"
    + " {input.options} --settles {settles} --poison {input.samples[place]}"
  if lifetime is some(bytes) { command.add(" --lifetime {bytes}") }
  with_tool(() => {
    expect run_command(command).exit_code == 0
    kept = values()
    for sample in input.samples[place + 1 + 3 * max(settles, warm_up)..] {
      expect kept.get(sample) == settles
    }

    expect gaps().all(gap => gap.reason is not :disagreement)
    expect_settled_after_crash_gaps(settles)
  })
}
