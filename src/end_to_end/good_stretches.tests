// Tests that a gap never covers a long stretch of good input.
import sim
import server/scenarios { run_command }
import ./helpers/draws { Few, InInput }
import ./helpers/expectations { expect_ages_outside_gaps }
import ./helpers/runs { seams, with_tool }
import ./helpers/seam_lines { gaps }
import ./helpers/troubles { aging, bad_stretch }

test "a long good stretch between two bad ones is kept" with scenarios {
  (first, last, gap, totals) = each(
    (4200, 4200, "4199 4215", "3,866 samples, 0 joins, 2 gaps, 2,134 missing\n"),
    (4000, 5999, "3999 5999", "1,882 samples, 0 joins, 2 gaps, 4,118 missing\n"),
  )
  command = aging("--agree 5 --warm-up 10", 6000, 0) + bad_stretch(100, 2200)
  with_tool(() => {
    result = run_command(command + bad_stretch(first, last))
    expect seams() == "gap 99 2215 crash\ngap {gap} crash\n"
    expect result.exit_code == 0 and result.stdout == totals
  })
}

data Span { first: Int, last: Int }

// An input whose good and bad stretches alternate.
data Patchy { bad: List<Span>, end: Int }

fn draw_length() -> Int { 1 + Sim.below(sim.one_of([3, 40, 150, 400])) }

fn draw_patchy(stretches: Int, ends_badly: Bool) -> Patchy {
  var bad = List<Span>(), next = Sim.below(30)
  for _ in 0..stretches {
    last = next + draw_length() - 1
    bad.push(Span { first: next, last })
    next = last + 1 + draw_length()
  }

  next += 30
  end = next + draw_length()
  if ends_badly { bad.push(Span { first: next, last: end - 1 }) }
  Patchy { bad, end }
}

fn Patchy.command(self, options: Str) -> Text {
  aging(options, @end, 0) + @bad.map(span => bad_stretch(span.first, span.last)).join("")
}

// This is README.md's limit.
fn Patchy.expect_no_long_stretch_lost(self, agree: Int, warm_up: Int) {
  for gap in gaps() {
    expect gap.last < @end
    covered = @bad.filter(span => gap.first <= span.first and span.last <= gap.last)
    expect not covered.is_empty()
    for i in 1..covered.size {
      good = covered[i].first - covered[i - 1].last - 1
      expect 8 * good <= gap.last + 1 - gap.first or good <= 10 * (agree + warm_up)
    }
  }

  expect_ages_outside_gaps(@end, 0)
}

test "no gap covers a long good stretch, however short the processor's life" (
  agree: Few,
  warm_up: Few,
  stretches: Few,
  ends_badly: Bool,
  spare: InInput?,
) with scenarios {
  set_time_limit(120s)
  input = draw_patchy(stretches, ends_badly)
  var command = input.command("--tries 1 --agree {agree} --warm-up {warm_up}")
  if spare is some(more) { command.add(" --life {4 * agree + 4 + more}") }
  with_tool(() => {
    expect run_command(command).exit_code == 0
    input.expect_no_long_stretch_lost(agree, warm_up)
  })
}

test "no gap covers a long good stretch, wherever one outage falls" (
  agree: Few,
  warm_up: Few,
  stretches: Few,
  ends_badly: Bool,
) with scenarios {
  set_time_limit(120s)
  input = draw_patchy(stretches, ends_badly)
  command = input.command("--tries 1 --agree {agree} --warm-up {warm_up}")
    + " --outage-at {Sim.below(60)} --outage {Sim.below(13)}"
  with_tool(() => {
    expect run_command(command).exit_code == 0
    input.expect_no_long_stretch_lost(agree, warm_up)
  })
}

// The search jumps from sample 136 to 264, so only a sweep finds the good stretch.
test "an outage during either sweep doesn't hide a good stretch" with scenarios {
  set_time_limit(120s)
  command =
    aging("--tries 1 --agree 1 --warm-up 1", 300, 0) + bad_stretch(10, 149) + bad_stretch(184, 270)
  outage = "--outage-at {each(20..48)} --outage 12"
  with_tool(() => {
    expect run_command("{command} {outage}").exit_code == 0
    expect seams() == "gap 9 151 crash\ngap 183 272 crash\n"
  })
}

test "a death of age in a good stretch doesn't make it look bad" with scenarios {
  command = aging("--tries 1 --agree 2 --warm-up 40", 1500, 0)
    + bad_stretch(10, 549)
    + bad_stretch(1000, 1499)
  with_tool(() => {
    expect run_command("{command} --life 50").exit_code == 0

    // The warm-up is halved to 20.
    expect gaps().map(gap => (gap.first, gap.last)) == [(9, 579), (999, 1499)]
  })
}
