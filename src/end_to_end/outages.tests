// Tests that a passing outage is never recorded as bad input.
import sim
import server/scenarios { read_file, run_command }
import ./helpers/draws { Few, InInput, Settling }
import ./helpers/expectations { truth }
import ./helpers/runs { brief, seams, series, starts, with_tool }
import ./helpers/seam_lines { gaps }
import ./helpers/troubles { aging }
import /src/series as series_module { Gap }

test "an outage that outlasts the tries leaves no gap" with scenarios {
  outage = " --lifetime 0".repeat(each(3, 10))
  with_tool(() => {
    expect run_command("{brief} filter \{start} --lifetime 134{outage}").exit_code == 0
    expect series() == truth(0, 40) and seams() == "join 16 18 agreed=3 start=14\n"
  })
}

// Attempt 10 is the first that starts after the bad sample.
test "an outage during the search doesn't widen the gap" with scenarios {
  command = aging("--agree 5 --warm-up 10", 3000, 0) + " --poison 100"
  outage = each(36, 12)
  with_tool(() => {
    result = run_command("{command} --outage-at 10 --outage {outage}")
    expect seams() == "gap 99 115 crash\n"
    expect result.exit_code == 0 and result.stdout == "2,983 samples, 0 joins, 1 gap, 17 missing\n"
  })
}

// Attempt 50 is the first restart at sample 2000.
test "an outage isn't bad input because the search ran into a bad sample" with scenarios {
  command = aging("--agree 5", 3050, 0)
    + " --life 100 --poison 3036"
    + " --lifetime 9999".repeat(49)
    + " --lifetime {74 * "2000 0\n".size}"
  with_tool(() => {
    result = run_command("{command} --outage-at 50 --outage {each(32, 35, 40)}")
    expect gaps() == [Gap { first: 3035, last: 3049, reason: :crash }]
    expect result.exit_code == 0 and result.stdout == "3,035 samples, 64 joins, 1 gap, 15 missing\n"
  })
}

type Tries = Int where 1 <= it <= 3

test "wherever one outage falls, the gaps are as they'd be without it" (
  agree: Few,
  warm_up: Few,
  tries: Tries,
  settles: Settling,
  bad: InInput,
) with scenarios {
  command =
    aging("--tries {tries} --agree {agree} --warm-up {warm_up}", 120, settles) + " --poison {bad}"
  with_tool(() => {
    expect run_command(command.replace("--out out", "--out calm")).exit_code == 0
    attempts = starts().size

    // The filter goes on counting its attempts. This outage is over before --max-skip is reached.
    outage = "--outage-at {attempts + Sim.below(attempts)} --outage {1 + Sim.below(16 * tries)}"
    expect run_command("{command} {outage}").exit_code == 0
    expect read_file("calm/seams.txt") == seams() and read_file("calm/series.txt") == series()
  })
}

// The outage takes the search to sample 1123, which is too near the end for the filter to settle.
test "an outage doesn't pass for a processor that never settles" with scenarios {
  command = aging("--tries 1 --agree 3 --warm-up 2", 1150, 50) + " --poison 100"
  with_tool(() => {
    expect run_command("{command} --outage-at 8 --outage 10").exit_code == 0
    expect starts()[..starts().size - 1].has(1123) and seams() == "gap 99 196 crash\n"
  })
}
