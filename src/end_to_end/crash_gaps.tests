// Tests of the gap at bad input, and of the search for its end.
import server/scenarios { run_command }
import ./helpers/expectations { truth }
import ./helpers/runs { brief, seams, series, starts, with_tool }
import ./helpers/troubles { aging, bad_stretch }

test "a sample that always kills the processor costs the one before it, and a warm-up"
    with scenarios {
  (poison, first, last) = each((20, 19, 23), (0, 0, 3), (2, 0, 5), (38, 37, 39), (39, 38, 39))
  with_tool(() => {
    expect run_command("{brief} filter \{start} --poison {poison}").exit_code == 0
    expect series() == truth(0, first) + truth(last + 1, 40)
    expect seams() == "gap {first} {last} crash\n"
  })
}

test "when no start works, no gap is declared, and a later run carries on" with scenarios {
  with_tool(() => {
    stuck = run_command("{brief} --max-skip 1 filter \{start} --poison 20")
    expect stuck.exit_code == 1 and stuck.stderr.contains("no start from sample 19")
    expect series() == truth(0, 19) and seams() == ""
    expect starts() == [0, 14, 14, 14, 19, 19, 19, 20, 20, 20]

    expect run_command("{brief} filter \{start} --poison 20").exit_code == 0
    expect series() == truth(0, 19) + truth(24, 40)
  })
}

test "input that's bad to its end is a gap, however long" with scenarios {
  with_tool(() => {
    command = aging("--agree 3 --warm-up 2", 1000, each(1, 9999))
    expect run_command("{command} --poison-from 20").exit_code == 0
    expect seams() == "gap 19 999 crash\n"
  })
}

test "input may begin with a long bad stretch" with scenarios {
  with_tool(() => {
    result = run_command(aging("--agree 5 --warm-up 10", 6000, 0) + bad_stretch(0, 2200))
    expect result.exit_code == 0 and seams() == "gap 0 2215 crash\n"
    expect result.stdout == "3,784 samples, 0 joins, 1 gap, 2,216 missing\n"
  })
}

test "a lone bad sample is tried --tries more times, and nothing is swept" with scenarios {
  with_tool(() => {
    expect run_command(aging("--agree 5 --warm-up 10", 200, 0) + " --poison 100").exit_code == 0
    expect starts() == [
      0, 84, 84, 84, 99, 99, 99, 100, 100, 100, 102, 101, 101, 106, 84, 84, 84, 100, 100, 100, 101,
    ]
  })
}
