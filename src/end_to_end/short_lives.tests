// Tests of telling old age from bad input, even if a buffer loses the last lines.
import sim
import server/scenarios { run_command }
import ./helpers/draws { Few, InInput, ShortLived }
import ./helpers/expectations { expect_ages_outside_gaps, values }
import ./helpers/runs { seams, starts, with_tool }
import ./helpers/seam_lines { gaps }
import ./helpers/troubles { aging }
import /src/series { Gap, Reason }

test "a processor that dies younger than --warm-up is still joined" with scenarios {
  (options, settles) = each(("", 0), ("--warm-up 5000", 150))
  with_tool(() => {
    result = run_command(aging("--agree 5 {options}", 810, settles) + " --life 800")
    expect result.exit_code == 0 and result.stdout == "810 samples, 1 join, 0 gaps, 0 missing\n"
  })
}

test "a short-lived processor leaves no gap, whatever the warm-up" (filter: ShortLived)
    with scenarios {
  with_tool(() => {
    expect run_command(filter.command(filter.end())).exit_code == 0 and gaps() == []
    expect_ages_outside_gaps(filter.end(), filter.settles)
  })
}

test "one bad sample costs a short-lived processor less than two lives" (filter: ShortLived)
    with scenarios {
  bad = Sim.below(filter.end())
  with_tool(() => {
    expect run_command("{filter.command(filter.end())} --poison {bad}").exit_code == 0
    expect gaps().size == 1
    gap = gaps()[0]
    expect gap.reason is :crash and gap.last >= bad
    expect gap.first == if bad <= filter.agree { 0 } else { bad - 1 }
    expect gap.last + 1 - gap.first < 2 * filter.life() + (filter.spare.max() else 0)
    expect_ages_outside_gaps(filter.end(), filter.settles)
  })
}

test "a death of age just before a bad sample doesn't cost another sample" with scenarios {
  filter = ShortLived { agree: 3, settles: 2, spare: [19, 3, 0], warm_up: 1, doublings: 6 }
  with_tool(() => {
    expect run_command("{filter.command(120)} --poison 96").exit_code == 0
    expect gaps() == [Gap { first: 95, last: 119, reason: :crash }]
  })
}

test "if restarts disagree or die, the furthest that lives goes on after one sample"
    with scenarios {
  with_tool(() => {
    result = run_command(aging("--agree 5 --warm-up 100", 810, 9999) + " --life 800")
    expect result.exit_code == 0 and result.stdout == "809 samples, 0 joins, 1 gap, 1 missing\n"
    expect seams() == "gap 799 799 disagreement\n" and values().get(800) == 800 - 394
  })
}

test "if old age cuts the warm-up after bad input short, the longest one that was lived is used"
    with scenarios {
  with_tool(() => {
    command = aging("--agree 3 --warm-up 4", 70, 9999)
    expect run_command("{command} --poison 10 --life 50").exit_code == 0

    // The start is 11. It lives through one and a half warm-ups of 16, and a window, but not of 32.
    expect seams() == "gap 9 34 disagreement\ngap 60 60 disagreement\n"
    expect values().get(35) == 24
  })
}

test "with no bad input, a gap is one sample, and the furthest start that lives follows it" (
  agree: Few,
  spare: InInput,
  settles: InInput,
  warm_up: Few,
  doublings: Few,
) with scenarios {
  life = agree + 3 + spare
  end = 2 * life + 10
  options = "--tries 1 --agree {agree} --warm-up {warm_up << (doublings - 1)}"
  with_tool(() => {
    expect run_command("{aging(options, end, settles)} --life {life}").exit_code == 0
    expect gaps().all(gap => gap.reason is :disagreement and gap.first == gap.last)
    expect values().size + gaps().size == end

    // To add anything, a start has to print the gap, a whole window, and the line that it loses.
    if gaps().first() is some(gap) {
      furthest = starts().filter(start => start + life >= gap.first + agree + 2).min()
      expect values().get(gap.last + 1) == furthest.map(start => min(gap.last + 1 - start, settles))
    }
  })
}

test "output that's lost in a buffer doesn't make bad input look like old age" with scenarios {
  bad = each(96..104)
  with_tool(() => {
    command = aging("--tries 1 --agree 2 --warm-up 3", 160, 10)
    expect run_command("{command} --block 8 --poison {bad}").exit_code == 0
    expect gaps().map(gap => (gap.last, gap.reason)) == [(bad + 18, Reason.crash)]
    expect_ages_outside_gaps(160, 10)
  })
}

test "output that's lost in a buffer doesn't shorten the warm-up after a second bad sample"
    with scenarios {
  second = each(50..58)
  with_tool(() => {
    command = aging("--tries 1 --agree 2 --warm-up 40", 160, 3)
    expect run_command("{command} --block 8 --poison 20 --poison {second}").exit_code == 0
    expect seams() == "gap 15 {second + 60} crash\n"
  })
}

test "a buffer of two lines doesn't shorten the warm-up after a bad sample" with scenarios {
  with_tool(() => {
    command = aging("--tries 1 --agree 2 --warm-up 6", 80, 2)
    expect run_command("{command} --block 2 --poison 3").exit_code == 0
    expect seams() == "gap 0 12 crash\n"
  })
}

test "a buffer doesn't make bad input look like old age if only some samples are printed"
    with scenarios {
  (warm_up, trouble) = each(
    (2, "--stride 10 --block 4 --poison 70"),
    (14, "--stride 3 --block 2 --poison 141 --life 12"),
    (36, "--stride 6 --block 3 --poison 30"),
  )
  command = aging("--tries 1 --agree 1 --warm-up {warm_up}", 200, 2)
  with_tool(() => {
    expect run_command("{command} {trouble}").exit_code == 0
    expect gaps().all(gap => gap.reason is not :disagreement)
  })
}
