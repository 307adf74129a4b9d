// Tests of lines whose sample numbers are too high, which run the real main on a simulated machine.
import server/scenarios
import ./changing_filter { Input }
import ./runs { outline, range, splice, with_tool }

test "up to 100 misnumbered lines are bad input, and the series goes on after them" with scenarios {
  with_tool(() => {
    result = splice(Input { misnumbered: range(1000, 1002) + range(2000, 2100) })
    expect outline() == "gap 1000 1016 crash, gap 2000 2114 crash"
    expect result.exit_code == 0
      and result.stdout == "2,868 samples, 0 joins, 2 gaps, 132 missing\n"
  })
}
