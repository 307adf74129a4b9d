// Tests of lines whose sample numbers are too high.
import sim
import server/scenarios
import ./helpers/changing_filter { Input }
import ./helpers/fill_model { Model }
import ./helpers/runs { finish, lines_of, number, outline, range, splice, usual, with_tool }
import ./helpers/seam_lines { gaps }

test "up to 100 misnumbered lines are bad input, and the series goes on after them" with scenarios {
  with_tool(() => {
    result = splice(Input { misnumbered: range(1000, 1002) + range(2000, 2100) })
    expect outline() == "gap 1000 1016 crash, gap 2000 2114 crash"
    expect result.exit_code == 0
      and result.stdout == "2,868 samples, 0 joins, 2 gaps, 132 missing\n"
  })
}

test "a longer run, or one that never falls back, is taken for skipped samples" with scenarios {
  input =
    each(Input { misnumbered: range(1000, 1101) }, Input { misnumbered: [1000, 1001], end: 1002 })
  with_tool(() => {
    _ = splice(input)
    expect outline() == "gap 1000 9000999 skipped"
  })
}

test "a fill takes misnumbered lines for a crash, and not for samples that were left out"
    with scenarios {
  with_tool(() => {
    finish(Input { end: 200, dies: [100] })
    expect splice(Input { end: 200, misnumbered: [100, 101] }, "--fill {usual}").stderr
      .contains("gap 99 115 crash stays: its fill would need a crash gap")
  })
}

// An input with one run of misnumbered lines, which is within README.md's limit.
fn draw_input() -> Input {
  sound = Input {
    end: 500,
    settles: 0,
    stride: sim.one_of([1, 1, 2]),
    left_out: List.filled_by(Sim.below(4), _ => Sim.below(200)),
  }

  samples = sound.output(0).0.map(line => line.sample)
  from = Sim.below(sim.one_of([2, 100]))
  Input { ..sound, misnumbered: copy samples[from..from + sim.one_of([1, 2, 6, 30, 99, 100])] }
}

test "wherever misnumbered lines are, a run or an extension only loses them and a warm-up" (
  is_extension: Bool,
) with scenarios {
  input = draw_input()
  first = input.misnumbered[0]
  last = input.misnumbered[input.misnumbered.size - 1]
  truth = Input { ..input, misnumbered: [] }.output(0).0
  has_window = truth[4].sample < first
  with_tool(() => {
    if is_extension and has_window {
      finish(Input { ..input, end: max(first - sim.one_of([0, 1, 40]), truth[4].sample + 1) })
    }

    finish(input, "--extend {usual}")
    declared = gaps().filter(gap => gap.reason is not :skipped)
    expect declared.size == 1 and declared[0].reason is :crash
    (from, to) = (if has_window { first } else { 0 }, declared[0].last)
    expect last + 15 <= to <= last + 30
    expect lines_of("out/series.txt")
      == truth.filter(line => not (from <= line.sample <= to)).map(line => "{line.sample} 0")
  })
}

test "wherever misnumbered lines are, a fill does just what the model does" (is_mended: Bool)
    with scenarios {
  input = draw_input()
  hole = range(input.misnumbered[0] - Sim.below(9), input.misnumbered[0]) + input.misnumbered
  later = Input { ..input, misnumbered: if is_mended { [] } else { input.misnumbered } }

  // With the second, the fill has no old samples left when it meets them.
  earlier = sim.one_of([
    Input { ..input, left_out: input.left_out + hole },
    Input { ..input, left_out: input.left_out + [hole[0] - 4], end: hole[0] },
  ])
  with_tool(() => {
    finish(earlier)
    (series, seams) = (lines_of("out/series.txt"), lines_of("out/seams.txt"))
    var model = Model { agree: 5, warm_up: 10, series, seams }
    model.fill(later)
    finish(later, "--fill {usual}")
    expect lines_of("out/series.txt") == model.series
    expect model.series.all(line => number(line) < input.end)
  })
}
