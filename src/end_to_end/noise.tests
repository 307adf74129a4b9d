// Tests that trace each line of the series to the attempt that printed it.
import sim
import unix
import server/scenarios { CommandResult, power_loss, read_file, run_command, start_command, wait }
import ./helpers/audit
import ./helpers/draws { Few, InInput, Samples, Trouble }
import ./helpers/expectations { expect_refused_as_unjoinable, is_rightly_refused }
import ./helpers/fake_filter
import ./helpers/runs { seams, series, starts, with_tool }
import ./helpers/seam_lines { gaps }

table Numbering   | first: Int {
  from_zero       | 0
  gaining_a_digit | 980
  beyond_floats   | (1 << 53) + 1
  up_to_the_limit | (1 << 62) - 40
}

// A run with several values to a line, which no two attempts print quite alike.
data Noisy { trouble: Trouble, numbering: Numbering, width: Few, column: Few, ends_lines: Bool }

fn Noisy.setup(self, tolerance: Int) -> audit.Setup {
  audit.Setup {
    first: @numbering.first,
    end: 40,
    agree: @trouble.agree,
    tolerance,
    layout: fake_filter.Layout { width: @width, column: @column % @width },
    memory: @trouble.memory,
    omitted: @trouble.omitted.map(sample => Int(sample)),
  }
}

fn Noisy.command(self, tolerance: Int) -> Text {
  audit.Setup { first, layout, .. } = @setup(tolerance)
  line_bytes = "{first} {layout.values(1, 100, 0)}\n".size

  // The last 5 keeps rounding from deciding what agrees.
  "--first {first} --tolerance 0.{tolerance.zero_pad(4)}5 {@trouble.arguments(line_bytes)}"
    + " --first {first} --width {layout.width} --column {layout.column}"
    + if @ends_lines { " --ends-lines" } else { "" }
}

// Runs the command to its end, audits the result, and sees that running it again changes nothing.
fn expect_sound_run(command: Str, setup: audit.Setup) {
  expect_sound_result(run_command(command), command, setup)
}

fn expect_sound_result(result: CommandResult, command: Str, setup: audit.Setup) {
  expect result.exit_code == 0
  evidence = audit.Evidence {
    series: series(),
    seams: seams(),
    starts: starts(),
    totals: result.stdout,
  }

  audit.check(setup, evidence)
  expect run_command(command) == CommandResult { stdout: result.stdout }
  expect series() == evidence.series and seams() == evidence.seams and starts() == evidence.starts
}

const any_noise = 9999

test "noise within the tolerance leaves no gap, and each restart that's kept is a listed join" (
  noisy: Noisy,
) with scenarios {
  with_tool(() => {
    expect_sound_run("--tries 9 {noisy.command(any_noise)}", noisy.setup(any_noise))
    expect gaps().all(gap => gap.reason is :skipped)
  })
}

// With a tight tolerance, two attempts only agree if few others came between them.
test "whatever a noisy processor does, the seams say just where each line came from" (
  noisy: Noisy,
  tight: Few?,
  poison: Samples,
  life: InInput?,
) with scenarios {
  tolerance: Int = tight else any_noise
  var command = "--tries 1 {noisy.command(tolerance)} --enough {noisy.trouble.agree + 3}"
  for sample in poison { command.add(" --poison {sample}") }
  if life is some(samples) { command.add(" --life {samples}") }
  with_tool(() => {
    result = run_command(command)
    if is_rightly_refused(result) { return expect_refused_as_unjoinable(result) }
    expect_sound_result(result, command, noisy.setup(tolerance))
  })
}

test "noise within the tolerance doesn't widen the gap at a bad sample" (noisy: Noisy, bad: InInput)
    with scenarios {
  steady = Noisy {
    ..noisy,
    numbering: :from_zero,
    trouble: Trouble { ..noisy.trouble, lifetimes: [] },
  }

  exact = steady.trouble.arguments().replace("--out out", "--out exact")
  with_tool(() => {
    expect run_command("--tries 1 {steady.command(any_noise)} --poison {bad}").exit_code == 0
    expect run_command("--tries 1 {exact} --poison {bad}").exit_code == 0
    expect read_file("exact/seams.txt") == seams()
  })
}

test "a noisy run that's stopped again and again is still joined wherever it was carried on" (
  noisy: Noisy,
  stops: Samples,
) with scenarios {
  command = "--tries 9 {noisy.command(any_noise)} --slow"
  with_tool(() => {
    for seconds in stops {
      stopped = start_command(command)
      wait(1s * seconds + 500ms)
      stopped.signal(sim.one_of([unix.SignalKind.int, :term, :hup, :kill]))
      _ = stopped.wait_for_exit(5s)
      if Sim.below(2) == 0 { power_loss() }
    }

    expect_sound_run(command, noisy.setup(any_noise))
    expect gaps().all(gap => gap.reason is :skipped)
  })
}
