// These tests run the real main on a simulated machine, with fake_filter.tests as the processor.
import server/scenarios { CommandResult, read_file, run_command }
import ./fake_filter

const usual = "--out out --agree 3 --warm-up 2"

fn with_tool(scene: fn()) {
  scenarios.run(main, autostart: false, other_programs: _ => fake_filter.run(), scene)
}

fn series() -> Text { read_file("out/series.txt") else panic("there's a series") }

fn seams() -> Text {
  read_file("out/seams.txt") else panic("there's a list of seams")
}

fn starts() -> Text { (read_file("starts") else "").lines().join(" ") }

// What a filter that never crashed prints for these samples.
fn truth(from: Int, to: Int, memory: Int = 3) -> Text {
  var lines = ""
  for sample in from..to {
    lines.add("{sample} {fake_filter.value(sample, 0, memory)}\n")
  }

  lines
}

test "a processor that doesn't crash is run once" with scenarios {
  with_tool(() => {
    for _ in 0..2 {
      expect run_command("{usual} filter \{start}")
        == CommandResult { stdout: "40 samples, 0 joins, 0 gaps, 0 missing\n" }
    }

    expect series() == truth(0, 40) and seams() == "" and starts() == "0"
  })
}

test "a restart backs up until it agrees, and leaves no jolt" with scenarios {
  with_tool(() => {
    lifetime = truth(0, 20, memory: 7).size + 4  // It dies in the middle of sample 20's value.
    expect run_command("{usual} filter \{start} --memory 7 --lifetime {lifetime}")
      == CommandResult {
        stdout: "40 samples, 1 join, 0 gaps, 0 missing\n",
        stderr: """
          splice: the attempt from sample 0 exited with code 9
          splice: the attempt from sample 14 disagreed with the series
          splice: the attempt from sample 12 disagreed with the series

          """,
      }

    expect series() == truth(0, 40, memory: 7)
    expect seams() == "join 16 18 agreed=3 start=8\n"
  })
}

test "attempts that never agree are kept apart by a gap" with scenarios {
  (tolerance, expected) =
    each(("0.9", "gap 19 19 disagreement\n"), ("1", "join 16 18 agreed=3 start=14\n"))
  with_tool(() => {
    command = "{usual} --tolerance {tolerance} filter \{start} --drifts --lifetime 134"
    expect run_command(command).exit_code == 0 and seams() == expected
  })
}

test "samples that the processor leaves out are declared, and don't prevent a join" with scenarios {
  with_tool(() => {
    result = run_command("{usual} --first 10 filter \{start} --omit 10 --omit 17 --lifetime 56")
    expect result.stdout == "28 samples, 1 join, 2 gaps, 2 missing\n"
    expect seams() == "gap 10 10 skipped\ngap 17 17 skipped\njoin 15 18 agreed=3 start=13\n"
  })
}

test "a wrong command line is refused" with scenarios {
  (arguments, message) = each(
    ("filter 0", `has to contain {start}`),
    (`--agree 0 filter {start}`, "--agree"),
    (`--tolerance -1 filter {start}`, "can't be negative"),
    (`--max-warm-up 1 filter {start}`, "--warm-up is above --max-warm-up"),
  )
  with_tool(() => {
    result = run_command("{usual} {arguments}")
    expect result.exit_code == 2 and result.stderr.contains(message) and starts() == ""
  })
}

test "a sample that always kills the processor costs the one before it, and a warm-up"
    with scenarios {
  (poison, first, last) = each((20, 19, 24), (0, 0, 4), (2, 0, 6), (38, 37, 39), (39, 38, 39))
  with_tool(() => {
    expect run_command("{usual} filter \{start} --poison {poison}").exit_code == 0
    expect series() == truth(0, first) + truth(last + 1, 40)
    expect seams() == "gap {first} {last} crash\n"
  })
}

test "an outage that outlasts the tries leaves no gap" with scenarios {
  outage = " --lifetime 0".repeat(each(3, 10))
  with_tool(() => {
    expect run_command("{usual} filter \{start} --lifetime 134{outage}").exit_code == 0
    expect series() == truth(0, 40) and seams() == "join 16 18 agreed=3 start=12\n"
  })
}

test "when no start works, no gap is declared, and a later run carries on" with scenarios {
  with_tool(() => {
    stuck = run_command("{usual} --max-skip 1 filter \{start} --poison 20")
    expect stuck.exit_code == 1 and stuck.stderr.contains("no start from sample 19")
    expect series() == truth(0, 19) and seams() == ""
    expect starts() == "0 14 14 14 19 19 19 20 20 20"

    expect run_command("{usual} filter \{start} --poison 20").exit_code == 0
    expect series() == truth(0, 19) + truth(25, 40)
  })
}

test "the warm-up after a gap grows until two starts agree, or up to its limit" with scenarios {
  (limit, settled) = each(("", 17), ("--max-warm-up 7", 8))
  with_tool(() => {
    expect run_command("{usual} {limit} filter \{start} --poison 0 --memory 7").exit_code == 0
    expect series() == truth(settled, 40, memory: 7) and seams() == "gap 0 {settled - 1} crash\n"
  })
}
