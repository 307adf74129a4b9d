// Runs the real main on a simulated machine, and reads what it leaves in the folder "out".
//
// The machine has two processors. fake_filter.tests takes its troubles as arguments, which suits a
// single run. changing_filter.tests reads them from a file, so they can change between runs.
import json
import server/scenarios { CommandResult, read_file, run_command, write_file }
import ./changing_filter { Input }
import ./fake_filter
import ../../main as program

pub fn with_tool(scene: fn()) {
  scenarios.run(
    program.main,
    autostart: false,
    other_programs: name => if name == "filter" {
      fake_filter.run()
    } else {
      changing_filter.run()
    },
    scene,
  )
}

pub const usual = "--agree 5 --warm-up 10"

// These leave room for several joins in the 40 samples that fake_filter.tests prints by default.
pub const brief = "--out out --agree 3 --warm-up 2"

pub fn command(options: Str) -> Text { "--out out {options} changing_filter \{start}" }

pub fn set_input(input: Input) {
  write_file("input", json.encode(input))
  write_file("starts", "")
}

pub fn splice(input: Input, options: Str = usual) -> CommandResult {
  set_input(input)
  run_command(command(options))
}

pub fn finish(input: Input, options: Str = usual) { expect splice(input, options).exit_code == 0 }

pub fn contents(name: Str) -> Text { read_file(name) else panic("the file is there") }
pub fn lines_of(name: Str) -> List<Text> { contents(name).lines().map(line => "{line}") }
pub fn series() -> Text { contents("out/series.txt") }
pub fn seams() -> Text { contents("out/seams.txt") }
pub fn both_files() -> (Text, Text) { (series(), seams()) }

// Where the processor has been started, in order. `set_input` clears this.
pub fn starts() -> List<Int> {
  (read_file("starts") else "").lines().map(line => number(line))
}

// The seams, without their counts and starts.
pub fn outline() -> Text {
  seams().lines().map(line => line.cut_text(" agreed").0).join(", ")
}

pub fn range(from: Int, to: Int) -> List<Int> { List.filled_by(to - from, i => from + i) }

pub fn expect_unbroken(input: Input) {
  expect series() == input.output(0).0.map(line => input.text(line)).join("")
}

// The number that's the line's first word, or a later one.
pub fn number(line: Str, index: Int = 0) -> Int {
  line.words().list()[index].to_int() else panic("a number")
}
