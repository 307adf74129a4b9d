// Runs the real main on a simulated machine, with changing_filter.tests as the processor.
import json
import server/scenarios { CommandResult, read_file, run_command, write_file }
import ./changing_filter { Input }
import ./main as program

pub const usual = "--agree 5 --warm-up 10"

pub fn with_tool(scene: fn()) {
  scenarios.run(program.main, autostart: false, other_programs: _ => changing_filter.run(), scene)
}

pub fn command(options: Str) -> Text { "--out out {options} filter \{start}" }

pub fn set_input(input: Input) {
  write_file("input", json.encode(input))
  write_file("starts", "")
}

pub fn splice(input: Input, options: Str = usual) -> CommandResult {
  set_input(input)
  run_command(command(options))
}

pub fn finish(input: Input, options: Str = usual) { expect splice(input, options).exit_code == 0 }

pub fn contents(name: Str) -> Text { read_file(name) else panic("the file is there") }
pub fn both_files() -> (Text, Text) { (contents("out/series.txt"), contents("out/seams.txt")) }
pub fn starts() -> List<Int> { contents("starts").lines().filter_map(line => line.to_int()) }

// The seams, without their counts and starts.
pub fn outline() -> Text {
  contents("out/seams.txt").lines().map(line => line.cut_text(" agreed").0).join(", ")
}

pub fn range(from: Int, to: Int) -> List<Int> { List.filled_by(to - from, i => from + i) }

pub fn expect_unbroken(input: Input) {
  expect contents("out/series.txt") == input.output(0).0.map(line => input.text(line)).join("")
}

pub fn lines_of(name: Str) -> List<Text> { contents(name).lines().map(line => "{line}") }

pub fn number(line: Str, index: Int = 0) -> Int {
  line.words().list()[index].to_int() else panic("a number")
}
