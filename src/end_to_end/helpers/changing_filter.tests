// A stream processor whose input a test can change between two runs of the same command. It prints
// its age, which a sample that's left out resets. It notes each of its starts in the file "starts".
import io
import json { Json }
import tasks

// This is in the file "input".
pub data Input {
  end: Int = 3000,
  settles: Int = 3,      // The greatest age that it prints.
  dies: List<Int> = [],  // The samples that kill it.
  left_out: List<Int> = [],
  altered: List<Int> = [],      // The samples whose values are 100 higher.
  misnumbered: List<Int> = [],  // The samples whose numbers are 9,000,000 higher.
  life: Int? = none,            // How many lines it prints before it dies.
  stride: Int = 1,              // It only prints the multiples of this.
  outage: List<Int> = [],       // The attempts, counting from 0, that fail at once.
  fraction: Text = "",          // This follows each value, to show which run printed it.
  is_slow: Bool = false,        // Whether each line takes a second.
}

pub Input is Json

pub data Line { sample: Int, value: Int }

// What a run from this start prints, and its exit code.
pub fn Input.output(self, start: Int) -> (List<Line>, u8) {
  var lines = List<Line>(), age = 0
  for sample in start..@end {
    if @dies.has(sample) or @life == lines.size { return (lines, 1) }
    if @left_out.has(sample) {
      age = 0
      continue
    }

    value = min(age, @settles) + if @altered.has(sample) { 100 } else { 0 }
    number = sample + if @misnumbered.has(sample) { 9_000_000 } else { 0 }
    if sample % @stride == 0 { lines.push(Line { sample: number, value }) }
    age += 1
  }

  (lines, 0)
}

pub fn Input.text(self, line: Line) -> Text { "{line.sample} {line.value}{@fraction}\n" }

fn filter() -> u8 {
  start = Env.args()[0].to_int() else panic("a start")
  input = json.decode<Input>(io.read("input"))

  // A failing disk is meant for splice, and mustn't stop the processor first.
  io.append_lines("starts", "{start}\n") catch _ {}
  if input.outage.has(io.read_text("starts").count("\n") - 1) { return 1 }
  (lines, exit_code) = input.output(start)
  for block in lines.chunks(if input.is_slow { 1 } else { 7 }) {
    if input.is_slow { _ = tasks.sleep(1s) }
    io.write_stdout(block.map(line => input.text(line)).join(""))
  }

  exit_code
}

pub fn run() -> u8 {
  filter() catch _ { 1 }
}
