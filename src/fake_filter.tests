// A stream processor for scenario tests. It prints the sum of its last few readings, so it's wrong
// until it has warmed up. It notes each of its starts in the file "starts".
import cli
import io
import tasks

data Options {
  start: Int,
  end: Int = 40,
  memory: Int = 3,       // how many readings are in each sum
  settles: Int?,         // in place of a sum, print how many samples came before, up to this many
  lifetime: List<Size>,  // how many bytes each attempt in turn prints before it dies
  life: List<Size>,      // how many samples each attempt in turn prints, round and round
  poison: List<Int>,     // the samples that always kill it
  poison_from: Int?,     // every sample from this one on kills it too
  omit: List<Int>,       // the samples that it leaves out
  drifts: Bool,          // whether each attempt gives different values
  fluke: Int?,           // the one attempt, counting from 0, that gives different values
  block: Int = 1,        // how many lines it writes at a time; dying loses the rest
  slow: Bool,            // whether each sample takes a second
}

Options is cli.Cli { start as "START" }

// Every reading is positive, so a sum that lacks one is always wrong.
fn reading(sample: Int) -> Int { 100 + sample * sample % 89 }

pub fn value(sample: Int, start: Int = 0, memory: Int = 3) -> Int {
  var sum = 0
  for earlier in max(start, sample - memory + 1)..=sample { sum += reading(earlier) }
  sum
}

fn filter() -> u8 {
  options = cli.read<Options>("filter")
  io.append_lines("starts", "{options.start}\n")
  attempt = io.read_text("starts").count("\n") - 1
  var bytes_left: Int = options.lifetime.get(attempt) else Int.max_value()
  lives = options.life
  life: Int = if lives.is_empty() { Int.max_value() } else { lives[attempt % lives.size] }

  var first_read = options.start, printed = 0, unwritten = List<Text>()
  for sample in options.start..options.end {
    if options.poison.has(sample) or sample >= (options.poison_from else options.end) { return 9 }
    if options.omit.has(sample) {
      // A restart that falls in a hole has no readings until the hole ends.
      if sample == first_read and options.start > 0 { first_read += 1 }
      continue
    }

    if printed == life { return 9 }
    if options.slow { _ = tasks.sleep(1s) }
    drift = if options.drifts or options.fluke == attempt { attempt } else { 0 }
    filtered =
      options.settles.map(age => min(printed, age)) else value(sample, first_read, options.memory)
    line = "{sample} {filtered + drift}\n"
    unwritten.push(line.first_bytes(bytes_left))
    if unwritten.size == options.block { io.write_stdout(replace(edit unwritten, []).join("")) }
    printed += 1
    bytes_left -= line.size
    if bytes_left < 0 { return 9 }
  }

  if not unwritten.is_empty() { io.write_stdout(unwritten.join("")) }
  0
}

pub fn run() -> u8 {
  filter() catch _ { 1 }
}
