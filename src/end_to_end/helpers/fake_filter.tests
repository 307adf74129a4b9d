// A stream processor for scenario tests. It prints the sum of its last few readings, so it's wrong
// until it has warmed up. It notes each of its starts in the file "starts".
import cli
import io
import tasks

data Options {
  start: Int,
  end: Int = 40,
  ends: List<Int>,       // where the input ends for each attempt in turn, in place of --end
  memory: Int = 3,       // how many readings are in each sum
  settles: Int?,         // in place of a sum, print how many samples came before, up to this many
  blank: Bool,           // with --settles, print 0 until then
  lifetime: List<Size>,  // how many bytes each attempt in turn prints before it dies
  life: List<Size>,      // how many samples each attempt in turn prints, round and round
  poison: List<Int>,     // the samples that always kill it
  poison_from: Int?,     // every sample from this one on kills it too
  bad_from: List<Int>,   // so does every sample from each of these
  bad_to: List<Int>,     // up to and including the matching one of these
  outage: Int = 0,       // how many attempts in a row fail at once, wherever they start
  outage_at: Int = 0,    // the first of those, counting from 0
  omit: List<Int>,       // the samples that it leaves out
  stride: Int = 1,       // it only prints the multiples of this
  drifts: Bool,          // whether each attempt gives different values
  fluke: Int?,           // the one attempt, counting from 0, that gives different values
  block: Int = 1,        // how many lines it writes at a time; dying loses the rest
  slow: Bool,            // whether each sample takes a second
  ends_lines: Bool,      // whether the line that it dies in still gets a newline
  enough: Int?,          // make the file "enough" if an attempt prints this many whole lines
  first: Int = 0,        // what it calls sample 0, in START and in its output
  width: Int?,           // print this many values to a line, as in a Layout
  column: Int = 0,       // which of those is the sum
}

Options is cli.Cli { start as "START" }

// Every reading is positive, so a sum that lacks one is always wrong.
fn reading(sample: Int) -> Int { 100 + sample * sample % 89 }

pub fn value(sample: Int, start: Int = 0, memory: Int = 3) -> Int {
  var sum = 0
  for earlier in max(start, sample - memory + 1)..=sample { sum += reading(earlier) }
  sum
}

// Lines with several values, which differ a little from one attempt to the next. Only one of them
// needs a warm-up.
pub data Layout { width: Int, column: Int }

// The fraction is the attempt's number, so a line in the series shows where it came from.
pub fn Layout.values(self, sample: Int, sum: Int, attempt: Int) -> Text {
  List
    .filled_by(@width, column => {
      if column == @column { return "{sum}.{attempt.zero_pad(4)}" }
      if (sample + column) % 5 == 0 { "nan" } else { "-{reading(sample)}e-2" }
    })
    .join(" ")
}

fn filter() -> u8 {
  options = cli.read<Options>("filter")
  io.append_lines("starts", "{options.start}\n")
  attempt = io.read_text("starts").count("\n") - 1
  if options.outage_at <= attempt < options.outage_at + options.outage { return 9 }
  var bytes_left: Int = options.lifetime.get(attempt) else Int.max_value()
  lives = options.life
  life: Int = if lives.is_empty() { Int.max_value() } else { lives[attempt % lives.size] }

  start = options.start - options.first
  var first_read = start, printed = 0, unwritten = List<Text>()
  for sample in start..(options.ends.get(attempt) else options.end) {
    if options.poison.has(sample) or sample >= (options.poison_from else options.end) { return 9 }
    for i, from in options.bad_from {
      if from <= sample <= options.bad_to[i] { return 9 }
    }

    if options.omit.has(sample) {
      // A restart that falls in a hole has no readings until the hole ends.
      if sample == first_read and start > 0 { first_read += 1 }
      continue
    }

    if sample % options.stride != 0 { continue }
    if printed == life { return 9 }
    if options.slow { _ = tasks.sleep(1s) }
    drift = if options.drifts or options.fluke == attempt { attempt } else { 0 }
    filtered = match options.settles {
      some(age) => if options.blank and printed < age { 0 } else { min(printed, age) }
      none => value(sample, first_read, options.memory)
    }

    values = if options.width is some(width) {
      Layout { width, column: options.column }.values(sample, filtered, attempt)
    } else {
      "{filtered + drift}"
    }

    line = "{options.first + sample} {values}\n"
    if options.enough == printed + 1 and bytes_left >= line.size { io.save("enough", "") }
    is_ended = options.ends_lines and bytes_left < line.size
    unwritten.push(line.first_bytes(bytes_left) + if is_ended { "\n" } else { "" })
    if unwritten.size == options.block { io.write_stdout(replace(edit unwritten, []).join("")) }
    printed += 1
    bytes_left -= line.size
    if bytes_left < 0 { return 9 }
  }

  if not unwritten.is_empty() { io.write_stdout(unwritten.join("")) }
  0
}

pub fn run() -> u8 {
  filter() catch _ { 1 }
}
