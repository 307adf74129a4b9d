// Fills a series in memory, by the rules in README.md and NOTES.md, with a fresh run for every gap.
// It shares no code with splice. The processor has to settle within --warm-up, and only die of bad
// input, so that no restart does better than the first.
import ./changing_filter { Input }

// Values agree if they're at most 0.15 apart.
pub data Model { agree: Int, warm_up: Int, series: List<Text>, seams: List<Text> }

fn word(line: Str, index: Int) -> F64 {
  line.words().list()[index].to_float() else panic("a number")
}

fn number(line: Str, index: Int = 0) -> Int { word(line, index).to_int() else panic("a sample") }

fn agree(a: [Text], b: [Text]) -> Bool {
  a.size == b.size and every i in 0..a.size {
    number(a[i]) == number(b[i]) and (word(a[i], 1) - word(b[i], 1)).abs() <= 0.15
  }
}

fn between(lines: [Text], first: Int, last: Int = Int.max_value()) -> List<Text> {
  lines.filter(line => first <= number(line) <= last)
}

fn Model.gaps(self) -> List<Text> { @seams.filter(seam => seam.starts_with("gap")) }

pub fn Model.fill(edit self, input: Input) {
  var replaced_through = -1
  for gap in @gaps() {
    if number(gap, 1) <= replaced_through { continue }
    replaced_through = @fill_gap(input, number(gap, 1), number(gap, 2)) else replaced_through
  }
}

// Returns the last sample that was replaced, or none if the gap stays.
fn Model.fill_gap(edit self, input: Input, first: Int, last: Int) -> Int? {
  overlap = copy between(@series, 0, first).last_items(@agree)
  has_join = overlap.size == @agree
  (start, from) = if has_join { (max(number(overlap[0]) - @warm_up, 0), first) } else { (0, 0) }
  (printed, exit_code) = input.output(start)
  var output = printed.map(line => "{input.text(line).trim()}")
  jump = find_false_jump(output, start)
  if jump is some(at) { output.truncate(at) } else if exit_code != 0 { _ = output.pop() }

  var seams = List<Text>()
  if has_join {
    if not agree(overlap, between(output, number(overlap[0]), first - 1)) { return none }
    seams.push("join {number(overlap[0])} {first - 1} agreed={@agree} start={start}")
  }

  rejoin = @find_rejoin(between(output, last + 1))
  if rejoin is none and (exit_code != 0 or jump is not none) { return none }
  through = rejoin?.1 else Int.max_value() - 1
  (was, now) = (between(@series, from, through), between(output, from, through))
  samples = now.map(line => number(line))
  if now.size == was.size or was.any(line => not samples.has(number(line))) { return none }

  var next = from
  for sample in samples {
    if sample > next { seams.push("gap {next} {sample - 1} skipped") }
    next = sample + 1
  }

  if rejoin is some((a, b)) { seams.push("rejoin {a} {b} agreed={@agree} start={start}") }
  @series = between(@series, 0, from - 1) + now + between(@series, through + 1)
  @seams = @seams.filter(seam => number(seam, 2) < from)
    + seams
    + @seams.filter(seam => number(seam, 2) >= through)
  through
}

// The first line whose number jumps ahead, over one that comes at most 100 lines later.
fn find_false_jump(output: [Text], start: Int) -> Int? {
  numbers = output.map(line => number(line))
  for i, sample in numbers {
    next = if i == 0 { start } else { numbers[i - 1] + 1 }
    if numbers[i + 1..].first_items(100).any(later => next <= later < sample) { return i }
  }

  none
}

fn Model.find_rejoin(self, output: [Text]) -> (Int, Int)? {
  for end in @agree..=output.size {
    window = output[end - @agree..end]
    (a, b) = (number(window[0]), number(window[@agree - 1]))
    if agree(window, between(@series, a, b)) { return (a, b) }
  }

  none
}

pub fn Model.totals(self) -> Text {
  gaps = @gaps()
  joins = (@seams.size - gaps.size).with_noun("join", "joins")
  missing = gaps.sum(gap => number(gap, 2) + 1 - number(gap, 1))
  "{@series.size.with_noun("sample", "samples")}, {joins}, {gaps.size.with_noun("gap", "gaps")}"
    + ", {missing} missing\n"
}
