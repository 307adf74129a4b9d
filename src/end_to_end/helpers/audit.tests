// Checks every line of a finished run's two files against what each attempt printed. It shares no
// code with splice.
import ./fake_filter { Layout }

// How splice and the filter were run. Sample numbers here count from `first`.
pub data Setup {
  first: Int,
  end: Int,
  agree: Int,
  tolerance: Int,  // In ten-thousandths, which is how much one attempt differs from the next.
  layout: Layout,
  memory: Int,
  omitted: List<Int>,
}

// What the run left in its files, and printed.
pub data Evidence { series: Text, seams: Text, starts: List<Int>, totals: Text }

// A line of the series, and the attempt that printed it.
data Kept { sample: Int, attempt: Int }

data Audit { setup: Setup, starts: List<Int>, seams: Text }

pub fn check(setup: Setup, evidence: Evidence) {
  starts = evidence.starts.map(start => start - setup.first)
  expect starts.all(start => start >= 0)
  audit = Audit { setup, starts, seams: evidence.seams }
  series = evidence.series.lines().map(line => audit.trace_line(line))
  expect evidence.seams == audit.seams_of(series)

  samples = series.size.with_noun("sample", "samples")
  joins = evidence.seams.count("join ").with_noun("join", "joins")
  gaps = evidence.seams.count("gap ").with_noun("gap", "gaps")
  missing = audit.end_of(series) - series.size
  expect evidence.totals == "{samples}, {joins}, {gaps}, {missing} missing\n"
}

fn number(digits: Str) -> Int { digits.to_int() else panic("a number") }

// The sum that an attempt printed for a sample.
fn Audit.sum(self, sample: Int, attempt: Int) -> Int {
  var first_read = @starts[attempt]
  while first_read > 0 and @setup.omitted.has(first_read) { first_read += 1 }
  expect first_read <= sample and not @setup.omitted.has(sample)
  fake_filter.value(sample, first_read, @setup.memory)
}

// Each line has to be the whole of one that an attempt printed.
fn Audit.trace_line(self, line: Str) -> Kept {
  words = line.words().list()
  expect words.size == 1 + @setup.layout.width
  sample = number(words[0]) - @setup.first
  attempt = number(words[1 + @setup.layout.column].cut('.').1 else panic("a fraction"))
  expect line == "{words[0]} {@setup.layout.values(sample, @sum(sample, attempt), attempt)}"
  Kept { sample, attempt }
}

// The seams.txt that goes with this series.
fn Audit.seams_of(self, series: [Kept]) -> Text {
  var seams = "", next = 0, origin = 0, is_trusted = true
  for i, line in series {
    start = @starts[line.attempt]
    is_restart = i > 0 and line.attempt != series[i - 1].attempt
    reason = @reason(next, line.sample)
    expect line.sample >= next
    if reason != "skipped" {
      expect is_restart or i == 0
      (origin, is_trusted) = (start, reason == "crash")
    } else if is_restart {
      expect start >= origin
      seams.add(@join_line(series[..i], line.attempt))
    }

    if is_trusted {
      expect @sum(line.sample, line.attempt) == fake_filter.value(line.sample, 0, @setup.memory)
    }

    seams.add(@gap_line(next, line.sample))
    next = line.sample + 1
  }

  seams + @gap_line(next, @end_of(series))
}

// This attempt has to have agreed with the last lines of the series so far.
fn Audit.join_line(self, series: [Kept], attempt: Int) -> Text {
  window = series.last_items(@setup.agree)
  expect window.size == @setup.agree
  for line in window {
    step = @sum(line.sample, attempt) - @sum(line.sample, line.attempt)
    expect (10_000 * step + attempt - line.attempt).abs() <= @setup.tolerance
  }

  first = @setup.first + window[0].sample
  last = @setup.first + window[window.size - 1].sample
  "join {first} {last} agreed={@setup.agree} start={@setup.first + @starts[attempt]}\n"
}

// The reason that has to be given for the samples in `from..to`, unless splice owns up to them.
fn Audit.reason(self, from: Int, to: Int) -> Str {
  for reason in ["crash", "disagreement"] {
    if @seams.contains("gap {@setup.first + from} {@setup.first + to - 1} {reason}\n") {
      return reason
    }
  }

  "skipped"
}

fn Audit.gap_line(self, from: Int, to: Int) -> Text {
  if from == to { return "" }
  reason = @reason(from, to)
  expect reason != "skipped" or @are_omitted(from, to)
  "gap {@setup.first + from} {@setup.first + to - 1} {reason}\n"
}

fn Audit.are_omitted(self, from: Int, to: Int) -> Bool {
  every sample in from..to { @setup.omitted.has(sample) }
}

// Where the series ends, with any last gap. Only samples that the filter left out may come after.
fn Audit.end_of(self, series: [Kept]) -> Int {
  var end = (series.last()?.sample else -1) + 1
  if @seams.lines().last() is some(line) and line.words().list() is ["gap", _, last, _] {
    end = max(end, number(last) - @setup.first + 1)
  }

  expect end <= @setup.end and @are_omitted(end, @setup.end)
  end
}
