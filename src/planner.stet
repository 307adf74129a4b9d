// Chooses where each attempt starts, from how the earlier ones ended.
import ./attempts { Count, Goal, Plan, Rule }
import ./records { Record }
import ./series { Position }

pub const no_limit: Count = 1 << 56

pub data Policy { warm_up: Count, max_warm_up: Count, tries: Count, max_skip: Size }

// Nothing that the policy allows has got the processor past this sample.
pub data Stuck { sample: Int }

pub Stuck is Shown {
  fn text(self) -> LogLine {
    "no start from sample {@sample} up to --max-skip works, so the series is unfinished"
  }
}

// The search for the nearest start beyond input that always crashes the processor.
type Search =
  | not_needed
  // The distance doubles until a start is good, and then the range between the two is halved.
  | probing(bad: Int, good: Int?)
  // There's nothing to agree with after a gap, so the good start is compared with a later one.
  // Its warm-up counts from `first_printed`, since it may have started in a hole in the input.
  // `window` is the good start's, once it has been probed.
  | measuring(start: Int, first_printed: Int, window: List<Record>?)
  // The processor works again, so before a gap is declared, see if the trouble was only passing.
  | rechecking(then: Plan)
  | skipping(Plan)

pub type Planner {
  policy: Policy,
  position: Position,
  warm_up: Count,
  // What `warm_up` was when the series last grew, before any doubling since.
  trusted_warm_up: Count,
  // The earliest start that's allowed, once even that has disagreed.
  unjoinable_start: Int? = none,
  search: Search = :not_needed,
  // How many times in a row the current plan has crashed with nothing kept.
  pub readonly crashes: Int = 0,
}
  claim if @search is :rechecking(plan) | :skipping(plan) {
    plan.goal is :resume(_) and plan.settled > @position.next
  }

pub fn Planner.new(policy: Policy, take position: Position) -> Planner {
  Planner { policy, position, warm_up: policy.warm_up, trusted_warm_up: policy.warm_up }
}

pub fn Planner.plan(self) -> Plan {
  // Only a join may put a sample right after another attempt's.
  claim if not @position.tail.is_empty() {
    result.goal is :join(_) or result.settled > @position.next
  }

  claim if result.goal is :join(tail) { identical(tail, @position.tail) }

  match @search {
    :not_needed | :rechecking(_) => @direct_plan()
    :probing(bad, good) => {
      start = @probe_start(bad, good)
      Plan { start, settled: @settled_after_gap(start), goal: :probe }
    }
    :measuring(start, first_printed, window) => Plan {
      start: if window is none { start } else { first_printed + @stagger() },
      settled: @settled_after_gap(first_printed),
      goal: :probe,
    }
    :skipping(plan) => plan
  }
}

fn Planner.probe_start(self, bad: Int, good: Int?) -> Int {
  if good is some(works) { return bad + (works - bad) / 2 }
  distance = max(2 * (bad - @position.next) + 1, 0)
  @position.next + min(distance, @policy.max_skip)
}

fn Planner.settled_after_gap(self, first_printed: Int) -> Int {
  require first_printed >= @position.next

  first_printed + @stagger() + @warm_up
}

// How far apart the two starts are that get compared after a gap. The later one has a whole
// warm-up.
fn Planner.stagger(self) -> Int { @warm_up.ceil_div(2) }

// The plan that carries on from the end of the series, without skipping any input.
fn Planner.direct_plan(self) -> Plan {
  next = @position.next
  first = @position.tail.first() else return Plan { start: next, settled: next, goal: :begin }
  if @unjoinable_start is some(start) {
    return Plan { start, settled: next + 1, goal: :resume(none) }
  }

  // The segment has no history before its origin, and what's there may crash the processor.
  start = max(@position.origin, first.sample - @warm_up)
  Plan { start, settled: first.sample, goal: :join(@position.tail) }
}

// The origin of the segment that the current plan adds to.
pub fn Planner.origin(self) -> Int {
  plan = @plan()
  if plan.goal is :join(_) { @position.origin } else { plan.start }
}

// The attempt crashed, but the series grew first. A warm-up that turned out to be needed is kept.
pub fn Planner.note_progress(edit self, take position: Position) {
  self = Planner { policy: @policy, position, warm_up: @warm_up, trusted_warm_up: @warm_up }
}

pub fn Planner.note_disagreement(edit self) {
  start = @plan().start
  @crashes = 0
  if start == @position.origin or not @double_warm_up() {
    // A longer warm-up didn't help, so it mustn't slow later joins or widen later gaps.
    @unjoinable_start = start
    @warm_up = @trusted_warm_up
  }
}

// The attempt crashed with nothing kept.
pub fn Planner.note_crash(edit self) {
  @crashes += 1
  if @crashes < @policy.tries { return }
  @crashes = 0
  match @search {
    :not_needed => @narrow(@position.next - 1, none)
    :probing(_, good) => @narrow(@plan().start, good)
    :measuring(start, _, _) => @narrow(start, none)
    :rechecking(plan) => @search = :skipping(plan)
    :skipping(plan) => @narrow(plan.start, none)
  }
}

// The probe filled its window, or reached the end of the input. `printed` is its first sample.
pub fn Planner.note_survival(edit self, printed: Int?, take window: List<Record>, rule: Rule) {
  @crashes = 0
  match @search {
    :probing(bad, _) => @narrow(bad, @plan().start)
    :measuring(start, assumed, none) => @search = if printed is some(actual) and actual > assumed {
      :measuring(start, actual, none)
    } else {
      :measuring(start, assumed, window)
    }
    :measuring(start, first_printed, some(warmer)) => {
      if rule.accepts(warmer, window) or not @double_warm_up() {
        settled = @settled_after_gap(first_printed)
        @search = :rechecking(Plan { start, settled, goal: :resume(window) })
      } else {
        @search = :measuring(start, first_printed, none)
      }
    }
    :not_needed | :rechecking(_) | :skipping(_) => panic("only a probe survives")
  }
}

// Returns false if the warm-up is already as long as it may be.
fn Planner.double_warm_up(edit self) -> Bool {
  if @warm_up >= @policy.max_warm_up { return false }
  @warm_up = min(@warm_up * 2, @policy.max_warm_up)
  true
}

fn Planner.narrow(edit self, bad: Int, good: Int?) {
  if good is none and bad - @position.next >= @policy.max_skip {
    fail Stuck { sample: @position.next }
  }

  @search = if good == bad + 1 { :measuring(bad + 1, bad + 1, none) } else { :probing(bad, good) }
}
