// Chooses where each attempt starts, from how the earlier ones ended.
import ./attempts { Count, Plan }
import ./series { Position }

pub const no_limit: Count = 1 << 56

pub data Policy { warm_up: Count, max_warm_up: Count, tries: Count }

// Nothing that the policy allows has got the processor past this sample.
pub data Stuck { sample: Int }

pub Stuck is Shown {
  fn text(self) -> LogLine { "the processor can't get past sample {@sample}" }
}

pub type Planner {
  policy: Policy,
  position: Position,
  warm_up: Count,
  // What `warm_up` was when the series last grew, before any doubling since.
  trusted_warm_up: Count,
  // The earliest start that's allowed, once even that has disagreed.
  unjoinable_start: Int? = none,
  // How many times in a row the current plan has crashed with nothing kept.
  pub readonly crashes: Int = 0,
}

pub fn Planner.new(policy: Policy, take position: Position) -> Planner {
  Planner { policy, position, warm_up: policy.warm_up, trusted_warm_up: policy.warm_up }
}

pub fn Planner.plan(self) -> Plan {
  // Only a join may put a sample right after another attempt's.
  claim if not @position.tail.is_empty() {
    result.goal is :join(_) or result.settled > @position.next
  }

  claim if result.goal is :join(tail) { identical(tail, @position.tail) }

  @direct_plan()
}

// The plan that carries on from the end of the series, without skipping any input.
fn Planner.direct_plan(self) -> Plan {
  next = @position.next
  first = @position.tail.first()
    else return Plan { start: next, settled: next, goal: :begin(:skipped) }
  if @unjoinable_start is some(start) {
    return Plan { start, settled: next + 1, goal: :begin(:disagreement) }
  }

  // The segment has no history before its origin, and what's there may crash the processor.
  start = max(@position.origin, first.sample - @warm_up)
  Plan { start, settled: first.sample, goal: :join(@position.tail) }
}

// The origin of the segment that the current plan adds to.
pub fn Planner.origin(self) -> Int {
  plan = @plan()
  if plan.goal is :join(_) { @position.origin } else { plan.start }
}

// The attempt crashed, but the series grew first. A warm-up that turned out to be needed is kept.
pub fn Planner.note_progress(edit self, take position: Position) {
  self = Planner { policy: @policy, position, warm_up: @warm_up, trusted_warm_up: @warm_up }
}

pub fn Planner.note_disagreement(edit self) {
  start = @plan().start
  @crashes = 0
  if start > @position.origin and @warm_up < @policy.max_warm_up {
    @warm_up = min(@warm_up * 2, @policy.max_warm_up)
  } else {
    // A longer warm-up didn't help, so it mustn't slow later joins or widen later gaps.
    @unjoinable_start = start
    @warm_up = @trusted_warm_up
  }
}

// The attempt crashed with nothing kept.
pub fn Planner.note_crash(edit self) {
  @crashes += 1
  if @crashes < @policy.tries { return }
  fail Stuck { sample: @position.next }
}
