// What each of the planner's jobs works from: the options, the end of the series and the warm-up.
import ../attempts { Count, Plan, Rule }
import ../series { Position }

pub const no_limit: Count = 1 << 56

pub data Policy { warm_up: Count, max_warm_up: Count, tries: Count, max_skip: Size }

// What the attempts are for.
pub type Aim =
  | series  // Carrying the series on, with whatever gaps that takes.
  | fill    // Filling a gap. Nothing is kept past bad input, so no starts are compared there.
  | survey  // Only finding the first start that works. Every plan is a probe.

pub type Situation {
  pub readonly aim: Aim,
  pub readonly policy: Policy,
  pub readonly rule: Rule,
  pub readonly position: Position,
  pub warm_up: Count,
  // What `warm_up` was when the series last grew, before any change since.
  pub readonly trusted_warm_up: Count,
  is_warm_up_capped: Bool = false,
}

pub fn Situation.new(
  aim: Aim,
  policy: Policy,
  rule: Rule,
  take position: Position,
  warm_up: Count,
) -> Situation {
  Situation { aim, policy, rule, position, warm_up, trusted_warm_up: warm_up }
}

// The first sample that the series doesn't account for.
pub fn Situation.next(self) -> Int { @position.next }

// This plan asks for more than the processor's life. Halves the warm-up, or goes straight to half
// that life. Returns false if it's as short as can be.
pub fn Situation.shorten_warm_up(edit self, plan: Plan, life: Int) -> Bool {
  too_long = min(@warm_up, plan.settled - plan.start)
  if too_long <= 1 { return false }
  @warm_up = max(min(too_long, life) / 2, 1)
  true
}

// Returns false if the warm-up is already as long as it may be.
pub fn Situation.double_warm_up(edit self) -> Bool {
  if @warm_up >= @policy.max_warm_up or @is_warm_up_capped { return false }
  @warm_up = min(@warm_up * 2, @policy.max_warm_up)
  true
}

// From now on, `double_warm_up` does nothing.
pub fn Situation.cap_warm_up(edit self) { @is_warm_up_capped = true }

// How much is dropped after a gap.
pub fn warm_up_after_gap(warm_up: Count) -> Int { stagger(warm_up) + warm_up }

// How far apart the two starts are that get compared after a gap. The later one has a whole
// warm-up.
pub fn stagger(warm_up: Count) -> Int { warm_up.ceil_div(2) }

// A run that keeps nothing, and works if it outlives `age` by a whole window.
pub data Probe { start: Int, age: Size }

pub fn Probe.plan(self, situation: Situation) -> Plan {
  require @start >= situation.next() or situation.position.ending is not :sample

  Plan { start: @start, settled: @start + 1 + @age, goal: :probe }
}
