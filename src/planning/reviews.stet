// What has to be tried again before a gap past bad input is declared. An outage can make good input
// look bad, and a search that doubles its distance can jump over some.
import ../attempts { Count, Plan, Report }
import ../series { Position }
import ./situations { Probe, Situation, warm_up_after_gap }
import ./sweeps

pub type Check =
  // This has to fail again, or else the trouble was only passing.
  | direct_plan
  // So does this. A start has worked since it failed, so no single outage explains both.
  | last_bad(Probe)
  // So does this, or else an outage may have begun the gap, though bad input ends it.
  | first_bad(Probe)
  // So does this, or else the input of an earlier run's gap has been mended after all.
  | unmended(Probe)
  // This has to fail too, or else there's good input in the gap.
  | jumped_over(Probe)
  // This has to work, so that no single outage spoils the sweeps on both sides of it.
  | good_start(Probe)

// A series that ends with a crash gap has no direct plan.
pub spec fn Check.suits(self, position: Position) -> Bool {
  self is not :direct_plan or position.ending is not :crash_gap(_, _)
}

// None for the direct plan.
pub fn Check.probe(self) -> Probe? {
  match self {
    :direct_plan => none
    :last_bad(probe) | :first_bad(probe) | :unmended(probe) => probe
    :jumped_over(probe) | :good_start(probe) => probe
  }
}

// What a crash that kept nothing shows, to the job that planned the attempt.
pub type Meaning =
  | unexplained  // It may be old age or bad input.
  | failure      // The cause doesn't matter.
  | success      // It got far enough to count as having worked.

pub fn Check.meaning_of(self, crash: Report) -> Meaning {
  match self {
    // Bad input may be too near for a whole window, but it isn't what kept this start silent
    // before.
    :first_bad(probe) | :unmended(probe) if probe.age == 0 and crash.lived > 0 => :success
    :jumped_over(_) => :unexplained
    :direct_plan | :last_bad(_) | :first_bad(_) | :unmended(_) | :good_start(_) => :failure
  }
}

// The crashes that a gap would rest on, each as a probe that would meet it again.
pub type Evidence {
  has_direct_plan: Bool,  // Whether they began with one of the direct plan.
  first_bad: Probe? = none,
  last_bad: Probe? = none,
  pub readonly unmended: Probe? = none,
}

pub spec fn Evidence.suits(self, position: Position) -> Bool {
  @has_direct_plan == (position.ending is not :crash_gap(_, _))
}

pub fn Evidence.new(has_direct_plan: Bool) -> Evidence { Evidence { has_direct_plan } }

pub fn Evidence.note_bad(edit self, repeat: Probe, situation: Situation) {
  @last_bad = repeat
  if @first_bad is none and repeat.start >= situation.next() { @first_bad = repeat }
}

pub fn Evidence.note_unmended(edit self, repeat: Probe) {
  @last_bad = repeat
  @unmended = repeat
}

// Whether going on from this good start blames input that no gap covers yet.
pub fn Evidence.is_new(self, good: Int, position: Position) -> Bool {
  @has_direct_plan or good > position.next
}

// The checks that repeat these crashes, now that `good` has been found to work.
pub fn Evidence.checks(self, good: Int, position: Position) -> List<Check> {
  // If nothing is skipped, only the direct plan has been found bad.
  if @has_direct_plan and good <= position.next { return [:direct_plan] }
  var checks: List<Check> = if @has_direct_plan { [:direct_plan] } else { [] }
  last = @last_bad else return checks
  checks.push(:last_bad(last))
  if @first_bad is some(probe) and not is_tried_anyway(probe.start, last, position) {
    checks.push(:first_bad(probe))
  }

  if @unmended is some(probe) and not is_tried_anyway(probe.start, last, position) {
    checks.push(:unmended(probe))
  }

  checks
}

// Whether the last bad start, or the direct plan, would meet the same crash as this start.
fn is_tried_anyway(start: Int, last_bad: Probe, position: Position) -> Bool {
  begins_series = position.tail.is_empty() and position.ending is :sample
  begins_series or start <= last_bad.start <= start + 1
}

// The checks that look for good input before `good`. They leave out the starts that have been
// `revisited`, since going back twice for one that came to nothing could go on forever.
pub fn sweep_checks(good: Int, revisited: [Int], situation: Situation) -> List<Check> {
  claim every check in result { check is not :direct_plan }

  warm_up = situation.warm_up
  (first, second) = sweeps.across(situation.next(), good, situation.rule.agree, warm_up)
  var checks = checks_at(first, revisited, warm_up)
  if not second.is_empty() { checks.push(:good_start(Probe { start: good, age: 0 })) }
  checks + checks_at(second, revisited, warm_up)
}

fn checks_at(sweep: [Int], revisited: [Int], warm_up: Count) -> List<Check> {
  sweep
    .filter(start => not revisited.has(start))
    .map(start => Check.jumped_over(Probe { start, age: warm_up_after_gap(warm_up) - 1 }))
}
