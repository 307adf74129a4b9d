// Chooses where each attempt starts, from how the earlier ones ended.
import ../attempts { Count, Goal, Plan, Report, Rule }
import ../records { Record }
import ../series { Position }
import ./comparisons { Comparison }
import ./diagnoses { Diagnosis }
import ./joins { Joiner }
import ./situations { Policy, Probe, Situation, warm_up_after_gap }
import ./sweeps

// Nothing that the policy allows has got the processor past this sample.
pub data Stuck { sample: Int }

pub Stuck is Shown {
  fn text(self) -> LogLine { "no start from sample {@sample} up to --max-skip works" }
}

// The input ended, long after this bad sample, with the starts still disagreeing.
pub data NeverSettled { bad: Int }

pub NeverSettled is Shown {
  fn text(self) -> LogLine { "the processor never settled after sample {@bad}" }
}

// Search after search ended at a bad start that then worked.
pub data Erratic {}

pub Erratic is Shown {
  fn text(self) -> LogLine { "starts keep failing and then working" }
}

// One step in the review of a search, before its gap is declared.
type Check =
  // This has to fail again. A start has worked since it failed, so no single outage explains both.
  | last_bad(Probe)
  // So does this, or else an outage may have begun the gap, though bad input ends it.
  | first_bad(Probe)
  // This has to fail too, or else there's good input in the gap.
  | jumped_over(Probe)
  // This has to work, so that no single outage spoils the sweeps on both sides of it.
  | good_start(Probe)

// Where a search has come out.
data Finding {
  good: Int,
  warm_up: Count,
  // The way past the gap, or none if the processor never settled.
  plan: Plan?,
  // Those that have yet to be made, in order.
  checks: List<Check>,
}

spec fn Finding.leaves_gap_at(self, next: Int) -> Bool {
  if @plan is some(plan) { plan.goal is :resume(_) and plan.settled > next } else { true }
}

// The search for the nearest start beyond input that always crashes the processor.
type Search =
  | not_needed
  // The distance doubles until a start is good, and then the range between the two is halved.
  | probing(bad: Int, good: Int?)
  | measuring(Comparison)
  // The processor works again, so before a gap is declared, see if the trouble was only passing.
  | rechecking(Finding)
  | reviewing(Check, Finding)
  | skipping(Plan)
  // This start has settled within the crash gap that ends the series, so it needs no more of one.
  | following(start: Int, witness: List<Record>)

pub type Planner {
  situation: Situation,
  joiner: Joiner = Joiner.new(),
  search: Search = :not_needed,
  // Repeats the crash that showed the input to be still bad, in a crash gap that ends the series.
  unmended: Probe? = none,
  // The way past a gap with the longest warm-up that two starts have disagreed on.
  unsettled: Finding? = none,
  // Repeats the crash that ruled out the search's last bad start.
  last_bad: Probe? = none,
  // Repeats the crash that began the search.
  first_bad: Probe? = none,
  // The starts that a review found good, and the search went back for.
  revisited: List<Int> = [],
  // How many times the search has begun afresh since the series last grew.
  fresh_searches: Int = 0,
  diagnosis: Diagnosis = Diagnosis.new(),
}
  claim if @search is :skipping(plan) {
    plan.goal is :resume(_) and plan.settled > @situation.next()
  }
  claim if @unsettled is some(finding) { finding.leaves_gap_at(@situation.next()) }
  claim if @search is :rechecking(finding) | :reviewing(_, finding) {
    finding.leaves_gap_at(@situation.next())
  }

  claim if @search is :measuring(comparison) {
    comparison.looks_past(@situation.position.first_lost())
  }

  claim if @situation.position.ending is :crash_gap(_, _) {
    @search is not :not_needed | :rechecking(_)
  } else {
    @search is not :following(_, _)
  }
  claim if @diagnosis.probe() is some(probe) { probe.start >= @situation.next() }
  claim every method except [note_progress] {
    identical(@situation.position, old @situation.position)
  }

pub fn Planner.new(policy: Policy, rule: Rule, take position: Position) -> Planner {
  planner_with(policy, rule, position, policy.warm_up)
}

fn planner_with(policy: Policy, rule: Rule, take position: Position, warm_up: Count) -> Planner {
  search: Search = if position.ending is :crash_gap(_, input_from) {
    measuring_to(position, warm_up, earliest: input_from)
  } else {
    :not_needed
  }

  Planner { situation: Situation.new(policy, rule, position, warm_up), search }
}

// Then there's nothing to join, so the search goes on from where the input ended.
fn Planner.ends_with_crash_gap(self) -> Bool { @situation.position.ending is :crash_gap(_, _) }

pub fn Planner.plan(self) -> Plan {
  // Only a join may put a sample right after another attempt's.
  claim if not @situation.position.tail.is_empty() and @situation.position.ending is :sample {
    result.goal is :join(_) or result.settled > @situation.next()
  }

  claim if result.goal is :join(tail) {
    identical(tail, @situation.position.tail) and @situation.position.ending is :sample
  }

  // What comes straight after a crash gap has to be compared with another start's.
  claim if @situation.position.ending is :crash_gap(_, _) {
    result.goal is not :begin
      and (result.goal is not :resume(_) or result.settled > @situation.next())
  }

  if @diagnosis.probe() is some(probe) { return probe.plan(@situation) }
  match @search {
    :not_needed | :rechecking(_) => @joiner.plan(@situation)
    :probing(bad, good) => {
      start = @probe_start(bad, good)
      Plan { start, settled: @settled_after_gap(start), goal: :probe }
    }
    :measuring(comparison) => comparison.plan(@situation)
    :reviewing(
      :last_bad(probe) | :first_bad(probe) | :jumped_over(probe) | :good_start(probe),
      _,
    ) => probe.plan(@situation)
    :skipping(plan) => plan
    :following(start, witness) => Plan { start, settled: @situation.next(), goal: :follow(witness) }
  }
}

fn Planner.probe_start(self, bad: Int, good: Int?) -> Int {
  if good is some(works) { return bad + (works - bad) / 2 }
  distance = max(2 * (bad - @situation.next()) + 1, 0)
  @situation.next() + min(distance, @situation.policy.max_skip)
}

fn Planner.settled_after_gap(self, start: Int) -> Int {
  require start >= @situation.next()

  start + warm_up_after_gap(@situation.warm_up)
}

pub fn Planner.position(self) -> read Position { @situation.position }

// Whether the current plan is one that has just crashed.
pub fn Planner.is_retrying(self) -> Bool { @diagnosis.is_retrying() }

// Whether the current plan declares a gap past bad input that no gap covers yet.
pub fn Planner.is_skipping(self) -> Bool {
  @search is :skipping(plan) and (plan.start > @situation.next() or not @ends_with_crash_gap())
}

// The origin of the segment that the current plan adds to.
pub fn Planner.origin(self) -> Int {
  plan = @plan()
  if plan.goal is :join(_) { @situation.position.origin } else { plan.start }
}

// The attempt crashed, but the series grew first. A warm-up that turned out to be needed is kept.
pub fn Planner.note_progress(edit self, take position: Position) {
  claim identical(@situation.position, old position)

  self = @starting_over(position, @situation.warm_up)
}

// A planner for another gap's fill, with the warm-up that last got anywhere.
pub fn Planner.moved_to(self, take position: Position) -> Planner {
  @starting_over(position, @situation.trusted_warm_up)
}

// A fill keeps nothing past bad input, so it needn't filter on until two starts agree there.
pub fn Planner.forgo_comparison(edit self) {
  require not @ends_with_crash_gap()

  :measuring(Comparison { start, .. }) = @search else return
  plan = Plan { start, settled: @settled_after_gap(start), goal: :resume(none) }
  @search = :rechecking(@finding(start, plan))
}

fn Planner.starting_over(self, take position: Position, warm_up: Count) -> Planner {
  planner_with(@situation.policy, @situation.rule, position, warm_up)
}

pub fn Planner.note_disagreement(edit self, attempt: Report) {
  start = @plan().start
  @diagnosis.forget_crashes()
  if @search is :following(_, _) {
    @search = :skipping(Plan { start, settled: @situation.next() + 1, goal: :resume(none) })
    return
  }

  @joiner.note_disagreement(attempt, edit @situation)
}

// The attempt crashed with nothing kept.
pub fn Planner.note_crash(edit self, attempt: Report) {
  // Bad input may be too near for a whole window, but it isn't what kept this start silent before.
  if @search is :reviewing(:first_bad(Probe { age: 0, .. }), _) and attempt.lived > 0 {
    return @search_afresh()
  }

  repeat = Probe { start: @plan().start, age: attempt.lived }
  is_before_origin =
    @search is :measuring(comparison) and comparison.start < @situation.position.origin
  is_retry =
    @search is :rechecking(_) | :reviewing(:last_bad(_) | :first_bad(_) | :good_start(_), _)
  verdict = if is_before_origin or is_retry {
    @diagnosis.count_crash(@situation)
  } else {
    @diagnosis.note_crash(repeat.start, attempt, @search is :not_needed, @situation)
  }

  match verdict {
    :undecided => {}
    :ask_for_less => if not @ask_for_less(attempt.lived) { @look_ahead(repeat) }
    :give_up => if is_before_origin { @keep_to_origin(repeat) } else { @look_ahead(repeat) }
  }
}

// The input that a crash gap was declared for still crashes the processor.
fn Planner.keep_to_origin(edit self, repeat: Probe) {
  @last_bad = repeat
  @unmended = repeat
  @measure_from(@situation.position.origin)
}

// Moves on to a plan that needs a shorter life. Returns false if there's none.
fn Planner.ask_for_less(edit self, life: Int) -> Bool {
  if @search is :not_needed { return @joiner.ask_for_less(life, edit @situation) }
  if @search is :reviewing(:jumped_over(probe), finding) {
    // The input is good here, and going back to it will shorten the warm-up, if that can help.
    can_help = finding.warm_up > 1 and life >= warm_up_after_gap(1) + @situation.rule.agree
    if can_help { @go_back(probe.start, finding.warm_up) }
    return can_help
  }

  unsettled = @unsettled.take() else return @shorten_warm_up(life)
  @recheck(unsettled)
  true
}

fn Planner.shorten_warm_up(edit self, life: Int) -> Bool {
  plan = @plan()
  if not @situation.shorten_warm_up(plan, life) { return false }

  // It lived to be compared, but not for the one more sample that a disagreement leaves out.
  // Doubling the warm-up again would only lead back here.
  if @search is :skipping(_) and plan.start < @situation.next() { @situation.cap_warm_up() }
  match @search {
    :measuring(comparison) => @measure_from(comparison.start)
    :skipping(_) | :following(_, _) => @measure_from(plan.start)
    :not_needed | :probing(_, _) | :rechecking(_) | :reviewing(_, _) => {}
  }

  true
}

// Gives up on the current plan, and takes the search's next step. `repeat` would meet its last
// crash again.
fn Planner.look_ahead(edit self, repeat: Probe) {
  @last_bad = repeat
  next = @situation.next()
  if @first_bad is none and repeat.start >= next { @first_bad = repeat }
  match @search {
    :not_needed => {
      // Starts that are close together agree too easily, so a join's shortened warm-up isn't used.
      @situation.warm_up =
        max(@situation.warm_up, max(@situation.trusted_warm_up, @situation.policy.warm_up))
      @narrow(if @diagnosis.found_bad(next) { next } else { next - 1 }, none)
    }
    :probing(_, good) => @narrow(@plan().start, good)
    :measuring(comparison) => @narrow(comparison.start, none)
    :reviewing(:good_start(probe), _) => @narrow(probe.start, none)
    :rechecking(finding) | :reviewing(_, finding) => @review(finding)
    :skipping(_) | :following(_, _) => @narrow(@plan().start, none)
  }
}

fn Planner.finding(self, good: Int, take plan: Plan?) -> Finding {
  var checks = List<Check>()
  if (good > @situation.next() or @ends_with_crash_gap()) and @last_bad is some(probe) {
    checks.push(:last_bad(probe))
    for earlier in [@first_bad, @unmended] {
      if earlier is some(first) and not @is_tried_anyway(first.start, probe) {
        checks.push(:first_bad(first))
      }
    }
  }

  (first_sweep, second_sweep) =
    sweeps.across(@situation.next(), good, @situation.rule.agree, @situation.warm_up)
  checks += @checks_at(first_sweep)
  if not second_sweep.is_empty() { checks.push(:good_start(Probe { start: good, age: 0 })) }
  checks += @checks_at(second_sweep)
  Finding { good, warm_up: @situation.warm_up, plan, checks }
}

// Whether the last bad start, or the direct plan, would meet the same crash as this start.
fn Planner.is_tried_anyway(self, start: Int, last_bad: Probe) -> Bool {
  begins_series = @situation.position.tail.is_empty() and @situation.position.ending is :sample
  begins_series or start <= last_bad.start <= start + 1
}

// Going back twice for a start that came to nothing could go on forever.
fn Planner.checks_at(self, sweep: [Int]) -> List<Check> {
  sweep.filter(start => not @revisited.has(start)).map(start => Check.jumped_over(Probe {
    start,
    age: warm_up_after_gap(@situation.warm_up) - 1,
  }))
}

// Tries the direct plan again before the checks, if there is one.
fn Planner.recheck(edit self, take finding: Finding) {
  proved require finding.leaves_gap_at(@situation.next())

  if @ends_with_crash_gap() { @review(finding) } else { @search = :rechecking(finding) }
}

// Moves on to the next check, or acts on the finding if it has passed them all.
fn Planner.review(edit self, take finding: Finding) {
  proved require finding.leaves_gap_at(@situation.next())

  if not finding.checks.is_empty() {
    check = finding.checks.remove(0)
    @search = :reviewing(check, finding)
    return
  }

  // A start within the old gap was only chosen to suit the warm-up.
  good = if finding.good < @situation.next() { @situation.position.origin } else { finding.good }
  plan = finding.plan else fail NeverSettled { bad: good - 1 }
  @search = :skipping(plan)
}

// Searches the input before this start, which the search had jumped over.
fn Planner.go_back(edit self, good: Int, warm_up: Count) {
  @revisited.push(good)
  @unsettled = none
  @situation.warm_up = warm_up
  @narrow(@situation.next() - 1, good)
}

// An outage misled the search, so nothing that it has learned can be trusted.
fn Planner.search_afresh(edit self) {
  if @fresh_searches == @situation.policy.tries { fail Erratic {} }
  fresh_searches = @fresh_searches + 1
  self = Planner {
    ..@starting_over(copy @situation.position, @situation.trusted_warm_up),
    fresh_searches,
  }
}

// The probe filled its window, or reached the end of the input.
pub fn Planner.note_survival(edit self, probe: Report) {
  if @diagnosis.probe() is not none { return @diagnosis.note_survival() }
  @diagnosis.forget_crashes()
  match @search {
    :probing(bad, _) => @narrow(bad, @plan().start)
    :measuring(comparison) => @note_compared(comparison, probe)
    :reviewing(:last_bad(_) | :first_bad(_), _) => @search_afresh()
    :reviewing(:jumped_over(check), finding) => @go_back(check.start, finding.warm_up)
    :reviewing(:good_start(_), finding) => @review(finding)
    :not_needed | :rechecking(_) | :skipping(_) | :following(_, _) => panic("only a probe survives")
  }
}

fn Planner.note_compared(edit self, comparison: Comparison, probe: Report) {
  start = comparison.start
  match comparison.judge(probe, @unsettled is not none, @situation) {
    :undecided(further) => @search = :measuring(further)
    :agreed(_) if comparison.warm_at(@situation) == @situation.next() =>
      @search = :following(start, probe.window)
    :agreed(plan) => @recheck(@finding(start, plan))
    :disagreed(plan) => if @situation.double_warm_up() {
      @unsettled = @finding(start, plan)
      @measure_from(start)
    } else {
      @recheck(@finding(start, plan))
    }
    :never_settled => @recheck(@finding(start, none))
  }
}

// Begins a comparison. A start before the end of the series is moved to suit the warm-up.
fn Planner.measure_from(edit self, good: Int) {
  @search = if good < @situation.next()
      and @situation.position.ending is :crash_gap(_, input_from) {
    earliest = if @unmended is none { input_from } else { @situation.position.origin }
    measuring_to(@situation.position, @situation.warm_up, earliest)
  } else {
    :measuring(Comparison.new(good))
  }
}

// A comparison whose warm-up ends where the series does, or as soon after as it can.
fn measuring_to(position: Position, warm_up: Count, earliest: Int) -> Search {
  start = max(earliest, position.next - warm_up_after_gap(warm_up))
  :measuring(Comparison.new(start, is_late: position.origin < start < position.next))
}

fn Planner.narrow(edit self, failed: Int, works: Int?) {
  bad = max(failed, @situation.next() - 1)  // The search doesn't look before the end of the series.

  // If a nearer start comes to nothing, the one that the search went back for isn't jumped again.
  good = works else @revisited.filter(start => start > bad).min()
  if good is none and bad - @situation.next() >= @situation.policy.max_skip {
    fail Stuck { sample: @situation.next() }
  }

  if good == bad + 1 { @measure_from(bad + 1) } else { @search = :probing(bad, good) }
}
