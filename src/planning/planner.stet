// Chooses where each attempt starts, from how the earlier ones ended.
import ../attempts { Count, Goal, Plan, Report, Rule }
import ../records { Record }
import ../series { Position }
import ./comparisons { Comparison }
import ./diagnoses { Diagnosis }
import ./joins { Joiner }
import ./reviews { Check, Evidence, Meaning, sweep_checks }
import ./situations { Policy, Probe, Situation, warm_up_after_gap }

// Nothing that the policy allows has got the processor past this sample.
pub data Stuck { sample: Int }

pub Stuck is Shown {
  fn text(self) -> LogLine { "no start from sample {@sample} up to --max-skip works" }
}

// The input ended, long after this bad sample, with the starts still disagreeing.
pub data NeverSettled { bad: Int }

pub NeverSettled is Shown {
  fn text(self) -> LogLine { "the processor never settled after sample {@bad}" }
}

// Search after search ended at a bad start that then worked.
pub data Erratic {}

pub Erratic is Shown {
  fn text(self) -> LogLine { "starts keep failing and then working" }
}

// Where a search has come out.
data Finding {
  good: Int,
  warm_up: Count,
  // The way past the gap, or none if the processor never settled.
  plan: Plan?,
  // Those that have yet to be made, in order.
  checks: List<Check>,
}

spec fn Finding.leaves_gap_at(self, next: Int) -> Bool {
  if @plan is some(plan) { plan.goal is :resume(_) and plan.settled > next } else { true }
}

// The search for the nearest start beyond input that always crashes the processor.
type Search =
  | not_needed
  // The distance doubles until a start is good, and then the range between the two is halved.
  | probing(bad: Int, good: Int?)
  | measuring(Comparison)
  | reviewing(Check, Finding)
  | skipping(Plan)
  // This start has settled within the crash gap that ends the series, so it needs no more of one.
  | following(start: Int, witness: List<Record>)

pub type Planner {
  situation: Situation,
  joiner: Joiner = Joiner.new(),
  search: Search = :not_needed,
  evidence: Evidence,
  // The way past a gap with the longest warm-up that two starts have disagreed on.
  unsettled: Finding? = none,
  // The starts that a review found good, and the search went back for.
  revisited: List<Int> = [],
  // How many times the search has begun afresh since the series last grew.
  fresh_searches: Int = 0,
  diagnosis: Diagnosis = Diagnosis.new(),
}
  claim if @search is :skipping(plan) {
    plan.goal is :resume(_) and plan.settled > @situation.next()
  }
  claim if @unsettled is some(finding) { finding.leaves_gap_at(@situation.next()) }
  claim if @search is :reviewing(_, finding) { finding.leaves_gap_at(@situation.next()) }

  claim if @search is :measuring(comparison) {
    comparison.looks_past(@situation.position.first_lost())
  }

  claim if @situation.position.ending is :crash_gap(_, _) {
    @search is not :not_needed | :reviewing(:direct_plan, _)
  } else {
    @search is not :following(_, _)
  }
  claim if @diagnosis.probe() is some(probe) { probe.start >= @situation.next() }
  claim every method except [note_progress] {
    identical(@situation.position, old @situation.position)
  }

pub fn Planner.new(policy: Policy, rule: Rule, take position: Position) -> Planner {
  planner_with(policy, rule, position, policy.warm_up)
}

fn planner_with(policy: Policy, rule: Rule, take position: Position, warm_up: Count) -> Planner {
  search: Search = if position.ending is :crash_gap(_, input_from) {
    measuring_to(position, warm_up, earliest: input_from)
  } else {
    :not_needed
  }

  evidence = Evidence.new(has_direct_plan: search is :not_needed)
  Planner { situation: Situation.new(policy, rule, position, warm_up), search, evidence }
}

// Then there's nothing to join, so the search goes on from where the input ended.
fn Planner.ends_with_crash_gap(self) -> Bool { @situation.position.ending is :crash_gap(_, _) }

pub fn Planner.plan(self) -> Plan {
  // Only a join may put a sample right after another attempt's.
  claim if not @situation.position.tail.is_empty() and @situation.position.ending is :sample {
    result.goal is :join(_) or result.settled > @situation.next()
  }

  claim if result.goal is :join(tail) {
    identical(tail, @situation.position.tail) and @situation.position.ending is :sample
  }

  // What comes straight after a crash gap has to be compared with another start's.
  claim if @situation.position.ending is :crash_gap(_, _) {
    result.goal is not :begin
      and (result.goal is not :resume(_) or result.settled > @situation.next())
  }

  if @diagnosis.probe() is some(probe) { return probe.plan(@situation) }
  match @search {
    :not_needed => @joiner.plan(@situation)
    :probing(bad, good) => {
      start = @probe_start(bad, good)
      Plan { start, settled: @settled_after_gap(start), goal: :probe }
    }
    :measuring(comparison) => comparison.plan(@situation)
    :reviewing(check, _) => if check.probe() is some(probe) {
      probe.plan(@situation)
    } else {
      @joiner.plan(@situation)
    }
    :skipping(plan) => plan
    :following(start, witness) => Plan { start, settled: @situation.next(), goal: :follow(witness) }
  }
}

fn Planner.probe_start(self, bad: Int, good: Int?) -> Int {
  if good is some(works) { return bad + (works - bad) / 2 }
  distance = max(2 * (bad - @situation.next()) + 1, 0)
  @situation.next() + min(distance, @situation.policy.max_skip)
}

fn Planner.settled_after_gap(self, start: Int) -> Int {
  require start >= @situation.next()

  start + warm_up_after_gap(@situation.warm_up)
}

pub fn Planner.position(self) -> read Position { @situation.position }

// Whether the current plan is one that has just crashed.
pub fn Planner.is_retrying(self) -> Bool { @diagnosis.is_retrying() }

// Whether the current plan declares a gap past bad input that no gap covers yet.
pub fn Planner.is_skipping(self) -> Bool {
  @search is :skipping(plan) and (plan.start > @situation.next() or not @ends_with_crash_gap())
}

// The origin of the segment that the current plan adds to.
pub fn Planner.origin(self) -> Int {
  plan = @plan()
  if plan.goal is :join(_) { @situation.position.origin } else { plan.start }
}

// The attempt crashed, but the series grew first. A warm-up that turned out to be needed is kept.
pub fn Planner.note_progress(edit self, take position: Position) {
  claim identical(@situation.position, old position)

  self = @starting_over(position, @situation.warm_up)
}

// A planner for another gap's fill, with the warm-up that last got anywhere.
pub fn Planner.moved_to(self, take position: Position) -> Planner {
  @starting_over(position, @situation.trusted_warm_up)
}

// A fill keeps nothing past bad input, so it needn't filter on until two starts agree there.
pub fn Planner.forgo_comparison(edit self) {
  require not @ends_with_crash_gap()

  :measuring(Comparison { start, .. }) = @search else return
  plan = Plan { start, settled: @settled_after_gap(start), goal: :resume(none) }
  var finding = @finding(start, plan)
  @search = :reviewing(finding.checks.remove(0), finding)
}

fn Planner.starting_over(self, take position: Position, warm_up: Count) -> Planner {
  planner_with(@situation.policy, @situation.rule, position, warm_up)
}

pub fn Planner.note_disagreement(edit self, attempt: Report) {
  start = @plan().start
  @diagnosis.forget_crashes()
  if @search is :following(_, _) {
    @search = :skipping(Plan { start, settled: @situation.next() + 1, goal: :resume(none) })
    return
  }

  @joiner.note_disagreement(attempt, edit @situation)
}

// The attempt crashed with nothing kept.
pub fn Planner.note_crash(edit self, attempt: Report) {
  repeat = Probe { start: @plan().start, age: attempt.lived }
  is_before_origin =
    @search is :measuring(comparison) and comparison.start < @situation.position.origin
  meaning: Meaning = match @search {
    :reviewing(check, _) => check.meaning_of(attempt)
    else => if is_before_origin { :failure } else { :unexplained }
  }

  verdict = match meaning {
    :success => return @note_survival(attempt)
    :failure => @diagnosis.count_crash(@situation)
    :unexplained => @diagnosis.note_crash(repeat.start, attempt, @search is :not_needed, @situation)
  }

  match verdict {
    :undecided => {}
    :ask_for_less => if not @ask_for_less(attempt.lived) { @look_ahead(repeat) }
    :give_up => if is_before_origin { @keep_to_origin(repeat) } else { @look_ahead(repeat) }
  }
}

// The input that a crash gap was declared for still crashes the processor.
fn Planner.keep_to_origin(edit self, repeat: Probe) {
  @evidence.note_unmended(repeat)
  @measure_from(@situation.position.origin)
}

// Moves on to a plan that needs a shorter life. Returns false if there's none.
fn Planner.ask_for_less(edit self, life: Int) -> Bool {
  if @search is :not_needed { return @joiner.ask_for_less(life, edit @situation) }
  if @search is :reviewing(:jumped_over(probe), finding) {
    // The input is good here, and going back to it will shorten the warm-up, if that can help.
    can_help = finding.warm_up > 1 and life >= warm_up_after_gap(1) + @situation.rule.agree
    if can_help { @go_back(probe.start, finding.warm_up) }
    return can_help
  }

  unsettled = @unsettled.take() else return @shorten_warm_up(life)
  @review(unsettled)
  true
}

fn Planner.shorten_warm_up(edit self, life: Int) -> Bool {
  plan = @plan()
  if not @situation.shorten_warm_up(plan, life) { return false }

  // It lived to be compared, but not for the one more sample that a disagreement leaves out.
  // Doubling the warm-up again would only lead back here.
  if @search is :skipping(_) and plan.start < @situation.next() { @situation.cap_warm_up() }
  match @search {
    :measuring(comparison) => @measure_from(comparison.start)
    :skipping(_) | :following(_, _) => @measure_from(plan.start)
    :not_needed | :probing(_, _) | :reviewing(_, _) => {}
  }

  true
}

// Gives up on the current plan, and takes the search's next step. `repeat` would meet its last
// crash again.
fn Planner.look_ahead(edit self, repeat: Probe) {
  @evidence.note_bad(repeat, @situation)
  next = @situation.next()
  match @search {
    :not_needed => {
      // Starts that are close together agree too easily, so a join's shortened warm-up isn't used.
      @situation.warm_up =
        max(@situation.warm_up, max(@situation.trusted_warm_up, @situation.policy.warm_up))
      @narrow(if @diagnosis.found_bad(next) { next } else { next - 1 }, none)
    }
    :probing(_, good) => @narrow(@plan().start, good)
    :measuring(comparison) => @narrow(comparison.start, none)
    :reviewing(:good_start(probe), _) => @narrow(probe.start, none)
    :reviewing(_, finding) => @review(finding)
    :skipping(_) | :following(_, _) => @narrow(@plan().start, none)
  }
}

fn Planner.finding(self, good: Int, take plan: Plan?) -> Finding {
  checks = @evidence.checks(good, @situation.position) + sweep_checks(good, @revisited, @situation)
  Finding { good, warm_up: @situation.warm_up, plan, checks }
}

// Moves on to the next check, or acts on the finding if it has passed them all.
fn Planner.review(edit self, take finding: Finding) {
  proved require finding.leaves_gap_at(@situation.next())

  if not finding.checks.is_empty() {
    check = finding.checks.remove(0)
    @search = :reviewing(check, finding)
    return
  }

  // A start within the old gap was only chosen to suit the warm-up.
  good = if finding.good < @situation.next() { @situation.position.origin } else { finding.good }
  plan = finding.plan else fail NeverSettled { bad: good - 1 }
  @search = :skipping(plan)
}

// Searches the input before this start, which the search had jumped over.
fn Planner.go_back(edit self, good: Int, warm_up: Count) {
  @revisited.push(good)
  @unsettled = none
  @situation.warm_up = warm_up
  @narrow(@situation.next() - 1, good)
}

// An outage misled the search, so nothing that it has learned can be trusted.
fn Planner.search_afresh(edit self) {
  if @fresh_searches == @situation.policy.tries { fail Erratic {} }
  fresh_searches = @fresh_searches + 1
  self = Planner {
    ..@starting_over(copy @situation.position, @situation.trusted_warm_up),
    fresh_searches,
  }
}

// The probe filled its window, or reached the end of the input.
pub fn Planner.note_survival(edit self, probe: Report) {
  if @diagnosis.probe() is not none { return @diagnosis.note_survival() }
  @diagnosis.forget_crashes()
  match @search {
    :probing(bad, _) => @narrow(bad, @plan().start)
    :measuring(comparison) => @note_compared(comparison, probe)
    :reviewing(:last_bad(_) | :first_bad(_) | :unmended(_), _) => @search_afresh()
    :reviewing(:jumped_over(check), finding) => @go_back(check.start, finding.warm_up)
    :reviewing(:good_start(_), finding) => @review(finding)
    :not_needed | :reviewing(:direct_plan, _) | :skipping(_) | :following(_, _) =>
      panic("only a probe survives")
  }
}

fn Planner.note_compared(edit self, comparison: Comparison, probe: Report) {
  start = comparison.start
  match comparison.judge(probe, @unsettled is not none, @situation) {
    :undecided(further) => @search = :measuring(further)
    :agreed(_) if comparison.warm_at(@situation) == @situation.next() =>
      @search = :following(start, probe.window)
    :agreed(plan) => @review(@finding(start, plan))
    :disagreed(plan) => if @situation.double_warm_up() {
      @unsettled = @finding(start, plan)
      @measure_from(start)
    } else {
      @review(@finding(start, plan))
    }
    :never_settled => @review(@finding(start, none))
  }
}

// Begins a comparison. A start before the end of the series is moved to suit the warm-up.
fn Planner.measure_from(edit self, good: Int) {
  @search = if good < @situation.next()
      and @situation.position.ending is :crash_gap(_, input_from) {
    earliest = if @evidence.unmended is none { input_from } else { @situation.position.origin }
    measuring_to(@situation.position, @situation.warm_up, earliest)
  } else {
    :measuring(Comparison.new(good))
  }
}

// A comparison whose warm-up ends where the series does, or as soon after as it can.
fn measuring_to(position: Position, warm_up: Count, earliest: Int) -> Search {
  start = max(earliest, position.next - warm_up_after_gap(warm_up))
  :measuring(Comparison.new(start, is_late: position.origin < start < position.next))
}

fn Planner.narrow(edit self, failed: Int, works: Int?) {
  bad = max(failed, @situation.next() - 1)  // The search doesn't look before the end of the series.

  // If a nearer start comes to nothing, the one that the search went back for isn't jumped again.
  good = works else @revisited.filter(start => start > bad).min()
  if good is none and bad - @situation.next() >= @situation.policy.max_skip {
    fail Stuck { sample: @situation.next() }
  }

  if good == bad + 1 { @measure_from(bad + 1) } else { @search = :probing(bad, good) }
}
