// Finds the nearest start beyond input that always crashes the processor.
//
// The search probes for a good start, compares that with a later one until it has settled, reviews
// what it has found, and only then skips the bad input. Any of those may fail, and send it back to
// probing.
import ../attempts { Count, Plan, Report }
import ../series { Position }
import ./comparisons { Comparison }
import ./planner { Step }
import ./reviews { Check, Evidence, sweep_checks }
import ./situations { Probe, Situation, warm_up_after_gap }

// Nothing that the policy allows has got the processor past this sample.
pub data Stuck { sample: Int }

pub Stuck is Shown {
  fn text(self) -> LogLine { "no start from sample {@sample} up to --max-skip works" }
}

// The input ended, long after this bad sample, with the starts still disagreeing.
pub data NeverSettled { bad: Int }

pub NeverSettled is Shown {
  fn text(self) -> LogLine { "the processor never settled after sample {@bad}" }
}

pub type SearchStep =
  // The distance doubles until a start is good, and then the range between the two is halved.
  | probing(bad: Int, good: Int?)
  | comparing(Comparison)
  | reviewing(Check, Finding)
  | skipping(Plan)

// What to do once the review has passed.
pub type Conclusion = skip(Plan) | lengthen_old_gap(Plan) | never_settled(bad: Int)

// Where a search has come out.
pub data Finding {
  conclusion: Conclusion,
  warm_up: Count,
  checks: List<Check>,  // Those that have yet to be made, in order.
}

// What the search remembers from step to step.
pub type Search {
  pub evidence: Evidence,
  // The way past the gap with the longest warm-up that two starts have disagreed on.
  unsettled: Finding? = none,
  // The starts that a review found good, and the search went back for.
  pub readonly revisited: List<Int> = [],
}

pub spec fn SearchStep.suits(self, position: Position) -> Bool {
  match self {
    :probing(_, _) => true
    :comparing(comparison) =>
      comparison.start >= position.next and comparison.looks_past(position.first_lost())
    :reviewing(check, finding) => check.suits(position) and finding.suits(position)
    :skipping(plan) => leaves_gap(plan, position)
  }
}

pub spec fn Search.suits(self, position: Position) -> Bool {
  @evidence.suits(position)
    and if @unsettled is some(finding) { finding.suits(position) } else { true }
}

spec fn Finding.suits(self, position: Position) -> Bool {
  @conclusion.suits(position) and every check in @checks { check.suits(position) }
}

spec fn Conclusion.suits(self, position: Position) -> Bool {
  match self {
    :skip(plan) => leaves_gap(plan, position)
    :lengthen_old_gap(plan) => leaves_gap(plan, position) and position.ending is :crash_gap(_, _)
    :never_settled(_) => true
  }
}

pub spec fn leaves_gap(plan: Plan, position: Position) -> Bool {
  plan.goal is :resume(_) and plan.settled > position.next
}

pub fn Search.new(has_direct_plan: Bool) -> Search {
  Search { evidence: Evidence.new(has_direct_plan) }
}

// None if the direct plan is being tried again.
pub fn SearchStep.plan(self, situation: Situation) -> Plan? {
  match self {
    :probing(bad, good) => {
      start = probe_start(bad, good, situation)
      Plan { start, settled: settled_after_gap(start, situation), goal: :probe }
    }
    :comparing(comparison) => comparison.plan(situation)
    :reviewing(check, _) => (try check.probe()).plan(situation)
    :skipping(plan) => plan
  }
}

fn probe_start(bad: Int, good: Int?, situation: Situation) -> Int {
  if good is some(works) { return bad + (works - bad) / 2 }
  distance = max(2 * (bad - situation.next()) + 1, 0)
  situation.next() + min(distance, situation.policy.max_skip)
}

fn settled_after_gap(start: Int, situation: Situation) -> Int {
  require start >= situation.next()

  start + warm_up_after_gap(situation.warm_up)
}

// The direct plan has been given up on. `is_next_bad` says whether a start at the end of the series
// has already failed too.
pub fn Search.begin(self, is_next_bad: Bool, edit situation: Situation) -> Step {
  // Starts that are close together agree too easily, so a join's shortened warm-up isn't used.
  usual = max(situation.trusted_warm_up, situation.policy.warm_up)
  situation.warm_up = max(situation.warm_up, usual)
  @narrow(if is_next_bad { situation.next() } else { situation.next() - 1 }, none, situation)
}

// Probes on from a bad start, or moves on to the good one if it's the very next.
pub fn Search.narrow(self, bad: Int, works: Int?, situation: Situation) -> Step {
  // If a nearer start comes to nothing, the one that the search went back for isn't jumped again.
  good = works else @revisited.filter(start => start > bad).min()
  if good is none and bad - situation.next() >= situation.policy.max_skip {
    fail Stuck { sample: situation.next() }
  }

  if good != bad + 1 { return :searching(:probing(bad, good)) }
  match situation.aim {
    :series => compare_from(bad + 1, situation)
    :fill | :survey => @conclude(bad + 1, :skip(uncompared(bad + 1, situation)), situation)
  }
}

fn uncompared(good: Int, situation: Situation) -> Plan {
  Plan { start: good, settled: settled_after_gap(good, situation), goal: :resume(none) }
}

// A survey's direct plan has worked, so its first good start is where it began.
pub fn skip_nothing(situation: Situation) -> Step {
  :searching(:skipping(uncompared(situation.next(), situation)))
}

pub fn compare_from(good: Int, situation: Situation) -> Step {
  require good >= situation.next()

  :searching(:comparing(Comparison.new(good)))
}

// This step's plan has worked. Returns none if that shows that an outage has misled the search.
pub fn Search.note_survival(
  edit self,
  step: SearchStep,
  probe: Report,
  edit situation: Situation,
) -> Step? {
  match step {
    :probing(bad, good) => @narrow(bad, probe_start(bad, good, situation), situation)
    :comparing(comparison) => @note_compared(comparison, probe, edit situation)
    :reviewing(:last_bad(_) | :first_bad(_) | :unmended(_), _) => none
    :reviewing(:jumped_over(check), finding) => @go_back(check.start, finding, edit situation)
    :reviewing(:good_start(_), finding) => review(finding)
    :reviewing(:direct_plan, _) | :skipping(_) => panic("only a probe of the search gets here")
  }
}

fn Search.note_compared(
  edit self,
  comparison: Comparison,
  probe: Report,
  edit situation: Situation,
) -> Step {
  start = comparison.start
  match comparison.judge(probe, @has_disagreed(), situation) {
    :undecided(further) => :searching(:comparing(further))
    :agreed(plan) => @conclude(start, :skip(plan), situation)
    :disagreed(plan) => {
      if not situation.double_warm_up() { return @conclude(start, :skip(plan), situation) }
      @set_aside(start, :skip(plan), situation)
      compare_from(start, situation)
    }
    :never_settled => @conclude(start, :never_settled(start - 1), situation)
  }
}

// This step's plan can't be made to work.
pub fn Search.give_up(self, step: SearchStep, situation: Situation) -> Step {
  match step {
    :probing(bad, good) => @narrow(probe_start(bad, good, situation), good, situation)
    :comparing(comparison) => @narrow(comparison.start, none, situation)
    :reviewing(:good_start(probe), _) => @narrow(probe.start, none, situation)
    :reviewing(_, finding) => review(finding)
    :skipping(plan) => @narrow(plan.start, none, situation)
  }
}

// Returns a step that needs a shorter life than this one, whose plan is `plan`, if there is one.
pub fn Search.ask_for_less(
  edit self,
  step: SearchStep,
  plan: Plan,
  life: Int,
  edit situation: Situation,
) -> Step? {
  if step is :reviewing(:jumped_over(probe), finding) {
    // The input is good here, and going back to it will shorten the warm-up, if that can help.
    can_help = finding.warm_up > 1 and life >= warm_up_after_gap(1) + situation.rule.agree
    return if can_help { @go_back(probe.start, finding, edit situation) } else { none }
  }

  if @settle_for_less() is some(next) { return next }
  if not situation.shorten_warm_up(plan, life) { return none }
  match step {
    :comparing(comparison) => compare_from(comparison.start, situation)
    :skipping(_) => compare_from(plan.start, situation)
    :probing(_, _) | :reviewing(_, _) => Step.searching(step)
  }
}

pub fn Search.has_disagreed(self) -> Bool { @unsettled is not none }

// Two starts have disagreed. Their conclusion is kept, in case a longer warm-up can't be lived.
pub fn Search.set_aside(edit self, good: Int, take conclusion: Conclusion, situation: Situation) {
  @unsettled = @finding(good, conclusion, situation)
}

// Reviews the conclusion that was set aside, if there is one.
pub fn Search.settle_for_less(edit self) -> Step? { review(try @unsettled.take()) }

// Begins the review of a conclusion about this good start.
pub fn Search.conclude(self, good: Int, take conclusion: Conclusion, situation: Situation) -> Step {
  review(@finding(good, conclusion, situation))
}

fn Search.finding(self, good: Int, take conclusion: Conclusion, situation: Situation) -> Finding {
  checks = @evidence.checks(good, situation.position) + sweep_checks(good, @revisited, situation)
  Finding { conclusion, warm_up: situation.warm_up, checks }
}

// Moves on to the next check, or acts on the finding if it has passed them all.
fn review(take finding: Finding) -> Step {
  if not finding.checks.is_empty() {
    check = finding.checks.remove(0)
    return :searching(:reviewing(check, finding))
  }

  match finding.conclusion {
    :skip(plan) => :searching(:skipping(plan))
    :lengthen_old_gap(plan) => :in_old_gap(:lengthening(plan))
    :never_settled(bad) => fail NeverSettled { bad }
  }
}

// Searches the input before this start, which the finding's search had jumped over.
fn Search.go_back(edit self, good: Int, finding: Finding, edit situation: Situation) -> Step {
  @revisited.push(good)
  @unsettled = none
  situation.warm_up = finding.warm_up
  @narrow(situation.next() - 1, good, situation)
}
