// Chooses where each attempt starts, from how the earlier ones ended.
//
// That takes four jobs, and this module only passes each outcome to the one whose turn it is:
// - joins.stet backs up until a restart agrees with the series.
// - searches.stet finds the way past bad input, with comparisons.stet and reviews.stet.
// - old_gaps.stet carries on after a crash gap that ends the series.
// - diagnoses.stet interrupts any of those whose plan keeps crashing, to tell old age from bad
//   input.
import ../attempts { Count, Plan, Report, Rule }
import ../series { Position }
import ./diagnoses { Diagnosis }
import ./joins { Joiner }
import ./old_gaps { OldGapStep }
import ./reviews { Meaning }
import ./searches { Search, SearchStep }
import ./situations { Aim, Policy, Probe, Situation }

// Search after search ended at a bad start that then worked.
pub data Erratic {}

pub Erratic is Shown {
  fn text(self) -> LogLine { "starts keep failing and then working" }
}

// Whose turn it is, and how far that job has got.
pub type Step = direct | searching(SearchStep) | in_old_gap(OldGapStep)

// Whether this step can only lead to plans that may follow this end of the series.
pub spec fn Step.suits(self, position: Position) -> Bool {
  match self {
    :direct => position.ending is not :crash_gap(_, _)
    :searching(step) => step.suits(position)
    :in_old_gap(step) => step.suits(position)
  }
}

pub type Planner {
  situation: Situation,
  step: Step,
  joiner: Joiner = Joiner.new(),
  diagnosis: Diagnosis = Diagnosis.new(),
  search: Search,
  // How many times the search has begun afresh since the series last grew.
  fresh_searches: Int = 0,
}
  claim @step.suits(@situation.position) and @search.suits(@situation.position)
  claim if @diagnosis.probe() is some(probe) { probe.start >= @situation.next() }
  claim every method except [note_progress] {
    identical(@situation.position, old @situation.position)
  }

pub fn Planner.new(policy: Policy, rule: Rule, take position: Position) -> Planner {
  planner_for(Situation.new(:series, policy, rule, position, policy.warm_up))
}

pub fn Planner.for_fill(
  policy: Policy,
  rule: Rule,
  take position: Position,
  warm_up: Count,
) -> Planner {
  planner_for(Situation.new(:fill, policy, rule, position, warm_up))
}

// A survey plans as if the input began at this sample.
pub fn Planner.for_survey(policy: Policy, rule: Rule, from: Int, warm_up: Count) -> Planner {
  position = Position { next: from, origin: from, tail: [] }
  planner_for(Situation.new(:survey, policy, rule, position, warm_up))
}

fn planner_for(take situation: Situation) -> Planner {
  has_direct_plan = situation.position.ending is not :crash_gap(_, _)
  search = Search.new(has_direct_plan)
  step: Step = if has_direct_plan { :direct } else { old_gaps.compare(search, situation) }
  Planner { situation, step, search }
}

pub fn Planner.position(self) -> read Position { @situation.position }

// The warm-up that last got anywhere.
pub fn Planner.trusted_warm_up(self) -> Count { @situation.trusted_warm_up }

pub fn Planner.plan(self) -> Plan {
  spec position = @situation.position

  // Only a join may put a sample right after another attempt's.
  claim if not position.tail.is_empty() and position.ending is :sample {
    result.goal is :join(_) or result.settled > position.next
  }

  claim if result.goal is :join(tail) {
    identical(tail, position.tail) and position.ending is :sample
  }

  // What comes straight after a crash gap has to be compared with another start's.
  claim if position.ending is :crash_gap(_, _) {
    result.goal is not :begin and (result.goal is not :resume(_) or result.settled > position.next)
  }

  if @diagnosis.probe() is some(probe) { return probe.plan(@situation) }
  match @step {
    :direct => @joiner.plan(@situation)
    :searching(step) => step.plan(@situation) else @joiner.plan(@situation)
    :in_old_gap(step) => step.plan(@situation)
  }
}

// Whether the current plan is one that has just crashed.
pub fn Planner.is_retrying(self) -> Bool { @diagnosis.is_retrying() }

// Whether the current plan declares a gap past bad input that no gap covers yet.
pub fn Planner.is_skipping(self) -> Bool {
  @step is :searching(:skipping(plan)) and @search.evidence.is_new(plan.start, @situation.position)
}

// What a fill or a survey does next. Neither may leave a gap, so they don't run a plan that would.
pub type Move =
  | attempt(Plan)
  | unjoinable(start: Int)  // No restart agrees. This is the one that would go on after a gap.
  | good_from(start: Int)   // The input is bad, from the end of the series up to this start.

pub fn Planner.next_move(self) -> Move {
  plan = @plan()
  if @is_skipping() { return :good_from(plan.start) }
  if plan.goal is :resume(_) { :unjoinable(plan.start) } else { :attempt(plan) }
}

// The origin of the segment that the current plan adds to.
pub fn Planner.origin(self) -> Int {
  plan = @plan()
  if plan.goal is :join(_) { @situation.position.origin } else { plan.start }
}

// The attempt crashed, but the series grew first. A warm-up that turned out to be needed is kept.
pub fn Planner.note_progress(edit self, take position: Position) {
  claim identical(@situation.position, old position)

  self = @starting_over(position, @situation.warm_up)
}

fn Planner.starting_over(self, take position: Position, warm_up: Count) -> Planner {
  planner_for(Situation.new(@situation.aim, @situation.policy, @situation.rule, position, warm_up))
}

pub fn Planner.note_disagreement(edit self, attempt: Report) {
  @diagnosis.forget_crashes()
  match @step {
    :direct | :searching(_) => @joiner.note_disagreement(attempt, edit @situation)
    :in_old_gap(step) => @step = step.note_disagreement(@situation)
  }
}

// The probe filled its window, or reached the end of the input.
pub fn Planner.note_survival(edit self, probe: Report) {
  if @diagnosis.probe() is not none { return @diagnosis.note_survival() }
  @diagnosis.forget_crashes()
  @step = match @step {
    :direct | :searching(:reviewing(:direct_plan, _)) => searches.skip_nothing(@situation)
    :searching(step) =>
      @search.note_survival(step, probe, edit @situation) else return @search_afresh()
    :in_old_gap(step) => step.note_survival(probe, edit @search, edit @situation)
  }
}

// An outage misled the search, so nothing that it has learned can be trusted.
fn Planner.search_afresh(edit self) {
  if @fresh_searches == @situation.policy.tries { fail Erratic {} }
  fresh_searches = @fresh_searches + 1
  self = Planner {
    ..@starting_over(copy @situation.position, @situation.trusted_warm_up),
    fresh_searches,
  }
}

// The attempt crashed with nothing kept.
pub fn Planner.note_crash(edit self, attempt: Report) {
  repeat = Probe { start: @plan().start, age: attempt.lived }
  verdict = match @meaning_of(attempt) {
    :success => return @note_survival(attempt)
    :failure => @diagnosis.count_crash(@situation)
    :unexplained => @diagnosis.note_crash(repeat.start, attempt, @step is :direct, @situation)
  }

  match verdict {
    :undecided => {}
    :ask_for_less => if not @ask_for_less(attempt.lived) { @give_up(repeat) }
    :give_up => @give_up(repeat)
  }
}

fn Planner.meaning_of(self, crash: Report) -> Meaning {
  if @step is :searching(:reviewing(check, _)) { return check.meaning_of(crash) }
  if old_gaps.needs_mended_input(@step, @situation) { :failure } else { :unexplained }
}

// Moves on to a plan that needs a shorter life. Returns false if there's none.
fn Planner.ask_for_less(edit self, life: Int) -> Bool {
  less = match @step {
    :direct => return @joiner.ask_for_less(life, edit @situation)
    :searching(step) => @search.ask_for_less(step, @plan(), life, edit @situation)
    :in_old_gap(step) => step.ask_for_less(life, edit @search, edit @situation)
  }

  @step = less else return false
  true
}

// Gives up on the current plan. `repeat` would meet its last crash again.
fn Planner.give_up(edit self, repeat: Probe) {
  if old_gaps.needs_mended_input(@step, @situation) {
    @step = old_gaps.note_unmended(repeat, edit @search, @situation)
    return
  }

  @search.evidence.note_bad(repeat, @situation)
  @step = match @step {
    :direct => @search.begin(@diagnosis.found_bad(@situation.next()), edit @situation)
    :searching(step) => @search.give_up(step, @situation)
    :in_old_gap(_) => old_gaps.give_up(@search, @situation)
  }
}
