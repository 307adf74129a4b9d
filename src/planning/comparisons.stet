// Finds out whether a start after bad input has settled. There's no series to agree with there, so
// it's compared with a later start.
import ../attempts { Plan, Report }
import ../records { Record }
import ./situations { Situation, stagger, warm_up_after_gap }

// The longest gap that may end a series whose starts still disagree, as a multiple of --warm-up.
const max_unsettled_warm_ups = 100

pub type Comparison {
  pub readonly start: Int,
  // Whether it misses some of the good input since the gap, so that its age excuses nothing.
  is_late: Bool,
  // As in the good start's Report. They put off the comparison, and the later start.
  holes: Int = 0,
  early_holes: Int = 0,
  // Where to compare them instead, if the input ends during the warm-up.
  last_chance: Int? = none,
  // The good start's, once it has been probed.
  window: List<Record>? = none,
}
  claim @holes >= 0

// Each plan is the way past the gap.
pub type Verdict = undecided(Comparison) | agreed(Plan) | disagreed(Plan) | never_settled

pub fn Comparison.new(start: Int, is_late: Bool = false) -> Comparison {
  Comparison { start, is_late }
}

// Whether any last chance comes after this sample.
pub spec fn Comparison.looks_past(self, sample: Int) -> Bool {
  if @last_chance is some(chance) { chance > sample } else { true }
}

// The first sample after the good start's warm-up.
pub fn Comparison.warm_at(self, situation: Situation) -> Int {
  @start + warm_up_after_gap(situation.warm_up) + @holes
}

pub fn Comparison.plan(self, situation: Situation) -> Plan {
  head_start = stagger(situation.warm_up)
  Plan {
    start: if @window is none { @start } else { @start + head_start + @early_holes },
    settled: @last_chance else @warm_at(situation),
    goal: if @window is none and @last_chance is none { :measure(head_start) } else { :witness },
  }
}

// The plan has survived. `has_disagreed` says whether two starts did, with a shorter warm-up.
pub fn Comparison.judge(self, probe: Report, has_disagreed: Bool, situation: Situation) -> Verdict {
  if @window is some(warmer) {
    @judge_later_start(probe.window, situation.rule.accepts(warmer, probe.window), situation)
  } else {
    @judge_good_start(probe, has_disagreed, situation)
  }
}

fn Comparison.judge_good_start(
  self,
  probe: Report,
  has_disagreed: Bool,
  situation: Situation,
) -> Verdict {
  if @last_chance is not none {
    return :undecided(Comparison { ..self, window: probe.window })
  }

  measured = Comparison { ..self, holes: probe.holes, early_holes: probe.early_holes }
  if not probe.window.is_empty() or not @loses_too_much(probe, situation) {
    return :undecided(Comparison { ..measured, window: probe.window })
  }

  if has_disagreed { return :never_settled }

  // The joins or a hole have made the warm-up this long, and the starts have yet to be compared.
  last_chance = max(probe.reached - situation.rule.agree, situation.position.first_lost() + 1)
  :undecided(Comparison { ..measured, last_chance })
}

// Whether a gap up to where this probe ended is too long, and has readings that --warm-up alone
// would have kept.
fn Comparison.loses_too_much(self, probe: Report, situation: Situation) -> Bool {
  is_over_limit(probe.reached, situation)
    and (@is_late or probe.lived > warm_up_after_gap(situation.policy.warm_up))
}

// Whether a new gap that stops before `end` is too long for starts that still disagree.
fn is_over_limit(end: Int, situation: Situation) -> Bool {
  end > situation.next()
    and end - situation.position.first_lost() > max_unsettled_warm_ups * situation.policy.warm_up
}

fn Comparison.judge_later_start(
  self,
  window: [Record],
  agrees: Bool,
  situation: Situation,
) -> Verdict {
  settled = max(@warm_at(situation), situation.next() + 1)
  witness = window.filter(record => record.sample >= settled)
  if agrees {
    return :agreed(Plan { start: @start, settled, goal: :resume(witness) })
  }

  if @last_chance is not none { return :never_settled }

  // If the input ends with the sample that's left out, an empty witness would make it a crash gap.
  must_own_up = witness.is_empty() and is_over_limit(settled, situation)
  :disagreed(Plan {
    start: @start,
    settled,
    goal: :resume(if must_own_up { none } else { witness }),
  })
}
