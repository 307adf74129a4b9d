// Carries on a series that an earlier run ended with a crash gap.
//
// There's nothing to join, so two starts are compared, as after any bad input. They begin inside
// the old gap, so that the warm-up is over by its end if it can be. If they don't work, the usual
// search takes over from the end of the series.
import ../attempts { Plan, Report }
import ../records { Record }
import ../series { Position }
import ./comparisons { Comparison }
import ./planner { Step }
import ./searches { Conclusion, Search, compare_from, leaves_gap }
import ./situations { Probe, Situation, warm_up_after_gap }

// Each of these starts the processor before the end of the series.
pub type OldGapStep =
  | comparing(Comparison)
  // This start has settled within the old gap, so it needs no more of one.
  | following(start: Int, witness: List<Record>)
  // This one needs a second gap, for the rest of its warm-up or for a disagreement.
  | lengthening(Plan)

pub spec fn OldGapStep.suits(self, position: Position) -> Bool {
  position.ending is :crash_gap(_, _) and match self {
    :comparing(comparison) => comparison.looks_past(position.first_lost())
    :following(_, _) => true
    :lengthening(plan) => leaves_gap(plan, position)
  }
}

pub fn OldGapStep.plan(self, situation: Situation) -> Plan {
  match self {
    :comparing(comparison) => comparison.plan(situation)
    :following(start, witness) => Plan { start, settled: situation.next(), goal: :follow(witness) }
    :lengthening(plan) => plan
  }
}

// Begins a comparison whose warm-up ends where the series does, or as soon after as it can. Until
// the gap's input is seen to be still bad, it may start before the start that followed the gap.
pub fn compare(search: Search, situation: Situation) -> Step {
  position = situation.position
  earliest = match position.ending {
    :crash_gap(_, input_from) if search.evidence.unmended is none => input_from
    else => position.origin
  }

  start = max(earliest, position.next - warm_up_after_gap(situation.warm_up))
  if start >= position.next { return compare_from(start, situation) }
  :in_old_gap(:comparing(Comparison.new(start, is_late: start > position.origin)))
}

// Whether this step can only work if the gap's input has been mended.
pub fn needs_mended_input(step: Step, situation: Situation) -> Bool {
  step is :in_old_gap(:comparing(comparison)) | :searching(:comparing(comparison))
    and comparison.start < situation.position.origin
}

// Such a step keeps crashing, and `repeat` would meet that crash again.
pub fn note_unmended(repeat: Probe, edit search: Search, situation: Situation) -> Step {
  search.evidence.note_unmended(repeat)
  compare(search, situation)
}

// This step's plan has worked.
pub fn OldGapStep.note_survival(
  self,
  probe: Report,
  edit search: Search,
  edit situation: Situation,
) -> Step {
  :comparing(comparison) = self else panic("only a probe survives")
  start = comparison.start
  match comparison.judge(probe, search.has_disagreed(), situation) {
    :undecided(further) => :in_old_gap(:comparing(further))
    :agreed(_) if comparison.warm_at(situation) == situation.next() =>
      :in_old_gap(:following(start, probe.window))
    :agreed(plan) => search.conclude(start, :lengthen_old_gap(plan), situation)
    :disagreed(plan) => {
      conclusion = Conclusion.lengthen_old_gap(plan)
      if not situation.double_warm_up() { return search.conclude(start, conclusion, situation) }
      search.set_aside(start, conclusion, situation)
      compare(search, situation)
    }

    // This start was only chosen to suit the warm-up, so it doesn't show where the bad input ends.
    :never_settled =>
      search.conclude(start, :never_settled(situation.position.origin - 1), situation)
  }
}

// The start that was to follow the gap no longer agrees with its witness.
pub fn OldGapStep.note_disagreement(self, situation: Situation) -> Step {
  start = @plan(situation).start
  :in_old_gap(:lengthening(Plan { start, settled: situation.next() + 1, goal: :resume(none) }))
}

// Returns a step that needs a shorter life, if there is one.
pub fn OldGapStep.ask_for_less(
  self,
  life: Int,
  edit search: Search,
  edit situation: Situation,
) -> Step? {
  if search.settle_for_less() is some(next) { return next }
  if not situation.shorten_warm_up(@plan(situation), life) { return none }

  // It lived to be compared, but not for the one more sample that a disagreement leaves out.
  // Doubling the warm-up again would only lead back here.
  if self is :lengthening(_) { situation.cap_warm_up() }
  compare(search, situation)
}

// No start inside the gap works, so the search begins at its end.
pub fn give_up(search: Search, situation: Situation) -> Step {
  search.narrow(situation.next() - 1, none, situation)
}
