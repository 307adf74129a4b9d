// Tells old age from bad input.
//
// A plan that keeps crashing has either met bad input, or asks for a longer life than the processor
// has. A probe that starts where it died tells which. Meanwhile, the plan waits.
import ../attempts { Report }
import ./situations { Probe, Situation }

type Stage =
  | not_made
  | pending(Probe)
  | bad_input(at: Int)
  // The plan gets its tries again, in case the trouble was only passing.
  | short_life

// What to do about a plan that has crashed.
pub type Verdict = undecided | ask_for_less | give_up

pub type Diagnosis {
  stage: Stage = :not_made,
  // How many times in a row the current plan or probe has crashed with nothing kept.
  crashes: Int = 0,
}

pub fn Diagnosis.new() -> Diagnosis { Diagnosis {} }

// The probe to run in place of the plan, if there is one.
pub fn Diagnosis.probe(self) -> Probe? {
  if @stage is :pending(probe) { probe } else { none }
}

pub fn Diagnosis.is_retrying(self) -> Bool { @crashes > 0 }
pub fn Diagnosis.found_bad(self, sample: Int) -> Bool { @stage == :bad_input(sample) }

// Notes a crash that needs no explaining, so that the plan only gets its tries.
pub fn Diagnosis.count_crash(edit self, situation: Situation) -> Verdict {
  @crashes += 1
  if @crashes < situation.policy.tries { return :undecided }
  @forget_crashes()
  :give_up
}

// The attempt from `start` crashed with nothing kept. `is_direct` says whether the plan is the
// direct one.
pub fn Diagnosis.note_crash(
  edit self,
  start: Int,
  attempt: Report,
  is_direct: Bool,
  situation: Situation,
) -> Verdict {
  if @stage is :pending(probe) and attempt.reached > probe.start {
    @note_headway(probe, attempt, is_direct, situation)
    return :undecided
  }

  stage = @stage
  if @count_crash(situation) is :undecided { return :undecided }
  match stage {
    :short_life => :ask_for_less
    :pending(probe) => {
      @stage = :bad_input(probe.start)
      :give_up
    }
    :not_made | :bad_input(_) => {
      died_at = max(attempt.reached, situation.next())
      if died_at == start or @found_bad(died_at) { return :give_up }
      @probe_input(Probe { start: died_at, age: 2 * attempt.lived }, situation)
      :undecided
    }
  }
}

// A probe can print a buffer's worth that the last attempt lost, and still die on the same input.
// So the first probe is a long one, and if it dies, a second starts halfway through its samples.
// That one would then print nothing.
fn Diagnosis.note_headway(
  edit self,
  probe: Probe,
  attempt: Report,
  is_direct: Bool,
  situation: Situation,
) {
  if probe.age == 0 { return @move_to(:short_life) }

  // A lone line would be printed again, even just before bad input. That's only worth passing for
  // old age if the series needs that very sample next, so that a nearer join may add it.
  is_needed = is_direct and attempt.reached == situation.next() + 1
  half = if attempt.lived == 1 and not is_needed { 0 } else { attempt.lived.ceil_div(2) }
  @probe_input(Probe { start: attempt.reached - half, age: 0 }, situation)
}

fn Diagnosis.probe_input(edit self, probe: Probe, situation: Situation) {
  require probe.start >= situation.next()

  @move_to(:pending(probe))
}

// The probe has survived, so the input isn't bad.
pub fn Diagnosis.note_survival(edit self) { @move_to(:short_life) }

fn Diagnosis.move_to(edit self, stage: Stage) {
  @stage = stage
  @crashes = 0
}

// The plan has changed, and the next one gets its own tries.
pub fn Diagnosis.forget_crashes(edit self) {
  @crashes = 0
  if @stage is :short_life { @stage = :not_made }
}
