// Plans the attempts that carry on from the end of the series, without skipping any input.
//
// A restart backs up further each time that it disagrees, and less far if the processor doesn't
// live long enough. Once no restart is going to agree, the series goes on after a disagreement gap.
import ../attempts { Count, Goal, Plan, Report }
import ./situations { Situation }

// A processor is always joined if it prints this many times what it needs to settle and agree.
const life_margin = 4

pub type Joiner {
  // How much further than the warm-up this join has to back up, because of holes.
  detour: Int = 0,
  // The starts that have disagreed with the series, nearest first.
  disagreeing_starts: List<Int> = [],
  // How old the last of those was by then.
  age_at_disagreement: Size = 0,
  // Where to go on from, once no restart is going to agree.
  unjoinable_start: Int? = none,
}

pub fn Joiner.new() -> Joiner { Joiner {} }

// This is the "direct plan" that the other jobs speak of.
pub fn Joiner.plan(self, situation: Situation) -> Plan {
  position = situation.position
  next = position.next
  if position.ending is not :sample {
    // The disagreement has been declared already.
    return Plan { start: @unjoinable_start else position.origin, settled: next, goal: :begin }
  }

  opening: Goal = if situation.aim is :survey { :probe } else { :begin }
  first = position.tail.first() else return Plan { start: next, settled: next, goal: opening }
  if @unjoinable_start is some(start) {
    return Plan { start, settled: next + 1, goal: :resume(none) }
  }

  // The segment has no history before its origin, and what's there may crash the processor.
  start = max(position.origin, first.sample - @distance(situation))
  Plan { start, settled: first.sample, goal: :join(position.tail) }
}

// How far before the overlap a join starts.
fn Joiner.distance(self, situation: Situation) -> Int {
  min(situation.warm_up + @detour, situation.policy.max_warm_up)
}

fn Joiner.back_up_by(edit self, distance: Count, edit situation: Situation) {
  situation.warm_up = min(situation.warm_up, distance)
  @detour = distance - situation.warm_up
}

pub fn Joiner.note_disagreement(edit self, attempt: Report, edit situation: Situation) {
  start = @plan(situation).start
  @disagreeing_starts.push(start)
  @age_at_disagreement = attempt.lived
  distance = @distance(situation)
  limit = situation.policy.max_warm_up
  if start == situation.position.origin or distance == limit {
    return @go_on_unjoined(start, edit situation)
  }

  // The distance doubles, but only the samples that it had are known to be too few.
  further = min(2 * distance, limit)
  situation.warm_up = max(situation.warm_up, min(2 * max(distance - attempt.holes, 0), further))
  @back_up_by(further, edit situation)
}

fn Joiner.go_on_unjoined(edit self, start: Int, edit situation: Situation) {
  // A longer warm-up didn't help, so it mustn't slow later joins or widen later gaps.
  @unjoinable_start = start
  situation.warm_up = situation.trusted_warm_up
}

// Moves on to a plan that needs a shorter life. Returns false if there's none.
pub fn Joiner.ask_for_less(edit self, life: Int, edit situation: Situation) -> Bool {
  plan = @plan(situation)
  if @disagreeing_starts.is_empty() and situation.position.ending is :sample {
    return situation.shorten_warm_up(plan, life)
  }

  // A hole in the input can leave room for a much longer warm-up between the two.
  too_far = plan.start
  if plan.goal is :join(_)
      and @disagreeing_starts.last() is some(too_near)
      and life_margin * @age_at_disagreement < life
      and too_near - too_far > 1 {
    @back_up_by(plan.settled - (too_far + (too_near - too_far) / 2), edit situation)
    return true
  }

  if too_far >= situation.next() { return false }
  halfway = too_far + (situation.next() - too_far).ceil_div(2)
  nearer = @disagreeing_starts.last_where(start => start > too_far) else halfway
  @go_on_unjoined(nearer, edit situation)
  true
}
