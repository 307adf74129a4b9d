// Tries each gap of a finished series in turn.
import tasks
import ./agenda { Agenda }
import ./archive { Draft, Totals }
import ./attempts { Attempt, Count, EndedEarly, Plan }
import ./bad_input { BadInput }
import ./fills { Fill, Obstacle }
import ./planning/planner { Erratic, Planner }
import ./planning/searches { NeverSettled, Stuck }
import ./processor { Interrupted }
import ./series { Batch, Gap, Position }
import ./supervisor { Outcome, Supervisor }

type Filler {
  runner: Supervisor,
  draft: Draft,
  agenda: Agenda,
  warm_up: Count,  // As the earlier gaps have left it.
  bad: BadInput = BadInput.new(),
}

// Returns the series' new totals.
pub fn fill_gaps(runner: Supervisor, take draft: Draft) -> Totals {
  var filler = Filler {
    runner,
    agenda: tasks.uncanceled(
      forever,
      () => Agenda.new(draft.read_old_seams(), runner.rule, runner.policy.warm_up),
    ),
    draft,
    warm_up: runner.policy.warm_up,
  }

  filler.run() catch e {
    // The draft may be filling the disk. If it can't be removed now, the next run does that.
    tasks.uncanceled(forever, () => filler.draft.settle()) catch _ {}
    fail e
  }

  filler.draft.totals()
}

fn Filler.run(edit self) {
  // A signal mustn't cost the fills that are complete.
  var is_interrupted = false
  @try_each_gap() catch Interrupted(_) { is_interrupted = true }
  tasks.uncanceled(forever, () => @draft.publish())
  if is_interrupted { fail Interrupted {} }
}

fn Filler.try_each_gap(edit self) {
  var obstacle: Obstacle? = none, last_end: Int? = none
  while tasks.uncanceled(forever, () => @agenda.take_gap()) is some(gap) {
    if gap.first < @draft.replaced_to { continue }

    // An extension can leave a gap right after another, which is only more of the same.
    is_continued = gap.first == last_end
    last_end = gap.last + 1
    if not is_continued { obstacle = @try_gap(gap) }
    if obstacle is some(why) and gap.reason is not :skipped {
      @draft.leave(gap, is_continued)
      Log.line("splice: gap {gap.first} {gap.last} {gap.reason} stays: its fill {why}")
    }
  }
}

// Returns why the gap stays, if it does.
fn Filler.try_gap(edit self, gap: Gap) -> Obstacle? {
  claim before Draft.keep(_, _) { last Fill.has_succeeded returned true }

  var position = tasks.uncanceled(forever, () => @draft.begin(gap))
  from = position.next
  if @bad.good_start(from) is some(start) { position.origin = max(position.origin, start) }
  @bad.forget_crashes()
  @agenda.watch_from(position)
  var fill = Fill.new(gap, @runner.rule, from)

  // A fill has to get through the samples that it joins on, and those that it rejoins on.
  first_needed = position.tail.first()?.sample else from
  if @bad.end_among(first_needed, gap.last + @runner.rule.agree) is some(bad_to) {
    @stop(edit fill, if from < bad_to { :crash } else { :disagreement }, bad_to)
  }

  var plans = Planner.for_fill(@runner.policy, @runner.rule, position, @warm_up)
  while @wants_more(fill) {
    {
      if @make_move(edit plans, edit fill) is some(bad_to) { @stop(edit fill, :crash, bad_to) }
    } catch EndedEarly(_) {
      @stop(edit fill, :early_end, Int.max_value())
    }
  }

  @warm_up = plans.trusted_warm_up()
  if fill.has_succeeded() { tasks.uncanceled(forever, () => @draft.keep(fill.rejoin())) }

  // A join crashed short of this gap. If that's bad input, the next gaps' joins would run into it
  // too, so a survey finds where it ends. Its attempts keep nothing, and leave the fill alone.
  if fill.stage is :given_up(:crash | :disagreement) and @bad.last_crash_before(from) is some(at) {
    var survey = Planner.for_survey(@runner.policy, @runner.rule, at, @warm_up)
    while @make_move(edit survey, edit fill) is none {}
  }

  if fill.stage is :given_up(obstacle) { obstacle } else { none }
}

fn Filler.wants_more(self, fill: Fill) -> Bool {
  fill.stage is :open or (fill.stage is :given_up(_) and @agenda.wants_more())
}

// There will be no more output, and the input is of no use before `bad_to`.
fn Filler.stop(edit self, edit fill: Fill, obstacle: Obstacle, bad_to: Int) {
  fill.give_up(obstacle)
  tasks.uncanceled(forever, () => @agenda.note_dead_end(bad_to))
}

// Makes the planner's next move, and learns from it. Once it has no more, returns how far the input
// is of no use.
fn Filler.make_move(edit self, edit plans: Planner, edit fill: Fill) -> Int? {
  from = plans.position().next
  plan = match take plans.next_move() {
    :attempt(plan) => plan
    :unjoinable(start) => {
      fill.give_up(:disagreement)
      @agenda.note_break(is_furthest: start == @bad.good_start(from))
      if not @wants_more(fill) { return none }

      // This output is only for the agenda to watch, so it needs no gap before it.
      Plan { start, settled: from, goal: :begin }
    }
    :good_from(start) => {
      @bad.note_search(from, start)
      return start
    }
  }

  var position = copy plans.position()
  outcome = @attempt(plan, edit position, edit fill)
  outcome.log(plan.start)
  if outcome is :crashed(_, report) {
    @bad.note_crash(plan.start, report.reached)

    // The output may have got as far as input that an earlier search found bad.
    if plan.goal is not :probe and @bad.end_among(position.next, position.next) is some(bad_to) {
      return bad_to
    }
  }

  if position.next == from { return @replan(edit plans, outcome) }
  plans.note_progress(position)
  none
}

// Learns from an attempt that kept nothing. If the search gives up, returns how far it found no
// start that works.
fn Filler.replan(edit self, edit plans: Planner, outcome: Outcome) -> Int? {
  next = plans.position().next
  @runner.replan(edit plans, outcome) catch e {
    match e {
      Stuck(_) => {
        bad_to = next + @runner.policy.max_skip
        @bad.note_stuck(next, bad_to)
        return bad_to
      }
      Erratic(_) | NeverSettled(_) => return next
      Interrupted(interrupted) => fail interrupted
    }
  }

  none
}

// Moves `position` to the end of what the attempt keeps.
fn Filler.attempt(edit self, plan: Plan, edit position: Position, edit fill: Fill) -> Outcome {
  var attempt = Attempt.new(plan, @runner.rule, position.next)
  runner = @runner
  outcome = runner.run(edit attempt, (edit running) => {
    batch = running.take_batch() else return true
    tasks.uncanceled(forever, () => @compare(batch, plan.start, edit fill))
    position.advance(batch, runner.rule.agree)
    @wants_more(fill)
  })

  if outcome is :finished {
    fill.reach_end(@draft.next_old())
    tasks.uncanceled(forever, () => @agenda.note_dead_end(Int.max_value()))
  }

  outcome
}

// Sets what the attempt from `start` has kept beside the old series.
fn Filler.compare(edit self, batch: Batch, start: Int, edit fill: Fill) {
  if batch.join is some(join) and fill.stage is :open { fill.note_join(join) }
  for record in batch.records {
    if not @wants_more(fill) { break }
    fill.offer(record, @draft.next_old(), start)
    if @draft.next_old() is some(former) and former.sample < record.sample {
      @agenda.note_loss()
      @draft.pass_old(record.sample)
    }

    @agenda.note(record, @draft.next_old(), fill.stage is :open)
    @draft.pass_old(record.sample + 1)
  }

  @draft.add(fill.take_batch())
}
