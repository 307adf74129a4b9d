// Tries each gap of a finished series in turn.
import tasks
import ./agenda { Agenda }
import ./archive { Draft, Totals }
import ./attempts { Attempt, EndedEarly, Plan }
import ./bad_input { BadInput }
import ./fills { Fill, Obstacle }
import ./planning/planner { Erratic, Planner }
import ./planning/searches { NeverSettled, Stuck }
import ./processor { Interrupted }
import ./series { Batch, Gap, Position }
import ./supervisor { Outcome, Supervisor }

type Filler {
  runner: Supervisor,
  draft: Draft,
  agenda: Agenda,
  plans: Planner,
  position: Position,  // The end of the output that's being followed.
  bad: BadInput = BadInput.new(),
}

// Returns the series' new totals.
pub fn fill_gaps(runner: Supervisor, take draft: Draft) -> Totals {
  position = Position { next: 0, origin: 0, tail: [] }
  var filler = Filler {
    runner,
    agenda: tasks.uncanceled(
      forever,
      () => Agenda.new(draft.read_old_seams(), runner.rule, runner.policy.warm_up),
    ),
    draft,
    plans: Planner.new(runner.policy, runner.rule, position),
    position,
  }

  filler.run() catch e {
    // The draft may be filling the disk. If it can't be removed now, the next run does that.
    tasks.uncanceled(forever, () => filler.draft.settle()) catch _ {}
    fail e
  }

  filler.draft.totals()
}

fn Filler.run(edit self) {
  // A signal mustn't cost the fills that are complete.
  var is_interrupted = false
  @try_each_gap() catch Interrupted(_) { is_interrupted = true }
  tasks.uncanceled(forever, () => @draft.publish())
  if is_interrupted { fail Interrupted {} }
}

fn Filler.try_each_gap(edit self) {
  var obstacle: Obstacle? = none, last_end: Int? = none
  while tasks.uncanceled(forever, () => @agenda.take_gap()) is some(gap) {
    if gap.first < @draft.replaced_to { continue }

    // An extension can leave a gap right after another, which is only more of the same.
    is_continued = gap.first == last_end
    last_end = gap.last + 1
    if not is_continued { obstacle = @try_gap(gap) }
    if obstacle is some(why) and gap.reason is not :skipped {
      @draft.leave(gap, is_continued)
      Log.line("splice: gap {gap.first} {gap.last} {gap.reason} stays: its fill {why}")
    }
  }
}

// Returns why the gap stays, if it does.
fn Filler.try_gap(edit self, gap: Gap) -> Obstacle? {
  claim before Draft.keep(_, _) { last Fill.has_succeeded returned true }

  @position = tasks.uncanceled(forever, () => @draft.begin(gap))
  from = @position.next
  if @bad.good_start(from) is some(start) { @position.origin = max(@position.origin, start) }
  @bad.forget_crashes()
  @plans = @plans.moved_to(@position)
  @agenda.watch_from(@position)
  var fill = Fill.new(gap, @runner.rule, from)

  // A fill has to get through the samples that it joins on, and those that it rejoins on.
  first_needed = @position.tail.first()?.sample else from
  if @bad.end_among(first_needed, gap.last + @runner.rule.agree) is some(bad_to) {
    @stop(edit fill, if from < bad_to { :crash } else { :disagreement }, bad_to)
  }

  while @wants_more(fill) {
    @follow_plan(edit fill) catch EndedEarly(_) { @stop(edit fill, :early_end, Int.max_value()) }
  }

  if fill.has_succeeded() { tasks.uncanceled(forever, () => @draft.keep(fill.rejoin())) }

  if fill.stage is :given_up(:crash | :disagreement) and @bad.last_crash_before(from) is some(at) {
    @search_behind(at)
  }

  if fill.stage is :given_up(obstacle) { obstacle } else { none }
}

// A join crashed at this sample, short of its gap. If that's bad input, the next gaps' joins would
// run into it too, so this finds where it ends.
fn Filler.search_behind(edit self, from: Int) {
  var plans = @plans.moved_to(Position { next: from, origin: from, tail: [] })
  loop {
    plans.forgo_comparison()
    plan = plans.plan()
    if plans.is_skipping() { return @bad.note_search(from, plan.start) }
    outcome = @probe(plan)
    @note(outcome, plan.start)
    if plan.goal is :begin and outcome is :survived(_) { return }
    if replan(@runner, edit plans, edit @bad, outcome) is not none { return }
  }
}

// Runs this plan, but keeps nothing.
fn Filler.probe(self, plan: Plan) -> Outcome {
  var attempt = Attempt.new(Plan { ..plan, goal: :probe }, @runner.rule, plan.start)
  @runner.run(edit attempt, (edit _) => true)
}

fn Filler.note(edit self, outcome: Outcome, start: Int) {
  outcome.log(start)
  if outcome is :crashed(_, report) { @bad.note_crash(start, report.reached) }
}

fn Filler.wants_more(self, fill: Fill) -> Bool {
  fill.stage is :open or (fill.stage is :given_up(_) and @agenda.wants_more())
}

// There will be no more output, and the input is of no use before `bad_to`.
fn Filler.stop(edit self, edit fill: Fill, obstacle: Obstacle, bad_to: Int) {
  fill.give_up(obstacle)
  tasks.uncanceled(forever, () => @agenda.note_dead_end(bad_to))
}

// Makes the next attempt, and learns from it.
fn Filler.follow_plan(edit self, edit fill: Fill) {
  @plans.forgo_comparison()
  var plan = @plans.plan()
  if @plans.is_skipping() {
    @bad.note_search(@position.next, plan.start)
    return @stop(edit fill, :crash, plan.start)
  }

  if plan.goal is :resume(_) {
    fill.give_up(:disagreement)
    @agenda.note_break(is_furthest: plan.start == @bad.good_start(@position.next))
    if not @wants_more(fill) { return }

    // This output is only for the agenda, so it needs no gap before it.
    plan = Plan { start: plan.start, settled: @position.next, goal: :begin }
  }

  outcome = @attempt(plan, edit fill)
  @note(outcome, plan.start)
  if outcome is :crashed(_, _) and @bad.end_among(@position.next, @position.next) is some(bad_to) {
    return @stop(edit fill, :crash, bad_to)
  }

  if @position.next > @plans.position().next { return @plans.note_progress(@position) }
  if replan(@runner, edit @plans, edit @bad, outcome) is some(bad_to) {
    @stop(edit fill, :crash, bad_to)
  }
}

// Learns from an attempt that kept nothing. If the search gives up, returns how far it found no
// start that works.
fn replan(runner: Supervisor, edit plans: Planner, edit bad: BadInput, outcome: Outcome) -> Int? {
  next = plans.position().next
  runner.replan(edit plans, outcome) catch e {
    match e {
      Stuck(_) => {
        bad_to = next + runner.policy.max_skip
        bad.note_stuck(next, bad_to)
        return bad_to
      }
      Erratic(_) | NeverSettled(_) => return next
      Interrupted(interrupted) => fail interrupted
    }
  }

  none
}

fn Filler.attempt(edit self, plan: Plan, edit fill: Fill) -> Outcome {
  var attempt = Attempt.new(plan, @runner.rule, @position.next)
  runner = @runner
  outcome = runner.run(edit attempt, (edit running) => {
    if running.take_batch() is some(batch) {
      tasks.uncanceled(forever, () => @compare(batch, plan.start, edit fill))
    }

    @wants_more(fill)
  })

  if outcome is :finished {
    fill.reach_end(@draft.next_old())
    tasks.uncanceled(forever, () => @agenda.note_dead_end(Int.max_value()))
  }

  outcome
}

// Sets what the attempt from `start` has kept beside the old series.
fn Filler.compare(edit self, batch: Batch, start: Int, edit fill: Fill) {
  if batch.join is some(join) and fill.stage is :open { fill.note_join(join) }
  for record in batch.records {
    if not @wants_more(fill) { break }
    fill.offer(record, @draft.next_old(), start)
    if @draft.next_old() is some(former) and former.sample < record.sample {
      @agenda.note_loss()
      @draft.pass_old(record.sample)
    }

    @agenda.note(record, @draft.next_old(), fill.stage is :open)
    @draft.pass_old(record.sample + 1)
  }

  @draft.add(fill.take_batch())
  @position.advance(batch, @runner.rule.agree)
}
