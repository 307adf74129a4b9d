// Runs one attempt after another, until the series is complete.
import tasks
import ./archive { Archive }
import ./attempts { Attempt, Plan, Report, Rule }
import ./planning/planner { Planner }
import ./planning/situations { Policy }
import ./processor { Interrupted, Processor }
import ./series { Position }

pub data Supervisor { processor: Processor, rule: Rule, policy: Policy, pause: Duration }

pub type Outcome =
  | finished
  | not_wanted  // The caller had seen enough of what the attempt was keeping.
  | crashed(LogLine, Report)
  | disagreed(Report)
  | survived(Report)

// Why the processor may be at fault, and not its input.
type Doubt = silent | never_joinable(agree: Int)

Doubt is Shown {
  fn text(self) -> LogLine {
    match self {
      :silent => "printed nothing"
      :never_joinable(agree) => "never printed enough to be joined with --agree {agree}"
    }
  }
}

pub type NotSeenToWork { doubts: List<Doubt> }

pub NotSeenToWork is Shown {
  fn text(self) -> LogLine {
    var line: LogLine = "the processor "
    for i, doubt in @doubts {
      if i > 0 { line.add(", and has ") }
      line.add(doubt.text())
    }

    line
  }
}

pub fn Supervisor.complete(self, edit output: Archive) {
  claim before Archive.finish(_) { last Supervisor.attempt returned :finished }
  claim stays_finished(old output, output)

  var plans = Planner.new(@policy, @rule, output.position()), most_printed = 0
  loop {
    plan = plans.plan()
    if plans.is_skipping() { @check_seen_to_work(plan, output, most_printed) }
    next_before = output.next()
    outcome = @attempt(plan, plans.origin(), proof_only(plans.position()), edit output)
    if outcome is :crashed(_, report) | :disagreed(report) | :survived(report) {
      most_printed = max(most_printed, report.printed)
    }

    if outcome is :finished { return output.finish() }
    outcome.log(plan.start)
    if output.next() > next_before {
      output.save()
      plans.note_progress(output.position())
    } else {
      @replan(edit plans, outcome)
    }
  }
}

// Refuses a plan that skips bad input, if the processor may be to blame. `most_printed` is the most
// lines that any attempt of this run has printed.
fn Supervisor.check_seen_to_work(self, plan: Plan, output: Archive, most_printed: Int) {
  var doubts = List<Doubt>()
  if output.is_finished() and most_printed == 0 and plan.start > output.next() {
    doubts.push(:silent)
  }

  if not @rule.is_within_reach(output.totals().samples, most_printed) {
    doubts.push(:never_joinable(@rule.agree))
  }

  if not doubts.is_empty() { fail NotSeenToWork { doubts } }
}

pub fn Outcome.log(self, start: Int) {
  match self {
    :crashed(how, _) => Log.line("splice: the attempt from sample {start} {how}")
    :disagreed(_) => Log.line("splice: the attempt from sample {start} disagreed with the series")
    :finished | :not_wanted | :survived(_) => {}
  }
}

// Learns from an attempt that kept nothing.
pub fn Supervisor.replan(self, edit plans: Planner, outcome: Outcome) {
  match outcome {
    :crashed(_, report) => {
      plans.note_crash(report)
      if plans.is_retrying() and tasks.sleep(@pause) is not :woke { fail Interrupted {} }
    }
    :disagreed(report) => plans.note_disagreement(report)
    :survived(report) => plans.note_survival(report)
    :finished | :not_wanted => {}
  }
}

fn Supervisor.attempt(
  self,
  plan: Plan,
  origin: Int,
  position: ProofOnly<Position>,
  edit output: Archive,
) -> Outcome {
  proved require output.is_at(position)
  proved require if plan.goal is :join(tail) {
    tail.last() is some(last) and last.sample + 1 == output.next()
  } else {
    output.is_empty() or plan.settled > output.next() or position.ending is not :sample
  }

  // Each batch begins where the last one ended, so what holds of one holds of them all together.
  claim before Archive.add(so_far, batch, _) { batch.from == so_far.next() }

  // Two attempts' samples never touch, unless a join is listed between them.
  claim before Archive.add(_, batch, _) {
    (old output).is_empty()
      or batch.join is not none
      or (position.tail.last() is some(last)
        and every record in batch.records { record.sample > last.sample + 1 })
  }

  // A join that's listed ends at the series' last sample, and says where the processor was started.
  claim before Archive.add(_, batch, _) {
    if batch.join is some(join) {
      batch.from == (old output).next()
        and join.last + 1 == batch.from
        and join.agreed == @rule.agree
        and join.start == plan.start
    }
  }

  // Nothing is written past a finished series until a checkpoint lets the next run remove it.
  claim before Archive.add(so_far, _, _) { not so_far.is_sealed() }

  claim before Processor.launch(_, start) { start == plan.start }

  // Only a processor that got to the end of its input finishes the series.
  claim if succeeds and result is :finished { Processor.follow returned :finished }

  claim stays_finished(old output, output)
  claim if succeeds { has_only_grown(old output, output) }
  claim if succeeds and result is :disagreed(_) | :survived(_) {
    output.next() == (old output).next()
  }

  var attempt = Attempt.new(plan, @rule, output.next())
  @run(edit attempt, (edit running) => {
    invariant identical(attempt.plan, plan) and attempt.rule.agree == @rule.agree
    invariant attempt.began_at == (old output).next()
    invariant attempt.batch.from == output.next() and has_only_grown(old output, output)
    invariant stays_finished(old output, output)

    prove identical(running.plan, plan) and running.began_at == (old output).next()
    prove if not (old output).is_empty() and running.batch.join is none {
      position.tail.last() is some(last)
        and every record in running.batch.records { record.sample > last.sample + 1 }
    }

    prove if running.batch.join is some(join) {
      running.batch.from == (old output).next()
        and join.last + 1 == running.batch.from
        and join.agreed == @rule.agree
        and join.start == plan.start
    }

    store(edit running, origin, edit output)
    output.save_if_due()
    true
  })
}

// Runs the processor once, and offers its records to this attempt. Whenever output has come,
// `collect` takes what the attempt has kept, and returns whether it wants more.
pub fn Supervisor.run<E>(
  self,
  edit attempt: Attempt,
  collect: fn(edit Attempt) -> Bool fails E,
) -> Outcome {
  end = @processor.run(attempt.plan.start, (take whole) => {
    for record in take whole { attempt.offer(record) }
    collect(edit attempt) and attempt.wants_more()
  })

  if end is :crashed(how, has_printed) {
    // The crash may have lost the only line, which still shows that the processor isn't silent.
    var report = attempt.report()
    if has_printed { report.printed = max(report.printed, 1) }
    return :crashed(how, report)
  }

  if end is :finished {
    attempt.reach_end()
    _ = collect(edit attempt)
  }

  match attempt.stage {
    :keeping => if end is :finished { :finished } else { :not_wanted }
    :disagreed => :disagreed(attempt.report())
    :survived => :survived(attempt.report())
    :warming_up => panic("an attempt that didn't crash has had its window judged")
  }
}

spec fn has_only_grown(was: Archive, now: Archive) -> Bool {
  now.next() > was.next() or (now.next() == was.next() and now.is_empty() == was.is_empty())
}

// However an extension ends, a finished series is still finished unless it has grown.
spec fn stays_finished(was: Archive, now: Archive) -> Bool {
  now.next() > was.next()
    or (now.next() == was.next() and (now.is_finished() or not was.is_finished()))
}

fn store(edit attempt: Attempt, origin: Int, edit output: Archive) {
  claim stays_finished(old output, output)

  batch = attempt.take_batch() else return

  // A signal mustn't come between a batch's seams and its samples.
  tasks.uncanceled(forever, () => {
    was_finished = output.is_finished()
    if was_finished { output.begin_extension() }
    output.add(batch, origin)
    if was_finished { output.save() }
  })
}
