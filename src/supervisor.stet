// Runs one attempt after another, until the series is complete.
import tasks
import ./archive { Archive }
import ./attempts { Attempt, Plan, Report, Rule }
import ./planner { Planner, Policy }
import ./processor { Interrupted, Processor }

pub data Supervisor { processor: Processor, rule: Rule, policy: Policy, pause: Duration }

type Outcome = finished | crashed(LogLine, Report) | disagreed(Report) | survived(Report)

pub fn Supervisor.complete(self, edit output: Archive) {
  var plans = Planner.new(@policy, output.position())
  loop {
    plan = plans.plan()
    next_before = output.next()
    match @attempt(plan, plans.origin(), edit output) {
      :finished => return output.finish()
      :crashed(how, report) => {
        Log.line("splice: the attempt from sample {plan.start} {how}")
        if output.next() > next_before {
          output.save()
          plans.note_progress(output.position())
        } else {
          plans.note_crash(report)
          if plans.crashes > 0 and tasks.sleep(@pause) is not :woke { fail Interrupted {} }
        }
      }
      :disagreed(report) => {
        Log.line("splice: the attempt from sample {plan.start} disagreed with the series")
        plans.note_disagreement(report.lived)
      }
      :survived(report) => plans.note_survival(report, @rule)
    }
  }
}

fn Supervisor.attempt(self, plan: Plan, origin: Int, edit output: Archive) -> Outcome {
  var attempt = Attempt.new(plan, @rule, output.next())
  end = @processor.run(plan.start, (take whole) => {
    for record in take whole { attempt.offer(record) }
    store(edit attempt, origin, edit output)
    output.save_if_due()
    attempt.wants_more()
  })

  if end is :crashed(how) { return :crashed(how, attempt.report()) }
  if end is :finished {
    attempt.reach_end()
    store(edit attempt, origin, edit output)
  }

  match attempt.stage {
    :keeping => :finished
    :disagreed => :disagreed(attempt.report())
    :survived => :survived(attempt.report())
    :warming_up => panic("an attempt that didn't crash has had its window judged")
  }
}

fn store(edit attempt: Attempt, origin: Int, edit output: Archive) {
  stretch = attempt.take_stretch() else return

  // A signal mustn't come between a stretch's seams and its samples.
  tasks.uncanceled(forever, () => output.add(stretch, origin))
}
