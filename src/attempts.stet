// Decides what to keep from one run of the processor.
//
// Every attempt drops its warm-up, and then gathers a window of `agree` records. What happens when
// the window is full depends on the attempt's goal.
import ./ages { Age }
import ./records { Record }
import ./series { Join, Reason, Batch }

pub type Count = Int where 1 <= it <= 1 << 56

// What it takes to join two attempts.
pub data Rule { agree: Count, tolerance: F64 }

// Whether these agree, record for record.
pub fn Rule.accepts(self, a: [Record], b: [Record]) -> Bool {
  claim result
    == (a.size == b.size and every i in 0..a.size { records.agree(a[i], b[i], @tolerance) })

  if a.size != b.size { return false }
  for i, record in a {
    if not records.agree(record, b[i], @tolerance) { return false }
  }

  true
}

// Whether a series of this many samples, or an attempt that printed this many lines, shows that the
// processor can be joined. That takes a sample of warm-up, a window, a sample to add, and the line
// that a crash loses.
pub fn Rule.is_within_reach(self, samples: Int, printed: Int) -> Bool {
  samples >= @agree + 2 or printed >= @agree + 3
}

pub type Goal =
  // Carry on the series, if the window agrees with its last records.
  | join(tail: List<Record>)
  // Begin the series. Nothing is kept until the window is full, so that a later attempt has enough
  // to agree with.
  | begin
  // Do the same after a gap. `witness` is the window that another start gave, if there was one.
  | resume(witness: List<Record>?)
  // Carry on straight after a crash gap that ended the series, if the window agrees with the one
  // that another start gave.
  | follow(witness: List<Record>)
  // Keep nothing, and only find out whether the processor can begin here.
  | probe
  // Do the same, and find where to start a witness that's `head_start` samples younger.
  | measure(head_start: Int)
  // Keep nothing, and give the window at just these samples, for comparing with another start's.
  | witness

// The processor is started at `start`, and is warming up until `settled`. To probe or to measure,
// it goes on past that for as long as any holes that it meets.
pub data Plan { start: Int, settled: Int, goal: Goal }

pub type Stage = warming_up | keeping | disagreed | survived

// What an attempt that added nothing showed of the processor.
pub data Report {
  reached: Int,          // The sample after its last whole record, or its start if it had none.
  lived: Size = 0,       // Its age, up to the end of its window.
  holes: Int = 0,        // How many samples of its warm-up were holes.
  early_holes: Int = 0,  // How many of those were in its head start.
  printed: Int = 0,      // How many lines it's known to have printed.
  window: List<Record> = [],
} where holes >= 0

// An older processor is reported as this old, which leaves the planner room to multiply.
const max_age = 1 << 55

// The processor exited with success before it got back to the end of the series.
pub data EndedEarly {}

pub EndedEarly is Shown {
  fn text(self) -> LogLine { "the processor's output now ends before the series does" }
}

spec fn all_agree(tail: [Record], window: [Record], rule: Rule) -> Bool {
  tail.size == rule.agree
    and window.size == rule.agree
    and every i in 0..rule.agree { records.agree(tail[i], window[i], rule.tolerance) }
}

pub type Attempt {
  pub readonly plan: Plan,
  pub readonly rule: Rule,
  pub readonly stage: Stage = :warming_up,
  window: List<Record> = [],
  age: Age,
  holes: Int = 0,
  early_holes: Int = 0,
  offered: Int = 0,
  has_ended: Bool = false,
  pub readonly batch: Batch,              // What has been kept, and not yet taken.
  reached: Int,                           // The input is known to have the samples before this one.
  pub readonly began_at: ProofOnly<Int>,  // Where its first batch begins.
}
  // Nothing from the warm-up is kept.
  claim every record in @window { record.sample >= @plan.settled }
  claim every record in @batch.records { record.sample >= @plan.settled }

  // An attempt that has to join adds nothing unless its whole window agreed with the series.
  claim @stage is :keeping or @batch.is_empty()
  claim if @plan.goal is :join(tail) and @stage is :keeping { all_agree(tail, @window, @rule) }

  // One that's only a trial keeps nothing.
  claim if @plan.goal is :probe | :measure(_) | :witness { @stage is not :keeping }

  // A join is listed just once, with the first samples that it adds.
  claim (@batch.join is not none)
    == (@plan.goal is :join(_) and @stage is :keeping and @batch.from == @began_at)
  claim @batch.from == @began_at or (@stage is :keeping and @batch.from > @began_at)

  // What's listed is the window that agreed.
  claim if @batch.join is some(join) {
    join.agreed == @rule.agree
      and join.first == @window.first()?.sample
      and join.last == @window.last()?.sample
      and join.start == @plan.start
  }

  // Values only follow a crash gap if another start gave them too.
  claim every gap in @batch.gaps {
    if gap.reason is :crash {
      @plan.goal is :resume(some(witness))
        and witness.size == @window.size
        and every i in 0..@window.size { records.agree(witness[i], @window[i], @rule.tolerance) }
    }
  }

  // That goes for one that an earlier run ended the series with.
  claim if @plan.goal is :follow(witness) and @stage is :keeping {
    witness.size == @window.size
      and every i in 0..@window.size { records.agree(witness[i], @window[i], @rule.tolerance) }
  }

  // A restart that wasn't joined is never passed off as samples that the processor left out.
  claim if @plan.goal is :resume(_) and @stage is :keeping and not @window.is_empty() {
    @batch.next > @began_at
      and every gap in @batch.gaps { gap.first != @began_at or gap.reason is not :skipped }
  }

  claim @holes >= 0
  claim every method {
    @began_at == old @began_at and identical(@plan, old @plan) and identical(@rule, old @rule)
  }

  claim every method except [take_batch] { @batch.from == old @batch.from }

// `next` is the first sample that the series doesn't account for.
pub fn Attempt.new(take plan: Plan, rule: Rule, next: Int) -> Attempt {
  Attempt {
    reached: plan.start,
    age: Age.new(plan.start),
    plan,
    rule,
    batch: Batch.new(next),
    began_at: proof_only(next),
  }
}

pub fn Attempt.wants_more(self) -> Bool { @stage is :warming_up | :keeping }

pub fn Attempt.report(self) -> Report {
  Report {
    reached: @reached,
    lived: min(@age.samples, max_age),
    holes: @holes,
    early_holes: @early_holes,
    // Until the end, a record is only offered once another line has followed it.
    printed: if @has_ended or @offered == 0 { @offered } else { @offered + 1 },
    window: @window,
  }
}

// Takes the processor's next whole record. Their sample numbers have to increase.
pub fn Attempt.offer(edit self, take record: Record) {
  // The window is consecutive: it can't pass over a record that would disagree.
  claim if old @stage is :warming_up
      and (old record).sample
        >= @plan.settled + if @plan.goal is :probe | :measure(_) { @holes } else { 0 } {
    identical(@window, old @window + [old record])
  }

  // After the window, each record is kept just as it came.
  claim if old @stage is :keeping and (old record).sample >= @plan.settled {
    identical(@batch.records, old @batch.records + [old record])
  }

  if @stage is :warming_up { @grow_older(record.sample) }
  @offered += 1
  @reached = record.sample + 1
  if record.sample < @plan.settled { return }
  match @stage {
    :warming_up => {
      if @plan.goal is :probe | :measure(_) and record.sample - @holes < @plan.settled { return }
      @window.push(record)
      if @window.size == @rule.agree { @judge_window() }
    }
    :keeping => @batch.keep(record, :skipped)
    :disagreed | :survived => {}
  }
}

fn Attempt.grow_older(edit self, sample: Int) {
  is_early = @plan.goal is :measure(head_start) and @age.samples <= head_start
  @age.reach(sample)
  if not @window.is_empty() { return }
  @holes = @age.holes
  if is_early { @early_holes = @age.holes }
}

fn Attempt.judge_window(edit self) {
  require @stage is :warming_up
  claim identical(@window, old @window) and identical(@plan, old @plan)

  // A window that agrees is never turned down.
  claim if @plan.goal is :join(tail) and all_agree(tail, @window, @rule) { @stage is :keeping }

  // A new segment begins with its window, and a join doesn't repeat it.
  claim if @plan.goal is :begin | :resume(_) or (@plan.goal is :follow(_) and @stage is :keeping) {
    identical(@batch.records, @window)
  } else {
    @batch.records.is_empty()
  }

  match @plan.goal {
    :join(tail) => if @window.size == @rule.agree and @rule.accepts(tail, @window) {
      first = tail[0].sample
      last = tail[tail.size - 1].sample
      join = Join { first, last, agreed: tail.size, start: @plan.start }
      @batch = Batch.after_join(@batch.next, join)
      @stage = :keeping
    } else {
      @stage = :disagreed
    }
    :follow(witness) if not @rule.accepts(witness, @window) => @stage = :disagreed
    :begin | :resume(_) | :follow(_) => {
      reason = @gap_reason()
      @stage = :keeping
      for i, record in @window {
        @batch.keep(record, if i == 0 { reason } else { :skipped })
      }
    }
    :probe | :measure(_) | :witness => @stage = :survived
  }
}

// Why the samples before a new segment are missing. series.Position says what a segment is.
fn Attempt.gap_reason(self) -> Reason {
  match @plan.goal {
    :resume(some(witness)) if @rule.accepts(witness, @window) => :crash
    :resume(_) => :disagreement
    :begin | :join(_) | :follow(_) | :probe | :measure(_) | :witness => :skipped
  }
}

// Call this when the processor has exited with success, and all its records have been offered.
pub fn Attempt.reach_end(edit self) {
  @has_ended = true
  if @stage is not :warming_up { return }

  // A witness may be started too near the end to print anything.
  if max(@plan.start, @reached) < @batch.next and @plan.goal is not :witness { fail EndedEarly {} }

  @judge_window()

  // If the input ended during the warm-up, the series ends with a gap.
  if @plan.goal is :begin | :resume(_) and @reached > @batch.next {
    @batch.skip_to(@reached, @gap_reason())
  }
}

// Returns what has been added to the series since the last call, if anything has.
pub fn Attempt.take_batch(edit self) -> Batch? {
  claim (result is none) == (old @batch).is_empty()
  claim if result is some(taken) {
    identical(taken, old @batch) and @batch.from == taken.next
  } else {
    identical(self, old self)
  }

  if @batch.is_empty() { return none }
  following = Batch.new(@batch.next)
  replace(edit @batch, following)
}
