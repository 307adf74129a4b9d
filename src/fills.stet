// Decides how much of the old series a gap's fill replaces, and whether it may.
import ./attempts { Rule }
import ./records { Record }
import ./series { Gap, Join, Batch }

// Why a gap stays.
pub type Obstacle = nothing_new | loss(Int) | early_end | crash | disagreement

pub Obstacle is Shown {
  fn text(self) -> LogLine {
    match self {
      :nothing_new => "would add no sample"
      :loss(sample) => "would lose sample {sample}"
      :early_end => "would lose samples, as the processor's output now ends before the series does"
      :crash => "would need a crash gap"
      :disagreement => "would need a disagreement gap"
    }
  }
}

pub type Stage =
  | open
  | rejoined(Join)
  | ended  // The processor exited with 0 first.
  | given_up(Obstacle)

// A new record that was kept, and the old series' next record at that point.
spec data Step { record: Record, next_old: Record? }

pub type Fill {
  gap: Gap,
  rule: Rule,
  pub readonly stage: Stage = :open,
  has_added: Bool = false,
  batch: Batch,      // What has been kept, and not yet taken.
  agreed: Size = 0,  // How many consecutive samples after the gap have just agreed.
  agreed_from: Int = 0,
  steps: ProofOnly<List<Step>> = proof_only([]),
}
  // Nothing is kept past an old sample that the processor left out.
  claim every step in @steps {
    if step.next_old is some(former) { former.sample >= step.record.sample }
  }

  // Only a fill that adds a sample replaces anything.
  claim if @stage is :rejoined(_) | :ended { @has_added }
  claim if @has_added {
    any step in @steps { step.next_old?.sample != step.record.sample }
  }

  claim every method except [reach_end] { @stage is not :ended or old @stage is :ended }

  // A rejoin is the last records that were kept, which all follow the gap and agree with the old.
  claim @agreed <= @steps.size and every i in @steps.size - @agreed..@steps.size {
    @steps[i].record.sample > @gap.last
      and @steps[i].next_old is some(former)
      and records.agree(former, @steps[i].record, @rule.tolerance)
  }

  claim if 0 < @agreed <= @steps.size {
    @agreed_from == @steps[@steps.size - @agreed].record.sample
  }
  claim if @stage is :rejoined(join) {
    @agreed == @rule.agree
      and join.agreed == @agreed
      and join.first == @agreed_from
      and join.last == @steps.last()?.record.sample
  }

// `from` is the first sample to be replaced.
pub fn Fill.new(gap: Gap, rule: Rule, from: Int) -> Fill {
  Fill { gap, rule, batch: Batch.new(from) }
}

// Whether what was kept is to replace the old lines.
pub fn Fill.has_succeeded(self) -> Bool {
  claim if result { @has_added and @stage is not :open }

  @stage is :rejoined(_) | :ended
}

pub fn Fill.rejoin(self) -> Join? {
  if @stage is :rejoined(join) { join } else { none }
}

// Lists this join before the records that are offered next.
pub fn Fill.note_join(edit self, join: Join) {
  require @batch.is_empty()

  @batch = Batch.after_join(@batch.next, join)
}

// Takes the next new record, from the attempt that began at `start`. `next_old` is the old series'
// first record after those that have been offered.
pub fn Fill.offer(edit self, record: Record, next_old: read Record?, start: Int) {
  // Nothing is kept after the rejoin.
  claim if old @stage is not :open { identical(self, old self) }

  // Before it, each record is kept just as it came, unless a sample has been lost.
  claim if old @stage is :open and (next_old?.sample else record.sample) >= record.sample {
    identical(@batch.records, old @batch.records + [record])
      and identical(@steps, old @steps + [Step { record, next_old }])
  } else {
    identical(@batch, old @batch) and (old @stage is not :open or @stage is :given_up(_))
  }

  if @stage is not :open { return }
  if next_old is some(former) and former.sample < record.sample {
    return @give_up(:loss(former.sample))
  }

  @batch.keep(record, :skipped)
  @steps = proof_only(@steps + [Step { record, next_old }])
  if next_old?.sample != record.sample { @has_added = true }
  agrees = next_old is some(former) and records.agree(former, record, @rule.tolerance)
  @agreed = if agrees and record.sample > @gap.last { @agreed + 1 } else { 0 }
  if @agreed == 1 { @agreed_from = record.sample }
  if @agreed == @rule.agree {
    join = Join { first: @agreed_from, last: record.sample, agreed: @agreed, start }
    @stage = if @has_added { :rejoined(join) } else { :given_up(:nothing_new) }
  }
}

// Call this when the processor has exited with success, and all its records have been offered.
pub fn Fill.reach_end(edit self, next_old: read Record?) {
  // The output only replaces the rest of the series if there's no more of that.
  claim if old @stage is :open and @has_succeeded() { next_old is none }

  if next_old is some(former) { return @give_up(:loss(former.sample)) }
  if @stage is :open {
    @stage = if @has_added { :ended } else { :given_up(:nothing_new) }
  }
}

// The first obstacle is the one that's reported.
pub fn Fill.give_up(edit self, obstacle: Obstacle) {
  if @stage is :open { @stage = :given_up(obstacle) }
}

// Returns what has been kept since the last call.
pub fn Fill.take_batch(edit self) -> Batch {
  following = Batch.new(@batch.next)
  replace(edit @batch, following)
}
