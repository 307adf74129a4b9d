// Decides how much of the old series a gap's fill replaces, and whether it may.
import ./attempts { Rule }
import ./records { Record }
import ./series { Gap, Join, Stretch }

// Why a gap stays.
pub type Obstacle = nothing_new | loss(Int) | early_end | crash | disagreement

pub Obstacle is Shown {
  fn text(self) -> LogLine {
    match self {
      :nothing_new => "would add no sample"
      :loss(sample) => "would lose sample {sample}"
      :early_end => "would lose samples, as the processor's output now ends before the series does"
      :crash => "would need a crash gap"
      :disagreement => "would need a disagreement gap"
    }
  }
}

pub type Stage =
  | open
  | rejoined(Join)
  | ended  // The processor exited with 0 first.
  | given_up(Obstacle)

pub type Fill {
  gap: Gap,
  rule: Rule,
  pub readonly stage: Stage = :open,
  has_added: Bool = false,
  stretch: Stretch,  // What has been kept, and not yet taken.
  agreed: Size = 0,  // How many consecutive samples after the gap have just agreed.
  agreed_from: Int = 0,
}

// `from` is the first sample to be replaced.
pub fn Fill.new(gap: Gap, rule: Rule, from: Int) -> Fill {
  Fill { gap, rule, stretch: Stretch.new(from) }
}

// Whether what was kept is to replace the old lines.
pub fn Fill.has_succeeded(self) -> Bool { @stage is :rejoined(_) | :ended }

pub fn Fill.rejoin(self) -> Join? {
  if @stage is :rejoined(join) { join } else { none }
}

// Lists this join before the records that are offered next.
pub fn Fill.note_join(edit self, join: Join) {
  require @stretch.is_empty()

  @stretch = Stretch.after_join(@stretch.next, join)
}

// Takes the next new record, from the attempt that began at `start`. `next_old` is the old series'
// first record after those that have been offered.
pub fn Fill.offer(edit self, record: Record, next_old: read Record?, start: Int) {
  if @stage is not :open { return }
  if next_old is some(former) and former.sample < record.sample {
    return @give_up(:loss(former.sample))
  }

  @stretch.keep(record, :skipped)
  if next_old?.sample != record.sample { @has_added = true }
  agrees = next_old is some(former) and records.agree(former, record, @rule.tolerance)
  @agreed = if agrees and record.sample > @gap.last { @agreed + 1 } else { 0 }
  if @agreed == 1 { @agreed_from = record.sample }
  if @agreed == @rule.agree {
    join = Join { first: @agreed_from, last: record.sample, agreed: @agreed, start }
    @stage = if @has_added { :rejoined(join) } else { :given_up(:nothing_new) }
  }
}

// Call this when the processor has exited with success, and all its records have been offered.
pub fn Fill.reach_end(edit self, next_old: read Record?) {
  if next_old is some(former) { return @give_up(:loss(former.sample)) }
  if @stage is :open {
    @stage = if @has_added { :ended } else { :given_up(:nothing_new) }
  }
}

// The first obstacle is the one that's reported.
pub fn Fill.give_up(edit self, obstacle: Obstacle) {
  if @stage is :open { @stage = :given_up(obstacle) }
}

// Returns what has been kept since the last call.
pub fn Fill.take_stretch(edit self) -> Stretch {
  following = Stretch.new(@stretch.next)
  replace(edit @stretch, following)
}
