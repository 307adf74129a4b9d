// Decides how much of the old series a gap's fill replaces, and whether it may.
import ./attempts { Rule }
import ./records { Record }
import ./series { Gap, Join, Stretch }

pub type Stage =
  | open
  | rejoined(Join)
  | ended      // The processor exited with 0 first.
  | lost(Int)  // The old series has this sample, and the processor didn't print it.

pub type Fill {
  gap: Gap,
  rule: Rule,
  pub readonly stage: Stage = :open,
  pub readonly has_added: Bool = false,
  stretch: Stretch,  // What has been kept, and not yet taken.
  agreed: Size = 0,  // How many consecutive samples after the gap have just agreed.
  agreed_from: Int = 0,
}

// `from` is the first sample to be replaced.
pub fn Fill.new(gap: Gap, rule: Rule, from: Int) -> Fill {
  Fill { gap, rule, stretch: Stretch.new(from) }
}

// Whether what was kept is to replace the old lines.
pub fn Fill.has_succeeded(self) -> Bool { @has_added and @stage is :rejoined(_) | :ended }

// Lists this join before the records that are offered next.
pub fn Fill.note_join(edit self, join: Join) {
  require @stretch.is_empty()

  @stretch = Stretch.after_join(@stretch.next, join)
}

// Takes the next new record, from the attempt that began at `start`. `next_old` is the old series'
// first record after those that have been offered.
pub fn Fill.offer(edit self, record: Record, next_old: Record?, start: Int) {
  if @stage is not :open { return }
  if next_old is some(former) and former.sample < record.sample {
    @stage = :lost(former.sample)
    return
  }

  @stretch.keep(record, :skipped)
  if next_old?.sample != record.sample { @has_added = true }
  agrees = next_old is some(former) and records.agree(former, record, @rule.tolerance)
  @agreed = if agrees and record.sample > @gap.last { @agreed + 1 } else { 0 }
  if @agreed == 1 { @agreed_from = record.sample }
  if @agreed == @rule.agree {
    @stage = :rejoined(Join { first: @agreed_from, last: record.sample, agreed: @agreed, start })
  }
}

// Call this when the processor has exited with success, and all its records have been offered.
pub fn Fill.reach_end(edit self, next_old: Record?) {
  if @stage is not :open { return }
  @stage = if next_old is some(former) { :lost(former.sample) } else { :ended }
}

// Returns what has been kept since the last call.
pub fn Fill.take_stretch(edit self) -> Stretch {
  following = Stretch.new(@stretch.next)
  replace(edit @stretch, following)
}
