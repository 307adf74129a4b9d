// The gaps that still need a start of their own.
//
// A processor that prints every tenth sample leaves millions of gaps. So the output for one gap is
// watched as it passes the next ones, and those that it shows would stay are crossed off.
import ./archive { SeamReader }
import ./attempts { Count, Rule }
import ./records { Record }
import ./series { Gap, Position }

// What the output has shown, since a gap was last taken.
data Watch {
  next: Int = 0,  // The sample after its last.
  passed: Int = 0,  // How many old samples it has passed, with those that it joined on.
  matched: Int = 0,  // How many consecutive samples both it and the old series have just had.
  agreed: Int = 0,  // How many of those have just agreed.
  is_held: Bool = false,  // No more gaps are to be looked at.
  is_furthest: Bool = false,  // Bad input keeps any start from backing up further than this one.
  has_found: Bool = false,  // The first undecided gap's fill would add a sample.
}

// The output could have joined at this gap, but not yet rejoined. `passed` is as it was there.
data Undecided { gap: Gap, passed: Int }

pub type Agenda {
  rule: Rule,
  warm_up: Count,
  undecided: Deque<Undecided> = Deque(),
  ahead: Deque<Gap> = Deque(),  // The gaps after those. It's only empty if `seams` has no more.
  seams: SeamReader,
  last_end: Int = 0,  // The sample after the gap before those ahead.
  watch: Watch = Watch {},
}

pub fn Agenda.new(take seams: SeamReader, rule: Rule, warm_up: Count) -> Agenda {
  var agenda = Agenda { rule, warm_up, seams }
  agenda.read_ahead()
  agenda
}

fn Agenda.read_ahead(edit self) {
  if @ahead.is_empty() and @seams.next_gap() is some(gap) { @ahead.push_back(gap) }
}

fn Agenda.pop(edit self) -> Gap? {
  gap = try @ahead.pop_front()
  @last_end = gap.last + 1
  @read_ahead()
  gap
}

pub fn Agenda.take_gap(edit self) -> Gap? {
  while @undecided.pop_back() is some(later) { @ahead.push_front(later.gap) }
  @pop()
}

// Begins to watch the output that carries on from here.
pub fn Agenda.watch_from(edit self, position: Position) {
  joined = position.tail.size
  @watch = Watch { next: position.next, passed: joined, matched: joined, agreed: joined }
}

// Whether more of this output may save a start. A restart would filter a warm-up anyway.
pub fn Agenda.wants_more(self) -> Bool {
  if not @undecided.is_empty() { return not @watch.has_found }
  gap = @next_to_cross_off() else return false
  gap.first - max(@watch.next, @last_end) <= @warm_up + @rule.agree
}

// Any other gap is always tried, so that there's a reason to give if it stays.
fn Agenda.next_to_cross_off(self) -> Gap? {
  gap = try @ahead.first()
  if gap.reason is :skipped and not @watch.is_held { gap } else { none }
}

// The output has left out a sample that the old series has.
pub fn Agenda.note_loss(edit self) {
  @undecided.clear()
  @watch = Watch { ..@watch, passed: @rule.agree, matched: 0, agreed: 0 }
}

// Takes the output's next record. `next_old` is the old series' first that isn't before it. While
// `is_filling`, the undecided gaps are part of an earlier gap's fill, and stand or fall with it.
pub fn Agenda.note(edit self, record: Record, next_old: read Record?, is_filling: Bool) {
  @pass_gaps(record.sample)
  @watch.next = record.sample + 1
  if next_old is some(former) and former.sample == record.sample {
    @note_match(records.agree(former, record, @rule.tolerance))
  } else {
    @watch = Watch { ..@watch, matched: 0, agreed: 0 }
    @watch.has_found = not is_filling and not @undecided.is_empty()
  }
}

fn Agenda.pass_gaps(edit self, sample: Int) {
  while @next_to_cross_off() is some(gap) and gap.first <= sample {
    if @watch.agreed >= @rule.agree or @watch.passed < @rule.agree {
      @undecided.push_back(Undecided { gap, passed: @watch.passed })
    } else if sample <= gap.last and @watch.matched >= @rule.agree and not @watch.is_furthest {
      // There's a sample to gain, and another start may agree where this one doesn't.
      @watch.is_held = true
      return
    }

    _ = @pop()
  }
}

fn Agenda.note_match(edit self, agrees: Bool) {
  @watch.passed += 1
  @watch.matched += 1
  @watch.agreed = if agrees { @watch.agreed + 1 } else { 0 }
  while @undecided.first() is some(earliest)
      and min(@watch.agreed, @watch.passed - earliest.passed) >= @rule.agree {
    _ = @undecided.pop_front()
  }
}

// The output can't be carried on with a join, so no undecided gap's fill could be.
pub fn Agenda.note_break(edit self, is_furthest: Bool) {
  @undecided.clear()
  @watch.is_furthest = is_furthest
}

// The output has stopped, and the input from there up to this sample is bad or gone.
pub fn Agenda.note_dead_end(edit self, sample: Int) {
  if @watch.has_found { return }
  @undecided.clear()
  while @next_to_cross_off() is some(gap)
      and gap.first < sample
      and gap.first - @last_end <= @rule.agree {
    _ = @pop()
  }

  @watch.is_held = true
}
