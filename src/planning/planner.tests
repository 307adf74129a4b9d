import ../helpers { record }
import ../records { Record }
import ./searches { Stuck }

const rule = Rule { agree: 2, tolerance: 0.0 }
const policy = Policy { warm_up: 10, max_warm_up: 50, tries: 2, max_skip: 100 }

// The series ends with samples 998 and 999.
fn at_1000(origin: Int = 0) -> Position {
  Position { next: 1000, origin, tail: [record(998), record(999)] }
}

fn Planner.disagree(edit self) {
  @note_disagreement(Report {
    reached: @situation.next(),
    lived: @situation.next() - @plan().start,
  })
}

fn Planner.disagree_until_unjoinable(edit self) -> List<Int> {
  var starts = List<Int>()
  while @plan().goal is :join(_) {
    starts.push(@plan().start)
    @disagree()
  }

  starts
}

fn Planner.crash_at_once(edit self) { @note_crash(Report { reached: @plan().start }) }

test "the first attempt has no warm-up" {
  planner = Planner.new(policy, rule, Position { next: 5, origin: 5, tail: [] })
  expect planner.plan() == Plan { start: 5, settled: 5, goal: :begin }
}

test "each disagreement doubles the warm-up, and the last leaves a gap of one sample" {
  var planner = Planner.new(policy, rule, at_1000())
  expect planner.disagree_until_unjoinable() == [988, 978, 958, 948]
  expect planner.plan() == Plan { start: 948, settled: 1001, goal: :resume(none) }
  expect planner.origin() == 948
}

test "a restart never backs up past the origin" {
  var planner = Planner.new(policy, rule, at_1000(origin: 980))
  expect planner.origin() == 980
  expect planner.disagree_until_unjoinable() == [988, 980]
}

test "a longer warm-up is only remembered if it helped" {
  var planner = Planner.new(policy, rule, at_1000())
  planner.disagree()
  planner.note_progress(at_1000())
  expect planner.disagree_until_unjoinable() == [978, 958, 948]
  planner.note_progress(at_1000())
  expect planner.plan().start == 978
}

test "a plan that crashes is tried again" {
  var planner = Planner.new(policy, rule, at_1000())
  before = planner.plan()
  planner.crash_at_once()
  expect planner.plan() == before
}

// Plays a processor that crashes from every start before `first_good`. Returns the number of
// attempts.
fn Planner.search_for(edit self, first_good: Int) -> Int {
  var count = 0
  while @plan().goal is not :resume(_) {
    report = Report { reached: @plan().start }
    if @plan().start < first_good { @note_crash(report) } else { @note_survival(report) }
    count += 1
  }

  count
}

test "the search finds the nearest start that works, in few attempts" {
  start = each(1000..=1100)
  var planner = Planner.new(policy, rule, at_1000())
  expect planner.search_for(start) <= 34 + 2 * policy.tries
  expect planner.plan() == Plan { start, settled: start + 15, goal: :resume(some([])) }
}

test "the search stops at its limit" {
  var planner = Planner.new(policy, rule, at_1000())
  expect planner.search_for(1101) fails Stuck { sample: 1000 }
}

test "the search goes on if the start that it found stops working" {
  var planner = Planner.new(policy, rule, at_1000())
  _ = planner.search_for(1020)
  for _ in 0..policy.tries { planner.crash_at_once() }
  _ = planner.search_for(1030)
  expect planner.plan().start == 1030
}

// Plays a processor that can't be joined, and whose starts before 1020 fail until one has worked.
fn Planner.be_misled(edit self) {
  while @step is not :searching(:reviewing(:last_bad(_), _)) {
    report = Report { reached: @plan().start }
    if @plan().start < 1020 { @note_crash(report) } else { @note_survival(report) }
  }

  expect @plan().start == 1019
  @note_survival(Report { reached: 1019 })
}

test "the search begins afresh up to --tries times, and then declares no gap" {
  var planner = Planner.new(policy, rule, at_1000())
  join = planner.plan()
  for _ in 0..policy.tries {
    planner.be_misled()
    expect planner.plan() == join
  }

  expect planner.be_misled() fails Erratic {}
}

test "a start that only works as a probe is gone back for just once" {
  var planner = Planner.new(Policy { ..policy, max_skip: 1000 }, rule, at_1000())
  for _ in 0..500 {
    Plan { start, goal, .. } = planner.plan()
    if goal is :resume(_) { break }
    works = start >= 1500 or (start == 1048 and goal is :probe)
    if works { planner.note_survival(Report { reached: start }) } else { planner.crash_at_once() }
  }

  expect planner.search.revisited == [1048]
  expect planner.plan() == Plan { start: 1500, settled: 1515, goal: :resume(some([])) }
}

test "a start that stops agreeing with its witness goes on after a disagreement" {
  position = Position { ..at_1000(origin: 1001), next: 1020, ending: :crash_gap(1000, 0) }
  var planner = Planner.new(policy, rule, position)
  window: List<Record> = [record(1020), record(1021)]
  for start in [1005, 1010] {
    expect planner.plan().start == start
    planner.note_survival(Report { reached: 1022, window })
  }

  expect planner.plan() == Plan { start: 1005, settled: 1020, goal: :follow(window) }
  planner.disagree()
  expect planner.plan() == Plan { start: 1005, settled: 1021, goal: :resume(none) }
}

test "a fill compares no starts past bad input, and is told where that ends" {
  var planner = Planner.for_fill(policy, rule, at_1000(), 10)
  while planner.next_move() is :attempt(plan) {
    expect plan.goal is :join(_) | :probe
    report = Report { reached: plan.start }
    if plan.start < 1020 { planner.note_crash(report) } else { planner.note_survival(report) }
  }

  expect planner.next_move() == :good_from(1020)
}

test "a fill that no restart agrees with is told the furthest" {
  var planner = Planner.for_fill(policy, rule, at_1000(), 20)
  expect planner.disagree_until_unjoinable() == [978, 958, 948]
  expect planner.next_move() == :unjoinable(948)
}

test "a survey only probes, and ends at the first start that works" {
  first_good = each(1000, 1001, 1020)
  var planner = Planner.for_survey(policy, rule, 1000, 10)
  while planner.next_move() is :attempt(plan) {
    expect plan.goal is :probe
    report = Report { reached: plan.start }
    if plan.start < first_good { planner.note_crash(report) } else { planner.note_survival(report) }
  }

  expect planner.next_move() == :good_from(first_good)
}
