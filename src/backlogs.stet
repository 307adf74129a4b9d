// Holds back the records that later output could still show to be wrong. There are two kinds.
//
// The last record may not be whole. If a processor dies after "7 0.1" of "7 0.125", a crash handler
// or an awk further down its pipeline may still end the line. So each record is held until another
// follows it.
//
// A jump in the numbers may be samples that the processor left out, or lines whose numbers are too
// high. Those are followed by a sample that was jumped over, so the records from a jump on are held
// for as long as that may still come.
import ./records { Record, Sample }

// A longer run of misnumbered lines is taken for real samples.
const max_misnumbered = 100

// One attempt's records that haven't been passed on.
pub type Backlog {
  pub readonly records: List<Record> = [],
  next: Int,  // The sample after the last that was passed on, or else the attempt's start.
  later_lines: Int = 0,  // How many lines have followed `records`, and won't be kept.
}
  claim @later_lines >= 0

  // A record is only taken to be whole once a later sample has followed it.
  claim every i in 1..@records.size { @records[i - 1].sample < @records[i].sample }

pub fn Backlog.new(start: Int) -> Backlog { Backlog { next: start } }

// Whether `records` still ends with the attempt's latest line.
pub fn Backlog.is_open(self) -> Bool { @later_lines == 0 }

pub fn Backlog.is_in_order(self, record: Record) -> Bool {
  if @records.last() is some(last) { last.sample < record.sample } else { true }
}

pub fn Backlog.add(edit self, take record: Record) {
  proved require @is_open() and @is_in_order(record)

  @records.push(record)
}

// A bad line has followed the last record, which will now never be seen to be whole.
pub fn Backlog.drop_last(edit self) {
  require @is_open()
  claim identical(@records, (old self).whole()) and not @is_open()

  _ = @records.pop()
  @later_lines = 1
}

// The records that another has followed.
pub spec fn Backlog.whole(self) -> [Record] { @records[..@whole_count()] }

fn Backlog.whole_count(self) -> Size {
  if @is_open() { max(@records.size - 1, 0) } else { @records.size }
}

// The first sample that this record may have jumped over.
fn Backlog.expected(self, index: Size) -> Int {
  if index == 0 { @next } else { @records[index - 1].sample + 1 }
}

// The first record that the next line could show to be misnumbered, if it's a jump.
fn Backlog.first_recent(self) -> Int { max(@records.size + @later_lines - max_misnumbered, 0) }

// Whether the next line, with this sample, would show this record to be misnumbered.
spec fn Backlog.falls_back(self, stray: Sample?, index: Int) -> Bool {
  0 <= index < @records.size
    and @records.size - index + @later_lines <= 100
    and stray is some(sample)
    and sample < @records[index].sample
    and if index == 0 { sample >= @next } else { sample > @records[index - 1].sample }
}

// Notes the attempt's first bad line, or a later one, with its sample if it has one. If a recent
// jump passed over that, the records from the jump on are dropped.
pub fn Backlog.note_stray(edit self, stray: Sample?) {
  claim identical(@records, (old @records)[..@records.size])
  claim every i in 0..@records.size { not (old self).falls_back(stray, i) }
  claim @records.size == (old @records).size or (old self).falls_back(stray, @records.size)

  for i in @first_recent()..@records.size {
    if stray is some(sample) and @expected(i) <= sample < @records[i].sample {
      @later_lines += @records.size - i
      @records.truncate(i)
      break
    }
  }

  @later_lines += 1
}

fn Backlog.find_recent_jump(self) -> Size? {
  for i in @first_recent()..@records.size {
    if @records[i].sample > @expected(i) { return i }
  }

  none
}

pub fn Backlog.has_doubt(self) -> Bool { @find_recent_jump() is not none }

// Returns the whole records that no later line can show to be misnumbered.
pub fn Backlog.take_sure(edit self) -> List<Record> {
  claim identical(result + @records, old @records)
  claim every i in 0..result.size {
    every stray: Sample { not (old self).falls_back(stray, i) }
  }

  @take_first(min(@find_recent_jump() else @records.size, @whole_count()))
}

// Only call this if no more lines will be read.
pub fn Backlog.take_whole(edit self) -> List<Record> { @take_first(@whole_count()) }

fn Backlog.take_first(edit self, count: Size) -> List<Record> {
  @next = @expected(count)
  rest = @records.split_off(count)
  replace(edit @records, rest)
}
