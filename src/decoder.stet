// Splits one attempt's output into lines, and parses each.
import ./records { Record, Sample }

pub type Line = record(Record) | other(List<u8>)

pub fn Line.sample(self) -> Sample? {
  if self is :record(record) { record.sample } else { none }
}

pub spec fn Line.bytes(self) -> [u8] {
  match self {
    :record(record) => record.line
    :other(bytes) => bytes
  }
}

pub type Decoder { pub readonly unfinished_line: List<u8> = [] }

pub fn Decoder.new() -> Decoder { Decoder {} }

// Returns the next line that this chunk ends, and moves `at` past it. If there's none, the rest of
// the chunk is kept for the next one to end.
pub fn Decoder.next_line(edit self, chunk: [u8], edit at: Size) -> Line? {
  require at <= chunk.size

  // No byte is lost, repeated or changed, wherever the chunks are cut.
  claim old at <= at <= chunk.size
  claim if result is some(line) {
    line.bytes() + ['\n'] == old @unfinished_line + chunk[old at..at]
      and @unfinished_line.is_empty()
  } else {
    @unfinished_line == old @unfinished_line + chunk[old at..] and at == chunk.size
  }

  rest = chunk[at..]
  end = rest.find('\n') else {
    @unfinished_line.extend(rest)
    at = chunk.size
    return none
  }

  line = @end_line(rest[..end])
  @unfinished_line.clear()
  at += end + 1
  line
}

fn Decoder.end_line(self, ending: [u8]) -> Line {
  if @unfinished_line.is_empty() { decode(ending) } else { decode(@unfinished_line + ending) }
}

fn decode(line: [u8]) -> Line {
  if records.parse(line) is some(record) { :record(record) } else { :other(copy line) }
}
