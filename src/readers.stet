// Reads a finished series back, a line at a time.
part of archive

const chunk_bytes = 16 << 10

type Lines {
  file: io.File,
  size: Size,
  reader: streams.LineReader = streams.LineReader.new(system.no_limit),
  from: Size = 0,  // Where `reader` began.
  read_to: Size = 0,
}

fn Lines.open(path: Path) -> Lines {
  file = io.open(path)
  Lines { size: file.size(), file }
}

// Where the next line begins.
fn Lines.offset(self) -> Size { @from + @reader.at }

fn Lines.jump_to(edit self, offset: Size) {
  @reader = streams.LineReader.new(system.no_limit)
  @from = offset
  @read_to = offset
}

// Parses the next line, or returns none at the end of the file.
fn Lines.read<T: Owned>(edit self, parse: fn([u8]) -> T?) -> T? {
  if not @reader.next(() => read_chunk(@file, edit @read_to, @size)) { return none }
  some(parse(@reader.line()) else fail damaged(@file))
}

fn read_chunk(file: io.File, edit at: Size, end: Size) -> List<u8>? {
  if at == end { return none }
  chunk = file.read_exact(at, min(chunk_bytes, end - at)) else fail file.error(:changed)
  at += chunk.size
  chunk
}

fn damaged(file: io.File) -> error.Error { error.other("{file.name} isn't as splice left it") }

type SeriesReader {
  lines: Lines,
  record: Record? = none,  // The first that hasn't been passed.
  offset: Size = 0,        // Where its line begins.
}

fn SeriesReader.open(folder: Path) -> SeriesReader {
  var reader = SeriesReader { lines: Lines.open("{folder}/series.txt") }
  reader.advance()
  reader
}

fn SeriesReader.advance(edit self) {
  @offset = @lines.offset()
  @record = @lines.read(line => records.parse(line))
}

// Passes the records before this sample.
fn SeriesReader.skip_to(edit self, sample: Int) {
  while @record is some(record) and record.sample < sample { @advance() }
}

// Does the same from the beginning of the file, by halving.
fn SeriesReader.seek(edit self, sample: Int) {
  var low: Size = 0, high = @lines.size
  while high - low > chunk_bytes {
    middle = low + (high - low) / 2
    @lines.jump_to(middle)
    _ = @lines.read(_ => true)  // This may be only the end of a line.
    @advance()
    if @record is some(record) and record.sample < sample { low = @offset } else { high = middle }
  }

  @lines.jump_to(low)
  @advance()
  @skip_to(sample)
}

pub type SeamReader {
  lines: Lines,
  seam: Seam? = none,  // The first that hasn't been passed.
  offset: Size = 0,    // Where its line begins.
}

fn SeamReader.open(folder: Path) -> SeamReader {
  var reader = SeamReader { lines: Lines.open("{folder}/seams.txt") }
  _ = reader.next()
  reader
}

fn SeamReader.next(edit self) -> Seam? {
  @offset = @lines.offset()
  following = @lines.read(line => series.parse_seam(line))
  passed = try replace(edit @seam, following)
  is_in_order = match following {
    some(:gap(gap)) => passed.last() < gap.first <= gap.last
    some(:join(last)) => passed.last() <= last
    none => true
  }

  if not is_in_order { fail damaged(@lines.file) }
  passed
}

pub fn SeamReader.next_gap(edit self) -> Gap? {
  loop {
    if (try @next()) is :gap(gap) { return gap }
  }
}

// Passes the seams that end before this sample, and counts them.
fn SeamReader.skip_to(edit self, sample: Int) -> Totals {
  var passed = Totals {}
  while @seam is some(seam) and seam.last() < sample {
    if @next() is some(:gap(gap)) {
      passed.gaps += 1
      passed.missing += gap.last + 1 - gap.first
    } else {
      passed.joins += 1
    }
  }

  passed
}
