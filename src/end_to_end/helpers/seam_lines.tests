// Reads seams.txt for the tests, without splice's own parser.
import ./runs { lines_of, number, range }
import ../../series { Gap, Reason }

pub type Kind = join | rejoin | gap(Reason)

pub data Seam { kind: Kind, first: Int, last: Int }

pub fn parse_seams(lines: [Text]) -> List<Seam> {
  lines.map(line => {
    kind: Kind = match line.words().list() {
      ["join", _, _, _, _] => :join
      ["rejoin", _, _, _, _] => :rejoin
      ["gap", _, _, reason] => :gap(Reason.from_name(reason) else panic("a reason"))
      else => panic("a seam")
    }

    Seam { kind, first: number(line, 1), last: number(line, 2) }
  })
}

pub fn read_seams() -> List<Seam> { parse_seams(lines_of("out/seams.txt")) }

pub fn gaps_among(seams: [Seam]) -> List<Gap> {
  seams.filter_map(seam => {
    :gap(reason) = seam.kind else return none
    Gap { first: seam.first, last: seam.last, reason }
  })
}

pub fn gaps() -> List<Gap> { gaps_among(read_seams()) }

// The samples that these declare to be missing, in the order that they're listed.
pub fn missing_samples(seams: [Seam]) -> List<Int> {
  gaps_among(seams).flat_map(gap => range(gap.first, gap.last + 1))
}
