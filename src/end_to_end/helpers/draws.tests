// The values that tests of the whole program draw.
import sim
import ./troubles { aging }

pub type Few = Int where 1 <= it <= 6

// For a test whose input is only a few dozen samples long, and has several gaps.
pub type VeryFew = Int where 1 <= it <= 4

// Up to `most` samples, which are all before `end`.
pub fn draw_samples(most: Int, end: Int) -> List<Int> {
  List.filled_by(Sim.below(most + 1), _ => Sim.below(end))
}

pub type InInput = Int where 0 <= it < 40
pub type Samples = List<InInput> where it.size <= 3

pub type Settling = Int where 0 <= it <= 12

type Lifetimes = List<u8> where it.size <= 8

pub data Trouble { agree: Few, warm_up: Few, memory: Few, lifetimes: Lifetimes, omitted: Samples }

const usual_line_bytes = 7

// Longer lines get longer lifetimes, so that as many of them are printed.
pub fn Trouble.arguments(self, line_bytes: Int = usual_line_bytes) -> Text {
  var words = "--out out --agree {@agree} --warm-up {@warm_up} filter \{start} --memory {@memory}"
  for bytes in @lifetimes {
    words.add(" --lifetime {Int(bytes) * line_bytes / usual_line_bytes}")
  }

  for sample in @omitted { words.add(" --omit {sample}") }
  words
}

type Power = Int where 0 <= it <= 50

// A processor that prints at least four times what it needs to settle and agree. Its lives differ.
pub data ShortLived {
  agree: Few,
  settles: Settling,
  spare: Samples,
  warm_up: Few,
  doublings: Power,
}

pub fn ShortLived.life(self) -> Int { 4 * (@settles + @agree) }
pub fn ShortLived.end(self) -> Int { 4 * @life() + 40 }

pub fn ShortLived.command(self, end: Int) -> Text {
  options = "--tries 1 --agree {@agree} --warm-up {@warm_up << @doublings}"
  var words = aging(options, end, @settles)
  for more in @spare { words.add(" --life {@life() + more}") }
  "{words} --life {@life()}"
}
