// The values that tests of the whole program draw.
import sim

pub type Few = Int where 1 <= it <= 6

// For a test whose input is only a few dozen samples long, and has several gaps.
pub type VeryFew = Int where 1 <= it <= 4

// Up to `most` samples, which are all before `end`.
pub fn draw_samples(most: Int, end: Int) -> List<Int> {
  List.filled_by(Sim.below(most + 1), _ => Sim.below(end))
}
