// The statistics that say whether a pattern's errors are more than the other errors would suggest.

import ./braille { Dot }
import ./counts { Counts }
import ./tally

pub const least_wrong_cells = 6
pub const times_usual = 4.0

// The log of the odds against luck. It's high because every page is searched at every place.
const least_surprise = 20.0

// Of the cells that a pattern covers (`chances`), how many show it (`wrong`), and how many would
// have anyway, to judge by the other errors on the same pages (`usual`). `may_be_luck` is set if a
// place could have had all of its errors by luck, however few there were elsewhere.
pub data Reading { chances: Int, wrong: Int, usual: F64, may_be_luck: Bool = false }

// Whether these are enough wrong cells, and enough more than usual, to suggest a fault.
pub fn are_unusual(wrong: Int, usual: F64) -> Bool {
  wrong >= least_wrong_cells and F64(wrong) >= times_usual * usual
}

pub fn Reading.is_significant(self) -> Bool {
  if @may_be_luck or not are_unusual(@wrong, @usual) { return false }

  // This is the log-likelihood ratio of a Poisson count.
  (wrong, usual) = (F64(@wrong), @usual)
  usual == 0.0 or wrong * (wrong / usual).ln() - (wrong - usual) >= least_surprise
}

// The log of odds of about 1,000 to 1.
const least_place_surprise = 7.0

// A place is compared with the rest of the page dot by dot, so that a failing pin doesn't make a
// line that's full of its dot look like feed trouble.
pub fn read_place(here: Counts, whole: Counts) -> Reading {
  var usual_dots = 0.0, wrong_dots = 0, surprise = 0.0
  for at in 0..6 {
    (mine, all) = (here.dots[at], whole.dots[at])
    usual_dots += at_rate_elsewhere(mine.missing, mine.should_have, all.missing, all.should_have)
    usual_dots += at_rate_elsewhere(mine.extra, mine.should_lack, all.extra, all.should_lack)
    wrong_dots += mine.missing + mine.extra
    if surprise >= least_place_surprise { continue }
    surprise += surprise_at(mine.missing, mine.should_have, all.should_have)
    surprise += surprise_at(mine.extra, mine.should_lack, all.should_lack)
  }

  cells_per_dot = tally.rate(here.wrong, wrong_dots) else 1.0
  Reading {
    chances: here.cells,
    wrong: here.wrong,
    usual: usual_dots * cells_per_dot,
    may_be_luck: surprise < least_place_surprise,
  }
}

// The log of the odds against so many of a pin's errors all falling at one place. They're low if it
// has most of the cells with that dot, as column 1 has of dot 6 when each line starts with a
// capital.
fn surprise_at(wrong: Int, chances: Int, all_chances: Int) -> F64 {
  if wrong == 0 { 0.0 } else { F64(wrong) * (F64(all_chances) / F64(chances)).ln() }
}

pub fn at_rate_elsewhere(wrong: Int, chances: Int, all_wrong: Int, all_chances: Int) -> F64 {
  match tally.rate(all_wrong - wrong, all_chances - chances) {
    some(elsewhere) => elsewhere * F64(chances)
    none => F64(wrong)  // With nothing to compare them to, these errors don't single out the place.
  }
}

// A pin is compared with the median of the others, so that up to three can fail at once, or else
// with the worst that isn't known to be failing. `pins` has each one's wrong cells and chances.
pub fn read_pin(pins: [(Int, Int)], dot: Dot, is_failing: fn(Dot) -> Bool) -> Reading {
  var others = List<(F64, Dot)>()
  for at, (wrong, chances) in pins {
    if at != dot - 1 and tally.rate(wrong, chances) is some(rate) { others.push((rate, at + 1)) }
  }

  others.sort_by(other => other.0)
  median = if others.is_empty() { 0.0 } else { others[(others.size - 1) / 2].0 }
  worst_sound = others.last_where(other => not is_failing(other.1))?.0 else median
  (wrong, chances) = pins[dot - 1]
  Reading { chances, wrong, usual: min(median, worst_sound) * F64(chances) }
}
