// Which cells a fault could spoil, to judge by what it did to those that it spoiled. A line of
// spaces looks the same when it's lost, and so does a line with no top dots when those are clipped.

import ./braille { Cell, Dots, has_dot }
import ./pattern { Evidence, Pattern }
import ./tally

// Damage that's this many times rarer than the fault's commonest is still its own. Anything rarer
// is taken for stray errors.
const times_rarer = 4

// README.md's rule. It repeats the code's number, so that one slip can't change both.
spec fn is_usual(times: Int, spoiled: [Cell]) -> Bool {
  times > 0 and every dot in 1..7 {
    4 * times >= tally.missing(spoiled, dot) and 4 * times >= tally.extra(spoiled, dot)
  }
}

spec fn is_at_risk(expected: Dots, spoiled: [Cell]) -> Bool {
  if expected == 0 {
    return is_usual(spoiled.count(cell => cell.expected == 0), spoiled)
  }

  any dot in 1..7 {
    is_usual(
      if has_dot(expected, dot) { tally.missing(spoiled, dot) } else { tally.extra(spoiled, dot) },
      spoiled,
    )
  }
}

spec fn spoiled_in(stretch: [Evidence], pattern: Pattern) -> [Cell] {
  stretch.flat_map(page => page.cells.value.filter(cell => pattern.shows_in(cell)))
}

// How many of a page's cells were spoiled, or could have been, by the fault that `stretch` shows.
pub spec fn chances_on(page: Evidence, pattern: Pattern, stretch: [Evidence]) -> Int {
  page.cells.value.count(cell => {
    pattern.shows_in(cell)
      or (pattern.covers(cell) and is_at_risk(cell.expected, spoiled_in(stretch, pattern)))
  })
}

// `at_risk` has an answer for each cell that may be expected.
pub type Damage { pattern: Pattern, at_risk: [Bool; 64] }

pub spec fn Damage.is_of(self, pattern: Pattern, stretch: [Evidence]) -> Bool {
  @pattern == pattern and every expected: Dots {
    @at_risk[expected] == is_at_risk(expected, spoiled_in(stretch, pattern))
  }
}

pub fn Damage.new(pattern: Pattern, stretch: [Evidence]) -> Damage {
  claim result.is_of(pattern, stretch)

  spoiled = stretch.flat_map(page => page.cells.value.filter(cell => pattern.shows_in(cell)))
  Damage { pattern, at_risk: cells_at_risk(spoiled) }
}

fn cells_at_risk(spoiled: [Cell]) -> [Bool; 64] {
  claim every expected: Dots { result[expected] == is_at_risk(expected, spoiled) }

  // Blank cells say nothing of a fault that was never seen in one.
  claim if result[0] {
    any cell in spoiled { cell.expected == 0 }
  }

  var counts = [tally.DotCount {}; 6]
  for at in 0..6 { counts[at] = tally.count_dot(spoiled, at + 1) }
  least = least_usual(counts)
  prove every times: Int { is_usual(times, spoiled) == (times >= least) }

  var at_risk = [false; 64]
  at_risk[0] = spoiled.count(cell => cell.expected == 0) >= least
  for expected in 1..64 {
    at_risk[expected] = any dot in 1..7 {
      count = counts[dot - 1]
      (if has_dot(u8(expected), dot) { count.missing } else { count.extra }) >= least
    }
  }

  at_risk
}

// The fewest times that the fault has to have done something, for it to be no stray error.
fn least_usual(counts: [tally.DotCount; 6]) -> Int {
  claim every times: Int {
    (times >= result)
      == (times > 0 and every count in counts { 4 * times >= max(count.missing, count.extra) })
  }

  var commonest = 1
  for count in counts { commonest = max(commonest, max(count.missing, count.extra)) }
  commonest.ceil_div(times_rarer)
}

pub fn Damage.count_chances(self, page: Evidence) -> Size {
  claim every stretch: List<Evidence> {
    if @is_of(@pattern, stretch) { result == chances_on(page, @pattern, stretch) }
  }

  page.cells.value.count(
    cell => @pattern.covers(cell) and (@at_risk[cell.expected] or @pattern.shows_in(cell))
  )
}
