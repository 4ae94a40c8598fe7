// Which cells a fault could spoil, to judge by what it did to those that it spoiled. A line of
// spaces looks the same when it's lost, and so does a line with no top dots when those are clipped.

import ./braille { Cell, Dots, has_dot }
import ./evidence { Evidence }
import ./stretch { Stretch }
import ./tally

// Damage that's this many times rarer than the fault's commonest is still its own. Anything rarer
// is taken for stray errors.
const times_rarer = 4

// README.md's rule. It repeats the code's number, so that one slip can't change both.
spec fn is_usual(times: Int, spoiled: [Cell]) -> Bool {
  times > 0 and every dot in 1..7 {
    4 * times >= tally.missing(spoiled, dot) and 4 * times >= tally.extra(spoiled, dot)
  }
}

spec fn is_at_risk(expected: Dots, spoiled: [Cell]) -> Bool {
  if expected == 0 {
    return is_usual(spoiled.count(cell => cell.expected == 0), spoiled)
  }

  any dot in 1..7 {
    is_usual(
      if has_dot(expected, dot) { tally.missing(spoiled, dot) } else { tally.extra(spoiled, dot) },
      spoiled,
    )
  }
}

spec fn spoiled_in(spanned: [Evidence], stretch: Stretch) -> [Cell] {
  spanned.flat_map(
    page => page.cells.value.filter(
      cell => stretch.shows_on(page) and stretch.pattern.shows_in(cell)
    )
  )
}

// How many of a page's cells were spoiled, or could have been, by the fault that `spanned` shows.
pub spec fn chances_on(page: Evidence, stretch: Stretch, spanned: [Evidence]) -> Int {
  page.cells.value.count(cell => {
    (stretch.shows_on(page) and stretch.pattern.shows_in(cell))
      or (stretch.pattern.covers(cell) and is_at_risk(cell.expected, spoiled_in(spanned, stretch)))
  })
}

// Rule 7: whether a page that's without the fault says anything of it. It doesn't if it should have
// none of the dots that feed trouble loses.
pub spec fn is_telling(page: Evidence, stretch: Stretch, spanned: [Evidence]) -> Bool {
  spoiled = spoiled_in(spanned, stretch)
  if stretch.pattern is :line(_) | :column(_) | :spot(_, _)
      and any dot in 1..7 { is_usual(tally.missing(spoiled, dot), spoiled) } {
    any cell in page.cells.value {
      stretch.pattern.covers(cell) and could_lose(cell.expected, spoiled)
    }
  }
}

spec fn could_lose(expected: Dots, spoiled: [Cell]) -> Bool {
  any dot in 1..7 {
    has_dot(expected, dot) and is_usual(tally.missing(spoiled, dot), spoiled)
  }
}

// `at_risk` has an answer for each cell that may be expected. `lost` has the dots that the fault
// loses.
pub type Damage { stretch: Stretch, at_risk: [Bool; 64], lost: Dots }

pub spec fn Damage.is_of(self, stretch: Stretch, spanned: [Evidence]) -> Bool {
  spoiled = spoiled_in(spanned, stretch)
  @stretch == stretch
    and (every expected: Dots { @at_risk[expected] == is_at_risk(expected, spoiled) })
    and every dot in 1..7 {
      has_dot(@lost, dot) == is_usual(tally.missing(spoiled, dot), spoiled)
    }
}

pub fn Damage.new(stretch: Stretch, spanned: [Evidence]) -> Damage {
  claim result.is_of(stretch, spanned)

  spoiled = spanned.flat_map(page => {
    is_shown = stretch.shows_on(page)
    page.cells.value.filter(cell => is_shown and stretch.pattern.shows_in(cell))
  })

  var counts = [tally.DotCount {}; 6]
  for at in 0..6 { counts[at] = tally.count_dot(spoiled, at + 1) }
  least = least_usual(counts)
  prove every times: Int { is_usual(times, spoiled) == (times >= least) }
  Damage { stretch, at_risk: cells_at_risk(spoiled, counts), lost: dots_lost(counts, least) }
}

fn dots_lost(counts: [tally.DotCount; 6], least: Int) -> Dots {
  claim every dot in 1..7 { has_dot(result, dot) == (counts[dot - 1].missing >= least) }

  var lost: Dots = 0
  for at in 0..6 {
    if counts[at].missing >= least { lost |= u8(1) << at }
  }

  lost
}

fn cells_at_risk(spoiled: [Cell], counts: [tally.DotCount; 6]) -> [Bool; 64] {
  proved require every at in 0..6 { tally.is_count_of(counts[at], spoiled, at + 1) }
  claim every expected: Dots { result[expected] == is_at_risk(expected, spoiled) }

  least = least_usual(counts)
  prove every times: Int { is_usual(times, spoiled) == (times >= least) }

  var at_risk = [false; 64]
  at_risk[0] = spoiled.count(cell => cell.expected == 0) >= least
  for expected in 1..64 {
    at_risk[expected] = any dot in 1..7 {
      count = counts[dot - 1]
      (if has_dot(u8(expected), dot) { count.missing } else { count.extra }) >= least
    }
  }

  at_risk
}

// The fewest times that the fault has to have done something, for it to be no stray error.
fn least_usual(counts: [tally.DotCount; 6]) -> Int {
  claim every times: Int {
    (times >= result)
      == (times > 0 and every count in counts { 4 * times >= max(count.missing, count.extra) })
  }

  var commonest = 1
  for count in counts { commonest = max(commonest, max(count.missing, count.extra)) }
  commonest.ceil_div(times_rarer)
}

pub fn Damage.count_chances(self, page: Evidence) -> Size {
  claim every spanned: List<Evidence> {
    if @is_of(@stretch, spanned) { result == chances_on(page, @stretch, spanned) }
  }

  (pattern, is_shown) = (@stretch.pattern, @stretch.shows_on(page))
  page.cells.value.count(
    cell => pattern.covers(cell)
      and (@at_risk[cell.expected] or (is_shown and pattern.shows_in(cell)))
  )
}

pub fn Damage.is_told_by(self, page: Evidence) -> Bool {
  claim every spanned: List<Evidence> {
    if @is_of(@stretch, spanned) { result == is_telling(page, @stretch, spanned) }
  }

  pattern = @stretch.pattern
  if not pattern.is_place() or @lost == 0 { return true }
  page.cells.value.any(cell => pattern.covers(cell) and (cell.expected & @lost) != 0)
}

// Whether a page is clear of the fault, and the fault would have shown on it.
pub fn Damage.is_cleared_by(self, page: Evidence) -> Bool {
  not @stretch.shows_on(page)
    and not @stretch.may_hide_on(page)
    and @is_told_by(page)
    and @count_chances(page) > 0
}
