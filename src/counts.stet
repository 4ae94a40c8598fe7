// Counts of some cells, dot by dot, from which any pattern's can be read off.

import ./braille { Cell }
import ./pattern { Pattern }
import ./tally { DotCount }

// A count of cells. `dots[0]` is for dot 1.
pub data Counts { cells: Int = 0, wrong: Int = 0, dots: [DotCount; 6] = [DotCount {}; 6] }

// Of the cells that were counted, how many a pattern covers and shows in. For a place, all of those
// cells have to be at it.
pub fn Counts.chances_for(self, pattern: Pattern) -> Int {
  match pattern {
    :missing_dot(dot) => @dots[dot - 1].should_have
    :extra_dot(dot) => @dots[dot - 1].should_lack
    :line(_) | :column(_) | :spot(_, _) | :unexplained => @cells
  }
}

pub fn Counts.wrong_for(self, pattern: Pattern) -> Int {
  match pattern {
    :missing_dot(dot) => @dots[dot - 1].missing
    :extra_dot(dot) => @dots[dot - 1].extra
    :line(_) | :column(_) | :spot(_, _) | :unexplained => @wrong
  }
}

pub spec fn Counts.are_of(self, cells: [Cell]) -> Bool {
  @cells == cells.size
    and @wrong == cells.count(cell => cell.is_wrong())
    and every at in 0..6 { tally.is_count_of(@dots[at], cells, at + 1) }
}

pub fn counts_of(cells: [Cell]) -> Counts {
  claim result.are_of(cells)

  var counts = Counts { cells: cells.size, wrong: cells.count(cell => cell.is_wrong()) }
  for dot in 1..=6 { counts.dots[dot - 1] = tally.count_dot(cells, dot) }
  counts
}

pub fn Counts.add(edit self, other: Counts) {
  @cells += other.cells
  @wrong += other.wrong
  for at in 0..6 { @dots[at].add(other.dots[at]) }
}

pub fn Counts.subtract(edit self, part: Counts) {
  @cells -= part.cells
  @wrong -= part.wrong
  for at in 0..6 { @dots[at].subtract(part.dots[at]) }
}
