// A range of one machine's checked pages, over which the errors of one pattern are taken to have
// one cause.

import ./evidence { Evidence, Extent, are_strays, is_ruin, wrong_on }
import ./pattern { Pattern }

// A fault that comes and goes is taken to be gone after this many times its usual gap.
const times_usual_gap = 10

// The positions of the first and last pages that show the pattern. `usual_gap` is how many pages
// tend to lie between its sightings, if it comes and goes. It `ignores_strays` if one of its
// sightings does.
pub data Stretch {
  pattern: Pattern,
  first: Size,
  last: Size,
  usual_gap: Size = 0,
  ignores_strays: Bool = false,
} where first <= last

pub fn Stretch.positions(self) -> List<Size> {
  List.filled_by(@last + 1 - @first, at => @first + at)
}

// Whether this stretch's fault shows on a page, which may be outside it.
pub fn Stretch.shows_on(self, page: Evidence) -> Bool {
  // The claims about bounds call this too, so it's tied to README.md's rule here.
  claim result == (page.spoiled_cells(@pattern) > 0 and not @overlooks(wrong_on(page), page.extent))

  not (@ignores_strays and are_strays(page.wrong_cells(), page.extent)) and page.shows(@pattern)
}

// Whether the fault might show on a page, if its source's mistakes were put down to the machine.
pub fn Stretch.may_hide_on(self, page: Evidence) -> Bool {
  claim result
    == ((any cell in page.source_cells { @pattern.shows_in(cell) })
      and not @overlooks(wrong_on(page) + page.source_cells.size, page.extent))

  page.may_hide(@pattern)
    and not (@ignores_strays
      and are_strays(page.wrong_cells() + page.source_cells.size, page.extent))
}

spec fn Stretch.overlooks(self, wrong: Int, page: Extent) -> Bool {
  @ignores_strays and 100 * wrong <= page.cells and not is_ruin(wrong, page)
}

// The fewest clear pages in a row that show that a fault with this usual gap has gone.
pub fn Stretch.least_clear_pages(self) -> Int { max(1, times_usual_gap * @usual_gap) }

// Whether each of its pages that could have shown the pattern did.
pub spec fn Stretch.is_on_every_page(self, pages: [Evidence]) -> Bool {
  @last < pages.size and every at in @first..@last + 1 {
    if pages[at].could_show(@pattern) { @shows_on(pages[at]) }
  }
}

pub spec fn Stretch.takes_in(self, part: Stretch) -> Bool {
  @pattern == part.pattern and @first <= part.first and part.last <= @last
}

pub spec fn Stretch.is_in_one_of(self, wholes: [Stretch]) -> Bool {
  any whole in wholes { whole.takes_in(self) }
}

// Spans both stretches, and all that lies between them.
pub fn Stretch.joined(self, other: Stretch) -> Stretch {
  Stretch {
    pattern: @pattern,
    first: min(@first, other.first),
    last: max(@last, other.last),
    usual_gap: max(@usual_gap, other.usual_gap),
    ignores_strays: @ignores_strays or other.ignores_strays,
  }
}

// How many pages that could have shown the pattern lie between this stretch and a later one.
pub fn Stretch.gap_to(self, later: Stretch, pages: [Evidence]) -> Size {
  pages[@last + 1..later.first].count(page => page.could_show(later.pattern))
}

pub fn are_rising<T>(items: [T], start_of: fn(T) -> Size) -> Bool {
  every at in 1..items.size { start_of(items[at - 1]) <= start_of(items[at]) }
}

// Those of these sightings, or shorter stretches, that start on one of this stretch's pages.
pub fn Stretch.select<T>(self, items: [T], start_of: fn(T) -> Size) -> [T] {
  from items
  proved require are_rising(items, start_of)
  claim every item in items {
    if @first <= start_of(item) <= @last {
      any kept in result { identical(kept, item) }
    }
  }

  prove every j in 0..items.size {
    every i in 0..j { start_of(items[i]) <= start_of(items[j]) }
  }

  start = items.partition_point(item => start_of(item) < @first)
  end = items.partition_point(item => start_of(item) <= @last)
  items[start..end]
}
