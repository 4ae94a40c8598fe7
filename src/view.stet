// One machine's pages as one search sees them, and what stands out on each. Pages are named by
// their positions.

import ./braille { Cell, has_dot }
import ./counts { Counts, counts_of }
import ./evidence { Evidence, is_ruin, wrong_on }
import ./pattern { Pattern }
import ./reading { Reading, least_wrong_cells, read_pin, read_place, times_usual }
import ./search { Search }
import ./tally

// A known fault of the kind that's searched for. Its errors stay in, so that it's found again, but
// they don't make any other of its kind look usual. For a place, `spoiled` counts those on one
// page.
data Rival { pattern: Pattern, spoiled: Counts = Counts {} }

pub type View {
  pub readonly search: Search,
  pub readonly pages: Frozen<List<Evidence>>,
  rivals: List<List<Rival>>,
}

// `rivals` has the patterns of each page's rivals, or is empty if the search knows of no fault.
pub fn View.new(
  search: Search,
  pages: Frozen<List<Evidence>>,
  rivals: [List<Pattern>] = [],
) -> View {
  counted = List.filled_by(rivals.size, at => {
    rivals[at].map(pattern => rival_on(pages.value[at], pattern))
  })

  View { search, pages, rivals: counted }
}

fn rival_on(page: Evidence, pattern: Pattern) -> Rival {
  if pattern.is_pin() { return Rival { pattern } }
  Rival { pattern, spoiled: counts_of(page.wrong.value.filter(cell => pattern.shows_in(cell))) }
}

fn View.rivals_on(self, at: Size) -> [Rival] {
  if @rivals.is_empty() { [] } else { @rivals[at] }
}

fn View.has_rival(self, at: Size, pattern: Pattern) -> Bool {
  @rivals_on(at).any(rival => rival.pattern == pattern)
}

// The counts that a place is compared with, which include its own.
fn View.counts_around(self, at: Size, place: Pattern) -> Counts {
  var counts = @pages.value[at].counts
  for rival in @rivals_on(at) {
    if rival.pattern != place { counts.subtract(rival.spoiled) }
  }

  counts
}

// How strongly these pages show a pattern, taken together.
pub fn View.read(self, pattern: Pattern, positions: [Size]) -> Reading {
  require every at in positions { at < @pages.value.size }
  claim result.chances == positions.sum(at => @pages.value[at].covered_cells(pattern))
  claim result.wrong == positions.sum(at => @pages.value[at].spoiled_cells(pattern))

  pages = @pages.value
  var here = Counts {}, whole = Counts {}
  for next, at in positions {
    invariant here.chances_for(pattern)
      == positions[..next].sum(it => pages[it].covered_cells(pattern))
    invariant here.wrong_for(pattern)
      == positions[..next].sum(it => pages[it].spoiled_cells(pattern))

    here.add(pages[at].counts_at(pattern))
    if pattern.is_place() { whole.add(@counts_around(at, pattern)) }
  }

  match pattern {
    :line(_) | :column(_) | :spot(_, _) => read_place(here, whole)
    :missing_dot(dot) => read_pin(
      here.dots.map(count => (count.missing, count.should_have)),
      dot,
      other => positions.all(at => @has_rival(at, :missing_dot(other))),
    )
    :extra_dot(dot) => read_pin(
      here.dots.map(count => (count.extra, count.should_lack)),
      dot,
      other => positions.all(at => @has_rival(at, :extra_dot(other))),
    )
    :unexplained => Reading { chances: here.cells, wrong: here.wrong, usual: 0.0 }
  }
}

// The patterns that a page's errors could be part of.
pub fn View.suspects_on(self, at: Size) -> List<Pattern> {
  page = @pages.value[at]
  if not page.has_errors() { return [] }
  match @search {
    :lines | :columns => @places_on(at, reading => @search.is_shown_by(reading))
    :spots => unusual_cells(page).map(cell => Pattern.spot(cell.line, cell.column))
    :pins => {
      var pins = List<Pattern>()
      for dot in 1..=6 {
        pins.extend([Pattern.missing_dot(dot), Pattern.extra_dot(dot)])
      }

      pins
    }
    :unexplained => [:unexplained]
  }
}

// The lines, columns or pins that stand out on this page alone, or `unexplained` if it's ruined.
pub fn View.sighted_on(self, at: Size) -> List<Pattern> {
  require at < @pages.value.size
  claim if @search is :unexplained {
    result.has(:unexplained) == is_ruin(wrong_on(@pages.value[at]), @pages.value[at].extent)
  }

  page = @pages.value[at]
  if @search is :unexplained {
    return if page.has_ruinous_errors() { [:unexplained] } else { [] }
  }

  if @search is :spots or page.wrong_cells() < least_wrong_cells { return [] }
  if @search is :pins {
    return @suspects_on(at).filter(pin => @search.is_sighting(@read(pin, [at])))
  }

  // Most pages have too few wrong cells at any one place to be worth reading.
  var wrong = [0; 256]
  for cell in page.wrong.value { wrong[@number_of(cell)] += 1 }
  if wrong.all(count => count < least_wrong_cells) { return [] }
  @places_on(at, reading => @search.is_sighting(reading))
}

// Whether this pattern stands out on this page alone.
pub fn View.stands_out_on(self, at: Size, pattern: Pattern) -> Bool {
  @pages.value[at].wrong.value.count(cell => pattern.shows_in(cell)) >= least_wrong_cells
    and @search.is_sighting(@read(pattern, [at]))
}

// Whether a page is so bad, both at this place and elsewhere, that the place can't stand out.
pub fn View.is_bad_all_over(self, at: Size, place: Pattern) -> Bool {
  @pages.value[at].shows(place) and @search.is_drowned_in(@read(place, [at]))
}

fn View.number_of(self, cell: Cell) -> u8 {
  if @search is :lines { cell.line } else { cell.column }
}

// The lines, or else the columns, that have a wrong cell and pass this test. On a page that's wrong
// all over, this is much faster than reading them one by one.
fn View.places_on(self, at: Size, passes: fn(Reading) -> Bool) -> List<Pattern> {
  page = @pages.value[at]
  var slots: [u8?; 256] = [none; 256], groups = List<(u8, List<Cell>)>()
  for cell in page.wrong.value {
    number = @number_of(cell)
    if slots[number] is not none { continue }
    slots[number] = u8(groups.size)
    groups.push((number, []))
  }

  for cell in page.cells.value {
    if slots[@number_of(cell)] is some(slot) { groups[slot].1.push(cell) }
  }

  groups.filter_map(((number, cells)) => {
    place: Pattern = if @search is :lines { :line(number) } else { :column(number) }
    if passes(read_place(counts_of(cells), @counts_around(at, place))) { place } else { none }
  })
}

// The wrong cells that may have far more wrong dots than are usual on this page. It's
// a quick test, which leaves out no spot that stands out.
fn unusual_cells(page: Evidence) -> List<Cell> {
  var if_wanted = [0.0; 6], if_not = [0.0; 6]
  for at, count in page.counts.dots {
    // One of the errors may be the cell's own.
    if_wanted[at] = tally.rate(count.missing - 1, count.should_have) else 0.0
    if_not[at] = tally.rate(count.extra - 1, count.should_lack) else 0.0
  }

  page.wrong.value.filter(cell => {
    var usual = 0.0
    for at in 0..6 {
      usual += if has_dot(cell.expected, at + 1) { if_wanted[at] } else { if_not[at] }
    }

    F64((cell.expected ^ cell.found).count_ones()) > times_usual * usual
  })
}
