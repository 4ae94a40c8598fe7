// What a machine is judged by: the cells of its checked sheets that nothing else has explained.

import ./braille { Cell, Dots, has_dot }
import ./counts { Counts, counts_of }
import ./pattern { Pattern }
import ./reading { Reading, least_wrong_cells, read_pin, read_place }
import ./sheet { Sheet, SheetId }
import ./source { SourceMistakes }
import ./tally

// A known fault of the kind that's searched for, and for a place, the cells of a page that it
// spoiled.
data Rival { pattern: Pattern, spoiled: Counts = Counts {} }

// How many cells a whole page has, explained or not, and how many of those should have dots.
pub data Extent { cells: Size, dotted: Size }

// The cells of a checked sheet that nothing has explained yet, and those that the source explains.
// `wrong` repeats the wrong ones of `cells`, since the search for each fault's bounds reads them.
pub type Evidence {
  pub readonly id: SheetId,
  pub readonly source: Text,
  pub readonly cells: Frozen<List<Cell>>,
  pub readonly source_cells: List<Cell>,
  pub readonly extent: Extent,
  counts: Counts,
  pub readonly wrong: Frozen<List<Cell>>,
  rivals: List<Rival> = [],
}
  claim braille.is_in_reading_order(@cells.value)
  claim @counts.are_of(@cells.value)
  claim @wrong.value == @cells.value.filter(cell => cell.is_wrong())

// Whether no page surely came before an earlier one in the list.
pub spec fn are_in_order(pages: [Evidence]) -> Bool {
  every j in 0..pages.size {
    every i in 0..j { not pages[j].id.is_before(pages[i].id) }
  }
}

pub spec fn are_same_sheets(these: [Evidence], those: [Evidence]) -> Bool {
  these.size == those.size and every at in 0..these.size { these[at].id == those[at].id }
}

pub fn Evidence.new(
  id: SheetId,
  source: Text,
  cells: Frozen<List<Cell>>,
  source_cells: List<Cell> = [],
) -> Evidence {
  require braille.is_in_reading_order(cells.value)

  extent = Extent {
    cells: cells.value.size + source_cells.size,
    dotted: count_dotted(cells.value) + count_dotted(source_cells),
  }

  counts = counts_of(cells.value)
  wrong = if counts.wrong == 0 { [] } else { cells.value.filter(cell => cell.is_wrong()) }
  Evidence { id, source, cells, source_cells, extent, counts, wrong: Frozen.of(wrong) }
}

fn count_dotted(cells: [Cell]) -> Int { cells.count(cell => cell.expected != 0) }

// Copies of a page have this in common.
pub fn Evidence.text_page(self) -> (Text, Int) { (@source, @id.page) }

pub fn Evidence.wrong_cells(self) -> Int {
  claim result == @cells.value.count(cell => cell.found != cell.expected)

  @counts.wrong
}

pub fn Evidence.has_errors(self) -> Bool { @counts.wrong > 0 }

// Whether a fault of this pattern had a chance to show on this page.
pub fn Evidence.could_show(self, pattern: Pattern) -> Bool {
  claim result == any cell in @cells.value { pattern.covers(cell) }

  if pattern is :line(line) {
    proof braille.every_pair_is_in_order(@cells.value)
    start = @cells.value.partition_point(cell => cell.line < line)
    return start < @cells.value.size and @cells.value[start].line == line
  }

  @cells.value.any(cell => pattern.covers(cell))
}

pub fn Evidence.shows(self, pattern: Pattern) -> Bool {
  claim result == any cell in @cells.value { pattern.shows_in(cell) }

  @wrong.value.any(cell => pattern.shows_in(cell))
}

// Whether a mistake of the source's looks like this pattern's work. The machine isn't blamed for
// that, but it isn't cleared either, since another machine with the same fault would look the same.
pub fn Evidence.may_hide(self, pattern: Pattern) -> Bool {
  @source_cells.any(cell => pattern.shows_in(cell))
}

// Drops the cells that something explains.
pub fn Evidence.without(self, is_explained: fn(Cell) -> Bool) -> Evidence {
  claim result.id == @id and result.source_cells == @source_cells and result.extent == @extent
  claim result.cells.value == @cells.value.filter(cell => not is_explained(cell))

  @with_cells(@cells.value.filter(cell => not is_explained(cell)))
}

// Takes some dots out of each cell, both as it was expected and as it was found. They're then no
// error, and no sign that a dot could have been lost there either.
pub fn Evidence.without_dots(self, dots_in: fn(Cell) -> Dots) -> Evidence {
  claim result.id == @id and result.source_cells == @source_cells and result.extent == @extent
  claim result.cells.value == @cells.value.map(cell => cell.without(dots_in(cell)))

  @with_cells(@cells.value.map(cell => cell.without(dots_in(cell))))
}

fn Evidence.with_cells(self, take cells: List<Cell>) -> Evidence {
  proved require braille.is_in_reading_order(cells)

  wrong = cells.filter(cell => cell.is_wrong())
  Evidence { ..self, counts: counts_of(cells), wrong: Frozen.of(wrong), cells: Frozen.of(cells) }
}

// Keeps these faults' errors, but doesn't let them make any other of their kind look usual.
pub fn Evidence.with_rivals(take self, patterns: [Pattern]) -> Evidence {
  rivals = patterns.map(pattern => {
    if pattern.is_pin() { return Rival { pattern } }
    Rival { pattern, spoiled: counts_of(@wrong.value.filter(cell => pattern.shows_in(cell))) }
  })

  Evidence { ..self, rivals }
}

fn Evidence.has_rival(self, pattern: Pattern) -> Bool { @rivals.any(it => it.pattern == pattern) }

const last_column = u8.max_value()

// The cells from one line and column through another.
fn Evidence.between(self, first: (u8, u8), last: (u8, u8)) -> [Cell] {
  proved require first <= last
  claim result == @cells.value.filter(cell => is_between(cell, first, last))

  proof braille.every_pair_is_in_order(@cells.value)
  start = @cells.value.partition_point(cell => (cell.line, cell.column) < first)
  end = @cells.value.partition_point(cell => (cell.line, cell.column) <= last)
  proof filter_is_slice(@cells.value, start, end, cell => is_between(cell, first, last))
  @cells.value[start..end]
}

spec fn is_between(cell: Cell, first: (u8, u8), last: (u8, u8)) -> Bool {
  first <= (cell.line, cell.column) and (cell.line, cell.column) <= last
}

proof fn filter_is_slice(cells: [Cell], start: Int, end: Int, is_kept: fn(Cell) -> Bool) {
  require 0 <= start <= end <= cells.size
  require every at, cell in cells { is_kept(cell) == (start <= at < end) }
  claim cells.filter(is_kept) == cells[start..end]

  filter_none(cells[..start], is_kept)
  filter_all(cells[start..end], is_kept)

  // And nothing after the slice is kept.
  filter_none(cells[end..], is_kept)
}

pub spec fn Evidence.covered_cells(self, pattern: Pattern) -> Int {
  @cells.value.count(cell => pattern.covers(cell))
}

pub spec fn Evidence.spoiled_cells(self, pattern: Pattern) -> Int {
  @cells.value.count(cell => pattern.shows_in(cell))
}

// The counts at the pattern's place. That's the whole page for a pin.
fn Evidence.counts_at(self, pattern: Pattern) -> Counts {
  claim result.chances_for(pattern) == @covered_cells(pattern)
  claim result.wrong_for(pattern) == @spoiled_cells(pattern)

  match pattern {
    :line(line) => counts_of(@between((line, 0), (line, last_column)))
    :column(_) => counts_of(@cells.value.filter(cell => pattern.covers(cell)))
    :spot(line, column) => counts_of(@between((line, column), (line, column)))
    :missing_dot(_) | :extra_dot(_) | :unexplained => @counts
  }
}

// The counts that a place is compared with, which include its own.
fn Evidence.counts_around(self, place: Pattern) -> Counts {
  var counts = @counts
  for rival in @rivals {
    if rival.pattern != place { counts.subtract(rival.spoiled) }
  }

  counts
}

pub fn read_pattern(pattern: Pattern, pages: [Evidence]) -> Reading {
  claim result.chances == pages.sum(page => page.covered_cells(pattern))
  claim result.wrong == pages.sum(page => page.spoiled_cells(pattern))

  var here = Counts {}, whole = Counts {}
  for at, page in pages {
    invariant here.chances_for(pattern) == pages[..at].sum(it => it.covered_cells(pattern))
    invariant here.wrong_for(pattern) == pages[..at].sum(it => it.spoiled_cells(pattern))

    here.add(page.counts_at(pattern))
    if pattern.is_place() { whole.add(page.counts_around(pattern)) }
  }

  match pattern {
    :line(_) | :column(_) | :spot(_, _) => read_place(here, whole)
    :missing_dot(dot) => read_pin(
      here.dots.map(count => (count.missing, count.should_have)),
      dot,
      other => pages.all(page => page.has_rival(:missing_dot(other))),
    )
    :extra_dot(dot) => read_pin(
      here.dots.map(count => (count.extra, count.should_lack)),
      dot,
      other => pages.all(page => page.has_rival(:extra_dot(other))),
    )
    :unexplained => Reading { chances: here.cells, wrong: here.wrong, usual: 0.0 }
  }
}

// Reads each line, or each column, that has a wrong cell. On a page that's wrong all over, this is
// much faster than reading them one by one.
pub fn Evidence.read_each(
  self,
  number_of: fn(Cell) -> u8,
  place_of: fn(u8) -> Pattern,
) -> List<(Pattern, Reading)> {
  var positions: [u8?; 256] = [none; 256], groups = List<(u8, List<Cell>)>()
  for cell in @wrong.value {
    number = number_of(cell)
    if positions[number] is not none { continue }
    positions[number] = u8(groups.size)
    groups.push((number, []))
  }

  for cell in @cells.value {
    if positions[number_of(cell)] is some(at) { groups[at].1.push(cell) }
  }

  groups.map(((number, cells)) => {
    place = place_of(number)
    (place, read_place(counts_of(cells), @counts_around(place)))
  })
}

// The wrong cells that may have over so many times the wrong dots that are usual on this page. It's
// a quick test, which leaves out no spot that stands out.
pub fn Evidence.unusual_cells(self, times_usual: F64) -> List<Cell> {
  var if_wanted = [0.0; 6], if_not = [0.0; 6]
  for at, count in @counts.dots {
    // One of the errors may be the cell's own.
    if_wanted[at] = tally.rate(count.missing - 1, count.should_have) else 0.0
    if_not[at] = tally.rate(count.extra - 1, count.should_lack) else 0.0
  }

  @wrong.value.filter(cell => {
    var usual = 0.0
    for at in 0..6 {
      usual += if has_dot(cell.expected, at + 1) { if_wanted[at] } else { if_not[at] }
    }

    F64((cell.expected ^ cell.found).count_ones()) > times_usual * usual
  })
}

pub spec fn wrong_on(page: Evidence) -> Int {
  page.cells.value.count(cell => cell.found != cell.expected)
}

// README.md's rule. It repeats the code's numbers, so that one slip can't change both.
pub spec fn is_ruin(wrong: Int, page: Extent) -> Bool { wrong >= 6 and 10 * wrong >= page.dotted }

fn are_ruinous(wrong: Int, page: Extent) -> Bool {
  wrong >= max(least_wrong_cells, page.dotted.ceil_div(10))
}

// A page that's mostly spaces can be ruined by 1% of its cells.
pub fn are_strays(wrong: Int, page: Extent) -> Bool {
  wrong <= page.cells / 100 and not are_ruinous(wrong, page)
}

// Whether the wrong cells that are left on this page are enough to ruin it. The page is ruined if
// that's still so once every other kind of fault has explained its own.
pub fn Evidence.has_ruinous_errors(self) -> Bool { are_ruinous(@wrong_cells(), @extent) }

// Whether a line or a column is mostly wrong on this page, whatever the rest is like.
pub fn Evidence.loses(self, place: Pattern) -> Bool {
  // README.md's rule, with its numbers repeated so that one slip can't change both.
  claim result
    == (place is :line(_) | :column(_)
      and @spoiled_cells(place) >= 6
      and 2 * @spoiled_cells(place)
        >= @cells.value.count(cell => place.covers(cell) and cell.expected != 0))

  if place is not :line(_) | :column(_) { return false }
  wrong = @wrong.value.count(cell => place.covers(cell))
  wrong >= least_wrong_cells
    and 2 * wrong >= @cells.value.count(cell => place.covers(cell) and cell.expected != 0)
}

spec fn is_evidence_of(page: Evidence, sheet: Sheet, mistakes: SourceMistakes) -> Bool {
  page.id == sheet.id
    and page.cells.value == sheet.cells.value.filter(cell => not mistakes.explain(sheet, cell))
    and page.source_cells == sheet.cells.value.filter(cell => mistakes.explain(sheet, cell))
    and page.extent.cells == sheet.cells.value.size
    and page.extent.dotted == sheet.cells.value.count(cell => cell.expected != 0)
}

// One machine's sheets in order, with the source's mistakes set apart.
pub fn evidence_of(sheets: [Sheet], mistakes: SourceMistakes) -> List<Evidence> {
  claim result.size == sheets.size and are_in_order(result)
  claim every page in result {
    any sheet in sheets { is_evidence_of(page, sheet, mistakes) }
  }

  claim every sheet in sheets {
    any page in result { is_evidence_of(page, sheet, mistakes) }
  }

  var pages = sheets.map(sheet => evidence_from(sheet, mistakes))
  pages.sort_by(page => (page.id.embossed_at, page.id.volume[..], page.id.page))
  pages
}

fn evidence_from(sheet: Sheet, mistakes: SourceMistakes) -> Evidence {
  claim is_evidence_of(result, sheet, mistakes)

  proof counts_add_up(sheet.cells.value, cell => mistakes.explain(sheet, cell))
  Evidence(sheet.id, sheet.source, mistakes.machine_cells(sheet), mistakes.source_cells(sheet))
}

proof fn counts_add_up(cells: [Cell], is_explained: fn(Cell) -> Bool) {
  claim cells.filter(cell => not is_explained(cell)).size + cells.filter(is_explained).size
    == cells.size
  claim cells.filter(cell => not is_explained(cell)).count(cell => cell.expected != 0)
      + cells.filter(is_explained).count(cell => cell.expected != 0)
    == cells.count(cell => cell.expected != 0)
}
