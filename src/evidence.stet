// What a machine is judged by: the cells of its checked sheets that nothing else has explained.

import ./braille { Cell, Dots }
import ./counts { Counts, counts_of }
import ./pattern { Pattern }
import ./reading { least_wrong_cells }
import ./sheet { Sheet, SheetId }
import ./source { SourceMistakes }

// How many cells a whole page has, explained or not, and how many of those should have dots.
pub data Extent { cells: Size, dotted: Size }

// The cells of a checked sheet that nothing has explained yet, and those that the source explains.
// `wrong` repeats the wrong ones of `cells`, since the search for each fault's bounds reads them.
pub type Evidence {
  pub readonly id: SheetId,
  pub readonly source: Text,
  pub readonly cells: Frozen<List<Cell>>,
  pub readonly source_cells: List<Cell>,
  pub readonly extent: Extent,
  pub readonly counts: Counts,
  pub readonly wrong: Frozen<List<Cell>>,
}
  claim braille.is_in_reading_order(@cells.value)
  claim @counts.are_of(@cells.value)
  claim @wrong.value == @cells.value.filter(cell => cell.is_wrong())

// Whether no page surely came before an earlier one in the list.
pub spec fn are_in_order(pages: [Evidence]) -> Bool {
  every j in 0..pages.size {
    every i in 0..j { not pages[j].id.is_before(pages[i].id) }
  }
}

pub spec fn are_same_sheets(these: [Evidence], those: [Evidence]) -> Bool {
  these.size == those.size and every at in 0..these.size { these[at].id == those[at].id }
}

pub fn Evidence.new(
  id: SheetId,
  source: Text,
  cells: Frozen<List<Cell>>,
  source_cells: List<Cell> = [],
) -> Evidence {
  require braille.is_in_reading_order(cells.value)

  extent = Extent {
    cells: cells.value.size + source_cells.size,
    dotted: count_dotted(cells.value) + count_dotted(source_cells),
  }

  counts = counts_of(cells.value)
  wrong = if counts.wrong == 0 { [] } else { cells.value.filter(cell => cell.is_wrong()) }
  Evidence { id, source, cells, source_cells, extent, counts, wrong: Frozen.of(wrong) }
}

fn count_dotted(cells: [Cell]) -> Int { cells.count(cell => cell.expected != 0) }

// Copies of a page have this in common.
pub fn Evidence.text_page(self) -> (Text, Int) { (@source, @id.page) }

pub fn Evidence.wrong_cells(self) -> Int {
  claim result == @cells.value.count(cell => cell.found != cell.expected)

  @counts.wrong
}

pub fn Evidence.has_errors(self) -> Bool { @counts.wrong > 0 }

// Whether a fault of this pattern had a chance to show on this page.
pub fn Evidence.could_show(self, pattern: Pattern) -> Bool {
  claim result == any cell in @cells.value { pattern.covers(cell) }

  if pattern is :line(line) {
    proof braille.every_pair_is_in_order(@cells.value)
    start = @cells.value.partition_point(cell => cell.line < line)
    return start < @cells.value.size and @cells.value[start].line == line
  }

  @cells.value.any(cell => pattern.covers(cell))
}

pub fn Evidence.shows(self, pattern: Pattern) -> Bool {
  claim result == any cell in @cells.value { pattern.shows_in(cell) }

  @wrong.value.any(cell => pattern.shows_in(cell))
}

// Whether a mistake of the source's looks like this pattern's work. The machine isn't blamed for
// that, but it isn't cleared either, since another machine with the same fault would look the same.
pub fn Evidence.may_hide(self, pattern: Pattern) -> Bool {
  @source_cells.any(cell => pattern.shows_in(cell))
}

// Drops the cells that something explains.
pub fn Evidence.without(self, is_explained: fn(Cell) -> Bool) -> Evidence {
  claim result.id == @id and result.source_cells == @source_cells and result.extent == @extent
  claim result.cells.value == @cells.value.filter(cell => not is_explained(cell))

  @with_cells(@cells.value.filter(cell => not is_explained(cell)))
}

// Takes some dots out of each cell, both as it was expected and as it was found. They're then no
// error, and no sign that a dot could have been lost there either.
pub fn Evidence.without_dots(self, dots_in: fn(Cell) -> Dots) -> Evidence {
  claim result.id == @id and result.source_cells == @source_cells and result.extent == @extent
  claim result.cells.value == @cells.value.map(cell => cell.without(dots_in(cell)))

  @with_cells(@cells.value.map(cell => cell.without(dots_in(cell))))
}

fn Evidence.with_cells(self, take cells: List<Cell>) -> Evidence {
  proved require braille.is_in_reading_order(cells)

  wrong = cells.filter(cell => cell.is_wrong())
  Evidence { ..self, counts: counts_of(cells), wrong: Frozen.of(wrong), cells: Frozen.of(cells) }
}

const last_column = u8.max_value()

// The cells from one line and column through another.
fn Evidence.between(self, first: (u8, u8), last: (u8, u8)) -> [Cell] {
  proved require first <= last
  claim result == @cells.value.filter(cell => is_between(cell, first, last))

  proof braille.every_pair_is_in_order(@cells.value)
  start = @cells.value.partition_point(cell => (cell.line, cell.column) < first)
  end = @cells.value.partition_point(cell => (cell.line, cell.column) <= last)
  proof filter_is_slice(@cells.value, start, end, cell => is_between(cell, first, last))
  @cells.value[start..end]
}

spec fn is_between(cell: Cell, first: (u8, u8), last: (u8, u8)) -> Bool {
  first <= (cell.line, cell.column) and (cell.line, cell.column) <= last
}

proof fn filter_is_slice(cells: [Cell], start: Int, end: Int, is_kept: fn(Cell) -> Bool) {
  require 0 <= start <= end <= cells.size
  require every at, cell in cells { is_kept(cell) == (start <= at < end) }
  claim cells.filter(is_kept) == cells[start..end]

  filter_none(cells[..start], is_kept)
  filter_all(cells[start..end], is_kept)

  // And nothing after the slice is kept.
  filter_none(cells[end..], is_kept)
}

pub spec fn Evidence.covered_cells(self, pattern: Pattern) -> Int {
  @cells.value.count(cell => pattern.covers(cell))
}

pub spec fn Evidence.spoiled_cells(self, pattern: Pattern) -> Int {
  @cells.value.count(cell => pattern.shows_in(cell))
}

// The counts at the pattern's place. That's the whole page for a pin.
pub fn Evidence.counts_at(self, pattern: Pattern) -> Counts {
  claim result.chances_for(pattern) == @covered_cells(pattern)
  claim result.wrong_for(pattern) == @spoiled_cells(pattern)

  match pattern {
    :line(line) => counts_of(@between((line, 0), (line, last_column)))
    :column(_) => counts_of(@cells.value.filter(cell => pattern.covers(cell)))
    :spot(line, column) => counts_of(@between((line, column), (line, column)))
    :missing_dot(_) | :extra_dot(_) | :unexplained => @counts
  }
}

// Of the cells that a pattern covers (`chances`), how many show it (`wrong`).
pub data Incidence { chances: Int = 0, wrong: Int = 0 }

pub fn incidence_on(pages: [Evidence], pattern: Pattern) -> Incidence {
  claim result.chances == pages.sum(page => page.covered_cells(pattern))
  claim result.wrong == pages.sum(page => page.spoiled_cells(pattern))

  var total = Incidence {}
  for page in pages {
    counts = page.counts_at(pattern)
    total.chances += counts.chances_for(pattern)
    total.wrong += counts.wrong_for(pattern)
  }

  total
}

pub spec fn wrong_on(page: Evidence) -> Int {
  page.cells.value.count(cell => cell.found != cell.expected)
}

// README.md's rule. It repeats the code's numbers, so that one slip can't change both.
pub spec fn is_ruin(wrong: Int, page: Extent) -> Bool { wrong >= 6 and 10 * wrong >= page.dotted }

fn are_ruinous(wrong: Int, page: Extent) -> Bool {
  wrong >= max(least_wrong_cells, page.dotted.ceil_div(10))
}

// A page that's mostly spaces can be ruined by 1% of its cells.
pub fn are_strays(wrong: Int, page: Extent) -> Bool {
  wrong <= page.cells / 100 and not are_ruinous(wrong, page)
}

// Whether the wrong cells that are left on this page are enough to ruin it. The page is ruined if
// that's still so once every other kind of fault has explained its own.
pub fn Evidence.has_ruinous_errors(self) -> Bool { are_ruinous(@wrong_cells(), @extent) }

// Whether a line or a column is mostly wrong on this page, whatever the rest is like.
pub fn Evidence.loses(self, place: Pattern) -> Bool {
  // README.md's rule, with its numbers repeated so that one slip can't change both.
  claim result
    == (place is :line(_) | :column(_)
      and @spoiled_cells(place) >= 6
      and 2 * @spoiled_cells(place)
        >= @cells.value.count(cell => place.covers(cell) and cell.expected != 0))

  if place is not :line(_) | :column(_) { return false }
  wrong = @wrong.value.count(cell => place.covers(cell))
  wrong >= least_wrong_cells
    and 2 * wrong >= @cells.value.count(cell => place.covers(cell) and cell.expected != 0)
}

spec fn is_evidence_of(page: Evidence, sheet: Sheet, mistakes: SourceMistakes) -> Bool {
  page.id == sheet.id
    and page.cells.value == sheet.cells.value.filter(cell => not mistakes.explain(sheet, cell))
    and page.source_cells == sheet.cells.value.filter(cell => mistakes.explain(sheet, cell))
    and page.extent.cells == sheet.cells.value.size
    and page.extent.dotted == sheet.cells.value.count(cell => cell.expected != 0)
}

// One machine's sheets in order, with the source's mistakes set apart.
pub fn evidence_of(sheets: [Sheet], mistakes: SourceMistakes) -> List<Evidence> {
  claim result.size == sheets.size and are_in_order(result)
  claim every page in result {
    any sheet in sheets { is_evidence_of(page, sheet, mistakes) }
  }

  claim every sheet in sheets {
    any page in result { is_evidence_of(page, sheet, mistakes) }
  }

  var pages = sheets.map(sheet => evidence_from(sheet, mistakes))
  pages.sort_by(page => (page.id.embossed_at, page.id.volume[..], page.id.page))
  pages
}

fn evidence_from(sheet: Sheet, mistakes: SourceMistakes) -> Evidence {
  claim is_evidence_of(result, sheet, mistakes)

  proof counts_add_up(sheet.cells.value, cell => mistakes.explain(sheet, cell))
  Evidence(sheet.id, sheet.source, mistakes.machine_cells(sheet), mistakes.source_cells(sheet))
}

proof fn counts_add_up(cells: [Cell], is_explained: fn(Cell) -> Bool) {
  claim cells.filter(cell => not is_explained(cell)).size + cells.filter(is_explained).size
    == cells.size
  claim cells.filter(cell => not is_explained(cell)).count(cell => cell.expected != 0)
      + cells.filter(is_explained).count(cell => cell.expected != 0)
    == cells.count(cell => cell.expected != 0)
}
