// The patterns that a machine's errors can follow, and how strongly some pages show one.

import ./braille { Cell, Dot, Dots, has_dot }
import ./sheet { SheetId }
import ./tally { DotCount }

pub type Pattern =
  | line(u8)
  | column(u8)
  | spot(line: u8, column: u8)
  | missing_dot(Dot)
  | extra_dot(Dot)
  | unexplained

// What a fault of this pattern does to a cell. The code mustn't share this, so that a slip in
// `covers` or `shows_in` can't change the claims that call them.
spec fn Pattern.spoils(self, cell: Cell) -> Bool {
  cell.found != cell.expected and match self {
    :line(line) => line == cell.line
    :column(column) => column == cell.column
    :spot(line, column) => (line, column) == (cell.line, cell.column)
    :missing_dot(dot) => has_dot(cell.expected, dot) and not has_dot(cell.found, dot)
    :extra_dot(dot) => has_dot(cell.found, dot) and not has_dot(cell.expected, dot)
    :unexplained => true
  }
}

// Whether a fault of this pattern had a chance to show in this cell.
pub fn Pattern.covers(self, cell: Cell) -> Bool {
  claim result == any found: Dots { @spoils(Cell { ..cell, found }) }

  match self {
    :line(line) => cell.line == line
    :column(column) => cell.column == column
    :spot(line, column) => cell.line == line and cell.column == column
    :missing_dot(dot) => has_dot(cell.expected, dot)
    :extra_dot(dot) => not has_dot(cell.expected, dot)
    :unexplained => true
  }
}

pub fn Pattern.shows_in(self, cell: Cell) -> Bool {
  claim result == @spoils(cell)

  match self {
    :missing_dot(dot) | :extra_dot(dot) =>
      @covers(cell) and has_dot(cell.expected, dot) != has_dot(cell.found, dot)
    :line(_) | :column(_) | :spot(_, _) | :unexplained => @covers(cell) and cell.is_wrong()
  }
}

pub fn Pattern.is_pin(self) -> Bool { self is :missing_dot(_) | :extra_dot(_) }

pub fn Pattern.is_place(self) -> Bool { self is :line(_) | :column(_) | :spot(_, _) }

// A pin's own dot, or all six for any other fault.
pub fn Pattern.dots(self) -> Dots {
  if self is :missing_dot(dot) | :extra_dot(dot) { u8(1) << (dot - 1) } else { 0b111_111 }
}

// A count of cells. `dots[0]` is for dot 1.
data Counts { cells: Int = 0, wrong: Int = 0, dots: [DotCount; 6] = [DotCount {}; 6] }

// Of the cells that were counted, how many a pattern covers and shows in. For a place, all of those
// cells have to be at it.
spec fn Counts.chances_for(self, pattern: Pattern) -> Int {
  match pattern {
    :missing_dot(dot) => @dots[dot - 1].should_have
    :extra_dot(dot) => @dots[dot - 1].should_lack
    :line(_) | :column(_) | :spot(_, _) | :unexplained => @cells
  }
}

spec fn Counts.wrong_for(self, pattern: Pattern) -> Int {
  match pattern {
    :missing_dot(dot) => @dots[dot - 1].missing
    :extra_dot(dot) => @dots[dot - 1].extra
    :line(_) | :column(_) | :spot(_, _) | :unexplained => @wrong
  }
}

spec fn Counts.are_of(self, cells: [Cell]) -> Bool {
  @cells == cells.size
    and @wrong == cells.count(cell => cell.is_wrong())
    and every at in 0..6 { tally.is_count_of(@dots[at], cells, at + 1) }
}

fn counts_of(cells: [Cell]) -> Counts {
  claim result.are_of(cells)

  var counts = Counts { cells: cells.size, wrong: cells.count(cell => cell.is_wrong()) }
  for dot in 1..=6 { counts.dots[dot - 1] = tally.count_dot(cells, dot) }
  counts
}

fn Counts.add(edit self, other: Counts) {
  @cells += other.cells
  @wrong += other.wrong
  for at in 0..6 { @dots[at].add(other.dots[at]) }
}

fn Counts.subtract(edit self, part: Counts) {
  @cells -= part.cells
  @wrong -= part.wrong
  for at in 0..6 { @dots[at].subtract(part.dots[at]) }
}

// A known fault of the kind that's searched for, and for a place, the cells of a page that it
// spoiled.
data Rival { pattern: Pattern, spoiled: Counts = Counts {} }

// How many cells a whole page has, explained or not, and how many of those should have dots.
pub data Extent { cells: Size, dotted: Size }

// The cells of a checked sheet that nothing has explained yet, and those that the source explains.
// `wrong` repeats the wrong ones of `cells`, since the search for each fault's bounds reads them.
// `confirmed` has the patterns that were sighted here, and that another copy of the page is clear
// of. `relapses` has the places that were lost here again, where that doesn't stand out.
pub type Evidence {
  pub readonly id: SheetId,
  pub readonly source: Text,
  pub readonly cells: Frozen<List<Cell>>,
  pub readonly source_cells: List<Cell>,
  pub readonly extent: Extent,
  pub confirmed: List<Pattern> = [],
  pub relapses: List<Pattern> = [],
  counts: Counts,
  pub readonly wrong: Frozen<List<Cell>>,
  rivals: List<Rival> = [],
}
  claim braille.is_in_reading_order(@cells.value)
  claim @counts.are_of(@cells.value)
  claim @wrong.value == @cells.value.filter(cell => cell.is_wrong())

// Whether no page surely came before an earlier one in the list.
pub spec fn are_in_order(pages: [Evidence]) -> Bool {
  every j in 0..pages.size {
    every i in 0..j { not pages[j].id.is_before(pages[i].id) }
  }
}

pub spec fn are_same_sheets(these: [Evidence], those: [Evidence]) -> Bool {
  these.size == those.size and every at in 0..these.size { these[at].id == those[at].id }
}

pub fn Evidence.new(
  id: SheetId,
  source: Text,
  cells: Frozen<List<Cell>>,
  source_cells: List<Cell> = [],
) -> Evidence {
  require braille.is_in_reading_order(cells.value)

  extent = Extent {
    cells: cells.value.size + source_cells.size,
    dotted: count_dotted(cells.value) + count_dotted(source_cells),
  }

  counts = counts_of(cells.value)
  wrong = if counts.wrong == 0 { [] } else { cells.value.filter(cell => cell.is_wrong()) }
  Evidence { id, source, cells, source_cells, extent, counts, wrong: Frozen.of(wrong) }
}

fn count_dotted(cells: [Cell]) -> Int { cells.count(cell => cell.expected != 0) }

// Copies of a page have this in common.
pub fn Evidence.text_page(self) -> (Text, Int) { (@source, @id.page) }

pub fn Evidence.wrong_cells(self) -> Int {
  claim result == @cells.value.count(cell => cell.found != cell.expected)

  @counts.wrong
}

pub fn Evidence.has_errors(self) -> Bool { @counts.wrong > 0 }

// Whether a fault of this pattern had a chance to show on this page.
pub fn Evidence.could_show(self, pattern: Pattern) -> Bool {
  claim result == any cell in @cells.value { pattern.covers(cell) }

  if pattern is :line(line) {
    proof braille.every_pair_is_in_order(@cells.value)
    start = @cells.value.partition_point(cell => cell.line < line)
    return start < @cells.value.size and @cells.value[start].line == line
  }

  @cells.value.any(cell => pattern.covers(cell))
}

pub fn Evidence.shows(self, pattern: Pattern) -> Bool {
  claim result == any cell in @cells.value { pattern.shows_in(cell) }

  @wrong.value.any(cell => pattern.shows_in(cell))
}

// Whether a mistake of the source's looks like this pattern's work. The machine isn't blamed for
// that, but it isn't cleared either, since another machine with the same fault would look the same.
pub fn Evidence.may_hide(self, pattern: Pattern) -> Bool {
  @source_cells.any(cell => pattern.shows_in(cell))
}

// Drops the cells that something explains.
pub fn Evidence.without(self, is_explained: fn(Cell) -> Bool) -> Evidence {
  claim result.id == @id and result.source_cells == @source_cells and result.extent == @extent
  claim result.cells.value == @cells.value.filter(cell => not is_explained(cell))

  @with_cells(@cells.value.filter(cell => not is_explained(cell)))
}

// Takes some dots out of each cell, both as it was expected and as it was found. They're then no
// error, and no sign that a dot could have been lost there either.
pub fn Evidence.without_dots(self, dots_in: fn(Cell) -> Dots) -> Evidence {
  claim result.id == @id and result.source_cells == @source_cells and result.extent == @extent
  claim result.cells.value == @cells.value.map(cell => cell.without(dots_in(cell)))

  @with_cells(@cells.value.map(cell => cell.without(dots_in(cell))))
}

fn Evidence.with_cells(self, take cells: List<Cell>) -> Evidence {
  proved require braille.is_in_reading_order(cells)

  wrong = cells.filter(cell => cell.is_wrong())
  Evidence { ..self, counts: counts_of(cells), wrong: Frozen.of(wrong), cells: Frozen.of(cells) }
}

// Keeps these faults' errors, but doesn't let them make any other of their kind look usual.
pub fn Evidence.with_rivals(take self, patterns: [Pattern]) -> Evidence {
  rivals = patterns.map(pattern => {
    if pattern.is_pin() { return Rival { pattern } }
    Rival { pattern, spoiled: counts_of(@wrong.value.filter(cell => pattern.shows_in(cell))) }
  })

  Evidence { ..self, rivals }
}

fn Evidence.has_rival(self, pattern: Pattern) -> Bool { @rivals.any(it => it.pattern == pattern) }

const last_column = u8.max_value()

// The cells from one line and column through another.
fn Evidence.between(self, first: (u8, u8), last: (u8, u8)) -> [Cell] {
  proved require first <= last
  claim result == @cells.value.filter(cell => is_between(cell, first, last))

  proof braille.every_pair_is_in_order(@cells.value)
  start = @cells.value.partition_point(cell => (cell.line, cell.column) < first)
  end = @cells.value.partition_point(cell => (cell.line, cell.column) <= last)
  proof filter_is_slice(@cells.value, start, end, cell => is_between(cell, first, last))
  @cells.value[start..end]
}

spec fn is_between(cell: Cell, first: (u8, u8), last: (u8, u8)) -> Bool {
  first <= (cell.line, cell.column) and (cell.line, cell.column) <= last
}

proof fn filter_is_slice(cells: [Cell], start: Int, end: Int, is_kept: fn(Cell) -> Bool) {
  require 0 <= start <= end <= cells.size
  require every at, cell in cells { is_kept(cell) == (start <= at < end) }
  claim cells.filter(is_kept) == cells[start..end]

  filter_none(cells[..start], is_kept)
  filter_all(cells[start..end], is_kept)

  // And nothing after the slice is kept.
  filter_none(cells[end..], is_kept)
}

pub spec fn Evidence.covered_cells(self, pattern: Pattern) -> Int {
  @cells.value.count(cell => pattern.covers(cell))
}

pub spec fn Evidence.spoiled_cells(self, pattern: Pattern) -> Int {
  @cells.value.count(cell => pattern.shows_in(cell))
}

// The counts at the pattern's place. That's the whole page for a pin.
fn Evidence.counts_at(self, pattern: Pattern) -> Counts {
  claim result.chances_for(pattern) == @covered_cells(pattern)
  claim result.wrong_for(pattern) == @spoiled_cells(pattern)

  match pattern {
    :line(line) => counts_of(@between((line, 0), (line, last_column)))
    :column(_) => counts_of(@cells.value.filter(cell => pattern.covers(cell)))
    :spot(line, column) => counts_of(@between((line, column), (line, column)))
    :missing_dot(_) | :extra_dot(_) | :unexplained => @counts
  }
}

// The counts that a place is compared with, which include its own.
fn Evidence.counts_around(self, place: Pattern) -> Counts {
  var counts = @counts
  for rival in @rivals {
    if rival.pattern != place { counts.subtract(rival.spoiled) }
  }

  counts
}

// Of the cells that a pattern covers (`chances`), how many show it (`wrong`), and how many would
// have anyway, to judge by the other errors on the same pages (`usual`). `may_be_luck` is set if a
// place could have had all of its errors by luck, however few there were elsewhere.
pub data Reading { chances: Int, wrong: Int, usual: F64, may_be_luck: Bool = false }

pub fn Pattern.read(self, pages: [Evidence]) -> Reading {
  claim result.chances == pages.sum(page => page.covered_cells(self))
  claim result.wrong == pages.sum(page => page.spoiled_cells(self))

  var here = Counts {}, whole = Counts {}
  for at, page in pages {
    invariant here.chances_for(self) == pages[..at].sum(it => it.covered_cells(self))
    invariant here.wrong_for(self) == pages[..at].sum(it => it.spoiled_cells(self))

    here.add(page.counts_at(self))
    if @is_place() { whole.add(page.counts_around(self)) }
  }

  match self {
    :line(_) | :column(_) | :spot(_, _) => read_place(here, whole)
    :missing_dot(dot) => read_pin(
      here.dots.map(count => (count.missing, count.should_have)),
      dot,
      other => pages.all(page => page.has_rival(:missing_dot(other))),
    )
    :extra_dot(dot) => read_pin(
      here.dots.map(count => (count.extra, count.should_lack)),
      dot,
      other => pages.all(page => page.has_rival(:extra_dot(other))),
    )
    :unexplained => Reading { chances: here.cells, wrong: here.wrong, usual: 0.0 }
  }
}

// Reads each line, or each column, that has a wrong cell. On a page that's wrong all over, this is
// much faster than reading them one by one.
pub fn Evidence.read_each(
  self,
  number_of: fn(Cell) -> u8,
  place_of: fn(u8) -> Pattern,
) -> List<(Pattern, Reading)> {
  var positions: [u8?; 256] = [none; 256], groups = List<(u8, List<Cell>)>()
  for cell in @wrong.value {
    number = number_of(cell)
    if positions[number] is not none { continue }
    positions[number] = u8(groups.size)
    groups.push((number, []))
  }

  for cell in @cells.value {
    if positions[number_of(cell)] is some(at) { groups[at].1.push(cell) }
  }

  groups.map(((number, cells)) => {
    place = place_of(number)
    (place, read_place(counts_of(cells), @counts_around(place)))
  })
}

// The wrong cells that may have over so many times the wrong dots that are usual on this page. It's
// a quick test, which leaves out no spot that stands out.
pub fn Evidence.unusual_cells(self, times_usual: F64) -> List<Cell> {
  var if_wanted = [0.0; 6], if_not = [0.0; 6]
  for at, count in @counts.dots {
    // One of the errors may be the cell's own.
    if_wanted[at] = tally.rate(count.missing - 1, count.should_have) else 0.0
    if_not[at] = tally.rate(count.extra - 1, count.should_lack) else 0.0
  }

  @wrong.value.filter(cell => {
    var usual = 0.0
    for at in 0..6 {
      usual += if has_dot(cell.expected, at + 1) { if_wanted[at] } else { if_not[at] }
    }

    F64((cell.expected ^ cell.found).count_ones()) > times_usual * usual
  })
}

// The log of odds of about 1,000 to 1.
const least_place_surprise = 7.0

// A place is compared with the rest of the page dot by dot, so that a failing pin doesn't make a
// line that's full of its dot look like feed trouble.
fn read_place(here: Counts, whole: Counts) -> Reading {
  var usual_dots = 0.0, wrong_dots = 0, surprise = 0.0
  for at in 0..6 {
    (mine, all) = (here.dots[at], whole.dots[at])
    usual_dots += at_rate_elsewhere(mine.missing, mine.should_have, all.missing, all.should_have)
    usual_dots += at_rate_elsewhere(mine.extra, mine.should_lack, all.extra, all.should_lack)
    wrong_dots += mine.missing + mine.extra
    if surprise >= least_place_surprise { continue }
    surprise += surprise_at(mine.missing, mine.should_have, all.should_have)
    surprise += surprise_at(mine.extra, mine.should_lack, all.should_lack)
  }

  cells_per_dot = tally.rate(here.wrong, wrong_dots) else 1.0
  Reading {
    chances: here.cells,
    wrong: here.wrong,
    usual: usual_dots * cells_per_dot,
    may_be_luck: surprise < least_place_surprise,
  }
}

// The log of the odds against so many of a pin's errors all falling at one place. They're low if it
// has most of the cells with that dot, as column 1 has of dot 6 when each line starts with a
// capital.
fn surprise_at(wrong: Int, chances: Int, all_chances: Int) -> F64 {
  if wrong == 0 { 0.0 } else { F64(wrong) * (F64(all_chances) / F64(chances)).ln() }
}

pub fn at_rate_elsewhere(wrong: Int, chances: Int, all_wrong: Int, all_chances: Int) -> F64 {
  match tally.rate(all_wrong - wrong, all_chances - chances) {
    some(elsewhere) => elsewhere * F64(chances)
    none => F64(wrong)  // With nothing to compare them to, these errors don't single out the place.
  }
}

// A pin is compared with the median of the others, so that up to three can fail at once, or else
// with the worst that isn't known to be failing. `pins` has each one's wrong cells and chances.
fn read_pin(pins: [(Int, Int)], dot: Dot, is_failing: fn(Dot) -> Bool) -> Reading {
  var others = List<(F64, Dot)>()
  for at, (wrong, chances) in pins {
    if at != dot - 1 and tally.rate(wrong, chances) is some(rate) { others.push((rate, at + 1)) }
  }

  others.sort_by(other => other.0)
  median = if others.is_empty() { 0.0 } else { others[(others.size - 1) / 2].0 }
  worst_sound = others.last_where(other => not is_failing(other.1))?.0 else median
  (wrong, chances) = pins[dot - 1]
  Reading { chances, wrong, usual: min(median, worst_sound) * F64(chances) }
}
