// Six-dot braille, and what a proofreader expected and found in each cell of a page.

// Dot n is bit n - 1, as in Unicode's braille patterns.
pub type Dots = u8 where it < 64

pub type Dot = Int where 1 <= it <= 6

pub const max_lines = 100
pub const max_columns = 100

// Lines and columns count from 1, from the top left of the page.
pub data Cell { line: u8, column: u8, expected: Dots, found: Dots }

pub fn has_dot(dots: Dots, dot: Dot) -> Bool {
  claim result == ((Int(dots) / [1, 2, 4, 8, 16, 32][dot - 1]) % 2 == 1)

  ((dots >> (dot - 1)) & 1) == 1
}

pub fn Cell.is_wrong(self) -> Bool { @expected != @found }

pub fn Cell.without(self, dots: Dots) -> Cell {
  claim (result.line, result.column) == (@line, @column) and every dot in 1..7 {
    has_dot(result.expected, dot) == (has_dot(@expected, dot) and not has_dot(dots, dot))
      and has_dot(result.found, dot) == (has_dot(@found, dot) and not has_dot(dots, dot))
  }

  Cell { ..self, expected: @expected & ~dots, found: @found & ~dots }
}

// A line's or a spot's cells are found by binary search, which needs this.
pub fn is_in_reading_order(cells: [Cell]) -> Bool {
  every at in 1..cells.size {
    (cells[at - 1].line, cells[at - 1].column) < (cells[at].line, cells[at].column)
  }
}

pub proof fn every_pair_is_in_order(cells: [Cell]) {
  require is_in_reading_order(cells)
  claim every j in 0..cells.size {
    every i in 0..j {
      (cells[i].line, cells[i].column) < (cells[j].line, cells[j].column)
    }
  }
}

const blank_pattern = 0x2800

fn read_dots(character: Char) -> Dots? {
  if character == ' ' { return 0 }
  Dots.of(try u8.of(Int(character) - blank_pattern))
}

pub fn character(dots: Dots) -> Text {
  pattern = Char.of(u32(blank_pattern + Int(dots))) else panic("every braille pattern is a Char")
  "{pattern}"
}

// A cell as people are shown it, in braille characters.
pub data ShownCell { line: u8, column: u8, expected: Text, found: Text }

pub fn Cell.shown(self) -> ShownCell {
  ShownCell {
    line: @line,
    column: @column,
    expected: character(@expected),
    found: character(@found),
  }
}

pub type PageError =
  | no_cells
  | too_many_lines
  | line_counts_differ
  | too_long(line: Int)
  | lengths_differ(line: Int)
  | not_braille(line: Int, column: Int)

// Pairs the cells that a whole page should have had with the ones that it has, in reading order.
// A cell that has no partner is refused, since padding would invent a finding.
pub fn read_page(expected: [Text], found: [Text]) -> List<Cell> {
  claim if succeeds { not result.is_empty() and is_in_reading_order(result) }

  if expected.size != found.size { fail PageError.line_counts_differ }
  if expected.size > max_lines { fail PageError.too_many_lines }

  var cells = List<Cell>()
  for index in 0..expected.size {
    line = index + 1
    (wanted, seen) = (expected[index].char_list(), found[index].char_list())
    if wanted.size != seen.size { fail PageError.lengths_differ(line) }
    if wanted.size > max_columns { fail PageError.too_long(line) }

    for at in 0..wanted.size {
      invariant is_in_reading_order(cells)
        and every cell in cells { (cell.line, cell.column) <= (line, at) }

      column = at + 1
      cells.push(Cell {
        line: u8(line),
        column: u8(column),
        expected: read_dots(wanted[at]) else fail PageError.not_braille(line, column),
        found: read_dots(seen[at]) else fail PageError.not_braille(line, column),
      })
    }
  }

  // A check of nothing would make a page look clean.
  if cells.is_empty() { fail PageError.no_cells }
  cells
}
