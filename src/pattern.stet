// The patterns that a machine's errors can follow.

import ./braille { Cell, Dot, Dots, has_dot }
import ./sheet { SheetId }
import ./tally { DotCount }

pub type Pattern =
  | line(u8)
  | column(u8)
  | spot(line: u8, column: u8)
  | missing_dot(Dot)
  | extra_dot(Dot)
  | unexplained

// What a fault of this pattern does to a cell. The code mustn't share this, so that a slip in
// `covers` or `shows_in` can't change the claims that call them.
spec fn Pattern.spoils(self, cell: Cell) -> Bool {
  cell.found != cell.expected and match self {
    :line(line) => line == cell.line
    :column(column) => column == cell.column
    :spot(line, column) => (line, column) == (cell.line, cell.column)
    :missing_dot(dot) => has_dot(cell.expected, dot) and not has_dot(cell.found, dot)
    :extra_dot(dot) => has_dot(cell.found, dot) and not has_dot(cell.expected, dot)
    :unexplained => true
  }
}

// Whether a fault of this pattern had a chance to show in this cell.
pub fn Pattern.covers(self, cell: Cell) -> Bool {
  claim result == any found: Dots { @spoils(Cell { ..cell, found }) }

  match self {
    :line(line) => cell.line == line
    :column(column) => cell.column == column
    :spot(line, column) => cell.line == line and cell.column == column
    :missing_dot(dot) => has_dot(cell.expected, dot)
    :extra_dot(dot) => not has_dot(cell.expected, dot)
    :unexplained => true
  }
}

pub fn Pattern.shows_in(self, cell: Cell) -> Bool {
  claim result == @spoils(cell)

  match self {
    :missing_dot(dot) | :extra_dot(dot) =>
      @covers(cell) and has_dot(cell.expected, dot) != has_dot(cell.found, dot)
    :line(_) | :column(_) | :spot(_, _) | :unexplained => @covers(cell) and cell.is_wrong()
  }
}

pub fn Pattern.is_pin(self) -> Bool { self is :missing_dot(_) | :extra_dot(_) }

pub fn Pattern.is_place(self) -> Bool { self is :line(_) | :column(_) | :spot(_, _) }

// A pin's own dot, or all six for any other fault.
pub fn Pattern.dots(self) -> Dots {
  if self is :missing_dot(dot) | :extra_dot(dot) { u8(1) << (dot - 1) } else { 0b111_111 }
}
