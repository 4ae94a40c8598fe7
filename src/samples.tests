// Made-up sheets, for tests of the analysis.

import random
import ./braille { Cell, Dots }
import ./sheet { Sheet, SheetId }

pub fn at_hour(hour: Int) -> Moment { Moment.epoch() + 1h * hour }

// A sheet of one line, which is alone in its volume.
pub fn short_sheet(machine: Str, source: Str, page: Int, expected: Text, found: Text) -> Sheet {
  id = SheetId { embossed_at: at_hour(0), volume: "{source}-{machine}", run: "run", page }
  Sheet { id, machine, source, cells: Frozen.of(braille.read_page([expected], [found])) }
}

// Embosses and checks pages of a source, an hour apart. Each has 25 lines of 40 cells, of which a
// fifth are blank. `emboss` is given a page's number and a cell, and returns the dots that come
// out.
pub fn full_sheets(
  machine: Str,
  source: Str,
  pages: Int,
  emboss: fn(Int, Cell) -> Dots,
) -> List<Sheet> {
  var text = random.new(u64(source.bytes.sum(b => Int(b)))), sheets = List<Sheet>()
  for page in 1..=pages {
    var cells = List<Cell>()
    for at in 0..1_000 {
      expected: Dots = if text.below(5) == 0 { 0 } else { u8(text.below(64)) }
      perfect = Cell { line: u8(at / 40 + 1), column: u8(at % 40 + 1), expected, found: expected }
      cells.push(Cell { ..perfect, found: emboss(page, perfect) })
    }

    id = SheetId {
      embossed_at: at_hour(page),
      volume: "{source}-{machine}",
      run: "run-{page}",
      page,
    }

    sheets.push(Sheet { id, machine, source, cells: Frozen.of(cells) })
  }

  sheets
}

// The cell's dots, without these if `is_faulty`.
pub fn losing(dots: Dots, cell: Cell, is_faulty: Bool) -> Dots {
  if is_faulty { cell.found & ~dots } else { cell.found }
}
