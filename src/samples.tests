// Made-up sheets, for tests of the analysis.

import random
import ./braille { Cell, Dots }
import ./diagnosis
import ./evidence { Evidence }
import ./fault { Fault }
import ./leads { Leads }
import ./pattern { Pattern }
import ./repair { Repair }
import ./search { Search }
import ./sheet { Sheet, SheetId }
import ./source
import ./view { View }

pub const dot_3: Dots = 0b000_100
pub const top_dots: Dots = 0b001_001
pub const every_dot: Dots = 0b111_111

pub fn find_faults(sheets: [Sheet], repairs: [Repair] = []) -> List<Fault> {
  diagnosis.diagnose(sheets, source.find_mistakes(sheets), repairs).faults
}

// What a search starts from, when it knows of no fault and no copy.
pub fn leads_in(pages: [Evidence], search: Search) -> Leads {
  Leads(View(search, Frozen.of(copy pages)), [], [])
}

// East's faults of this pattern.
pub fn faults_of(pattern: Pattern, sheets: [Sheet]) -> List<Fault> {
  find_faults(sheets).filter(it => it.pattern == pattern and it.machine == "east")
}

// A fault's pages from `clear_before` to `clear_after`, as in "9 [10 30] open".
pub fn span_of(found: Fault) -> Text {
  bounds = [found.window.clear_before, found.window.clear_after].map(bound => if bound is some(id) {
    "{id.page}"
  } else {
    "open"
  })

  "{bounds[0]} [{found.first_seen.page} {found.last_seen.page}] {bounds[1]}"
}

pub fn spans_of(pattern: Pattern, sheets: [Sheet]) -> List<Text> {
  faults_of(pattern, sheets).map(span_of)
}

pub fn at_hour(hour: Int) -> Moment { Moment.epoch() + 1h * hour }

// A sheet of one line, which is alone in its volume.
pub fn short_sheet(machine: Str, source: Str, page: Int, expected: Text, found: Text) -> Sheet {
  id = SheetId { embossed_at: at_hour(0), volume: "{source}-{machine}", run: "run", page }
  Sheet { id, machine, source, cells: Frozen.of(braille.read_page([expected], [found])) }
}

// Embosses and checks pages of a source, an hour apart. Each has 25 lines of 40 cells, of which a
// fifth are blank. `emboss` is given a page's number and a cell, and returns the dots that come
// out.
pub fn full_sheets(
  machine: Str,
  source: Str,
  pages: Int,
  emboss: fn(Int, Cell) -> Dots,
) -> List<Sheet> {
  var text = random.new(u64(source.bytes.sum(b => Int(b)))), sheets = List<Sheet>()
  for page in 1..=pages {
    var cells = List<Cell>()
    for at in 0..1_000 {
      expected: Dots = if text.below(5) == 0 { 0 } else { u8(text.below(64)) }
      perfect = Cell { line: u8(at / 40 + 1), column: u8(at % 40 + 1), expected, found: expected }
      cells.push(Cell { ..perfect, found: emboss(page, perfect) })
    }

    id = SheetId {
      embossed_at: at_hour(page),
      volume: "{source}-{machine}",
      run: "run-{page}",
      page,
    }

    sheets.push(Sheet { id, machine, source, cells: Frozen.of(cells) })
  }

  sheets
}

// The cell's dots, without these if `is_faulty`.
pub fn losing(dots: Dots, cell: Cell, is_faulty: Bool) -> Dots {
  if is_faulty { cell.found & ~dots } else { cell.found }
}

// The faults that `sheets_with` can plant.
pub type Planted = line | column | missing_dot | extra_dot | ruin

pub fn Planted.pattern(self) -> Pattern {
  match self {
    :line => :line(8)
    :column => :column(8)
    :missing_dot => :missing_dot(3)
    :extra_dot => :extra_dot(6)
    :ruin => :unexplained
  }
}

// The dots that come out if the fault spoils this many of a page's cells. A pin's and a ruin's
// are on a diagonal, which `shift` moves, so that they follow no place.
fn Planted.emboss(self, cell: Cell, spoiled: Int, shift: Int) -> Dots {
  is_on_diagonal = (shift + cell.line + cell.column) % 8 == 0 and cell.line <= spoiled
  match self {
    :line => losing(every_dot, cell, cell.line == 8 and cell.column <= spoiled)
    :column => losing(every_dot, cell, cell.column == 8 and cell.line <= spoiled)
    :missing_dot => losing(dot_3, cell, is_on_diagonal)
    :extra_dot => if is_on_diagonal { cell.found | 0b100_000 } else { cell.found }
    :ruin => if is_on_diagonal { cell.found ^ every_dot } else { cell.found }
  }
}

// A page of 8 lines of 8 cells for each letter, an hour apart, from page 1. The fault spoils 8
// cells of an `x`, 3 of an `o` and none of a `.`. A `-` is a page of one cell, which couldn't show
// it.
pub fn sheets_with(planted: Planted, history: Str) -> List<Sheet> {
  var sheets = List<Sheet>(), shift = 0
  for at, letter in history.bytes {
    spoiled = match letter {
      'x' => 8
      'o' => 3
      _ => 0
    }

    if spoiled > 0 { shift += 1 }
    cells = if letter == '-' {
      braille.read_page(["⠣"], ["⠣"])
    } else {
      List.filled_by(64, i => {
        perfect = Cell { line: u8(i / 8 + 1), column: u8(i % 8 + 1), expected: 0b111, found: 0b111 }
        Cell { ..perfect, found: planted.emboss(perfect, spoiled, shift) }
      })
    }

    id = SheetId { embossed_at: at_hour(at), volume: "v1", run: "run-{at}", page: at + 1 }
    sheets.push(Sheet { id, machine: "east", source: "tale", cells: Frozen.of(cells) })
  }

  sheets
}
