// Finding the mistakes that are in the source text, and so are no machine's fault.

import ./braille { Cell, Dots }
import ./sheet { Sheet }

// A wrong cell at a place on a page.
pub data Mistake { line: u8, column: u8, found: Dots }

fn mistake_in(cell: Cell) -> Mistake {
  Mistake { line: cell.line, column: cell.column, found: cell.found }
}

spec fn is_in(mistake: Mistake, cells: [Cell]) -> Bool {
  any cell in cells {
    cell.found != cell.expected
      and cell.line == mistake.line
      and cell.column == mistake.column
      and cell.found == mistake.found
  }
}

spec fn is_on_two_machines(mistake: Mistake, copies: [Sheet]) -> Bool {
  any a in copies {
    any b in copies {
      a.machine != b.machine and is_in(mistake, a.cells.value) and is_in(mistake, b.cells.value)
    }
  }
}

fn mistakes_in(cells: [Cell]) -> Set<Mistake> {
  claim every mistake: Mistake { result.has(mistake) == is_in(mistake, cells) }

  var mistakes = Set<Mistake>()
  for cell in cells {
    if cell.is_wrong() { mistakes.add(mistake_in(cell)) }
  }

  mistakes
}

// Who made a mistake, among the sheets that have been read so far.
type Makers = one(Text) | several

fn add_maker(edit makers: Map<Mistake, Makers>, machine: Text, mistakes: Set<Mistake>) {
  claim every mistake: Mistake {
    makers.get(mistake)
      == if mistakes.has(mistake) {
        some(with_maker((old makers).get(mistake), machine))
      } else {
        (old makers).get(mistake)
      }
  }

  for mistake in mistakes { makers[mistake] = with_maker(makers.get(mistake), machine) }
}

fn with_maker(earlier: Makers?, machine: Text) -> Makers {
  if earlier is none or earlier == some(:one(machine)) { :one(machine) } else { :several }
}

// `copies` are sheets of one page of one source.
pub fn shared_mistakes(copies: [Sheet]) -> Set<Mistake> {
  claim every mistake: Mistake { result.has(mistake) == is_on_two_machines(mistake, copies) }

  var makers = Map<Mistake, Makers>()
  for at, sheet in copies {
    invariant every mistake: Mistake {
      match makers.get(mistake) {
        none => every i in 0..at { not is_in(mistake, copies[i].cells.value) }
        some(:one(machine)) => (any i in 0..at { is_in(mistake, copies[i].cells.value) })
          and every i in 0..at {
            if is_in(mistake, copies[i].cells.value) { copies[i].machine == machine }
          }
        some(:several) => is_on_two_machines(mistake, copies)
      }
    }

    add_maker(edit makers, sheet.machine, mistakes_in(sheet.cells.value))
  }

  var shared = Set<Mistake>()
  for mistake, who in makers {
    if who is :several { shared.add(mistake) }
  }

  shared
}

// The mistakes of each source and page that has any.
pub data SourceMistakes { by_page: Map<(Text, Int), Set<Mistake>> }

// Whether a cell is wrong, and another machine made the same wrong cell at the same place in the
// text.
pub spec fn is_repeated(cell: Cell, sheet: Sheet, sheets: [Sheet]) -> Bool {
  cell.found != cell.expected and any other in sheets {
    other.machine != sheet.machine
      and other.source == sheet.source
      and other.id.page == sheet.id.page
      and is_in(
        Mistake { line: cell.line, column: cell.column, found: cell.found },
        other.cells.value,
      )
  }
}

// Pass every checked sheet, since a mistake may be confirmed by any other copy.
pub fn find_mistakes(sheets: [Sheet]) -> SourceMistakes {
  claim every sheet in sheets {
    every cell in sheet.cells.value {
      result.explain(sheet, cell) == is_repeated(cell, sheet, sheets)
    }
  }

  var by_page = Map<(Text, Int), Set<Mistake>>()
  groups = sheets.group_by(sheet => (sheet.source, sheet.id.page))
  for place, copies in groups {
    invariant every key: (Text, Int) {
      every mistake: Mistake {
        (by_page.get(key) is some(found) and found.has(mistake))
          == (not _rest.has(key)
            and groups.get(key) is some(group)
            and is_on_two_machines(mistake, group))
      }
    }

    mistakes = shared_mistakes(copies)
    if not mistakes.is_empty() { by_page[place] = mistakes }
  }

  SourceMistakes { by_page }
}

pub spec fn SourceMistakes.explain(self, sheet: Sheet, cell: Cell) -> Bool {
  cell.found != cell.expected
    and @by_page.get((sheet.source, sheet.id.page)) is some(mistakes)
    and mistakes.has(Mistake { line: cell.line, column: cell.column, found: cell.found })
}

// The wrong cells of a sheet that are attributed to the source.
pub fn SourceMistakes.source_cells(self, sheet: Sheet) -> List<Cell> {
  claim result == sheet.cells.value.filter(cell => @explain(sheet, cell))

  mistakes = @by_page.get((sheet.source, sheet.id.page)) else return []
  sheet.cells.value.filter(cell => cell.is_wrong() and mistakes.has(mistake_in(cell)))
}

pub fn SourceMistakes.affect(self, sheet: Sheet) -> Bool {
  claim result == any cell in sheet.cells.value { @explain(sheet, cell) }

  not @source_cells(sheet).is_empty()
}

// Whether a copy has a wrong cell, of any kind, at the place of one of its page's mistakes.
pub spec fn SourceMistakes.may_be_in(self, sheet: Sheet) -> Bool {
  any cell in sheet.cells.value {
    cell.found != cell.expected
      and @by_page.get((sheet.source, sheet.id.page)) is some(mistakes)
      and any mistake in mistakes { mistake.line == cell.line and mistake.column == cell.column }
  }
}

pub fn SourceMistakes.are_gone_from(self, sheet: Sheet) -> Bool {
  claim result == not @may_be_in(sheet)

  mistakes = @by_page.get((sheet.source, sheet.id.page)) else return true
  places = Set.of(mistakes.map(mistake => (mistake.line, mistake.column)))
  not sheet.cells.value.any(cell => cell.is_wrong() and places.has((cell.line, cell.column)))
}

// The rest of a sheet's cells, which are all that its machine is judged by.
pub fn SourceMistakes.machine_cells(self, sheet: Sheet) -> Frozen<List<Cell>> {
  claim result.value == sheet.cells.value.filter(cell => not @explain(sheet, cell))

  mistakes = @by_page.get((sheet.source, sheet.id.page)) else return sheet.cells
  Frozen.of(
    sheet.cells.value.filter(cell => not (cell.is_wrong() and mistakes.has(mistake_in(cell))))
  )
}
