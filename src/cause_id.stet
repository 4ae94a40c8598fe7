// A cause's id is a hash of its fault and its evidence, so it needs no storing, and changes when
// they do. Dismissals are saved under these ids: any change to what's hashed would undo them all.

import codec
import sha256
import ./pattern { Pattern }
import ./sheet { SheetId }

// How many of a sheet's wrong cells are a cause's.
pub data Showing { sheet: SheetId, wrong_cells: Int }

pub fn of_fault(machine: Str, pattern: Pattern, showings: [Showing]) -> Text {
  fault = match pattern {
    :line(line) => "line {line}"
    :column(column) => "column {column}"
    :spot(line, column) => "spot {line} {column}"
    :missing_dot(dot) => "missing_dot {dot}"
    :extra_dot(dot) => "extra_dot {dot}"
    :unexplained => "anywhere"  // The saved ids were made with this word.
  }

  hash_of("machine {machine} {fault}", showings)
}

// `wrong_cells` counts each mistake once, however many copies have it.
pub fn of_mistakes(source: Str, page: Int, wrong_cells: Int, showings: [Showing]) -> Text {
  hash_of("source {source} {page} {wrong_cells}", showings)
}

// `showings` have to come in the same order each time. A sheet with no wrong cell isn't evidence.
fn hash_of(fault: Str, showings: [Showing]) -> Text {
  var hash = sha256.Sha256.new()
  hash.add(fault)
  for Showing { sheet, wrong_cells } in showings {
    if wrong_cells > 0 {
      hash.add("\n{sheet.volume} {sheet.run} {sheet.page} {wrong_cells}")
    }
  }

  codec.hex(hash.digest()[..16])
}
