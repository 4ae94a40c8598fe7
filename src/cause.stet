// A likely cause of errors, in a machine or in a source text.

import ./braille { Cell }
import ./fault { Fault }
import ./sheet { Sheet, SheetId }
import ./source { SourceMistakes }

// The mistakes on one page of a source, and the machines and sheets that showed them.
pub data Mistranscribed {
  source: Text,
  page: Int,
  cells: List<Cell>,
  machines: List<Text>,
  first_seen: SheetId,
  last_seen: SheetId,
}

pub type Cause = machine(Fault) | source(Mistranscribed)

pub fn Cause.first_seen(self) -> SheetId {
  match self {
    :machine(found) => found.first_seen
    :source(found) => found.first_seen
  }
}

// Machines' faults come first, and then sources' mistakes. Each kind is in order, newest first.
pub fn find_causes(sheets: [Sheet]) -> List<Cause> {
  mistakes = source.find_mistakes(sheets)
  var causes = fault.find_faults(sheets, mistakes).map(found => Cause.machine(found))
  affected = sheets.filter(sheet => not mistakes.source_cells(sheet).is_empty())
  for _, copies in affected.group_by(sheet => (sheet.source, sheet.id.page)) {
    causes.push(:source(mistranscribed(copies, mistakes)))
  }

  causes.sort_by(cause => (cause is :source(_), -cause.first_seen().embossed_at.micros()))
  causes
}

fn mistranscribed(copies: [Sheet], mistakes: SourceMistakes) -> Mistranscribed {
  in_order = copies.sorted_by(sheet => sheet.id.embossed_at)
  (first, last) = (in_order[0], in_order[in_order.size - 1])
  var cells = Map<(u8, u8, u8), Cell>()
  for sheet in in_order {
    for cell in mistakes.source_cells(sheet) { cells[(cell.line, cell.column, cell.found)] = cell }
  }

  Mistranscribed {
    source: first.source,
    page: first.id.page,
    cells: cells.values().sorted_by(cell => (cell.line, cell.column)),
    machines: Set.of(copies.map(sheet => sheet.machine)).keys().sorted(),
    first_seen: first.id,
    last_seen: last.id,
  }
}
