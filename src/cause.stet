// A likely cause of errors, in a machine or in a source text.

import ./braille { Cell }
import ./cause_id { Showing }
import ./diagnosis { Diagnosis }
import ./fault { Fault }
import ./outcome { Outcome, Span }
import ./repair { Note, Repair }
import ./sheet { Sheet, SheetId }
import ./source { SourceMistakes }

// The mistakes on one page of a source, and the machines and sheets that showed them.
pub type Mistranscribed {
  pub readonly id: Text,
  pub readonly source: Text,
  pub readonly page: Int,
  pub readonly cells: List<Cell>,
  pub readonly machines: List<Text>,
  pub readonly first_seen: SheetId,
  pub readonly last_seen: SheetId,
  pub readonly outcome: Outcome,
}
  claim if @outcome.repaired_at is some(at) { @last_seen.embossed_at < at }

pub type Cause = machine(Fault) | source(Mistranscribed)

// A manager's word that a cause is false. It's saved under the cause's id.
pub data Dismissal { manager: Text, note: Note? }

pub fn Cause.id(self) -> Str {
  match self {
    :machine(found) => found.id
    :source(found) => found.id
  }
}

pub fn Cause.outcome(self) -> read Outcome {
  match self {
    :machine(found) => found.outcome
    :source(found) => found.outcome
  }
}

pub fn Cause.first_seen(self) -> SheetId {
  match self {
    :machine(found) => found.first_seen
    :source(found) => found.first_seen
  }
}

spec fn has_repeated_cell(sheet: Sheet, sheets: [Sheet]) -> Bool {
  any cell in sheet.cells.value { source.is_repeated(cell, sheet, sheets) }
}

spec fn Cause.is_in_text_of(self, sheet: Sheet) -> Bool {
  self is :source(found) and found.source == sheet.source and found.page == sheet.id.page
}

// Whether a copy is right wherever its page's mistakes were, and isn't ruined.
spec fn is_clear_copy(sheet: Sheet, mistakes: SourceMistakes, ruined: Set<SheetId>) -> Bool {
  not mistakes.may_be_in(sheet) and not ruined.has(sheet.id)
}

// Rule 4: it takes a correction of its page, and a later copy that's clear.
spec fn Cause.rests_on(
  self,
  repairs: [Repair],
  sheets: [Sheet],
  mistakes: SourceMistakes,
  ruined: Set<SheetId>,
) -> Bool {
  if self is :source(found) and found.outcome.repaired_at is some(at) {
    (any repair in repairs {
      repair.at == at and repair.corrects(found.source, found.page)
    })
      and any sheet in sheets {
        @is_in_text_of(sheet)
          and sheet.id.embossed_at >= at
          and is_clear_copy(sheet, mistakes, ruined)
      }
  }
}

// Machines' faults come first, and then sources' mistakes. Each kind is in order, newest first.
pub fn find_causes(sheets: [Sheet], repairs: [Repair]) -> List<Cause> {
  // A page of text is blamed exactly if two machines made the same wrong cell on it.
  claim every sheet in sheets {
    if has_repeated_cell(sheet, sheets) {
      any cause in result { cause.is_in_text_of(sheet) }
    }
  }

  claim every cause in result {
    cause is :machine(_) or any sheet in sheets {
      cause.is_in_text_of(sheet) and has_repeated_cell(sheet, sheets)
    }
  }

  claim every found in diagnosis.diagnose(sheets, source.find_mistakes(sheets), repairs).faults {
    any cause in result { cause is :machine(listed) and identical(listed, found) }
  }

  mistakes = source.find_mistakes(sheets)
  Diagnosis { faults, ruined } = diagnosis.diagnose(sheets, mistakes, repairs)
  var causes = faults.map(found => Cause.machine(found))
  causes.append(source_causes(sheets, mistakes, repairs, ruined))
  causes.sort_by(cause => (cause is :source(_), -cause.first_seen().embossed_at.micros()))
  causes
}

fn source_causes(
  sheets: [Sheet],
  mistakes: SourceMistakes,
  repairs: [Repair],
  ruined: Set<SheetId>,
) -> List<Cause> {
  claim every sheet in sheets {
    if mistakes.affect(sheet) {
      any cause in result { cause.is_in_text_of(sheet) }
    }
  }

  claim every cause in result {
    any sheet in sheets { cause.is_in_text_of(sheet) and mistakes.affect(sheet) }
  }

  claim every cause in result { cause.rests_on(repairs, sheets, mistakes, ruined) }

  var causes = List<Cause>()
  affected = sheets.filter(sheet => mistakes.affect(sheet))
  by_page = affected.group_by(sheet => (sheet.source, sheet.id.page))
  corrections = repair.corrections_in(repairs)
  corrected = sheets.filter(sheet => corrections.has((sheet.source, sheet.id.page)))
  clear_copies = clear_copies_in(corrected, mistakes, ruined)
  for place, copies in by_page {
    invariant every sheet in affected {
      _rest.has((sheet.source, sheet.id.page)) or any cause in causes { cause.is_in_text_of(sheet) }
    }

    invariant every cause in causes {
      any sheet in affected { cause.is_in_text_of(sheet) }
    }

    invariant every cause in causes { cause.rests_on(repairs, sheets, mistakes, ruined) }

    (times, clear) = (corrections.get(place) else [], clear_copies.get(place) else [])
    found = Cause.source(mistranscribed(copies, mistakes, times, clear))
    prove every sheet in copies { sheet.source == place.0 and sheet.id.page == place.1 }
    prove every sheet in clear {
      found.is_in_text_of(sheet) and is_clear_copy(sheet, mistakes, ruined)
    }

    prove every sheet in clear {
      any other in sheets { identical(other, sheet) }
    }

    prove every at in times {
      any repair in repairs { repair.at == at and repair.corrects(place.0, place.1) }
    }

    prove found.rests_on(repairs, sheets, mistakes, ruined)
    causes.push(found)
  }

  causes
}

// For each page of text, the copies that could confirm its correction.
fn clear_copies_in(
  sheets: [Sheet],
  mistakes: SourceMistakes,
  ruined: Set<SheetId>,
) -> Map<(Text, Int), List<Sheet>> {
  claim every place, copies in result {
    every sheet in copies {
      (sheet.source, sheet.id.page) == place
        and is_clear_copy(sheet, mistakes, ruined)
        and any other in sheets { identical(other, sheet) }
    }
  }

  sheets
    .filter(sheet => mistakes.are_gone_from(sheet) and not ruined.has(sheet.id))
    .group_by(sheet => (sheet.source, sheet.id.page))
}

// `copies` have some of the page's mistakes, and `clear_copies` show that they're gone.
fn mistranscribed(
  copies: [Sheet],
  mistakes: SourceMistakes,
  corrections: [Moment],
  clear_copies: [Sheet],
) -> Mistranscribed {
  claim any sheet in copies {
    result.source == sheet.source and result.page == sheet.id.page
  }

  claim if result.outcome.repaired_at is some(at) {
    corrections.has(at) and any sheet in clear_copies { sheet.id.embossed_at >= at }
  }

  // A page isn't called corrected while any copy since then has one of its mistakes.
  claim every sheet in copies { not result.outcome.lets_off(sheet.id.embossed_at) }

  in_order = copies.sorted_by(sheet => (sheet.id.embossed_at, sheet.id.volume[..]))
  (first, last) = (in_order[0], in_order[in_order.size - 1])
  var cells = Map<(u8, u8, u8), Cell>(), showings = List<Showing>()
  for sheet in in_order {
    wrong = mistakes.source_cells(sheet)
    for cell in wrong { cells[(cell.line, cell.column, cell.found)] = cell }
    showings.push(Showing { sheet: sheet.id, wrong_cells: wrong.size })
  }

  span = Span {
    first_seen: first.id.embossed_at,
    last_seen: last.id.embossed_at,
    clear_after: none,
  }

  Mistranscribed {
    id: cause_id.of_mistakes(first.source, first.id.page, cells.size, showings),
    source: first.source,
    page: first.id.page,
    cells: cells.values().sorted_by(cell => (cell.line, cell.column)),
    machines: Set.of(copies.map(sheet => sheet.machine)).keys().sorted(),
    first_seen: first.id,
    last_seen: last.id,
    outcome: outcome.outcome_of(span, corrections, clear_copies.map(sheet => sheet.id.embossed_at)),
  }
}
