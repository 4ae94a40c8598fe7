// How a cause is shown to a manager. Fields that don't apply to a cause are left out.

import json { Json }
import ./braille { ShownCell }
import ./cause { Cause, Dismissal, Mistranscribed }
import ./fault { Fault }
import ./pattern { Pattern }
import ./sheet { SheetId }
import ./tally

type Kind = missing_dot | extra_dot | paper_feed | unexplained | transcription

type Status = dismissed | repaired | over | awaiting_check | open

fn status_of(cause: Cause, is_dismissed: Bool) -> Status {
  if is_dismissed { return :dismissed }
  if cause.outcome().repaired_at is not none { return :repaired }
  if cause is :machine(found) and found.window.clear_after is not none { return :over }
  if cause.outcome().has_standing_repair { :awaiting_check } else { :open }
}

pub data CauseView is Json {
  id: Text,
  kind: Kind,
  summary: Text,
  status: Status,
  machine: Text? = none,
  dot: Int? = none,
  line: u8? = none,
  column: u8? = none,
  source: Text? = none,
  page: Int? = none,
  machines: List<Text>? = none,
  cells: List<ShownCell>? = none,
  wrong_cells: Int,
  chances: Int? = none,
  rate: F64? = none,
  clear_before: SheetId? = none,
  first_seen: SheetId,
  last_seen: SheetId,
  clear_after: SheetId? = none,
  failed_repairs: List<Moment>,
  repaired_at: Moment?,
  dismissed_by: Text? = none,
  note: Text? = none,
}

pub fn view_of(cause: Cause, dismissal: Dismissal?) -> CauseView {
  status = status_of(cause, dismissal is not none)
  view = match cause {
    :machine(found) => fault_view(found, summary_of(cause), status)
    :source(found) => source_view(found, summary_of(cause), status)
  }

  CauseView { ..view, dismissed_by: dismissal?.manager, note: dismissal?.note }
}

pub fn summary_of(cause: Cause) -> Text {
  match cause {
    :machine(found) => "{found.machine}: {describe(found.pattern)}"
    :source(found) => "{found.source}: transcription mistake on page {found.page}"
  }
}

fn describe(pattern: Pattern) -> Text {
  match pattern {
    :missing_dot(dot) => "failing pin, dot {dot} is missing"
    :extra_dot(dot) => "failing pin, dot {dot} is added"
    :line(line) => "paper feed trouble at line {line}"
    :column(column) => "paper feed trouble at column {column}"
    :spot(line, column) => "paper feed trouble at line {line}, column {column}"
    :unexplained => "many errors that follow no dot or place"
  }
}

fn fault_view(found: Fault, summary: Text, status: Status) -> CauseView {
  view = CauseView {
    id: found.id,
    kind: :unexplained,
    summary,
    status,
    machine: found.machine,
    wrong_cells: found.incidence.wrong,
    chances: found.incidence.chances,
    rate: tally.rate(found.incidence.wrong, found.incidence.chances),
    clear_before: found.window.clear_before,
    first_seen: found.first_seen,
    last_seen: found.last_seen,
    clear_after: found.window.clear_after,
    failed_repairs: found.outcome.failed_repairs,
    repaired_at: found.outcome.repaired_at,
  }

  match found.pattern {
    :missing_dot(dot) => CauseView { ..view, kind: :missing_dot, dot }
    :extra_dot(dot) => CauseView { ..view, kind: :extra_dot, dot }
    :line(line) => CauseView { ..view, kind: :paper_feed, line }
    :column(column) => CauseView { ..view, kind: :paper_feed, column }
    :spot(line, column) => CauseView { ..view, kind: :paper_feed, line, column }
    :unexplained => view
  }
}

// Listing every cell of thousands of badly mistranscribed pages would take more memory than a
// request has. Each sheet's check shows all of its own.
const max_cells_shown = 20

fn source_view(found: Mistranscribed, summary: Text, status: Status) -> CauseView {
  CauseView {
    id: found.id,
    kind: :transcription,
    summary,
    status,
    source: found.source,
    page: found.page,
    machines: found.machines,
    cells: found.cells.first_items(max_cells_shown).map(cell => cell.shown()),
    wrong_cells: found.cells.size,
    first_seen: found.first_seen,
    last_seen: found.last_seen,
    failed_repairs: found.outcome.failed_repairs,
    repaired_at: found.outcome.repaired_at,
  }
}
