// The routes that managers read. Each report is worked out afresh from the stored data, so a late
// or withdrawn check changes it at once. A long reply is encoded inside `database.read`, where that
// holds up no other caller and isn't stopped by a request's CPU limit.

import json { Json }
import system
import server/http { Request, Response }
import server/verbs { Verbs }
import ./access { Manager }
import ./cause_view { CauseView }
import ./inspection { PageRange }
import ./sheet { Sheet }
import ./source
import ./state { database }
import ./tally

pub fn add_routes(edit router: http.Router<Text>) {
  // A report's memory grows with the stored checks, so any fixed limit would one day end them all.
  router.with(http.Options { memory: system.no_limit }, group => {
    group.read("GET /dots", show_dots)
    group.read("GET /causes", show_causes)
    group.read("GET /inspections", show_inspections)
  })
}

// The times are those of embossing. `from` is included, and `before` isn't.
data Selection is http.Query {
  machine: Text? = none,
  source: Text? = none,
  volume: Text? = none,
  from: Moment? = none,
  before: Moment? = none,
}

fn Selection.has(self, sheet: Sheet) -> Bool {
  (@machine is none or @machine == sheet.machine)
    and (@source is none or @source == sheet.source)
    and (@volume is none or @volume == sheet.id.volume)
    and not (@from is some(start) and sheet.id.embossed_at < start)
    and not (@before is some(end) and sheet.id.embossed_at >= end)
}

data DotView {
  dot: Int,
  should_have: Int,
  missing: Int,
  missing_rate: F64?,
  missing_in_source: Int,
  should_lack: Int,
  extra: Int,
  extra_rate: F64?,
  extra_in_source: Int,
}

DotView is Json { writes_null = true }

data DotsView is Json {
  checked_pages: Int,
  checked_cells: Int,
  wrong_cells: Int,
  wrong_in_source: Int,
  dots: List<DotView>,
}

fn show_dots(_: Manager, request: Request, selection: Selection) -> DotsView {
  database.read(request, state => {
    all_sheets = state.checked_sheets()
    mistakes = source.find_mistakes(all_sheets)
    sheets = all_sheets.filter(sheet => selection.has(sheet))
    source_cells = sheets.flat_map(sheet => mistakes.source_cells(sheet))
    var dots = List<DotView>()
    for dot in 1..=6 {
      tally.DotCount { should_have, missing, should_lack, extra } = tally.total_dot(sheets, dot)
      in_source = tally.count_dot(source_cells, dot)
      dots.push(DotView {
        dot,
        should_have,
        missing,
        missing_rate: tally.rate(missing, should_have),
        missing_in_source: in_source.missing,
        should_lack,
        extra,
        extra_rate: tally.rate(extra, should_lack),
        extra_in_source: in_source.extra,
      })
    }

    DotsView {
      checked_pages: sheets.size,
      checked_cells: sheets.sum(sheet => sheet.cells.value.size),
      wrong_cells: sheets.sum(sheet => sheet.cells.value.count(cell => cell.is_wrong())),
      wrong_in_source: source_cells.size,
      dots,
    }
  })
}

data CausesView is Json { causes: List<CauseView> }

fn show_causes(_: Manager, request: Request) -> Response {
  database.read(request, state => {
    causes =
      state.causes().map(found => cause_view.view_of(found, state.dismissals.get(found.id())))
    http.json_of(200, CausesView { causes })
  })
}

data ReasonView { cause_id: Text, cause: Text, first_seen: Moment, pages: List<PageRange> }

data InspectionView {
  volume: Text,
  source: Text,
  page_count: Int,
  pages: List<PageRange>,
  cause_count: Int,
  reasons: List<ReasonView>,
}

data InspectionsView is Json { volumes: List<InspectionView> }

fn show_inspections(_: Manager, request: Request) -> Response {
  database.read(request, state => {
    causes = state.undismissed_causes()
    var volumes = List<InspectionView>()
    for name in state.volume_names() {
      stored = state.volume(name) else panic("that volume has a run")
      found = inspection.inspection_of(stored, causes) else continue
      reasons = found.reasons.map(reason => ReasonView {
        cause_id: causes[reason.cause].id(),
        cause: cause_view.summary_of(causes[reason.cause]),
        first_seen: causes[reason.cause].first_seen().embossed_at,
        pages: reason.pages,
      })

      volumes.push(InspectionView {
        volume: name,
        source: found.source,
        page_count: found.page_count,
        pages: found.pages,
        cause_count: found.cause_count,
        reasons,
      })
    }

    volumes.sort_by(volume => -volume.page_count)
    http.json_of(200, InspectionsView { volumes })
  })
}
