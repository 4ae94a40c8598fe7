// Compares the reports with a plain model of repairs and dismissals. The model is given the causes
// and the list to inspect as they were before a manager did anything.

import server/scenarios
import ./clients {
  client, february, full_line, line_without_dot_3, page, post_checks, post_correction, post_repair,
  post_run, with_server,
}
import ./replies { ShownCause, shown_causes, shown_volumes }

with scenarios

// With so few days, runs and repairs often share a time.
type Day = Int where 1 <= it <= 6

// A page that's `without_dot_3` is right, but couldn't have shown the fault.
type Finding = unchecked | right | lost_dot | without_dot_3

data Run { is_west: Bool, is_poem: Bool, day: Day, findings: [Finding; 3] }
type Runs = List<Run> where 3 <= it.size <= 7

// All but the last are repairs of east.
type Work = pin_3 | everything | feed | tale_page_1
type Repairs = List<(Work, Day)> where 2 <= it.size <= 6

data Sheet { machine: Text, source: Text, volume: Text, page: Int, at: Text, finding: Finding }

fn post_sheets(runs: [Run]) -> List<Sheet> {
  var sheets = List<Sheet>()
  for number, run in runs {
    (machine, source) =
      (if run.is_west { "west" } else { "east" }, if run.is_poem { "poem" } else { "tale" })
    volume = "v{number}"
    expect post_run(machine, volume, source, (1, 3), run.day).status() == 201
    for at, finding in run.findings {
      sheets.push(Sheet { machine, source, volume, page: at + 1, at: february(run.day), finding })
      if finding is :unchecked { continue }
      expected = if finding is :without_dot_3 { line_without_dot_3 } else { full_line }
      found = if finding is :right { full_line } else { line_without_dot_3 }
      expect post_checks("pia", volume, [page(at + 1, expected, found)]).status() == 201
    }
  }

  sheets
}

fn ShownCause.is_covered_by(self, work: Work) -> Bool {
  match work {
    :pin_3 | :everything => @machine == "east"
    :feed => false
    :tale_page_1 => @source == "tale" and @page == 1
  }
}

fn ShownCause.is_cleared_by(self, sheet: Sheet) -> Bool {
  if @kind == "missing_dot" { return @machine == sheet.machine and sheet.finding is :right }
  @source == sheet.source and @page == sheet.page and sheet.finding is :right | :without_dot_3
}

// The cause as it should be shown, by the words of README.md.
fn ShownCause.after(
  self,
  repairs: [(Work, Day)],
  sheets: [Sheet],
  is_dismissed: Bool,
) -> ShownCause {
  covering =
    Set.of(repairs.filter(it => @is_covered_by(it.0)).map(it => february(it.1))).keys().sorted()
  bearing = covering.filter(at => {
    not (@first_seen.embossed_at >= at or (@clear_after is some(clear) and clear.embossed_at < at))
  })

  failed_repairs = bearing.filter(at => @last_seen.embossed_at >= at)
  standing = bearing.filter(at => not failed_repairs.has(at))
  confirmed = standing.filter(at => sheets.any(sheet => {
    @is_cleared_by(sheet)
      and sheet.at >= at
      and covering.all(other => other <= at or sheet.at < other)
  }))

  statuses = [
    ("dismissed", is_dismissed),
    ("repaired", not confirmed.is_empty()),
    ("over", @clear_after is not none),
    ("awaiting_check", not standing.is_empty()),
    ("open", true),
  ]

  ShownCause {
    ..self,
    status: statuses.filter(it => it.1)[0].0,
    failed_repairs,
    repaired_at: confirmed.first(),
    dismissed_by: if is_dismissed { "meg" } else { none },
  }
}

// For each sheet, the ids of the causes that list it.
fn listings(sheets: [Sheet]) -> List<List<Text>> {
  volumes = shown_volumes()
  expect volumes.all(it => it.cause_count == it.reasons.size and it.cause_count > 0)
  sheets.map(sheet => {
    listed = volumes.first_where(it => it.volume == sheet.volume) else return []
    reasons =
      listed.reasons.filter(reason => reason.pages.any(it => it.first <= sheet.page <= it.last))
    expect listed.pages.any(it => it.first <= sheet.page <= it.last) == not reasons.is_empty()
    reasons.map(reason => reason.cause_id)
  })
}

fn totals_and_pages(volumes: Int) -> List<Text> {
  paths = List.filled_by(volumes, number => "/volumes/v{number}") + ["/dots"]
  paths.map(path => client("meg").get(path).body)
}

test "repairs and dismissals change just what the model says" (
  runs: Runs,
  repairs: Repairs,
  dismissed: List<u8>,
) {
  with_server(() => {
    first = Run {
      is_west: false,
      is_poem: false,
      day: 1,
      findings: [:lost_dot, :unchecked, :lost_dot],
    }

    sheets = post_sheets([first] + runs)
    (found, listed, totals) = (shown_causes(), listings(sheets), totals_and_pages(runs.size + 1))
    expect found.all(it => it.kind is "missing_dot" | "transcription")

    for (work, day) in repairs {
      reply = match work {
        :pin_3 | :feed => post_repair(work.name, february(day))
        :everything => post_repair("all", february(day))
        :tale_page_1 => post_correction("tale", 1, february(day))
      }

      expect reply.status() is 200 | 201
    }

    var expected = List<ShownCause>()
    for at, cause in found {
      is_dismissed = dismissed.get(at) is some(pick) and pick % 4 == 1
      if is_dismissed {
        expect client("meg").post("/causes/{cause.id}/dismissal", "\{}").status() == 201
      }

      expected.push(cause.after(repairs, sheets, is_dismissed))
    }

    expect shown_causes() == expected and totals_and_pages(runs.size + 1) == totals
    for at, ids in listings(sheets) {
      still_listing = expected.filter(cause => {
        listed[at].has(cause.id)
          and cause.status != "dismissed"
          and not (cause.repaired_at is some(repair) and sheets[at].at >= repair)
      })

      expect ids == still_listing.map(cause => cause.id)
    }
  })
}
