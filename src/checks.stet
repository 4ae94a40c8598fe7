// The routes by which proofreaders say what they found.

import error
import json { Json }
import server/http { Request, Response }
import server/verbs { Verbs }
import ./access { Person, Proofreader }
import ./braille { Cell, PageError, ShownCell }
import ./state { State, database }
import ./volume { Check, Name, PageNumber, Run }

pub fn add_routes(edit router: http.Router<Text>) {
  router.read("GET /volumes/:volume/runs/:run/checks/:page", show_check)
  router.write("DELETE /volumes/:volume/runs/:run/checks/:page", withdraw_check)

  // This fits some 300 pages of 25 lines of 40 cells.
  router.with(
    http.Options { max_body: 2_000_000 },
    group => group.write("POST /checks", add_checks),
  )
}

data NewPage is Json {
  page: PageNumber,
  run: Text? = none,
  expected: List<Text>,
  found: List<Text>,
}

data NewChecks is Json { volume: Name, pages: List<NewPage> }

data SavedPage is Json { page: Int, run: Text, cells: Int, wrong_cells: Int }
data SavedChecks is Json { volume: Text, pages: List<SavedPage> }

fn add_checks(proofreader: Proofreader, request: Request, new: NewChecks) -> Response {
  if new.pages.is_empty() { fail error.bad_request("pages is empty") }
  var cells_by_page = List<Frozen<List<Cell>>>()
  for posted in new.pages { cells_by_page.push(Frozen.of(read_cells(posted))) }

  database.write(request, proofreader.caller, (state, tx) => {
    access.permit(tx.role, access.proofreader_role)
    runs = state.runs.all().under(new.volume).to_list()
    var pages = List<SavedPage>(), just_saved = Set<(Text, Int)>(), vetted = Set<Int>()
    for index, posted in new.pages {
      (page, run, cells) = (posted.page, run_of(posted, runs), cells_by_page[index])

      // Once a page has passed, all of its sheets have checks, so a repeat of it would pass too.
      if posted.run is none and not vetted.has(page) {
        refuse_doubt(state, runs, just_saved, new.volume, run, page, cells)
        vetted.add(page)
      }

      if state.checks.get((new.volume, run, page)) is some(saved) {
        if saved.cells != cells {
          fail error.conflict("page {page} already has other findings", code: "already_checked")
        }
      } else {
        added = Check { proofreader: tx.user_id, posted_at: tx.now, cells }
        state.checks.insert((new.volume, run, page), added)
        just_saved.add((run, page))
      }

      wrong_cells = cells.value.count(cell => cell.is_wrong())
      pages.push(SavedPage { page, run, cells: cells.value.size, wrong_cells })
    }

    status: u16 = if just_saved.is_empty() { 200 } else { 201 }
    http.json_of(status, SavedChecks { volume: new.volume, pages })
  })
}

// A run that a posted page could be of.
data Candidate { id: Str, embossed_at: Moment }

// Returns the id of the run that the page names, or else of the one that made its newest sheet.
fn run_of(posted: NewPage, runs: [((Text, Text), Run)]) -> Text {
  claim succeeds == any ((_, id), run) in runs {
    run.has_page(posted.page) and (posted.run is none or posted.run == id)
  }

  // Rule 5.
  claim if succeeds and posted.run is some(named) { result == named }

  claim if succeeds {
    any ((_, id), run) in runs {
      id == result and run.has_page(posted.page) and every (_, other) in runs {
        if posted.run is none and other.has_page(posted.page) {
          other.embossed_at <= run.embossed_at
        }
      }
    }
  }

  var newest: Candidate? = none
  for at, ((_, id), run) in runs {
    // `newest` is the answer for the runs that have been read so far.
    invariant if newest is some(best) {
      (posted.run is none or posted.run == best.id) and any ((_, read_id), read_run) in runs[..at] {
        read_id == best.id
          and read_run.embossed_at == best.embossed_at
          and read_run.has_page(posted.page)
      }
    }

    invariant if posted.run is none {
      every (_, other) in runs[..at] {
        if other.has_page(posted.page) {
          newest is some(best) and other.embossed_at <= best.embossed_at
        }
      }
    }

    if not run.has_page(posted.page) or (posted.run is some(named) and named != id) { continue }
    if newest is some(best) and best.embossed_at > run.embossed_at { continue }
    newest = Candidate { id, embossed_at: run.embossed_at }
  }

  found =
    newest else fail error.conflict("no such run has page {posted.page}", code: "not_embossed")
  found.id
}

// Fails if findings that name no run may be of an earlier sheet than the newest, since they could
// then pass a sheet that nobody has seen. `just_saved` has the run and page of each check that this
// post has added so far.
fn refuse_doubt(
  state: State,
  runs: [((Text, Text), Run)],
  just_saved: Set<(Text, Int)>,
  volume: Text,
  newest_id: Text,
  page: Int,
  cells: Frozen<List<Cell>>,
) {
  // It passes just when each earlier sheet has a check, and none may be repeated by a new one.
  claim succeeds == every ((_, id), run) in runs {
    if run.has_page(page) and id != newest_id {
      state.checks.row((volume, id, page)) is some(earlier)
        and (state.checks.row((volume, newest_id, page)) is not none
          or earlier.cells != cells
          or just_saved.has((id, page)))
    }
  }

  // Findings that an earlier post saved for any sheet of the page are never let through as new.
  claim every ((_, id), run) in runs {
    if run.has_page(page)
        and state.checks.row((volume, id, page))?.cells == cells
        and not just_saved.has((id, page)) {
      fails or state.checks.row((volume, newest_id, page)) is not none
    }
  }

  would_save = not state.checks.has((volume, newest_id, page))
  for ((_, id), run) in runs {
    if not run.has_page(page) or id == newest_id { continue }
    earlier = state.checks.get((volume, id, page))
      else fail error.conflict("page {page} was reprinted, so name its run", code: "run_needed")

    // Rules 3 and 5: this may be the post that checked the earlier sheet, sent again.
    if would_save and earlier.cells == cells and not just_saved.has((id, page)) {
      fail error.conflict(
        "an earlier sheet of page {page} has the same findings, so name its run",
        code: "run_needed",
      )
    }
  }
}

fn read_cells(posted: NewPage) -> List<Cell> {
  braille.read_page(posted.expected, posted.found) catch e {
    fail error.bad_request("page {posted.page}: {explain(e)}")
  }
}

fn explain(problem: PageError) -> error.Sentence {
  match problem {
    :no_cells => "it has no cells"
    :too_many_lines => "it has over {braille.max_lines} lines"
    :line_counts_differ => "expected and found have different numbers of lines"
    :too_long(line) => "line {line} has over {braille.max_columns} cells"
    :lengths_differ(line) => "line {line} has different lengths in expected and found"
    :not_braille(line, column) => "line {line}, column {column} isn't six-dot braille"
  }
}

data CheckView is Json { proofreader: Text, posted_at: Moment, cells: Int, wrong: List<ShownCell> }

fn show_check(_: Person, volume: Name, run: Str, page: PageNumber) -> CheckView {
  saved = error.found(database.state().checks.get((volume, run, page)))
  wrong = saved.cells.value.filter(cell => cell.is_wrong()).map(cell => cell.shown())

  CheckView {
    proofreader: saved.proofreader,
    posted_at: saved.posted_at,
    cells: saved.cells.value.size,
    wrong,
  }
}

fn withdraw_check(
  person: Person,
  request: Request,
  volume: Name,
  run: Str,
  page: PageNumber,
) -> Response {
  database.write(request, person.caller, (state, tx) => {
    saved = error.found(state.checks.get((volume, run, page)))
    if not access.may_withdraw_check(tx.user_id, tx.role, saved.proofreader) {
      fail error.forbidden("this check is another proofreader's")
    }

    state.checks.remove((volume, run, page))
    http.empty(204)
  })
}
