// The routes by which machines say what they embossed, and people look that up.

import error
import json { Json }
import server/http { Request, Response }
import server/verbs { Verbs }
import ./access { Machine, Manager, Person }
import ./state { State, database }
import ./volume { Name, PageNumber, PageStatus, Run }

pub fn add_routes(edit router: http.Router<Text>) {
  router.write("POST /runs", add_run)
  router.read("GET /volumes/:volume", show_volume)
  router.write("DELETE /volumes/:volume/runs/:run", withdraw_run)
}

const max_runs_per_volume = 4_000

// A run that was dated later than this would hide the reprints that really follow it.
pub const max_clock_lead = 5m

data NewRun is Json {
  volume: Name,
  source: Name,
  first_page: PageNumber,
  last_page: PageNumber,
  embossed_at: Moment,
}

data SavedRun is Json { volume: Text, run: Text }

fn add_run(machine: Machine, request: Request, new: NewRun) -> Response {
  NewRun { volume, source, first_page, last_page, embossed_at } = new
  if last_page < first_page { fail error.bad_request("last_page is before first_page") }

  database.write(request, machine.caller, (state, tx) => {
    access.permit(tx.role, access.machine_role)
    if embossed_at > tx.now + max_clock_lead {
      fail error.bad_request("embossed_at is in the future")
    }

    run = Run { machine: tx.user_id, source, first_page, last_page, embossed_at }
    if find_repeat(state, volume, run) is some(id) {
      return http.json_of(200, SavedRun { volume, run: id })
    }

    if state.runs.count_under(volume) >= max_runs_per_volume {
      fail error.conflict("a volume has at most {max_runs_per_volume} runs", code: "too_many_runs")
    }

    id = tx.new_id()
    state.runs.insert((volume, id), run)
    http.json_of(201, SavedRun { volume, run: id })
  })
}

// Returns the run's id if it's already saved, and fails if it conflicts with another of its
// volume's.
fn find_repeat(state: State, name: Text, run: Run) -> Text? {
  claim if succeeds and result is none {
    every id: Text {
      if state.runs.row((name, id)) is some(other) { other.agrees_with(run) }
    }
  }

  others = state.runs.all().under(name).to_list()
  for at, ((_, id), saved) in others {
    invariant every i in 0..at { others[i].1.agrees_with(run) }

    if saved == run { return id }
    refuse_conflict(saved, run)
  }

  none
}

fn refuse_conflict(saved: Run, run: Run) {
  claim succeeds == saved.agrees_with(run)

  if saved.source != run.source {
    fail error.conflict("this volume is a copy of another source", code: "other_source")
  }

  if saved.clashes_with(run) {
    fail error.conflict("another run has one of these pages at the same time", code: "run_clash")
  }
}

fn withdraw_run(manager: Manager, request: Request, volume: Name, run: Str) -> Response {
  database.write(request, manager.caller, (state, tx) => {
    access.permit(tx.role, access.manager_role)
    if not state.runs.has((volume, run)) { fail error.not_found() }
    if state.checks.count_under((volume, run)) > 0 {
      fail error.conflict("withdraw this run's checks first", code: "run_has_checks")
    }

    state.runs.remove((volume, run))
    http.empty(204)
  })
}

data RunView { run: Text, machine: Text, first_page: Int, last_page: Int, embossed_at: Moment }

data VolumeView is Json {
  volume: Text,
  source: Text,
  clean_pages: Int,
  faulty_pages: Int,
  unchecked_pages: Int,
  runs: List<RunView>,
  pages: List<PageStatus>,
}

fn show_volume(_: Person, request: Request, volume: Name) -> VolumeView {
  database.read(request, state => {
    found = error.found(state.volume(volume))
    pages = found.page_statuses()
    VolumeView {
      volume,
      source: found.source(),
      clean_pages: pages.count(page => page.status == :clean),
      faulty_pages: pages.count(page => page.status == :faulty),
      unchecked_pages: pages.count(page => page.status == :unchecked),
      runs: found.printings.map(printing => {
        Run { machine, first_page, last_page, embossed_at, .. } = printing.run
        RunView { run: printing.id, machine, first_page, last_page, embossed_at }
      }),
      pages,
    }
  })
}
