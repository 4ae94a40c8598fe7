// The routes by which managers record what was repaired.

import error
import json { Json }
import server/http { Request, Response }
import server/verbs { Verbs }
import ./access { Manager }
import ./repair { Note, Part, Repair, Target }
import ./runs { max_clock_lead }
import ./state { database }
import ./volume { Name, PageNumber }

pub fn add_routes(edit router: http.Router<Text>) {
  router.write("POST /repairs", add_repair)
  router.read("GET /repairs", show_repairs)
  router.write("DELETE /repairs/:repair", withdraw_repair)
}

data NewRepair is Json {
  at: Moment,
  machine: Text? = none,
  part: Part? = none,
  source: Name? = none,
  page: PageNumber? = none,
  note: Note? = none,
}

fn NewRepair.target(self) -> Target {
  match (@machine, @part, @source, @page) {
    (some(machine), some(part), none, none) => :machine(machine, part)
    (none, none, some(source), some(page)) => :source(source, page)
    _ => fail error.bad_request("give either machine and part, or source and page")
  }
}

data SavedRepair is Json { repair: Text }

fn add_repair(manager: Manager, request: Request, new: NewRepair) -> Response {
  target = new.target()

  database.write(request, manager.caller, (state, tx) => {
    access.permit(tx.role, access.manager_role)
    if new.at > tx.now + max_clock_lead { fail error.bad_request("at is in the future") }

    added = Repair { target, at: new.at, manager: tx.user_id, note: new.note }
    if state.repeats_of(added).first() is some(id) {
      return http.json_of(200, SavedRepair { repair: id })
    }

    if not state.has_run_for(target) {
      fail error.conflict("that machine or page has no run", code: "not_embossed")
    }

    id = tx.new_id()
    state.repairs.insert(id, added)
    http.json_of(201, SavedRepair { repair: id })
  })
}

fn withdraw_repair(manager: Manager, request: Request, repair: Str) -> Response {
  database.write(request, manager.caller, (state, tx) => {
    access.permit(tx.role, access.manager_role)
    if not state.repairs.has(repair) { fail error.not_found() }
    state.repairs.remove(repair)
    http.empty(204)
  })
}

data RepairView {
  repair: Text,
  at: Moment,
  machine: Text? = none,
  part: Part? = none,
  source: Text? = none,
  page: Int? = none,
  note: Text?,
  manager: Text,
}

fn view_of(id: Text, saved: Repair) -> RepairView {
  view = RepairView { repair: id, at: saved.at, note: saved.note, manager: saved.manager }
  match saved.target {
    :machine(machine, part) => RepairView { ..view, machine, part }
    :source(source, page) => RepairView { ..view, source, page }
  }
}

data RepairsView is Json { repairs: List<RepairView> }

fn show_repairs(_: Manager, request: Request) -> Response {
  database.read(request, state => {
    var repairs = state.repairs.all().to_list().map(((id, saved)) => view_of(id, saved))
    repairs.sort_by(view => view.at)
    http.json_of(200, RepairsView { repairs })
  })
}
