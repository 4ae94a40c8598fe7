// The routes by which managers dismiss false causes.

import error
import json { Json }
import system
import server/http { Request, Response }
import server/verbs { Verbs }
import ./access { Manager }
import ./cause { Dismissal }
import ./repair { Note }
import ./state { database }

pub fn add_routes(edit router: http.Router<Text>) {
  router.write("DELETE /causes/:id/dismissal", withdraw_dismissal)

  // This finds the causes, so it needs as much memory as a report.
  router.with(
    http.Options { memory: system.no_limit },
    group => group.write("POST /causes/:id/dismissal", dismiss),
  )
}

data NewDismissal is Json { note: Note? = none }

data SavedDismissal is Json { id: Text, dismissed_by: Text, note: Text? }

fn dismiss(
  manager: Manager,
  request: Request,
  id: Str,
  body: http.Body,
  new: http.Later<NewDismissal>,
) -> Response {
  note = if body.bytes.is_empty() { none } else { new.read().note }

  // Finding the causes takes too long for a change, which holds up other writers. If new evidence
  // comes in meanwhile, the cause gets another id, and this dismissal doesn't apply to it.
  exists = database.read(request, state => state.causes().any(found => found.id() == id))

  database.write(request, manager.caller, (state, tx) => {
    access.permit(tx.role, access.manager_role)
    if not exists { fail error.not_found() }
    if state.dismissals.get(id) is some(saved) {
      return http.json_of(200, SavedDismissal { id, dismissed_by: saved.manager, note: saved.note })
    }

    state.dismissals.insert(id, Dismissal { manager: tx.user_id, note })
    http.json_of(201, SavedDismissal { id, dismissed_by: tx.user_id, note })
  })
}

fn withdraw_dismissal(manager: Manager, request: Request, id: Str) -> Response {
  database.write(request, manager.caller, (state, tx) => {
    access.permit(tx.role, access.manager_role)
    if not state.dismissals.has(id) { fail error.not_found() }
    state.dismissals.remove(id)
    http.empty(204)
  })
}
