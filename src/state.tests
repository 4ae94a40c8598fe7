// These tests break each rule in `State.rules` on purpose, which the routes never do.

import ./access { machine_role, manager_role }

fn run_by(machine: Str) -> Run {
  Run { machine, source: "tale", first_page: 1, last_page: 5, embossed_at: Moment.epoch() }
}

// Whether the rules let this caller make this edit to a State in which east has one run.
fn is_allowed(name: Str, role: Int, make_edit: fn(edit State)) -> Bool {
  var before = State {}
  before.runs.insert(("v1", "r1"), run_by("east"))
  var after = copy before, tx = saved_state.fake_tx(name, Moment.epoch(), role)
  make_edit(edit after)
  saved_state.run_rules(before, after, edit tx)
  tx.broken_rule is none
}

test "a machine reports only its own work" {
  expect is_allowed("west", machine_role, state => state.runs.put(("v2", "r2"), run_by("west")))
  expect not is_allowed("west", machine_role, state => state.runs.put(("v2", "r2"), run_by("east")))
  expect not is_allowed("meg", manager_role, state => state.runs.put(("v2", "r2"), run_by("meg")))
}

test "a run is never edited" {
  expect not is_allowed("west", machine_role, state => state.runs.put(("v1", "r1"), run_by("west")))
}
