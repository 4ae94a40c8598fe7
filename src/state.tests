// These tests break each rule in `State.rules` on purpose, which the routes never do.

import ./access { machine_role, manager_role, proofreader_role }
import ./braille

fn run_by(machine: Str) -> Run {
  Run { machine, source: "tale", first_page: 1, last_page: 5, embossed_at: Moment.epoch() }
}

fn check_by(proofreader: Str, found: Text = "⠁") -> Check {
  Check {
    proofreader,
    posted_at: Moment.epoch(),
    cells: Frozen.of(braille.read_page(["⠁"], [found])),
  }
}

fn repair_by(manager: Str, part: repair.Part) -> Repair {
  Repair { target: :machine("east", part), at: Moment.epoch(), manager, note: none }
}

// Whether the rules let this caller make this edit to a State in which east has one run, and pia
// has checked its first page. Meg has repaired its feed, and dismissed a cause.
fn is_allowed(name: Str, role: Int, make_edit: fn(edit State)) -> Bool {
  var before = State {}
  before.runs.insert(("v1", "r1"), run_by("east"))
  before.checks.insert(("v1", "r1", 1), check_by("pia"))
  before.repairs.insert("first", repair_by("meg", :feed))
  before.dismissals.insert("false", Dismissal { manager: "meg", note: none })
  var after = copy before, tx = saved_state.fake_tx(name, Moment.epoch(), role)
  make_edit(edit after)
  saved_state.run_rules(before, after, edit tx)
  tx.broken_rule is none
}

test "a machine reports only its own work" {
  expect is_allowed("west", machine_role, state => state.runs.put(("v2", "r2"), run_by("west")))
  expect not is_allowed("west", machine_role, state => state.runs.put(("v2", "r2"), run_by("east")))
  expect not is_allowed("meg", manager_role, state => state.runs.put(("v2", "r2"), run_by("meg")))
}

test "a run is never edited" {
  longer = Run { ..run_by("east"), last_page: 6 }
  expect not is_allowed("meg", manager_role, state => state.runs.put(("v1", "r1"), longer))
  expect not is_allowed("west", machine_role, state => state.runs.put(("v1", "r1"), run_by("west")))
}

fn may_add(run: Run) -> Bool {
  is_allowed(run.machine, machine_role, state => state.runs.put(("v1", "r2"), run))
}

test "a volume has one source, and one sheet of a page at a time" {
  reprint = Run { ..run_by("west"), embossed_at: Moment.epoch() + 1h }
  expect may_add(reprint) and not may_add(Run { ..reprint, source: "poem" })
  expect may_add(Run { ..run_by("west"), first_page: 6, last_page: 9 })
  expect not may_add(Run { ..run_by("west"), first_page: 5, last_page: 9 })
}

fn may_put(name: Str, role: Int, key: (Text, Text, Int), saved: Check) -> Bool {
  is_allowed(name, role, state => state.checks.put(key, saved))
}

test "a proofreader posts only their own findings" {
  expect may_put("paul", proofreader_role, ("v1", "r1", 2), check_by("paul"))
  expect not may_put("paul", proofreader_role, ("v1", "r1", 2), check_by("pia"))
  expect not may_put("east", machine_role, ("v1", "r1", 2), check_by("east"))
}

test "a check is never overwritten" {
  expect not may_put("pia", proofreader_role, ("v1", "r1", 1), check_by("pia", "⠃"))
}

test "a check is of a page that was embossed" {
  expect not may_put("pia", proofreader_role, ("v1", "r1", 6), check_by("pia"))
  expect not may_put("pia", proofreader_role, ("v1", "r2", 1), check_by("pia"))
}

test "only its author or a manager withdraws a check" {
  for (name, role, allowed) in [
    ("pia", proofreader_role, true),
    ("meg", manager_role, true),
    ("paul", proofreader_role, false),
    ("east", machine_role, false),
  ] {
    expect is_allowed(name, role, state => state.checks.remove(("v1", "r1", 1))) == allowed
  }
}

fn remove_check_and_run(edit state: State) {
  state.checks.remove(("v1", "r1", 1))
  state.runs.remove(("v1", "r1"))
}

test "only a manager withdraws a run, and not while it has checks" {
  expect is_allowed("meg", manager_role, remove_check_and_run)
  expect not is_allowed("pia", proofreader_role, remove_check_and_run)
  expect not is_allowed("meg", manager_role, state => state.runs.remove(("v1", "r1")))
}

fn may_record(name: Str, role: Int, id: Text, saved: Repair) -> Bool {
  is_allowed(name, role, state => state.repairs.put(id, saved))
}

test "only a manager records a repair, in their own name, and it's never edited" {
  expect may_record("max", manager_role, "second", repair_by("max", :pin_1))
  expect not may_record("max", manager_role, "second", repair_by("meg", :pin_1))
  expect not may_record("pia", proofreader_role, "second", repair_by("pia", :pin_1))
  expect not may_record("meg", manager_role, "first", repair_by("meg", :pin_1))
}

test "a repair is saved once" {
  expect not may_record("max", manager_role, "second", repair_by("max", :feed))
}

test "only a manager withdraws a repair" {
  expect is_allowed("max", manager_role, state => state.repairs.remove("first"))
  expect not is_allowed("pia", proofreader_role, state => state.repairs.remove("first"))
}

fn may_dismiss(name: Str, role: Int, id: Text, manager: Text) -> Bool {
  is_allowed(name, role, state => state.dismissals.put(id, Dismissal { manager, note: "luck" }))
}

test "only a manager dismisses a cause, in their own name, and that's never edited" {
  expect may_dismiss("max", manager_role, "other", "max")
  expect not may_dismiss("max", manager_role, "other", "meg")
  expect not may_dismiss("pia", proofreader_role, "other", "pia")
  expect not may_dismiss("meg", manager_role, "false", "meg")
}

test "only a manager withdraws a dismissal" {
  expect is_allowed("max", manager_role, state => state.dismissals.remove("false"))
  expect not is_allowed("pia", proofreader_role, state => state.dismissals.remove("false"))
}
