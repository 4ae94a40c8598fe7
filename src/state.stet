// The stored data, and the rules that every change to it has to pass.

import server/saved_state { Tx }
import server/store
import ./access
import ./braille { Cell }
import ./cause { Cause, Dismissal }
import ./repair { Repair, Target }
import ./sheet { Sheet, SheetId }
import ./volume { Check, Printing, Run, Volume }

pub type State {
  pub runs: store.Table<(Text, Text), Run> = store.Table(),           // by volume and run id
  pub checks: store.Table<(Text, Text, Int), Check> = store.Table(),  // by volume, run id and page
  pub repairs: store.Table<Text, Repair> = store.Table(),             // by id
  pub dismissals: store.Table<Text, Dismissal> = store.Table(),       // by cause id
}

pub State is store.Tables

pub const database = saved_state.Database<State>.new()

// The cells of each of a run's pages that has been checked.
fn State.checked_pages(self, name: Text, id: Text) -> Map<Int, Frozen<List<Cell>>> {
  claim every page: Int { result.get(page) == @checks.row((name, id, page))?.cells }

  var checked = Map<Int, Frozen<List<Cell>>>()
  rows = @checks.all().under((name, id)).to_list()
  prove every (key, saved) in rows {
    key.0 == name and key.1 == id and @checks.row((name, id, key.2)) == some(saved)
  }

  for at, (key, saved) in rows {
    invariant every page, cells in checked { @checks.row((name, id, page))?.cells == cells }
    invariant every i in 0..at { checked.has(rows[i].0.2) }

    checked[key.2] = saved.cells
  }

  checked
}

spec fn State.is_stored(self, name: Text, printing: Printing) -> Bool {
  @runs.row((name, printing.id)) == printing.run and every page: Int {
    printing.checked.get(page) == @checks.row((name, printing.id, page))?.cells
  }
}

// Returns none if no run has been posted for this volume.
pub fn State.volume(self, name: Text) -> Volume? {
  // It has just this volume's runs, each with just its own checks.
  claim if result is some(found) {
    found.name == name and every printing in found.printings { @is_stored(name, printing) }
  }

  claim every id: Text {
    if @runs.row((name, id)) is not none {
      result is some(found) and any printing in found.printings { printing.id == id }
    }
  }

  rows = @runs.all().under(name).to_list()
  prove every (key, run) in rows { key.0 == name and @runs.row((name, key.1)) == some(run) }
  var printings =
    rows.map((((_, id), run)) => Printing { id, run, checked: @checked_pages(name, id) })
  if printings.is_empty() { return none }
  printings.sort_by(printing => (printing.run.embossed_at, printing.run.first_page))
  Volume { name, printings }
}

pub fn State.volume_names(self) -> List<Text> {
  claim every key: (Text, Text) {
    if @runs.row(key) is not none { result.has(key.0) }
  }

  var names = @runs.all().keys().map(key => key.0)
  names.dedup()
  names
}

spec fn State.is_sheet_of(self, sheet: Sheet, key: (Text, Text, Int), saved: Check) -> Bool {
  (sheet.id.volume, sheet.id.run, sheet.id.page) == key
    and sheet.cells == saved.cells
    and @runs.row((key.0, key.1)) is some(run)
    and (sheet.machine, sheet.source, sheet.id.embossed_at)
      == (run.machine, run.source, run.embossed_at)
}

pub fn State.checked_sheets(self) -> List<Sheet> {
  // Each check is there once, with its own run's machine, source and time.
  claim result.size == @checks.entries().size
    and every at, (key, saved) in @checks.entries() { @is_sheet_of(result[at], key, saved) }

  @checks.all().to_list().map((((name, run, page), saved)) => {
    Run { machine, source, embossed_at, .. } =
      @runs.get((name, run)) else panic("a run stays as long as it has checks")
    Sheet {
      id: SheetId { embossed_at, volume: name, run, page },
      machine,
      source,
      cells: saved.cells,
    }
  })
}

pub fn State.causes(self) -> List<Cause> {
  cause.find_causes(@checked_sheets(), @repairs.all().values())
}

// Only these put pages on the list to inspect.
pub fn State.undismissed_causes(self) -> List<Cause> {
  // Rule 4: a dismissal takes out only the cause that has its id now.
  claim identical(result, @causes().filter(found => @dismissals.row(found.id()) is none))

  var causes = @causes()
  causes.retain(found => not @dismissals.has(found.id()))
  causes
}

// Whether a run agrees with each of its volume's others.
fn State.agrees_with_volume(self, name: Text, id: Text) -> Bool {
  claim result == every other_id: Text {
    if other_id != id
        and @runs.row((name, id)) is some(run)
        and @runs.row((name, other_id)) is some(other) {
      other.agrees_with(run)
    }
  }

  run = @runs.get((name, id)) else return true
  others = @runs.all().under(name).to_list()
  prove every (key, other) in others { key.0 == name and @runs.row((name, key.1)) == some(other) }
  others.all((((_, other_id), other)) => other_id == id or other.agrees_with(run))
}

pub fn State.has_run_for(self, target: Target) -> Bool {
  for row in @runs.all() {
    if target.is_in(row.value()) { return true }
  }

  false
}

// The ids of the saved repairs that record the same work as this one.
pub fn State.repeats_of(self, added: Repair) -> List<Text> {
  claim every id: Text {
    result.has(id)
      == (@repairs.row(id) is some(saved) and saved.at == added.at and saved.target == added.target)
  }

  var ids = List<Text>()
  for row in @repairs.all() {
    if row.value().repeats(added) { ids.push(row.key()) }
  }

  ids
}

pub State is saved_state.Stored {
  fn rules(before: State, after: State, edit tx: Tx) {
    State { runs, checks, repairs, dismissals } = after

    own_work = runs.all_changes(before.runs, (_, old_run, new_run) => match (old_run, new_run) {
      (none, some(run)) => tx.role == access.machine_role and run.machine == tx.user_id
      _ => true
    })

    kept_own_work = tx.keeps_rule("a machine reports only its own work", own_work)
    proved require kept_own_work

    managers_withdraw = runs.all_old_rows(before.runs, _ => tx.role == access.manager_role)
    kept_managers_withdraw = tx.keeps_rule("only a manager withdraws a run", managers_withdraw)
    proved require kept_managers_withdraw

    runs_are_fixed =
      runs.all_changes(before.runs, (_, old_run, new_run) => old_run is none or new_run is none)
    kept_runs_are_fixed = tx.keeps_rule("a run is never edited", runs_are_fixed)
    proved require kept_runs_are_fixed

    // Otherwise a page could have two newest sheets, or be passed over for its source's mistakes.
    runs_agree = runs.all_changes(before.runs, ((name, id), _, new_run) => {
      new_run is none or after.agrees_with_volume(name, id)
    })

    kept_runs_agree =
      tx.keeps_rule("a volume has one source, and one sheet of a page at a time", runs_agree)
    proved require kept_runs_agree

    checked_runs_stay = runs.all_changes(before.runs, ((name, id), _, new_run) => {
      new_run is not none or checks.count_under((name, id)) == 0
    })

    kept_checked_runs_stay =
      tx.keeps_rule("a run stays as long as it has checks", checked_runs_stay)
    proved require kept_checked_runs_stay

    own_findings = checks.all_changes(before.checks, (_, _, new_check) => match new_check {
      some(added) => tx.role == access.proofreader_role and added.proofreader == tx.user_id
      none => true
    })

    kept_own_findings = tx.keeps_rule("a proofreader posts only their own findings", own_findings)
    proved require kept_own_findings

    checks_are_fixed = checks.all_changes(before.checks, (_, old_check, new_check) => {
      saved = old_check else return true
      new_check is none and access.may_withdraw_check(tx.user_id, tx.role, saved.proofreader)
    })

    kept_checks_are_fixed = tx.keeps_rule(
      "a check is never edited, and only its author or a manager withdraws it",
      checks_are_fixed,
    )
    proved require kept_checks_are_fixed

    was_embossed = checks.all_changes(before.checks, ((name, id, page), _, new_check) => {
      new_check is none or (runs.get((name, id)) is some(run) and run.has_page(page))
    })

    kept_was_embossed = tx.keeps_rule("a check is of a page that was embossed", was_embossed)
    proved require kept_was_embossed

    own_repairs = repairs.all_changes(before.repairs, (_, old_repair, new_repair) => {
      tx.role == access.manager_role and match new_repair {
        some(added) => old_repair is none and added.manager == tx.user_id
        none => true
      }
    })

    kept_own_repairs = tx.keeps_rule(
      "a repair is never edited, and only a manager adds their own or withdraws one",
      own_repairs,
    )
    proved require kept_own_repairs

    saved_once = repairs.all_changes(before.repairs, (id, _, new_repair) => match new_repair {
      some(added) => after.repeats_of(added).all(other => other == id)
      none => true
    })

    kept_saved_once = tx.keeps_rule("a repair is saved once", saved_once)
    proved require kept_saved_once

    own_dismissals = dismissals.all_changes(
      before.dismissals,
      (_, old_dismissal, new_dismissal) => {
        tx.role == access.manager_role and match new_dismissal {
          some(added) => old_dismissal is none and added.manager == tx.user_id
          none => true
        }
      },
    )

    kept_own_dismissals = tx.keeps_rule(
      "a dismissal is never edited, and only a manager adds their own or withdraws one",
      own_dismissals,
    )
    proved require kept_own_dismissals
  }
}
