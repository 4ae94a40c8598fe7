// Each machine's likely faults, from the errors that the source doesn't explain.

import ./braille { Cell }
import ./cause_id { Showing }
import ./copies
import ./evidence { Count, Evidence, are_in_order, are_same_sheets, count_on, evidence_of }
import ./explanation
import ./joining
import ./leads { Leads }
import ./outcome { Outcome, Span }
import ./pattern { Pattern }
import ./pin_errors
import ./reading
import ./recurrence
import ./repair { Repair }
import ./search { Search }
import ./sheet { Sheet, SheetId }
import ./sighting { Sighting, Sightings }
import ./source { SourceMistakes }
import ./streak
import ./stretch { Stretch, are_rising }
import ./window { Window }

// `count` is of the checked pages from `first_seen` through `last_seen`.
pub type Fault {
  pub readonly id: Text,
  pub readonly machine: Text,
  pub readonly pattern: Pattern,
  pub readonly count: Count,
  pub readonly first_seen: SheetId,
  pub readonly last_seen: SheetId,
  pub readonly window: Window,
  pub readonly outcome: Outcome,
}
  claim if @window.clear_before is some(clear) { clear.is_before(@first_seen) }
  claim if @window.clear_after is some(clear) { @last_seen.is_before(clear) }
  claim if @outcome.repaired_at is some(at) { @last_seen.embossed_at < at }

// Whether each sheet that a fault names passes this test.
spec fn Fault.names_only(self, is_own: fn(SheetId) -> Bool) -> Bool {
  is_own(@first_seen)
    and is_own(@last_seen)
    and (if @window.clear_before is some(id) { is_own(id) })
    and (if @window.clear_after is some(id) { is_own(id) })
}

spec fn Fault.rests_on(self, repairs: [Repair]) -> Bool {
  if @outcome.repaired_at is some(at) {
    any repair in repairs { repair.at == at and repair.covers(@machine, @pattern) }
  }
}

// The machines' faults, and their sheets that are ruined.
pub data Diagnosis { faults: List<Fault>, ruined: Set<SheetId> }

// The repairs decide each fault's `outcome` and nothing else. They're judged here because a check
// has to be clear by the cells that no other fault explains, and those aren't kept.
pub fn diagnose(sheets: [Sheet], mistakes: SourceMistakes, repairs: [Repair] = []) -> Diagnosis {
  // No machine is blamed or cleared by a check of another's work.
  claim every found in result.faults {
    found.names_only(id => sheets.any(sheet => sheet.id == id and sheet.machine == found.machine))
  }

  // Rule 4: it takes a repair that covers the fault, and a check of its machine's later work.
  claim every found in result.faults {
    found.rests_on(repairs)
      and if found.outcome.repaired_at is some(at) {
        sheets.any(sheet => sheet.machine == found.machine and sheet.id.embossed_at >= at)
      }
  }

  var machines = sheets
    .group_by(sheet => sheet.machine)
    .map((name, own) => Machine(name, Frozen.of(evidence_of(own, mistakes))))
  prove every machine in machines { machine.has_only(sheets) }
  ruined = run_rounds(edit machines)
  prove every machine in machines { machine.has_only(sheets) }
  Diagnosis { faults: machines.flat_map(machine => machine.faults(ruined, repairs)), ruined }
}

// The answers seldom change after the third round. This stops any that go round in a circle.
const max_rounds = 6

// One fault can hide another, so a search is run again whenever the faults that it has to allow for
// have changed. The last round leaves out the pins, so that places are always judged by the pins
// that are reported.
fn run_rounds(edit machines: List<Machine>) -> Set<SheetId> {
  claim are_same_machines(machines, old machines)

  for round in 1..max_rounds + 1 {
    for search in [Search.lines, Search.columns, Search.spots, Search.pins] {
      is_stale =
        machines.any(machine => machine.others(search, round) != machine.last(search).others)
      if round == 1 or (is_stale and not (round == max_rounds and search is :pins)) {
        _ = look_for(search, round, edit machines)
      }
    }
  }

  // A page is ruined by the errors that no other kind of fault explains.
  views = look_for(:unexplained, max_rounds, edit machines)
  Set.of(views.flat_map(pages => pages.value.filter_map(page => if page.has_ruinous_errors() {
    page.id
  } else {
    none
  })))
}

// Finds each machine's stretches of one kind, and returns the pages that it saw.
fn look_for(
  search: Search,
  round: Int,
  edit machines: List<Machine>,
) -> List<Frozen<List<Evidence>>> {
  claim are_same_machines(machines, old machines)

  // Machines are judged by each other's copies, so all of their pages are needed at once.
  others = machines.map(machine => machine.others(search, round))
  views = List.filled_by(
    machines.size,
    at => explanation.view_for(machines[at].pages_for(search), others[at], search),
  )
  all_pages = views.map(view => view.pages)
  for at, view in take views {
    stretches = recurrence.find_stretches(Leads(view, others[at], all_pages))
    machines[at].record(search, Searched { others: others[at], stretches })
  }

  all_pages
}

// What a search last found, and the other stretches that it allowed for.
data Searched { others: List<Stretch> = [], stretches: List<Stretch> = [] }

// `pinless` is `pages` without the pins' scattered errors, which most of the searches start from.
type Machine {
  name: Text,
  pages: Frozen<List<Evidence>>,
  pinless: Frozen<List<Evidence>>,
  searches: List<Searched> = List.filled(Search.all.size, Searched {}),
}
  claim are_in_order(@pages.value) and are_same_sheets(@pinless.value, @pages.value)

// Whether each of its pages is one of its own sheets.
spec fn Machine.has_only(self, sheets: [Sheet]) -> Bool {
  every page in @pages.value {
    sheets.any(sheet => sheet.id == page.id and sheet.machine == @name)
  }
}

spec fn Machine.is_same_as(self, other: Machine) -> Bool {
  @name == other.name and are_same_sheets(@pages.value, other.pages.value)
}

spec fn are_same_machines(these: [Machine], those: [Machine]) -> Bool {
  these.size == those.size and every at in 0..these.size { these[at].is_same_as(those[at]) }
}

fn Machine.new(name: Text, pages: Frozen<List<Evidence>>) -> Machine {
  proved require are_in_order(pages.value)

  Machine { name, pages, pinless: pages }
}

fn Machine.record(edit self, search: Search, take found: Searched) {
  claim @is_same_as(old self)

  if search is :pins and found.stretches != @last(:pins).stretches {
    pins = found.stretches.map(pin => pin_errors.widened(pin, @pages.value))
    @pinless = pin_errors.without_scattered(@pages, pins)
  }

  @searches[Int(search)] = found
}

fn Machine.pages_for(self, search: Search) -> Frozen<List<Evidence>> {
  claim are_same_sheets(result.value, @pages.value)

  match search {
    :pins => @pages
    :lines | :columns | :spots => @pinless
    :unexplained => pin_errors.without_all(@pinless, @last(:pins).stretches)
  }
}

fn Machine.last(self, search: Search) -> read Searched { @searches[Int(search)] }

// The stretches that this search has to allow for in this round.
fn Machine.others(self, search: Search, round: Int) -> List<Stretch> {
  Search.all.filter(kind => allows_for(search, kind, round)).flat_map(kind => @last(kind).stretches)
}

// A line that's hidden in the first round may be taken for several spots, which would then go on
// hiding it.
table allows_for(search: Search, other: Search, round: Int) -> Bool {
  :lines or :columns | :spots       | 1..=2 => false
  :spots             | :spots       | _     => false
  _                  | :unexplained | _     => false
  _                  | _            | _     => true
}

// Whether a fault is this machine's, and is judged by its pages alone.
spec fn Machine.has_shown(self, found: Fault) -> Bool {
  found.machine == @name
    and found.names_only(id => @pages.value.any(page => page.id == id))
    and if found.outcome.repaired_at is some(at) {
      @pages.value.any(page => page.id.embossed_at >= at)
    }
}

fn Machine.faults(self, ruined: Set<SheetId>, repairs: [Repair]) -> List<Fault> {
  claim every found in result { @has_shown(found) and found.rests_on(repairs) }

  var faults = List<Fault>()
  for search in Search.all {
    last = @last(search)
    if last.stretches.is_empty() { continue }
    pages = explanation.without_places(@pages_for(search), last.others, search)
    for found in joining.join_across_ruins(last.stretches, pages.value, ruined) {
      faults.push(fault_of(@name, found, pages.value, ruined, repairs))
    }
  }

  faults
}

fn fault_of(
  machine: Str,
  found: Stretch,
  pages: [Evidence],
  ruined: Set<SheetId>,
  repairs: [Repair],
) -> Fault {
  require found.last < pages.size
  proved require are_in_order(pages)
  claim result.machine == machine and result.pattern == found.pattern
  claim result.first_seen == pages[found.first].id and result.last_seen == pages[found.last].id

  claim result.names_only(id => pages.any(page => page.id == id))

  // Rules 4 and 7.
  claim every sheet: SheetId {
    result.window.has(sheet) or window.is_outside(sheet, found, pages)
  }

  claim if found.first < found.last and found.is_on_every_page(pages) {
    result.window.is_tight(found, pages, ruined)
  }

  claim result.rests_on(repairs)
  claim is_outcome_of(
    result.outcome,
    repair.times_covering(repairs, machine, found.pattern),
    found,
    pages,
    ruined,
    Span {
      first_seen: result.first_seen.embossed_at,
      last_seen: result.last_seen.embossed_at,
      clear_after: result.window.clear_after?.embossed_at,
    },
  )

  spanned = pages[found.first..found.last + 1]
  showings = spanned.map(page => Showing {
    sheet: page.id,
    wrong_cells: page.wrong.value.count(cell => found.pattern.shows_in(cell)),
  })

  bounds = window.window_of(found, pages, ruined)
  times = repair.times_covering(repairs, machine, found.pattern)
  span = Span {
    first_seen: pages[found.first].id.embossed_at,
    last_seen: pages[found.last].id.embossed_at,
    clear_after: bounds.clear_after?.embossed_at,
  }

  Fault {
    id: cause_id.of_fault(machine, found.pattern, showings),
    machine,
    pattern: found.pattern,
    count: count_on(spanned, found.pattern),
    first_seen: pages[found.first].id,
    last_seen: pages[found.last].id,
    window: bounds,
    outcome: judge_repairs(times, found, pages, ruined, span),
  }
}

// Whether `repaired_at` is the earliest of these repairs that any of the pages confirms.
spec fn is_outcome_of(
  judged: Outcome,
  times: [Moment],
  found: Stretch,
  pages: [Evidence],
  ruined: Set<SheetId>,
  span: Span,
) -> Bool {
  require found.last < pages.size

  (if judged.repaired_at is some(time) {
    times.has(time) and any at in 0..pages.size {
      window.is_witness(at, found, pages, ruined)
        and span.is_confirmed(time, times, pages[at].id.embossed_at)
    }
  })
    and every time in times {
      every at in 0..pages.size {
        if window.is_witness(at, found, pages, ruined)
            and span.is_confirmed(time, times, pages[at].id.embossed_at) {
          judged.lets_off(time)
        }
      }
    }
}

fn judge_repairs(
  times: [Moment],
  found: Stretch,
  pages: [Evidence],
  ruined: Set<SheetId>,
  span: Span,
) -> Outcome {
  require found.last < pages.size
  proved require are_in_order(pages) and span.last_seen == pages[found.last].id.embossed_at
  claim is_outcome_of(result, times, found, pages, ruined, span)

  // Any later clear check could only confirm the same repair, or a later one.
  var clear_checks = List<Moment>()
  if span.first_standing(times) is some(start)
      and window.first_clear_time(start, found, pages, ruined) is some(clear) {
    clear_checks.push(clear)
  }

  outcome.outcome_of(span, times, clear_checks)
}
