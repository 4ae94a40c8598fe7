// A machine's likely fault, as it's reported. diagnosis.stet says how they're found.

import ./cause_id { Showing }
import ./evidence { Incidence, Evidence, are_in_order, incidence_on }
import ./outcome { Outcome, Span }
import ./pattern { Pattern }
import ./repair { Repair }
import ./sheet { SheetId }
import ./stretch { Stretch }
import ./window { Window }

// `incidence` is of the checked pages from `first_seen` through `last_seen`.
pub type Fault {
  pub readonly id: Text,
  pub readonly machine: Text,
  pub readonly pattern: Pattern,
  pub readonly incidence: Incidence,
  pub readonly first_seen: SheetId,
  pub readonly last_seen: SheetId,
  pub readonly window: Window,
  pub readonly outcome: Outcome,
}
  claim if @window.clear_before is some(clear) { clear.is_before(@first_seen) }
  claim if @window.clear_after is some(clear) { @last_seen.is_before(clear) }
  claim if @outcome.repaired_at is some(at) { @last_seen.embossed_at < at }

// Whether each sheet that a fault names passes this test.
pub spec fn Fault.names_only(self, is_own: fn(SheetId) -> Bool) -> Bool {
  is_own(@first_seen)
    and is_own(@last_seen)
    and (if @window.clear_before is some(id) { is_own(id) })
    and (if @window.clear_after is some(id) { is_own(id) })
}

pub spec fn Fault.rests_on(self, repairs: [Repair]) -> Bool {
  if @outcome.repaired_at is some(at) {
    any repair in repairs { repair.at == at and repair.covers(@machine, @pattern) }
  }
}

// Gives an accepted stretch its id, its bounds and its repairs' outcome. `pages` are as its search
// saw them.
pub fn fault_of(
  machine: Str,
  found: Stretch,
  pages: [Evidence],
  ruined: Set<SheetId>,
  repairs: [Repair],
) -> Fault {
  require found.last < pages.size
  proved require are_in_order(pages)
  claim result.machine == machine and result.pattern == found.pattern
  claim result.first_seen == pages[found.first].id and result.last_seen == pages[found.last].id

  claim result.names_only(id => pages.any(page => page.id == id))

  // These two say less than `window_of` does. Rule 4 would catch a slip in `Window.has`, which its
  // claims don't call: a sheet is let off only if it surely came before every page that shows the
  // fault, or after every one.
  claim every sheet: SheetId {
    result.window.has(sheet) or window.is_outside(sheet, found, pages)
  }

  // Rule 7 would catch a slip that's in both the code and `can_bound`, such as asking for more than
  // one clear page after a fault that's on every page.
  claim if window.is_steady(found, pages) { result.window.is_tight(found, pages, ruined) }

  claim result.rests_on(repairs)
  claim is_outcome_of(
    result.outcome,
    repair.times_covering(repairs, machine, found.pattern),
    found,
    pages,
    ruined,
    Span {
      first_seen: result.first_seen.embossed_at,
      last_seen: result.last_seen.embossed_at,
      clear_after: result.window.clear_after?.embossed_at,
    },
  )

  spanned = pages[found.first..found.last + 1]
  showings = spanned.map(page => Showing {
    sheet: page.id,
    wrong_cells: page.wrong.value.count(cell => found.pattern.shows_in(cell)),
  })

  bounds = window.window_of(found, pages, ruined)
  proof if window.is_steady(found, pages) { window.one_witness_is_enough(found, pages, ruined) }
  times = repair.times_covering(repairs, machine, found.pattern)
  span = Span {
    first_seen: pages[found.first].id.embossed_at,
    last_seen: pages[found.last].id.embossed_at,
    clear_after: bounds.clear_after?.embossed_at,
  }

  Fault {
    id: cause_id.of_fault(machine, found.pattern, showings),
    machine,
    pattern: found.pattern,
    incidence: incidence_on(spanned, found.pattern),
    first_seen: pages[found.first].id,
    last_seen: pages[found.last].id,
    window: bounds,
    outcome: judge_repairs(times, found, pages, ruined, span),
  }
}

// Whether `repaired_at` is the earliest of these repairs that any of the pages confirms.
spec fn is_outcome_of(
  judged: Outcome,
  times: [Moment],
  found: Stretch,
  pages: [Evidence],
  ruined: Set<SheetId>,
  span: Span,
) -> Bool {
  require found.last < pages.size

  (if judged.repaired_at is some(time) {
    times.has(time) and any at in 0..pages.size {
      window.is_witness(at, found, pages, ruined)
        and span.is_confirmed(time, times, pages[at].id.embossed_at)
    }
  })
    and every time in times {
      every at in 0..pages.size {
        if window.is_witness(at, found, pages, ruined)
            and span.is_confirmed(time, times, pages[at].id.embossed_at) {
          judged.lets_off(time)
        }
      }
    }
}

fn judge_repairs(
  times: [Moment],
  found: Stretch,
  pages: [Evidence],
  ruined: Set<SheetId>,
  span: Span,
) -> Outcome {
  require found.last < pages.size
  proved require are_in_order(pages) and span.last_seen == pages[found.last].id.embossed_at
  claim is_outcome_of(result, times, found, pages, ruined, span)

  // Any later clear check could only confirm the same repair, or a later one.
  var clear_checks = List<Moment>()
  if span.first_standing(times) is some(start)
      and window.first_clear_time(start, found, pages, ruined) is some(clear) {
    clear_checks.push(clear)
  }

  outcome.outcome_of(span, times, clear_checks)
}
