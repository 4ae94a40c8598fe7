// Each machine's likely faults, from the errors that the source doesn't explain.

import ./episode { Episode, Search }
import ./pattern { Evidence, Pattern, Reading, are_in_order }
import ./recurrence
import ./sheet { Sheet, SheetId }
import ./source { SourceMistakes }
import ./window { Window }

// `reading` counts the checked pages from `first_seen` through `last_seen`.
pub type Fault {
  pub readonly machine: Text,
  pub readonly pattern: Pattern,
  pub readonly reading: Reading,
  pub readonly first_seen: SheetId,
  pub readonly last_seen: SheetId,
  pub readonly window: Window,
}
  claim if @window.clear_before is some(clear) { clear.is_before(@first_seen) }
  claim if @window.clear_after is some(clear) { @last_seen.is_before(clear) }

pub fn find_faults(sheets: [Sheet], mistakes: SourceMistakes) -> List<Fault> {
  var faults = List<Fault>()
  for machine, own in sheets.group_by(sheet => sheet.machine) {
    var pages = evidence_of(own, mistakes)
    for search in Search.all {
      invariant are_in_order(pages)

      steady = join_unbroken(episode.find_episodes(pages, search), pages)
      episodes = recurrence.with_sightings(steady, pages, search)
      for found in episodes { faults.push(fault_of(machine, found, pages)) }
      for found in episodes { set_aside(edit pages, found) }
    }
  }

  faults
}

spec fn is_evidence_of(page: Evidence, sheet: Sheet, mistakes: SourceMistakes) -> Bool {
  page.id == sheet.id
    and page.cells.value == sheet.cells.value.filter(cell => not mistakes.explain(sheet, cell))
}

// What a machine is judged by: its sheets in order, without the source's mistakes.
fn evidence_of(sheets: [Sheet], mistakes: SourceMistakes) -> List<Evidence> {
  claim result.size == sheets.size and are_in_order(result)
  claim every page in result {
    any sheet in sheets { is_evidence_of(page, sheet, mistakes) }
  }

  claim every sheet in sheets {
    any page in result { is_evidence_of(page, sheet, mistakes) }
  }

  var pages = sheets.map(sheet => Evidence(sheet.id, sheet.source, mistakes.machine_cells(sheet)))
  pages.sort_by(page => (page.id.embossed_at, page.id.volume[..], page.id.page))
  pages
}

// What an episode explains mustn't count again, toward a later kind of pattern.
fn set_aside(edit pages: List<Evidence>, found: Episode) {
  claim pages.size == (old pages).size
    and every at in 0..pages.size { pages[at].id == (old pages)[at].id }

  for at in found.first..found.last + 1 { pages[at] = pages[at].without(found.pattern) }
}

// Two episodes of a pattern are one fault unless the machine was shown to be clear in between.
fn join_unbroken(episodes: [Episode], pages: [Evidence]) -> List<Episode> {
  proved require are_in_order(pages)

  var joined = List<Episode>()
  for _, alike in episodes.group_by(found => found.pattern) {
    var current = alike[0]
    for next in alike[1..] {
      if is_clear_between(current, next, pages) {
        joined.push(current)
        current = next
      } else {
        current = current.joined(next)
      }
    }

    joined.push(current)
  }

  joined
}

fn is_clear_between(earlier: Episode, later: Episode, pages: [Evidence]) -> Bool {
  proved require are_in_order(pages)

  start = earlier.last + 1
  shifted = Episode { ..later, first: later.first - start, last: later.last - start }
  window.window_of(shifted, pages[start..later.last + 1]).clear_before is not none
}

fn fault_of(machine: Str, found: Episode, pages: [Evidence]) -> Fault {
  require found.last < pages.size
  proved require are_in_order(pages)
  proved require if found.first < found.last and found.is_on_every_page(pages) {
    found.usual_gap == 0
  }

  claim result.machine == machine and result.pattern == found.pattern
  claim result.first_seen == pages[found.first].id and result.last_seen == pages[found.last].id

  // Rules 7 and 8.
  claim every sheet: SheetId {
    result.window.has(sheet) or window.is_outside(sheet, found, pages)
  }

  claim if found.first < found.last and found.is_on_every_page(pages) {
    result.window.is_tight(found, pages)
  }

  Fault {
    machine,
    pattern: found.pattern,
    reading: found.pattern.read(pages[found.first..found.last + 1]),
    first_seen: pages[found.first].id,
    last_seen: pages[found.last].id,
    window: window.window_of(found, pages),
  }
}
