// A streak is a stretch that's found by reading page after page, for as long as a pattern keeps
// showing. README.md gives the same thresholds in a user's words.

import ./evidence { Evidence }
import ./leads { Leads }
import ./pattern { Pattern }
import ./reading { Reading, least_wrong_cells }
import ./search { Search }
import ./stretch { Stretch }

// A pattern's streak ends after this many checked pages that could have shown it and didn't.
const quiet_pages = 10

// The streaks of any one pattern are in the order that their pages were embossed.
pub fn find_streaks(leads: Leads) -> List<Stretch> {
  view = leads.view
  var open = Map<Pattern, OpenStreak>(), ended = List<Stretch>()
  for at, page in leads.pages() {
    if open.is_empty() and not page.has_errors() { continue }
    lost_again = leads.relapses.on(at)
    var suspects = view.suspects_on(at)
    suspects.extend(lost_again)
    for pattern in suspects { _ = open.get_or_insert(pattern, OpenStreak { first: at }) }

    for pattern in open.keys() {
      edit streak = open.get(pattern) else panic("that's one of its keys")
      reading = view.read(pattern, [at])
      if streak.goes_on(at, reading, lost_again.has(pattern), view.search) { continue }
      if streak.finished(pattern, leads) is some(found) { ended.push(found) }
      _ = open.swap_remove(pattern)
    }
  }

  ended + open.filter_map((pattern, streak) => streak.finished(pattern, leads))
}

// A streak in the making. `last` is none until a page has shown the pattern.
data OpenStreak { first: Size, last: Size? = none, quiet: Int = 0 }

// Takes in the next page, and returns false if the streak is over.
fn OpenStreak.goes_on(
  edit self,
  at: Size,
  reading: Reading,
  is_relapse: Bool,
  search: Search,
) -> Bool {
  if is_relapse or search.is_shown_by(reading) {
    @last = at
    @quiet = 0
    return true
  }

  if reading.chances > 0 { @quiet += 1 }

  // A page that's swamped by other errors would drown the evidence if the streak ran across it.
  is_swamped = reading.usual > search.least_wrong(reading)
  @last is not none and @quiet < quiet_pages and not is_swamped
}

// Returns none if the streak's errors are too few, or could be luck.
fn OpenStreak.finished(self, pattern: Pattern, leads: Leads) -> Stretch? {
  found = Stretch { pattern, first: @first, last: try @last }
  spanned = leads.pages()[found.first..found.last + 1]
  if spanned.size < leads.search().least_pages { return none }
  positions = found.positions()
  is_fault = (leads.relapses.has_any_in(found)
      or leads.view.read(pattern, positions).is_significant())
    and leads.is_on_enough_pages(pattern, positions)
    and is_in_enough_cells(pattern, spanned)
  if is_fault { found } else { none }
}

// Copies of one cell count once, as those of a page do. A sighting has enough by itself.
fn is_in_enough_cells(pattern: Pattern, pages: [Evidence]) -> Bool {
  var text_cells = Set<(Text, Int, u8, u8)>()
  for page in pages {
    for cell in page.wrong.value {
      if not pattern.shows_in(cell) { continue }
      text_cells.add((page.source, page.id.page, cell.line, cell.column))
      if text_cells.size >= least_wrong_cells { return true }
    }
  }

  false
}
