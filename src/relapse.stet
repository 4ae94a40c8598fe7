// A bad page can't tell which fault spoiled it. So once a line or a column is a cause, a page that
// loses it again is a sighting, however much else is wrong there.

import ./episode { Episode, Search }
import ./pattern { Evidence, Pattern, are_same_sheets }
import ./recurrence { max_gap }

// Marks the sightings that don't stand out by themselves. `causes` are those of this search that
// are known so far.
pub fn mark_relapses(edit pages: List<Evidence>, causes: [Episode], search: Search) {
  claim are_same_sheets(pages, old pages)

  by_place = causes.group_by(cause => cause.pattern)
  for place, alike in by_place {
    var is_in_cause = List.filled(pages.size, false)
    for cause in alike {
      for at in cause.first..cause.last + 1 { is_in_cause[at] = true }
    }

    for at in relapses_at(place, is_in_cause, pages, search) { pages[at].relapses.push(place) }
  }
}

fn relapses_at(
  place: Pattern,
  is_in_cause: [Bool],
  pages: [Evidence],
  search: Search,
) -> List<Size> {
  var relapses = List<Size>()

  // The pages since the last sighting that counts together with a cause's, while there's one near.
  var gap: Size? = none
  for at, page in pages {
    if gap is none and not is_in_cause[at] { continue }
    if search.stands_out_on(page, place) {
      gap = 0
    } else if gap is not none and episode.is_lost(place, page) {
      relapses.push(at)
      gap = 0
    } else if gap is some(between) and page.could_show(place) {
      gap = if between < max_gap { between + 1 } else { none }
    }
  }

  relapses
}
