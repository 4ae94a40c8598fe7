// A bad page can't tell which fault spoiled it. So once a line or a column is a cause, a page that
// loses it again is a sighting, however much else is wrong there.

import ./evidence { Evidence, are_same_sheets }
import ./pattern { Pattern }
import ./recurrence { max_gap }
import ./search { Search }
import ./stretch { Stretch }

// Marks the sightings that don't stand out by themselves. `causes` are those of this search that
// are known so far.
pub fn mark_relapses(edit pages: List<Evidence>, causes: [Stretch], search: Search) {
  claim are_same_sheets(pages, old pages)

  by_place = causes.group_by(cause => cause.pattern)
  for place, alike in by_place {
    var is_in_cause = List.filled(pages.size, false)
    for cause in alike {
      for at in cause.first..cause.last + 1 { is_in_cause[at] = true }
    }

    for at in relapses_at(place, is_in_cause, pages, search) { pages[at].relapses.push(place) }
  }
}

// Whether the earlier page is a relapse or a cause's sighting, and counts together with the later.
spec fn leads_to(
  earlier: Size,
  later: Size,
  place: Pattern,
  is_in_cause: [Bool],
  relapses: [Size],
  pages: [Evidence],
  search: Search,
) -> Bool {
  earlier < later <= pages.size
    and earlier < is_in_cause.size
    and (relapses.has(earlier)
      or (is_in_cause[earlier] and search.stands_out_on(pages[earlier], place)))
    and pages[earlier + 1..later].count(page => page.could_show(place)) <= 200
}

fn relapses_at(
  place: Pattern,
  is_in_cause: [Bool],
  pages: [Evidence],
  search: Search,
) -> List<Size> {
  // Rule 10: it's a sighting one way or the other, if it's near one that's part of a cause.
  claim every at in 0..pages.size {
    every earlier in 0..at {
      if leads_to(earlier, at, place, is_in_cause, result, pages, search)
          and pages[at].loses(place) {
        search.stands_out_on(pages[at], place) or result.has(at)
      }
    }
  }

  claim every at in result { at < pages.size and pages[at].loses(place) }

  var relapses = List<Size>()

  // The pages since the last sighting that counts together with a cause's, while there's one near.
  var gap: Size? = none
  for at, page in pages {
    invariant every done in relapses { done < at and pages[done].loses(place) }
    invariant every earlier in 0..at {
      if leads_to(earlier, at, place, is_in_cause, relapses, pages, search) {
        gap is some(between) and between <= pages[earlier + 1..at].count(it => it.could_show(place))
      }
    }

    if gap is none and not is_in_cause[at] { continue }
    if search.stands_out_on(page, place) {
      gap = 0
    } else if gap is not none and page.loses(place) {
      relapses.push(at)
      gap = 0
    } else if gap is some(between) and page.could_show(place) {
      gap = if between < max_gap { between + 1 } else { none }
    }
  }

  relapses
}
