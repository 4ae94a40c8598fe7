// A bad page can't tell which fault spoiled it. So once a line or a column is a cause, a page that
// loses it again is a sighting, however much else is wrong there.

import ./pattern { Pattern }
import ./sighting { max_gap }
import ./stretch { Stretch }
import ./view { View }

// The places that one machine's pages lose again, where that doesn't stand out by itself.
pub type Relapses { by_page: Map<Size, List<Pattern>> = Map() }

pub fn Relapses.on(self, at: Size) -> [Pattern] { @by_page.get(at) else [] }

pub fn Relapses.has_any_in(self, stretch: Stretch) -> Bool {
  any at in stretch.first..stretch.last + 1 { @on(at).has(stretch.pattern) }
}

// `known` has what the searches have found so far.
pub fn find_relapses(view: View, known: [Stretch]) -> Relapses {
  var relapses = Relapses {}
  if view.search is not :lines | :columns { return relapses }

  by_place =
    known.filter(cause => view.search.looks_for(cause.pattern)).group_by(cause => cause.pattern)
  for place, causes in by_place {
    var is_in_cause = List.filled(view.pages.value.size, false)
    for cause in causes {
      for at in cause.first..cause.last + 1 { is_in_cause[at] = true }
    }

    for at in relapses_at(place, is_in_cause, view) {
      relapses.by_page.get_or_insert(at, []).push(place)
    }
  }

  relapses
}

// Whether the earlier page is a relapse or a cause's sighting, and counts together with the later.
spec fn leads_to(
  earlier: Size,
  later: Size,
  place: Pattern,
  is_in_cause: [Bool],
  relapses: [Size],
  view: View,
) -> Bool {
  pages = view.pages.value
  earlier < later <= pages.size
    and earlier < is_in_cause.size
    and (relapses.has(earlier) or (is_in_cause[earlier] and view.stands_out_on(earlier, place)))
    and pages[earlier + 1..later].count(page => page.could_show(place)) <= 200
}

fn relapses_at(place: Pattern, is_in_cause: [Bool], view: View) -> List<Size> {
  // Rule 10: it's a sighting one way or the other, if it's near one that's part of a cause.
  claim every at, page in view.pages.value {
    every earlier in 0..at {
      if leads_to(earlier, at, place, is_in_cause, result, view) and page.loses(place) {
        view.stands_out_on(at, place) or result.has(at)
      }
    }
  }

  claim every at in result {
    at < view.pages.value.size and view.pages.value[at].loses(place)
  }

  pages = view.pages.value
  var relapses = List<Size>()

  // The pages since the last sighting that counts together with a cause's, while there's one near.
  var gap: Size? = none
  for at, page in pages {
    invariant every done in relapses { done < at and pages[done].loses(place) }
    invariant every earlier in 0..at {
      if leads_to(earlier, at, place, is_in_cause, relapses, view) {
        gap is some(between) and between <= pages[earlier + 1..at].count(it => it.could_show(place))
      }
    }

    if gap is none and not is_in_cause[at] { continue }
    if view.stands_out_on(at, place) {
      gap = 0
    } else if gap is not none and page.loses(place) {
      relapses.push(at)
      gap = 0
    } else if gap is some(between) and page.could_show(place) {
      gap = if between < max_gap { between + 1 } else { none }
    }
  }

  relapses
}
