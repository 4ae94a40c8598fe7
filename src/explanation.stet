// A fault is judged by the errors that its machine's other faults can't have made. From its first
// page to its last, a line, a column or a spot explains its own cells.

import ./evidence { Evidence, are_same_sheets }
import ./pattern { Pattern }
import ./relapse
import ./search { Search, search_for }
import ./stretch { Stretch }

// The pages as a search has to see them, given these stretches. Those of its own kind keep their
// errors, so that they're found again. Pins' errors are left to pin_errors.stet.
pub fn allowing_for(
  pages: Frozen<List<Evidence>>,
  stretches: [Stretch],
  search: Search,
) -> Frozen<List<Evidence>> {
  claim are_same_sheets(result.value, pages.value)

  own = stretches.filter(found => search_for(found.pattern) == search)
  others =
    stretches.filter(found => found.pattern.is_place() and search_for(found.pattern) != search)
  if own.is_empty() and others.is_empty() { return pages }

  (rivals, places) = (shown_on(pages.value, own), shown_on(pages.value, others))
  known = Set.of(own.map(found => found.pattern)).keys()
  left = List.filled_by(
    pages.value.size,
    at => without_places(pages.value[at], places[at], known).with_rivals(rivals[at]),
  )
  Frozen.of(left)
}

// For each page, the patterns of the stretches that take it in and show on it.
fn shown_on(pages: [Evidence], stretches: [Stretch]) -> List<List<Pattern>> {
  var shown = List.filled(pages.size, List<Pattern>())
  for found in stretches {
    for at in found.first..found.last + 1 {
      if pages[at].shows(found.pattern) { shown[at].push(found.pattern) }
    }
  }

  shown
}

// Where a line crosses a column, the cell is no evidence of either. But one of the `known` places
// keeps all of its cells on a page that loses it.
fn without_places(page: Evidence, places: [Pattern], known: [Pattern]) -> Evidence {
  if places.is_empty() { return page }
  lost = known.filter(place => page.loses(place))
  page.without(cell => {
    cell.is_wrong()
      and places.any(place => place.covers(cell))
      and not lost.any(place => place.covers(cell))
  })
}
