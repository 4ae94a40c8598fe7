// A fault is judged by the errors that its machine's other faults can't have made. From its first
// page to its last, a line, a column or a spot explains its own cells.

import ./evidence { Evidence, are_same_sheets }
import ./pattern { Pattern }
import ./relapse
import ./search { Search }
import ./stretch { Stretch }
import ./view { View }

// The pages without the errors of the known places. Those of the search's own kind keep their
// errors, so that they're found again. Pins' errors are left to pin_errors.stet.
pub fn without_places(
  pages: Frozen<List<Evidence>>,
  known: [Stretch],
  search: Search,
) -> Frozen<List<Evidence>> {
  claim are_same_sheets(result.value, pages.value)

  others = known.filter(found => found.pattern.is_place() and not search.looks_for(found.pattern))
  if others.is_empty() { return pages }

  places = shown_on(pages.value, others)
  own = Set.of(known.map(found => found.pattern).filter(it => search.looks_for(it))).keys()
  Frozen.of(List.filled_by(pages.value.size, at => page_without(pages.value[at], places[at], own)))
}

pub fn view_for(pages: Frozen<List<Evidence>>, known: [Stretch], search: Search) -> View {
  claim result.search == search and are_same_sheets(result.pages.value, pages.value)

  rivals = shown_on(pages.value, known.filter(found => search.looks_for(found.pattern)))
  View(search, without_places(pages, known, search), rivals)
}

// For each page, the patterns of the stretches that take it in and show on it.
fn shown_on(pages: [Evidence], stretches: [Stretch]) -> List<List<Pattern>> {
  var shown = List.filled(pages.size, List<Pattern>())
  for found in stretches {
    for at in found.first..found.last + 1 {
      if pages[at].shows(found.pattern) { shown[at].push(found.pattern) }
    }
  }

  shown
}

// Where a line crosses a column, the cell is no evidence of either. But one of the search's `own`
// places keeps all of its cells on a page that loses it.
fn page_without(page: Evidence, places: [Pattern], own: [Pattern]) -> Evidence {
  if places.is_empty() { return page }
  lost = own.filter(place => page.loses(place))
  page.without(cell => {
    cell.is_wrong()
      and places.any(place => place.covers(cell))
      and not lost.any(place => place.covers(cell))
  })
}
