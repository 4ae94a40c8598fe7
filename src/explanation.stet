// A fault is judged by the errors that nothing else explains. They're explained in this order, and
// each step gets the pages that the last one left.
//
// 1. The source explains its mistakes, which evidence.stet has already set apart.
// 2. A failing pin explains its own dot, as pin_errors.stet says.
// 3. A line, a column or a spot explains its own cells, from its first page to its last.
//
// Steps 2 and 3 leave each search the errors of its own kind, so that its faults are found again:
//
//   Search                 Pins' errors taken out   Places' errors taken out
//   lines, columns, spots  unless they crowd        those of the other two kinds
//   pins                   none                     all
//   unexplained            all                      all

import ./evidence { Evidence, are_in_order, are_same_sheets }
import ./pattern { Pattern }
import ./pin_errors
import ./search { Search }
import ./stretch { Stretch }
import ./view { View }

// One machine's pages, and its failing `pins`. `without_pins` only saves time: it's step 2's result
// for the places, which every search of theirs would otherwise work out again.
pub type Explainer {
  pub readonly pages: Frozen<List<Evidence>>,
  pins: List<Stretch> = [],
  without_pins: Frozen<List<Evidence>>,
}
  claim are_in_order(@pages.value) and are_same_sheets(@without_pins.value, @pages.value)

pub fn Explainer.new(pages: Frozen<List<Evidence>>) -> Explainer {
  proved require are_in_order(pages.value)

  Explainer { pages, without_pins: pages }
}

pub fn Explainer.set_pins(edit self, pins: [Stretch]) {
  claim are_same_sheets(@pages.value, (old self).pages.value)

  if pins == @pins { return }
  widened = pins.map(pin => pin_errors.widened(pin, @pages.value))
  @without_pins = pin_errors.without_scattered(@pages, widened)
  @pins = copy pins
}

// The pages that a search sees. `known` has the stretches that it allows for.
pub fn Explainer.pages_for(self, search: Search, known: [Stretch]) -> Frozen<List<Evidence>> {
  claim are_same_sheets(result.value, @pages.value)

  without_places(@after_pins(search), known, search)
}

// The same pages, with the known faults of the search's own kind as rivals.
pub fn Explainer.view_for(self, search: Search, known: [Stretch]) -> View {
  claim are_same_sheets(result.pages.value, @pages.value)

  pages = @after_pins(search)
  own = known.filter(found => search.looks_for(found.pattern))
  rivals = if own.is_empty() { [] } else { shown_on(pages.value, own) }
  View(search, without_places(pages, known, search), rivals)
}

// Step 2.
fn Explainer.after_pins(self, search: Search) -> Frozen<List<Evidence>> {
  claim are_same_sheets(result.value, @pages.value)

  match search {
    :lines | :columns | :spots => @without_pins
    :pins => @pages
    :unexplained => pin_errors.without_all(@without_pins, @pins)
  }
}

// Step 3.
fn without_places(
  pages: Frozen<List<Evidence>>,
  known: [Stretch],
  search: Search,
) -> Frozen<List<Evidence>> {
  claim are_same_sheets(result.value, pages.value)

  others = known.filter(found => found.pattern.is_place() and not search.looks_for(found.pattern))
  if others.is_empty() { return pages }

  places = shown_on(pages.value, others)
  own = Set.of(known.map(found => found.pattern).filter(it => search.looks_for(it))).keys()
  Frozen.of(List.filled_by(pages.value.size, at => page_without(pages.value[at], places[at], own)))
}

// For each page, the patterns of the stretches that take it in and show on it.
fn shown_on(pages: [Evidence], stretches: [Stretch]) -> List<List<Pattern>> {
  var shown = List.filled(pages.size, List<Pattern>())
  for found in stretches {
    for at in found.first..found.last + 1 {
      if pages[at].shows(found.pattern) { shown[at].push(found.pattern) }
    }
  }

  shown
}

// Where a line crosses a column, the cell is no evidence of either. But one of the search's `own`
// places keeps all of its cells on a page that loses it.
fn page_without(page: Evidence, places: [Pattern], own: [Pattern]) -> Evidence {
  if places.is_empty() { return page }
  lost = own.filter(place => page.loses(place))
  page.without(cell => {
    cell.is_wrong()
      and places.any(place => place.covers(cell))
      and not lost.any(place => place.covers(cell))
  })
}
