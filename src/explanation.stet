// A fault is judged by the errors that its machine's other faults can't have made. From its first
// page to its last, a pin explains its own dot, and a place explains its own cells.

import ./braille { Cell, Dots }
import ./episode { Episode, Search }
import ./pattern { Evidence, Pattern }
import ./relapse

// The pages as a search has to see them, without the errors that these other episodes explain.
pub fn unexplained(
  pages: Frozen<List<Evidence>>,
  others: [Episode],
  search: Search,
) -> Frozen<List<Evidence>> {
  if others.is_empty() { return pages }

  var explanations = List.filled(pages.value.size, Explanation {})
  for found in others {
    for at in found.first..found.last + 1 {
      if pages.value[at].shows(found.pattern) { explanations[at].add(found.pattern, search) }
    }
  }

  if search is :lines | :columns | :spots {
    for found in others {
      if found.pattern.is_pin() { mark_crowds(found, pages.value, edit explanations) }
    }
  }

  causes = others.filter(found => episode.search_for(found.pattern) == search)
  known = Set.of(causes.map(cause => cause.pattern)).keys()
  var left = List.filled_by(pages.value.size, at => explanations[at].leaves(pages.value[at], known))
  if search is :lines | :columns { relapse.mark_relapses(edit left, causes, search) }
  Frozen.of(left)
}

// A line or a column where a pin's errors are so crowded that they may be feed trouble.
data Crowd { pin: Pattern, place: Pattern }

// The faults that show on one page. The pins among them lose the dots in `missing`, and add those
// in `extra`. Those of the kind that's searched for are `rivals`, whose errors have to stay, so
// that they're found again.
data Explanation {
  missing: Dots = 0,
  extra: Dots = 0,
  crowds: List<Crowd> = [],
  places: List<Pattern> = [],
  rivals: List<Pattern> = [],
}

fn Explanation.add(edit self, pattern: Pattern, search: Search) {
  match pattern {
    _ if episode.search_for(pattern) == search => @rivals.push(pattern)
    :missing_dot(_) => @missing |= pattern.dots()
    :extra_dot(_) => @extra |= pattern.dots()
    :line(_) | :column(_) | :spot(_, _) | :anywhere => @places.push(pattern)
  }
}

// `known` has the patterns of the kind that's searched for, if they're causes on any pages.
fn Explanation.leaves(self, take page: Evidence, known: [Pattern]) -> Evidence {
  if (@missing | @extra) != 0 { page = page.without_dots(cell => @pin_errors_in(cell)) }
  if not @places.is_empty() {
    // Where a line crosses a column, the cell is no evidence of either, unless that one was lost.
    lost = known.filter(place => episode.is_lost(place, page))
    page = page.without(
      cell => @places.any(place => place.shows_in(cell))
        and not lost.any(place => place.covers(cell))
    )
  }

  page.with_rivals(@rivals)
}

// The dots of a cell that the pins are taken to have got wrong.
fn Explanation.pin_errors_in(self, cell: Cell) -> Dots {
  var dots = @errors_like_pins(cell)
  for crowd in @crowds {
    if crowd.place.covers(cell) and crowd.pin.shows_in(cell) { dots &= ~crowd.pin.dots() }
  }

  dots
}

fn Explanation.errors_like_pins(self, cell: Cell) -> Dots {
  (cell.expected & ~cell.found & @missing) | (cell.found & ~cell.expected & @extra)
}

// Feed trouble that clips a few lines looks like failing pins until it's recognized, and those
// mustn't then explain it away. A pin that sticks for a line at a time crowds each of its pages,
// so the errors have to crowd its whole stretch too.
fn mark_crowds(found: Episode, pages: [Evidence], edit explanations: List<Explanation>) {
  (pin, end) = (found.pattern, found.last + 1)
  places = crowded_places(pin, pages[found.first..end], explanations[found.first..end])
  if places.is_empty() { return }

  for at in found.first..end {
    for place in crowded_places(pin, pages[at..at + 1], explanations[at..at + 1]) {
      if places.has(place) { explanations[at].crowds.push(Crowd { pin, place }) }
    }
  }
}

// Of the cells where a pin could have shown, how many there are and how many it did.
data Spread { chances: Int = 0, wrong: Int = 0 }

fn Spread.add(edit self, is_wrong: Bool) {
  @chances += 1
  @wrong += if is_wrong { 1 } else { 0 }
}

// Cells that are also wrong in some other way don't count, or any lost line would be crowded.
fn crowded_places(pin: Pattern, pages: [Evidence], explanations: [Explanation]) -> List<Pattern> {
  var lines = [Spread {}; 256], columns = [Spread {}; 256], all = Spread {}
  for at, page in pages {
    for cell in page.cells.value {
      if not pin.covers(cell) or cell.without(explanations[at].errors_like_pins(cell)).is_wrong() {
        continue
      }

      is_wrong = pin.shows_in(cell)
      lines[cell.line].add(is_wrong)
      columns[cell.column].add(is_wrong)
      all.add(is_wrong)
    }
  }

  var places = List<Pattern>()
  for number in 0..256 {
    if lines[number].is_crowded_in(all) { places.push(:line(u8(number))) }
    if columns[number].is_crowded_in(all) { places.push(:column(u8(number))) }
  }

  places
}

fn Spread.is_crowded_in(self, all: Spread) -> Bool {
  usual = pattern.at_rate_elsewhere(@wrong, @chances, all.wrong, all.chances)
  episode.are_unusual(@wrong, usual)
}
