// A fault is judged by the errors that its machine's other faults can't have made. From its first
// page to its last, a pin explains its own dot, and a place explains its own cells.

import ./braille { Cell, Dots }
import ./episode { Episode }
import ./pattern { Evidence, Pattern }

// The pages, without the errors that these episodes explain.
pub fn unexplained(pages: Frozen<List<Evidence>>, others: [Episode]) -> Frozen<List<Evidence>> {
  if others.is_empty() { return pages }

  var explanations = List.filled(pages.value.size, Explanation {})
  for found in others {
    for at in found.first..found.last + 1 {
      if pages.value[at].shows(found.pattern) { explanations[at].add(found.pattern) }
    }
  }

  Frozen.of(List.filled_by(pages.value.size, at => explanations[at].leaves(pages.value[at])))
}

// The faults that show on one page.
data Explanation { pins: List<Pattern> = [], places: List<Pattern> = [] }

fn Explanation.add(edit self, pattern: Pattern) {
  if pattern.is_pin() { @pins.push(pattern) } else { @places.push(pattern) }
}

fn Explanation.leaves(self, take page: Evidence) -> Evidence {
  if not @pins.is_empty() { page = page.without_dots(cell => @dots_in(cell)) }
  if @places.is_empty() { return page }
  page.without(cell => @places.any(place => place.shows_in(cell)))
}

// The dots of a cell that the pins got wrong.
fn Explanation.dots_in(self, cell: Cell) -> Dots {
  var dots: Dots = 0
  for pin in @pins { dots |= pin.dot_spoiled_in(cell) }
  dots
}
