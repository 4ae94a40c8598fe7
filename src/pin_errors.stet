// From its first page to its last, a failing pin explains the errors in its own dot. A cell that's
// also wrong in another dot is still evidence of something else.

import ./braille { Cell, Dots }
import ./episode { Episode }
import ./pattern { Evidence, Pattern, are_same_sheets }

// The pages without these pins' errors.
pub fn without_all(pages: Frozen<List<Evidence>>, pins: [Episode]) -> Frozen<List<Evidence>> {
  claim are_same_sheets(result.value, pages.value)

  if pins.is_empty() { return pages }
  Frozen.of(without(pages.value, failing_on(pages.value, pins)))
}

// The same, but errors that may be feed trouble stay in, since places are judged by these pages.
pub fn without_scattered(pages: Frozen<List<Evidence>>, pins: [Episode]) -> Frozen<List<Evidence>> {
  claim are_same_sheets(result.value, pages.value)

  if pins.is_empty() { return pages }
  var failing = failing_on(pages.value, pins)
  for found in pins { mark_crowds(found, pages.value, edit failing) }
  Frozen.of(without(pages.value, failing))
}

fn without(pages: [Evidence], failing: [FailingPins]) -> List<Evidence> {
  List.filled_by(pages.size, at => {
    if (failing[at].missing | failing[at].extra) == 0 { return pages[at] }
    pages[at].without_dots(cell => failing[at].errors_in(cell))
  })
}

// A line or a column where a pin's errors are so crowded that they may be feed trouble.
data Crowd { pin: Pattern, place: Pattern }

// The pins that show on one page. They lose the dots in `missing`, and add those in `extra`.
data FailingPins { missing: Dots = 0, extra: Dots = 0, crowds: List<Crowd> = [] }

fn failing_on(pages: [Evidence], pins: [Episode]) -> List<FailingPins> {
  var failing = List.filled(pages.size, FailingPins {})
  for found in pins {
    for at in found.first..found.last + 1 {
      if not pages[at].shows(found.pattern) { continue }
      if found.pattern is :missing_dot(_) {
        failing[at].missing |= found.pattern.dots()
      } else {
        failing[at].extra |= found.pattern.dots()
      }
    }
  }

  failing
}

// The dots of a cell that the pins are taken to have got wrong.
fn FailingPins.errors_in(self, cell: Cell) -> Dots {
  var dots = @errors_like_theirs(cell)
  for crowd in @crowds {
    if crowd.place.covers(cell) and crowd.pin.shows_in(cell) { dots &= ~crowd.pin.dots() }
  }

  dots
}

fn FailingPins.errors_like_theirs(self, cell: Cell) -> Dots {
  (cell.expected & ~cell.found & @missing) | (cell.found & ~cell.expected & @extra)
}

// Feed trouble that clips a few lines looks like failing pins until it's recognized, and those
// mustn't then explain it away. A pin that sticks for a line at a time crowds each of its pages,
// so the errors have to crowd its whole stretch too.
fn mark_crowds(found: Episode, pages: [Evidence], edit failing: List<FailingPins>) {
  (pin, end) = (found.pattern, found.last + 1)
  reading = pin.read(pages[found.first..end])
  if reading.wrong == reading.chances { return }  // A dead pin crowds no place.
  places = crowded_places(pin, pages[found.first..end], failing[found.first..end])
  if places.is_empty() { return }

  for at in found.first..end {
    for place in crowded_places(pin, pages[at..at + 1], failing[at..at + 1]) {
      if places.has(place) { failing[at].crowds.push(Crowd { pin, place }) }
    }
  }
}

// Of the cells where a pin could have shown, how many there are and how many it did.
data Spread { chances: Int = 0, wrong: Int = 0 }

fn Spread.add(edit self, is_wrong: Bool) {
  @chances += 1
  @wrong += if is_wrong { 1 } else { 0 }
}

// Cells that are also wrong in some other way don't count, or any lost line would be crowded.
fn crowded_places(pin: Pattern, pages: [Evidence], failing: [FailingPins]) -> List<Pattern> {
  var lines = [Spread {}; 256], columns = [Spread {}; 256], all = Spread {}
  for at, page in pages {
    for cell in page.cells.value {
      if not pin.covers(cell) or cell.without(failing[at].errors_like_theirs(cell)).is_wrong() {
        continue
      }

      is_wrong = pin.shows_in(cell)
      lines[cell.line].add(is_wrong)
      columns[cell.column].add(is_wrong)
      all.add(is_wrong)
    }
  }

  var places = List<Pattern>()
  for number in 0..256 {
    if lines[number].is_crowded_in(all) { places.push(:line(u8(number))) }
    if columns[number].is_crowded_in(all) { places.push(:column(u8(number))) }
  }

  places
}

fn Spread.is_crowded_in(self, all: Spread) -> Bool {
  usual = pattern.at_rate_elsewhere(@wrong, @chances, all.wrong, all.chances)
  episode.are_unusual(@wrong, usual)
}
