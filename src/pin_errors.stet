// From its first page to its last, a failing pin explains the errors in its own dot. A cell that's
// also wrong in another dot is still evidence of something else.

import ./braille { Cell, Dot, Dots, has_dot }
import ./evidence { Evidence, are_same_sheets, incidence_on }
import ./pattern { Pattern }
import ./reading { are_unusual, at_rate_elsewhere }
import ./stretch { Stretch }

spec fn is_wrong_in(cell: Cell, dot: Dot) -> Bool {
  has_dot(cell.expected, dot) != has_dot(cell.found, dot)
}

// Whether one of the pins was failing by this page, and could have made this error on it.
spec fn is_explained(cell: Cell, dot: Dot, at: Int, pins: [Stretch]) -> Bool {
  any found in pins {
    found.first <= at <= found.last
      and found.pattern
        == if has_dot(cell.expected, dot) { :missing_dot(dot) } else { :extra_dot(dot) }
  }
}

// Whether each dot of each cell passes this test, given the cell as it was and as it's left.
spec fn every_dot(
  pages: [Evidence],
  left: [Evidence],
  passes: fn(Int, Cell, Cell, Dot) -> Bool,
) -> Bool {
  left.size == pages.size and every at in 0..pages.size {
    left[at].cells.value.size == pages[at].cells.value.size
      and every i, cell in pages[at].cells.value {
        every dot in 1..7 { passes(at, cell, left[at].cells.value[i], dot) }
      }
  }
}

// A pin can't stand out on a page that's bad in other ways too. So it's taken to be failing on the
// pages next to its own, for as long as most of its dot is wrong.
pub fn widened(found: Stretch, pages: [Evidence]) -> Stretch {
  var first = found.first, last = found.last
  while first > 0 and is_mostly_wrong(found.pattern, pages[first - 1..first]) { first -= 1 }
  while last + 1 < pages.size and is_mostly_wrong(found.pattern, pages[last + 1..last + 2]) {
    last += 1
  }

  Stretch { ..found, first, last }
}

fn is_mostly_wrong(pin: Pattern, pages: [Evidence]) -> Bool {
  errors = incidence_on(pages, pin)
  2 * errors.wrong > errors.chances
}

// The pages without these pins' errors.
pub fn without_all(pages: Frozen<List<Evidence>>, pins: [Stretch]) -> Frozen<List<Evidence>> {
  claim are_same_sheets(result.value, pages.value)
  claim every_dot(pages.value, result.value, (at, was, left, dot) => {
    is_wrong_in(left, dot) == (is_wrong_in(was, dot) and not is_explained(was, dot, at, pins))
  })

  if pins.is_empty() { return pages }
  Frozen.of(without(pages.value, failing_on(pages.value, pins)))
}

// The same, but errors that may be feed trouble stay in, since places are judged by these pages.
pub fn without_scattered(pages: Frozen<List<Evidence>>, pins: [Stretch]) -> Frozen<List<Evidence>> {
  claim are_same_sheets(result.value, pages.value)
  claim every_dot(pages.value, result.value, (at, was, left, dot) => {
    is_explained(was, dot, at, pins) or is_wrong_in(left, dot) == is_wrong_in(was, dot)
  })

  if pins.is_empty() { return pages }
  var failing = failing_on(pages.value, pins)
  for found in pins { mark_crowds(found, pages.value, edit failing) }
  Frozen.of(without(pages.value, failing))
}

fn without(pages: [Evidence], failing: [FailingPins]) -> List<Evidence> {
  claim are_same_sheets(result, pages)
  claim every_dot(pages, result, (at, was, left, dot) => {
    at < failing.size
      and is_wrong_in(left, dot)
        == (is_wrong_in(was, dot) and not has_dot(failing[at].errors_in(was), dot))
  })

  List.filled_by(pages.size, at => {
    if (failing[at].missing | failing[at].extra) == 0 { return pages[at] }
    pages[at].without_dots(cell => failing[at].errors_in(cell))
  })
}

// A line or a column where a pin's errors are so crowded that they may be feed trouble.
data Crowd { pin: Pattern, place: Pattern }

// The pins that show on one page. They lose the dots in `missing`, and add those in `extra`.
data FailingPins { missing: Dots = 0, extra: Dots = 0, crowds: List<Crowd> = [] }

fn FailingPins.plus(self, pin: Pattern) -> FailingPins {
  claim result.crowds == @crowds and every dot in 1..7 {
    has_dot(result.missing, dot) == (has_dot(@missing, dot) or pin == :missing_dot(dot))
      and has_dot(result.extra, dot) == (has_dot(@extra, dot) or pin == :extra_dot(dot))
  }

  match pin {
    :missing_dot(_) => FailingPins { ..self, missing: @missing | pin.dots() }
    :extra_dot(_) => FailingPins { ..self, extra: @extra | pin.dots() }
    :line(_) | :column(_) | :spot(_, _) | :unexplained => self
  }
}

spec fn is_failing(pin: Pattern, at: Int, page: Evidence, pins: [Stretch]) -> Bool {
  page.shows(pin) and any found in pins { found.pattern == pin and found.first <= at <= found.last }
}

fn failing_on(pages: [Evidence], pins: [Stretch]) -> List<FailingPins> {
  claim result.size == pages.size and every at, page in pages {
    result[at].crowds.is_empty() and every dot in 1..7 {
      has_dot(result[at].missing, dot) == is_failing(:missing_dot(dot), at, page, pins)
        and has_dot(result[at].extra, dot) == is_failing(:extra_dot(dot), at, page, pins)
    }
  }

  var failing = List.filled(pages.size, FailingPins {})
  for next, found in pins {
    invariant failing.size == pages.size and every at, page in pages {
      failing[at].crowds.is_empty() and every dot in 1..7 {
        has_dot(failing[at].missing, dot) == is_failing(:missing_dot(dot), at, page, pins[..next])
          and has_dot(failing[at].extra, dot) == is_failing(:extra_dot(dot), at, page, pins[..next])
      }
    }

    spec before = failing
    for at in found.first..found.last + 1 {
      invariant failing.size == pages.size and every i, page in pages {
        failing[i]
          == if found.first <= i < at and page.shows(found.pattern) {
            before[i].plus(found.pattern)
          } else {
            before[i]
          }
      }

      if pages[at].shows(found.pattern) { failing[at] = failing[at].plus(found.pattern) }
    }
  }

  failing
}

// The dots of a cell that the pins are taken to have got wrong.
fn FailingPins.errors_in(self, cell: Cell) -> Dots {
  claim if @crowds.is_empty() { result == @errors_like_theirs(cell) }
  claim (result & ~@errors_like_theirs(cell)) == 0

  var dots = @errors_like_theirs(cell)
  for crowd in @crowds {
    if crowd.place.covers(cell) and crowd.pin.shows_in(cell) { dots &= ~crowd.pin.dots() }
  }

  dots
}

fn FailingPins.errors_like_theirs(self, cell: Cell) -> Dots {
  claim every dot in 1..7 {
    has_dot(result, dot)
      == (is_wrong_in(cell, dot)
        and has_dot(if has_dot(cell.expected, dot) { @missing } else { @extra }, dot))
  }

  (cell.expected & ~cell.found & @missing) | (cell.found & ~cell.expected & @extra)
}

// Feed trouble that clips a few lines looks like failing pins until it's recognized, and those
// mustn't then explain it away. A pin that sticks for a line at a time crowds each of its pages,
// so the errors have to crowd its whole stretch too.
fn mark_crowds(found: Stretch, pages: [Evidence], edit failing: List<FailingPins>) {
  claim failing.size == (old failing).size and every at, was in old failing {
    (failing[at].missing, failing[at].extra) == (was.missing, was.extra)
  }

  (pin, end) = (found.pattern, found.last + 1)
  errors = incidence_on(pages[found.first..end], pin)
  if errors.wrong == errors.chances { return }  // A dead pin crowds no place.
  places = crowded_places(pin, pages[found.first..end], failing[found.first..end])
  if places.is_empty() { return }

  for at in found.first..end {
    for place in crowded_places(pin, pages[at..at + 1], failing[at..at + 1]) {
      if places.has(place) { failing[at].crowds.push(Crowd { pin, place }) }
    }
  }
}

// Of the cells where a pin could have shown, how many there are and how many it did.
data Spread { chances: Int = 0, wrong: Int = 0 }

fn Spread.add(edit self, is_wrong: Bool) {
  @chances += 1
  @wrong += if is_wrong { 1 } else { 0 }
}

// Cells that are also wrong in some other way don't count, or any lost line would be crowded.
fn crowded_places(pin: Pattern, pages: [Evidence], failing: [FailingPins]) -> List<Pattern> {
  var lines = [Spread {}; 256], columns = [Spread {}; 256], all = Spread {}
  for at, page in pages {
    for cell in page.cells.value {
      if not pin.covers(cell) or cell.without(failing[at].errors_like_theirs(cell)).is_wrong() {
        continue
      }

      is_wrong = pin.shows_in(cell)
      lines[cell.line].add(is_wrong)
      columns[cell.column].add(is_wrong)
      all.add(is_wrong)
    }
  }

  var places = List<Pattern>()
  for number in 0..256 {
    if lines[number].is_crowded_in(all) { places.push(:line(u8(number))) }
    if columns[number].is_crowded_in(all) { places.push(:column(u8(number))) }
  }

  places
}

fn Spread.is_crowded_in(self, all: Spread) -> Bool {
  usual = at_rate_elsewhere(@wrong, @chances, all.wrong, all.chances)
  are_unusual(@wrong, usual)
}
