// Plants several faults at once, and expects each to be judged as it would be alone.

import random
import ./books { Layout, book }
import ./braille { Cell, Dot, Dots }
import ./fault { Fault }
import ./pattern { Pattern }
import ./samples {
  dot_3, every_dot, faults_of, find_faults, full_sheets, losing, span_of, spans_of, top_dots,
}
import ./sheet { Sheet }

// A pin that fails in one cell in so many.
data Pin { dot: Dot, is_stuck: Bool, one_in: Int } where 1 <= one_in <= 5

type Pins = List<Pin> where 1 <= it.size <= 3

fn with_pins(take sheets: List<Sheet>, pins: [Pin]) -> List<Sheet> {
  var luck = random.new(1)
  for edit sheet in sheets {
    sheet.cells = Frozen.of(sheet.cells.value.map(cell => {
      var found = cell.found
      for pin in pins {
        if luck.below(pin.one_in) > 0 { continue }
        dot = u8(1) << (pin.dot - 1)
        found = if pin.is_stuck { found | dot } else { found & ~dot }
      }

      Cell { ..cell, found }
    }))
  }

  sheets
}

type HalfOrMore = u8 where 13 <= it <= 25

test "failing pins don't change the cause of ruined pages" (pins: Pins, lost_lines: HalfOrMore) {
  sheets = book(
    :prose,
    1,
    20,
    (page, cell) => losing(every_dot, cell, page is 4 | 6 | 8 and cell.line <= lost_lines),
  )
  expect spans_of(:unexplained, sheets) == ["open [4 8] 18"]
  expect spans_of(:unexplained, with_pins(sheets, pins)) == ["open [4 8] 18"]
}

// Page numbers, in a book of 30.
type Timing = steady | fitful

fn Timing.has(self, page: Int) -> Bool {
  if self is :steady { 9 <= page <= 12 } else { page is 2 | 4 | 6 | 8 | 10 }
}

fn Fault.is_feed_trouble(self) -> Bool { @pattern is :line(_) | :column(_) | :spot(_, _) }

fn feed_trouble_in(sheets: [Sheet]) -> List<Fault> {
  find_faults(sheets).filter(it => it.is_feed_trouble())
}

data Place { is_line: Bool, number: u8 } where 1 <= number <= 25

fn Place.pattern(self) -> Pattern {
  if @is_line { :line(@number) } else { :column(@number) }
}

test "failing pins don't change feed trouble's pages, or add to its wrong cells" (
  pins: Pins,
  place: Place,
  timing: Timing,
) {
  sheets = full_sheets("east", "tale", 30, (page, cell) => {
    losing(every_dot, cell, timing.has(page) and place.pattern().covers(cell))
  })

  [alone] = feed_trouble_in(sheets) else panic("one place was lost")
  found = feed_trouble_in(with_pins(sheets, pins))
  expect found.map(it => (it.pattern, span_of(it))) == [(place.pattern(), span_of(alone))]
  expect found[0].incidence.wrong <= alone.incidence.wrong
}

test "in a book, no dead pin changes a line that's lost or clipped on one page in twenty" {
  (dot, lost) = (each(1..7), each(every_dot, top_dots))
  sheets = book(
    :prose,
    1,
    90,
    (page, cell) => losing(lost, cell, page is 10 | 30 | 50 | 71 | 90 and cell.line == 24),
  )
  found = feed_trouble_in(with_pins(sheets, [Pin { dot, is_stuck: false, one_in: 1 }]))
  expect found.map(it => (it.pattern, span_of(it))) == [(:line(24), "open [10 90] open")]
}

test "failing pins alone are blamed on no place" (pins: Pins, layout: Layout) {
  expect feed_trouble_in(with_pins(book(layout, 2, 12, (_, cell) => cell.found), pins)).is_empty()
}

test "a pin that sticks for a line at a time adds nothing to a line's cause when its turn comes" {
  sheets = full_sheets("east", "tale", 100, (page, cell) => {
    if page % 20 == 11 and cell.line == 25 { return 0 }
    losing(dot_3, cell, page % 2 == 0 and cell.line == page / 2 % 25 + 1)
  })

  [found] = feed_trouble_in(sheets) else panic("one line was lost")
  expect span_of(found) == "open [11 91] open"
  expect found.incidence.wrong == sheets
    .filter(sheet => sheet.id.page % 20 == 11)
    .sum(sheet => sheet.cells.value.count(cell => cell.is_wrong()))
}

test "lines that are clipped too seldom to be causes look like pins, but explain no other line" {
  sheets = full_sheets("east", "tale", 100, (page, cell) => {
    is_clipped = if cell.line == 25 { page % 20 == 10 } else { cell.line == 24 and page is 5 | 90 }
    losing(top_dots, cell, is_clipped)
  })

  expect spans_of(:missing_dot(1), sheets) == ["open [5 90] open"]
  expect spans_of(:line(25), sheets) == ["open [10 90] open"]
}

// Trouble at one line, one column or one cell, or on all of the top 12 lines.
type Trouble = place(Place) | cell(line: Place, column: Place) | ruin

fn Trouble.spoils(self, cell: Cell) -> Bool {
  match self {
    :place(place) => place.pattern().covers(cell)
    :cell(line, column) => (cell.line, cell.column) == (line.number, column.number)
    :ruin => cell.line <= 12
  }
}

// Its pages, in a book of 110.
data Period { first: Int, last: Int } where 1 <= first <= 45 and 75 <= last <= 100

test "other trouble doesn't change a place that's lost on one page in twenty" (
  place: Place,
  other: Trouble,
  period: Period,
) {
  if other == :place(place) { return }

  // Ruin can't be told from a place that it covers, nor a cell from its line, on the same pages.
  if other is :ruin and not (place.is_line and place.number > 12) { return }
  (first, last) = match other {
    :place(_) => (period.first, period.last)
    :cell(_, _) => (1, 100)
    :ruin => (max(period.first, 31), min(period.last, 89))
  }

  sheets = full_sheets("east", "tale", 110, (page, cell) => {
    if page % 20 == 10 and page < 100 and place.pattern().covers(cell) { return 0 }
    if first <= page <= last and other.spoils(cell) { cell.found ^ every_dot } else { cell.found }
  })

  expect spans_of(place.pattern(), sheets) == ["open [10 90] open"]
}

test "three dead pins don't hide a fourth that's weak on one page in twenty" {
  sheets = full_sheets("east", "tale", 100, (page, cell) => {
    is_weak = page % 20 == 10 and (page / 20 + 3 * cell.line + cell.column) % 16 == 0
    losing(0b001_000, cell, is_weak) & ~0b000_111
  })

  expect spans_of(:missing_dot(4), sheets) == ["open [10 90] open"]
}

// A page that loses a cause's place after so many clear ones. It may also lose its first so many
// lines, and have its first so many columns garbled.
data Relapse { pause: Int, lines: Int, columns: Int }
  where 0 <= pause <= 25 and 0 <= lines <= 25 and 0 <= columns <= 40

type Relapses = List<Relapse> where 1 <= it.size <= 2

test "a cause's place that's lost again counts just the same, whatever else is wrong on the page" (
  place: Place,
  timing: Timing,
  relapses: Relapses,
) {
  var worse = Map<Int, Relapse>(), last_page = 12
  for relapse in relapses {
    last_page += relapse.pause + 1
    worse[last_page] = relapse
  }

  sheets = [false, true].map(is_worse => full_sheets("east", "tale", 90, (page, cell) => {
    if place.pattern().covers(cell) and (timing.has(page) or worse.has(page)) { return 0 }
    relapse = worse.get(page) else return cell.found
    if not is_worse { return cell.found }
    if cell.column <= relapse.columns { return cell.found ^ every_dot }
    losing(every_dot, cell, cell.line <= relapse.lines)
  }))

  found = faults_of(place.pattern(), sheets[1])
  expect worse.keys().all(page => found.any(it => it.first_seen.page <= page <= it.last_seen.page))
  expect found.map(span_of) == spans_of(place.pattern(), sheets[0])
}
