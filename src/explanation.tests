// Plants several faults at once, and expects each to be judged as it would be alone.

import random
import ./books { Layout, book }
import ./braille { Cell, Dot, Dots }
import ./fault { Fault, find_faults }
import ./pattern { Pattern }
import ./samples { losing }
import ./sheet { Sheet }
import ./source

const every_dot: Dots = 0b111_111

// A pin that fails in one cell in so many.
data Pin { dot: Dot, is_stuck: Bool, one_in: Int } where 1 <= one_in <= 5

type Pins = List<Pin> where 1 <= it.size <= 3

fn with_pins(take sheets: List<Sheet>, pins: [Pin]) -> List<Sheet> {
  var luck = random.new(1)
  for edit sheet in sheets {
    sheet.cells = Frozen.of(sheet.cells.value.map(cell => {
      var found = cell.found
      for pin in pins {
        if luck.below(pin.one_in) > 0 { continue }
        dot = u8(1) << (pin.dot - 1)
        found = if pin.is_stuck { found | dot } else { found & ~dot }
      }

      Cell { ..cell, found }
    }))
  }

  sheets
}

// The faults of this pattern, each as its pages from `clear_before` to `clear_after`.
fn spans_of(pattern: Pattern, sheets: [Sheet]) -> List<(Int?, Int, Int, Int?)> {
  find_faults(sheets, source.find_mistakes(sheets)).filter(it => it.pattern == pattern).map(span_of)
}

fn span_of(found: Fault) -> (Int?, Int, Int, Int?) {
  window = found.window
  (window.clear_before?.page, found.first_seen.page, found.last_seen.page, window.clear_after?.page)
}

type HalfOrMore = u8 where 13 <= it <= 25

test "failing pins don't change the cause of ruined pages" (pins: Pins, lost_lines: HalfOrMore) {
  sheets = book(
    :prose,
    1,
    20,
    (page, cell) => losing(every_dot, cell, page is 4 | 6 | 8 and cell.line <= lost_lines),
  )
  expect spans_of(:anywhere, sheets) == [(none, 4, 8, some(18))]
  expect spans_of(:anywhere, with_pins(sheets, pins)) == [(none, 4, 8, some(18))]
}
