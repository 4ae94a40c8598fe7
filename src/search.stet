// The five searches, and what it takes for pages to show a pattern. README.md gives the same
// thresholds in a user's words.

import ./braille { Cell }
import ./evidence { Evidence, is_ruin, read_pattern, wrong_on }
import ./pattern { Pattern }
import ./reading { Reading, least_wrong_cells, times_usual }

// The kinds of pattern, in the order that they're first searched for. Places come first, because
// they're judged in a way that allows for failing pins, and pins aren't judged so for places.
pub table Search | least_rate: F64 | least_pages: Int {
  lines          | 0.05            | 3
  columns        | 0.05            | 3
  spots          | 0.05            | 3
  pins           | 0.005           | 1
  unexplained    | 0.01            | 3
}

pub table search_for(pattern: Pattern) -> Search {
  :line(_)                         => :lines
  :column(_)                       => :columns
  :spot(_, _)                      => :spots
  :missing_dot(_) or :extra_dot(_) => :pins
  :unexplained                     => :unexplained
}

// The lines, columns or pins that stand out on this page alone, or
// `unexplained` if it's ruined.
pub fn Search.sighted_on(self, page: Evidence) -> List<Pattern> {
  claim if self is :unexplained {
    result.has(:unexplained) == is_ruin(wrong_on(page), page.extent)
  }

  if self is :unexplained {
    return if page.has_ruinous_errors() { [:unexplained] } else { [] }
  }

  if self is :spots or page.wrong_cells() < least_wrong_cells { return [] }

  if self is :pins {
    alone = [page]
    return @suspects(page).filter(pin => @is_sighting(read_pattern(pin, alone)))
  }

  // Most pages have too few wrong cells at any one place to be worth reading.
  var wrong = [0; 256]
  for cell in page.wrong.value { wrong[@number_of(cell)] += 1 }
  if wrong.all(count => count < least_wrong_cells) { return [] }
  @places_on(page, reading => @is_sighting(reading))
}

fn Search.number_of(self, cell: Cell) -> u8 {
  if self is :lines { cell.line } else { cell.column }
}

// The lines, or else the columns, that pass this test on a page.
fn Search.places_on(self, page: Evidence, passes: fn(Reading) -> Bool) -> List<Pattern> {
  readings = page.read_each(
    cell => @number_of(cell),
    number => if self is :lines { :line(number) } else { :column(number) },
  )
  readings.filter(it => passes(it.1)).map(it => it.0)
}

pub fn Search.stands_out_on(self, page: Evidence, pattern: Pattern) -> Bool {
  page.wrong.value.count(cell => pattern.shows_in(cell)) >= least_wrong_cells
    and @is_sighting(read_pattern(pattern, [page]))
}

fn Search.is_sighting(self, reading: Reading) -> Bool {
  @is_shown_by(reading) and reading.is_significant()
}

// Whether one page has enough of a pattern's errors to be part of a streak.
pub fn Search.is_shown_by(self, reading: Reading) -> Bool {
  F64(reading.wrong) > times_usual * reading.usual + @least_wrong(reading)
}

// Whether a page is so bad, both at the pattern and elsewhere, that the pattern can't stand out.
pub fn Search.is_bad_all_over(self, reading: Reading) -> Bool {
  min(F64(reading.wrong), reading.usual) > @least_wrong(reading) and not @is_shown_by(reading)
}

pub fn Search.least_wrong(self, reading: Reading) -> F64 { @least_rate * F64(reading.chances) }

// The patterns of this kind that a page's errors could be part of.
pub fn Search.suspects(self, page: Evidence) -> List<Pattern> {
  if not page.has_errors() { return [] }
  match self {
    :lines | :columns => @places_on(page, reading => @is_shown_by(reading))
    :spots => page.unusual_cells(times_usual).map(cell => Pattern.spot(cell.line, cell.column))
    :pins => {
      var pins = List<Pattern>()
      for dot in 1..=6 {
        pins.extend([Pattern.missing_dot(dot), Pattern.extra_dot(dot)])
      }

      pins
    }
    :unexplained => [:unexplained]
  }
}
