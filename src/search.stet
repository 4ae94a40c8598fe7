// The five searches, and what it takes for pages to show a pattern. README.md gives the same
// thresholds in a user's words.

import ./pattern { Pattern }
import ./reading { Reading, times_usual }

// The kinds of pattern, in the order that they're first searched for. Places come first, because
// they're judged in a way that allows for failing pins, and pins aren't judged so for places.
pub table Search | least_rate: F64 | least_pages: Int {
  lines          | 0.05            | 3
  columns        | 0.05            | 3
  spots          | 0.05            | 3
  pins           | 0.005           | 1
  unexplained    | 0.01            | 3
}

table search_for(pattern: Pattern) -> Search {
  :line(_)                         => :lines
  :column(_)                       => :columns
  :spot(_, _)                      => :spots
  :missing_dot(_) or :extra_dot(_) => :pins
  :unexplained                     => :unexplained
}

pub fn Search.looks_for(self, pattern: Pattern) -> Bool { search_for(pattern) == self }

pub fn Search.is_sighting(self, reading: Reading) -> Bool {
  @is_shown_by(reading) and reading.is_significant()
}

// Whether one page has enough of a pattern's errors to be part of a streak.
pub fn Search.is_shown_by(self, reading: Reading) -> Bool {
  F64(reading.wrong) > times_usual * reading.usual + @least_wrong(reading)
}

// Whether a pattern has many errors, but so has the rest of the page, which keeps it from showing.
pub fn Search.is_drowned_in(self, reading: Reading) -> Bool {
  min(F64(reading.wrong), reading.usual) > @least_wrong(reading) and not @is_shown_by(reading)
}

pub fn Search.least_wrong(self, reading: Reading) -> F64 { @least_rate * F64(reading.chances) }
