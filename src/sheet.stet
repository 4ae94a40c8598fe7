// A sheet is one page of one run. The reports are worked out from the sheets that were checked,
// including those that have since been replaced.

import ./braille { Cell }

pub data SheetId { embossed_at: Moment, volume: Text, run: Text, page: Int }

// Whether one machine surely embossed this sheet before the other. Two runs that were given the
// same time have no known order.
pub fn SheetId.is_before(self, other: SheetId) -> Bool {
  // The claims about windows call this too, so they wouldn't notice a slip here.
  claim if (@embossed_at, @volume, @run) == (other.embossed_at, other.volume, other.run) {
    result == (other.page > @page)
  } else {
    result == (other.embossed_at > @embossed_at)
  }

  @embossed_at < other.embossed_at
    or (@embossed_at == other.embossed_at
      and @volume == other.volume
      and @run == other.run
      and @page < other.page)
}

// Whether the sheets are of two runs that were given the same time.
pub fn SheetId.is_tied_with(self, other: SheetId) -> Bool {
  @embossed_at == other.embossed_at and (@volume != other.volume or @run != other.run)
}

// No sheets can come before each other in a circle.
pub proof fn is_before_is_an_order(a: SheetId, b: SheetId, c: SheetId) {
  claim not a.is_before(a)
  claim if a.is_before(b) and b.is_before(c) { a.is_before(c) }
}

pub data Sheet { id: SheetId, machine: Text, source: Text, cells: Frozen<List<Cell>> }
