// A sheet is one page of one run. The reports are worked out from the sheets that were checked,
// including those that have since been replaced.

import ./braille { Cell }

pub data SheetId { embossed_at: Moment, volume: Text, run: Text, page: Int }

// Whether one machine surely embossed this sheet before the other. Two runs that were given the
// same time have no known order.
pub fn SheetId.is_before(self, other: SheetId) -> Bool {
  @embossed_at < other.embossed_at
    or (@embossed_at == other.embossed_at
      and @volume == other.volume
      and @run == other.run
      and @page < other.page)
}

pub data Sheet { id: SheetId, machine: Text, source: Text, cells: Frozen<List<Cell>> }
