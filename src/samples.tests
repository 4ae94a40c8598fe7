// Made-up sheets, for tests of the analysis.

import ./braille
import ./sheet { Sheet, SheetId }

pub fn at_hour(hour: Int) -> Moment { Moment.epoch() + 1h * hour }

// A sheet of one line, which is alone in its volume.
pub fn short_sheet(machine: Str, source: Str, page: Int, expected: Text, found: Text) -> Sheet {
  id = SheetId { embossed_at: at_hour(0), volume: "{source}-{machine}", run: "run", page }
  Sheet { id, machine, source, cells: Frozen.of(braille.read_page([expected], [found])) }
}
