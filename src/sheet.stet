// A sheet is one page of one run. The reports are worked out from the sheets that were checked,
// including those that have since been replaced.

import ./braille { Cell }

pub data SheetId { embossed_at: Moment, volume: Text, run: Text, page: Int }

pub data Sheet { id: SheetId, machine: Text, source: Text, cells: Frozen<List<Cell>> }
