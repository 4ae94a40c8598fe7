// Totals of findings, dot by dot.

import ./braille { Cell, Dot, has_dot }
import ./sheet { Sheet }

// Of the cells that should have had a dot, how many lacked it, and of the rest, how many had it.
pub data DotCount { should_have: Int = 0, missing: Int = 0, should_lack: Int = 0, extra: Int = 0 }

pub fn DotCount.add(edit self, other: DotCount) {
  @should_have += other.should_have
  @missing += other.missing
  @should_lack += other.should_lack
  @extra += other.extra
}

pub fn DotCount.subtract(edit self, part: DotCount) {
  @should_have -= part.should_have
  @missing -= part.missing
  @should_lack -= part.should_lack
  @extra -= part.extra
}

spec fn should_have(cells: [Cell], dot: Dot) -> Int {
  cells.count(cell => has_dot(cell.expected, dot))
}

pub spec fn missing(cells: [Cell], dot: Dot) -> Int {
  cells.count(cell => has_dot(cell.expected, dot) and not has_dot(cell.found, dot))
}

spec fn should_lack(cells: [Cell], dot: Dot) -> Int {
  cells.count(cell => not has_dot(cell.expected, dot))
}

pub spec fn extra(cells: [Cell], dot: Dot) -> Int {
  cells.count(cell => not has_dot(cell.expected, dot) and has_dot(cell.found, dot))
}

pub spec fn is_count_of(count: DotCount, cells: [Cell], dot: Dot) -> Bool {
  count.should_have == should_have(cells, dot)
    and count.missing == missing(cells, dot)
    and count.should_lack == should_lack(cells, dot)
    and count.extra == extra(cells, dot)
}

pub fn count_dot(cells: [Cell], dot: Dot) -> DotCount {
  claim is_count_of(result, cells, dot)

  // No rate is over 100%, and no cell is counted twice or left out.
  claim 0 <= result.missing <= result.should_have and 0 <= result.extra <= result.should_lack
  claim result.should_have + result.should_lack == cells.size

  var count = DotCount {}
  for cell in cells {
    (is_wanted, is_there) = (has_dot(cell.expected, dot), has_dot(cell.found, dot))
    count.should_have += if is_wanted { 1 } else { 0 }
    count.missing += if is_wanted and not is_there { 1 } else { 0 }
    count.extra += if is_there and not is_wanted { 1 } else { 0 }
  }

  DotCount { ..count, should_lack: cells.size - count.should_have }
}

pub fn total_dot(sheets: [Sheet], dot: Dot) -> DotCount {
  claim result.should_have == sheets.sum(sheet => should_have(sheet.cells.value, dot))
  claim result.missing == sheets.sum(sheet => missing(sheet.cells.value, dot))
  claim result.should_lack == sheets.sum(sheet => should_lack(sheet.cells.value, dot))
  claim result.extra == sheets.sum(sheet => extra(sheet.cells.value, dot))

  var total = DotCount {}
  for sheet in sheets { total.add(count_dot(sheet.cells.value, dot)) }
  total
}

// There's no rate where nothing was checked, since 0 would say that all is well.
pub fn rate(wrong: Int, chances: Int) -> F64? {
  claim (result is none) == (chances == 0)

  if chances == 0 { none } else { F64(wrong) / F64(chances) }
}
