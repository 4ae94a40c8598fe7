// Which unchecked pages a cause may have spoiled.

import ./cause { Cause }
import ./sheet { SheetId }
import ./volume { Printing, Volume, current_printing, is_current }

// A sheet that's in a volume now, and that nobody has checked.
pub data Unchecked { id: SheetId, machine: Text, source: Text }

spec fn is_unchecked_in(sheet: Unchecked, volume: Volume) -> Bool {
  any at in 0..volume.printings.size {
    is_current(volume.printings, at, sheet.id.page)
      and not volume.printings[at].checked.has(sheet.id.page)
      and is_from(sheet, volume.printings[at])
      and sheet.id.volume == volume.name
  }
}

spec fn is_from(sheet: Unchecked, printing: Printing) -> Bool {
  sheet.id.run == printing.id
    and sheet.id.embossed_at == printing.run.embossed_at
    and sheet.machine == printing.run.machine
    and sheet.source == printing.run.source
}

// Whether the page was embossed, and its newest sheet has no check.
spec fn lacks_check(volume: Volume, page: Int) -> Bool {
  (any printing in volume.printings { printing.run.has_page(page) })
    and every at in 0..volume.printings.size {
      if is_current(volume.printings, at, page) { not volume.printings[at].checked.has(page) }
    }
}

fn unchecked_sheet(volume: Volume, page: Int) -> Unchecked? {
  claim match result {
    some(sheet) => sheet.id.page == page and is_unchecked_in(sheet, volume)
    none => not lacks_check(volume, page)
  }

  printing = volume.printings[try current_printing(volume.printings, page)]
  if printing.checked.has(page) { return none }
  id = SheetId {
    embossed_at: printing.run.embossed_at,
    volume: volume.name,
    run: printing.id,
    page,
  }

  Unchecked { id, machine: printing.run.machine, source: printing.run.source }
}

// In the order of their pages.
pub fn unchecked_sheets(volume: Volume) -> List<Unchecked> {
  claim every sheet in result { is_unchecked_in(sheet, volume) }
  claim every page: Int {
    if lacks_check(volume, page) {
      any sheet in result { sheet.id.page == page }
    }
  }

  var sheets = List<Unchecked>()
  for page in 1..volume.last_page() + 1 {
    if unchecked_sheet(volume, page) is some(sheet) { sheets.push(sheet) }
  }

  sheets
}

pub fn may_have_spoiled(cause: Cause, sheet: Unchecked) -> Bool {
  // A machine's sheet is let off only if a clear check came between it and the fault.
  claim if cause is :machine(fault) and sheet.machine == fault.machine and not result {
    (fault.window.clear_before is some(clear) and sheet.id.is_before(clear))
      or (fault.window.clear_after is some(clear) and clear.is_before(sheet.id))
  }

  // A source's mistake is in every copy of its page, whenever and wherever that was embossed.
  claim if cause is :source(mistake) {
    result == (sheet.source == mistake.source and sheet.id.page == mistake.page)
  }

  match cause {
    :machine(fault) => sheet.machine == fault.machine and fault.window.has(sheet.id)
    :source(mistake) => sheet.id.page == mistake.page and sheet.source == mistake.source
  }
}

pub data PageRange { first: Int, last: Int }

// `pages` are in rising order.
pub fn ranges_of(pages: [Int]) -> List<PageRange> {
  var ranges = List<PageRange>()
  for page in pages {
    if edit ranges.last() is some(range) and range.last == page - 1 {
      range.last = page
    } else {
      ranges.push(PageRange { first: page, last: page })
    }
  }

  ranges
}

// The pages of one volume that one cause may have spoiled. `cause` is its position in the list.
pub data Reason { cause: Size, pages: List<PageRange> }

// `pages` are those of all of its reasons.
pub data Inspection {
  volume: Text,
  source: Text,
  page_count: Int,
  pages: List<PageRange>,
  reasons: List<Reason>,
}

// Returns none if no cause may have spoiled an unchecked page of this volume.
pub fn inspection_of(volume: Volume, causes: [Cause]) -> Inspection? {
  sheets = unchecked_sheets(volume)
  var reasons = List<Reason>(), suspect = Set<Int>()
  for at, cause in causes {
    // Most causes are other sources' mistakes, which aren't worth trying page by page.
    if cause is :source(mistake) and mistake.source != volume.source() { continue }
    pages =
      sheets.filter_map(sheet => if may_have_spoiled(cause, sheet) { sheet.id.page } else { none })
    if pages.is_empty() { continue }
    suspect.extend(pages)
    reasons.push(Reason { cause: at, pages: ranges_of(pages) })
  }

  if reasons.is_empty() { return none }
  pages = ranges_of(suspect.keys().sorted())
  Inspection {
    volume: volume.name,
    source: volume.source(),
    page_count: suspect.size,
    pages,
    reasons,
  }
}
