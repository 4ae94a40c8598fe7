// Which unchecked pages a cause may have spoiled.

import ./cause { Cause }
import ./sheet { SheetId }
import ./volume { Printing, Volume, current_printing, is_current }

// A sheet that's in a volume now, and that nobody has checked.
pub data Unchecked { id: SheetId, machine: Text, source: Text }

spec fn is_unchecked_in(sheet: Unchecked, volume: Volume) -> Bool {
  any at in 0..volume.printings.size {
    is_current(volume.printings, at, sheet.id.page)
      and not volume.printings[at].checked.has(sheet.id.page)
      and is_from(sheet, volume.printings[at])
      and sheet.id.volume == volume.name
  }
}

spec fn is_from(sheet: Unchecked, printing: Printing) -> Bool {
  sheet.id.run == printing.id
    and sheet.id.embossed_at == printing.run.embossed_at
    and sheet.machine == printing.run.machine
    and sheet.source == printing.run.source
}

// Whether the page was embossed, and its newest sheet has no check.
spec fn lacks_check(volume: Volume, page: Int) -> Bool {
  (any printing in volume.printings { printing.run.has_page(page) })
    and every at in 0..volume.printings.size {
      if is_current(volume.printings, at, page) { not volume.printings[at].checked.has(page) }
    }
}

fn unchecked_sheet(volume: Volume, page: Int) -> Unchecked? {
  claim match result {
    some(sheet) => sheet.id.page == page and is_unchecked_in(sheet, volume)
    none => not lacks_check(volume, page)
  }

  printing = volume.printings[try current_printing(volume.printings, page)]
  if printing.checked.has(page) { return none }
  id = SheetId {
    embossed_at: printing.run.embossed_at,
    volume: volume.name,
    run: printing.id,
    page,
  }

  Unchecked { id, machine: printing.run.machine, source: printing.run.source }
}

// In the order of their pages.
pub fn unchecked_sheets(volume: Volume) -> List<Unchecked> {
  claim every sheet in result { is_unchecked_in(sheet, volume) }
  claim every page: Int {
    if lacks_check(volume, page) {
      any sheet in result { sheet.id.page == page }
    }
  }

  var sheets = List<Unchecked>()
  for page in 1..volume.last_page() + 1 {
    if unchecked_sheet(volume, page) is some(sheet) { sheets.push(sheet) }
  }

  sheets
}

spec fn is_after_repair(sheet: Unchecked, cause: Cause) -> Bool {
  cause.outcome().repaired_at is some(at) and sheet.id.embossed_at >= at
}

pub fn may_have_spoiled(cause: Cause, sheet: Unchecked) -> Bool {
  // A machine's sheet is let off only if a clear check came between it and the fault, or it came
  // after a confirmed repair.
  claim if cause is :machine(fault) and sheet.machine == fault.machine and not result {
    is_after_repair(sheet, cause)
      or (fault.window.clear_before is some(clear) and sheet.id.is_before(clear))
      or (fault.window.clear_after is some(clear) and clear.is_before(sheet.id))
  }

  // And it's let off whenever one did, or the fault is another machine's.
  claim if cause is :machine(fault) and result {
    sheet.machine == fault.machine
      and not is_after_repair(sheet, cause)
      and not (fault.window.clear_before is some(clear) and sheet.id.is_before(clear))
      and not (fault.window.clear_after is some(clear) and clear.is_before(sheet.id))
  }

  // A source's mistake is in every copy of its page, wherever that was embossed, until a confirmed
  // correction.
  claim if cause is :source(mistake) {
    result
      == (sheet.source == mistake.source
        and sheet.id.page == mistake.page
        and not is_after_repair(sheet, cause))
  }

  is_exposed = match cause {
    :machine(fault) => sheet.machine == fault.machine and fault.window.has(sheet.id)
    :source(mistake) => sheet.id.page == mistake.page and sheet.source == mistake.source
  }

  is_exposed and not cause.outcome().lets_off(sheet.id.embossed_at)
}

pub data PageRange { first: Int, last: Int }

spec fn is_in(page: Int, ranges: [PageRange]) -> Bool {
  any range in ranges { range.first <= page <= range.last }
}

// The ranges are fewest if `pages` are in rising order.
pub fn ranges_of(pages: [Int]) -> List<PageRange> {
  claim every page: Int { is_in(page, result) == pages.has(page) }

  var ranges = List<PageRange>()
  for at, page in pages {
    invariant every range in ranges { range.first <= range.last }

    // The ranges so far have just the pages so far.
    invariant every other: Int { is_in(other, ranges) == pages[..at].has(other) }

    if edit ranges.last() is some(range) and range.last == page - 1 {
      range.last = page
    } else {
      ranges.push(PageRange { first: page, last: page })
    }
  }

  ranges
}

// The pages of one volume that one cause may have spoiled. `cause` is its position in the list.
pub data Reason { cause: Size, pages: List<PageRange> }

// A reason for each of hundreds of causes, in each of thousands of volumes, wouldn't fit in a
// reply.
const max_reasons = 20

// `pages` are those of all `cause_count` causes, though only the first few have `reasons`.
pub data Inspection {
  volume: Text,
  source: Text,
  page_count: Int,
  pages: List<PageRange>,
  cause_count: Int,
  reasons: List<Reason>,
}

spec fn is_suspect(page: Int, sheets: [Unchecked], cause: Cause) -> Bool {
  any sheet in sheets { sheet.id.page == page and may_have_spoiled(cause, sheet) }
}

fn suspect_pages(sheets: [Unchecked], cause: Cause) -> List<Int> {
  claim every page: Int { result.has(page) == is_suspect(page, sheets, cause) }

  sheets.filter_map(sheet => if may_have_spoiled(cause, sheet) { sheet.id.page } else { none })
}

spec fn is_true_of(reason: Reason, sheets: [Unchecked], causes: [Cause]) -> Bool {
  reason.cause < causes.size and every page: Int {
    is_in(page, reason.pages) == is_suspect(page, sheets, causes[reason.cause])
  }
}

spec fn spoils_any(cause: Cause, sheets: [Unchecked]) -> Bool {
  any sheet in sheets { may_have_spoiled(cause, sheet) }
}

// Most causes are of another source, machine or time, and aren't worth trying page by page.
fn is_worth_trying(cause: Cause, volume: Volume) -> Bool {
  claim result or every sheet: Unchecked {
    not (is_unchecked_in(sheet, volume) and may_have_spoiled(cause, sheet))
  }

  match cause {
    :machine(fault) => volume.printings.any(printing => {
      fault.window.has_time(printing.run.embossed_at)
        and printing.run.machine == fault.machine
        and not fault.outcome.lets_off(printing.run.embossed_at)
    })
    :source(mistake) => mistake.source == volume.source()
  }
}

// The positions of the causes that may have spoiled one of a volume's unchecked sheets.
fn causes_in(volume: Volume, sheets: [Unchecked], causes: [Cause]) -> List<Size> {
  proved require every sheet in sheets { is_unchecked_in(sheet, volume) }
  claim result.size == causes.count(cause => spoils_any(cause, sheets))
  claim every at in result { at < causes.size }
  claim every at, cause in causes { result.has(at) == spoils_any(cause, sheets) }

  var found = List<Size>()
  for at, cause in causes {
    if is_worth_trying(cause, volume) and sheets.any(sheet => may_have_spoiled(cause, sheet)) {
      found.push(at)
    }
  }

  found
}

// Returns none if no cause may have spoiled an unchecked page of this volume.
pub fn inspection_of(volume: Volume, causes: [Cause]) -> Inspection? {
  // The pages to inspect are exactly the unchecked ones that some cause may have spoiled.
  claim every page: Int {
    (result is some(found) and is_in(page, found.pages))
      == any cause in causes { is_suspect(page, unchecked_sheets(volume), cause) }
  }

  // Rule 4: no page from a fault's first to its last is left off, whatever its bounds and repairs.
  claim every cause in causes {
    every sheet in unchecked_sheets(volume) {
      if cause is :machine(fault)
          and sheet.machine == fault.machine
          and not sheet.id.is_before(fault.first_seen)
          and not fault.last_seen.is_before(sheet.id) {
        result is some(found) and is_in(sheet.id.page, found.pages)
      }
    }
  }

  // Nor does a correction take a copy off, unless it came after every one with a mistake.
  claim every cause in causes {
    every sheet in unchecked_sheets(volume) {
      if cause is :source(mistake)
          and (sheet.source, sheet.id.page) == (mistake.source, mistake.page)
          and sheet.id.embossed_at <= mistake.last_seen.embossed_at {
        result is some(found) and is_in(sheet.id.page, found.pages)
      }
    }
  }

  // Each reason has exactly its own cause's pages.
  claim if result is some(found) {
    found.volume == volume.name
      and every reason in found.reasons { is_true_of(reason, unchecked_sheets(volume), causes) }
  }

  // A volume's entry doesn't grow with the number of causes, but gives as many as it has room for.
  claim if result is some(found) {
    found.cause_count == causes.count(cause => spoils_any(cause, unchecked_sheets(volume)))
      and found.reasons.size == min(20, found.cause_count)
  }

  sheets = unchecked_sheets(volume)
  culprits = causes_in(volume, sheets, causes)
  if culprits.is_empty() { return none }
  pages = sheets.filter_map(sheet => {
    if culprits.any(at => may_have_spoiled(causes[at], sheet)) { sheet.id.page } else { none }
  })

  Inspection {
    volume: volume.name,
    source: volume.source(),
    page_count: pages.size,
    pages: ranges_of(pages),
    cause_count: culprits.size,
    reasons: culprits.first_items(max_reasons)
      .map(at => Reason { cause: at, pages: ranges_of(suspect_pages(sheets, causes[at])) }),
  }
}
