// A volume is one physical copy of a source text. Machines emboss it in runs of pages.

import json { Json }
import ./braille { Cell }

// The name of a volume or a source. It can go in a path as it is.
pub type Name = Text where is_name(it), "must be 1 to 100 letters, digits, - or _"

fn is_name(text: Str) -> Bool {
  1 <= text.size <= 100 and text.bytes.all(b => b.is_letter() or b.is_digit() or b is '-' | '_')
}

pub type PageNumber = Int where 1 <= it <= 2_000

// A machine embosses a run's pages in rising order, starting at `embossed_at`.
pub data Run {
  machine: Text,
  source: Name,
  first_page: PageNumber,
  last_page: PageNumber,
  embossed_at: Moment,
} where first_page <= last_page

pub fn Run.has_page(self, page: Int) -> Bool {
  // The claims below call this too, so they wouldn't notice a slip here.
  claim result == not (page < @first_page or page > @last_page)

  @first_page <= page <= @last_page
}

// Whether two runs share a page and a time, so that nobody could tell which sheet is the newer.
pub fn Run.clashes_with(self, other: Run) -> Bool {
  claim result
    == (@embossed_at == other.embossed_at
      and any page in @first_page..=@last_page { other.first_page <= page <= other.last_page })

  @embossed_at == other.embossed_at
    and @first_page <= other.last_page
    and other.first_page <= @last_page
}

// Whether both runs can be in one volume.
pub fn Run.agrees_with(self, other: Run) -> Bool {
  @source == other.source and not @clashes_with(other)
}

// What a proofreader found on one sheet, which is one page of one run. The cells are Frozen so that
// a report can hold every check without copying them.
pub data Check { proofreader: Text, posted_at: Moment, cells: Frozen<List<Cell>> }

// A run, with the cells of each of its pages that has been checked.
pub data Printing { id: Text, run: Run, checked: Map<Int, Frozen<List<Cell>>> }

pub data Volume { name: Text, printings: List<Printing> }
  where not printings.is_empty()
    and every printing in printings { printing.run.source == printings[0].run.source }

// Whether this run's sheet for the page is the one in the volume, and hasn't been replaced.
pub spec fn is_current(printings: [Printing], at: Int, page: Int) -> Bool {
  0 <= at < printings.size and printings[at].run.has_page(page) and every other in printings {
    if other.run.has_page(page) { other.run.embossed_at <= printings[at].run.embossed_at }
  }
}

// Returns the position of the newest run that has this page, whatever order they were posted in.
pub fn current_printing(printings: [Printing], page: Int) -> Size? {
  claim if result is some(at) { is_current(printings, at, page) }
  claim (result is none) == every printing in printings { not printing.run.has_page(page) }

  var newest: Size? = none
  for at, printing in printings {
    // `newest` is the answer for the runs that have been read so far.
    invariant if newest is some(best) { is_current(printings[..at], best, page) }
    invariant (newest is none)
      == every earlier in printings[..at] { not earlier.run.has_page(page) }

    if not printing.run.has_page(page) { continue }
    if newest is some(best) and printings[best].run.embossed_at > printing.run.embossed_at {
      continue
    }

    newest = at
  }

  newest
}

pub type Status = unchecked | clean | faulty

pub data PageStatus { page: Int, run: Text, status: Status }
pub PageStatus is Json

// Returns none if the page hasn't been embossed.
pub fn page_status(printings: [Printing], page: Int) -> PageStatus? {
  claim (result is none) == every printing in printings { not printing.run.has_page(page) }

  // The status is that of the newest sheet, and only a check of that sheet can make it clean.
  claim if result is some(shown) {
    shown.page == page and any at in 0..printings.size {
      is_current(printings, at, page)
        and shown.run == printings[at].id
        and match printings[at].checked.get(page) {
          none => shown.status == :unchecked
          some(cells) => shown.status != :unchecked
            and (shown.status == :clean)
              == every cell in cells.value { cell.found == cell.expected }
        }
    }
  }

  printing = printings[try current_printing(printings, page)]
  status: Status = match printing.checked.get(page) {
    none => :unchecked
    some(cells) => if cells.value.any(cell => cell.is_wrong()) { :faulty } else { :clean }
  }

  PageStatus { page, run: printing.id, status }
}

pub fn Volume.source(self) -> Str { @printings[0].run.source }

pub fn Volume.last_page(self) -> Int {
  claim every printing in @printings { printing.run.last_page <= result }

  @printings.map(printing => Int(printing.run.last_page)).max() else panic("a volume has a run")
}

// The status of each page that has been embossed, in order.
pub fn Volume.page_statuses(self) -> List<PageStatus> {
  claim every shown in result { page_status(@printings, shown.page) == shown }

  var statuses = List<PageStatus>()
  for page in 1..@last_page() + 1 {
    if page_status(@printings, page) is some(status) { statuses.push(status) }
  }

  statuses
}
