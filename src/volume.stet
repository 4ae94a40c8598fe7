// A volume is one physical copy of a source text. Machines emboss it in runs of pages.

import ./braille { Cell }

// The name of a volume or a source. It can go in a path as it is.
pub type Name = Text where is_name(it), "must be 1 to 100 letters, digits, - or _"

fn is_name(text: Str) -> Bool {
  1 <= text.size <= 100 and text.bytes.all(b => b.is_letter() or b.is_digit() or b is '-' | '_')
}

pub type PageNumber = Int where 1 <= it <= 2_000

// A machine embosses a run's pages in rising order, starting at `embossed_at`.
pub data Run {
  machine: Text,
  source: Name,
  first_page: PageNumber,
  last_page: PageNumber,
  embossed_at: Moment,
} where first_page <= last_page

pub fn Run.has_page(self, page: Int) -> Bool { @first_page <= page <= @last_page }

// Whether two runs share a page and a time, so that nobody could tell which sheet is the newer.
pub fn Run.clashes_with(self, other: Run) -> Bool {
  @embossed_at == other.embossed_at
    and @first_page <= other.last_page
    and other.first_page <= @last_page
}

// What a proofreader found on one sheet, which is one page of one run. The cells are Frozen so that
// a report can hold every check without copying them.
pub data Check { proofreader: Text, posted_at: Moment, cells: Frozen<List<Cell>> }
