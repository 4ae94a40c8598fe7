// When a fault may have been at work. It can have begun before the first page that was seen to have
// it, and gone on after the last, since the pages around those may be unchecked.

import ./episode { Episode }
import ./pattern { Evidence, Pattern }
import ./sheet { SheetId }

// The checked sheets on either side of a fault that show that the machine didn't have it then.
// Where there's none, the window is open at that end.
pub data Window { clear_before: SheetId?, clear_after: SheetId? }

// The fault shows on only some pages, so one without it may be luck. It takes as many in a row as
// leave no more than this chance of that.
const tolerated_luck = 0.05

// Only a checked cell that could have shown the fault can speak for a page.
spec fn is_clear(page: Evidence, pattern: Pattern) -> Bool {
  (any cell in page.cells.value { pattern.covers(cell) })
    and every cell in page.cells.value { not pattern.shows_in(cell) }
}

spec fn clear_count(pages: [Evidence], pattern: Pattern) -> Int {
  pages.count(page => is_clear(page, pattern))
}

pub fn window_of(episode: Episode, pages: [Evidence]) -> Window {
  require episode.last < pages.size

  claim if result.clear_before is some(id) {
    id.is_before(pages[episode.first].id)
      and any page in pages { page.id == id and is_clear(page, episode.pattern) }
  }

  claim if result.clear_after is some(id) {
    pages[episode.last].id.is_before(id)
      and any page in pages { page.id == id and is_clear(page, episode.pattern) }
  }

  // No sheet is let off unless it surely came before the first page or after the last.
  claim every sheet: SheetId {
    result.has(sheet)
      or sheet.is_before(pages[episode.first].id)
      or pages[episode.last].id.is_before(sheet)
  }

  // Each bound is at least ten times the usual gap away, in clear pages.
  claim if result.clear_before is some(id) {
    any at in 0..episode.first {
      pages[at].id == id
        and clear_count(pages[at..episode.first], episode.pattern) >= 10 * episode.usual_gap
    }
  }

  claim if result.clear_after is some(id) {
    any at in episode.last + 1..pages.size {
      pages[at].id == id
        and clear_count(pages[episode.last + 1..at + 1], episode.pattern) >= 10 * episode.usual_gap
    }
  }

  (first, last) = (pages[episode.first].id, pages[episode.last].id)
  stretch = pages[episode.first..episode.last + 1]
  is_first_tied = is_tied(first, stretch, episode.pattern)
  is_last_tied = is_tied(last, stretch, episode.pattern)
  var backward = Doubt(episode, stretch)
  var forward = copy backward, window = Window { clear_before: none, clear_after: none }
  for at in reverse 0..episode.first - hopeless_pages(episode, pages, :earlier) {
    invariant backward.clear_pages <= clear_count(pages[at..episode.first], episode.pattern)

    is_beyond = if is_first_tied {
      pages[at].id.embossed_at < first.embossed_at
    } else {
      pages[at].id.is_before(first)
    }

    if backward.is_lifted_by(pages[at], episode.pattern, is_beyond) {
      window.clear_before = pages[at].id
      break
    }
  }

  for at in episode.last + 1 + hopeless_pages(episode, pages, :later)..pages.size {
    invariant forward.clear_pages <= clear_count(pages[episode.last + 1..at], episode.pattern)

    is_beyond = if is_last_tied {
      last.embossed_at < pages[at].id.embossed_at
    } else {
      last.is_before(pages[at].id)
    }

    if forward.is_lifted_by(pages[at], episode.pattern, is_beyond) {
      window.clear_after = pages[at].id
      break
    }
  }

  window
}

// Whether the fault also showed on another run with this sheet's time. Either run may have come
// first, so no check with that time is surely beyond the fault.
fn is_tied(edge: SheetId, stretch: [Evidence], pattern: Pattern) -> Bool {
  stretch.any(page => page.id.is_tied_with(edge) and page.shows(pattern))
}

type Side = earlier | later

// How many pages lie between an episode and its nearest row of `least_clear_pages`, or all on that
// side if there's no such row. A row can be 2,000 long, and a stray error breaks it, so each is
// read from its far end. Reading every page for every cause would make a report time out.
fn hopeless_pages(episode: Episode, pages: [Evidence], side: Side) -> Size {
  require episode.last < pages.size
  claim if side is :earlier { result <= episode.first } else { episode.last + result < pages.size }

  count = if side is :earlier { episode.first } else { pages.size - episode.last - 1 }
  var start = 0, end = 0, clear_pages = 0
  while clear_pages < episode.least_clear_pages() {
    next_end = end + episode.least_clear_pages() - clear_pages
    if next_end > count { return count }

    var newly_clear = 0
    for distance in reverse end..next_end {
      page = pages[
        if side is :earlier { episode.first - 1 - distance } else { episode.last + 1 + distance }
      ]
      if page.shows(episode.pattern) {
        start = distance + 1
        clear_pages = 0
        break
      }

      if page.could_show(episode.pattern) { newly_clear += 1 }
    }

    clear_pages += newly_clear
    end = next_end
  }

  start
}

// How often the fault spared a page and a cell while it was seen, and how many of each have now
// been clear in a row. Feed trouble tends to come by the page, and a weak pin by the cell.
data Doubt {
  least_clear_pages: Int,
  page_luck: F64,
  cell_luck: F64,
  spoils_blanks: Bool,
  clear_pages: Size = 0,
  clear_cells: Int = 0,
}

fn Doubt.new(episode: Episode, stretch: [Evidence]) -> Doubt {
  readings = List.filled_by(stretch.size, at => episode.pattern.read(stretch[at..at + 1]))
  Doubt {
    least_clear_pages: episode.least_clear_pages(),
    page_luck: 1.0
      - F64(readings.count(it => it.wrong > 0)) / F64(readings.count(it => it.chances > 0)),
    cell_luck: 1.0 - F64(readings.sum(it => it.wrong)) / F64(readings.sum(it => it.chances)),
    spoils_blanks: stretch.any(page => page.shows_in_a_blank(episode.pattern)),
  }
}

// Takes in the next page away from the fault, and returns true if that settles it. A page that
// isn't surely beyond the fault can't count as clear, but its errors count.
fn Doubt.is_lifted_by(edit self, page: Evidence, pattern: Pattern, is_beyond: Bool) -> Bool {
  claim if result {
    is_beyond and is_clear(page, pattern) and @clear_pages >= @least_clear_pages
  }

  claim @least_clear_pages == old @least_clear_pages
  claim @clear_pages <= (old @clear_pages) + if is_clear(page, pattern) { 1 } else { 0 }

  if page.cells.value.any(cell => pattern.shows_in(cell)) {
    @clear_pages = 0
    @clear_cells = 0
    return false
  }

  if not is_beyond { return false }

  // A line of spaces looks the same when it's lost.
  if not page.cells.value.any(
    cell => pattern.covers(cell) and (@spoils_blanks or cell.expected != 0)
  ) {
    return false
  }

  @clear_pages += 1
  @clear_cells += page.cells.value.count(cell => pattern.covers(cell))
  @clear_pages >= @least_clear_pages
    and @page_luck.pow(F64(@clear_pages)) <= tolerated_luck
    and @cell_luck.pow(F64(@clear_cells)) <= tolerated_luck
}

// Whether the fault may have touched this sheet of its machine.
pub fn Window.has(self, sheet: SheetId) -> Bool {
  not (@clear_before is some(clear) and sheet.is_before(clear))
    and not (@clear_after is some(clear) and clear.is_before(sheet))
}
