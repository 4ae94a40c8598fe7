// When a fault may have been at work. It can have begun before the first page that was seen to have
// it, and gone on after the last, since the pages around those may be unchecked.

part window_rule, window_proofs

import ./damage { Damage }
import ./evidence { Evidence, are_in_order, incidence_on }
import ./sheet { SheetId }
import ./stretch { Stretch }

// The checked sheets on either side of a fault that show that the machine didn't have it then.
// Where there's none, the window is open at that end.
pub data Window { clear_before: SheetId?, clear_after: SheetId? }

// The fault shows on only some pages, so one without it may be luck. It takes as many in a row as
// leave no more than this chance of that.
const tolerated_luck = 0.05

pub fn window_of(stretch: Stretch, pages: [Evidence], ruined: Set<SheetId>) -> Window {
  require stretch.last < pages.size
  proved require are_in_order(pages)

  // Each bound is the nearest page that can be one, and is missing only if no page can.
  claim match result.clear_before {
    some(id) => any at in 0..stretch.first {
      pages[at].id == id
        and can_bound(at, stretch, pages, ruined)
        and every nearer in at + 1..stretch.first { not can_bound(nearer, stretch, pages, ruined) }
    }
    none => every at in 0..stretch.first { not can_bound(at, stretch, pages, ruined) }
  }

  claim match result.clear_after {
    some(id) => any at in stretch.last + 1..pages.size {
      pages[at].id == id
        and can_bound(at, stretch, pages, ruined)
        and every nearer in stretch.last + 1..at { not can_bound(nearer, stretch, pages, ruined) }
    }
    none => every at in stretch.last + 1..pages.size { not can_bound(at, stretch, pages, ruined) }
  }

  doubt = Doubt(stretch, pages[stretch.first..stretch.last + 1])
  before = nearest_bound(stretch, pages, ruined, :earlier, doubt)
  after = nearest_bound(stretch, pages, ruined, :later, doubt)

  Window {
    clear_before: before.map(at => pages[at].id),
    clear_after: after.map(at => pages[at].id),
  }
}

// The time of the first page, from `start` on, that's clear of the fault as a bound has to be. It
// needn't rule out luck.
pub fn first_clear_time(
  start: Moment,
  stretch: Stretch,
  pages: [Evidence],
  ruined: Set<SheetId>,
) -> Moment? {
  require stretch.last < pages.size
  proved require are_in_order(pages) and pages[stretch.last].id.embossed_at < start
  claim if result is some(time) {
    time >= start and any at in 0..pages.size {
      pages[at].id.embossed_at == time and is_witness(at, stretch, pages, ruined)
    }
  }

  claim every at in 0..pages.size {
    if pages[at].id.embossed_at >= start and is_witness(at, stretch, pages, ruined) {
      result is some(time) and time <= pages[at].id.embossed_at
    }
  }

  later = pages[pages.partition_point(page => page.id.embossed_at < start)..]
  if later.is_empty() { return none }
  seen = Damage(stretch, pages[stretch.first..stretch.last + 1])
  clear = try later.first_where(page => {
    page.could_show(stretch.pattern) and seen.is_cleared_by(page) and not ruined.has(page.id)
  })

  clear.id.embossed_at
}

type Side = earlier | later

fn Side.page_count(self, stretch: Stretch, pages: [Evidence]) -> Int {
  if self is :earlier { stretch.first } else { pages.size - stretch.last - 1 }
}

// The position of the page that's this far from a stretch. Its neighbor's distance is 0.
fn Side.position(self, stretch: Stretch, distance: Int) -> Int {
  if self is :earlier { stretch.first - 1 - distance } else { stretch.last + 1 + distance }
}

fn nearest_bound(
  stretch: Stretch,
  pages: [Evidence],
  ruined: Set<SheetId>,
  side: Side,
  at_first: Doubt,
) -> Size? {
  require stretch.last < pages.size
  proved require are_in_order(pages)
  proved require at_first.is_about(stretch, pages)
    and at_first.clear_pages == 0
    and at_first.clear_cells == 0
  claim if result is some(at) {
    at < pages.size and is_on(side, at, stretch) and can_bound(at, stretch, pages, ruined)
  }

  claim every at in 0..pages.size {
    if is_on(side, at, stretch) and can_bound(at, stretch, pages, ruined) {
      result is some(bound) and if side is :earlier { at <= bound } else { bound <= at }
    }
  }

  var doubt = at_first
  edge = Edge(stretch, pages, side)
  start = hopeless_pages(stretch, pages, ruined, side, at_first.shortest_row(pages.size))
  for distance in start..side.page_count(stretch, pages) {
    invariant distance == side.page_count(stretch, pages)
      or (doubt.clear_pages == row_at(side, distance - 1, stretch, pages, ruined).pages
        and doubt.clear_cells == row_at(side, distance - 1, stretch, pages, ruined).cells)

    // No nearer page could be the bound.
    invariant every at in 0..pages.size {
      if is_nearer(side, at, distance, stretch) { not can_bound(at, stretch, pages, ruined) }
    }

    at = side.position(stretch, distance)
    may_count = edge.faces(pages[at].id) and not ruined.has(pages[at].id)
    if doubt.is_lifted_by(pages[at], stretch, may_count) { return at }
  }

  none
}

// A stretch's first or last sheet. It's tied if the fault also showed on another run with the same
// time. Either run may have come first, so then no check with that time is surely beyond the fault.
data Edge { side: Side, id: SheetId, is_tied: Bool }

fn Edge.new(stretch: Stretch, pages: [Evidence], side: Side) -> Edge {
  require stretch.last < pages.size
  proved require are_in_order(pages)
  claim every at in 0..pages.size {
    if is_on(side, at, stretch) { result.faces(pages[at].id) == is_beyond(at, stretch, pages) }
  }

  id = pages[if side is :earlier { stretch.first } else { stretch.last }].id
  is_tied = pages[stretch.first..stretch.last + 1].any(
    page => page.id.is_tied_with(id) and stretch.shows_on(page)
  )
  Edge { side, id, is_tied }
}

// Whether a sheet surely came on this side of the whole stretch.
fn Edge.faces(self, sheet: SheetId) -> Bool {
  if @is_tied and sheet.embossed_at == @id.embossed_at { return false }
  if @side is :earlier { sheet.is_before(@id) } else { @id.is_before(sheet) }
}

// How many pages lie between a stretch and its nearest row of `needed` clear ones, or all on that
// side if there's no such row. A row can be 2,000 long, and a stray error breaks it, so each is
// read from its far end. Reading every page for every cause would make a report time out.
fn hopeless_pages(
  stretch: Stretch,
  pages: [Evidence],
  ruined: Set<SheetId>,
  side: Side,
  needed: Int,
) -> Size {
  require stretch.last < pages.size
  proved require needed >= 1 and every_bound_needs(needed, stretch, pages, ruined)
  claim if side is :earlier { result <= stretch.first } else { stretch.last + result < pages.size }

  // No page that's skipped could be a bound, or count toward one.
  claim every at in 0..pages.size {
    if is_nearer(side, at, result, stretch) { not can_bound(at, stretch, pages, ruined) }
  }

  claim result == side.page_count(stretch, pages)
    or row_at(side, result - 1, stretch, pages, ruined) == ClearRow {}

  count = side.page_count(stretch, pages)
  var start = 0, end = 0, clear_pages = 0
  while clear_pages < needed {
    invariant 0 <= start <= end <= count and clear_pages >= 0

    // The row starts afresh at `start`.
    invariant row_at(side, start - 1, stretch, pages, ruined) == ClearRow {}

    // It has no more than `clear_pages` by `end`.
    invariant row_at(side, end - 1, stretch, pages, ruined).pages <= clear_pages
    invariant every at in 0..pages.size {
      if is_nearer(side, at, end - 1, stretch) { not can_bound(at, stretch, pages, ruined) }
    }

    next_end = end + needed - clear_pages
    proof short_row_bounds_nothing(side, end - 1, next_end - 1, needed, stretch, pages, ruined)
    if next_end > count { return count }

    var newly_clear = 0
    for distance in reverse end..next_end {
      invariant row_at(side, next_end - 1, stretch, pages, ruined).pages
        <= row_at(side, distance - 1, stretch, pages, ruined).pages + newly_clear

      page = pages[side.position(stretch, distance)]
      if stretch.shows_on(page) {
        start = distance + 1
        clear_pages = 0
        break
      }

      if page.could_show(stretch.pattern) { newly_clear += 1 }
    }

    clear_pages += newly_clear
    end = next_end
  }

  start
}

// How many of its chances the fault took while it was seen.
data Share { spoiled: Int, chances: Int }

fn Share.rules_out_luck(self, spared: Int) -> Bool {
  claim result == is_unlikely(spared, @spoiled, @chances)

  @spoiled == @chances or (1.0 - F64(@spoiled) / F64(@chances)).pow(F64(spared)) <= tolerated_luck
}

// How often the fault spoiled a page and a cell while it was seen, and how many of each have now
// been clear in a row. Feed trouble tends to come by the page, and a weak pin by the cell.
data Doubt {
  least_clear_pages: Int,
  pages: Share,
  cells: Share,
  damage: Damage,
  clear_pages: Size = 0,
  clear_cells: Int = 0,
}

fn Doubt.new(stretch: Stretch, spanned: [Evidence]) -> Doubt {
  claim result.is_of(stretch, spanned) and result.clear_pages == 0 and result.clear_cells == 0

  seen = Damage(stretch, spanned)
  var pages = Share { spoiled: 0, chances: 0 }, cells = Share { spoiled: 0, chances: 0 }
  for at in 0..spanned.size {
    invariant pages.spoiled == spanned[..at].count(page => spoiled_cells(page, stretch) > 0)
    invariant cells.chances == spanned[..at].sum(page => damage.chances_on(page, stretch, spanned))

    found = incidence_on(spanned[at..at + 1], stretch.pattern)
    spoiled = if stretch.shows_on(spanned[at]) { found.wrong } else { 0 }
    if spoiled > 0 { pages.spoiled += 1 }
    if found.chances > 0 { pages.chances += 1 }
    cells.spoiled += spoiled
    cells.chances += seen.count_chances(spanned[at])
  }

  Doubt { least_clear_pages: clear_pages_needed(stretch, spanned), pages, cells, damage: seen }
}

// A fault that shows on each of several pages doesn't come and go, even if only some of them are
// bad enough to be sightings, and so gave it a usual gap. One page can't tell.
fn clear_pages_needed(stretch: Stretch, spanned: [Evidence]) -> Int {
  claim result == row_needed(stretch, spanned)

  comes_and_goes = stretch.usual_gap > 0
    and (spanned.size < 2
      or spanned.any(page => not stretch.shows_on(page) and page.could_show(stretch.pattern)))
  if comes_and_goes { stretch.least_clear_pages() } else { 1 }
}

// No shorter row of clear pages can settle it. The search stops once it's past `page_count`.
fn Doubt.shortest_row(self, page_count: Size) -> Int {
  claim result >= @least_clear_pages and every shorter in @least_clear_pages..result {
    not is_unlikely(shorter, @pages.spoiled, @pages.chances)
  }

  var row = @least_clear_pages
  while row <= page_count and not @pages.rules_out_luck(row) { row += 1 }
  row
}

// Takes in the next page away from the fault, and returns true if that settles it. A page that's
// ruined, or isn't surely beyond the fault, may not count as clear, but its errors count.
fn Doubt.is_lifted_by(edit self, page: Evidence, stretch: Stretch, may_count: Bool) -> Bool {
  spec chances = (old @damage).count_chances(page)
  spec counts = may_count
    and not stretch.may_hide_on(page)
    and (old @damage).is_told_by(page)
    and spoiled_cells(page, stretch) == 0
    and chances > 0
  claim identical(self, Doubt { ..old self, clear_pages: @clear_pages, clear_cells: @clear_cells })
  claim if spoiled_cells(page, stretch) > 0 {
    @clear_pages == 0 and @clear_cells == 0
  } else if counts {
    @clear_pages == (old @clear_pages) + 1 and @clear_cells == (old @clear_cells) + chances
  } else {
    @clear_pages == old @clear_pages and @clear_cells == old @clear_cells
  }

  claim result
    == (counts
      and @clear_pages >= @least_clear_pages
      and is_unlikely(@clear_pages, @pages.spoiled, @pages.chances)
      and is_unlikely(@clear_cells, @cells.spoiled, @cells.chances))

  if stretch.shows_on(page) {
    @clear_pages = 0
    @clear_cells = 0
    return false
  }

  if not may_count or stretch.may_hide_on(page) or not @damage.is_told_by(page) { return false }
  spared = @damage.count_chances(page)
  if spared == 0 { return false }

  @clear_pages += 1
  @clear_cells += spared
  @clear_pages >= @least_clear_pages
    and @pages.rules_out_luck(@clear_pages)
    and @cells.rules_out_luck(@clear_cells)
}

// Whether the fault may have touched this sheet of its machine.
pub fn Window.has(self, sheet: SheetId) -> Bool {
  not (@clear_before is some(clear) and sheet.is_before(clear))
    and not (@clear_after is some(clear) and clear.is_before(sheet))
}

// Whether it may have touched any sheet of a run with this time.
pub fn Window.has_time(self, embossed_at: Moment) -> Bool {
  not (@clear_before is some(clear) and embossed_at < clear.embossed_at)
    and not (@clear_after is some(clear) and clear.embossed_at < embossed_at)
}
