// Which pages can bound a fault, as README.md gives it. Only claims use this, and it repeats the
// code's numbers so that one slip can't change both.

part of window

// Only a checked cell that could have shown the fault can speak for a page.
spec fn is_clear(page: Evidence, stretch: Stretch) -> Bool {
  (any cell in page.cells.value { stretch.pattern.covers(cell) }) and not stretch.shows_on(page)
}

spec fn spoiled_cells(page: Evidence, stretch: Stretch) -> Int {
  if stretch.shows_on(page) { page.spoiled_cells(stretch.pattern) } else { 0 }
}

// How many of a page's cells the fault spoiled, or could have.
spec fn chances_at(at: Int, stretch: Stretch, pages: [Evidence]) -> Int {
  require 0 <= at < pages.size and stretch.last < pages.size

  damage.chances_on(pages[at], stretch, pages[stretch.first..stretch.last + 1])
}

// Whether a page surely came before every page that shows the fault, or after every one.
spec fn is_beyond(at: Int, stretch: Stretch, pages: [Evidence]) -> Bool {
  require 0 <= at < pages.size and stretch.last < pages.size

  every i in stretch.first..stretch.last + 1 {
    if at < stretch.first {
      if i == stretch.first or stretch.shows_on(pages[i]) { pages[at].id.is_before(pages[i].id) }
    } else {
      if i == stretch.last or stretch.shows_on(pages[i]) { pages[i].id.is_before(pages[at].id) }
    }
  }
}

pub spec fn is_outside(sheet: SheetId, stretch: Stretch, pages: [Evidence]) -> Bool {
  require stretch.last < pages.size

  (every i in stretch.first..stretch.last + 1 {
    if stretch.shows_on(pages[i]) { sheet.is_before(pages[i].id) }
  })
    or every i in stretch.first..stretch.last + 1 {
      if stretch.shows_on(pages[i]) { pages[i].id.is_before(sheet) }
    }
}

// Rule 7: whether a page speaks for the machine's not having the fault.
pub spec fn is_witness(at: Int, stretch: Stretch, pages: [Evidence], ruined: Set<SheetId>) -> Bool {
  require 0 <= at < pages.size and stretch.last < pages.size

  is_beyond(at, stretch, pages)
    and not ruined.has(pages[at].id)
    and is_clear(pages[at], stretch)
    and chances_at(at, stretch, pages) > 0
    and not stretch.may_hide_on(pages[at])
    and damage.is_telling(pages[at], stretch, pages[stretch.first..stretch.last + 1])
}

spec data ClearRow { pages: Int = 0, cells: Int = 0 }

// The witnesses from this page toward the stretch, up to the first page that shows the fault.
spec fn row_from(at: Int, stretch: Stretch, pages: [Evidence], ruined: Set<SheetId>) -> ClearRow {
  require 0 <= at < pages.size and stretch.last < pages.size
  decreases max(0, max(stretch.first - at, at - stretch.last))
  claim result.pages >= 0 and result.cells >= 0

  if stretch.first <= at <= stretch.last or spoiled_cells(pages[at], stretch) > 0 {
    return ClearRow {}
  }

  nearer = row_from(if at < stretch.first { at + 1 } else { at - 1 }, stretch, pages, ruined)
  if not is_witness(at, stretch, pages, ruined) { return nearer }
  ClearRow { pages: nearer.pages + 1, cells: nearer.cells + chances_at(at, stretch, pages) }
}

// Whether a fault that took `spoiled` of its `chances` would seldom pass up so many in a row.
spec fn is_unlikely(spared: Int, spoiled: Int, chances: Int) -> Bool {
  spoiled == chances or (1.0 - as_float(spoiled) / as_float(chances)).pow(as_float(spared)) <= 0.05
}

// A claim's counts have no limit, though every real one fits in an Int.
spec fn as_float(count: Int) -> F64 { F64(max(Int.min_value(), min(count, Int.max_value()))) }

// How many clear pages in a row a bound takes, apart from those that rule out luck.
spec fn row_needed(stretch: Stretch, spanned: [Evidence]) -> Int {
  if spanned.size > 1 and not any page in spanned { is_clear(page, stretch) } { return 1 }
  max(1, 10 * stretch.usual_gap)
}

spec fn can_bound(at: Int, stretch: Stretch, pages: [Evidence], ruined: Set<SheetId>) -> Bool {
  require 0 <= at < pages.size and stretch.last < pages.size

  (row, pattern) = (row_from(at, stretch, pages, ruined), stretch.pattern)
  spanned = pages[stretch.first..stretch.last + 1]
  is_witness(at, stretch, pages, ruined)
    and row.pages >= row_needed(stretch, spanned)
    and is_unlikely(
      row.pages,
      spanned.count(page => spoiled_cells(page, stretch) > 0),
      spanned.count(page => page.covered_cells(pattern) > 0),
    )
    and is_unlikely(
      row.cells,
      spanned.sum(page => spoiled_cells(page, stretch)),
      spanned.sum(page => damage.chances_on(page, stretch, spanned)),
    )
}

// Whether a fault shows on every page that could show it. One page alone can still come and go.
pub spec fn is_steady(stretch: Stretch, pages: [Evidence]) -> Bool {
  stretch.is_on_every_page(pages) and (stretch.first < stretch.last or stretch.usual_gap == 0)
}

// Whether this is the nearest witness on its side, and has enough cells to rule out luck by itself.
// One cell is enough if the fault spoiled every cell that it could.
spec fn is_nearest_strong_witness(
  at: Int,
  stretch: Stretch,
  pages: [Evidence],
  ruined: Set<SheetId>,
) -> Bool {
  require 0 <= at < pages.size and stretch.last < pages.size

  spanned = pages[stretch.first..stretch.last + 1]
  is_witness(at, stretch, pages, ruined)
    and (every nearer in 0..pages.size {
      if at < nearer < stretch.first or stretch.last < nearer < at {
        not is_witness(nearer, stretch, pages, ruined)
      }
    })
    and is_unlikely(
      chances_at(at, stretch, pages),
      spanned.sum(page => spoiled_cells(page, stretch)),
      spanned.sum(page => damage.chances_on(page, stretch, spanned)),
    )
}

// Whether a window ends at the nearest clear page on each side, unless that one could be luck.
pub spec fn Window.is_tight(
  self,
  stretch: Stretch,
  pages: [Evidence],
  ruined: Set<SheetId>,
) -> Bool {
  require stretch.last < pages.size

  (every at in 0..stretch.first {
    if is_nearest_strong_witness(at, stretch, pages, ruined) { @clear_before == pages[at].id }
  })
    and every at in stretch.last + 1..pages.size {
      if is_nearest_strong_witness(at, stretch, pages, ruined) { @clear_after == pages[at].id }
    }
}
