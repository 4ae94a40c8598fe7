// Which pages can bound a fault, as README.md gives it. Only claims use this, and it repeats the
// code's numbers so that one slip can't change both.

part of window

// Only a checked cell that could have shown the fault can speak for a page.
spec fn is_clear(page: Evidence, episode: Episode) -> Bool {
  (any cell in page.cells.value { episode.pattern.covers(cell) }) and not episode.shows_on(page)
}

spec fn spoiled_cells(page: Evidence, episode: Episode) -> Int {
  if episode.shows_on(page) { page.spoiled_cells(episode.pattern) } else { 0 }
}

spec fn clear_count(pages: [Evidence], episode: Episode) -> Int {
  pages.count(page => is_clear(page, episode))
}

// How many of a page's cells the fault spoiled, or could have.
spec fn chances_at(at: Int, episode: Episode, pages: [Evidence]) -> Int {
  require 0 <= at < pages.size and episode.last < pages.size

  damage.chances_on(pages[at], episode, pages[episode.first..episode.last + 1])
}

// Whether a page surely came before every page that shows the fault, or after every one.
spec fn is_beyond(at: Int, episode: Episode, pages: [Evidence]) -> Bool {
  require 0 <= at < pages.size and episode.last < pages.size

  every i in episode.first..episode.last + 1 {
    if at < episode.first {
      if i == episode.first or episode.shows_on(pages[i]) { pages[at].id.is_before(pages[i].id) }
    } else {
      if i == episode.last or episode.shows_on(pages[i]) { pages[i].id.is_before(pages[at].id) }
    }
  }
}

pub spec fn is_outside(sheet: SheetId, episode: Episode, pages: [Evidence]) -> Bool {
  require episode.last < pages.size

  (every i in episode.first..episode.last + 1 {
    if episode.shows_on(pages[i]) { sheet.is_before(pages[i].id) }
  })
    or every i in episode.first..episode.last + 1 {
      if episode.shows_on(pages[i]) { pages[i].id.is_before(sheet) }
    }
}

// Whether a page speaks for the machine's not having the fault.
pub spec fn is_witness(at: Int, episode: Episode, pages: [Evidence]) -> Bool {
  require 0 <= at < pages.size and episode.last < pages.size

  is_beyond(at, episode, pages)
    and is_clear(pages[at], episode)
    and chances_at(at, episode, pages) > 0
    and not episode.may_hide_on(pages[at])
    and damage.is_telling(pages[at], episode, pages[episode.first..episode.last + 1])
}

spec data ClearRow { pages: Int = 0, cells: Int = 0 }

// The witnesses from this page toward the episode, up to the first page that shows the fault.
spec fn row_from(at: Int, episode: Episode, pages: [Evidence]) -> ClearRow {
  require 0 <= at < pages.size and episode.last < pages.size
  decreases max(0, max(episode.first - at, at - episode.last))
  claim result.pages >= 0 and result.cells >= 0

  if episode.first <= at <= episode.last or spoiled_cells(pages[at], episode) > 0 {
    return ClearRow {}
  }

  nearer = row_from(if at < episode.first { at + 1 } else { at - 1 }, episode, pages)
  if not is_witness(at, episode, pages) { return nearer }
  ClearRow { pages: nearer.pages + 1, cells: nearer.cells + chances_at(at, episode, pages) }
}

// Whether a fault that took `spoiled` of its `chances` would seldom pass up so many in a row.
spec fn is_unlikely(spared: Int, spoiled: Int, chances: Int) -> Bool {
  spoiled == chances or (1.0 - as_float(spoiled) / as_float(chances)).pow(as_float(spared)) <= 0.05
}

// A claim's counts have no limit, though every real one fits in an Int.
spec fn as_float(count: Int) -> F64 { F64(max(Int.min_value(), min(count, Int.max_value()))) }

spec fn can_bound(at: Int, episode: Episode, pages: [Evidence]) -> Bool {
  require 0 <= at < pages.size and episode.last < pages.size

  (row, pattern) = (row_from(at, episode, pages), episode.pattern)
  stretch = pages[episode.first..episode.last + 1]
  is_witness(at, episode, pages)
    and row.pages >= max(1, 10 * episode.usual_gap)
    and is_unlikely(
      row.pages,
      stretch.count(page => spoiled_cells(page, episode) > 0),
      stretch.count(page => page.covered_cells(pattern) > 0),
    )
    and is_unlikely(
      row.cells,
      stretch.sum(page => spoiled_cells(page, episode)),
      stretch.sum(page => damage.chances_on(page, episode, stretch)),
    )
}

// Whether this is the nearest witness on its side, and has enough cells to rule out luck by itself.
// One cell is enough if the fault spoiled every cell that it could.
spec fn is_nearest_strong_witness(at: Int, episode: Episode, pages: [Evidence]) -> Bool {
  require 0 <= at < pages.size and episode.last < pages.size

  stretch = pages[episode.first..episode.last + 1]
  is_witness(at, episode, pages)
    and (every nearer in 0..pages.size {
      if at < nearer < episode.first or episode.last < nearer < at {
        not is_witness(nearer, episode, pages)
      }
    })
    and is_unlikely(
      chances_at(at, episode, pages),
      stretch.sum(page => spoiled_cells(page, episode)),
      stretch.sum(page => damage.chances_on(page, episode, stretch)),
    )
}

// Whether a window ends at the nearest clear page on each side, unless that one could be luck.
pub spec fn Window.is_tight(self, episode: Episode, pages: [Evidence]) -> Bool {
  require episode.last < pages.size

  (every at in 0..episode.first {
    if is_nearest_strong_witness(at, episode, pages) { @clear_before == pages[at].id }
  })
    and every at in episode.last + 1..pages.size {
      if is_nearest_strong_witness(at, episode, pages) { @clear_after == pages[at].id }
    }
}
