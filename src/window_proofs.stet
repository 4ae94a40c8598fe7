// What the proofs of the search for a bound need.

part of window

spec fn is_on(side: Side, at: Int, episode: Episode) -> Bool {
  if side is :earlier { at < episode.first } else { at > episode.last }
}

// Whether a position is on this side, at less than this distance.
spec fn is_nearer(side: Side, at: Int, distance: Int, episode: Episode) -> Bool {
  if side is :earlier {
    episode.first - distance <= at < episode.first
  } else {
    episode.last < at <= episode.last + distance
  }
}

// The row that ends at this distance. It's empty at -1, which is the episode's own edge.
spec fn row_at(side: Side, distance: Int, episode: Episode, pages: [Evidence]) -> ClearRow {
  at = if side is :earlier { episode.first - 1 - distance } else { episode.last + 1 + distance }
  if 0 <= at < pages.size and episode.last < pages.size {
    row_from(at, episode, pages)
  } else {
    ClearRow {}
  }
}

spec fn Doubt.is_of(self, episode: Episode, stretch: [Evidence]) -> Bool {
  pattern = episode.pattern
  @least_clear_pages == max(1, 10 * episode.usual_gap)
    and @pages.spoiled == stretch.count(page => spoiled_cells(page, episode) > 0)
    and @pages.chances == stretch.count(page => page.covered_cells(pattern) > 0)
    and @cells.spoiled == stretch.sum(page => spoiled_cells(page, episode))
    and @cells.chances == stretch.sum(page => damage.chances_on(page, episode, stretch))
    and @damage.is_of(episode, stretch)
}

spec fn Doubt.is_about(self, episode: Episode, pages: [Evidence]) -> Bool {
  episode.last < pages.size and @is_of(episode, pages[episode.first..episode.last + 1])
}

proof fn row_grows_by_one(side: Side, distance: Int, episode: Episode, pages: [Evidence]) {
  require episode.last < pages.size and distance >= -1
  claim every further in distance..pages.size {
    row_at(side, further, episode, pages).pages
      <= row_at(side, distance, episode, pages).pages + further - distance
  }
}

spec fn every_bound_needs(needed: Int, episode: Episode, pages: [Evidence]) -> Bool {
  episode.last < pages.size and every at in 0..pages.size {
    if can_bound(at, episode, pages) { row_from(at, episode, pages).pages >= needed }
  }
}

// No page from `distance` up to `end` is a bound, if the row is too short to be completed by then.
proof fn short_row_bounds_nothing(
  side: Side,
  distance: Int,
  end: Int,
  needed: Int,
  episode: Episode,
  pages: [Evidence],
) {
  require episode.last < pages.size and distance >= -1
  require every_bound_needs(needed, episode, pages)
  require row_at(side, distance, episode, pages).pages + end - distance <= needed
  claim every at in 0..pages.size {
    if is_nearer(side, at, end, episode) and not is_nearer(side, at, distance, episode) {
      not can_bound(at, episode, pages)
    }
  }

  row_grows_by_one(side, distance, episode, pages)
  prove every at in 0..pages.size {
    if is_on(side, at, episode) {
      row_from(at, episode, pages) == row_at(
        side,
        if side is :earlier { episode.first - 1 - at } else { at - episode.last - 1 },
        episode,
        pages,
      )
    }
  }
}

proof fn row_before_is_clear(at: Int, episode: Episode, pages: [Evidence]) {
  require 0 <= at <= episode.first and episode.last < pages.size
  decreases episode.first - at
  claim row_from(at, episode, pages).pages <= clear_count(pages[at..episode.first], episode)

  if at < episode.first { row_before_is_clear(at + 1, episode, pages) }
}

proof fn row_after_is_clear(at: Int, episode: Episode, pages: [Evidence]) {
  require episode.last <= at < pages.size
  decreases at
  claim row_from(at, episode, pages).pages <= clear_count(pages[episode.last + 1..at + 1], episode)

  if at > episode.last { row_after_is_clear(at - 1, episode, pages) }
}

proof fn row_needs_a_witness(at: Int, episode: Episode, pages: [Evidence]) {
  require 0 <= at < pages.size and episode.last < pages.size
  require every i in 0..pages.size {
    if at <= i < episode.first or episode.last < i <= at { not is_witness(i, episode, pages) }
  }

  decreases max(0, max(episode.first - at, at - episode.last))
  claim row_from(at, episode, pages) == ClearRow {}

  if at < episode.first { row_needs_a_witness(at + 1, episode, pages) }
  if at > episode.last { row_needs_a_witness(at - 1, episode, pages) }
}

proof fn one_witness_is_enough(episode: Episode, pages: [Evidence]) {
  require episode.last < pages.size and episode.usual_gap == 0 and episode.is_on_every_page(pages)
  claim every at in 0..pages.size {
    if (at < episode.first or at > episode.last) and is_nearest_strong_witness(at, episode, pages) {
      can_bound(at, episode, pages)
    }
  }

  (stretch, pattern) = (pages[episode.first..episode.last + 1], episode.pattern)
  prove every page in stretch {
    (spoiled_cells(page, episode) > 0) == (page.covered_cells(pattern) > 0)
  }

  prove every at in 0..pages.size {
    if (at < episode.first or at > episode.last) and is_nearest_strong_witness(at, episode, pages) {
      row_from(at, episode, pages) == ClearRow { pages: 1, cells: chances_at(at, episode, pages) }
    }
  } by {
    row_needs_a_witness(if at < episode.first { at + 1 } else { at - 1 }, episode, pages)
  }
}
