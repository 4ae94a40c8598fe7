// What the proofs of the search for a bound need.

part of window

spec fn is_on(side: Side, at: Int, stretch: Stretch) -> Bool {
  if side is :earlier { at < stretch.first } else { at > stretch.last }
}

// Whether a position is on this side, at less than this distance.
spec fn is_nearer(side: Side, at: Int, distance: Int, stretch: Stretch) -> Bool {
  if side is :earlier {
    stretch.first - distance <= at < stretch.first
  } else {
    stretch.last < at <= stretch.last + distance
  }
}

// The row that ends at this distance. It's empty at -1, which is the stretch's own edge.
spec fn row_at(
  side: Side,
  distance: Int,
  stretch: Stretch,
  pages: [Evidence],
  ruined: Set<SheetId>,
) -> ClearRow {
  at = if side is :earlier { stretch.first - 1 - distance } else { stretch.last + 1 + distance }
  if 0 <= at < pages.size and stretch.last < pages.size {
    row_from(at, stretch, pages, ruined)
  } else {
    ClearRow {}
  }
}

spec fn Doubt.is_of(self, stretch: Stretch, spanned: [Evidence]) -> Bool {
  pattern = stretch.pattern
  @least_clear_pages == row_needed(stretch, spanned)
    and @pages.spoiled == spanned.count(page => spoiled_cells(page, stretch) > 0)
    and @pages.chances == spanned.count(page => page.covered_cells(pattern) > 0)
    and @cells.spoiled == spanned.sum(page => spoiled_cells(page, stretch))
    and @cells.chances == spanned.sum(page => damage.chances_on(page, stretch, spanned))
    and @damage.is_of(stretch, spanned)
}

spec fn Doubt.is_about(self, stretch: Stretch, pages: [Evidence]) -> Bool {
  stretch.last < pages.size and @is_of(stretch, pages[stretch.first..stretch.last + 1])
}

proof fn row_grows_by_one(
  side: Side,
  distance: Int,
  stretch: Stretch,
  pages: [Evidence],
  ruined: Set<SheetId>,
) {
  require stretch.last < pages.size and distance >= -1
  claim every further in distance..pages.size {
    row_at(side, further, stretch, pages, ruined).pages
      <= row_at(side, distance, stretch, pages, ruined).pages + further - distance
  }
}

spec fn every_bound_needs(
  needed: Int,
  stretch: Stretch,
  pages: [Evidence],
  ruined: Set<SheetId>,
) -> Bool {
  stretch.last < pages.size and every at in 0..pages.size {
    if can_bound(at, stretch, pages, ruined) {
      row_from(at, stretch, pages, ruined).pages >= needed
    }
  }
}

// No page from `distance` up to `end` is a bound, if the row is too short to be completed by then.
proof fn short_row_bounds_nothing(
  side: Side,
  distance: Int,
  end: Int,
  needed: Int,
  stretch: Stretch,
  pages: [Evidence],
  ruined: Set<SheetId>,
) {
  require stretch.last < pages.size and distance >= -1
  require every_bound_needs(needed, stretch, pages, ruined)
  require row_at(side, distance, stretch, pages, ruined).pages + end - distance <= needed
  claim every at in 0..pages.size {
    if is_nearer(side, at, end, stretch) and not is_nearer(side, at, distance, stretch) {
      not can_bound(at, stretch, pages, ruined)
    }
  }

  row_grows_by_one(side, distance, stretch, pages, ruined)
  prove every at in 0..pages.size {
    if is_on(side, at, stretch) {
      row_from(at, stretch, pages, ruined) == row_at(
        side,
        if side is :earlier { stretch.first - 1 - at } else { at - stretch.last - 1 },
        stretch,
        pages,
        ruined,
      )
    }
  }
}

proof fn row_needs_a_witness(at: Int, stretch: Stretch, pages: [Evidence], ruined: Set<SheetId>) {
  require 0 <= at < pages.size and stretch.last < pages.size
  require every i in 0..pages.size {
    if at <= i < stretch.first or stretch.last < i <= at {
      not is_witness(i, stretch, pages, ruined)
    }
  }

  decreases max(0, max(stretch.first - at, at - stretch.last))
  claim row_from(at, stretch, pages, ruined) == ClearRow {}

  if at < stretch.first { row_needs_a_witness(at + 1, stretch, pages, ruined) }
  if at > stretch.last { row_needs_a_witness(at - 1, stretch, pages, ruined) }
}

pub proof fn one_witness_is_enough(stretch: Stretch, pages: [Evidence], ruined: Set<SheetId>) {
  require stretch.last < pages.size and is_steady(stretch, pages)
  claim every at in 0..pages.size {
    if (at < stretch.first or at > stretch.last)
        and is_nearest_strong_witness(at, stretch, pages, ruined) {
      can_bound(at, stretch, pages, ruined)
    }
  }

  (spanned, pattern) = (pages[stretch.first..stretch.last + 1], stretch.pattern)
  prove every page in spanned {
    (spoiled_cells(page, stretch) > 0) == (page.covered_cells(pattern) > 0)
  }

  prove every at in 0..pages.size {
    if (at < stretch.first or at > stretch.last)
        and is_nearest_strong_witness(at, stretch, pages, ruined) {
      row_from(at, stretch, pages, ruined)
        == ClearRow { pages: 1, cells: chances_at(at, stretch, pages) }
    }
  } by {
    row_needs_a_witness(if at < stretch.first { at + 1 } else { at - 1 }, stretch, pages, ruined)
  }
}
