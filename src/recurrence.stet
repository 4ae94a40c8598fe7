// Faults that come and go. A sighting is a page where a line, a column or a pin stands out by
// itself, and sightings count together across far more clear pages than would end an episode.
// README.md gives the rule in a user's words.

import ./episode { Episode, Search }
import ./pattern { Evidence, Pattern }

// Sightings count together if at most this many pages that could have shown the fault lie between.
const max_gap = 200

// Extends and joins the episodes by their sightings, and adds the faults that only sightings show.
// The episodes of any one pattern have to be in order.
pub fn with_sightings(episodes: [Episode], pages: [Evidence], search: Search) -> List<Episode> {
  claim every fault in result {
    if fault.first < fault.last and fault.is_on_every_page(pages) { fault.usual_gap == 0 }
  }

  var by_pattern = episodes.group_by(found => found.pattern)
  for pattern, sightings in find_sightings(pages, search) {
    edit alike = by_pattern.get_or_insert(pattern, [])
    signs = Signs { episodes: alike, sightings: with_usual_gaps(sightings, pages) }
    alike = signs.faults(pages, search)
  }

  by_pattern.values().flat_map(alike => alike).map(fault => {
    if fault.usual_gap > 0 and shows_on_every_page(fault, pages) {
      Episode { ..fault, usual_gap: 0 }
    } else {
      fault
    }
  })
}

// Each sighting is an episode of one page.
fn find_sightings(pages: [Evidence], search: Search) -> Map<Pattern, List<Episode>> {
  var sightings = Map<Pattern, List<Episode>>()
  for at, page in pages {
    for pattern in search.sighted_on(page) {
      sightings.get_or_insert(pattern, []).push(Episode { pattern, first: at, last: at })
    }
  }

  sightings
}

// Gives each sighting the median gap of those that it counts together with.
fn with_usual_gaps(take sightings: List<Episode>, pages: [Evidence]) -> List<Episode> {
  gaps =
    List.filled_by(sightings.size - 1, at => gap_between(sightings[at], sightings[at + 1], pages))
  var start = 0
  for together in gaps.split_where(gap => gap > max_gap) {
    end = start + together.size + 1
    usual_gap = if together.is_empty() { 0 } else { together.sorted()[together.size / 2] }
    for edit sighting in sightings[start..end] { sighting.usual_gap = usual_gap }
    start = end
  }

  sightings
}

fn gap_between(earlier: Episode, later: Episode, pages: [Evidence]) -> Size {
  pages[earlier.last + 1..later.first].count(page => page.could_show(later.pattern))
}

// What's known of one pattern on one machine. Both lists are in order.
data Signs { episodes: List<Episode>, sightings: List<Episode> }

fn Signs.faults(self, pages: [Evidence], search: Search) -> List<Episode> {
  parts = (@episodes + @sightings).sorted_by(part => part.first)
  var faults = List<Episode>()
  for stretch in @pool_scant(join_unsplit(parts, pages), pages, search) {
    signs = @inside(stretch)
    if signs.are_enough(pages, search) and stands_out(stretch, pages, search) {
      faults.push(stretch)
    } else {
      // These were each found on their own, so they're faults whatever becomes of the stretch.
      faults.append(signs.episodes.map(found => signs.with_own_gap(found)))
    }
  }

  faults
}

// Stray errors now and then make a sighting, so one alone counts only if it's in an episode.
fn Signs.are_enough(self, pages: [Evidence], search: Search) -> Bool {
  if not @episodes.is_empty() { return true }
  @sightings.size > 1
    and episode.is_in_enough_text(
      @sightings[0].pattern,
      @sightings.map(sighting => pages[sighting.first]),
      search,
    )
}

// Joins neighboring stretches that are each too scant to be a fault. Their sightings still count
// together, or feed trouble that spoils two pages at a time would be split up and never reported.
fn Signs.pool_scant(
  self,
  stretches: [Episode],
  pages: [Evidence],
  search: Search,
) -> List<Episode> {
  var pooled = List<Episode>(), was_scant = false
  for stretch in stretches {
    is_scant = not @inside(stretch).are_enough(pages, search)
    if is_scant
        and was_scant
        and edit pooled.last() is some(pool)
        and gap_between(pool, stretch, pages) <= max_gap {
      pool = pool.joined(stretch)
    } else {
      pooled.push(stretch)
    }

    was_scant = is_scant
  }

  pooled
}

fn Signs.inside(self, stretch: Episode) -> Signs {
  Signs { episodes: beginning_in(stretch, @episodes), sightings: beginning_in(stretch, @sightings) }
}

fn beginning_in(stretch: Episode, parts: [Episode]) -> [Episode] {
  start = parts.partition_point(part => part.first < stretch.first)
  end = parts.partition_point(part => part.first <= stretch.last)
  parts[start..end]
}

fn Signs.with_own_gap(self, take found: Episode) -> Episode {
  for sighting in beginning_in(found, @sightings) { found = found.joined(sighting) }
  found
}

// `parts` are in the order of their first pages, and may overlap.
fn join_unsplit(parts: [Episode], pages: [Evidence]) -> List<Episode> {
  var stretches = List<Episode>()
  for part in parts {
    var current = part
    while stretches.last() is some(earlier) and not is_split(earlier, current, pages) {
      // Only a longer gap can undo the split that came before `earlier`.
      is_settled = current.usual_gap <= earlier.usual_gap
      current = earlier.joined(current)
      _ = stretches.pop()
      if is_settled { break }
    }

    stretches.push(current)
  }

  stretches
}

fn is_split(earlier: Episode, later: Episode, pages: [Evidence]) -> Bool {
  if later.first <= earlier.last { return false }
  if gap_between(earlier, later, pages) > max_gap { return true }

  needed = earlier.joined(later).least_clear_pages()
  var clear_pages = 0
  for page in pages[earlier.last + 1..later.first] {
    if not page.id.is_before(pages[later.first].id) or not page.could_show(later.pattern) {
      continue
    }

    clear_pages = if page.shows(later.pattern) { 0 } else { clear_pages + 1 }
    if clear_pages >= needed { return true }
  }

  false
}

// Such a fault doesn't come and go, even if only some of its pages are bad enough to be sightings.
// One page can't tell.
fn shows_on_every_page(fault: Episode, pages: [Evidence]) -> Bool {
  fault.first < fault.last
    and pages[fault.first..fault.last + 1].all(
      page => page.shows(fault.pattern) or not page.could_show(fault.pattern)
    )
}

// A pin that sticks for a line at a time makes sightings of every line sooner or later, so a place
// has to stand out over its whole stretch too. Pages that are bad all over would only drown it.
fn stands_out(stretch: Episode, pages: [Evidence], search: Search) -> Bool {
  if search is :pins { return true }
  telling = pages[stretch.first..stretch.last + 1].filter(
    page => not (page.shows(stretch.pattern)
      and search.is_bad_all_over(stretch.pattern.read([page])))
  )
  episode.stands_out(stretch.pattern.read(telling))
}
