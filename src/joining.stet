// The four ways in which a pattern's stretches are joined, in the order that they're used. None
// splits what an earlier one joined, and each mends another kind of break.
//
// 1. `join_streaks` joins streaks, however far apart, unless a page between them could be the later
//    one's bound. A streak can end at a page that clears nothing. This is first, so that it weighs
//    luck by the streak's own pages, before sightings have lengthened it.
// 2. `join_recurring` joins those and the sightings, unless 200 pages lie between two, or ten usual
//    gaps of clear pages. It's for faults that come and go, and doesn't weigh luck.
// 3. `pool_scant` pools what step 2 left in pieces that are each too scant to be a fault. Only a
//    pool can come apart again, when recurrence.stet judges it.
// 4. `join_across_ruins` joins the accepted stretches that only ruined pages part. It has to wait
//    until all the searches are done, since only then is it known which pages those are.

import ./evidence { Evidence, are_in_order }
import ./sheet { SheetId }
import ./sighting { Sighting, Sightings, max_gap }
import ./stretch { Stretch, are_rising }
import ./window

type InPageOrder = List<Sighting> where are_rising(it, sighting => sighting.at)

// Step 1. Two streaks of a pattern are joined unless the machine was shown to be clear in between.
// Stray errors don't spoil that if a sighting in either, or between them, ignores those.
pub fn join_streaks(streaks: [Stretch], sightings: Sightings, pages: [Evidence]) -> List<Stretch> {
  proved require are_in_order(pages)
  claim every found in streaks { found.is_in_one_of(result) }

  var joined = List<Stretch>()
  by_pattern = streaks.group_by(found => found.pattern)
  for pattern, alike in by_pattern {
    invariant every found in streaks { _rest.has(found.pattern) or found.is_in_one_of(joined) }

    spec earlier = joined

    // allow(slow-guard): it runs once for each pattern, on a list that was just filtered.
    lenient: InPageOrder =
      (sightings.get(pattern) else []).filter(sighting => sighting.ignores_strays())
    var current = alike[0]
    for at, next in alike[1..] {
      invariant current.pattern == pattern
      invariant joined.size >= earlier.size
        and every i in 0..earlier.size { joined[i] == earlier[i] }
      invariant every i in 0..at + 1 { current.takes_in(alike[i]) or alike[i].is_in_one_of(joined) }

      ignores_strays = not current.joined(next).select(lenient, it => it.at).is_empty()
      if is_clear_between(current, Stretch { ..next, ignores_strays }, pages) {
        joined.push(current)
        current = next
      } else {
        current = current.joined(next)
      }
    }

    joined.push(current)
  }

  joined
}

fn is_clear_between(earlier: Stretch, later: Stretch, pages: [Evidence]) -> Bool {
  proved require are_in_order(pages)

  start = earlier.last + 1
  shifted = Stretch { ..later, first: later.first - start, last: later.last - start }
  no_ruins = Set<SheetId>()  // Step 4 allows for those.
  window.window_of(shifted, pages[start..later.last + 1], no_ruins).clear_before is not none
}

// Whether there's reason to take these for separate faults, by README.md's rule.
spec fn are_apart(earlier: Stretch, later: Stretch, pages: [Evidence]) -> Bool {
  if not (earlier.last < later.first <= pages.size) { return false }
  between = pages[earlier.last + 1..later.first]
  between.count(page => page.could_show(later.pattern)) > 200
    or between.count(
      page => page.could_show(later.pattern)
        and not (earlier.shows_on(page) and later.shows_on(page))
    ) >= max(1, 10 * max(earlier.usual_gap, later.usual_gap))
}

// Step 2. `parts` are one pattern's streaks and sightings, which may overlap.
pub fn join_recurring(parts: [Stretch], pages: [Evidence]) -> List<Stretch> {
  proved require every j in 0..parts.size {
    every i in 0..j {
      parts[i].first <= parts[j].first and parts[i].pattern == parts[j].pattern
    }
  }

  claim every stretch in result { parts.size > 0 and stretch.pattern == parts[0].pattern }
  claim every part in parts {
    any stretch in result {
      stretch.takes_in(part) and stretch.usual_gap >= part.usual_gap
    }
  }

  // So the claim above isn't met by leaving each sighting on its own.
  claim every at in 1..result.size { are_apart(result[at - 1], result[at], pages) }

  var stretches = List<Stretch>()
  for next, part in parts {
    invariant every done in parts[..next] {
      any stretch in stretches {
        stretch.takes_in(done) and stretch.usual_gap >= done.usual_gap
      }
    }

    join_last(edit stretches, part, pages)
  }

  stretches
}

// Adds a part, and joins it to the stretches before it that it isn't split from.
fn join_last(edit stretches: List<Stretch>, part: Stretch, pages: [Evidence]) {
  proved require every stretch in stretches {
    stretch.pattern == part.pattern and stretch.first <= part.first
  }

  proved require every at in 1..stretches.size {
    are_apart(stretches[at - 1], stretches[at], pages)
  }

  claim every stretch in stretches {
    stretch.pattern == part.pattern and stretch.first <= part.first
  }

  claim every at in 1..stretches.size { are_apart(stretches[at - 1], stretches[at], pages) }
  claim stretches.last() is some(joined)
    and joined.takes_in(part)
    and joined.usual_gap >= part.usual_gap
  claim stretches.size > 0 and every at, was in old stretches {
    now = stretches[min(at, stretches.size - 1)]
    now.takes_in(was) and now.usual_gap >= was.usual_gap
  }

  var current = part
  while stretches.last() is some(earlier) and not is_split(earlier, current, pages) {
    invariant stretches.size <= (old stretches).size
      and stretches == (old stretches)[..stretches.size]
    invariant stretches.is_empty() or stretches[stretches.size - 1].first <= current.first

    // Whatever has been taken off the list is part of `current`.
    invariant every at in stretches.size..(old stretches).size {
      current.takes_in((old stretches)[at]) and current.usual_gap >= (old stretches)[at].usual_gap
    }

    // Only a longer gap can undo the split that came before `earlier`.
    is_settled = current.usual_gap <= earlier.usual_gap
    current = earlier.joined(current)
    _ = stretches.pop()
    if is_settled { break }
  }

  stretches.push(current)
}

fn is_split(earlier: Stretch, later: Stretch, pages: [Evidence]) -> Bool {
  proved require earlier.pattern == later.pattern
  claim if result { are_apart(earlier, later, pages) }

  if later.first <= earlier.last { return false }
  if earlier.gap_to(later, pages) > max_gap { return true }

  both = earlier.joined(later)
  var clear_pages = 0
  between = pages[earlier.last + 1..later.first]
  for at, page in between {
    invariant 0
      <= clear_pages
      <= between[..at].count(
        it => it.could_show(later.pattern) and not (earlier.shows_on(it) and later.shows_on(it))
      )

    if not page.id.is_before(pages[later.first].id) or not page.could_show(later.pattern) {
      continue
    }

    clear_pages = if both.shows_on(page) { 0 } else { clear_pages + 1 }
    if clear_pages >= both.least_clear_pages() { return true }
  }

  false
}

// What's judged as one: a single stretch, or neighboring ones that are each too scant. `whole`
// spans its `parts`.
pub data Pool { whole: Stretch, parts: List<Stretch> }

// Step 3. Scant stretches' sightings still count together, or feed trouble that spoils two pages at
// a time would be split up and never reported.
pub fn pool_scant(
  stretches: [Stretch],
  pages: [Evidence],
  is_scant: fn(Stretch) -> Bool,
) -> List<Pool> {
  proved require every stretch in stretches { stretch.pattern == stretches[0].pattern }
  claim every stretch in stretches {
    any pool in result { pool.whole.takes_in(stretch) }
  }

  var pools = List<Pool>(), was_scant = false
  for stretch in stretches {
    invariant every pool in pools { pool.whole.pattern == stretches[0].pattern }

    is_next_scant = is_scant(stretch)
    if is_next_scant
        and was_scant
        and edit pools.last() is some(pool)
        and pool.whole.gap_to(stretch, pages) <= max_gap {
      pool.whole = pool.whole.joined(stretch)
      pool.parts.push(stretch)
    } else {
      pools.push(Pool { whole: stretch, parts: [stretch] })
    }

    was_scant = is_next_scant
  }

  pools
}

// Step 4. The stretches of any one pattern have to come together, and in order.
pub fn join_across_ruins(
  stretches: [Stretch],
  pages: [Evidence],
  ruined: Set<SheetId>,
) -> List<Stretch> {
  claim every found in stretches { found.is_in_one_of(result) }

  var joined = List<Stretch>()
  for next in stretches {
    if edit joined.last() is some(earlier) and are_parted_by_ruins(earlier, next, pages, ruined) {
      earlier = earlier.joined(next)
    } else {
      joined.push(next)
    }
  }

  joined
}

fn are_parted_by_ruins(
  earlier: Stretch,
  later: Stretch,
  pages: [Evidence],
  ruined: Set<SheetId>,
) -> Bool {
  if earlier.pattern != later.pattern or earlier.last >= later.first { return false }
  between = pages[earlier.last + 1..later.first]
  between.all(page => ruined.has(page.id) or not page.could_show(later.pattern))
    and between.any(page => ruined.has(page.id))
}
