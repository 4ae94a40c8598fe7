// Which stretches of a machine's pages are the work of a fault that comes and goes, to judge by
// their streaks and sightings. README.md gives the rule in a user's words.

part recurrence_rule

import ./evidence { Evidence }
import ./leads { Leads, are_three_pages }
import ./pattern { Pattern }
import ./relapse { Relapses }
import ./search
import ./sighting { Group, Sighting, Sightings, are_groups_of, count_together, groups_of, max_gap }
import ./stretch { Stretch, are_rising }
import ./view { View }

// Extends and joins the streaks by their sightings, and adds the faults that only sightings show.
// The streaks of any one pattern have to be in order.
pub fn with_sightings(streaks: [Stretch], leads: Leads) -> List<Stretch> {
  claim every found in streaks { found.is_in_one_of(result) }

  // Rule 4: a sighting lies between a fault's first and last pages, unless the whole stretch that
  // it's joined to is too weak to be one.
  claim every signs in find_signs(streaks, leads.sightings) {
    every sighting in signs.sightings {
      sighting.is_in_one_of(result) or signs.are_too_weak_for(sighting, leads)
    }
  }

  var faults = List<Stretch>()
  all_signs = find_signs(streaks, leads.sightings)
  for at, signs in all_signs {
    invariant every done in all_signs[..at] {
      every found in done.streaks { found.is_in_one_of(faults) }
    }

    invariant every done in all_signs[..at] {
      every sighting in done.sightings {
        sighting.is_in_one_of(faults) or done.are_too_weak_for(sighting, leads)
      }
    }

    faults.append(if signs.sightings.is_empty() { signs.streaks } else { signs.faults(leads) })
  }

  faults
}

// Sorts the streaks and the sightings by their patterns.
fn find_signs(streaks: [Stretch], sightings: Sightings) -> List<Signs> {
  claim every found in streaks {
    any signs in result { signs.streaks.has(found) }
  }

  claim every pattern, alike in sightings {
    any signs in result { signs.pattern == pattern and signs.sightings == alike }
  }

  by_pattern = streaks.group_by(found => found.pattern)
  var patterns = Set.of(by_pattern.keys())
  patterns.extend(sightings.keys())
  patterns.keys().map(pattern => Signs {
    pattern,
    streaks: by_pattern.get(pattern) else [],
    sightings: sightings.get(pattern) else [],
  })
}

// What's known of one pattern on one machine.
data Signs { pattern: Pattern, streaks: List<Stretch>, sightings: List<Sighting> }
  where streaks.all(it => it.pattern == pattern)
    and sightings.all(it => it.pattern == pattern)
    and are_rising(streaks, it => it.first)
    and are_rising(sightings, it => it.at)

spec fn Signs.are_too_weak_for(self, sighting: Sighting, leads: Leads) -> Bool {
  any pool in @pool_scant(@stretches(leads.pages()), leads) {
    sighting.is_in(pool) and not @inside(pool).make_a_fault(pool, leads)
  }
}

fn Signs.faults(self, leads: Leads) -> List<Stretch> {
  claim every found in @streaks { found.is_in_one_of(result) }

  claim every sighting in @sightings {
    sighting.is_in_one_of(result) or @are_too_weak_for(sighting, leads)
  }

  // A stretch is reported whole or else is too weak.
  claim every pool in @pool_scant(@stretches(leads.pages()), leads) {
    result.has(pool) or not @inside(pool).make_a_fault(pool, leads)
  }

  // Rule 8: a trusted sighting is left out only if its stretch doesn't stand out, and a
  // ruined page never is.
  claim every at, sighting in @sightings {
    pools = @pool_scant(@stretches(leads.pages()), leads)
    sighting.is_in_one_of(pools) and every pool in pools {
      if sighting.is_in(pool) and @is_trusted(at, @judge(pools, leads).faults, leads) {
        result.has(pool)
          or (leads.search() is not :unexplained and not stands_out_overall(pool, leads))
      }
    }
  }

  stretches = @stretches(leads.pages())
  pools = @pool_scant(stretches, leads)
  prove every sighting in @sightings { sighting.is_in_one_of(pools) }
  verdict = @judge(pools, leads)
  split_off = @split_off(verdict, stretches, leads)
  prove every at, sighting in @sightings {
    every pool in pools {
      if sighting.is_in(pool) and @is_trusted(at, verdict.faults, leads) {
        verdict.faults.has(pool) or split_off.has(pool) or not stands_out_overall(pool, leads)
      }
    }
  }

  in_order(verdict.faults, split_off)
}

fn in_order(these: [Stretch], those: [Stretch]) -> List<Stretch> {
  claim every part in these { result.has(part) }
  claim every part in those { result.has(part) }

  (these + those).sorted_by(part => part.first)
}

// The faults that are made of rejected sightings, because those are trusted.
fn Signs.split_off(self, verdict: Verdict, stretches: [Stretch], leads: Leads) -> List<Stretch> {
  proved require are_rising(stretches, it => it.first)
  claim every at, sighting in @sightings {
    every pool in verdict.rejected {
      if sighting.is_in(pool) and @is_trusted(at, verdict.faults, leads) {
        result.has(pool) or not stands_out_overall(pool, leads)
      }
    }
  }

  if leads.search() is :pins or verdict.rejected.is_empty() { return [] }
  trusted = @trusted_sightings(verdict.faults, leads)
  var faults = List<Stretch>()
  for next, pool in verdict.rejected {
    invariant every done in verdict.rejected[..next] {
      every sighting in @sightings {
        if sighting.is_in(done) and trusted.has(sighting.at) {
          faults.has(done) or not stands_out_overall(done, leads)
        }
      }
    }

    if @inside(pool).sightings.any(it => trusted.has(it.at)) {
      faults.append(parts_that_stand_out(pool, stretches, leads))
    }
  }

  faults
}

// The faults that stand on their own, and the stretches of sightings that don't.
data Verdict { faults: List<Stretch> = [], rejected: List<Stretch> = [] }

fn Signs.judge(self, stretches: [Stretch], leads: Leads) -> Verdict {
  claim every found in @streaks {
    if found.is_in_one_of(stretches) { found.is_in_one_of(result.faults) }
  }

  claim every stretch in stretches {
    result.faults.has(stretch) or not @inside(stretch).make_a_fault(stretch, leads)
  }

  claim every stretch in stretches {
    result.faults.has(stretch)
      or result.rejected.has(stretch)
      or not stands_out_overall(stretch, leads)
  }

  var verdict = Verdict {}
  for stretch in stretches {
    signs = @inside(stretch)
    if signs.make_a_fault(stretch, leads) {
      verdict.faults.push(stretch)
    } else if signs.streaks.is_empty() {
      verdict.rejected.push(stretch)
    } else {
      // These were each found on their own, so they're faults whatever becomes of the stretch.
      verdict.faults.append(signs.streaks.map(found => signs.with_own_gap(found)))
    }
  }

  verdict
}

// The positions of the sightings that are never too few, since they count together with one that's
// part of a fault. Three ruined pages are enough too, even if a slighter fault comes between them.
fn Signs.trusted_sightings(self, faults: [Stretch], leads: Leads) -> Set<Size> {
  claim every at, sighting in @sightings {
    if @is_trusted(at, faults, leads) { result.has(sighting.at) }
  }

  reported = @positions_in(faults)
  var trusted = Set<Size>()
  groups = groups_of(@sightings, leads.pages())
  for next, group in groups {
    invariant every done in groups[..next] {
      every at in done.start..done.end {
        at < @sightings.size
          and if @gives_reason(done.start, done.end, faults, leads) {
            trusted.has(@sightings[at].at)
          }
      }
    }

    together = @sightings[group.start..group.end]
    is_trusted = together.any(it => reported.has(it.at))
      or (leads.search() is :unexplained and are_on_enough_pages(together, leads))
    prove if @gives_reason(group.start, group.end, faults, leads) { is_trusted }
    if is_trusted { trusted.add_all(positions_of(together)) }
  }

  prove every at in 0..@sightings.size {
    if @is_trusted(at, faults, leads) {
      any group in groups {
        group.start <= at < group.end and @gives_reason(group.start, group.end, faults, leads)
      }
    }
  } by {
    trust_is_in_a_group(self, at, groups, faults, leads)
  }

  trusted
}

fn Signs.positions_in(self, faults: [Stretch]) -> Set<Size> {
  claim every sighting in @sightings {
    if sighting.is_in_one_of(faults) { result.has(sighting.at) }
  }

  var positions = Set<Size>()
  for fault in faults {
    positions.add_all(positions_of(fault.select(@sightings, it => it.at)))
  }

  positions
}

fn positions_of(sightings: [Sighting]) -> Set<Size> {
  claim every sighting in sightings { result.has(sighting.at) }

  Set.of(sightings.map(sighting => sighting.at))
}

// Stray errors can drown a long pool, and then its stretches are judged apart. Otherwise a second
// sighting would hide the first.
fn parts_that_stand_out(pool: Stretch, stretches: [Stretch], leads: Leads) -> List<Stretch> {
  proved require are_rising(stretches, it => it.first)
  claim result.has(pool) or not stands_out_overall(pool, leads)

  if stands_out_overall(pool, leads) { return [pool] }
  pool.select(stretches, it => it.first).filter(stretch => stands_out_overall(stretch, leads))
}

// The streaks and sightings, joined into the stretches that may each be one fault.
fn Signs.stretches(self, pages: [Evidence]) -> List<Stretch> {
  claim every found in @streaks { found.is_in_one_of(result) }
  claim every sighting in @sightings { sighting.is_in_one_of(result) }
  claim are_rising(result, it => it.first)
    and every stretch in result { stretch.pattern == @pattern }

  join_unsplit(in_order(@streaks, @sightings.map(it => it.as_stretch())), pages)
}

// A relapse is of a cause that's known already, so it needs no other sightings, and nothing can
// drown it.
fn Signs.make_a_fault(self, stretch: Stretch, leads: Leads) -> Bool {
  leads.relapses.has_any_in(stretch) or (@are_enough(leads) and stands_out_overall(stretch, leads))
}

// Stray errors now and then make a sighting, so one alone counts only if it's in a streak.
fn Signs.are_enough(self, leads: Leads) -> Bool {
  not @streaks.is_empty() or are_on_enough_pages(@sightings, leads)
}

fn are_on_enough_pages(sightings: [Sighting], leads: Leads) -> Bool {
  claim result
    or not (are_on_three_pages(sightings, 0, sightings.size, leads.pages())
      and every it in sightings { it.pattern == sightings[0].pattern })

  sightings.size > 1 and leads.is_on_enough_pages(sightings[0].pattern, sightings.map(it => it.at))
}

// Joins neighboring stretches that are each too scant to be a fault. Their sightings still count
// together, or feed trouble that spoils two pages at a time would be split up and never reported.
fn Signs.pool_scant(self, stretches: [Stretch], leads: Leads) -> List<Stretch> {
  proved require every stretch in stretches { stretch.pattern == @pattern }
  claim every stretch in stretches { stretch.is_in_one_of(result) }

  var pooled = List<Stretch>(), was_scant = false
  for stretch in stretches {
    invariant every pool in pooled { pool.pattern == @pattern }

    is_scant = not @inside(stretch).are_enough(leads)
    if is_scant
        and was_scant
        and edit pooled.last() is some(pool)
        and pool.gap_to(stretch, leads.pages()) <= max_gap {
      pool = pool.joined(stretch)
    } else {
      pooled.push(stretch)
    }

    was_scant = is_scant
  }

  pooled
}

fn Signs.inside(self, stretch: Stretch) -> Signs {
  claim result.pattern == @pattern
  claim every found in @streaks {
    if stretch.takes_in(found) { result.streaks.has(found) }
  }

  claim every sighting in @sightings {
    if sighting.is_in(stretch) { result.sightings.has(sighting) }
  }

  Signs {
    pattern: @pattern,
    streaks: stretch.select(@streaks, it => it.first),
    sightings: stretch.select(@sightings, it => it.at),
  }
}

fn Signs.with_own_gap(self, take found: Stretch) -> Stretch {
  claim result.takes_in(old found)

  for sighting in found.select(@sightings, it => it.at) {
    found = found.joined(sighting.as_stretch())
  }

  found
}

// Whether there's reason to take these for separate faults, by README.md's rule.
spec fn are_apart(earlier: Stretch, later: Stretch, pages: [Evidence]) -> Bool {
  if not (earlier.last < later.first <= pages.size) { return false }
  between = pages[earlier.last + 1..later.first]
  between.count(page => page.could_show(later.pattern)) > 200
    or between.count(
      page => page.could_show(later.pattern)
        and not (earlier.shows_on(page) and later.shows_on(page))
    ) >= max(1, 10 * max(earlier.usual_gap, later.usual_gap))
}

// `parts` may overlap.
fn join_unsplit(parts: [Stretch], pages: [Evidence]) -> List<Stretch> {
  proved require every j in 0..parts.size {
    every i in 0..j {
      parts[i].first <= parts[j].first and parts[i].pattern == parts[j].pattern
    }
  }

  claim every stretch in result { parts.size > 0 and stretch.pattern == parts[0].pattern }
  claim every part in parts {
    any stretch in result {
      stretch.takes_in(part) and stretch.usual_gap >= part.usual_gap
    }
  }

  // So the claim above isn't met by leaving each sighting on its own.
  claim every at in 1..result.size { are_apart(result[at - 1], result[at], pages) }

  var stretches = List<Stretch>()
  for next, part in parts {
    invariant every done in parts[..next] {
      any stretch in stretches {
        stretch.takes_in(done) and stretch.usual_gap >= done.usual_gap
      }
    }

    join_last(edit stretches, part, pages)
  }

  stretches
}

// Adds a part, and joins it to the stretches before it that it isn't split from.
fn join_last(edit stretches: List<Stretch>, part: Stretch, pages: [Evidence]) {
  proved require every stretch in stretches {
    stretch.pattern == part.pattern and stretch.first <= part.first
  }

  proved require every at in 1..stretches.size {
    are_apart(stretches[at - 1], stretches[at], pages)
  }

  claim every stretch in stretches {
    stretch.pattern == part.pattern and stretch.first <= part.first
  }

  claim every at in 1..stretches.size { are_apart(stretches[at - 1], stretches[at], pages) }
  claim stretches.last() is some(joined)
    and joined.takes_in(part)
    and joined.usual_gap >= part.usual_gap
  claim stretches.size > 0 and every at, was in old stretches {
    now = stretches[min(at, stretches.size - 1)]
    now.takes_in(was) and now.usual_gap >= was.usual_gap
  }

  var current = part
  while stretches.last() is some(earlier) and not is_split(earlier, current, pages) {
    invariant stretches.size <= (old stretches).size
      and stretches == (old stretches)[..stretches.size]
    invariant stretches.is_empty() or stretches[stretches.size - 1].first <= current.first

    // Whatever has been taken off the list is part of `current`.
    invariant every at in stretches.size..(old stretches).size {
      current.takes_in((old stretches)[at]) and current.usual_gap >= (old stretches)[at].usual_gap
    }

    // Only a longer gap can undo the split that came before `earlier`.
    is_settled = current.usual_gap <= earlier.usual_gap
    current = earlier.joined(current)
    _ = stretches.pop()
    if is_settled { break }
  }

  stretches.push(current)
}

fn is_split(earlier: Stretch, later: Stretch, pages: [Evidence]) -> Bool {
  proved require earlier.pattern == later.pattern
  claim if result { are_apart(earlier, later, pages) }

  if later.first <= earlier.last { return false }
  if earlier.gap_to(later, pages) > max_gap { return true }

  both = earlier.joined(later)
  var clear_pages = 0
  between = pages[earlier.last + 1..later.first]
  for at, page in between {
    invariant 0
      <= clear_pages
      <= between[..at].count(
        it => it.could_show(later.pattern) and not (earlier.shows_on(it) and later.shows_on(it))
      )

    if not page.id.is_before(pages[later.first].id) or not page.could_show(later.pattern) {
      continue
    }

    clear_pages = if both.shows_on(page) { 0 } else { clear_pages + 1 }
    if clear_pages >= both.least_clear_pages() { return true }
  }

  false
}

// A pin that sticks for a line at a time makes sightings of every line sooner or later, so a place
// has to stand out over its whole stretch too. Bad pages would drown it, so it's read without them:
// first without those that are bad there and all over, and failing that, without all with ruinous
// errors.
fn stands_out_overall(stretch: Stretch, leads: Leads) -> Bool {
  claim if leads.search() is :unexplained { result }

  if leads.search() is :pins | :unexplained { return true }
  view = leads.view
  (place, spanned) = (stretch.pattern, stretch.positions())
  legible = spanned.filter(at => not view.is_bad_all_over(at, place))
  if view.read(place, legible).is_significant() { return true }

  // What's left then needs enough sightings of its own, or pages that lose a few lines at random
  // would be blamed on each of those.
  intact = spanned.filter(at => not leads.pages()[at].has_ruinous_errors())
  intact.size < spanned.size
    and view.read(place, intact).is_significant()
    and leads.is_on_enough_pages(place, intact.filter(at => view.stands_out_on(at, place)))
}
