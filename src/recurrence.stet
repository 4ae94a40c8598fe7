// Which stretches of a machine's pages a search accepts as a fault's work, to judge by their
// streaks and sightings. README.md gives the rules in a user's words.

part recurrence_rule

import ./evidence { Evidence, are_in_order }
import ./joining { Pool }
import ./leads { Leads, are_three_pages }
import ./pattern { Pattern }
import ./sighting { Group, Sighting, Sightings, are_groups_of, count_together, groups_of }
import ./streak
import ./stretch { Stretch, are_rising }

// The stretches of any one pattern come together, and in order.
pub fn find_stretches(leads: Leads) -> List<Stretch> {
  proved require are_in_order(leads.pages())

  streaks = joining.join_streaks(streak.find_streaks(leads), leads.sightings, leads.pages())
  with_sightings(streaks, leads)
}

// Extends and joins the streaks by their sightings, and adds the stretches that only sightings
// show. The streaks of any one pattern have to be in order.
fn with_sightings(streaks: [Stretch], leads: Leads) -> List<Stretch> {
  claim every found in streaks { found.is_in_one_of(result) }

  // Rule 4: a sighting lies in an accepted stretch, unless its whole pool is too weak.
  claim every signs in find_signs(streaks, leads.sightings) {
    every sighting in signs.sightings {
      sighting.is_in_one_of(result) or signs.are_too_weak_for(sighting, leads)
    }
  }

  var accepted = List<Stretch>()
  all_signs = find_signs(streaks, leads.sightings)
  for at, signs in all_signs {
    invariant every done in all_signs[..at] {
      every found in done.streaks { found.is_in_one_of(accepted) }
    }

    invariant every done in all_signs[..at] {
      every sighting in done.sightings {
        sighting.is_in_one_of(accepted) or done.are_too_weak_for(sighting, leads)
      }
    }

    accepted.append(if signs.sightings.is_empty() { signs.streaks } else { signs.accepted(leads) })
  }

  accepted
}

// Sorts the streaks and the sightings by their patterns.
fn find_signs(streaks: [Stretch], sightings: Sightings) -> List<Signs> {
  claim every found in streaks {
    any signs in result { signs.streaks.has(found) }
  }

  claim every pattern, alike in sightings {
    any signs in result { signs.pattern == pattern and signs.sightings == alike }
  }

  by_pattern = streaks.group_by(found => found.pattern)
  var patterns = Set.of(by_pattern.keys())
  patterns.extend(sightings.keys())
  patterns.keys().map(pattern => Signs {
    pattern,
    streaks: by_pattern.get(pattern) else [],
    sightings: sightings.get(pattern) else [],
  })
}

// What's known of one pattern on one machine.
data Signs { pattern: Pattern, streaks: List<Stretch>, sightings: List<Sighting> }
  where streaks.all(it => it.pattern == pattern)
    and sightings.all(it => it.pattern == pattern)
    and are_rising(streaks, it => it.first)
    and are_rising(sightings, it => it.at)

spec fn Signs.are_too_weak_for(self, sighting: Sighting, leads: Leads) -> Bool {
  any pool in @pools(leads) {
    sighting.is_in(pool.whole) and not @inside(pool.whole).bear_out(pool.whole, leads)
  }
}

fn Signs.accepted(self, leads: Leads) -> List<Stretch> {
  claim every found in @streaks { found.is_in_one_of(result) }

  claim every sighting in @sightings {
    sighting.is_in_one_of(result) or @are_too_weak_for(sighting, leads)
  }

  // A pool is accepted whole or else is too weak.
  claim every pool in @pools(leads) {
    result.has(pool.whole) or not @inside(pool.whole).bear_out(pool.whole, leads)
  }

  // Rule 8: a trusted sighting is left out only if its pool doesn't stand out, and a ruined page
  // never is.
  claim every at, sighting in @sightings {
    pools = @pools(leads)
    (any pool in pools { sighting.is_in(pool.whole) }) and every pool in pools {
      if sighting.is_in(pool.whole) and @is_trusted(at, @judge(pools, leads).accepted, leads) {
        result.has(pool.whole)
          or (leads.search() is not :unexplained and not stands_out_overall(pool.whole, leads))
      }
    }
  }

  pools = @pools(leads)
  verdict = @judge(pools, leads)
  split_off = @split_off(verdict, leads)
  prove every at, sighting in @sightings {
    every pool in pools {
      if sighting.is_in(pool.whole) and @is_trusted(at, verdict.accepted, leads) {
        verdict.accepted.has(pool.whole)
          or split_off.has(pool.whole)
          or not stands_out_overall(pool.whole, leads)
      }
    }
  }

  in_order(verdict.accepted, split_off)
}

// The streaks and sightings, joined into what may each be one fault's work.
fn Signs.pools(self, leads: Leads) -> List<Pool> {
  claim every found in @streaks {
    any pool in result { pool.whole.takes_in(found) }
  }

  claim every sighting in @sightings {
    any pool in result { sighting.is_in(pool.whole) }
  }

  parts = in_order(@streaks, @sightings.map(it => it.as_stretch()))
  stretches = joining.join_recurring(parts, leads.pages())
  joining.pool_scant(stretches, leads.pages(), stretch => not @inside(stretch).are_enough(leads))
}

fn in_order(these: [Stretch], those: [Stretch]) -> List<Stretch> {
  claim every part in these { result.has(part) }
  claim every part in those { result.has(part) }

  (these + those).sorted_by(part => part.first)
}

// The stretches that stand on their own, and the pools of sightings that don't.
data Verdict { accepted: List<Stretch> = [], rejected: List<Pool> = [] }

fn Signs.judge(self, pools: [Pool], leads: Leads) -> Verdict {
  claim every found in @streaks {
    if any pool in pools { pool.whole.takes_in(found) } { found.is_in_one_of(result.accepted) }
  }

  claim every pool in pools {
    result.accepted.has(pool.whole) or not @inside(pool.whole).bear_out(pool.whole, leads)
  }

  claim every pool in pools {
    result.accepted.has(pool.whole)
      or result.rejected.has(pool)
      or not stands_out_overall(pool.whole, leads)
  }

  var verdict = Verdict {}
  for pool in pools {
    signs = @inside(pool.whole)
    if signs.bear_out(pool.whole, leads) {
      verdict.accepted.push(pool.whole)
    } else if signs.streaks.is_empty() {
      verdict.rejected.push(pool)
    } else {
      // These were each found on their own, so they're accepted whatever becomes of the pool.
      verdict.accepted.append(signs.streaks.map(found => signs.with_own_gap(found)))
    }
  }

  verdict
}

// What's accepted of the rejected pools after all, because their sightings are trusted.
fn Signs.split_off(self, verdict: Verdict, leads: Leads) -> List<Stretch> {
  claim every at, sighting in @sightings {
    every pool in verdict.rejected {
      if sighting.is_in(pool.whole) and @is_trusted(at, verdict.accepted, leads) {
        result.has(pool.whole) or not stands_out_overall(pool.whole, leads)
      }
    }
  }

  if leads.search() is :pins or verdict.rejected.is_empty() { return [] }
  trusted = @trusted_sightings(verdict.accepted, leads)
  var kept = List<Stretch>()
  for next, pool in verdict.rejected {
    invariant every done in verdict.rejected[..next] {
      every sighting in @sightings {
        if sighting.is_in(done.whole) and trusted.has(sighting.at) {
          kept.has(done.whole) or not stands_out_overall(done.whole, leads)
        }
      }
    }

    if @inside(pool.whole).sightings.any(it => trusted.has(it.at)) {
      kept.append(parts_that_stand_out(pool, leads))
    }
  }

  kept
}

// The positions of the sightings that are never too few, since they count together with one that's
// in an accepted stretch. Three ruined pages are enough too, even if a slighter fault comes between
// them.
fn Signs.trusted_sightings(self, accepted: [Stretch], leads: Leads) -> Set<Size> {
  claim every at, sighting in @sightings {
    if @is_trusted(at, accepted, leads) { result.has(sighting.at) }
  }

  reported = @positions_in(accepted)
  var trusted = Set<Size>()
  groups = groups_of(@sightings, leads.pages())
  for next, group in groups {
    invariant every done in groups[..next] {
      every at in done.start..done.end {
        at < @sightings.size
          and if @gives_reason(done.start, done.end, accepted, leads) {
            trusted.has(@sightings[at].at)
          }
      }
    }

    together = @sightings[group.start..group.end]
    is_trusted = together.any(it => reported.has(it.at))
      or (leads.search() is :unexplained and are_on_enough_pages(together, leads))
    prove if @gives_reason(group.start, group.end, accepted, leads) { is_trusted }
    if is_trusted { trusted.add_all(positions_of(together)) }
  }

  prove every at in 0..@sightings.size {
    if @is_trusted(at, accepted, leads) {
      any group in groups {
        group.start <= at < group.end and @gives_reason(group.start, group.end, accepted, leads)
      }
    }
  } by {
    trust_is_in_a_group(self, at, groups, accepted, leads)
  }

  trusted
}

fn Signs.positions_in(self, accepted: [Stretch]) -> Set<Size> {
  claim every sighting in @sightings {
    if sighting.is_in_one_of(accepted) { result.has(sighting.at) }
  }

  var positions = Set<Size>()
  for stretch in accepted {
    positions.add_all(positions_of(stretch.select(@sightings, it => it.at)))
  }

  positions
}

fn positions_of(sightings: [Sighting]) -> Set<Size> {
  claim every sighting in sightings { result.has(sighting.at) }

  Set.of(sightings.map(sighting => sighting.at))
}

// Stray errors can drown a long pool, and then its stretches are judged apart. Otherwise a second
// sighting would hide the first.
fn parts_that_stand_out(pool: Pool, leads: Leads) -> List<Stretch> {
  claim result.has(pool.whole) or not stands_out_overall(pool.whole, leads)

  if stands_out_overall(pool.whole, leads) { return [pool.whole] }
  pool.parts.filter(part => stands_out_overall(part, leads))
}

// Whether the signs inside a stretch are enough to accept it. A relapse is of a cause that's known
// already, so it needs no other sightings, and nothing can drown it.
fn Signs.bear_out(self, stretch: Stretch, leads: Leads) -> Bool {
  leads.relapses.has_any_in(stretch) or (@are_enough(leads) and stands_out_overall(stretch, leads))
}

// Stray errors now and then make a sighting, so one alone counts only if it's in a streak.
fn Signs.are_enough(self, leads: Leads) -> Bool {
  not @streaks.is_empty() or are_on_enough_pages(@sightings, leads)
}

fn are_on_enough_pages(sightings: [Sighting], leads: Leads) -> Bool {
  claim result
    or not (are_on_three_pages(sightings, 0, sightings.size, leads.pages())
      and every it in sightings { it.pattern == sightings[0].pattern })

  sightings.size > 1 and leads.is_on_enough_pages(sightings[0].pattern, sightings.map(it => it.at))
}

fn Signs.inside(self, stretch: Stretch) -> Signs {
  claim result.pattern == @pattern
  claim every found in @streaks {
    if stretch.takes_in(found) { result.streaks.has(found) }
  }

  claim every sighting in @sightings {
    if sighting.is_in(stretch) { result.sightings.has(sighting) }
  }

  Signs {
    pattern: @pattern,
    streaks: stretch.select(@streaks, it => it.first),
    sightings: stretch.select(@sightings, it => it.at),
  }
}

fn Signs.with_own_gap(self, take found: Stretch) -> Stretch {
  claim result.takes_in(old found)

  for sighting in found.select(@sightings, it => it.at) {
    found = found.joined(sighting.as_stretch())
  }

  found
}

// A pin that sticks for a line at a time makes sightings of every line sooner or later, so a place
// has to stand out over its whole stretch too. Bad pages would drown it, so it's read without them:
// first without those that are bad there and all over, and then without any with ruinous errors.
fn stands_out_overall(stretch: Stretch, leads: Leads) -> Bool {
  claim if leads.search() is :unexplained { result }

  if leads.search() is :pins | :unexplained { return true }
  view = leads.view
  (place, spanned) = (stretch.pattern, stretch.positions())
  legible = spanned.filter(at => not view.is_bad_all_over(at, place))
  if view.read(place, legible).is_significant() { return true }

  // What's left then needs enough sightings of its own, or pages that lose a few lines at random
  // would be blamed on each of those.
  intact = spanned.filter(at => not leads.pages()[at].has_ruinous_errors())
  intact.size < spanned.size
    and view.read(place, intact).is_significant()
    and leads.is_on_enough_pages(place, intact.filter(at => view.stands_out_on(at, place)))
}
