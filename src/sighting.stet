// A sighting is a page where a line, a column or a pin stands out by itself, or that's a relapse,
// or ruined. Sightings count together across far more clear pages than would end a streak.
// README.md gives the rule in a user's words.

import ./evidence { Evidence }
import ./pattern { Pattern }
import ./relapse { Relapses }
import ./stretch { Stretch }
import ./view { View }

// Sightings count together if at most this many pages that could have shown the fault lie between.
pub const max_gap = 200

// `at` is its page's position, and `usual_gap` is that of its group.
pub data Sighting { pattern: Pattern, at: Size, usual_gap: Size = 0 }

// Any wrong cell at all would look like the work of ruined pages that come and go.
pub fn Sighting.ignores_strays(self) -> Bool { @pattern is :unexplained and @usual_gap > 0 }

pub fn Sighting.as_stretch(self) -> Stretch {
  Stretch {
    pattern: @pattern,
    first: @at,
    last: @at,
    usual_gap: @usual_gap,
    ignores_strays: @ignores_strays(),
  }
}

pub spec fn Sighting.is_in(self, whole: Stretch) -> Bool {
  @pattern == whole.pattern and whole.first <= @at <= whole.last
}

pub spec fn Sighting.is_in_one_of(self, wholes: [Stretch]) -> Bool {
  any whole in wholes { @is_in(whole) }
}

// Each pattern's sightings, in order.
pub type Sightings = Map<Pattern, List<Sighting>>

pub fn find_sightings(view: View, relapses: Relapses) -> Sightings {
  claim every at in 0..view.pages.value.size {
    every pattern in view.sighted_on(at) + relapses.on(at) {
      result.get(pattern) is some(alike) and any sighting in alike { sighting.at == at }
    }
  }

  var sightings = Map<Pattern, List<Sighting>>()
  bare = bare_sightings(view, relapses)
  for pattern, alike in bare {
    invariant every done, was in bare {
      _rest.has(done) or (sightings.get(done) is some(now) and are_on_same_pages(now, was))
    }

    sightings[pattern] = with_usual_gaps(alike, view.pages.value)
  }

  sightings
}

spec fn are_on_same_pages(these: [Sighting], those: [Sighting]) -> Bool {
  these.size == those.size and every i, other in those {
    these[i].pattern == other.pattern and these[i].at == other.at
  }
}

// These have no usual gaps yet.
fn bare_sightings(view: View, relapses: Relapses) -> Sightings {
  claim every at in 0..view.pages.value.size {
    every pattern in view.sighted_on(at) + relapses.on(at) {
      result.get(pattern) is some(alike) and alike.has(Sighting { pattern, at })
    }
  }

  var sightings = Map<Pattern, List<Sighting>>()
  for at in 0..view.pages.value.size {
    var sighted = view.sighted_on(at)
    sighted.extend(relapses.on(at))
    for pattern in sighted {
      sightings.get_or_insert(pattern, []).push(Sighting { pattern, at })
    }
  }

  sightings
}

fn with_usual_gaps(take sightings: List<Sighting>, pages: [Evidence]) -> List<Sighting> {
  claim are_on_same_pages(result, old sightings)

  groups = groups_of(sightings, pages)
  for group in groups {
    for edit sighting in sightings[group.start..group.end] { sighting.usual_gap = group.usual_gap }
  }

  sightings
}

// The sightings from `start` up to `end` in their list, and the median gap between them.
pub data Group { start: Size, end: Size, usual_gap: Size }

// Splits one pattern's sightings into those that count together.
pub fn groups_of(sightings: [Sighting], pages: [Evidence]) -> List<Group> {
  claim are_groups_of(result, sightings, pages)

  var groups = List<Group>(), start: Size = 0, gaps = List<Size>()
  for next in 1..sightings.size {
    invariant start < next
      and (start == 0 or not are_near(sightings[start - 1], sightings[start], pages))

    gap = sightings[next - 1].as_stretch().gap_to(sightings[next].as_stretch(), pages)
    if gap <= max_gap {
      gaps.push(gap)
    } else {
      groups.push(Group { start, end: next, usual_gap: median_of(gaps) })
      start = next
      gaps.clear()
    }
  }

  groups.push(Group { start, end: sightings.size, usual_gap: median_of(gaps) })
  groups
}

// The larger if two are in the middle. A lone sighting has no gaps, and gets 0.
fn median_of(gaps: [Size]) -> Size {
  if gaps.is_empty() { 0 } else { gaps.sorted()[gaps.size / 2] }
}

// Whether the sightings from `start` up to `end` count together, by README.md's rule. Only claims
// use this, and it repeats the code's number so that one slip can't change both.
pub spec fn count_together(sightings: [Sighting], start: Int, end: Int, pages: [Evidence]) -> Bool {
  0 <= start < end <= sightings.size
    and every i in start + 1..end { are_near(sightings[i - 1], sightings[i], pages) }
}

spec fn are_near(earlier: Sighting, later: Sighting, pages: [Evidence]) -> Bool {
  earlier.at < later.at <= pages.size
    and pages[earlier.at + 1..later.at].count(page => page.could_show(later.pattern)) <= 200
}

pub spec fn are_groups_of(groups: [Group], sightings: [Sighting], pages: [Evidence]) -> Bool {
  (every group in groups { group.start <= group.end <= sightings.size })
    and every start in 0..sightings.size {
      every end in 0..sightings.size + 1 {
        if count_together(sightings, start, end, pages) {
          any group in groups { group.start <= start and end <= group.end }
        }
      }
    }
}
