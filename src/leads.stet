// What one search knows of one machine, before it joins any pages into stretches. It's all worked
// out in `Leads.new`, and never changes.

import ./copies
import ./evidence { Evidence }
import ./pattern { Pattern }
import ./relapse { Relapses }
import ./search { Search }
import ./sighting { Sightings }
import ./stretch { Stretch }
import ./view { View }

// `confirmed` has the pattern and the position of each sighting that a clear copy confirms.
pub type Leads {
  pub readonly view: View,
  pub readonly relapses: Relapses,
  pub readonly sightings: Sightings,
  confirmed: Set<(Pattern, Size)>,
}

// `known` has what the searches have found so far, and `all_pages` has every machine's pages as
// this search sees them.
pub fn Leads.new(take view: View, known: [Stretch], all_pages: [Frozen<List<Evidence>>]) -> Leads {
  relapses = relapse.find_relapses(view, known)
  sightings = sighting.find_sightings(view, relapses)

  // Where one page is enough, copies make no difference.
  confirmed = if view.search.least_pages == 1 {
    Set<(Pattern, Size)>()
  } else {
    copies.confirmed_sightings(sightings, view.pages.value, all_pages)
  }

  Leads { view, relapses, sightings, confirmed }
}

pub fn Leads.pages(self) -> [Evidence] { @view.pages.value }

pub fn Leads.search(self) -> Search { @view.search }

// Whether the pattern shows on enough of these pages to be a fault. Copies of one page count once,
// since they'd repeat a source mistake that no second machine has made yet. But each confirmed
// sighting counts.
pub fn Leads.is_on_enough_pages(self, pattern: Pattern, positions: [Size]) -> Bool {
  claim result or every a in positions {
    every b in positions {
      every c in positions { not are_three_pages(pattern, a, b, c, @pages()) }
    }
  }

  pages = @pages()
  var text_pages = Set<(Text, Int)>(), confirmed_pages = Set<(Text, Int)>(), repeats: Size = 0
  for next, at in positions {
    invariant text_pages.size < @search().least_pages
    invariant every done in positions[..next] {
      done < pages.size
        and if pages[done].shows(pattern) {
          text_pages.has((pages[done].source, pages[done].id.page))
        }
    }

    page = pages[at]
    if not page.shows(pattern) { continue }
    _ = text_pages.add(page.text_page())
    if @confirmed.has((pattern, at)) and not confirmed_pages.add(page.text_page()) { repeats += 1 }
    if text_pages.size + repeats >= @search().least_pages { return true }
  }

  false
}

// Whether a pattern shows on the page at each of these positions, and no two are copies.
pub spec fn are_three_pages(
  pattern: Pattern,
  a: Size,
  b: Size,
  c: Size,
  pages: [Evidence],
) -> Bool {
  max(a, max(b, c)) < pages.size
    and pages[a].shows(pattern)
    and pages[b].shows(pattern)
    and pages[c].shows(pattern)
    and are_different_text(pages[a], pages[b])
    and are_different_text(pages[b], pages[c])
    and are_different_text(pages[a], pages[c])
}

spec fn are_different_text(a: Evidence, b: Evidence) -> Bool {
  a.source != b.source or a.id.page != b.id.page
}
