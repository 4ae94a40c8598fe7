// Copies of one page of text would all repeat a source's mistake that no second machine has made
// yet. A copy that's clear of a fault shows that the source isn't to blame for its sightings on the
// others.

import ./damage { Damage }
import ./episode { Episode }
import ./pattern { Evidence }
import ./recurrence { Sightings }

// One machine's sightings of one fault, on copies of one page.
data Repeat { sightings: List<Episode>, damage: Damage, has_clear_copy: Bool = false }

fn Repeat.is_clear(self, other_copy: Evidence) -> Bool {
  fault = @sightings[0]
  not fault.shows_on(other_copy)
    and not fault.may_hide_on(other_copy)
    and @damage.count_chances(other_copy) > 0
}

// The sightings that are on several copies of a page, where any machine's copy is clear of the
// fault. They're of `pages`, and `all_pages` has every machine's.
pub fn confirmed_sightings(
  sightings: Sightings,
  pages: [Evidence],
  all_pages: [[Evidence]],
) -> List<Episode> {
  var repeats = repeats_by_text(sightings, pages)
  if repeats.is_empty() { return [] }

  for own in all_pages {
    for page in own {
      edit alike = repeats.get(page.text_page()) else continue
      for edit repeat in alike {
        if not repeat.has_clear_copy { repeat.has_clear_copy = repeat.is_clear(page) }
      }
    }
  }

  repeats.values()
    .flat_map(alike => alike.filter(it => it.has_clear_copy).flat_map(it => it.sightings))
}

fn repeats_by_text(sightings: Sightings, pages: [Evidence]) -> Map<(Text, Int), List<Repeat>> {
  var repeats = Map<(Text, Int), List<Repeat>>()
  for _, alike in sightings {
    groups = alike.group_by(it => (pages[it.first].text_page(), it.ignores_strays))
    for (text_page, _), repeated in groups {
      if repeated.size == 1 { continue }
      damage = Damage(repeated[0], repeated.map(it => pages[it.first]))
      repeats.get_or_insert(text_page, []).push(Repeat { sightings: repeated, damage })
    }
  }

  repeats
}
