// Copies of one page of text would all repeat a source's mistake that no second machine has made
// yet. A copy that's clear of a fault shows that the source isn't to blame for its sightings on the
// others.

import ./damage { Damage }
import ./evidence { Evidence }
import ./pattern { Pattern }
import ./sighting { Sighting, Sightings }
import ./stretch { Stretch }

// One machine's sightings of one fault, on copies of one page.
data Repeat { sightings: List<Sighting>, damage: Damage, has_clear_copy: Bool = false }

// The sightings that are on several copies of a page, where any machine's copy is clear of the
// fault. They're of `pages`, and `all_pages` has every machine's.
pub fn confirmed_sightings(
  sightings: Sightings,
  pages: [Evidence],
  all_pages: [Frozen<List<Evidence>>],
) -> Set<(Pattern, Size)> {
  var repeats = repeats_by_text(sightings, pages)
  if repeats.is_empty() { return Set() }

  for own in all_pages {
    for page in own.value {
      edit alike = repeats.get(page.text_page()) else continue
      for edit repeat in alike {
        if not repeat.has_clear_copy { repeat.has_clear_copy = repeat.damage.is_cleared_by(page) }
      }
    }
  }

  confirmed = repeats.values()
    .flat_map(alike => alike.filter(it => it.has_clear_copy).flat_map(it => it.sightings))
  Set.of(confirmed.map(sighting => (sighting.pattern, sighting.at)))
}

fn repeats_by_text(sightings: Sightings, pages: [Evidence]) -> Map<(Text, Int), List<Repeat>> {
  var repeats = Map<(Text, Int), List<Repeat>>()
  for _, alike in sightings {
    groups = alike.group_by(it => pages[it.at].text_page())
    for text_page, repeated in groups {
      if repeated.size == 1 { continue }

      // A copy with stray errors is clear of ruined pages, even of those that don't come and go.
      stretch = Stretch {
        ..repeated[0].as_stretch(),
        ignores_strays: repeated[0].pattern is :unexplained,
      }

      damage = Damage(stretch, repeated.map(it => pages[it.at]))
      repeats.get_or_insert(text_page, []).push(Repeat { sightings: repeated, damage })
    }
  }

  repeats
}
