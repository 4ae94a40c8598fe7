// Which sightings can't be dropped for being too few, as README.md gives it. Only claims use this,
// so that one slip can't change both it and the code.

part of recurrence

// Rule 8: whether the sighting at this index is never too few, given the accepted stretches.
spec fn Signs.is_trusted(self, at: Int, accepted: [Stretch], leads: Leads) -> Bool {
  leads.search() is not :pins and any start in 0..at + 1 {
    any end in at + 1..@sightings.size + 1 {
      count_together(@sightings, start, end, leads.pages())
        and @gives_reason(start, end, accepted, leads)
    }
  }
}

// Whether one of these sightings is in an accepted stretch, or they're ruined pages on three pages
// of text.
spec fn Signs.gives_reason(self, start: Int, end: Int, accepted: [Stretch], leads: Leads) -> Bool {
  0 <= start <= end <= @sightings.size
    and ((any at in start..end { @sightings[at].is_in_one_of(accepted) })
      or (leads.search() is :unexplained
        and are_on_three_pages(@sightings, start, end, leads.pages())))
}

spec fn are_on_three_pages(sightings: [Sighting], start: Int, end: Int, pages: [Evidence]) -> Bool {
  0 <= start <= end <= sightings.size and any a in start..end {
    any b in start..end {
      any c in start..end {
        are_three_pages(
          sightings[a].pattern,
          sightings[a].at,
          sightings[b].at,
          sightings[c].at,
          pages,
        )
      }
    }
  }
}

proof fn trust_is_in_a_group(
  signs: Signs,
  at: Int,
  groups: [Group],
  accepted: [Stretch],
  leads: Leads,
) {
  require 0 <= at < signs.sightings.size and are_groups_of(groups, signs.sightings, leads.pages())
  claim if signs.is_trusted(at, accepted, leads) {
    any group in groups {
      group.start <= at < group.end and signs.gives_reason(group.start, group.end, accepted, leads)
    }
  }
}
