# Notes

## Open questions
- **A stray error on the only good copy.** If page 1 is ruined in ten copies in a row, their usual gap is
  0, so a copy with one wrong cell anywhere isn't clear, and there's still no cause. Should 1% count as
  clear for a copy, whatever the gap?
- **Two lone relapses.** Neighbors that are each too few were already judged together, so they're one
  cause, and the unchecked pages between them are listed. Should each have its own bounds?

## Rules that must always hold
1. A dot's missing rate counts only checked cells that should have had that dot.
2. The same wrong cell at the same place in the text on different machines is attributed to the
   source. No other cell is, and a machine is never blamed for one.
3. An unchecked page is never counted as clean, even if the sheet that it replaced was.
4. Every unchecked page that a likely cause may have spoiled is on the list to inspect.
5. A finding that was accepted is never lost, overwritten or counted twice.
6. A machine reports only its own work, only proofreaders post findings, and only managers get the
   reports.
7. An unchecked page that a machine embossed between two sightings of one cause is always on the list
   to inspect.
8. A fault that shows on every page is bounded by the nearest clear page, unless it's so weak that one
   clear page could be luck. A page isn't clear if it couldn't have shown the fault, or if a source's
   mistake may hide it.
9. A sighting of a line, a column or `unexplained` is never dropped for being too few, if it counts
   together with one that's part of a cause.
10. One machine's ruined pages that count together, on three pages of text, always give a cause.

## Other rules
- A volume's or a source's name is 1 to 100 ASCII letters, digits, `-` or `_`, and case matters.
- A volume has pages 1 to 2,000, up to 4,000 runs and one source. A corrected text needs a new source
  name, or its unchecked copies are listed for the old mistakes.
- `embossed_at` is when the run began, and its pages follow in rising order. A time over 5 minutes
  ahead is refused.
- Two runs of the same page of a volume can't have the same time. Other runs that share a time have
  no known order, so a check of one never clears the other, and an error on either starts the count
  of clear pages again. If a fault was first or last seen on two such runs, its bound at that end has
  another time.
- A check is refused until its run has been posted.
- A page has up to 100 lines of 100 cells, and at least one cell. Its expected and found lines have
  to match in number and length, so a cell that's wholly missing is written as a blank.
- A post of checks takes up to 2 MB, and is saved whole or not at all.
- Posting the same run again, or the same findings for a sheet, gets 200 and saves nothing. Other
  findings for a checked sheet get 409 until its check is withdrawn.
- The check of a sheet that was since reprinted still counts in the totals and as evidence.
- A dot's counts and rates include the source's mistakes, and `missing_in_source` and
  `extra_in_source` say how many those are. A rate is null if no checked cell could have shown it.
- `from` and `before` are times of embossing, and only `from` is included.
- Two proofreaders needn't have expected the same cell for a wrong one to be the source's.
- Machines' faults are listed before sources' mistakes, each newest first, by the time of the run that
  first showed it. A mistranscribed page lists its first 20 wrong cells, and counts them all.
- Two stretches of one fault are one cause unless enough clear checks came between them. Within 200
  pages, the longer of their usual gaps sets the count, even if one stretch has no sighting.
- The causes that sightings are split into keep the usual gap of them all, apart from one that shows on
  each of several pages.
- Whether stray errors count as clear goes by the usual gap of the ruined pages, even for a cause that
  shows on each of several pages. Between two stretches, they do if they would for either.
- Where stray errors count as clear, a source's mistakes keep a page from being a bound only if it
  wouldn't be clear with those counted as the machine's.
- A page's 1% and its tenth are of all its cells, including those that something else explains.
- Sightings that are split off, and are too few to be a cause, are judged together with the next such
  ones within 200 pages. If they then don't stand out, but count together with a cause's, each is
  judged apart.
- A page that has cells at a fault's place counts toward the usual gap, and can split the fault's
  sightings, even where it can't be a bound, because the fault couldn't have spoiled those cells or a
  source's mistake may hide it.
- A copy is clear of a fault as a bound has to be: it has cells that the fault could have spoiled, and no
  source's mistake that looks like its work. A reprint is a copy too.
- Errors too slight to be a sighting add no page if another copy of theirs has already counted.
- A lone sighting of a pin is no cause if it's lost among the stray errors on the pages around it.
- A name or a token that has two roles stops the server from starting.
