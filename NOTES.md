# Notes

## Rules that must always hold
1. A dot's missing rate counts only checked cells that should have had that dot.
2. The same wrong cell at the same place in the text on different machines is attributed to the
   source. No other cell is, and a machine is never blamed for one.
3. An unchecked page is never counted as clean, even if the sheet that it replaced was.
4. Every unchecked page that a likely cause may have spoiled is on the list to inspect. Only a confirmed
   repair or a dismissal of the cause as it is now takes one off, and no repair takes off a page that the
   machine embossed between two of the cause's sightings.
5. A finding, a repair or a dismissal that was accepted is never lost, overwritten or counted twice. A post
   of checks is saved whole or not at all, and a check that names its `run` is of that run's sheet.
6. A machine reports only its own work, only proofreaders post findings, and only managers get the
   reports, record repairs and dismiss causes.
7. Only a clear page bounds a cause or confirms a repair. A page isn't clear if it's ruined, if it couldn't
   have shown the fault, or if a source's mistake may hide it. Nor is it clear of feed trouble that loses
   dots, unless it should have some of those dots at that place. A fault that shows on every page is
   bounded by the nearest clear page, unless it's so weak that one clear page could be luck.
8. A sighting of a line, a column or `unexplained` is never dropped for being too few, if it counts
   together with one that's part of a cause. Nor are one machine's ruined pages that count together, on
   three pages of text, so those always give a cause.
9. Repairs and dismissals never change which causes there are, their bounds, the totals, or whether a
   page is clean.
10. When a cause's line or column is lost again, that's never overlooked because more is wrong on the page.
    The limit is that the search stops after six rounds, so a place that's found in the last can miss the
    pages that lose it again.
11. Errors that only a failing pin made never count against a line or a column. The exception is errors
    that crowd onto that line or column, which may count against it, as that lists more pages.

## Other rules
Runs and checks:
- A volume's or a source's name is 1 to 100 ASCII letters, digits, `-` or `_`, and case matters.
- A volume has pages 1 to 2,000, up to 4,000 runs and one source. A corrected text needs a new source
  name or a confirmed repair of the page, or its unchecked copies are listed for the old mistakes.
- `embossed_at` is when the run began, and its pages follow in rising order. A time over 5 minutes
  ahead is refused.
- Two runs of the same page of a volume can't have the same time. Other runs that share a time have
  no known order, so a check of one never clears the other, and an error on either starts the count
  of clear pages again. If a fault was first or last seen on two such runs, its bound at that end has
  another time.
- A check is refused until its run has been posted.
- A page has up to 100 lines of 100 cells, and at least one cell. Its expected and found lines have
  to match in number and length, so a cell that's wholly missing is written as a blank. A post of checks
  takes up to 2 MB.
- Posting the same run again, or the same findings for a sheet, gets 200 and saves nothing. Other
  findings for a checked sheet get 409 until its check is withdrawn.
- A name or a token that has two roles stops the server from starting.

Reports:
- The check of a sheet that was since reprinted counts in the totals and as evidence.
- A dot's counts and rates include the source's mistakes, and `missing_in_source` and
  `extra_in_source` say how many those are. A rate is null if no checked cell could have shown it.
- `from` and `before` are times of embossing, and only `from` is included.
- Machines' faults are listed before sources' mistakes, each newest first, by the time of the run that
  first showed it. A mistranscribed page lists its first 20 wrong cells, and counts them all.
- A line's or a column's `chances` include the cells that only a pin spoiled. A pin's counts leave out the
  wrong cells of any place from that place's first page to its last.

Finding causes:
- Two proofreaders needn't have expected the same cell for a wrong one to be the source's.
- A page's 1% and its tenth are of all its cells, including those that something else explains.
- For a line or a column that's lost again, the cells that should have dots leave out the source's
  mistakes, and cells that a failing pin's errors would leave blank.
- Two stretches of one fault are one cause unless enough clear checks came between them. Within 200
  pages, the longer of their usual gaps sets the count, even if one stretch has no sighting. The causes
  that sightings are split into keep the usual gap of them all.
- Sightings that are split off, and are too few to be a cause, are judged together with the next such
  ones within 200 pages. If they then don't stand out, but count together with a cause's, each is
  judged apart.
- A lone sighting of a pin is no cause if it's lost among the stray errors on the pages around it.
- A page that has cells at a fault's place counts toward the usual gap, and can split the fault's
  sightings, even if it isn't clear by rule 7. But two stretches with only ruined pages between them are
  one cause. Toward a bound, a page that isn't clear doesn't count, and it starts the count again only
  if it shows the fault.
- Whether stray errors count as clear goes by the usual gap of the ruined pages, even for a cause that
  shows on each of several pages. Between two stretches, they do if they would for either. Where they do,
  a source's mistakes keep a page from being a bound only if it wouldn't be clear with those counted as
  the machine's.
- A copy that lets sightings count separately has to be clear by rule 7, except that being ruined
  elsewhere doesn't keep it from being clear of a place. A reprint is a copy too.

Repairs and dismissals:
- Two repairs are the same if they have the same time, and the same machine and part or source and page,
  whoever posts them. The repeat gets the first one's id. Repairs with the same time are listed in the order
  that they were saved, and neither is later than the other.
- Any manager can withdraw any repair or dismissal. That gets 204, or 404 if there's none. A dismissal can
  be withdrawn even while no cause has its id.
- Withdrawing a machine's or a source's runs doesn't withdraw its repairs.
- A dismissal needs no body. A note's characters are Unicode code points.
- A dismissed cause shows its `repaired_at` and `failed_repairs`, as any other does.
- For a cause's id, a source's fault is its page, and a machine's is its line, column, cell or dot, or
  `unexplained`. Its wrong cells are counted sheet by sheet. A run that's withdrawn and posted again has
  other sheets.
