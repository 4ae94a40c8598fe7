# Notes

## Open questions
- **A pin whose errors all fall on a few lines.** Top dots that are clipped on lines 20 to 25 of one page
  are reported as two failing pins. If those explained line 25, worse findings would again leave its cause
  `repaired`, against rule 15. So a pin doesn't explain errors that crowd onto a line or a column, as
  README.md says. A real pin that fails only there is then counted against that place, against rule 16.
  The two can't be told apart, and this way lists more pages. Is that the right side to err on?
- **Many bad pages in a row can shorten a line's bound.** Each is now a sighting of a known line or column.
  If they outnumber its other sightings, its usual gap becomes 0, so it can be `over` much sooner, as after
  any burst. Should a burst leave the usual gap alone?

## Rules that must always hold
1. A dot's missing rate counts only checked cells that should have had that dot.
2. The same wrong cell at the same place in the text on different machines is attributed to the
   source. No other cell is, and a machine is never blamed for one.
3. An unchecked page is never counted as clean, even if the sheet that it replaced was.
4. Every unchecked page that a likely cause may have spoiled is on the list to inspect, unless the cause
   is dismissed, or the page is after its confirmed repair.
5. A finding, a repair or a dismissal that was accepted is never lost, overwritten or counted twice.
6. A machine reports only its own work, only proofreaders post findings, and only managers get the
   reports, record repairs and dismiss causes.
7. An unchecked page that a machine embossed between two sightings of one cause is always on the list
   to inspect, unless that cause is dismissed.
8. A fault that shows on every page is bounded by the nearest clear page, unless it's so weak that one
   clear page could be luck. A page isn't clear if it's ruined, if it couldn't have shown the fault, or
   if a source's mistake may hide it. Nor is it clear of feed trouble that loses dots, unless it should
   have some of those dots at that place.
9. A sighting of a line, a column or `unexplained` is never dropped for being too few, if it counts
   together with one that's part of a cause.
10. One machine's ruined pages that count together, on three pages of text, always give a cause.
11. A repair that failed or isn't confirmed takes no page off the list to inspect. Nor does the dismissal
    of a cause that has since changed.
12. Repairs and dismissals never change which causes there are, their bounds, the totals, or whether a
    page is clean.
13. A check that names its `run` is always of that run's sheet.
14. A post of checks is saved whole or not at all.
15. When a cause's line or column is lost again, that's never overlooked because more is wrong on the page.
16. Errors that only a failing pin made never count against a line or a column.
17. A ruined page never bounds a cause, or confirms a repair.

## Other rules
- A volume's or a source's name is 1 to 100 ASCII letters, digits, `-` or `_`, and case matters.
- A volume has pages 1 to 2,000, up to 4,000 runs and one source. A corrected text needs a new source
  name or a confirmed repair of the page, or its unchecked copies are listed for the old mistakes.
- `embossed_at` is when the run began, and its pages follow in rising order. A time over 5 minutes
  ahead is refused.
- Two runs of the same page of a volume can't have the same time. Other runs that share a time have
  no known order, so a check of one never clears the other, and an error on either starts the count
  of clear pages again. If a fault was first or last seen on two such runs, its bound at that end has
  another time.
- A check is refused until its run has been posted.
- A page has up to 100 lines of 100 cells, and at least one cell. Its expected and found lines have
  to match in number and length, so a cell that's wholly missing is written as a blank.
- A post of checks takes up to 2 MB.
- A reprinted page with no `run` is a check of its newest sheet, by `embossed_at`, if every earlier sheet
  has a check, by anyone. One that's earlier in the same post counts, and a withdrawn one doesn't.
  Otherwise it gets 409 `run_needed`.
- It also gets `run_needed` if the newest sheet has no check, and an earlier post saved the same findings
  for an earlier sheet, whoever sent them.
- Posting the same run again, or the same findings for a sheet, gets 200 and saves nothing. Other
  findings for a checked sheet get 409 until its check is withdrawn.
- The check of a sheet that was since reprinted still counts in the totals and as evidence.
- A dot's counts and rates include the source's mistakes, and `missing_in_source` and
  `extra_in_source` say how many those are. A rate is null if no checked cell could have shown it.
- `from` and `before` are times of embossing, and only `from` is included.
- Two proofreaders needn't have expected the same cell for a wrong one to be the source's.
- Machines' faults are listed before sources' mistakes, each newest first, by the time of the run that
  first showed it. A mistranscribed page lists its first 20 wrong cells, and counts them all.
- Two stretches of one fault are one cause unless enough clear checks came between them. Within 200
  pages, the longer of their usual gaps sets the count, even if one stretch has no sighting.
- The causes that sightings are split into keep the usual gap of them all, apart from one that shows on
  each of several pages.
- Whether stray errors count as clear goes by the usual gap of the ruined pages, even for a cause that
  shows on each of several pages. Between two stretches, they do if they would for either.
- Where stray errors count as clear, a source's mistakes keep a page from being a bound only if it
  wouldn't be clear with those counted as the machine's.
- A page's 1% and its tenth are of all its cells, including those that something else explains.
- Sightings that are split off, and are too few to be a cause, are judged together with the next such
  ones within 200 pages. If they then don't stand out, but count together with a cause's, each is
  judged apart.
- A page that has cells at a fault's place counts toward the usual gap, and can split the fault's
  sightings, even where it can't be a bound, because it's ruined, the fault couldn't have spoiled
  those cells or a source's mistake may hide it. But two stretches with only ruined pages between them are
  one cause.
- A page that can't be a bound doesn't count toward the clear pages in a row. It starts that count again
  only if it shows the fault.
- For a line or a column that's lost again, the cells that should have dots leave out the source's
  mistakes, and cells that a failing pin's errors would leave blank.
- A line's or a column's `chances` include the cells that only a pin spoiled. A pin's counts leave out the
  wrong cells of any place from that place's first page to its last.
- A copy is clear of a fault as a bound has to be: it has cells that the fault could have spoiled, and no
  source's mistake that looks like its work. But stray errors never keep it from being clear of ruined
  pages, and being ruined elsewhere doesn't keep it from being clear of a place. A reprint is a copy too.
- Errors too slight to be a sighting add no page if another copy of theirs has already counted.
- A lone sighting of a pin is no cause if it's lost among the stray errors on the pages around it.
- A name or a token that has two roles stops the server from starting.
- Stray errors keep a check from confirming a repair just where they'd keep it from being a bound. So
  they do for ruined pages whose usual gap is 0.
- Two repairs are the same if they have the same time, and the same machine and part or source and page,
  whoever posts them. The repeat gets the first one's id. Repairs with the same time are listed in the order
  that they were saved, and neither is later than the other.
- Any manager can withdraw any repair or dismissal. That gets 204, or 404 if there's none. A dismissal can
  be withdrawn even while no cause has its id.
- A repair stays if its machine's or its source's runs are withdrawn.
- A dismissal needs no body. A note's characters are Unicode code points.
- A dismissed cause still shows its `repaired_at` and `failed_repairs`.
- For a cause's id, a source's fault is its page, and a machine's is its line, column, cell or dot, or
  `unexplained`. Its wrong cells are counted sheet by sheet. A run that's withdrawn and posted again has
  other sheets.
