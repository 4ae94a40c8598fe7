# Reviews

## 9 January 2027, at 3b56a84

Two bugs were found, both where one machine has a dead pin and feed trouble at the same time. None was
found in the last ticket's work, on reprints with no `run`.

### What was tried

All of it was on the built server.
- Every route as a stranger and in the wrong role, with odd times, fields, notes and cells.
- Some 8,500 posts of checks against a plain model, with reprints, late runs and withdrawals. Eight callers
  racing for each of 100 reprints. Six kills while four callers were posting: no accepted post was lost,
  and none was saved in part.
- 1,200 random histories with up to six faults each, tied times, repairs, dismissals and restarts. The
  missing counts, the source's pages, the ruined pages of rules 9 and 10, rule 12 and the list to inspect
  all agreed with a model.
- 600 histories of one or two lasting faults, with short pages and sparse checks. These led to the bugs.
- 20,000 spoiled pages, 1,984 pages of 100 by 100 cells, and 20,000 runs of one page each. No report took
  over 5 s, and twelve at once were all answered.

### Bugs

Both start from this, on an empty service. Every page should have 25 lines of
`⠞⠓⠑ ⠟⠥⠊⠉⠅ ⠃⠗⠕⠺⠝ ⠋⠕⠭ ⠚⠥⠍⠏⠎ ⠕⠧⠑⠗`.
- East embosses pages 1 to 100 of v1 on 1 January 2026, and of v2, from another source, on the 2nd.
- All of v1 is checked. Line 25 is found blank on pages 20, 40, 60, 80 and 100.
- Page 1 of v2 is checked, and is right.

With just that, the answer is right: line 25 is an `open` cause with 125 wrong cells, and pages 2 to 100
of v2 are listed. Each bug adds a dead pin, so that one dot is also missing from every cell of v1.

**1. A dead pin hides a lost line altogether.**
- *Input:* the above, with dot 1 dead. Dot 3 does it too, and so does dot 1 on pages of made-up prose.
- *Right answer:* two causes, the pin and feed trouble at line 25, with pages 2 to 100 of v2 listed.
  SPEC.md has the service separate failing pins from feed trouble, and a dead pin can't blank a line: the
  other five dots are missing on that line and nowhere else. Worse findings shouldn't empty the list.
- *What it did:* the only cause is "dot 1 is missing", which is `over`. `/inspections` is empty, and no
  cause tells of the five lost lines.
- README.md's "four times as often" can be read to allow this, but none of its limits warns of it.

**2. A dead pin gets feed trouble that comes and goes called over after one right page.**
- *Input:* the above, with dot 2 dead. Dots 4, 5 and 6 do it too, and so do dots 2 to 5 on prose.
- *Right answer:* line 25 stays `open`, with pages 2 to 100 of v2 listed. It was lost on one page in
  twenty, so its usual gap is 19, and README.md asks for 190 clear pages. Nineteen pages in twenty kept
  that line while the fault was at work, so one more says nothing.
- *What it did:* line 25 is `over`, with page 1 of v2 as `clear_after`, and `/inspections` is empty. The
  cause also has 1,113 `wrong_cells` of 2,430, though the feed spoiled 125. The rest are the pin's.
- README.md exempts a cause with no clear page among its own. Here the pages between the sightings have
  no error but the dead pin's, which the same report names.

### For the owner to decide

Each of these was seen, and follows README.md or NOTES.md, but could hurt.
- **An unread reprint can become clean.** Pia finds a page faulty, and it's reprinted. Paul reads the old
  sheet, misses the fault, and posts it as right with no `run`. That gets 201, and the reprint is `clean`.
- **A reprint with the same fault still needs its `run`,** though the ticket would take it. This is the
  open question in NOTES.md.
- **A spoiled copy confirms a correction.** A copy that's wholly blank, or that still has the mistake and
  has lost a dot there too, makes a transcription cause `repaired`. Later copies leave the list.
- **A blank page clears a stuck pin.** After two checks with dot 3 added everywhere, one page with no dots
  at all makes the cause `over`, and nothing later is listed.
- **One lucky page confirms a repair** of a line that's lost on one page in twenty, and empties the list.
- **Two machines with the same dead pin** give only transcription causes, if they were checked on the same
  pages. Neither's other pages are listed.
- **A slow clock** dates a reprint before the sheet that it replaced, and the unread page stays `clean`.
- **These give no cause, and list nothing:** a volume whose only two checks are wholly blank, or both lack
  line 25; line 25 lost on page 1 of all ten checked copies; and dot 1 missing twice on each of 500 pages,
  with no other error.
- **Losing the bottom 7 or more lines of 25** on every page is "errors that follow no dot or place", which a
  repair of the `feed` doesn't cover.
- **One failing cell can be two causes,** the cell and its column, if some pages have only 10 lines.
- **A misspelled filter is ignored,** so `/dots?machin=east` gives every machine's totals. No page says so.

## 9 January 2027, again, at 228c3f7

Three more bugs were found. In each, worse findings empty the list to inspect, with no warning. The code
is the same as in the review above, so its two bugs are still there.

### What was tried

All of it was on the built server, and where the review above didn't look.
- Other pairs of faults on one machine, faults that get worse, relapses after a repair or a dismissal, and
  faults after a long history of stray errors. These led to the bugs, which all show on English prose too.
- Each data file cut short, emptied, changed by a bit and removed, after a kill and after a clean stop. The
  server kept every check or refused to start, apart from the last case in the owner's list below.
- A second server on the same data, the folder replaced while in use or reached through a link, and a
  write that didn't fit. Also data from the build at f2709de, which has no repairs. Nothing was lost.
- Idempotency keys, unknown and repeated fields, and the order of tied repairs across restarts.
- 50,000 checked pages with each of ten kinds of fault. The reports took up to 9 s, but for a dead pin (16 s),
  shifted lines (24 s) and three stuck pins (just under the limit of 30 s), each on every page.

### Bugs

All start from this, on an empty service. Every page should have 25 lines of
`⠞⠓⠑ ⠟⠥⠊⠉⠅ ⠃⠗⠕⠺⠝ ⠋⠕⠭ ⠚⠥⠍⠏⠎ ⠕⠧⠑⠗`.
- East embosses pages 1 to 100 of v1 at 08:00 UTC on 1 January 2026, and of v2, from another source, on
  the 3rd.
- All of v1 is checked, and so is page 1 of v2. They're right unless the bug says otherwise.
- "The five pages" are pages 10, 30, 50, 70 and 90 of v1.

**1. Feed trouble stays `repaired` when it comes back worse.**
- *Input:* line 25 is blank on the five pages. Meg records a repair of east's `feed` at 07:00 on the 2nd,
  which page 1 of v2 confirms. Then pages 20 and 40 of v2 are checked, and lines 20 to 25 are blank on both.
- *Right answer:* the repair has failed, the cause is `open`, and the 97 unchecked pages of v2 are listed.
  Line 25 was lost twice since the repair, and README.md says that if the same cause shows again, the pages
  come back on the list. The program does answer so if just line 25 is blank, or lines 21 to 25.
- *What it did:* the only cause is still `repaired`, its `failed_repairs` is empty, and so is `/inspections`.
  It's the same if both pages are wholly blank. If Meg dismisses the cause in place of the repair, it stays
  `dismissed`.
- README.md says that two ruined pages are no cause by themselves. But these have a known cause's own fault.

**2. One lost line hides another, with no failing pin.**
- *Input:* line 25 is blank on the five pages, and line 1 is blank on pages 41 to 80 of v1.
- *Right answer:* two causes, with line 25 `open` and pages 2 to 100 of v2 listed, as it is without the
  trouble at line 1. That trouble explains nothing at line 25, and three of the five pages are outside it.
- *What it did:* the only cause is line 1, which is `over` by page 81. No cause tells of line 25, though it
  was lost again on page 90, and `/inspections` is empty. Losing column 1 on all of v1 hides it too.
- This is like bug 1 of the review above, but a cure that's only for pins would leave it.

**3. Two failing pins hide wholly blank pages, even if they're weak.**
- *Input:* the five pages are wholly blank. The other pages of v1 lack dots 1 and 2 in every cell. It's
  enough that each lacks dot 1 in six cells at random, and dot 2 in six. Dots 1 and 4 do it too.
- *Right answer:* the two pins, and an `open` cause that's `unexplained`, with pages 2 to 100 of v2 listed.
  The program finds that cause when no pin fails, or one does. Two pins can't take all six dots off a page.
- *What it did:* the only causes are the pins, both `over`, and `/inspections` is empty. With the weak pins,
  dot 1 has 3,070 `wrong_cells`, of which 2,500 are on the blank pages.
- Rule 10 can be read to allow this, if a pin "explains" a cell that has also lost other dots.

### For the owner to decide

Each of these was seen, and follows README.md or NOTES.md, or isn't covered by them, but could hurt.
- **Old stray errors hide a dead pin.** 1,500 checked pages each lack one dot in one cell, with the six dots
  taking turns. The next page lacks all 125 of its dots 6, and there's no cause and nothing to inspect.
  NOTES.md allows this. On made-up pages of 8 lines with two strays each, it happened in 8 tries of 18.
- **They also misdate one.** With a second such page there's a cause, but its `first_seen` is page 5 of the
  1,500, and it has no `clear_before`.
- **A burst ends a fault that comes and goes.** Dot 3 is dead on every twentieth page of v1, which is one
  `open` cause. If it's dead on pages 1 to 12 too, there are five, all `over`, and nothing is listed.
- **Four pages that lose line 25 give no cause** if two of them lose lines 19 to 24 as well. Without that,
  they give one.
- **One stray error fails a good repair.** A dead pin 6 is replaced, nine pages are right, and the tenth lacks
  one dot 6. The repair goes from confirmed to failed.
- **An empty filter is ignored,** so `/dots?volume=` gives the totals of every volume.
- **A data file that's cut short after a kill still loads.** With half of it gone, the server started with 49
  of 100 checks, and logged only that it removed an incomplete end. After a clean stop, it refuses to start.
