# Reviews

## 9 January 2027, at 3b56a84

Two bugs were found, both where one machine has a dead pin and feed trouble at the same time. None was
found in the last ticket's work, on reprints with no `run`.

### What was tried

All of it was on the built server.
- Every route as a stranger and in the wrong role, with odd times, fields, notes and cells.
- Some 8,500 posts of checks against a plain model, with reprints, late runs and withdrawals. Eight callers
  racing for each of 100 reprints. Six kills while four callers were posting: no accepted post was lost,
  and none was saved in part.
- 1,200 random histories with up to six faults each, tied times, repairs, dismissals and restarts. The
  missing counts, the source's pages, the ruined pages of rules 9 and 10, rule 12 and the list to inspect
  all agreed with a model.
- 600 histories of one or two lasting faults, with short pages and sparse checks. These led to the bugs.
- 20,000 spoiled pages, 1,984 pages of 100 by 100 cells, and 20,000 runs of one page each. No report took
  over 5 s, and twelve at once were all answered.

### Bugs

Both start from this, on an empty service. Every page should have 25 lines of
`⠞⠓⠑ ⠟⠥⠊⠉⠅ ⠃⠗⠕⠺⠝ ⠋⠕⠭ ⠚⠥⠍⠏⠎ ⠕⠧⠑⠗`.
- East embosses pages 1 to 100 of v1 on 1 January 2026, and of v2, from another source, on the 2nd.
- All of v1 is checked. Line 25 is found blank on pages 20, 40, 60, 80 and 100.
- Page 1 of v2 is checked, and is right.

With just that, the answer is right: line 25 is an `open` cause with 125 wrong cells, and pages 2 to 100
of v2 are listed. Each bug adds a dead pin, so that one dot is also missing from every cell of v1.

**1. A dead pin hides a lost line altogether.**
- *Input:* the above, with dot 1 dead. Dot 3 does it too, and so does dot 1 on pages of made-up prose.
- *Right answer:* two causes, the pin and feed trouble at line 25, with pages 2 to 100 of v2 listed.
  SPEC.md has the service separate failing pins from feed trouble, and a dead pin can't blank a line: the
  other five dots are missing on that line and nowhere else. Worse findings shouldn't empty the list.
- *What it did:* the only cause is "dot 1 is missing", which is `over`. `/inspections` is empty, and no
  cause tells of the five lost lines.
- README.md's "four times as often" can be read to allow this, but none of its limits warns of it.

**2. A dead pin gets feed trouble that comes and goes called over after one right page.**
- *Input:* the above, with dot 2 dead. Dots 4, 5 and 6 do it too, and so do dots 2 to 5 on prose.
- *Right answer:* line 25 stays `open`, with pages 2 to 100 of v2 listed. It was lost on one page in
  twenty, so its usual gap is 19, and README.md asks for 190 clear pages. Nineteen pages in twenty kept
  that line while the fault was at work, so one more says nothing.
- *What it did:* line 25 is `over`, with page 1 of v2 as `clear_after`, and `/inspections` is empty. The
  cause also has 1,113 `wrong_cells` of 2,430, though the feed spoiled 125. The rest are the pin's.
- README.md exempts a cause with no clear page among its own. Here the pages between the sightings have
  no error but the dead pin's, which the same report names.

### For the owner to decide

Each of these was seen, and follows README.md or NOTES.md, but could hurt.
- **An unread reprint can become clean.** Pia finds a page faulty, and it's reprinted. Paul reads the old
  sheet, misses the fault, and posts it as right with no `run`. That gets 201, and the reprint is `clean`.
- **A reprint with the same fault still needs its `run`,** though the ticket would take it. This is the
  open question in NOTES.md.
- **A spoiled copy confirms a correction.** A copy that's wholly blank, or that still has the mistake and
  has lost a dot there too, makes a transcription cause `repaired`. Later copies leave the list.
- **A blank page clears a stuck pin.** After two checks with dot 3 added everywhere, one page with no dots
  at all makes the cause `over`, and nothing later is listed.
- **One lucky page confirms a repair** of a line that's lost on one page in twenty, and empties the list.
- **Two machines with the same dead pin** give only transcription causes, if they were checked on the same
  pages. Neither's other pages are listed.
- **A slow clock** dates a reprint before the sheet that it replaced, and the unread page stays `clean`.
- **These give no cause, and list nothing:** a volume whose only two checks are wholly blank, or both lack
  line 25; line 25 lost on page 1 of all ten checked copies; and dot 1 missing twice on each of 500 pages,
  with no other error.
- **Losing the bottom 7 or more lines of 25** on every page is "errors that follow no dot or place", which a
  repair of the `feed` doesn't cover.
- **One failing cell can be two causes,** the cell and its column, if some pages have only 10 lines.
- **A misspelled filter is ignored,** so `/dots?machin=east` gives every machine's totals. No page says so.
