# Notes

## Open questions
- **Two machines with the same failing pin.** If both emboss the same page of a text, they make the
  same wrong cells, and SPEC.md attributes those to the source. The service follows SPEC.md, so only
  other pages can show the pins. The dot totals still count those cells. Should a great many source
  cells that all lack one dot be blamed on the pins instead?
- **How much evidence makes a cause likely?** SPEC.md doesn't say. The thresholds are our own, and
  haven't been tried on a real publisher's findings.

## Rules that must always hold
1. A dot's missing rate counts only checked cells that should have had that dot.
2. The same wrong cell at the same place in the text on different machines is attributed to the
   source. No other cell is, and a machine is never blamed for one.
3. An unchecked page is never counted as clean, even if the sheet that it replaced was.
4. Every unchecked page that a likely cause may have spoiled is on the list to inspect.
5. A finding that was accepted is never lost, overwritten or counted twice.
6. A machine reports only its own work, only proofreaders post findings, and only managers get the
   reports.
