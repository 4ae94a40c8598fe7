# Tracing faulty braille dots

This HTTP service helps a braille publisher find out why its pages have wrong dots. Embossing machines post
which pages they made, and proofreaders post what they expected and found on the pages that they checked.
The service tells managers whether the errors come from a mistake in the source text, a failing pin or
trouble with the paper feed. It also says when each cause began, and which unchecked pages it may have spoiled.

## Running it

Build the server, and start it with a token for each caller:

    stet build
    export MACHINE_TOKENS=east:[REDACTED],west:west-demo-token-0002
    export PROOFREADER_TOKENS=pia:[REDACTED]
    export MANAGER_TOKENS=meg:[REDACTED]
    tmp/main

Each setting is a list of `name:token` pairs. Use long random tokens, and restart to change them. The
server listens on `HOST` and `PORT` (127.0.0.1:8080), and keeps its data in the folder `DATA` (data).

In another shell, have the machine `east` report a volume. Then have the proofreader Pia report that page 5
is right and page 8 lacks dot 3, and have the manager Meg ask why:

    curl 127.0.0.1:8080/runs -H 'Authorization: Bearer [REDACTED]' --json '{
      "volume": "tale-001", "source": "tale", "first_page": 1, "last_page": 20,
      "embossed_at": "2027-01-04T08:00:00Z"}'
    curl 127.0.0.1:8080/checks -H 'Authorization: Bearer [REDACTED]' --json '{
      "volume": "tale-001", "pages": [
        {"page": 5, "expected": ["⠞⠓⠑ ⠟⠥⠊⠉⠅", "⠃⠗⠕⠺⠝"], "found": ["⠞⠓⠑ ⠟⠥⠊⠉⠅", "⠃⠗⠕⠺⠝"]},
        {"page": 8, "expected": ["⠋⠕⠭ ⠚⠥⠍⠏⠎", "⠕⠧⠑⠗"], "found": ["⠋⠑⠩ ⠚⠡⠉⠋⠊", "⠑⠣⠑⠓"]}]}'
    curl 127.0.0.1:8080/causes -H 'Authorization: Bearer [REDACTED]'
    curl 127.0.0.1:8080/inspections -H 'Authorization: Bearer [REDACTED]'

`/causes` answers "east: failing pin, dot 3 is missing". That began after page 5 and by page 8, so
`/inspections` lists pages 6 to 7 and 9 to 20.

Meg has the pin replaced, and records that. East embosses another volume, and Pia finds that a page which
needs dot 3 is right:

    curl 127.0.0.1:8080/repairs -H 'Authorization: Bearer [REDACTED]' --json '{
      "machine": "east", "part": "pin_3", "at": "2027-01-05T07:00:00Z", "note": "New solenoid"}'
    curl 127.0.0.1:8080/runs -H 'Authorization: Bearer [REDACTED]' --json '{
      "volume": "tale-002", "source": "tale", "first_page": 1, "last_page": 20,
      "embossed_at": "2027-01-05T08:00:00Z"}'
    curl 127.0.0.1:8080/checks -H 'Authorization: Bearer [REDACTED]' --json '{
      "volume": "tale-002", "pages": [
        {"page": 8, "expected": ["⠋⠕⠭ ⠚⠥⠍⠏⠎", "⠕⠧⠑⠗"], "found": ["⠋⠕⠭ ⠚⠥⠍⠏⠎", "⠕⠧⠑⠗"]}]}'
    curl 127.0.0.1:8080/causes -H 'Authorization: Bearer [REDACTED]'
    curl 127.0.0.1:8080/inspections -H 'Authorization: Bearer [REDACTED]'

The cause is now `repaired`, and only the pages of tale-001 are left to inspect.

### The words that it uses

A *source* is one edition of a text, as it's laid out in pages, and a *volume* is one physical copy of it. A
*run* is a range of a volume's pages that one machine embossed. A *sheet* is one page of one run, and a later
sheet of the same page is a reprint. A *check* is what a proofreader expected and found on one whole sheet.
A *sighting* is a checked page that plainly shows a fault, and a *ruined* page has many errors that follow no
dot or place. A fault's *bounds* are the clear pages before and after it.

## What's proved, and what's only tested

**It isn't proved that a machine's real fault is found, or that it has gone by its later bound.** Most proofs
are of one step, given what it's handed, and passing its answer on to the JSON reply is only tested. Each covers
every input on which the code returns, and takes the store's word for what it holds. The numbers are those
of the rules in NOTES.md, and the terms are defined exactly under "The rules in detail".

Each item says what's proved, and then what's only tested.

- **Stored data (5, 6).** No run, check, repair or dismissal is edited, and no repair is saved twice. Each
  is added only by the right role, in the caller's own name. Only a manager withdraws one, or a check's
  author that check. Every check is of an embossed page, whose run can't be withdrawn. A volume has one
  source, and one sheet of a page at a time. Each write is checked for these too.
  Only tested: telling who a caller is, who may read what, accepting a valid post, and that what's accepted
  survives crashes, races and retries, and counts once.
- **Reading a page.** An accepted page has at least one cell, and its cells are in reading order.
  Only tested: that it has every posted cell, with the right dots.
- **A check's sheet (3, 5).** A page is matched to the run that it names, or else to its newest. It's judged
  to need its `run` exactly when the table below says so.
  Only tested: asking that of every page with no `run`, telling this post's checks from earlier ones, saving
  under the matched run, and saving a post whole or not at all.
- **Loading.** The reports start from every stored check, once, with its own run's machine, source and time.
  A volume is loaded with just its own runs and checks, and all of them.
- **Clean pages (3).** A page is called clean exactly when its newest sheet was checked and has no wrong
  cell.
  Only tested: that a volume shows and counts all of its pages.
- **Totals (1).** A dot's totals count exactly the cells that should have had it and those that lack it, and
  likewise for extra dots.
  Only tested: choosing the checks to total, and dividing for the rate.
- **The source's mistakes (2).** A wrong cell is the source's exactly when another machine made it at the
  same place in the text. A page of text is a cause exactly when it has such a cell. All other cells are
  kept for judging the machine.
  Only tested: that the machine is judged by those alone, and which cells a cause lists.
- **What other faults explain (11).** Taking out pins' errors leaves every other dot as right or wrong as it
  was. Ruined pages are judged without any of those errors.
  Only tested: which faults are allowed for, taking out a place's cells, and that lines and columns are
  judged without pins' errors unless those crowd there.
- **A place that's lost again (10).** A page that loses a line or a column is picked out if it's within 200
  pages after a cause's sighting there, or after another such page, unless it stands out by itself.
  Only tested: that it then ends up in a cause.
- **A fault's cells.** On given pages, a place's or a pin's counts have exactly the cells that could have
  shown it, and those that did. A fault's first, last and clear pages are its own machine's.
  Only tested: whether the counts stand out, so which faults there are, and the `wrong_cells`, `chances` and
  `rate` that a cause shows.
- **Joining sightings (4).** Neighboring sightings are left apart only if over 200 pages that could have
  shown the fault lie between, or ten times the usual gap in clear ones. Those that are joined stay
  together, unless they're judged too weak.
  Only tested: that judgment, recognizing a sighting of a place or a pin, the usual gap, and splitting
  wherever the rule allows.
- **Ruined pages (8).** A page is a sighting of `unexplained` exactly when it's ruined. Ruined pages that
  count together, on three pages of text, are never dropped.
  Only tested: when copies count separately.
- **Too few sightings (8).** A sighting of a line, a column or `unexplained` is kept if it counts together
  with one in a cause that stands by itself, unless it's feed trouble that doesn't stand out over the pages
  that it spans.
  Only tested: what's kept of such feed trouble.
- **Bounds (4, 7).** Each bound is the nearest check that meets the rules, and is missing only if none does,
  so it's never ruined. A sheet is outside the bounds only if it surely came before every page that shows
  the fault, from its first to its last, or after every one. A fault on each of several pages is bounded by
  the nearest clear one, unless that could be luck.
  Only tested: what this step is given, which is the first and last pages, the usual gap, whether stray
  errors count as clear, and which pages are ruined.
- **Repairs (4, 7).** A machine's fault has `repaired_at` exactly when a check confirms a repair, and it's
  the earliest such. A transcription mistake has it only if its page was corrected then, and a later copy
  isn't ruined and is right where the mistakes were. It's always later than `last_seen`. The failed repairs
  are exactly the rule's, once each and in order.
  Only tested: a cause's `status`, that a mistake gets its earliest confirmed correction, which pages are
  ruined, and that repairs change nothing else (9).
- **Dismissals (4).** A cause is left out of those that list pages exactly when its present id is dismissed.
  Only tested: when an id changes, and when it doesn't.
- **The list to inspect (4).** A page is listed exactly when it's unchecked, and for some cause that isn't
  dismissed, it's within the machine's bounds or is the mistranscribed page, and isn't after `repaired_at`.
  No repair takes off a page between `first_seen` and `last_seen`. `cause_count` is exact, and there are
  that many reasons, up to 20, each with exactly its own pages.
  Only tested: counting the pages, choosing the 20 reasons, and gathering the volumes into a reply.

Three things are checked each time that a report uses them, so that it would fail and not mislead. A stored
page's cells are in reading order, a volume's runs have one source, and a fault's sightings are in order.

The tests also compare the reports, repairs, dismissals and posts of checks with plain models, over random
histories. Their faults are planted in made-up pages of random cells, prose and verse. None came from a real
publisher.

## Routes

A check has two lists of lines, in Unicode's six-dot braille, where a space is a blank cell too.

| Route | Who | What it does |
|-|-|-|
| `POST /runs` | machines | Records a run, and returns its id |
| `POST /checks` | proofreaders | Records checks, and names each one's `run`. A page that was reprinted may need that id, as below |
| `GET /volumes/:volume` | proofreaders, managers | Its runs, and each page as `clean`, `faulty` or `unchecked` |
| `GET /volumes/:volume/runs/:run/checks/:page` | proofreaders, managers | A check's wrong cells |
| `DELETE /volumes/:volume/runs/:run/checks/:page` | its author, managers | Withdraws a mistaken check |
| `DELETE /volumes/:volume/runs/:run` | managers | Withdraws a mistaken run that has no checks |
| `POST /repairs` | managers | Records a repair of a `machine`'s `part`, or of a `source`'s `page`, with its time `at` and an optional `note`. Returns its id, `repair` |
| `GET /repairs` | managers | The `repairs`, earliest first, each with its fields, its id and its `manager` |
| `DELETE /repairs/:repair` | managers | Withdraws a mistaken repair |
| `GET /dots` | managers | Each dot's missing and extra counts and rates. Narrow it by `machine`, `source`, `volume`, `from` and `before` |
| `GET /causes` | managers | Likely causes, each with its `id`, `status`, evidence and times |
| `POST /causes/:id/dismissal` | managers | Dismisses a false cause, with an optional `note` |
| `DELETE /causes/:id/dismissal` | managers | Undoes that |
| `GET /inspections` | managers | The volumes with unchecked pages that a cause may have spoiled, most pages first. Each has all of those pages, a `cause_count`, and `reasons` for the first 20 causes, in the order of `/causes`. A reason names its `cause_id` |
| `GET /healthz` | anyone, with no token | Answers 200 while the server is up |

## The rules in detail

### When `run` can be left out

A page that was never reprinted needs no `run`. Nor does a reprinted one, once every earlier sheet of that
page has a check. It's then a check of the newest sheet, by `embossed_at`, and the reply's `run` names that.
Anyone's check counts, and so does one that's earlier in the same post, but a withdrawn one doesn't.

A reprinted page with no `run` gets the first of these that fits:

| When | Answer |
|-|-|
| An earlier sheet has no check | 409 `run_needed` |
| The newest sheet has a check | 200 for the same findings, and 409 `already_checked` for others |
| An earlier post saved the same findings for an earlier sheet | 409 `run_needed` |
| Otherwise | 201 |

The third row keeps a post that's sent again from passing a reprint that nobody has read. So name the `run`
if a reprint has the very same fault as the sheet that it replaced, or if both are right. Name it too if
you read an old sheet again, since different findings would be taken as the newest sheet's.

If one page is refused, none of the post is saved.

### How causes are found

Causes are looked for in this order. What one explains doesn't count toward another.

| `kind` | The errors follow | It takes |
|-|-|-|
| `transcription` | the source text | the same wrong cell, at the same place in a source, on two machines |
| `paper_feed` | a line, a column or one cell of a machine's pages | 3 pages with a wrong cell there, and over 5% wrong on the first and the last |
| `missing_dot`, `extra_dot` | a dot on one machine, so a pin | a page with that dot wrong in over 0.5% of the cells where it could be |
| `unexplained` | nothing | 3 pages of one machine with a wrong cell, and over 1% wrong on the first and the last |

A machine's fault also takes 6 wrong cells. Copies of one page of text count once, apart from the
sightings that are described below. A place or a dot has to be wrong at least four times as often as the
rest of those pages would suggest, by a margin that's unlikely to be luck. A place doesn't stand out if it
has so many of a dot's cells that a weak pin's errors could all have fallen there, as column 1 may in
verse. Ten checked pages in a row without a fault end the search for more, again apart from sightings.

Every cause has `first_seen` and `last_seen`, which are checked pages, with the times that they were
embossed. A machine's fault probably began between `clear_before` and `first_seen`, and was gone by
`clear_after`. Those two are the nearest checks that were clear of it, or further ones if the fault
comes and goes. With no `clear_before` it may always have been there, and with no `clear_after` it
may be there still. Every unchecked page that the machine embossed in between is to be inspected. For a
transcription mistake, that page is to be inspected in every unchecked copy.

A check bounds a fault only if it surely came before every page that shows it, or after every one. It
also needs cells that the fault could have spoiled, and only those count toward ruling out luck. So a
line of spaces doesn't clear a lost line, and a line with no top dots doesn't clear trouble that clips
them. A fault is taken to lose a dot, add one or fill blank cells if it did so at least a quarter as
often as it lost or added any one dot. Anything rarer is put down to stray errors. If feed trouble loses
dots, the page should have some of those at that place, whatever else the trouble does. So a line of spaces
doesn't clear a line that slips sideways.

A ruined page is no cause's bound, even if it doesn't show that fault. Nor is a page where one of its source's
mistakes looks like the fault's work, since two machines may have the same fault.

### Faults that come and go

No findings can prove that such a fault has gone, so the service uses a simple rule.

- A *sighting* is a checked page where one line, column or dot stands out by the thresholds above, with
  at least 6 wrong cells on that page.
- However much else is wrong on a page, it's also a sighting of a line or a column that it *loses again*.
  That takes at least 6 wrong cells there, which number at least half of the cells there that should have
  dots, leaving out what the source or a failing pin explains. The page also has to count together with an
  earlier sighting that's part of a cause at that place. So one blank page can fail a repair of the feed.
- A checked page is *ruined* when its wrong cells that neither the source nor another kind of cause
  explains number at least 6, and at least a tenth of its cells that should have dots. A ruined page is
  a sighting of `unexplained`.
- One machine's sightings of the same line, column or dot, or of `unexplained`, count together when at
  most 200 checked pages lie between one and the next. Only pages that could have shown the fault are
  counted.
- Their *usual gap* is the median number of such pages between neighboring sightings, or the larger
  middle one if there are two. A lone sighting has 0.
- It takes ten times the usual gap in clear pages in a row to split a cause, or to give it
  `clear_before` or `clear_after`. The bound is the page that completes that count. It also takes
  enough pages to leave at most a 5% chance that the fault spared them by luck.
- A cause of several pages, with no clear one among them, isn't taken to come and go. It needs only
  the pages that rule out luck, which is the nearest clear one unless the fault is very weak.
- Where the usual gap of ruined pages is above 0, a page with at most 1% of its cells wrong and
  unexplained counts as clear, unless it's ruined itself. So stray errors don't keep that cause open.
- When sightings of a line, a column or `unexplained` count together, and any of them is part of a cause,
  none is dropped for being too few. What's split off, before or after, is a cause with its own bounds,
  even if it's one page.
- Sightings on copies of one page count separately toward the 3 pages once any checked copy of that page,
  from any machine, is clear of that fault. Until then, and for errors too slight to be sightings, copies
  count once. A copy that's at most 1% wrong, and isn't ruined, is clear of ruined pages whatever their
  usual gap.

So if line 25 is lost on pages 10, 15, 20 and 25, the usual gap is 4, and `clear_after` is page 65.

Feed trouble and ruined pages still take 3 pages, unless they count together with a cause. Feed trouble
also has to stand out over all the checked pages from its first to its last, apart from those that are
bad all over. Ruined pages can all be left out if it has 3 sightings on others. It needn't stand out if it
was lost again on a page that's too bad for that.

### Several faults at once

A fault is judged by the errors that the machine's other reported faults can't have made. Each explains
errors only from its `first_seen` to its `last_seen`, and dismissing it doesn't change that.

- A pin explains only its own dot. A cell that's also wrong in another dot is still evidence of something
  else, so a dead pin hides neither a lost line nor a blank page. A pin also explains its dot on the pages
  next to its own, for as long as most of that dot is wrong.
- A pin doesn't explain errors that *crowd* onto a line or a column, since clipped lines look like that. They
  do so if at least 6 cells there are wrong only in failing pins' dots, at four times the rate elsewhere,
  both on that page and over all of the pin's pages.
- A line, a column or one cell explains only its own cells. Where a line crosses a column, that cell counts
  for neither, except for one that the page loses, by the 6 cells and the half above. So it may count for both.
- A line or a column is compared with the rest of the page without the other places' errors. A pin is
  compared with the median of the others, or with the worst that isn't failing, if that's lower.

So if dot 1 is dead and line 25 is lost on one page in twenty, there are two causes, and the line has the
bounds that it would have alone. Each fault that's found can uncover another, so the search is repeated, for
up to six rounds.

### Repairs and dismissals

Neither changes which causes there are, their bounds, the totals, or whether a page is clean. Either takes
a `note` of up to 500 characters.

| A repair of | Covers |
|-|-|
| a `machine`'s `part` `pin_1` to `pin_6` | that dot's `missing_dot` and `extra_dot` causes |
| its `feed` | its `paper_feed` causes |
| `all` of it | all of its causes |
| a `source`'s `page` | that page's `transcription` cause |

A new repair gets 201, and a repeat gets 200. One of a machine or a page that has no run gets 409. Other
bad input gets 400, as does a time over 5 minutes ahead.

A sheet is *after* a repair if its run began at or after `at`, and otherwise it's *before*. So a run that
was under way counts as before. A repair *bears* on a cause that it covers, unless `first_seen` is after
it or `clear_after` is before it.
- It *failed* if `last_seen` is after it. The cause's `failed_repairs` has those times, earliest first.
- Otherwise one check *confirms* it, of a sheet that's after it, and before any later repair that covers
  the cause. The sheet has to be the same machine's, and clear of the fault as a bound has to be, though
  it needn't rule out luck. For a source, it's any copy of the page that has no wrong cell at the place of
  any of the cause's mistakes. A ruined page confirms no repair of either kind.
- The time of the earliest confirmed repair is `repaired_at`, and the cause lists no sheet that's after it.

If a fault comes back so much later that it's a new cause, the old one stays `repaired`. The new one lists
the pages within its own bounds.

A cause keeps its `id` while it's of the same fault, with as many wrong cells on each of the same sheets.
A dismissal is of that id, so new evidence brings the cause back, and withdrawing that evidence dismisses it
again. Dismissing gets 201, or 200 if that's already done, or 404 if no cause has the id now. A dismissed
cause stays in `/causes`, with `dismissed_by` and any `note`. It lists no pages, and is in no volume's
`reasons` or `cause_count`.

A cause's `status` is the first of these that fits:

| `status` | When |
|-|-|
| `dismissed` | A manager has dismissed its id |
| `repaired` | It has `repaired_at` |
| `over` | It has `clear_after` |
| `awaiting_check` | A repair bears on it, and hasn't failed |
| `open` | Otherwise |

## Limits

### Faults that can be missed
- Sightings over 200 pages apart don't count together, and a page with under 6 wrong cells is no sighting.
  So a rare or slight fault can be missed, or called over too soon.
- One or two ruined pages are no cause by themselves, however bad they are. Nor are pages far apart that
  each lose under a tenth of their cells, at a different place each time.
- Trouble on the same page of every copy is no cause while no checked copy is clear of it, or if it's too
  slight to be a sighting.
- A bad page is no sighting of one cell, or of a place that isn't a cause yet. So two pages that lose line
  25, and then two blank ones, give no cause.
- Errors that follow nothing explain nothing. If they're on most pages, they can hide a line that's seldom lost.
- A long history of stray errors can hide or misdate a pin that's dead for only a page or two.
- The same wrong cell on two machines is the source's, even if both have the same dead pin. Until other pages
  show the pins, neither machine's other titles are listed.
- A jam that blanks pages from a different line each time can give a cause for each of many lines. The six
  rounds can then run out, and a line that's found last can miss the pages that lose it again. That was seen
  in 12 of 25 histories with a jam on one page in five, and in none of 25 with one in twenty. The later
  volume was listed in all of them.

### Causes that can be false or misnamed
- Unrelated errors can count together. Three garbled words on the same line look like feed trouble, and so
  does a pin that sticks for the same line three times. Near a real cause, it takes only one. A machine with a
  real fault can get such causes as often as a sound one.
- Feed trouble that loses or adds only a failing pin's dot may be taken for that pin.
- A pin that fails on only a few lines can count against those, as its errors crowd there. That lists more pages.
- Only reported faults explain anything. Four pins that fail together are `unexplained`, and count as losing
  any line or column that's a cause.
- Losing the bottom 7 of 25 lines on every page is `unexplained`, which a repair of the `feed` doesn't cover.
- One failing cell may be reported as its line, if that has under 20 cells, or as its column, if some pages
  are short.
- Stray errors raise some false causes. On 10,000 pages of 1,000 random cells, one a page raised none, three
  up to 3 and ten up to 17. Short pages raise more: with a dot lost in up to one cell in 30, 1,500 pages of verse
  raised 10 false pins. With 0 to 12 on each of 53,000 pages of prose, there were 415 false faults, and 608
  pages were called mistranscribed.

### Bounds and repairs that can be wrong
- A bound is an estimate, and the fault may come back after it.
- One clear check can confirm a repair by luck, so go on checking. If the cause shows again, its pages come
  back on the list.
- One stray error at a pin's dot can fail that pin's good repair.
- If most sightings are on neighboring pages, the usual gap is 0. So a fault that comes in bursts can be a
  cause for each burst, and the pages between those aren't listed. Blank pages in a row are such a burst for
  any line or column that they lose again.
- One stray error at the line, column or dot starts the count of clear pages again, and so does one anywhere
  for ruined pages whose usual gap is 0. Where those are common, a cause may stay open, and list all of the
  machine's later pages, until a repair is confirmed.
- A cell that fails only while its line is a cause is taken for part of that, and can get it called over too soon.

### Requests and stored data
- A misspelt or empty filter on `/dots` is ignored.
- A machine's clock is trusted, however late its run is posted. If it's behind, a reprint can be dated
  before the sheet that it replaced, and the page then still reads as clean.
- Two proofreaders' identical findings are one check, whose author is the first. If it's withdrawn, the
  page is unchecked again.
- A data file that's cut short after a kill can still load, without its later checks.

### Time and memory
- The data is kept in memory, and each report or dismissal reads all of it. With a million pages embossed and
  50,000 checked, the server took 300 MB, and a report under half a second. With 1,000 causes, a dead pin on
  every page or 7,000 repairs, it took up to 8 s, and with five faults at once about 20 s.
- A report has 30 s to answer, and no limit on memory but the server's own. It needs about 1,500 bytes for each
  checked page, or up to 20 KB for one that several faults spoiled.
- A post of checks that needs over about a second gets 422 `over_cpu`, so split it or name its runs. One of 2,000
  pages with no `run`, and 300 checked sheets each, took 0.8 s.
