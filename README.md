# Tracing faulty braille dots

An HTTP service that totals proofreaders' braille findings dot by dot, and separates transcription
mistakes from failing pins and paper feed trouble. Machines post what they embossed, and proofreaders
post what they checked. Managers get likely causes, when each began, and which volumes to inspect.

## Running it

    stet build
    export MACHINE_TOKENS=east:[REDACTED],west:west-demo-token-0002
    export PROOFREADER_TOKENS=pia:[REDACTED]
    export MANAGER_TOKENS=meg:[REDACTED]
    tmp/main

Each setting is a list of `name:token` pairs. Use long random tokens, and restart to change them. The
server listens on `HOST` and `PORT` (127.0.0.1:8080), and keeps its data in the folder `DATA` (data).

In another shell, have a machine emboss a volume, find dot 3 missing on page 8, and ask why:

    curl 127.0.0.1:8080/runs -H 'Authorization: Bearer [REDACTED]' --json '{
      "volume": "tale-001", "source": "tale", "first_page": 1, "last_page": 20,
      "embossed_at": "2027-01-04T08:00:00Z"}'
    curl 127.0.0.1:8080/checks -H 'Authorization: Bearer [REDACTED]' --json '{
      "volume": "tale-001", "pages": [
        {"page": 5, "expected": ["⠞⠓⠑ ⠟⠥⠊⠉⠅", "⠃⠗⠕⠺⠝"], "found": ["⠞⠓⠑ ⠟⠥⠊⠉⠅", "⠃⠗⠕⠺⠝"]},
        {"page": 8, "expected": ["⠋⠕⠭ ⠚⠥⠍⠏⠎", "⠕⠧⠑⠗"], "found": ["⠋⠑⠩ ⠚⠡⠉⠋⠊", "⠑⠣⠑⠓"]}]}'
    curl 127.0.0.1:8080/dots -H 'Authorization: Bearer [REDACTED]'
    curl 127.0.0.1:8080/causes -H 'Authorization: Bearer [REDACTED]'
    curl 127.0.0.1:8080/inspections -H 'Authorization: Bearer [REDACTED]'

The cause is "east: failing pin, dot 3 is missing". It began after page 5 and by page 8, so pages 6
to 7 and 9 to 20 are to be inspected.

## Routes

A *source* is one edition of a text, as it's laid out in pages. A *volume* is one physical copy of
it. A *run* is a range of a volume's pages that one machine embossed, and a later run of the same
page is a reprint. A *check* is what a proofreader expected and found on one whole page: two lists of
lines, in Unicode's six-dot braille, where a space is a blank cell too.

| Route | Who | What it does |
|-|-|-|
| `POST /runs` | machines | Records a run, and returns its id |
| `POST /checks` | proofreaders | Records checks. A page that was reprinted also needs its `run` id |
| `GET /volumes/:volume` | proofreaders, managers | Its runs, and each page as `clean`, `faulty` or `unchecked` |
| `GET /volumes/:volume/runs/:run/checks/:page` | proofreaders, managers | A check's wrong cells |
| `DELETE /volumes/:volume/runs/:run/checks/:page` | its author, managers | Withdraws a mistaken check |
| `DELETE /volumes/:volume/runs/:run` | managers | Withdraws a mistaken run that has no checks |
| `GET /dots` | managers | Each dot's missing and extra counts and rates. Narrow it by `machine`, `source`, `volume`, `from` and `before` |
| `GET /causes` | managers | Likely causes, with their evidence and times |
| `GET /inspections` | managers | The volumes with unchecked pages that a cause may have spoiled, most pages first |

## How causes are found

Errors are explained in this order, and what one row explains isn't counted again in a later one.

| `kind` | The errors follow | It takes |
|-|-|-|
| `transcription` | the source text | the same wrong cell, at the same place in a source, on two machines |
| `paper_feed` | a line, a column or one cell of a machine's pages | 3 pages with over 5% of the cells there wrong |
| `missing_dot`, `extra_dot` | a dot on one machine, so a pin | a page with that dot wrong in over 0.5% of the cells where it could be |
| `unexplained` | nothing | 3 pages of one machine with over 1% of their cells wrong |

A machine's fault also takes 6 wrong cells, and copies of one page of text count once. A place or a
dot has to be wrong at least four times as often as the rest of those pages would suggest, by a margin
that's unlikely to be luck. Ten checked pages in a row without it end the search for more, apart
from sightings, which are described below.

Every cause has `first_seen` and `last_seen`, which are checked pages, with the times that they were
embossed. A machine's fault probably began between `clear_before` and `first_seen`, and was gone by
`clear_after`. Those two are the nearest checks that were clear of it, or further ones if the fault
comes and goes. With no `clear_before` it may always have been there, and with no `clear_after` it
may be there still. Every unchecked page that the machine embossed in between is to be inspected. For a
transcription mistake, that page is to be inspected in every unchecked copy.

### Faults that come and go

No findings can prove that such a fault has gone, so the service uses a simple rule.

- A *sighting* is a checked page where one line, column or dot stands out by the thresholds above, with
  at least 6 wrong cells on that page.
- One machine's sightings of the same line, column or dot count together when at most 200 checked pages
  lie between one and the next. Only pages that could have shown the fault are counted.
- Their *usual gap* is the median number of such pages between neighboring sightings, or the larger
  middle one if there are two. A lone sighting has 0.
- It takes ten times the usual gap in clear pages in a row to split a cause, or to give it
  `clear_before` or `clear_after`. The bound is the page that completes that count. It also takes
  enough pages to leave at most a 5% chance that the fault spared them by luck.
- A cause of several pages, with no clear one among them, isn't taken to come and go. It needs only
  the pages that rule out luck, which is the nearest clear one unless the fault is very weak.

Feed trouble still takes 3 pages of text, and has to stand out over all the checked pages from its
first to its last, apart from those that are bad all over. So if line 25 is lost on pages 10, 15, 20
and 25, the usual gap is 4, and `clear_after` is page 65.

The rule has limits:
- A bound is an estimate, and the fault may come back after it.
- Sightings over 200 pages apart don't count together, and a page with under 6 wrong cells is no
  sighting. A fault that's so rare or so slight can still be missed, or called over too soon.
- If most sightings are on neighboring pages, the usual gap is 0. So a fault that comes in bursts can
  be a cause for each burst, and the unchecked pages between those aren't listed.
- One stray error at the line, column or dot starts the count of clear pages again. Where those are
  common, a cause may stay open long after a repair, with all of the machine's later pages listed.
- Unrelated errors can count together. Three garbled words that happen to be on the same line look like
  feed trouble, and so does a pin that happens to stick for the same line three times.

## What's proved, and what's tested

Proved, for every input:
- A dot's totals count exactly the cells that should have had it and those of them that lack it, and
  likewise for extra dots. Choosing the checks to total, and dividing for the rate, are only tested.
- Among copies of a page, a wrong cell is attributed to the source exactly when two machines made it.
  The cells that are set aside for judging a machine are exactly the rest. Gathering a page's copies,
  and judging the machine by those cells, are only tested.
- Given a volume's runs and checks, a page is clean exactly when its newest sheet was checked and has
  no wrong cell. Loading those from the store is only tested.
- `clear_before` and `clear_after` are checked pages on either side of the fault, whose cells could
  have shown it and didn't, apart from cells that another cause explains. Which cells can show a
  fault, and the order of sheets, are only tested. That those pages are far enough away is an estimate.
- Given a fault's first and last pages and its usual gap, each bound is at least ten times that gap away
  in clear pages, and no page from the first to the last is outside the bounds. Finding sightings and
  their usual gap, joining and splitting causes, and that the clear pages are the nearest ones in a
  row, are only tested.
- No unchecked page of a volume is overlooked, and one from a faulty machine is let off only if it came
  before `clear_before` or after `clear_after`. The order of sheets, and putting the list to inspect
  together, are only tested.
- No route edits a saved run or check, saves a check of a page that wasn't embossed, removes a run that
  has checks, or lets anyone but its author or a manager withdraw a check.

Checked on every write: only the machine itself adds its run, only the proofreader themselves adds
their check, and only a manager withdraws a run.

Only tested: reading braille, finding faults and their dates, who may read what, and that accepted
checks survive crashes, races and retries without counting twice. The faults in the tests are planted
in made-up pages. On 10,000 pages of 1,000 cells with only random errors, one error a page raised no
false cause, three raised up to 3 and ten up to 17, and counting sightings together added none. With a
word of 7 cells garbled at random on one page in fifty, it added 3.

The data is kept in memory, and each report reads all of it. With a million pages embossed and 50,000
checked, the server took 300 MB, and each report under half a second. Hundreds of open causes cost more.
When one machine embossed all of those pages, and lost a line at random on one in ten, `/causes` took
3 s, and `/inspections` answered 507, since it gives every volume a reason for each such cause.
