// Finding the stretches of one machine's checked pages whose errors follow a pattern. README.md
// gives the same thresholds in a user's words.

import ./braille { Cell }
import ./pattern { Evidence, Extent, Pattern, Reading }

// The kinds of pattern, in the order that they're first searched for. Places come first, because
// they're judged in a way that allows for failing pins, and pins aren't judged so for places.
pub table Search | least_rate: F64 | least_pages: Int {
  lines          | 0.05            | 3
  columns        | 0.05            | 3
  spots          | 0.05            | 3
  pins           | 0.005           | 1
  unexplained    | 0.01            | 3
}

pub table search_for(pattern: Pattern) -> Search {
  :line(_)                         => :lines
  :column(_)                       => :columns
  :spot(_, _)                      => :spots
  :missing_dot(_) or :extra_dot(_) => :pins
  :unexplained                     => :unexplained
}

const least_wrong_cells = 6
const times_usual = 4.0

// A pattern's episode ends after this many checked pages that could have shown it and didn't.
const quiet_pages = 10

// The log of the odds against luck. It's high because every page is searched at every place.
const least_surprise = 20.0

// A fault that comes and goes is taken to be gone after this many times its usual gap.
const times_usual_gap = 10

// The positions of the first and last pages that show the pattern. `usual_gap` is how many pages
// tend to lie between its sightings, if it comes and goes. Ruined pages that do so set
// `ignores_strays`, since any wrong cell at all would look like their fault's work.
pub data Episode {
  pattern: Pattern,
  first: Size,
  last: Size,
  usual_gap: Size = 0,
  ignores_strays: Bool = false,
} where first <= last

// Whether this episode's fault shows on a page, which may be outside it.
pub fn Episode.shows_on(self, page: Evidence) -> Bool {
  // The claims about bounds call this too, so it's tied to README.md's rule here.
  claim result == (page.spoiled_cells(@pattern) > 0 and not @overlooks(wrong_on(page), page.extent))

  not (@ignores_strays and are_strays(page.wrong_cells(), page.extent)) and page.shows(@pattern)
}

// Whether the fault might show on a page, if its source's mistakes were put down to the machine.
pub fn Episode.may_hide_on(self, page: Evidence) -> Bool {
  claim result
    == ((any cell in page.source_cells { @pattern.shows_in(cell) })
      and not @overlooks(wrong_on(page) + page.source_cells.size, page.extent))

  page.may_hide(@pattern)
    and not (@ignores_strays
      and are_strays(page.wrong_cells() + page.source_cells.size, page.extent))
}

spec fn Episode.overlooks(self, wrong: Int, page: Extent) -> Bool {
  @ignores_strays and 100 * wrong <= page.cells and not is_ruin(wrong, page)
}

// The fewest clear pages in a row that can bound this episode, or part it from another.
pub fn Episode.least_clear_pages(self) -> Int { max(1, times_usual_gap * @usual_gap) }

// Whether each of its pages that could have shown the pattern did.
pub spec fn Episode.is_on_every_page(self, pages: [Evidence]) -> Bool {
  @last < pages.size and every at in @first..@last + 1 {
    if pages[at].could_show(@pattern) { @shows_on(pages[at]) }
  }
}

pub spec fn Episode.takes_in(self, part: Episode) -> Bool {
  @pattern == part.pattern and @first <= part.first and part.last <= @last
}

pub spec fn Episode.is_in_one_of(self, wholes: [Episode]) -> Bool {
  any whole in wholes { whole.takes_in(self) }
}

// Spans both episodes, and all that lies between them.
pub fn Episode.joined(self, other: Episode) -> Episode {
  Episode {
    pattern: @pattern,
    first: min(@first, other.first),
    last: max(@last, other.last),
    usual_gap: max(@usual_gap, other.usual_gap),
    ignores_strays: @ignores_strays or other.ignores_strays,
  }
}

// `pages` are in the order that they were embossed. So are the episodes of any one pattern.
pub fn find_episodes(pages: [Evidence], search: Search) -> List<Episode> {
  var open = Map<Pattern, Streak>(), ended = List<Episode>()
  for at, page in pages {
    for pattern in search.suspects(page) { _ = open.get_or_insert(pattern, Streak { first: at }) }
    for pattern in open.keys() {
      edit streak = open.get(pattern) else panic("that's one of its keys")
      reading = pattern.read(pages[at..at + 1])
      if streak.goes_on(at, reading, page.relapses.has(pattern), search) { continue }
      if streak.episode(pattern, pages, search) is some(episode) { ended.push(episode) }
      _ = open.swap_remove(pattern)
    }
  }

  ended + open.filter_map((pattern, streak) => streak.episode(pattern, pages, search))
}

spec fn wrong_on(page: Evidence) -> Int {
  page.cells.value.count(cell => cell.found != cell.expected)
}

// README.md's rule. It repeats the code's numbers, so that one slip can't change both.
spec fn is_ruin(wrong: Int, page: Extent) -> Bool { wrong >= 6 and 10 * wrong >= page.dotted }

fn are_ruinous(wrong: Int, page: Extent) -> Bool {
  wrong >= max(least_wrong_cells, page.dotted.ceil_div(10))
}

// A page that's mostly spaces can be ruined by 1% of its cells.
fn are_strays(wrong: Int, page: Extent) -> Bool {
  wrong <= page.cells / 100 and not are_ruinous(wrong, page)
}

// Whether the page is ruined, if nothing else explains its wrong cells.
pub fn looks_ruined(page: Evidence) -> Bool { are_ruinous(page.wrong_cells(), page.extent) }

// Whether a line or a column is mostly wrong on this page, whatever the rest is like.
pub fn is_lost(place: Pattern, page: Evidence) -> Bool {
  // README.md's rule, with its numbers repeated so that one slip can't change both.
  claim result
    == (place is :line(_) | :column(_)
      and page.spoiled_cells(place) >= 6
      and 2 * page.spoiled_cells(place)
        >= page.cells.value.count(cell => place.covers(cell) and cell.expected != 0))

  if place is not :line(_) | :column(_) { return false }
  wrong = page.wrong.value.count(cell => place.covers(cell))
  wrong >= least_wrong_cells
    and 2 * wrong >= page.cells.value.count(cell => place.covers(cell) and cell.expected != 0)
}

// The lines, columns or pins that stand out on this page alone or are lost on it again, or
// `unexplained` if it's ruined.
pub fn Search.sighted_on(self, page: Evidence) -> List<Pattern> {
  claim if self is :unexplained {
    result.has(:unexplained) == is_ruin(wrong_on(page), page.extent)
  }

  if self is :unexplained {
    return if looks_ruined(page) { [:unexplained] } else { [] }
  }

  if self is :spots or page.wrong_cells() < least_wrong_cells { return [] }

  if self is :pins {
    alone = [page]
    return @suspects(page).filter(pin => @is_sighting(pin.read(alone)))
  }

  // Most pages have too few wrong cells at any one place to be worth reading.
  var wrong = [0; 256]
  for cell in page.wrong.value { wrong[@number_of(cell)] += 1 }
  if wrong.all(count => count < least_wrong_cells) { return [] }
  @places_on(page, reading => @is_sighting(reading))
}

fn Search.number_of(self, cell: Cell) -> u8 {
  if self is :lines { cell.line } else { cell.column }
}

// The lines, or else the columns, that pass this test on a page or are relapses there.
fn Search.places_on(self, page: Evidence, passes: fn(Reading) -> Bool) -> List<Pattern> {
  readings = page.read_each(
    cell => @number_of(cell),
    number => if self is :lines { :line(number) } else { :column(number) },
  )
  readings.filter(it => passes(it.1)).map(it => it.0) + page.relapses
}

pub fn Search.stands_out_on(self, page: Evidence, pattern: Pattern) -> Bool {
  page.wrong.value.count(cell => pattern.shows_in(cell)) >= least_wrong_cells
    and @is_sighting(pattern.read([page]))
}

fn Search.is_sighting(self, reading: Reading) -> Bool {
  @is_shown_by(reading) and stands_out(reading)
}

// Whether one page has enough of a pattern's errors to be part of an episode.
fn Search.is_shown_by(self, reading: Reading) -> Bool {
  F64(reading.wrong) > times_usual * reading.usual + @least_wrong(reading)
}

// Whether a page is so bad, both at the pattern and elsewhere, that the pattern can't stand out.
pub fn Search.is_bad_all_over(self, reading: Reading) -> Bool {
  min(F64(reading.wrong), reading.usual) > @least_wrong(reading) and not @is_shown_by(reading)
}

fn Search.least_wrong(self, reading: Reading) -> F64 { @least_rate * F64(reading.chances) }

// The patterns of this kind that a page's errors could be part of.
fn Search.suspects(self, page: Evidence) -> List<Pattern> {
  if not page.has_errors() { return [] }
  match self {
    :lines | :columns => @places_on(page, reading => @is_shown_by(reading))
    :spots => page.unusual_cells(times_usual).map(cell => Pattern.spot(cell.line, cell.column))
    :pins => {
      var pins = List<Pattern>()
      for dot in 1..=6 {
        pins.extend([Pattern.missing_dot(dot), Pattern.extra_dot(dot)])
      }

      pins
    }
    :unexplained => [:unexplained]
  }
}

// An episode in the making. `last` is none until a page has shown the pattern.
data Streak { first: Size, last: Size? = none, quiet: Int = 0 }

// Takes in the next page, and returns false if the streak is over.
fn Streak.goes_on(edit self, at: Size, reading: Reading, is_relapse: Bool, search: Search) -> Bool {
  if is_relapse or search.is_shown_by(reading) {
    @last = at
    @quiet = 0
    return true
  }

  if reading.chances > 0 { @quiet += 1 }

  // A page that's swamped by other errors would drown the evidence if the streak ran across it.
  is_swamped = reading.usual > search.least_wrong(reading)
  @last is not none and @quiet < quiet_pages and not is_swamped
}

// Returns none if the streak's errors are too few, or could be luck.
fn Streak.episode(self, pattern: Pattern, pages: [Evidence], search: Search) -> Episode? {
  last = try @last
  stretch = pages[@first..last + 1]
  if stretch.size < search.least_pages { return none }
  if not has_relapse(pattern, stretch) and not stands_out(pattern.read(stretch)) { return none }
  if not is_on_enough_pages(pattern, stretch, search) { return none }
  if not is_in_enough_cells(pattern, stretch) { return none }
  Episode { pattern, first: @first, last }
}

pub fn has_relapse(pattern: Pattern, pages: [Evidence]) -> Bool {
  pages.any(page => page.relapses.has(pattern))
}

// Whether these are enough wrong cells, and enough more than usual, to suggest a fault.
pub fn are_unusual(wrong: Int, usual: F64) -> Bool {
  wrong >= least_wrong_cells and F64(wrong) >= times_usual * usual
}

pub fn stands_out(reading: Reading) -> Bool {
  if reading.may_be_luck or not are_unusual(reading.wrong, reading.usual) { return false }

  // This is the log-likelihood ratio of a Poisson count.
  (wrong, usual) = (F64(reading.wrong), reading.usual)
  usual == 0.0 or wrong * (wrong / usual).ln() - (wrong - usual) >= least_surprise
}

// Copies of one page count once, since they'd repeat a source mistake that no second machine has
// made yet. But each confirmed sighting counts.
pub fn is_on_enough_pages(pattern: Pattern, pages: [Evidence], search: Search) -> Bool {
  claim result or every a in pages {
    every b in pages {
      every c in pages { not are_three_pages(pattern, a, b, c) }
    }
  }

  var text_pages = Set<(Text, Int)>(), confirmed_pages = Set<(Text, Int)>(), repeats: Size = 0
  for at, page in pages {
    invariant text_pages.size < search.least_pages
    invariant every done in pages[..at] {
      if done.shows(pattern) { text_pages.has((done.source, done.id.page)) }
    }

    if not page.shows(pattern) { continue }
    _ = text_pages.add(page.text_page())
    if page.confirmed.has(pattern) and not confirmed_pages.add(page.text_page()) { repeats += 1 }
    if text_pages.size + repeats >= search.least_pages { return true }
  }

  false
}

// Whether a pattern shows on each of these, and no two are copies.
pub spec fn are_three_pages(pattern: Pattern, a: Evidence, b: Evidence, c: Evidence) -> Bool {
  a.shows(pattern)
    and b.shows(pattern)
    and c.shows(pattern)
    and are_different_text(a, b)
    and are_different_text(b, c)
    and are_different_text(a, c)
}

spec fn are_different_text(a: Evidence, b: Evidence) -> Bool {
  a.source != b.source or a.id.page != b.id.page
}

// Copies of one cell count once, as those of a page do. A sighting has enough by itself.
fn is_in_enough_cells(pattern: Pattern, pages: [Evidence]) -> Bool {
  var text_cells = Set<(Text, Int, u8, u8)>()
  for page in pages {
    for cell in page.wrong.value {
      if not pattern.shows_in(cell) { continue }
      text_cells.add((page.source, page.id.page, cell.line, cell.column))
      if text_cells.size >= least_wrong_cells { return true }
    }
  }

  false
}
