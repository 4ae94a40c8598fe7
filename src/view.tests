import random
import ./braille { Dots }
import ./evidence { Incidence, incidence_on }
import ./samples { full_sheets, leads_in }
import ./sheet { SheetId }

fn page(expected: List<Text>, found: List<Text>) -> Evidence {
  id = SheetId { embossed_at: Moment.epoch(), volume: "v1", run: "run", page: 1 }
  Evidence(id, "tale", Frozen.of(braille.read_page(expected, found)))
}

fn view_of(evidence: Evidence, search: Search, rivals: List<Pattern> = []) -> View {
  View(search, Frozen.of([evidence]), [rivals])
}

fn read_on(pattern: Pattern, pages: [Evidence]) -> Reading {
  leads_in(pages, :lines).view.read(pattern, List.filled_by(pages.size, at => at))
}

test "a place with the page's only errors has no usual ones" {
  smudged = page(["⠇⠇", "⠇⠇", "⠇⠇"], ["⠇⠇", "⠇⠁", "⠇⠇"])
  expect read_on(Pattern.line(2), [smudged])
    == Reading { chances: 2, wrong: 1, usual: 0.0, may_be_luck: true }
  expect read_on(Pattern.column(2), [smudged])
    == Reading { chances: 3, wrong: 1, usual: 0.0, may_be_luck: true }
  expect read_on(Pattern.spot(2, 2), [smudged, smudged])
    == Reading { chances: 2, wrong: 2, usual: 0.0 }
  expect read_on(Pattern.line(4), [smudged]).chances == 0
}

test "a dead pin accounts for a line that's full of its dot" {
  dead = page(["⠄⠄⠄⠄", "⠇⠁⠁⠁"], ["    ", "⠃⠁⠁⠁"])
  expect read_on(Pattern.line(1), [dead])
    == Reading { chances: 4, wrong: 4, usual: 4.0, may_be_luck: true }
  expect read_on(Pattern.missing_dot(3), [dead]) == Reading { chances: 5, wrong: 5, usual: 0.0 }
}

test "errors at a place that has half of a dot's cells may be luck, until there are eleven" {
  for (cells, may_be_luck) in [(10, true), (11, false)] {
    lost = page(["⠠".repeat(cells), "⠠".repeat(cells)], [" ".repeat(cells), "⠠".repeat(cells)])
    expect read_on(Pattern.line(1), [lost]).may_be_luck == may_be_luck
  }
}

test "no pin stands out on a page that lost every dot" {
  blank = page(["⠿⠿"], ["  "])
  expect read_on(Pattern.missing_dot(3), [blank]) == Reading { chances: 2, wrong: 2, usual: 2.0 }
}

type Small = u8 where 1 <= it <= 3

test "a reading counts the cells that its pattern covers and shows in" (
  lines: [[(Dots, Dots); 3]; 3],
  line: Small,
  column: Small,
  dot: braille.Dot,
) {
  evidence = page(
    lines.map(cells => cells.map(cell => braille.character(cell.0)).join("")),
    lines.map(cells => cells.map(cell => braille.character(cell.1)).join("")),
  )
  patterns: List<Pattern> = [
    :line(line),
    :column(column),
    :spot(line, column),
    :missing_dot(dot),
    :extra_dot(dot),
    :unexplained,
  ]
  for pattern in patterns {
    reading = read_on(pattern, [evidence])
    expect reading.chances == evidence.cells.value.count(cell => pattern.covers(cell))
    expect reading.wrong == evidence.cells.value.count(cell => pattern.shows_in(cell))
    expect incidence_on([evidence], pattern)
      == Incidence { chances: reading.chances, wrong: reading.wrong }
  }
}

// In one cell in so many, the dots in `lost` are taken out, and those in `added` put in.
data Noise { lost: Dots, added: Dots, one_in: Int } where 1 <= one_in <= 100

test "a page's suspects take in every place that it shows" (noises: [Noise; 2], seed: u8) {
  var luck = random.new(seed)
  sheet = full_sheets("east", "tale", 1, (_, cell) => {
    noise = noises[if cell.line == 1 or cell.column == 1 { 0 } else { 1 }]
    if luck.below(noise.one_in) == 0 {
      (cell.found & ~noise.lost) | noise.added
    } else {
      cell.found
    }
  })[0]

  noisy = Evidence(sheet.id, sheet.source, sheet.cells)
  views = [Search.lines, Search.columns, Search.spots].map(it => view_of(noisy, it, [:line(2)]))
  without_rivals = view_of(noisy, :spots)
  suspects = views.flat_map(view => view.suspects_on(0))
  for cell in noisy.wrong.value {
    for at, place in [Pattern.line(cell.line), Pattern.column(cell.column)] {
      expect suspects.has(place) == views[at].search.is_shown_by(views[at].read(place, [0]))
    }

    spot = Pattern.spot(cell.line, cell.column)
    expect suspects.has(spot) or not Search.spots.is_shown_by(without_rivals.read(spot, [0]))
  }
}
