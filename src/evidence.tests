fn page(expected: List<Text>, found: List<Text>) -> Evidence {
  id = SheetId { embossed_at: Moment.epoch(), volume: "v1", run: "run", page: 1 }
  Evidence(id, "tale", Frozen.of(braille.read_page(expected, found)))
}

test "a place with the page's only errors has no usual ones" {
  smudged = page(["⠇⠇", "⠇⠇", "⠇⠇"], ["⠇⠇", "⠇⠁", "⠇⠇"])
  expect read_pattern(Pattern.line(2), [smudged])
    == Reading { chances: 2, wrong: 1, usual: 0.0, may_be_luck: true }
  expect read_pattern(Pattern.column(2), [smudged])
    == Reading { chances: 3, wrong: 1, usual: 0.0, may_be_luck: true }
  expect read_pattern(Pattern.spot(2, 2), [smudged, smudged])
    == Reading { chances: 2, wrong: 2, usual: 0.0 }
  expect read_pattern(Pattern.line(4), [smudged]).chances == 0
}

test "a dead pin accounts for a line that's full of its dot" {
  dead = page(["⠄⠄⠄⠄", "⠇⠁⠁⠁"], ["    ", "⠃⠁⠁⠁"])
  expect read_pattern(Pattern.line(1), [dead])
    == Reading { chances: 4, wrong: 4, usual: 4.0, may_be_luck: true }
  expect read_pattern(Pattern.missing_dot(3), [dead])
    == Reading { chances: 5, wrong: 5, usual: 0.0 }
}

test "errors at a place that has half of a dot's cells may be luck, until there are eleven" {
  for (cells, may_be_luck) in [(10, true), (11, false)] {
    lost = page(["⠠".repeat(cells), "⠠".repeat(cells)], [" ".repeat(cells), "⠠".repeat(cells)])
    expect read_pattern(Pattern.line(1), [lost]).may_be_luck == may_be_luck
  }
}

test "no pin stands out on a page that lost every dot" {
  blank = page(["⠿⠿"], ["  "])
  expect read_pattern(Pattern.missing_dot(3), [blank])
    == Reading { chances: 2, wrong: 2, usual: 2.0 }
}

type Small = u8 where 1 <= it <= 3

test "a reading counts the cells that its pattern covers and shows in" (
  lines: [[(braille.Dots, braille.Dots); 3]; 3],
  line: Small,
  column: Small,
  dot: braille.Dot,
) {
  evidence = page(
    lines.map(cells => cells.map(cell => braille.character(cell.0)).join("")),
    lines.map(cells => cells.map(cell => braille.character(cell.1)).join("")),
  )
  patterns: List<Pattern> = [
    :line(line),
    :column(column),
    :spot(line, column),
    :missing_dot(dot),
    :extra_dot(dot),
    :unexplained,
  ]
  for pattern in patterns {
    reading = read_pattern(pattern, [evidence])
    expect reading.chances == evidence.cells.value.count(cell => pattern.covers(cell))
    expect reading.wrong == evidence.cells.value.count(cell => pattern.shows_in(cell))
  }
}
