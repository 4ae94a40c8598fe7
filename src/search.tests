import random
import ./braille { Cell, Dots }
import ./evidence { are_strays, read_pattern }
import ./samples { dot_3, every_dot, full_sheets, leads_in, losing }
import ./streak

fn evidence(pages: Int, emboss: fn(Int, Cell) -> Dots) -> List<Evidence> {
  full_sheets("east", "tale", pages, emboss)
    .map(sheet => Evidence(sheet.id, sheet.source, sheet.cells))
}

// Each streak's pattern, and its first and last page.
fn streaks_in(pages: [Evidence], search: Search) -> List<(Pattern, Int, Int)> {
  streak.find_streaks(leads_in(pages, search))
    .map(it => (it.pattern, pages[it.first].id.page, pages[it.last].id.page))
}

test "a failing pin is found from its first page to its last, and isn't taken for a place" {
  var luck = random.new(1)
  one_in = each(1, 3, 10, 40)
  pages =
    evidence(40, (page, cell) => losing(dot_3, cell, 11 <= page <= 30 and luck.below(one_in) == 0))
  expect streaks_in(pages, :pins) == [(:missing_dot(3), 11, 30)]
  for search in [Search.lines, Search.columns, Search.spots] {
    expect streaks_in(pages, search).is_empty()
  }
}

test "errors that follow a line, a column or one cell are found there" {
  line = evidence(8, (page, cell) => losing(every_dot, cell, page >= 4 and cell.line == 25))
  expect streaks_in(line, :lines) == [(:line(25), 4, 8)]
  expect streaks_in(line, :columns).is_empty()

  column = evidence(8, (page, cell) => losing(every_dot, cell, page <= 3 and cell.column == 1))
  expect streaks_in(column, :columns) == [(:column(1), 1, 3)]

  spot = evidence(6, (_, cell) => if cell.line == 2 and cell.column == 7 {
    cell.found ^ 1
  } else {
    cell.found
  })

  expect streaks_in(spot, :spots) == [(:spot(2, 7), 1, 6)]
}

test "a place needs three pages, and a pin six cells" {
  expect streaks_in(evidence(2, (_, cell) => losing(every_dot, cell, cell.line == 1)), :lines)
    .is_empty()
  for cells in [5, 6] {
    var left = cells
    pages = evidence(1, (_, cell) => {
      if left == 0 or (cell.found & dot_3) == 0 { return cell.found }
      left -= 1
      cell.found & ~dot_3
    })

    expect streaks_in(pages, :pins).size == cells - 5
  }
}

test "ten quiet pages end a streak" {
  nine = evidence(11, (page, cell) => losing(dot_3, cell, page is 1 | 11))
  expect streaks_in(nine, :pins) == [(:missing_dot(3), 1, 11)]
  ten = evidence(12, (page, cell) => losing(dot_3, cell, page is 1 | 12))
  expect streaks_in(ten, :pins) == [(:missing_dot(3), 1, 1), (:missing_dot(3), 12, 12)]
}

test "many copies of one bad page aren't feed trouble" {
  page = evidence(1, (_, cell) => losing(every_dot, cell, cell.line == 1))[0]
  expect streaks_in(List.filled(20, page), :lines).is_empty()
}

test "errors at random follow no pin and no place" {
  var luck = random.new(2)
  one_in = each(10, 100, 300, 1_000)
  pages = evidence(100, (_, cell) => {
    if luck.below(one_in) == 0 { cell.found ^ (u8(1) << luck.below(6)) } else { cell.found }
  })

  for search in [Search.lines, Search.columns, Search.spots, Search.pins] {
    expect streaks_in(pages, search).is_empty()
  }
}

// A line with this many cells that should have dots, of which the first few are lost, and 10
// blanks.
fn page_losing(lost: Int, dotted: Int) -> Evidence {
  expected = "⠇".repeat(dotted) + " ".repeat(10)
  found = " ".repeat(lost) + "⠇".repeat(dotted - lost) + " ".repeat(10)
  sheet = samples.short_sheet("east", "tale", 1, expected, found)
  Evidence(sheet.id, sheet.source, sheet.cells)
}

fn is_ruined(page: Evidence) -> Bool { Search.unexplained.sighted_on(page) == [:unexplained] }

test "a page is ruined by 6 wrong cells that are a tenth of those that should have dots" {
  expect is_ruined(page_losing(6, 60)) and is_ruined(page_losing(7, 61))
  expect not is_ruined(page_losing(6, 61)) and not is_ruined(page_losing(5, 5))
}

test "explained cells don't ruin a page, but still count among those that should have dots" {
  (dotted, is_enough) = each((60, true), (61, false))
  whole = page_losing(8, dotted)
  cells = whole.cells.value
  rest = Evidence(whole.id, whole.source, Frozen.of(copy cells[1..]), [cells[0]])
    .without(cell => cell.column == 2)
  expect is_ruined(rest) == is_enough
}

test "stray errors are up to 1% of all of a page's cells, unless they ruin it" {
  (dotted_lines, wrong, is_stray) = each((6, 7, true), (6, 8, false), (1, 6, false))
  var expected = List.filled(dotted_lines, "⠇".repeat(60) + " ".repeat(40))
  expected.grow_to(7, " ".repeat(100))
  var cells = braille.read_page(expected, expected)
  for edit cell in cells[..wrong] { cell.found = 0 }
  for edit cell in cells[600..] { cell.found = every_dot }
  page = Evidence(page_losing(0, 0).id, "tale", Frozen.of(cells)).without(cell => cell.line == 7)
  expect are_strays(page.wrong_cells(), page.extent) == is_stray
}

// In one cell in so many, the dots in `lost` are taken out, and those in `added` put in.
data Noise { lost: Dots, added: Dots, one_in: Int } where 1 <= one_in <= 100

test "a page's suspects take in every place that it shows" (noises: [Noise; 2], seed: u8) {
  var luck = random.new(seed)
  page = evidence(1, (_, cell) => {
    noise = noises[if cell.line == 1 or cell.column == 1 { 0 } else { 1 }]
    if luck.below(noise.one_in) == 0 {
      (cell.found & ~noise.lost) | noise.added
    } else {
      cell.found
    }
  })[0].with_rivals([:line(2)])

  suspects = [Search.lines, Search.columns, Search.spots].flat_map(search => search.suspects(page))
  for cell in page.wrong.value {
    for place in [Pattern.line(cell.line), Pattern.column(cell.column)] {
      expect suspects.has(place) == search_for(place).is_shown_by(read_pattern(place, [page]))
    }

    spot = Pattern.spot(cell.line, cell.column)
    expect suspects.has(spot)
      or not Search.spots.is_shown_by(read_pattern(spot, [page.with_rivals([])]))
  }
}
