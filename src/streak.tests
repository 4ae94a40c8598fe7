import random
import ./braille { Cell, Dots }
import ./samples { dot_3, every_dot, full_sheets, leads_in, losing }

fn evidence(pages: Int, emboss: fn(Int, Cell) -> Dots) -> List<Evidence> {
  full_sheets("east", "tale", pages, emboss)
    .map(sheet => Evidence(sheet.id, sheet.source, sheet.cells))
}

// Each streak's pattern, and its first and last page.
fn streaks_in(pages: [Evidence], search: Search) -> List<(Pattern, Int, Int)> {
  find_streaks(leads_in(pages, search))
    .map(it => (it.pattern, pages[it.first].id.page, pages[it.last].id.page))
}

test "a failing pin is found from its first page to its last, and isn't taken for a place" {
  var luck = random.new(1)
  one_in = each(1, 3, 10, 40)
  pages =
    evidence(40, (page, cell) => losing(dot_3, cell, 11 <= page <= 30 and luck.below(one_in) == 0))
  expect streaks_in(pages, :pins) == [(:missing_dot(3), 11, 30)]
  for search in [Search.lines, Search.columns, Search.spots] {
    expect streaks_in(pages, search).is_empty()
  }
}

test "errors that follow a line, a column or one cell are found there" {
  line = evidence(8, (page, cell) => losing(every_dot, cell, page >= 4 and cell.line == 25))
  expect streaks_in(line, :lines) == [(:line(25), 4, 8)]
  expect streaks_in(line, :columns).is_empty()

  column = evidence(8, (page, cell) => losing(every_dot, cell, page <= 3 and cell.column == 1))
  expect streaks_in(column, :columns) == [(:column(1), 1, 3)]

  spot = evidence(6, (_, cell) => if cell.line == 2 and cell.column == 7 {
    cell.found ^ 1
  } else {
    cell.found
  })

  expect streaks_in(spot, :spots) == [(:spot(2, 7), 1, 6)]
}

test "a place needs three pages, and a pin six cells" {
  expect streaks_in(evidence(2, (_, cell) => losing(every_dot, cell, cell.line == 1)), :lines)
    .is_empty()
  for cells in [5, 6] {
    var left = cells
    pages = evidence(1, (_, cell) => {
      if left == 0 or (cell.found & dot_3) == 0 { return cell.found }
      left -= 1
      cell.found & ~dot_3
    })

    expect streaks_in(pages, :pins).size == cells - 5
  }
}

test "ten quiet pages end a streak" {
  nine = evidence(11, (page, cell) => losing(dot_3, cell, page is 1 | 11))
  expect streaks_in(nine, :pins) == [(:missing_dot(3), 1, 11)]
  ten = evidence(12, (page, cell) => losing(dot_3, cell, page is 1 | 12))
  expect streaks_in(ten, :pins) == [(:missing_dot(3), 1, 1), (:missing_dot(3), 12, 12)]
}

test "many copies of one bad page aren't feed trouble" {
  page = evidence(1, (_, cell) => losing(every_dot, cell, cell.line == 1))[0]
  expect streaks_in(List.filled(20, page), :lines).is_empty()
}

test "errors at random follow no pin and no place" {
  var luck = random.new(2)
  one_in = each(10, 100, 300, 1_000)
  pages = evidence(100, (_, cell) => {
    if luck.below(one_in) == 0 { cell.found ^ (u8(1) << luck.below(6)) } else { cell.found }
  })

  for search in [Search.lines, Search.columns, Search.spots, Search.pins] {
    expect streaks_in(pages, search).is_empty()
  }
}
