import ./braille { Cell, Dots }
import ./samples { every_dot, full_sheets, losing, spans_of, top_dots }
import ./sheet { Sheet }

// Line 25 is lost on pages 2 to 4, and the `blank` pages are wholly blank.
fn with_blank_pages(blank: [Int]) -> List<Text> {
  sheets = full_sheets("east", "tale", max(4, blank[blank.size - 1]), (page, cell) => {
    losing(every_dot, cell, blank.has(page) or (2 <= page <= 4 and cell.line == 25))
  })

  spans_of(:line(25), sheets)
}

test "a blank page is a sighting up to 200 pages after another, and not before the first" {
  expect with_blank_pages([205]) == ["1 [2 4] 5", "204 [205 205] open"]
  expect with_blank_pages([205, 406]) == ["open [2 406] open"]
  expect with_blank_pages([206]) == ["1 [2 4] 5"] and with_blank_pages([1]) == ["open [2 4] open"]
}

test "blank pages don't make a cause of a line that was lost only twice" {
  sheets = full_sheets("east", "tale", 60, (page, cell) => {
    losing(every_dot, cell, page is 40 | 60 or (page is 1 | 20 and cell.line == 25))
  })

  expect spans_of(:line(25), sheets).is_empty()
}

// Line 25 has this many cells with dots, all of which are lost on pages 1 to 3. Page 4 is blank but
// for that line, which loses the first few.
fn with_line_of(dotted: Int, lost: Int) -> List<Sheet> {
  var sheets = full_sheets("east", "tale", 4, (page, cell) => losing(every_dot, cell, page == 4))
  for edit sheet in sheets {
    last_lost = if sheet.id.page < 4 { dotted } else { lost }
    sheet.cells = Frozen.of(sheet.cells.value.map(cell => {
      if cell.line < 25 { return cell }
      expected: Dots = if cell.column <= dotted { 0b000_111 } else { 0 }
      Cell { ..cell, expected, found: if cell.column <= last_lost { 0 } else { expected } }
    }))
  }

  sheets
}

test "a relapse takes 6 wrong cells, and half as many as should have dots" {
  (dotted, lost, last) = each((25, 13, 4), (25, 12, 3), (24, 12, 4), (8, 6, 4), (8, 5, 3))
  expect spans_of(:line(25), with_line_of(dotted, lost)) == ["open [1 {last}] open"]
}

test "a relapse leaves out the source's mistakes" {
  (in_source, last) = each((19, 4), (20, 3))
  var west = with_line_of(25, in_source)[3]
  west.machine = "west"
  west.id.volume = "tale-west"
  west.cells = Frozen.of(west.cells.value.map(cell => if cell.line < 25 {
    Cell { ..cell, found: cell.expected }
  } else {
    cell
  }))

  expect spans_of(:line(25), with_line_of(25, 25) + [west]) == ["open [1 {last}] open"]
}

test "a relapse counts the cells where a column crosses a lost line" {
  var sheets = full_sheets("east", "tale", 9, (_, cell) => cell.found)
  for edit sheet in sheets {
    page = sheet.id.page
    sheet.cells = Frozen.of(sheet.cells.value.filter(cell => cell.line <= 6).map(cell => {
      is_lost = page == 9 or if page <= 3 { cell.column == 1 } else { page >= 6 and cell.line == 6 }
      Cell { ..cell, expected: 0b000_111, found: if is_lost { 0 } else { 0b000_111 } }
    }))
  }

  expect spans_of(:column(1), sheets) == ["open [1 9] open"]
    and spans_of(:line(6), sheets) == ["5 [6 9] open"]
}

test "clipped lines that look like failing pins are still a relapse" {
  first_clipped = each(20..26)
  sheets = full_sheets("east", "tale", 70, (page, cell) => {
    is_clipped = if page == 70 {
      cell.line >= first_clipped
    } else {
      page % 20 == 10 and cell.line == 25
    }

    losing(top_dots, cell, is_clipped)
  })

  expect spans_of(:line(25), sheets) == ["open [10 70] open"]
}

test "a dead pin is no relapse, even on a page that's too ruined to be its first or last" {
  ruined = each(5, 7)
  sheets = full_sheets("east", "tale", 7, (page, cell) => {
    is_lost = (page <= 3 and cell.line == 25) or (page == ruined and cell.line <= 10)
    if is_lost { 0 } else { losing(0b000_011, cell, page >= 5) }
  })

  expect spans_of(:line(25), sheets) == ["open [1 3] 4"]
}
