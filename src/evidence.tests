import ./samples { every_dot, leads_in }

// A line with this many cells that should have dots, of which the first few are lost, and 10
// blanks.
fn page_losing(lost: Int, dotted: Int) -> Evidence {
  expected = "⠇".repeat(dotted) + " ".repeat(10)
  found = " ".repeat(lost) + "⠇".repeat(dotted - lost) + " ".repeat(10)
  sheet = samples.short_sheet("east", "tale", 1, expected, found)
  Evidence(sheet.id, sheet.source, sheet.cells)
}

fn is_ruined(page: Evidence) -> Bool {
  leads_in([page], :unexplained).view.sighted_on(0) == [:unexplained]
}

test "a page is ruined by 6 wrong cells that are a tenth of those that should have dots" {
  expect is_ruined(page_losing(6, 60)) and is_ruined(page_losing(7, 61))
  expect not is_ruined(page_losing(6, 61)) and not is_ruined(page_losing(5, 5))
}

test "explained cells don't ruin a page, but still count among those that should have dots" {
  (dotted, is_enough) = each((60, true), (61, false))
  whole = page_losing(8, dotted)
  cells = whole.cells.value
  rest = Evidence(whole.id, whole.source, Frozen.of(copy cells[1..]), [cells[0]])
    .without(cell => cell.column == 2)
  expect is_ruined(rest) == is_enough
}

test "stray errors are up to 1% of all of a page's cells, unless they ruin it" {
  (dotted_lines, wrong, is_stray) = each((6, 7, true), (6, 8, false), (1, 6, false))
  var expected = List.filled(dotted_lines, "⠇".repeat(60) + " ".repeat(40))
  expected.grow_to(7, " ".repeat(100))
  var cells = braille.read_page(expected, expected)
  for edit cell in cells[..wrong] { cell.found = 0 }
  for edit cell in cells[600..] { cell.found = every_dot }
  page = Evidence(page_losing(0, 0).id, "tale", Frozen.of(cells)).without(cell => cell.line == 7)
  expect are_strays(page.wrong_cells(), page.extent) == is_stray
}
