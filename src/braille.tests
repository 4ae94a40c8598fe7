fn dots_of(letter: Char) -> List<Int> {
  dots = read_dots(letter) else panic("that's braille")
  var raised = List<Int>()
  for dot in 1..=6 {
    if has_dot(dots, dot) { raised.push(dot) }
  }

  raised
}

test "dots are numbered as a braille reader numbers them" {
  expect dots_of('⠁') == [1]
  expect dots_of('⠗') == [1, 2, 3, 5]
  expect dots_of('⠺') == [2, 4, 5, 6]
  expect dots_of('\u{2800}').is_empty() and dots_of(' ').is_empty()
}

test "a cell reads back as it was written" (dots: Dots) {
  expect read_dots(character(dots).char_list()[0]) == dots
}

test "a page's cells keep their lines and columns" {
  expect read_page(["⠁⠃", "", "⠇"], ["⠁⠁", "", " "]) == [
    Cell { line: 1, column: 1, expected: 1, found: 1 },
    Cell { line: 1, column: 2, expected: 3, found: 1 },
    Cell { line: 3, column: 1, expected: 7, found: 0 },
  ]
}

test "a page that can't be compared cell by cell is refused" {
  expect read_page([], []) fails :no_cells
  expect read_page([""], [""]) fails :no_cells
  expect read_page(["⠁", "⠁"], ["⠁"]) fails :line_counts_differ
  expect read_page(["⠁", "⠁⠁"], ["⠁", "⠁"]) fails :lengths_differ(2)
  expect read_page(["⠁a"], ["⠁⠁"]) fails :not_braille(1, 2)
  expect read_page(["⠁"], ["⡁"]) fails :not_braille(1, 1)  // It has dot 7.
}

test "a page has up to 100 lines of 100 cells" {
  (full, long) = ("⠿".repeat(100), "⠿".repeat(101))
  expect read_page(List.filled(100, full), List.filled(100, full)).size == 10_000
  expect read_page(List.filled(101, full), List.filled(101, full)) fails :too_many_lines
  expect read_page([long], [long]) fails :too_long(1)
}
