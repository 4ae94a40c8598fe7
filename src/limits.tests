// Scenes at the edges of the rules for causes, most of which README.md lists as limits.

import server/scenarios
import ./braille { Cell }
import ./clients { client }
import ./replies { only_cause, shown_causes, to_inspect }
import ./sample_volumes {
  check_pages, january, pages_up_to, repair_between_volumes, with_two_volumes,
}
import ./samples { every_dot, losing }

with scenarios

test "blank pages in a row are a burst, which ends a line's cause sooner" {
  has_burst = each(false, true)
  with_two_volumes(() => {
    check_pages("v1", pages_up_to(100), (page, cell) => {
      is_blank = has_burst and 21 <= page <= 30
      losing(every_dot, cell, is_blank or (page is 10 | 15 | 20 and cell.line == 25))
    })

    line_25 = "east: paper feed trouble at line 25"
    causes = shown_causes().map(it => (it.summary, it.status, it.wrong_cells, it.span()))
    if has_burst {
      expect causes == [
        (line_25, "over", 325, "v1:6 v1:10 v1:30 v1:34"),
        ("east: many errors that follow no dot or place", "over", 6_000, "v1:20 v1:21 v1:30 v1:31"),
      ]
    } else {
      expect causes == [(line_25, "over", 75, "- v1:10 v1:20 v1:60")]
    }
  })
}

test "the bottom 7 lines of every page are unexplained, which only a repair of all covers" {
  with_two_volumes(() => {
    check_pages("v1", pages_up_to(100), (_, cell) => losing(every_dot, cell, cell.line >= 19))
    expect only_cause().kind == "unexplained" and only_cause().wrong_cells == 17_500
    repair_between_volumes("feed")
    expect only_cause().status == "open" and to_inspect() == ["v2 1-100"]
    check_pages("v2", [50], (_, cell) => cell.found)
    expect only_cause().status == "over" and to_inspect() == ["v2 1-49"]
    repair_between_volumes("all")
    expect only_cause().status == "repaired" and to_inspect().is_empty()
  })
}

test "one stray error at a pin's dot fails its good repair" {
  with_two_volumes(() => {
    check_pages("v1", pages_up_to(100), (_, cell) => losing(0b100_000, cell, true))
    repair_between_volumes("pin_6")
    check_pages("v2", pages_up_to(9), (_, cell) => cell.found)
    expect only_cause().status == "repaired" and only_cause().wrong_cells == 12_500
    expect to_inspect().is_empty()

    check_pages(
      "v2",
      [10],
      (_, cell) => losing(0b100_000, cell, (cell.line, cell.column) == (1, 14)),
    )
    expect only_cause().status == "open" and only_cause().wrong_cells == 12_501
    expect only_cause().failed_repairs == [january(2, "07:00")] and to_inspect() == ["v2 11-100"]
  })
}

test "a jam that takes one more line every four pages is as many causes as six rounds find" {
  with_two_volumes(() => {
    check_pages("v1", pages_up_to(100), (page, cell) => {
      losing(every_dot, cell, cell.line >= 25 - (page - 1) / 4)
    })

    causes = shown_causes()
    lines = List.filled_by(15, at => "east: paper feed trouble at line {11 + at}")
    expect causes.map(it => it.summary).sorted()
      == ["east: many errors that follow no dot or place"] + lines
    expect causes.all(it => it.status == "open" and it.last_seen.page == 100)
    expect to_inspect() == ["v2 1-100"]
  })
}

// Whether a cell is in the first of these columns on a line that moves down with each page, or in
// the second on the line after that, and so on.
fn is_on_slope(page: Int, cell: Cell, columns: [Int]) -> Bool {
  columns.find(Int(cell.column)) is some(step) and cell.line == (page + step) % 25 + 1
}

test "a dot that's missing twice on every page is no cause, but three times is" {
  is_thrice = each(false, true)
  columns: List<Int> = if is_thrice { [2, 3, 5] } else { [2, 3] }
  with_two_volumes(() => {
    check_pages("v1", pages_up_to(100), (page, cell) => {
      losing(0b000_001, cell, is_on_slope(page, cell, columns))
    })

    if is_thrice {
      expect only_cause().summary == "east: failing pin, dot 1 is missing"
      expect only_cause().wrong_cells == 300 and to_inspect() == ["v2 1-100"]
    } else {
      dots = client("meg").get("/dots")
      expect dots.int_at("dots.0.missing") == 200 and dots.int_at("dots.0.should_have") == 50_000
      expect shown_causes().is_empty()
    }
  })
}
