// Scenes in which a machine has several faults at once, or a page is worse than its fault explains.

import server/scenarios
import ./braille { Cell, Dots }
import ./clients { Page, blank_line, client, full_line, post_checks, post_correction, with_server }
import ./sample_volumes {
  check_pages, emboss, january, pages_up_to, repair_between_volumes, right, with_two_volumes,
}
import ./replies { name_of, only_cause, shown_causes, to_inspect }
import ./samples { every_dot, losing }

with scenarios

// Checks all of v1, and page 1 of v2, which is right.
fn check_v1(spoil: fn(Int, Cell) -> Dots) {
  check_pages("v1", pages_up_to(100), spoil)
  check_pages("v2", [1], (_, cell) => cell.found)
}

fn is_one_of_five(page: Int) -> Bool { page % 20 == 10 }

// Each cause's summary, its status and its span.
fn causes() -> List<Text> {
  shown_causes().map(it => "{it.summary}: {it.status} {it.span()}")
}

fn pin_dead_in_v1(dot: Int) -> Text {
  "east: failing pin, dot {dot} is missing: over - v1:1 v1:100 v2:1"
}

const line_25: Text = "east: paper feed trouble at line 25"

// The wrong cells of each cause that's feed trouble.
fn feed_cells() -> List<Int> {
  shown_causes().filter(it => it.kind == "paper_feed").map(it => it.wrong_cells)
}

test "a dead pin doesn't hide a line that's lost on one page in twenty, or end it" {
  dot = each(1..7)
  with_two_volumes(() => {
    check_v1((page, cell) => {
      losing(every_dot, cell, is_one_of_five(page) and cell.line == 25) & ~(u8(1) << (dot - 1))
    })

    expect causes() == ["{line_25}: open - v1:10 v1:90 -", pin_dead_in_v1(dot)]
    expect feed_cells() == [125] and to_inspect() == ["v2 2-100"]
  })
}

test "a dead pin doesn't move a lost line's bound" {
  with_two_volumes(() => {
    check_v1((page, cell) => {
      losing(every_dot, cell, page is 10 | 15 | 20 | 25 and cell.line == 25) & ~0b000_010
    })

    expect causes() == ["{line_25}: over - v1:10 v1:25 v1:65", pin_dead_in_v1(2)]
    expect feed_cells() == [100] and to_inspect().is_empty()
  })
}

test "one lost line doesn't hide another" {
  with_two_volumes(() => {
    check_v1((page, cell) => {
      is_lost = (is_one_of_five(page) and cell.line == 25) or (41 <= page <= 80 and cell.line == 1)
      losing(every_dot, cell, is_lost)
    })

    expect causes() == [
      "east: paper feed trouble at line 1: over v1:40 v1:41 v1:80 v1:81",
      "{line_25}: open - v1:10 v1:90 -",
    ]
    expect feed_cells() == [1_000, 125] and to_inspect() == ["v2 2-100"]
  })
}

test "a lost column doesn't hide a lost line" {
  with_two_volumes(() => {
    check_v1((page, cell) => {
      losing(every_dot, cell, (is_one_of_five(page) and cell.line == 25) or cell.column == 1)
    })

    expect causes() == [
      "{line_25}: open - v1:10 v1:90 -",
      "east: paper feed trouble at column 1: over - v1:1 v1:100 v2:1",
    ]
    expect feed_cells() == [125, 2_500] and to_inspect() == ["v2 2-100"]
  })
}

test "two dead pins don't hide wholly blank pages" {
  (other_dot, dead) = each((2, u8(0b000_011)), (4, u8(0b001_001)))
  with_two_volumes(() => {
    check_v1(
      (page, cell) => losing(if is_one_of_five(page) { every_dot } else { dead }, cell, true)
    )
    expect causes().sorted() == [
      pin_dead_in_v1(1),
      pin_dead_in_v1(other_dot),
      "east: many errors that follow no dot or place: open - v1:10 v1:90 -",
    ]
    expect to_inspect() == ["v2 2-100"]
  })
}

fn lose_line_25_on_five_pages() {
  check_v1((page, cell) => losing(every_dot, cell, is_one_of_five(page) and cell.line == 25))
}

const unread_in_v2: List<Text> = ["v2 2-19 21-39 41-100"]

test "a repair has failed if its line is lost again with others, or with the whole page" {
  first_lost = each(20, 1)
  with_two_volumes(() => {
    lose_line_25_on_five_pages()
    repair_between_volumes("feed")
    expect only_cause().status == "repaired"

    check_pages("v2", [20, 40], (_, cell) => losing(every_dot, cell, cell.line >= first_lost))
    expect causes() == ["{line_25}: open - v1:10 v2:40 -"] and feed_cells() == [175]
    expect only_cause().failed_repairs == [january(2, "07:00")] and to_inspect() == unread_in_v2
  })
}

test "a dismissal doesn't outlast pages that lose its line with others" {
  first_lost = each(20, 1)
  with_two_volumes(() => {
    lose_line_25_on_five_pages()
    id = only_cause().id
    expect client("meg").post("/causes/{id}/dismissal", "").status() == 201

    check_pages("v2", [20, 40], (_, cell) => losing(every_dot, cell, cell.line >= first_lost))
    expect only_cause().id != id and only_cause().status == "open" and to_inspect() == unread_in_v2
  })
}

test "a line's repair stands if other lines are lost, or a pin dies" {
  is_pin = each(false, true)
  with_two_volumes(() => {
    lose_line_25_on_five_pages()
    repair_between_volumes("feed")
    check_pages("v2", [20, 40], (_, cell) => {
      if is_pin { cell.found & ~0b000_001 } else { losing(every_dot, cell, cell.line <= 7) }
    })

    repaired = "{line_25}: repaired - v1:10 v1:90 -"
    expect feed_cells() == [125]
    if is_pin {
      expect causes() == ["east: failing pin, dot 1 is missing: open v2:1 v2:20 v2:40 -", repaired]
    } else {
      expect causes() == [repaired] and to_inspect().is_empty()
    }
  })
}

// Expects that page 1 of v2 said nothing of the one cause, and that page 2 does.
fn expect_only_page_2_to_clear(part: Str) {
  unread_in_v1 = "v1 1-9 11-19 21-29 31-100"
  expect only_cause().status == "open" and to_inspect() == ["v2 2-100", unread_in_v1]
  repair_between_volumes(part)
  expect only_cause().status == "awaiting_check" and to_inspect() == ["v2 2-100", unread_in_v1]

  check_pages("v2", [2], (_, cell) => cell.found)
  expect name_of(only_cause().clear_after) == "v2:2"
  expect only_cause().status == "repaired" and to_inspect() == [unread_in_v1]
}

test "a wholly blank page doesn't end a stuck pin, or confirm its repair" {
  with_two_volumes(() => {
    check_pages("v1", [10, 20, 30], (_, cell) => cell.found | 0b100_000)
    check_pages("v2", [1], (_, _) => 0)
    expect only_cause().kind == "extra_dot"
    expect_only_page_2_to_clear("pin_6")
  })
}

test "a line of spaces doesn't end a line's slipping sideways, or confirm its repair" {
  top = copy right[..24]
  slipped = top + [" " + full_line.trim_suffix("⠗")]
  spaces = top + [blank_line]
  with_two_volumes(() => {
    pages = [10, 20, 30].map(page => Page { page, expected: right, found: slipped })
    expect post_checks("pia", "v1", pages).status() == 201
    expect post_checks("pia", "v2", [Page { page: 1, expected: spaces, found: spaces }]).status()
      == 201
    expect only_cause().kind == "paper_feed"
    expect_only_page_2_to_clear("feed")
  })
}

fn losing_in_first_cell(dots: Dots, cell: Cell) -> Dots {
  losing(dots, cell, (cell.line, cell.column) == (1, 1))
}

test "a copy that's blank, or even more wrong in that cell, doesn't confirm a correction" {
  is_blank = each(true, false)
  with_server(() => {
    for day in 1..=6 {
      emboss(if day == 2 { "west" } else { "east" }, "c{day}", "tale", day)
    }

    for volume in ["c1", "c2"] {
      check_pages(volume, [7], (_, cell) => losing_in_first_cell(0b000_010, cell))
    }

    expect post_correction("tale", 7, january(4, "07:00")).status() == 201
    check_pages("c5", [7], (_, cell) => if is_blank {
      0
    } else {
      losing_in_first_cell(0b000_110, cell)
    })

    expect only_cause().status == "awaiting_check"
    expect to_inspect() == ["c3 7-7", "c4 7-7", "c6 7-7"]

    check_pages("c6", [7], (_, cell) => cell.found)
    expect only_cause().status == "repaired" and to_inspect() == ["c3 7-7"]
  })
}
