// Scenes of faults that come and go, and of those that show on copies of one page.

import server/scenarios
import ./clients {
  Page, blank_line, check_whole_volume, full_line, line_without_dot_3, post_checks, post_run,
  with_server,
}
import ./replies { shown_causes, to_inspect }

with scenarios

// East embosses v1 to v5, and nobody checks v2 or v4. `found` is given the numbers of a volume, a
// page and a line.
fn post_five_volumes_as(found: fn(Int, Int, Int) -> Text) {
  for day in 1..=5 { _ = post_run("east", "v{day}", "s{day}", (1, 100), day) }
  for day in [1, 3, 5] {
    check_whole_volume("v{day}", (number, line) => found(day, number, line))
  }
}

// `is_spoiled` says which lines were found as `spoiled`. The rest are right.
fn post_five_volumes(spoiled: Text, is_spoiled: fn(Int, Int, Int) -> Bool) {
  post_five_volumes_as((volume, number, line) => {
    if is_spoiled(volume, number, line) { spoiled } else { full_line }
  })
}

// Numbers pages 10, 30, 50, 70 and 90 of v1, v3 and v5 from 1 to 15.
fn among_fifteen(volume: Int, number: Int) -> Int? {
  if number % 20 == 10 { volume / 2 * 5 + number / 20 + 1 } else { none }
}

// Each cause's summary, its wrong cells and its span.
fn listed_causes() -> List<(Text, Int, Text)> {
  shown_causes().map(it => (it.summary, it.wrong_cells, it.span()))
}

const east_dot_3: Text = "east: failing pin, dot 3 is missing"
const east_line_25: Text = "east: paper feed trouble at line 25"

test "a pin that sticks on one page in twenty is one cause, which is still open" {
  with_server(() => {
    post_five_volumes(line_without_dot_3, (volume, number, line) => {
      among_fifteen(volume, number) == line
    })

    expect listed_causes() == [(east_dot_3, 240, "- v1:10 v5:90 -")]
    expect to_inspect() == ["v2 1-100", "v4 1-100"]
  })
}

test "a fault that comes and goes is bounded by ten times its usual gap" {
  with_server(() => {
    post_five_volumes(blank_line, (volume, number, line) => {
      volume == 3 and number is 10 | 15 | 20 | 25 and line == 25
    })

    expect listed_causes() == [(east_line_25, 100, "v1:70 v3:10 v3:25 v3:65")]
    expect to_inspect() == ["v2 1-100"]
  })
}

test "a fault that shows on every page is bounded by the nearest clear ones, each time" {
  with_server(() => {
    post_five_volumes(line_without_dot_3, (volume, number, _) => volume <= 3 and 41 <= number <= 50)
    expect listed_causes() == [
      (east_dot_3, 4_000, "v3:40 v3:41 v3:50 v3:51"),
      (east_dot_3, 4_000, "v1:40 v1:41 v1:50 v1:51"),
    ]
    expect to_inspect().is_empty()
  })
}

fn loses_last_line(volume: Int, number: Int, line: Int) -> Bool {
  among_fifteen(volume, number) is not none and line == 25
}

test "a line that's lost on one page in twenty is feed trouble, which is still open" {
  with_server(() => {
    post_five_volumes(blank_line, loses_last_line)
    expect listed_causes() == [(east_line_25, 375, "- v1:10 v5:90 -")]
    expect to_inspect() == ["v2 1-100", "v4 1-100"]
  })
}

test "a line that's lost on the first page of each volume is feed trouble" {
  with_server(() => {
    post_five_volumes(blank_line, (_, number, line) => number == 1 and line == 25)
    expect listed_causes() == [(east_line_25, 75, "- v1:1 v5:1 -")]
    expect to_inspect() == ["v2 1-100", "v4 1-100"]
  })
}

test "a different line that's lost each time is blamed on no pin and no place" {
  with_server(() => {
    post_five_volumes(blank_line, (volume, number, line) => among_fifteen(volume, number) == line)
    expect listed_causes().is_empty()
  })
}

test "a line that two machines lose on the same pages is blamed on the source alone" {
  with_server(() => {
    post_five_volumes(blank_line, loses_last_line)
    for day in [1, 3, 5] {
      _ = post_run("west", "w{day}", "s{day}", (1, 100), day)
      check_whole_volume("w{day}", (number, line) => {
        if loses_last_line(day, number, line) { blank_line } else { full_line }
      })
    }

    causes = listed_causes()
    expect causes.size == 15 and causes.all(it => it.0.contains("transcription mistake"))
    expect to_inspect().is_empty()
  })
}

test "feed trouble that's back on a volume's last two pages is a second cause" {
  with_server(() => {
    post_five_volumes(blank_line, (volume, number, line) => {
      volume == 3 and number is 11..=15 | 99 | 100 and line == 25
    })

    expect listed_causes() == [
      (east_line_25, 125, "v3:10 v3:11 v3:15 v3:16"),
      (east_line_25, 50, "v3:98 v3:99 v3:100 v5:1"),
    ]
    expect to_inspect() == ["v4 1-100"]
  })
}

test "one earlier page is a cause too, if it lost the same line" {
  earlier_line = each(25, 24)
  with_server(() => {
    post_five_volumes(blank_line, (volume, number, line) => {
      (volume, number, line) == (1, 100, earlier_line)
        or (volume == 3 and number is 11..=15 and line == 25)
    })

    later = (east_line_25, 125, "v3:10 v3:11 v3:15 v3:16")
    if earlier_line == 25 {
      expect listed_causes() == [later, (east_line_25, 25, "v1:99 v1:100 v1:100 v3:1")]
      expect to_inspect() == ["v2 1-100"]
    } else {
      expect listed_causes() == [later]
      expect to_inspect().is_empty()
    }
  })
}

const east_unexplained: Text = "east: many errors that follow no dot or place"

test "many lines, or all, that are lost on one page in twenty are a cause, which is still open" {
  (first_lost, wrong_cells) = each((19, 2_625), (1, 9_375))
  with_server(() => {
    post_five_volumes(blank_line, (volume, number, line) => {
      among_fifteen(volume, number) is not none and line >= first_lost
    })

    expect listed_causes() == [(east_unexplained, wrong_cells, "- v1:10 v5:90 -")]
    expect to_inspect() == ["v2 1-100", "v4 1-100"]
  })
}

test "three pages that each lose three other lines are a cause, but not if they lose two" {
  lost_lines = each(3, 2)
  with_server(() => {
    post_five_volumes(blank_line, (volume, number, line) => {
      number == 10 and 1 <= line - volume / 2 * 3 <= lost_lines
    })

    if lost_lines == 3 {
      expect listed_causes() == [(east_unexplained, 225, "- v1:10 v5:10 -")]
      expect to_inspect() == ["v2 1-100", "v4 1-100"]
    } else {
      expect listed_causes().is_empty()
    }
  })
}

test "two blank pages are no cause" {
  with_server(() => {
    post_five_volumes(blank_line, (volume, number, _) => volume <= 3 and number == 10)
    expect listed_causes().is_empty()
  })
}

test "stray errors don't keep open a cause of ruined pages that come and go" {
  with_server(() => {
    post_five_volumes_as((volume, number, line) => match (volume, number, line) {
      (3, 10 | 15 | 20 | 25, _) => blank_line
      (3, 40 | 60, 1) => full_line.replace("⠞", "⠜")
      _ => full_line
    })

    expect listed_causes() == [(east_unexplained, 2_500, "v1:70 v3:10 v3:25 v3:65")]
    expect to_inspect() == ["v2 1-100"]
  })
}

// Embosses a copy of the tale, and checks its first page alone.
fn post_copy(machine: Str, number: Int, last_line: Text) {
  expect post_run(machine, "c{number}", "tale", (1, 100), number).status() == 201
  lines = List.filled(24, full_line)
  first_page = Page { page: 1, expected: lines + [full_line], found: lines + [last_line] }
  expect post_checks("pia", "c{number}", [first_page]).status() == 201
}

fn post_ten_spoiled_copies() {
  for number in 1..=10 { post_copy("east", number, blank_line) }
  expect listed_causes().is_empty()
}

test "a line that's lost on page 1 of ten copies is feed trouble, once any copy is right" {
  (machine, clear_after) = each(("west", "-"), ("east", "c11:1"))
  with_server(() => {
    post_ten_spoiled_copies()
    post_copy(machine, 11, full_line)
    expect listed_causes() == [(east_line_25, 250, "- c1:1 c10:1 {clear_after}")]
    expect to_inspect().sorted() == List.filled_by(10, at => "c{at + 1} 2-100").sorted()
  })
}

test "a line that two machines lose is the source's, even if a third machine's copy is right" {
  with_server(() => {
    post_ten_spoiled_copies()
    post_copy("west", 11, blank_line)
    post_copy("north", 12, full_line)
    expect listed_causes().map(it => it.0) == ["tale: transcription mistake on page 1"]
    expect to_inspect().is_empty()
  })
}

test "ten blank copies in a row are a cause, though the only good copy has a stray error" {
  with_server(() => {
    (right, blank) = (List.filled(25, full_line), List.filled(25, blank_line))
    stray = [full_line.replace("⠞", "⠿")] + List.filled(24, full_line)
    for number in 1..=11 {
      (machine, found) = if number <= 10 { ("east", blank) } else { ("west", stray) }
      _ = post_run(machine, "c{number}", "tale", (1, 100), number)
      _ = post_checks("pia", "c{number}", [Page { page: 1, expected: right, found }])
    }

    expect listed_causes() == [(east_unexplained, 6_250, "- c1:1 c10:1 -")]
    expect to_inspect().sorted() == List.filled_by(10, at => "c{at + 1} 2-100").sorted()
  })
}
