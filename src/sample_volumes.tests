// The volumes that many scenes start from. Each has 100 pages of 25 full lines, and is embossed at
// 08:00 on a day of January 2026.

import ./braille { Cell, Dots }
import ./clients {
  Page, blank_line, client, full_line, line_without_dot_3, post_checks, post_repair, run_body,
  with_server,
}

pub fn january(day: Int, time: Str = "08:00") -> Text { "2026-01-{day.zero_pad(2)}T{time}:00.000Z" }

pub fn emboss(machine: Str, volume: Str, source: Str, day: Int) {
  expect client(machine).post("/runs", run_body(volume, source, (1, 100), january(day))).status()
    == 201
}

pub const right: List<Text> = List.filled(25, full_line)
pub const without_line_25: List<Text> = List.filled(24, full_line) + [blank_line]

// Returns the path by which the check can be withdrawn.
pub fn check_page(volume: Str, page: Int, found: List<Text>) -> Text {
  saved =
    post_checks("pia", volume, [Page { page, expected: List.filled(found.size, full_line), found }])
  "/volumes/{volume}/runs/{saved.text_at("pages.0.run")}/checks/{page}"
}

// East embosses v1 to v5, and only v1 is checked. It lacks line 25 on one page in twenty.
pub fn post_feed_trouble(last_page_lacks_dot_3: Bool = false) {
  for day in 1..=5 { emboss("east", "v{day}", "s{day}", day) }
  clients.check_whole_volume("v1", (page, line) => {
    if page == 100 and last_page_lacks_dot_3 { return line_without_dot_3 }
    if page % 20 == 10 and line == 25 { blank_line } else { full_line }
  })
}

pub const all_four: List<Text> = ["v2 1-100", "v3 1-100", "v4 1-100", "v5 1-100"]

// East embosses v1 on 1 January, and v2 on the 3rd.
pub fn with_two_volumes(scene: fn()) {
  with_server(() => {
    emboss("east", "v1", "s1", 1)
    emboss("east", "v2", "s2", 3)
    scene()
  })
}

// `spoil` is given a page's number and a cell, and returns the dots that were found.
pub fn check_pages(volume: Str, numbers: [Int], spoil: fn(Int, Cell) -> Dots) {
  cells = braille.read_page(right, right)
  pages = numbers.map(page => Page {
    page,
    expected: right,
    found: cells.chunks(30)
      .map(line => line.map(cell => braille.character(spoil(page, cell))).join("")),
  })

  expect post_checks("pia", volume, pages).status() == 201
}

pub fn repair_between_volumes(part: Str) {
  expect post_repair(part, january(2, "07:00")).status() == 201
}

pub fn pages_up_to(last: Int) -> List<Int> { List.filled_by(last, at => at + 1) }
