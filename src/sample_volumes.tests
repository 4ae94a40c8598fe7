// The volumes that the scenes of repairs and dismissals start from. One is embossed each day of
// January 2026, at 08:00.

import ./clients { Page, blank_line, client, full_line, line_without_dot_3, post_checks, run_body }

pub fn january(day: Int, time: Str = "08:00") -> Text { "2026-01-{day.zero_pad(2)}T{time}:00.000Z" }

pub fn emboss(machine: Str, volume: Str, source: Str, day: Int) {
  expect client(machine).post("/runs", run_body(volume, source, (1, 100), january(day))).status()
    == 201
}

pub const right: List<Text> = List.filled(25, full_line)
pub const without_line_25: List<Text> = List.filled(24, full_line) + [blank_line]

// Returns the path by which the check can be withdrawn.
pub fn check_page(volume: Str, page: Int, found: List<Text>) -> Text {
  saved =
    post_checks("pia", volume, [Page { page, expected: List.filled(found.size, full_line), found }])
  "/volumes/{volume}/runs/{saved.text_at("pages.0.run")}/checks/{page}"
}

// East embosses v1 to v5, and only v1 is checked. It lacks line 25 on one page in twenty.
pub fn post_feed_trouble(last_page_lacks_dot_3: Bool = false) {
  for day in 1..=5 { emboss("east", "v{day}", "s{day}", day) }
  clients.check_whole_volume("v1", (page, line) => {
    if page == 100 and last_page_lacks_dot_3 { return line_without_dot_3 }
    if page % 20 == 10 and line == 25 { blank_line } else { full_line }
  })
}

pub const all_four: List<Text> = ["v2 1-100", "v3 1-100", "v4 1-100", "v5 1-100"]
