// Scenes in which proofreaders check reprinted pages without naming their runs.

import server/scenarios { Reply }
import ./clients {
  Page, blank_line, client, full_line, post_checks, post_repair, run_body, to_inspect,
}
import ./january { emboss, january, only_cause, right, without_line_25 }
import ./main

with scenarios

fn with_server(scene: fn()) {
  settings = clients.token_settings()
  scenarios.run(main.main, settings: settings.map(setting => setting[..]), scene)
}

const without_line_1: List<Text> = [blank_line] + List.filled(24, full_line)

// Embosses some pages of v1, and returns the run's id.
fn print_pages(machine: Str, pages: (Int, Int), day: Int) -> Text {
  client(machine).post("/runs", run_body("v1", "s1", pages, january(day))).text_at("run")
}

fn found_as(page: Int, found: List<Text>, run: Text? = none) -> Page {
  Page { page, run, expected: right, found }
}

// A reply's status, and then its error or each page's run.
fn answer_in(reply: Reply) -> Text {
  if reply.status() >= 400 { return "{reply.status()} {reply.text_at("error")}" }
  runs = List.filled_by(reply.int_at("pages.size"), at => reply.text_at("pages.{at}.run"))
  "{reply.status()} {runs.join(" ")}"
}

fn post(pages: List<Page>, proofreader: Str = "pia") -> Text {
  answer_in(post_checks(proofreader, "v1", pages))
}

fn status_of(page: Int) -> Text {
  client("pia").get("/volumes/v1").text_at("pages.{page - 1}.status")
}

// The checked pages, and their wrong cells.
fn totals(path: Str = "/dots") -> (Int, Int) {
  dots = client("meg").get(path)
  (dots.int_at("checked_pages"), dots.int_at("wrong_cells"))
}

// East embosses v1, and Pia checks its page 7. Returns the run's id.
fn check_original(found: List<Text> = without_line_25) -> Text {
  original = print_pages("east", (1, 100), 1)
  expect post([found_as(7, found)]) == "201 {original}"
  original
}

test "once the old sheet is checked, a page with no run is a check of its reprint" {
  with_server(() => {
    (a, b) = (check_original(), print_pages("west", (7, 7), 2))
    saved = post_checks("pia", "v1", [found_as(7, right)])
    expect answer_in(saved) == "201 {b}" and saved.int_at("pages.0.wrong_cells") == 0
    expect status_of(7) == "clean"
    expect totals() == (2, 25) and totals("/dots?machine=west") == (1, 0)
    expect client("pia").get("/volumes/v1/runs/{a}/checks/7").int_at("wrong.size") == 25
  })
}

test "a checked reprint takes the same findings again, and no others" {
  with_server(() => {
    (_, b) = (check_original(), print_pages("west", (7, 7), 2))
    expect post([found_as(7, right)]) == "201 {b}"
    expect post([found_as(7, right)]) == "200 {b}"
    for found in [without_line_1, without_line_25] {
      expect post([found_as(7, found)]) == "409 already_checked"
    }

    expect totals() == (2, 25)
  })
}

test "if the old sheet's check is withdrawn, the reprint's run is needed" {
  with_server(() => {
    (a, b) = (check_original(), print_pages("west", (7, 7), 2))
    expect client("pia").delete("/volumes/v1/runs/{a}/checks/7").status() == 204
    expect post([found_as(7, right)]) == "409 run_needed" and status_of(7) == "unchecked"
    expect post([found_as(7, right, b)]) == "201 {b}" and status_of(7) == "clean"
    expect post([found_as(7, right)]) == "409 run_needed"
  })
}

test "a page can be reprinted twice, whoever checked the earlier sheets" {
  with_server(() => {
    (_, b) = (check_original(), print_pages("west", (7, 7), 2))
    expect post([found_as(7, without_line_1)], "paul") == "201 {b}" and status_of(7) == "faulty"
    c = print_pages("east", (7, 7), 3)
    expect post([found_as(7, right)]) == "201 {c}" and status_of(7) == "clean"
    expect totals() == (3, 50)
  })
}

test "sheets go by when they were embossed, and a check earlier in the same post counts" {
  with_server(() => {
    _ = check_original()
    (c, b) = (print_pages("east", (7, 7), 3), print_pages("west", (7, 7), 2))
    expect post([found_as(7, right)]) == "409 run_needed"
    expect post([found_as(7, right), found_as(7, without_line_1, b)]) == "409 run_needed"
    expect post([found_as(7, without_line_1, b), found_as(7, right)]) == "201 {b} {c}"
    expect status_of(7) == "clean"
  })
}

test "if one page of a post needs its run, none is saved" {
  with_server(() => {
    (a, b) = (check_original(), print_pages("west", (7, 7), 2))
    _ = print_pages("west", (8, 8), 2)
    expect post([found_as(6, right), found_as(7, right), found_as(8, right)]) == "409 run_needed"
    for page in 6..=8 { expect status_of(page) == "unchecked" }
    expect post([found_as(6, right), found_as(7, right)]) == "201 {a} {b}"
  })
}

test "a reprint that's checked with no run confirms a repair" {
  with_server(() => {
    _ = print_pages("east", (1, 100), 1)
    clients.check_whole_volume("v1", (page, line) => {
      if page % 20 == 10 and line == 25 { blank_line } else { full_line }
    })

    expect post_repair("feed", january(2, "07:00")).status() == 201
    reprint = print_pages("east", (10, 10), 2)
    emboss("east", "v2", "s2", 3)
    expect only_cause().status == "awaiting_check" and to_inspect() == ["v2 1-100", "v1 10-10"]

    expect post([found_as(10, right)]) == "201 {reprint}"
    expect only_cause().status == "repaired" and to_inspect().is_empty()
  })
}

test "a page that names the old run is never a check of the reprint" {
  with_server(() => {
    (a, _) = (check_original(), print_pages("west", (7, 7), 2))
    expect post([found_as(7, without_line_25, a)]) == "200 {a}"
    expect post([found_as(7, right, a)]) == "409 already_checked"
    expect status_of(7) == "unchecked"
  })
}

test "a post that's sent again after a reprint isn't a check of the new sheet" {
  (found, sender) = (each(right, without_line_25), each("pia", "paul"))
  with_server(() => {
    a = check_original(found)
    expect post([found_as(7, found)], sender) == "200 {a}"
    (before, b) = (totals(), print_pages("west", (7, 7), 2))
    expect post([found_as(7, found)], sender) == "409 run_needed"
    expect status_of(7) == "unchecked" and totals() == before

    // Nor is it after another reprint, when its own sheet is two back.
    expect post([found_as(7, without_line_1)]) == "201 {b}"
    c = print_pages("east", (7, 7), 3)
    expect post([found_as(7, found)], sender) == "409 run_needed"

    // A reprint that really has the same findings is named once.
    expect post([found_as(7, found, c)], sender) == "201 {c}"
    expect post([found_as(7, found)], sender) == "200 {c}"
  })
}

test "one post can give two sheets the same findings, but not a third when it's sent again" {
  with_server(() => {
    (a, b) = (print_pages("east", (1, 100), 1), print_pages("west", (7, 7), 2))
    both = [found_as(7, right, a), found_as(7, right)]
    expect post(both) == "201 {a} {b}"
    expect post(both) == "200 {a} {b}"
    _ = print_pages("east", (7, 7), 3)
    expect post(both) == "409 run_needed" and status_of(7) == "unchecked"
  })
}
