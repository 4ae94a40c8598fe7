// Scenes in which proofreaders check reprinted pages without naming their runs.

import tasks
import server/scenarios { Reply }
import ./clients {
  Page, blank_line, client, full_line, post_checks, post_repair, run_body, with_server,
}
import ./sample_volumes { emboss, january, right, without_line_25 }
import ./replies { only_cause, to_inspect }

with scenarios

const without_line_1: List<Text> = [blank_line] + List.filled(24, full_line)

// Embosses some pages of v1, and returns the run's id.
fn print_pages(machine: Str, pages: (Int, Int), day: Int) -> Text {
  client(machine).post("/runs", run_body("v1", "s1", pages, january(day))).text_at("run")
}

fn found_as(page: Int, found: List<Text>, run: Text? = none) -> Page {
  Page { page, run, expected: right, found }
}

// A reply's status, and then its error or each page's run.
fn answer_in(reply: Reply) -> Text {
  if reply.status() >= 400 { return "{reply.status()} {reply.text_at("error")}" }
  runs = List.filled_by(reply.int_at("pages.size"), at => reply.text_at("pages.{at}.run"))
  "{reply.status()} {runs.join(" ")}"
}

fn post(pages: List<Page>, proofreader: Str = "pia") -> Text {
  answer_in(post_checks(proofreader, "v1", pages))
}

fn status_of(page: Int) -> Text {
  client("pia").get("/volumes/v1").text_at("pages.{page - 1}.status")
}

// The checked pages, and their wrong cells.
fn totals(path: Str = "/dots") -> (Int, Int) {
  dots = client("meg").get(path)
  (dots.int_at("checked_pages"), dots.int_at("wrong_cells"))
}

// East embosses v1, and Pia checks its page 7. Returns the run's id.
fn check_original(found: List<Text> = without_line_25) -> Text {
  original = print_pages("east", (1, 100), 1)
  expect post([found_as(7, found)]) == "201 {original}"
  original
}

test "once the old sheet is checked, a page with no run is a check of its reprint" {
  with_server(() => {
    (a, b) = (check_original(), print_pages("west", (7, 7), 2))
    saved = post_checks("pia", "v1", [found_as(7, right)])
    expect answer_in(saved) == "201 {b}" and saved.int_at("pages.0.wrong_cells") == 0
    expect status_of(7) == "clean"
    expect totals() == (2, 25) and totals("/dots?machine=west") == (1, 0)
    expect client("pia").get("/volumes/v1/runs/{a}/checks/7").int_at("wrong.size") == 25
  })
}

test "a checked reprint takes the same findings again, and no others" {
  with_server(() => {
    (_, b) = (check_original(), print_pages("west", (7, 7), 2))
    expect post([found_as(7, right)]) == "201 {b}"
    expect post([found_as(7, right)]) == "200 {b}"
    for found in [without_line_1, without_line_25] {
      expect post([found_as(7, found)]) == "409 already_checked"
    }

    expect totals() == (2, 25)
  })
}

test "if the old sheet's check is withdrawn, the reprint's run is needed" {
  with_server(() => {
    (a, b) = (check_original(), print_pages("west", (7, 7), 2))
    expect client("pia").delete("/volumes/v1/runs/{a}/checks/7").status() == 204
    expect post([found_as(7, right)]) == "409 run_needed" and status_of(7) == "unchecked"
    expect post([found_as(7, right, b)]) == "201 {b}" and status_of(7) == "clean"
    expect post([found_as(7, right)]) == "409 run_needed"
  })
}

test "a page can be reprinted twice, whoever checked the earlier sheets" {
  with_server(() => {
    (_, b) = (check_original(), print_pages("west", (7, 7), 2))
    expect post([found_as(7, without_line_1)], "paul") == "201 {b}" and status_of(7) == "faulty"
    c = print_pages("east", (7, 7), 3)
    expect post([found_as(7, right)]) == "201 {c}" and status_of(7) == "clean"
    expect totals() == (3, 50)
  })
}

test "sheets go by when they were embossed, and a check earlier in the same post counts" {
  with_server(() => {
    _ = check_original()
    (c, b) = (print_pages("east", (7, 7), 3), print_pages("west", (7, 7), 2))
    expect post([found_as(7, right)]) == "409 run_needed"
    expect post([found_as(7, right), found_as(7, without_line_1, b)]) == "409 run_needed"
    expect post([found_as(7, without_line_1, b), found_as(7, right)]) == "201 {b} {c}"
    expect status_of(7) == "clean"
  })
}

test "if one page of a post needs its run, none is saved" {
  with_server(() => {
    (a, b) = (check_original(), print_pages("west", (7, 7), 2))
    _ = print_pages("west", (8, 8), 2)
    expect post([found_as(6, right), found_as(7, right), found_as(8, right)]) == "409 run_needed"
    for page in 6..=8 { expect status_of(page) == "unchecked" }
    expect post([found_as(6, right), found_as(7, right)]) == "201 {a} {b}"
  })
}

test "a reprint that's checked with no run confirms a repair" {
  with_server(() => {
    _ = print_pages("east", (1, 100), 1)
    clients.check_whole_volume("v1", (page, line) => {
      if page % 20 == 10 and line == 25 { blank_line } else { full_line }
    })

    expect post_repair("feed", january(2, "07:00")).status() == 201
    reprint = print_pages("east", (10, 10), 2)
    emboss("east", "v2", "s2", 3)
    expect only_cause().status == "awaiting_check" and to_inspect() == ["v2 1-100", "v1 10-10"]

    expect post([found_as(10, right)]) == "201 {reprint}"
    expect only_cause().status == "repaired" and to_inspect().is_empty()
  })
}

test "a page that names the old run is never a check of the reprint" {
  with_server(() => {
    (a, _) = (check_original(), print_pages("west", (7, 7), 2))
    expect post([found_as(7, without_line_25, a)]) == "200 {a}"
    expect post([found_as(7, right, a)]) == "409 already_checked"
    expect status_of(7) == "unchecked"
  })
}

test "a post that's sent again after a reprint isn't a check of the new sheet" {
  (found, sender) = (each(right, without_line_25), each("pia", "paul"))
  with_server(() => {
    a = check_original(found)
    expect post([found_as(7, found)], sender) == "200 {a}"
    (before, b) = (totals(), print_pages("west", (7, 7), 2))
    expect post([found_as(7, found)], sender) == "409 run_needed"
    expect status_of(7) == "unchecked" and totals() == before

    // Nor is it after another reprint, when its own sheet is two back.
    expect post([found_as(7, without_line_1)]) == "201 {b}"
    c = print_pages("east", (7, 7), 3)
    expect post([found_as(7, found)], sender) == "409 run_needed"

    // A reprint that really has the same findings is named once.
    expect post([found_as(7, found, c)], sender) == "201 {c}"
    expect post([found_as(7, found)], sender) == "200 {c}"
  })
}

test "one post can give two sheets the same findings, but not a third when it's sent again" {
  with_server(() => {
    (a, b) = (print_pages("east", (1, 100), 1), print_pages("west", (7, 7), 2))
    both = [found_as(7, right, a), found_as(7, right)]
    expect post(both) == "201 {a} {b}"
    expect post(both) == "200 {a} {b}"
    _ = print_pages("east", (7, 7), 3)
    expect post(both) == "409 run_needed" and status_of(7) == "unchecked"
  })
}

test "of two proofreaders who post a reprint at once, one is refused" {
  with_server(() => {
    (_, b) = (check_original(), print_pages("west", (7, 7), 2))
    answers = simulate(only: [], () => tasks.map_index(2, i => {
      post([found_as(7, [right, without_line_1][i])], ["pia", "paul"][i])
    }))

    expect answers.sorted() == ["201 {b}", "409 already_checked"] and totals().0 == 2
  })
}

test "whatever fails, a check that's retried after its page is reprinted never passes the new sheet" {
  with_server(() => {
    _ = print_pages("east", (1, 100), 1)
    _ = simulate(() => post_checks("pia", "v1", [found_as(7, right)]))
    was_saved = status_of(7) == "clean"
    _ = print_pages("west", (7, 7), 2)
    expect post([found_as(7, right)]) == "409 run_needed"
    expect status_of(7) == "unchecked" and totals().0 == if was_saved { 1 } else { 0 }
  })
}

// With so few of each, a page often has several sheets, and they often have the same findings.
type Page1Or2 = Int where 1 <= it <= 2
type Finding = Int where 0 <= it <= 2
type Day = Int where 1 <= it <= 4

data Posted { sheet: u8, names_run: Bool, finding: Finding }
type Post = List<Posted> where 1 <= it.size <= 4
type Step = emboss(Page1Or2, Day) | post(Post) | post_again(u8) | withdraw(sheet: u8)
type Steps = List<Step> where 8 <= it.size <= 30

data ModelSheet { run: Text, page: Int, day: Int, finding: Finding? = none }

// The answer that a post should get, by the words of the ticket and NOTES.md.
fn model_post(edit sheets: List<ModelSheet>, pages: [(Int, Text?, Finding)]) -> Text {
  var after = copy sheets, runs = List<Text>()
  for (page, named, finding) in pages {
    var choices = after.filter(it => it.page == page and (named is none or named == it.run))
    choices.sort_by(it => it.day)
    chosen = choices.pop() else panic("only embossed pages are posted")
    if choices.any(it => it.finding is none) { return "409 run_needed" }
    if chosen.finding is some(saved) {
      if saved != finding { return "409 already_checked" }
    } else if named is none and sheets.any(it => it.page == page and it.finding == finding) {
      return "409 run_needed"
    }

    for edit sheet in after {
      if sheet == chosen { sheet.finding = finding }
    }

    runs.push(chosen.run)
  }

  status = if after == sheets { 200 } else { 201 }
  sheets = after
  "{status} {runs.join(" ")}"
}

// Finding n has n wrong cells.
fn post_findings(pages: [(Int, Text?, Finding)]) -> Text {
  post(pages.map(((page, run, finding)) => {
    clients.page(page, "⠇⠇", ["⠇⠇", "⠃⠇", "⠃⠃"][finding], run)
  }))
}

test "posts of checks agree with a plain list of sheets" (steps: Steps) {
  with_server(() => {
    original = print_pages("east", (1, 2), 2)
    var sheets = List.filled_by(2, at => ModelSheet { run: original, page: at + 1, day: 2 })
    var accepted = List<List<(Int, Text?, Finding)>>()
    for step in steps {
      match step {
        :emboss(page, day) => if not sheets.any(it => it.page == page and it.day == day) {
          sheets.push(ModelSheet { run: print_pages("west", (page, page), day), page, day })
        }
        :post(posted) => {
          pages = posted.map(it => {
            sheet = sheets[Int(it.sheet) % sheets.size]
            (sheet.page, if it.names_run { some(sheet.run) } else { none }, it.finding)
          })

          answer = post_findings(pages)
          expect answer == model_post(edit sheets, pages)
          if answer.starts_with("20") { accepted.push(pages) }
        }
        :post_again(pick) => if not accepted.is_empty() {
          // With nothing withdrawn since, an accepted post never adds a check the second time.
          pages = accepted[Int(pick) % accepted.size]
          answer = post_findings(pages)
          expect not answer.starts_with("201") and answer == model_post(edit sheets, pages)
        }
        :withdraw(pick) => {
          at = Int(pick) % sheets.size
          edit sheet = sheets[at]
          reply = client("meg").delete("/volumes/v1/runs/{sheet.run}/checks/{sheet.page}")
          if reply.status() == 204 { accepted.clear() }
          sheet.finding = none
        }
      }
    }

    for sheet in sheets {
      shown = client("meg").get("/volumes/v1/runs/{sheet.run}/checks/{sheet.page}")
      match sheet.finding {
        some(finding) => expect shown.int_at("wrong.size") == finding
        none => expect shown.status() == 404
      }
    }
  })
}
