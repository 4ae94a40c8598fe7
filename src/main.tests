// These scenes run the real server on a simulated network, disk and clock.

import json { Json }
import tasks
import server/access_test { Customer }
import server/request_search
import server/scenarios { Reply, anonymous, kill, start }
import ./clients {
  Page, blank_line, check_whole_volume, client, february, full_line, line_without_dot_3, page,
  post_checks, post_correction, post_repair, post_run, run_body, with_server,
}
import ./replies { shown_causes, shown_volumes, to_inspect }

with scenarios

test "a run is saved once, however often it's posted, and survives a crash" {
  with_server(() => {
    first = post_run("east", "v1", "tale", (1, 10), 1)
    expect first.status() == 201

    kill()
    start([])
    again = post_run("east", "v1", "tale", (1, 10), 1)
    expect again.status() == 200 and again.text_at("run") == first.text_at("run")
  })
}

test "a run can't contradict the volume's other runs" {
  with_server(() => {
    expect post_run("east", "v1", "tale", (1, 10), 1).status() == 201
    expect post_run("east", "v1", "poem", (11, 20), 2).text_at("error") == "other_source"
    expect post_run("west", "v1", "tale", (10, 20), 1).text_at("error") == "run_clash"
    expect post_run("west", "v1", "tale", (11, 20), 1).status() == 201
    expect post_run("west", "v1", "tale", (10, 10), 2).status() == 201
  })
}

test "a run with impossible pages, names or times is refused" {
  with_server(() => {
    for pages in [(0, 5), (6, 5), (1, 2001)] {
      expect post_run("east", "v1", "tale", pages, 1).status() == 400
    }

    for name in ["", "a/b", "a".repeat(101)[..]] {
      expect post_run("east", name, "tale", (1, 1), 1).status() == 400
    }

    for (at, status) in [("2027-03-01T09:06:00Z", 400), ("2027-03-01T09:04:00Z", 201)] {
      expect client("east").post("/runs", run_body("v1", "tale", (1, 1), at)).status() == status
    }
  })
}

test "only a machine posts runs" {
  with_server(() => {
    body = run_body("v1", "tale", (1, 1), february(1))
    expect anonymous().post("/runs", body).status() == 401
    expect client("stranger").post("/runs", body).status() == 401
    for name in ["pia", "meg"] { expect client(name).post("/runs", body).status() == 403 }
  })
}

test "a check that's posted again is saved once, and one that differs is refused" {
  with_server(() => {
    _ = post_run("east", "v1", "tale", (1, 10), 1)
    first = post_checks("pia", "v1", [page(1, "⠇⠇", "⠃⠇")])
    expect first.status() == 201 and first.int_at("pages.0.wrong_cells") == 1
    expect post_checks("pia", "v1", [page(1, "⠇⠇", "⠃⠇")]).status() == 200
    for name in ["pia", "paul"] {
      expect post_checks(name, "v1", [page(1, "⠇⠇", "⠇⠇")]).text_at("error") == "already_checked"
    }
  })
}

test "if one page of a post is refused, none is saved" {
  with_server(() => {
    _ = post_run("east", "v1", "tale", (1, 10), 1)
    good = page(1, "⠁", "⠁")
    expect post_checks("pia", "v1", [good, page(11, "⠁", "⠁")]).text_at("error") == "not_embossed"
    expect post_checks("pia", "v1", [good, page(1, "⠁", "⠃")]).text_at("error") == "already_checked"
    expect post_checks("pia", "v1", [good, page(2, "⠁", "a")]).text_at("message")
      == "page 2: line 1, column 1 isn't six-dot braille"
    expect post_checks("pia", "v2", [good]).text_at("error") == "not_embossed"
    expect post_checks("pia", "v1", []).status() == 400
    for name in ["east", "meg"] { expect post_checks(name, "v1", [good]).status() == 403 }
    expect post_checks("pia", "v1", [good]).status() == 201
  })
}

test "a check of a reprinted page has to name its run while the earlier sheet is unchecked" {
  with_server(() => {
    original = post_run("east", "v1", "tale", (1, 10), 1).text_at("run")
    reprint = post_run("west", "v1", "tale", (3, 3), 2).text_at("run")
    expect post_checks("pia", "v1", [page(3, "⠁", "⠁")]).text_at("error") == "run_needed"
    expect post_checks("pia", "v1", [page(4, "⠁", "⠁", reprint)]).text_at("error") == "not_embossed"
    for run in [original, reprint] {
      expect post_checks("pia", "v1", [page(3, "⠁", "⠁", run)]).text_at("pages.0.run") == run
    }
  })
}

test "of two proofreaders who post the same sheet at once, one is refused" {
  with_server(() => {
    _ = post_run("east", "v1", "tale", (1, 10), 1)
    statuses = simulate(only: [], () => tasks.map_index(2, i => {
      post_checks(["pia", "paul"][i], "v1", [page(1, "⠇", ["⠇", "⠃"][i])]).status()
    }))

    expect statuses.sorted() == [201, 409]
  })
}

// How many of a volume's pages are clean, faulty and unchecked.
fn page_counts(volume: Str) -> (Int, Int, Int) {
  shown = client("pia").get("/volumes/{volume}")
  (shown.int_at("clean_pages"), shown.int_at("faulty_pages"), shown.int_at("unchecked_pages"))
}

test "a page is clean only once its newest sheet has been checked" {
  with_server(() => {
    _ = post_run("east", "v1", "tale", (1, 10), 5)
    expect page_counts("v1") == (0, 0, 10)
    _ = post_checks("pia", "v1", [page(1, "⠇", "⠇"), page(2, "⠇", "⠇"), page(3, "⠇", "⠃")])
    expect page_counts("v1") == (2, 1, 7)

    // A run that's reported late doesn't replace a newer one.
    _ = post_run("west", "v1", "tale", (1, 3), 4)
    expect page_counts("v1") == (2, 1, 7)

    reprint = post_run("west", "v1", "tale", (2, 3), 6).text_at("run")
    expect page_counts("v1") == (1, 0, 9)
    _ = post_checks("pia", "v1", [page(3, "⠇", "⠇", reprint)])
    expect page_counts("v1") == (2, 0, 8)
  })
}

test "a volume shows its runs, and only the pages that were embossed" {
  with_server(() => {
    late = post_run("east", "v1", "tale", (2000, 2000), 2).text_at("run")
    _ = post_run("west", "v1", "tale", (1, 2), 1)
    _ = post_run("west", "v10", "tale", (3, 4), 1)
    shown = client("meg").get("/volumes/v1")
    expect shown.text_at("runs.0.machine") == "west" and shown.int_at("pages.size") == 3
    expect shown.json_at("pages.2")
      == json.object().put("page", 2000).put("run", late).put("status", "unchecked").finish()
    expect client("meg").get("/volumes/v2").status() == 404
    expect client("east").get("/volumes/v1").status() == 403
  })
}

fn post_two_pages(i: Int) -> Reply {
  post_checks("pia", "v1", [page(2 * i + 1, "⠇", "⠃"), page(2 * i + 2, "⠇", "⠃")])
}

test "whatever fails, an accepted check is kept, and a retry doesn't count it twice" {
  with_server(() => {
    _ = post_run("east", "v1", "tale", (1, 10), 1)
    replies = simulate(() => tasks.map_index(2, i => post_two_pages(i)))
    shown = client("pia").get("/volumes/v1")
    for i, reply in replies {
      status = shown.text_at("pages.{2 * i}.status")
      expect shown.text_at("pages.{2 * i + 1}.status") == status
      if reply.end is :status(201) { expect status == "faulty" }
    }

    for i in 0..2 { expect post_two_pages(i).status() is 200 | 201 }
    expect page_counts("v1") == (0, 4, 6)
  })
}

test "a mistaken check is withdrawn by its author or a manager, and can then be posted again" {
  with_server(() => {
    run = post_run("east", "v1", "tale", (1, 2), 1).text_at("run")
    path = "/volumes/v1/runs/{run}/checks/2"
    for withdrawer in ["pia", "meg"] {
      expect post_checks("pia", "v1", [page(2, "⠁⠇", "⠁⠃")]).status() == 201
      shown = client("paul").get(path)
      expect shown.text_at("proofreader") == "pia" and shown.int_at("wrong.size") == 1
      expect shown.json_at("wrong.0") == `{"line":1,"column":2,"expected":"⠇","found":"⠃"}`

      for name in ["paul", "east"] { expect client(name).delete(path).status() == 403 }
      expect client(withdrawer).delete(path).status() == 204
      expect client(withdrawer).delete(path).status() == 404
      expect page_counts("v1") == (0, 0, 2)
    }
  })
}

test "a manager withdraws a mistaken run, unless it has checks" {
  with_server(() => {
    path = "/volumes/v1/runs/{post_run("east", "v1", "tale", (1, 2), 1).text_at("run")}"
    _ = post_checks("pia", "v1", [page(1, "⠁", "⠁")])
    expect client("meg").delete(path).text_at("error") == "run_has_checks"
    expect client("meg").delete("{path}/checks/1").status() == 204
    for name in ["east", "pia"] { expect client(name).delete(path).status() == 403 }
    expect client("meg").delete(path).status() == 204
    expect client("meg").get("/volumes/v1").status() == 404
    expect post_run("east", "v1", "poem", (1, 2), 1).status() == 201
  })
}

test "a run can't be withdrawn and checked at the same time" {
  with_server(() => {
    path = "/volumes/v1/runs/{post_run("east", "v1", "tale", (1, 2), 1).text_at("run")}"
    statuses = simulate(only: [], () => tasks.map_index(2, i => {
      if i == 0 { return client("meg").delete(path).status() }
      post_checks("pia", "v1", [page(1, "⠁", "⠁")]).status()
    }))

    expect statuses == [204, 409] or statuses == [409, 201]
  })
}

test "a dot's missing rate counts only checked cells that should have had it" {
  with_server(() => {
    _ = post_run("east", "v1", "tale", (1, 100), 1)
    expect client("meg").get("/dots").json_at("dots.2.missing_rate") == "null"

    // Four cells should have dot 3, and one lacks it. One of the four others has it.
    _ = post_checks("pia", "v1", [page(1, "⠇⠇⠁⠁", "⠃⠇⠁⠅"), page(2, "⠅⠄ ⠃", "⠅⠄ ⠃")])
    totals = client("meg").get("/dots")
    expect totals.json_at("dots.2")
      == `{"dot":3,"should_have":4,"missing":1,"missing_rate":0.25,"missing_in_source":0,`
        + `"should_lack":4,"extra":1,"extra_rate":0.25,"extra_in_source":0}`
    expect totals.int_at("dots.0.should_have") == 6 and totals.int_at("dots.0.missing") == 0
    expect totals.json_at("dots.5.missing_rate") == "null"
    expect totals.int_at("checked_pages") == 2 and totals.int_at("checked_cells") == 8
    expect totals.int_at("wrong_cells") == 2
    for name in ["east", "pia"] { expect client(name).get("/dots").status() == 403 }
  })
}

test "the totals can be narrowed by machine, source, volume and time of embossing" {
  with_server(() => {
    for (machine, volume, source, day, cells) in [
      ("east", "v1", "tale", 1, "⠁"),
      ("west", "v2", "tale", 2, "⠁⠁"),
      ("west", "v3", "poem", 3, "⠁⠁⠁⠁"),
    ] {
      _ = post_run(machine, volume, source, (1, 1), day)
      _ = post_checks("pia", volume, [page(1, cells, cells)])
    }

    for (query, cells) in [
      ("machine=west", 6),
      ("source=tale", 3),
      ("volume=v3", 4),
      ("from=2027-02-02T08:00:00Z", 6),
      ("before=2027-02-02T08:00:00Z", 1),
      ("machine=east&source=poem", 0),
    ] {
      expect client("meg").get("/dots?{query}").int_at("checked_cells") == cells
    }
  })
}

test "a machine's totals say which of its wrong cells are the source's" {
  with_server(() => {
    _ = post_run("east", "v1", "tale", (1, 1), 1)
    _ = post_run("west", "v2", "tale", (1, 1), 2)
    _ = post_checks("pia", "v1", [page(1, "⠇⠇", "⠋⠃")])
    expect client("meg").get("/dots?machine=east").int_at("wrong_in_source") == 0

    _ = post_checks("paul", "v2", [page(1, "⠇⠇", "⠋⠇")])
    totals = client("meg").get("/dots?machine=east")
    expect totals.int_at("wrong_cells") == 2 and totals.int_at("wrong_in_source") == 1
    expect totals.int_at("dots.2.missing") == 2 and totals.int_at("dots.2.missing_in_source") == 1
    expect totals.int_at("dots.3.extra_in_source") == 1
  })
}

const pangram: Text = "⠞⠓⠑ ⠟⠥⠊⠉⠅ ⠃⠗⠕⠺⠝ ⠋⠕⠭"
const pangram_without_dot_3: Text = "⠚⠓⠑ ⠛⠡⠊⠉⠁ ⠃⠓⠑⠺⠙ ⠋⠑⠩"

// East's dot 3 fails after page 5 of v2, and is mended by v5. Nobody checks v1, v3, v6 or west's
// v7.
fn post_a_failing_pin() {
  for day in 1..=6 { _ = post_run("east", "v{day}", "tale", (1, 10), day) }
  _ = post_run("west", "v7", "tale", (1, 10), 3)
  _ = post_checks("pia", "v2", [page(5, pangram, pangram), page(8, pangram, pangram_without_dot_3)])
  _ = post_checks("pia", "v4", [page(2, pangram, pangram_without_dot_3)])
  _ = post_checks("pia", "v5", [page(3, pangram, pangram)])
}

test "a manager is told of a failing pin, and when it began and ended" {
  with_server(() => {
    expect client("meg").get("/causes").int_at("causes.size") == 0
    post_a_failing_pin()
    report = client("meg").get("/causes")
    expect report.int_at("causes.size") == 1
    expect report.text_at("causes.0.summary") == "east: failing pin, dot 3 is missing"
    expect report.text_at("causes.0.kind") == "missing_dot" and report.int_at("causes.0.dot") == 3
    expect report.int_at("causes.0.wrong_cells") == 18 and report.int_at("causes.0.chances") == 18
    for (field, volume, number) in [
      ("clear_before", "v2", 5),
      ("first_seen", "v2", 8),
      ("last_seen", "v4", 2),
      ("clear_after", "v5", 3),
    ] {
      expect report.text_at("causes.0.{field}.volume") == volume
      expect report.int_at("causes.0.{field}.page") == number
    }

    expect report.text_at("causes.0.first_seen.embossed_at") == february(2)
    for name in ["east", "pia"] { expect client(name).get("/causes").status() == 403 }
  })
}

// West embosses "fix" for "fox" on page 4 of the poem, and so does east a day later.
fn post_a_transcription_mistake() {
  _ = post_run("east", "p1", "poem", (1, 5), 9)
  _ = post_run("west", "p2", "poem", (1, 5), 8)
  for volume in ["p1", "p2"] { _ = post_checks("paul", volume, [page(4, "⠋⠕⠭", "⠋⠊⠭")]) }
}

test "a manager is told of feed trouble and of a transcription mistake" {
  with_server(() => {
    post_a_transcription_mistake()
    _ = post_run("west", "v1", "tale", (1, 5), 1)
    _ = post_checks("pia", "v1", List.filled_by(3, i => Page {
      page: i + 1,
      expected: [pangram, "⠑⠝⠙"],
      found: [pangram, "   "],
    }))

    report = client("meg").get("/causes")
    expect report.int_at("causes.size") == 2
    expect report.text_at("causes.0.kind") == "paper_feed" and report.int_at("causes.0.line") == 2
    expect report.text_at("causes.1.summary") == "poem: transcription mistake on page 4"
    expect report.json_at("causes.1.machines") == `["east","west"]`
    expect report.json_at("causes.1.cells") == `[{"line":1,"column":2,"expected":"⠕","found":"⠊"}]`
    expect report.text_at("causes.1.first_seen.embossed_at") == february(8)
  })
}

test "a transcription mistake counts all of its cells, and lists the first 20" {
  with_server(() => {
    for machine in ["east", "west"] {
      _ = post_run(machine, machine, "poem", (1, 1), 1)
      _ = post_checks("pia", machine, [page(1, "⠕".repeat(30), "⠊".repeat(30))])
    }

    report = client("meg").get("/causes")
    expect report.int_at("causes.0.wrong_cells") == 30
      and report.int_at("causes.0.cells.size") == 20
    expect report.int_at("causes.0.cells.19.column") == 20
  })
}

test "the unchecked pages between a fault's clear checks are to be inspected" {
  with_server(() => {
    post_a_failing_pin()
    expect to_inspect() == ["v3 1-10", "v4 1-1 3-10", "v2 6-7 9-10", "v5 1-2"]
    expect client("meg").get("/inspections").text_at("volumes.0.reasons.0.cause")
      == "east: failing pin, dot 3 is missing"

    // Pages that another machine has replaced needn't be, and nor need those that are now checked.
    _ = post_run("west", "v3", "tale", (1, 10), 7)
    _ = post_checks("pia", "v4", [page(1, pangram, pangram_without_dot_3)])
    expect to_inspect() == ["v4 3-10", "v2 6-7 9-10", "v5 1-2"]
    for name in ["east", "pia"] { expect client(name).get("/inspections").status() == 403 }
  })
}

test "a reason gives its cause's id, which survives a restart" {
  with_server(() => {
    post_a_failing_pin()
    id = client("meg").get("/causes").text_at("causes.0.id")
    kill()
    start([])
    expect client("meg").get("/inspections").text_at("volumes.0.reasons.0.cause_id") == id
  })
}

test "with no clear check, everything that the machine embossed is to be inspected" {
  with_server(() => {
    for day in 1..=3 { _ = post_run("east", "v{day}", "tale", (1, 3), day) }
    expect to_inspect().is_empty()
    _ = post_checks("pia", "v2", [page(2, pangram, pangram_without_dot_3)])
    expect to_inspect() == ["v1 1-3", "v3 1-3", "v2 1-1 3-3"]
  })
}

test "a fault on two runs with the same time is bounded only by checks beyond both" {
  with_server(() => {
    for (volume, day) in [("v1", 1), ("v2", 2), ("v3", 2), ("v4", 3)] {
      _ = post_run("east", volume, "tale", (1, 10), day)
    }

    // If v3 came first, the pin was failing at the start of that day and at its end.
    _ = post_checks("pia", "v2", [
      page(4, pangram, pangram),
      page(5, pangram, pangram_without_dot_3),
    ])
    _ = post_checks("pia", "v3", [
      page(5, pangram, pangram_without_dot_3),
      page(6, pangram, pangram),
    ])
    expect to_inspect() == ["v1 1-10", "v4 1-10", "v2 1-3 6-10", "v3 1-4 7-10"]

    _ = post_checks("pia", "v1", [page(9, pangram, pangram)])
    _ = post_checks("pia", "v4", [page(2, pangram, pangram)])
    expect to_inspect() == ["v2 1-3 6-10", "v3 1-4 7-10", "v1 10-10", "v4 1-1"]
  })
}

test "a transcription mistake puts that page of every unchecked copy on the list" {
  with_server(() => {
    post_a_transcription_mistake()
    _ = post_run("east", "earlier", "poem", (1, 5), 1)
    _ = post_run("west", "later", "poem", (1, 5), 20)
    _ = post_run("west", "unfinished", "poem", (1, 3), 21)
    _ = post_run("west", "other", "tale", (1, 5), 22)
    expect to_inspect() == ["earlier 4-4", "later 4-4"]
  })
}

test "a volume lists every cause's pages and counts them all, but gives only 20 reasons" {
  with_server(() => {
    for machine in ["east", "west"] {
      _ = post_run(machine, machine, "poem", (1, 21), 1)
      _ = post_checks("pia", machine, List.filled_by(21, at => page(at + 1, "⠕", "⠊")))
    }

    // This machine's fault comes before the source's mistakes.
    _ = post_run("west", "unread", "poem", (1, 21), 2)
    _ = post_run("west", "unread", "poem", (30, 31), 4)
    _ = post_checks("pia", "unread", [page(30, pangram, pangram_without_dot_3)])
    _ = post_run("west", "v1", "tale", (1, 1), 3)
    _ = post_checks("pia", "v1", [page(1, pangram, pangram)])

    expect to_inspect() == ["unread 1-21 31-31"]
    report = client("meg").get("/inspections")
    expect report.int_at("volumes.0.cause_count") == 22
    expect report.int_at("volumes.0.reasons.size") == 20
    expect report.text_at("volumes.0.reasons.0.cause") == "west: failing pin, dot 3 is missing"
    expect report.json_at("volumes.0.reasons.0.pages") == `[{"first":31,"last":31}]`
  })
}

// East embosses v1 to v5, and nobody checks v2 or v4. `found` is given the numbers of a volume, a
// page and a line.
fn post_five_volumes_as(found: fn(Int, Int, Int) -> Text) {
  for day in 1..=5 { _ = post_run("east", "v{day}", "s{day}", (1, 100), day) }
  for day in [1, 3, 5] {
    check_whole_volume("v{day}", (number, line) => found(day, number, line))
  }
}

// `is_spoiled` says which lines were found as `spoiled`. The rest are right.
fn post_five_volumes(spoiled: Text, is_spoiled: fn(Int, Int, Int) -> Bool) {
  post_five_volumes_as((volume, number, line) => {
    if is_spoiled(volume, number, line) { spoiled } else { full_line }
  })
}

// Numbers pages 10, 30, 50, 70 and 90 of v1, v3 and v5 from 1 to 15.
fn among_fifteen(volume: Int, number: Int) -> Int? {
  if number % 20 == 10 { volume / 2 * 5 + number / 20 + 1 } else { none }
}

// Each cause's summary, its wrong cells and its span.
fn listed_causes() -> List<(Text, Int, Text)> {
  shown_causes().map(it => (it.summary, it.wrong_cells, it.span()))
}

const east_dot_3: Text = "east: failing pin, dot 3 is missing"
const east_line_25: Text = "east: paper feed trouble at line 25"

test "a pin that sticks on one page in twenty is one cause, which is still open" {
  with_server(() => {
    post_five_volumes(line_without_dot_3, (volume, number, line) => {
      among_fifteen(volume, number) == line
    })

    expect listed_causes() == [(east_dot_3, 240, "- v1:10 v5:90 -")]
    expect to_inspect() == ["v2 1-100", "v4 1-100"]
  })
}

test "a fault that comes and goes is bounded by ten times its usual gap" {
  with_server(() => {
    post_five_volumes(blank_line, (volume, number, line) => {
      volume == 3 and number is 10 | 15 | 20 | 25 and line == 25
    })

    expect listed_causes() == [(east_line_25, 100, "v1:70 v3:10 v3:25 v3:65")]
    expect to_inspect() == ["v2 1-100"]
  })
}

test "a fault that shows on every page is bounded by the nearest clear ones, each time" {
  with_server(() => {
    post_five_volumes(line_without_dot_3, (volume, number, _) => volume <= 3 and 41 <= number <= 50)
    expect listed_causes() == [
      (east_dot_3, 4_000, "v3:40 v3:41 v3:50 v3:51"),
      (east_dot_3, 4_000, "v1:40 v1:41 v1:50 v1:51"),
    ]
    expect to_inspect().is_empty()
  })
}

fn loses_last_line(volume: Int, number: Int, line: Int) -> Bool {
  among_fifteen(volume, number) is not none and line == 25
}

test "a line that's lost on one page in twenty is feed trouble, which is still open" {
  with_server(() => {
    post_five_volumes(blank_line, loses_last_line)
    expect listed_causes() == [(east_line_25, 375, "- v1:10 v5:90 -")]
    expect to_inspect() == ["v2 1-100", "v4 1-100"]
  })
}

test "a line that's lost on the first page of each volume is feed trouble" {
  with_server(() => {
    post_five_volumes(blank_line, (_, number, line) => number == 1 and line == 25)
    expect listed_causes() == [(east_line_25, 75, "- v1:1 v5:1 -")]
    expect to_inspect() == ["v2 1-100", "v4 1-100"]
  })
}

test "a different line that's lost each time is blamed on no pin and no place" {
  with_server(() => {
    post_five_volumes(blank_line, (volume, number, line) => among_fifteen(volume, number) == line)
    expect listed_causes().is_empty()
  })
}

test "a line that two machines lose on the same pages is blamed on the source alone" {
  with_server(() => {
    post_five_volumes(blank_line, loses_last_line)
    for day in [1, 3, 5] {
      _ = post_run("west", "w{day}", "s{day}", (1, 100), day)
      check_whole_volume("w{day}", (number, line) => {
        if loses_last_line(day, number, line) { blank_line } else { full_line }
      })
    }

    causes = listed_causes()
    expect causes.size == 15 and causes.all(it => it.0.contains("transcription mistake"))
    expect to_inspect().is_empty()
  })
}

test "feed trouble that's back on a volume's last two pages is a second cause" {
  with_server(() => {
    post_five_volumes(blank_line, (volume, number, line) => {
      volume == 3 and number is 11..=15 | 99 | 100 and line == 25
    })

    expect listed_causes() == [
      (east_line_25, 125, "v3:10 v3:11 v3:15 v3:16"),
      (east_line_25, 50, "v3:98 v3:99 v3:100 v5:1"),
    ]
    expect to_inspect() == ["v4 1-100"]
  })
}

test "one earlier page is a cause too, if it lost the same line" {
  earlier_line = each(25, 24)
  with_server(() => {
    post_five_volumes(blank_line, (volume, number, line) => {
      (volume, number, line) == (1, 100, earlier_line)
        or (volume == 3 and number is 11..=15 and line == 25)
    })

    later = (east_line_25, 125, "v3:10 v3:11 v3:15 v3:16")
    if earlier_line == 25 {
      expect listed_causes() == [later, (east_line_25, 25, "v1:99 v1:100 v1:100 v3:1")]
      expect to_inspect() == ["v2 1-100"]
    } else {
      expect listed_causes() == [later]
      expect to_inspect().is_empty()
    }
  })
}

const east_unexplained: Text = "east: many errors that follow no dot or place"

test "many lines, or all, that are lost on one page in twenty are a cause, which is still open" {
  (first_lost, wrong_cells) = each((19, 2_625), (1, 9_375))
  with_server(() => {
    post_five_volumes(blank_line, (volume, number, line) => {
      among_fifteen(volume, number) is not none and line >= first_lost
    })

    expect listed_causes() == [(east_unexplained, wrong_cells, "- v1:10 v5:90 -")]
    expect to_inspect() == ["v2 1-100", "v4 1-100"]
  })
}

test "three pages that each lose three other lines are a cause, but not if they lose two" {
  lost_lines = each(3, 2)
  with_server(() => {
    post_five_volumes(blank_line, (volume, number, line) => {
      number == 10 and 1 <= line - volume / 2 * 3 <= lost_lines
    })

    if lost_lines == 3 {
      expect listed_causes() == [(east_unexplained, 225, "- v1:10 v5:10 -")]
      expect to_inspect() == ["v2 1-100", "v4 1-100"]
    } else {
      expect listed_causes().is_empty()
    }
  })
}

test "two blank pages are no cause" {
  with_server(() => {
    post_five_volumes(blank_line, (volume, number, _) => volume <= 3 and number == 10)
    expect listed_causes().is_empty()
  })
}

test "stray errors don't keep open a cause of ruined pages that come and go" {
  with_server(() => {
    post_five_volumes_as((volume, number, line) => match (volume, number, line) {
      (3, 10 | 15 | 20 | 25, _) => blank_line
      (3, 40 | 60, 1) => full_line.replace("⠞", "⠜")
      _ => full_line
    })

    expect listed_causes() == [(east_unexplained, 2_500, "v1:70 v3:10 v3:25 v3:65")]
    expect to_inspect() == ["v2 1-100"]
  })
}

// Embosses a copy of the tale, and checks its first page alone.
fn post_copy(machine: Str, number: Int, last_line: Text) {
  expect post_run(machine, "c{number}", "tale", (1, 100), number).status() == 201
  lines = List.filled(24, full_line)
  first_page = Page { page: 1, expected: lines + [full_line], found: lines + [last_line] }
  expect post_checks("pia", "c{number}", [first_page]).status() == 201
}

fn post_ten_spoiled_copies() {
  for number in 1..=10 { post_copy("east", number, blank_line) }
  expect listed_causes().is_empty()
}

test "a line that's lost on page 1 of ten copies is feed trouble, once any copy is right" {
  (machine, clear_after) = each(("west", "-"), ("east", "c11:1"))
  with_server(() => {
    post_ten_spoiled_copies()
    post_copy(machine, 11, full_line)
    expect listed_causes() == [(east_line_25, 250, "- c1:1 c10:1 {clear_after}")]
    expect to_inspect().sorted() == List.filled_by(10, at => "c{at + 1} 2-100").sorted()
  })
}

test "a line that two machines lose is the source's, even if a third machine's copy is right" {
  with_server(() => {
    post_ten_spoiled_copies()
    post_copy("west", 11, blank_line)
    post_copy("north", 12, full_line)
    expect listed_causes().map(it => it.0) == ["tale: transcription mistake on page 1"]
    expect to_inspect().is_empty()
  })
}

test "ten blank copies in a row are a cause, though the only good copy has a stray error" {
  with_server(() => {
    (right, blank) = (List.filled(25, full_line), List.filled(25, blank_line))
    stray = [full_line.replace("⠞", "⠿")] + List.filled(24, full_line)
    for number in 1..=11 {
      (machine, found) = if number <= 10 { ("east", blank) } else { ("west", stray) }
      _ = post_run(machine, "c{number}", "tale", (1, 100), number)
      _ = post_checks("pia", "c{number}", [Page { page: 1, expected: right, found }])
    }

    expect listed_causes() == [(east_unexplained, 6_250, "- c1:1 c10:1 -")]
    expect to_inspect().sorted() == List.filled_by(10, at => "c{at + 1} 2-100").sorted()
  })
}

// With so few of each, steps often overlap, reprint a page or share a time.
type Few = Int where 1 <= it <= 3
type Finding = clean | lost_dot | typo

type Step =
  | emboss(is_west: Bool, volume: Few, pages: (Few, Few), day: Few)
  | check(sheet: u8, finding: Finding)
  | withdraw(sheet: u8)

type Steps = List<Step> where it.size <= 24

data ModelSheet {
  machine: Text,
  volume: Text,
  run: Text,
  page: Int,
  day: Int,
  finding: Finding? = none,
}

fn source_of(volume: Str) -> Text {
  if volume == "v3" { "poem" } else { "tale" }
}

fn ModelSheet.came_before(self, other: ModelSheet) -> Bool {
  if @run == other.run { @page < other.page } else { @day < other.day }
}

// Takes a step on the server, and in a plain list of every sheet that was embossed.
fn take_step(edit sheets: List<ModelSheet>, step: Step) {
  match step {
    :emboss(is_west, number, (a, b), day) => {
      (machine, volume) = (if is_west { "west" } else { "east" }, "v{number}")
      (first, last) = (min(a, b), max(a, b))
      reply = post_run(machine, volume, source_of(volume), (first, last), day)
      is_taken =
        sheets.any(it => it.volume == volume and it.day == day and first <= it.page <= last)
      expect (reply.status() == 201) == not is_taken
      if is_taken { return }
      for at in first..=last {
        sheets.push(ModelSheet { machine, volume, run: reply.text_at("run"), page: at, day })
      }
    }
    :check(pick, finding) => {
      at = Int(pick) % sheets.size
      edit sheet = sheets[at]
      found = match finding {
        :clean => pangram
        :lost_dot => pangram_without_dot_3
        :typo => pangram.replace("⠓", "⠛")
      }

      reply = post_checks("pia", sheet.volume, [page(sheet.page, pangram, found, sheet.run)])
      expect reply.status()
        == if sheet.finding is none { 201 } else if sheet.finding == finding { 200 } else { 409 }
      sheet.finding = sheet.finding else finding
    }
    :withdraw(pick) => {
      at = Int(pick) % sheets.size
      edit sheet = sheets[at]
      reply = client("meg").delete("/volumes/{sheet.volume}/runs/{sheet.run}/checks/{sheet.page}")
      expect reply.status() == if sheet.finding is none { 404 } else { 204 }
      sheet.finding = none
    }
  }
}

// Whether two machines made the same mistake in this page of its source.
fn is_mistranscribed(sheet: ModelSheet, sheets: [ModelSheet], finding: Finding) -> Bool {
  ["east", "west"].all(machine => sheets.any(it => {
    it.machine == machine
      and it.finding == finding
      and it.page == sheet.page
      and source_of(it.volume) == source_of(sheet.volume)
  }))
}

// A dead pin may have spoiled any page of its machine, unless a clear check surely came between the
// two. Returns none where the answer depends on how causes are joined.
fn is_to_be_inspected(sheet: ModelSheet, sheets: [ModelSheet]) -> Bool? {
  if sheet.finding is not none { return false }
  if [Finding.lost_dot, Finding.typo].any(it => is_mistranscribed(sheet, sheets, it)) {
    return true
  }

  own = sheets.filter(it => it.machine == sheet.machine and it.finding is not none)
  sightings =
    own.filter(it => it.finding == :lost_dot and not is_mistranscribed(it, sheets, :lost_dot))

  // Six typos could be a machine's fault too.
  if sightings.is_empty() and own.count(it => it.finding == :typo) < 6 { return false }
  is_exposed = sightings.any(seen => not own.any(clear => {
    clear.finding != :lost_dot
      and ((seen.came_before(clear) and clear.came_before(sheet))
        or (sheet.came_before(clear) and clear.came_before(seen)))
  }))

  if is_exposed { true } else { none }
}

test "the reports agree with a plain list of sheets" (steps: Steps) {
  with_server(() => {
    var sheets = List<ModelSheet>()
    for volume in 1..=3 {
      take_step(edit sheets, :emboss(volume == 2, volume, (1, 3), 2))
    }

    for step in steps { take_step(edit sheets, step) }

    dots = client("meg").get("/dots")
    expect dots.int_at("dots.2.should_have") == 9 * sheets.count(it => it.finding is not none)
    expect dots.int_at("dots.2.missing") == 9 * sheets.count(it => it.finding == :lost_dot)
    expect dots.int_at("dots.2.missing_in_source")
      == 9
        * sheets.count(it => it.finding == :lost_dot and is_mistranscribed(it, sheets, :lost_dot))

    listed = shown_volumes()
    expect listed.all(it => it.page_count == it.pages.sum(range => range.last - range.first + 1))
    for sheet in sheets {
      if sheets.any(
        it => it.volume == sheet.volume and it.page == sheet.page and it.day > sheet.day
      ) {
        continue
      }

      status = client("pia").get("/volumes/{sheet.volume}").text_at("pages.{sheet.page - 1}.status")
      expect status
        == if sheet.finding is none {
          "unchecked"
        } else if sheet.finding == :clean {
          "clean"
        } else {
          "faulty"
        }

      is_listed = listed.any(
        it => it.volume == sheet.volume
          and it.pages.any(range => range.first <= sheet.page <= range.last)
      )
      if is_to_be_inspected(sheet, sheets) is some(expected) { expect is_listed == expected }
    }
  })
}

// Everyone works for one publisher and shares its data, so only their roles keep them apart.
fn set_up_publisher(name: Str) -> Customer {
  run = post_run("east", name, "tale", (1, 3), 1).text_at("run")
  spare = post_run("east", name, "tale", (4, 4), 2).text_at("run")
  _ = post_checks("pia", name, [page(1, pangram, pangram_without_dot_3), page(2, "⠁", "⠁")])
  _ = post_checks("pia", name, [Page { page: 3, expected: ["⠁", "⠃"], found: ["⠁", "⠃"] }])
  _ = client("meg").get("/volumes/{name}/runs/{run}/checks/1")
  _ = client("pia").delete("/volumes/{name}/runs/{run}/checks/2")
  _ = client("meg").delete("/volumes/{name}/runs/{spare}")
  _ = post_correction("tale", 1, february(3))
  _ = client("meg").delete("/repairs/{post_repair("feed", february(3)).text_at("repair")}")
  dismissal = "/causes/{client("meg").get("/causes").text_at("causes.0.id")}/dismissal"
  _ = client("meg").post(dismissal, `{"note":"a smudge"}`)
  _ = client("meg").delete(dismissal)
  (meg, pia, east) = (client("meg"), client("pia"), client("east"))
  Customer {
    people: [meg, pia, east],
    refused: [
      (east, "/* except /runs /healthz"),
      (pia, "/* except /checks /volumes/* /healthz"),
      (pia, "DELETE /volumes/:volume/runs/:run"),
      (meg, "POST /* except /repairs /causes/*"),
    ],
  }
}

test "each route refuses the roles that it isn't for" {
  set_time_limit(5m)
  access_test.run(with_server, set_up_publisher, [:shared("/*")])
}

test "no sequence of requests breaks a rule or panics" (seed: request_search.Seed) {
  request_search.run(with_server, seed, set_up_publisher)
}
