// Scenes of the routes that managers read.

import server/scenarios { kill, start }
import ./clients {
  Page, client, february, page, pangram, pangram_without_dot_3, post_checks, post_run, with_server,
}
import ./replies { to_inspect }
import ./sample_volumes { check_page, emboss, right, with_two_volumes }

with scenarios

test "a dot's missing rate counts only checked cells that should have had it" {
  with_server(() => {
    _ = post_run("east", "v1", "tale", (1, 100), 1)
    expect client("meg").get("/dots").json_at("dots.2.missing_rate") == "null"

    // Four cells should have dot 3, and one lacks it. One of the four others has it.
    _ = post_checks("pia", "v1", [page(1, "⠇⠇⠁⠁", "⠃⠇⠁⠅"), page(2, "⠅⠄ ⠃", "⠅⠄ ⠃")])
    totals = client("meg").get("/dots")
    expect totals.json_at("dots.2")
      == `{"dot":3,"should_have":4,"missing":1,"missing_rate":0.25,"missing_in_source":0,`
        + `"should_lack":4,"extra":1,"extra_rate":0.25,"extra_in_source":0}`
    expect totals.int_at("dots.0.should_have") == 6 and totals.int_at("dots.0.missing") == 0
    expect totals.json_at("dots.5.missing_rate") == "null"
    expect totals.int_at("checked_pages") == 2 and totals.int_at("checked_cells") == 8
    expect totals.int_at("wrong_cells") == 2
    for name in ["east", "pia"] { expect client(name).get("/dots").status() == 403 }
  })
}

test "the totals can be narrowed by machine, source, volume and time of embossing" {
  with_server(() => {
    for (machine, volume, source, day, cells) in [
      ("east", "v1", "tale", 1, "⠁"),
      ("west", "v2", "tale", 2, "⠁⠁"),
      ("west", "v3", "poem", 3, "⠁⠁⠁⠁"),
    ] {
      _ = post_run(machine, volume, source, (1, 1), day)
      _ = post_checks("pia", volume, [page(1, cells, cells)])
    }

    for (query, cells) in [
      ("machine=west", 6),
      ("source=tale", 3),
      ("volume=v3", 4),
      ("from=2027-02-02T08:00:00Z", 6),
      ("before=2027-02-02T08:00:00Z", 1),
      ("machine=east&source=poem", 0),
    ] {
      expect client("meg").get("/dots?{query}").int_at("checked_cells") == cells
    }
  })
}

test "a misspelt or empty filter on the totals is ignored" {
  with_two_volumes(() => {
    emboss("west", "w1", "s3", 1)
    for volume in ["v1", "w1"] { _ = check_page(volume, 1, right) }
    for (query, pages) in [("machine=east", 1), ("machin=east", 2), ("volume=", 2)] {
      expect client("meg").get("/dots?{query}").int_at("checked_pages") == pages
    }
  })
}

test "a machine's totals say which of its wrong cells are the source's" {
  with_server(() => {
    _ = post_run("east", "v1", "tale", (1, 1), 1)
    _ = post_run("west", "v2", "tale", (1, 1), 2)
    _ = post_checks("pia", "v1", [page(1, "⠇⠇", "⠋⠃")])
    expect client("meg").get("/dots?machine=east").int_at("wrong_in_source") == 0

    _ = post_checks("paul", "v2", [page(1, "⠇⠇", "⠋⠇")])
    totals = client("meg").get("/dots?machine=east")
    expect totals.int_at("wrong_cells") == 2 and totals.int_at("wrong_in_source") == 1
    expect totals.int_at("dots.2.missing") == 2 and totals.int_at("dots.2.missing_in_source") == 1
    expect totals.int_at("dots.3.extra_in_source") == 1
  })
}

// East's dot 3 fails after page 5 of v2, and is mended by v5. Nobody checks v1, v3, v6 or west's
// v7.
fn post_a_failing_pin() {
  for day in 1..=6 { _ = post_run("east", "v{day}", "tale", (1, 10), day) }
  _ = post_run("west", "v7", "tale", (1, 10), 3)
  _ = post_checks("pia", "v2", [page(5, pangram, pangram), page(8, pangram, pangram_without_dot_3)])
  _ = post_checks("pia", "v4", [page(2, pangram, pangram_without_dot_3)])
  _ = post_checks("pia", "v5", [page(3, pangram, pangram)])
}

test "a manager is told of a failing pin, and when it began and ended" {
  with_server(() => {
    expect client("meg").get("/causes").int_at("causes.size") == 0
    post_a_failing_pin()
    report = client("meg").get("/causes")
    expect report.int_at("causes.size") == 1
    expect report.text_at("causes.0.summary") == "east: failing pin, dot 3 is missing"
    expect report.text_at("causes.0.kind") == "missing_dot" and report.int_at("causes.0.dot") == 3
    expect report.int_at("causes.0.wrong_cells") == 18 and report.int_at("causes.0.chances") == 18
    for (field, volume, number) in [
      ("clear_before", "v2", 5),
      ("first_seen", "v2", 8),
      ("last_seen", "v4", 2),
      ("clear_after", "v5", 3),
    ] {
      expect report.text_at("causes.0.{field}.volume") == volume
      expect report.int_at("causes.0.{field}.page") == number
    }

    expect report.text_at("causes.0.first_seen.embossed_at") == february(2)
    for name in ["east", "pia"] { expect client(name).get("/causes").status() == 403 }
  })
}

// West embosses "fix" for "fox" on page 4 of the poem, and so does east a day later.
fn post_a_transcription_mistake() {
  _ = post_run("east", "p1", "poem", (1, 5), 9)
  _ = post_run("west", "p2", "poem", (1, 5), 8)
  for volume in ["p1", "p2"] { _ = post_checks("paul", volume, [page(4, "⠋⠕⠭", "⠋⠊⠭")]) }
}

test "a manager is told of feed trouble and of a transcription mistake" {
  with_server(() => {
    post_a_transcription_mistake()
    _ = post_run("west", "v1", "tale", (1, 5), 1)
    _ = post_checks("pia", "v1", List.filled_by(3, i => Page {
      page: i + 1,
      expected: [pangram, "⠑⠝⠙"],
      found: [pangram, "   "],
    }))

    report = client("meg").get("/causes")
    expect report.int_at("causes.size") == 2
    expect report.text_at("causes.0.kind") == "paper_feed" and report.int_at("causes.0.line") == 2
    expect report.text_at("causes.1.summary") == "poem: transcription mistake on page 4"
    expect report.json_at("causes.1.machines") == `["east","west"]`
    expect report.json_at("causes.1.cells") == `[{"line":1,"column":2,"expected":"⠕","found":"⠊"}]`
    expect report.text_at("causes.1.first_seen.embossed_at") == february(8)
  })
}

test "a transcription mistake counts all of its cells, and lists the first 20" {
  with_server(() => {
    for machine in ["east", "west"] {
      _ = post_run(machine, machine, "poem", (1, 1), 1)
      _ = post_checks("pia", machine, [page(1, "⠕".repeat(30), "⠊".repeat(30))])
    }

    report = client("meg").get("/causes")
    expect report.int_at("causes.0.wrong_cells") == 30
      and report.int_at("causes.0.cells.size") == 20
    expect report.int_at("causes.0.cells.19.column") == 20
  })
}

test "the unchecked pages between a fault's clear checks are to be inspected" {
  with_server(() => {
    post_a_failing_pin()
    expect to_inspect() == ["v3 1-10", "v4 1-1 3-10", "v2 6-7 9-10", "v5 1-2"]
    expect client("meg").get("/inspections").text_at("volumes.0.reasons.0.cause")
      == "east: failing pin, dot 3 is missing"

    // Pages that another machine has replaced needn't be, and nor need those that are now checked.
    _ = post_run("west", "v3", "tale", (1, 10), 7)
    _ = post_checks("pia", "v4", [page(1, pangram, pangram_without_dot_3)])
    expect to_inspect() == ["v4 3-10", "v2 6-7 9-10", "v5 1-2"]
    for name in ["east", "pia"] { expect client(name).get("/inspections").status() == 403 }
  })
}

test "a reason gives its cause's id, which survives a restart" {
  with_server(() => {
    post_a_failing_pin()
    id = client("meg").get("/causes").text_at("causes.0.id")
    kill()
    start([])
    expect client("meg").get("/inspections").text_at("volumes.0.reasons.0.cause_id") == id
  })
}

test "with no clear check, everything that the machine embossed is to be inspected" {
  with_server(() => {
    for day in 1..=3 { _ = post_run("east", "v{day}", "tale", (1, 3), day) }
    expect to_inspect().is_empty()
    _ = post_checks("pia", "v2", [page(2, pangram, pangram_without_dot_3)])
    expect to_inspect() == ["v1 1-3", "v3 1-3", "v2 1-1 3-3"]
  })
}

test "a fault on two runs with the same time is bounded only by checks beyond both" {
  with_server(() => {
    for (volume, day) in [("v1", 1), ("v2", 2), ("v3", 2), ("v4", 3)] {
      _ = post_run("east", volume, "tale", (1, 10), day)
    }

    // If v3 came first, the pin was failing at the start of that day and at its end.
    _ = post_checks("pia", "v2", [
      page(4, pangram, pangram),
      page(5, pangram, pangram_without_dot_3),
    ])
    _ = post_checks("pia", "v3", [
      page(5, pangram, pangram_without_dot_3),
      page(6, pangram, pangram),
    ])
    expect to_inspect() == ["v1 1-10", "v4 1-10", "v2 1-3 6-10", "v3 1-4 7-10"]

    _ = post_checks("pia", "v1", [page(9, pangram, pangram)])
    _ = post_checks("pia", "v4", [page(2, pangram, pangram)])
    expect to_inspect() == ["v2 1-3 6-10", "v3 1-4 7-10", "v1 10-10", "v4 1-1"]
  })
}

test "a transcription mistake puts that page of every unchecked copy on the list" {
  with_server(() => {
    post_a_transcription_mistake()
    _ = post_run("east", "earlier", "poem", (1, 5), 1)
    _ = post_run("west", "later", "poem", (1, 5), 20)
    _ = post_run("west", "unfinished", "poem", (1, 3), 21)
    _ = post_run("west", "other", "tale", (1, 5), 22)
    expect to_inspect() == ["earlier 4-4", "later 4-4"]
  })
}

test "a volume lists every cause's pages and counts them all, but gives only 20 reasons" {
  with_server(() => {
    for machine in ["east", "west"] {
      _ = post_run(machine, machine, "poem", (1, 21), 1)
      _ = post_checks("pia", machine, List.filled_by(21, at => page(at + 1, "⠕", "⠊")))
    }

    // This machine's fault comes before the source's mistakes.
    _ = post_run("west", "unread", "poem", (1, 21), 2)
    _ = post_run("west", "unread", "poem", (30, 31), 4)
    _ = post_checks("pia", "unread", [page(30, pangram, pangram_without_dot_3)])
    _ = post_run("west", "v1", "tale", (1, 1), 3)
    _ = post_checks("pia", "v1", [page(1, pangram, pangram)])

    expect to_inspect() == ["unread 1-21 31-31"]
    report = client("meg").get("/inspections")
    expect report.int_at("volumes.0.cause_count") == 22
    expect report.int_at("volumes.0.reasons.size") == 20
    expect report.text_at("volumes.0.reasons.0.cause") == "west: failing pin, dot 3 is missing"
    expect report.json_at("volumes.0.reasons.0.pages") == `[{"first":31,"last":31}]`
  })
}
