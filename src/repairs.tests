// Scenes in which managers record repairs.

import tasks
import server/scenarios { kill, power_loss, start }
import ./clients { client, february, post_correction, post_repair, post_run, with_server }
import ./sample_volumes {
  all_four, check_page, emboss, january, post_feed_trouble, right, without_line_25,
}
import ./replies { ShownCause, only_cause, to_inspect }

with scenarios

fn repair_count() -> Int { client("meg").get("/repairs").int_at("repairs.size") }

fn noted_repair(note: Str) -> Text {
  json.object()
    .put("machine", "east")
    .put("part", "pin_3")
    .put("at", february(5))
    .put("note", note)
    .finish()
}

test "repairs survive a power failure, and are listed earliest first" {
  with_server(() => {
    _ = post_run("east", "v1", "tale", (1, 10), 1)
    later = client("max").post("/repairs", noted_repair("new solenoid"))
    earlier = post_correction("tale", 10, february(4))
    expect later.status() == 201 and earlier.status() == 201

    power_loss()
    start([])
    listed = client("meg").get("/repairs")
    expect listed.int_at("repairs.size") == 2
    expect listed.json_at("repairs.0")
      == json.object()
        .put("repair", earlier.text_at("repair"))
        .put("at", february(4))
        .put("source", "tale")
        .put("page", 10)
        .put("manager", "meg")
        .finish()
    expect listed.json_at("repairs.1")
      == json.object()
        .put("repair", later.text_at("repair"))
        .put("at", february(5))
        .put("machine", "east")
        .put("part", "pin_3")
        .put("note", "new solenoid")
        .put("manager", "max")
        .finish()
  })
}

test "a repeat saves nothing, whatever its note, its manager or its time zone" {
  with_server(() => {
    _ = post_run("east", "v1", "tale", (1, 10), 1)
    id = post_repair("pin_3", february(5)).text_at("repair")
    before = client("meg").get("/repairs").body
    for again in [
      client("max").post("/repairs", noted_repair("again")),
      post_repair("pin_3", "2027-02-05T09:00:00+01:00"),
    ] {
      expect again.status() == 200 and again.text_at("repair") == id
    }

    expect client("meg").get("/repairs").body == before
    expect post_repair("all", february(5)).status() == 201
    expect post_repair("pin_3", february(6)).status() == 201
  })
}

test "a repair of a machine or a page that has no run is refused" {
  with_server(() => {
    _ = post_run("west", "v1", "tale", (3, 10), 1)
    expect post_repair("feed", february(2)).status() == 409
    for (source, number) in [("poem", 3), ("tale", 2), ("tale", 11)] {
      expect post_correction(source, number, february(2)).status() == 409
    }

    expect repair_count() == 0
  })
}

test "a repair with bad fields, a long note or a time in the future is refused" {
  with_server(() => {
    _ = post_run("east", "v1", "tale", (1, 10), 1)
    for fields in [
      `"machine":"east","part":"pin_7"`,
      `"machine":"east","part":"feed","source":"tale","page":1`,
      `"machine":"east","part":"feed","page":1`,
      `"part":"feed","source":"tale","page":1`,
      `"machine":"east"`,
      `"source":"tale"`,
      `"source":"tale","page":0`,
      `"note":"of nothing"`,
    ] {
      body = `{"at":"2027-02-02T08:00:00Z",` + fields + `}`
      expect client("meg").post("/repairs", body).status() == 400
    }

    expect client("meg").post("/repairs", `{"machine":"east","part":"feed"}`).status() == 400
    expect client("meg").post("/repairs", noted_repair("⠿".repeat(501))).status() == 400
    for at in ["yesterday", "2027-03-01T09:06:00Z"] {
      expect post_repair("feed", at).status() == 400
    }

    expect repair_count() == 0

    expect client("meg").post("/repairs", noted_repair("⠿".repeat(500))).status() == 201
    expect post_repair("feed", "2027-03-01T09:04:00Z").status() == 201
  })
}

test "only managers record, read and withdraw repairs" {
  with_server(() => {
    _ = post_run("east", "v1", "tale", (1, 10), 1)
    path = "/repairs/{post_repair("feed", february(2)).text_at("repair")}"
    for name in ["east", "pia"] {
      expect client(name).post("/repairs", noted_repair("mine")).status() == 403
      expect client(name).get("/repairs").status() == 403
      expect client(name).delete(path).status() == 403
    }

    expect client("max").delete(path).status() == 204
    expect client("max").delete(path).status() == 404
    expect repair_count() == 0 and post_repair("feed", february(2)).status() == 201
  })
}

test "a repair that two managers post at once is saved once" {
  with_server(() => {
    _ = post_run("east", "v1", "tale", (1, 10), 1)
    statuses = simulate(only: [], () => tasks.map_index(2, i => {
      client(["meg", "max"][i]).post("/repairs", noted_repair("{i}")).status()
    }))

    expect statuses.sorted() == [200, 201] and repair_count() == 1
  })
}

test "whatever fails, an accepted repair is kept, and a retry doesn't save it twice" {
  with_server(() => {
    _ = post_run("east", "v1", "tale", (1, 10), 1)
    replies = simulate(() => tasks.map_index(2, i => post_repair("feed", february(2 + i))))
    for i, reply in replies {
      status = post_repair("feed", february(2 + i)).status()
      expect status == 200 or (status == 201 and reply.end is not :status(201))
    }

    expect repair_count() == 2
  })
}

// Returns the repair's id.
fn confirm_a_repair_on_january_3() -> Text {
  post_feed_trouble()
  found = only_cause()
  expect (found.kind, found.wrong_cells, found.status) == ("paper_feed", 125, "open")
  expect found.failed_repairs.is_empty() and to_inspect() == all_four

  id = post_repair("feed", january(3)).text_at("repair")
  expect only_cause() == ShownCause { ..found, status: "awaiting_check" }
  expect to_inspect() == all_four

  _ = check_page("v3", 1, right)
  expect only_cause() == ShownCause { ..found, status: "repaired", repaired_at: january(3) }
  expect only_cause().clear_after is none and to_inspect() == ["v2 1-100"]
  id
}

test "one check confirms a repair, which takes later pages off the list until it's withdrawn" {
  with_server(() => {
    id = confirm_a_repair_on_january_3()
    expect client("meg").get("/volumes/v4").int_at("unchecked_pages") == 100

    expect client("meg").delete("/repairs/{id}").status() == 204
    expect only_cause().status == "open"
    expect to_inspect() == ["v2 1-100", "v4 1-100", "v5 1-100", "v3 2-100"]
  })
}

test "a confirmed repair has failed once the fault is seen again" {
  with_server(() => {
    _ = confirm_a_repair_on_january_3()
    old_id = only_cause().id
    _ = check_page("v5", 1, without_line_25)
    found = only_cause()
    expect found.wrong_cells == 150 and found.id != old_id and found.status == "open"
    expect found.repaired_at is none and found.failed_repairs == [january(3)]
    expect to_inspect() == ["v2 1-100", "v4 1-100", "v3 2-100", "v5 2-100"]
  })
}

test "a repair needs the right part, and a later check that could have shown the fault" {
  with_server(() => {
    post_feed_trouble()
    _ = check_page("v3", 1, right)
    _ = post_repair("pin_3", january(3))
    expect only_cause().status == "open"
    _ = post_repair("feed", january(3, "08:01"))
    expect only_cause().status == "awaiting_check"
    _ = check_page("v4", 1, copy right[..24])
    expect only_cause().status == "awaiting_check"

    _ = check_page("v4", 2, right)
    expect only_cause().status == "repaired" and to_inspect() == ["v2 1-100", "v3 2-100"]
  })
}

test "a check after two repairs confirms only the second" {
  with_server(() => {
    post_feed_trouble()
    _ = post_repair("feed", january(2, "07:00"))
    _ = post_repair("all", january(4, "07:00"))
    _ = check_page("v5", 1, right)
    expect only_cause().repaired_at == january(4, "07:00")
      and only_cause().failed_repairs.is_empty()
    expect to_inspect() == ["v2 1-100", "v3 1-100"]
    expect post_repair("feed", january(2, "07:00")).status() == 200 and repair_count() == 2
  })
}

test "a corrected page comes off the list, until a later copy has the same mistake" {
  with_server(() => {
    for day in 1..=6 {
      emboss(if day == 2 { "west" } else { "east" }, "c{day}", "tale", day)
    }

    var mistyped = copy right
    mistyped[0] = mistyped[0].replace("⠞", "⠜")
    for volume in ["c1", "c2"] { _ = check_page(volume, 7, mistyped) }
    expect to_inspect() == ["c3 7-7", "c4 7-7", "c5 7-7", "c6 7-7"]

    _ = post_correction("tale", 7, january(4, "07:00"))
    expect only_cause().status == "awaiting_check" and to_inspect().size == 4
    _ = check_page("c5", 7, right)
    expect only_cause().status == "repaired" and to_inspect() == ["c3 7-7"]

    _ = check_page("c4", 7, mistyped)
    expect only_cause().status == "open" and only_cause().failed_repairs == [january(4, "07:00")]
    expect to_inspect() == ["c3 7-7", "c6 7-7"]
  })
}
