// Scenes in which managers dismiss causes.

import json
import tasks
import server/scenarios { Reply, power_loss, start }
import ./clients { blank_line, client, full_line, page, post_checks, post_repair, with_server }
import ./sample_volumes {
  all_four, check_page, emboss, january, post_feed_trouble, repair_between_volumes, right,
  with_two_volumes, without_line_25,
}
import ./replies { ShownCause, only_cause, shown_causes, to_inspect }

with scenarios

fn path_of(id: Str) -> Text { "/causes/{id}/dismissal" }

fn post_dismissal(id: Str, manager: Str = "meg", note: Str? = none) -> Reply {
  body = if note is some(text) { json.object().put("note", text).finish() } else { "" }
  client(manager).post(path_of(id), body)
}

test "a dismissed cause lists nothing, until there's new evidence for it" {
  with_server(() => {
    post_feed_trouble()
    found = only_cause()
    dismissed = ShownCause { ..found, status: "dismissed", dismissed_by: "meg" }
    expect post_dismissal(found.id).status() == 201
    expect only_cause() == dismissed and to_inspect().is_empty()

    _ = check_page("v3", 1, right)
    expect only_cause() == dismissed and to_inspect().is_empty()
    power_loss()
    start([])
    expect only_cause() == dismissed and to_inspect().is_empty()

    relapse = check_page("v5", 1, without_line_25)
    expect only_cause().id != found.id and only_cause().status == "open"
    expect only_cause().dismissed_by is none
    expect to_inspect() == ["v2 1-100", "v4 1-100", "v3 2-100", "v5 2-100"]
    expect post_dismissal(found.id).status() == 404

    expect client("pia").delete(relapse).status() == 204
    expect only_cause() == dismissed and to_inspect().is_empty()
  })
}

test "another cause still lists its own pages, until it's over and then repaired" {
  with_server(() => {
    post_feed_trouble(last_page_lacks_dot_3: true)
    [feed, pin] = shown_causes() else panic("there are two causes")
    expect (feed.kind, pin.kind) == ("paper_feed", "missing_dot")
    expect post_dismissal(feed.id).status() == 201 and to_inspect() == all_four
    report = client("meg").get("/inspections")
    for at in 0..4 {
      expect report.int_at("volumes.{at}.cause_count") == 1
      expect report.int_at("volumes.{at}.reasons.size") == 1
      expect report.text_at("volumes.{at}.reasons.0.cause_id") == pin.id
    }

    _ = check_page("v3", 1, right)
    expect shown_causes()[1].status == "over" and to_inspect() == ["v2 1-100"]
    _ = post_repair("pin_3", january(4, "07:00"))
    expect shown_causes()[1].status == "over" and to_inspect() == ["v2 1-100"]
    _ = post_repair("pin_3", january(2, "07:00"))
    expect shown_causes()[1].status == "repaired" and to_inspect().is_empty()
  })
}

// Page 1 of three copies is mistranscribed, and the third is unchecked. Returns the cause's id.
fn post_a_typo() -> Text {
  for day, machine in ["east", "west", "north"] { emboss(machine, machine, "tale", day + 1) }
  for volume in ["east", "west"] { _ = post_checks("pia", volume, [page(1, "⠕", "⠊")]) }
  only_cause().id
}

test "a dismissal keeps its first manager and note, until a manager undoes it" {
  with_server(() => {
    id = post_a_typo()
    for name in ["east", "pia"] { expect post_dismissal(id, name).status() == 403 }
    expect post_dismissal(id, "max", "⠿".repeat(501)).status() == 400
    expect post_dismissal("nothing").status() == 404 and to_inspect() == ["north 1-1"]

    expect post_dismissal(id, "max", "⠿".repeat(500)).status() == 201
    expect post_dismissal(id, "meg", "again").status() == 200
    expect only_cause().dismissed_by == "max" and only_cause().note == "⠿".repeat(500)
    expect to_inspect().is_empty()

    for name in ["east", "pia"] { expect client(name).delete(path_of(id)).status() == 403 }
    expect client("meg").delete(path_of(id)).status() == 204
    expect client("meg").delete(path_of(id)).status() == 404
    expect only_cause().status == "open" and only_cause().note is none
    expect to_inspect() == ["north 1-1"]
  })
}

test "a dismissal can be undone while its cause has another id" {
  with_server(() => {
    id = post_a_typo()
    _ = post_dismissal(id)
    run = post_checks("pia", "north", [page(1, "⠕", "⠊")]).text_at("pages.0.run")
    expect client("meg").delete(path_of(id)).status() == 204
    _ = client("pia").delete("/volumes/north/runs/{run}/checks/1")
    expect only_cause().id == id and only_cause().status == "open"
  })
}

test "of two managers who dismiss a cause at once, the first is kept" {
  with_server(() => {
    (id, managers) = (post_a_typo(), ["meg", "max"])
    statuses =
      simulate(only: [], () => tasks.map_index(2, i => post_dismissal(id, managers[i]).status()))
    expect statuses.sorted() == [200, 201]
    expect only_cause().dismissed_by == managers[if statuses[0] == 201 { 0 } else { 1 }]
  })
}

test "a dismissal doesn't hide evidence that comes in at the same time" {
  with_server(() => {
    id = post_a_typo()
    emboss("east", "unread", "tale", 4)
    statuses = simulate(only: [], () => tasks.map_index(2, i => {
      if i == 0 { return post_dismissal(id).status() }
      post_checks("pia", "north", [page(1, "⠕", "⠊")]).status()
    }))

    expect statuses == [201, 201] or statuses == [404, 201]
    expect only_cause().status == "open" and to_inspect() == ["unread 1-1"]
  })
}

test "whatever fails, an accepted dismissal is kept" {
  with_server(() => {
    id = post_a_typo()
    reply = simulate(() => post_dismissal(id))
    was_saved = only_cause().status == "dismissed"
    expect was_saved or reply.end is not :status(201)
    expect post_dismissal(id).status() == if was_saved { 200 } else { 201 }
  })
}

test "a dismissed cause still shows its confirmed repair" {
  with_two_volumes(() => {
    clients.check_whole_volume("v1", (page, line) => {
      if page % 20 == 10 and line == 25 { blank_line } else { full_line }
    })

    _ = check_page("v2", 1, right)
    repair_between_volumes("feed")
    expect post_dismissal(only_cause().id).status() == 201
    expect only_cause().status == "dismissed" and only_cause().repaired_at == january(2, "07:00")
  })
}
