// Scenes of the routes for runs and volumes.

import json
import tasks
import server/scenarios { anonymous, kill, start }
import ./clients { client, february, page, post_checks, post_run, run_body, with_server }
import ./replies { page_counts }

with scenarios

test "a run is saved once, however often it's posted, and survives a crash" {
  with_server(() => {
    first = post_run("east", "v1", "tale", (1, 10), 1)
    expect first.status() == 201

    kill()
    start([])
    again = post_run("east", "v1", "tale", (1, 10), 1)
    expect again.status() == 200 and again.text_at("run") == first.text_at("run")
  })
}

test "a run can't contradict the volume's other runs" {
  with_server(() => {
    expect post_run("east", "v1", "tale", (1, 10), 1).status() == 201
    expect post_run("east", "v1", "poem", (11, 20), 2).text_at("error") == "other_source"
    expect post_run("west", "v1", "tale", (10, 20), 1).text_at("error") == "run_clash"
    expect post_run("west", "v1", "tale", (11, 20), 1).status() == 201
    expect post_run("west", "v1", "tale", (10, 10), 2).status() == 201
  })
}

test "a run with impossible pages, names or times is refused" {
  with_server(() => {
    for pages in [(0, 5), (6, 5), (1, 2001)] {
      expect post_run("east", "v1", "tale", pages, 1).status() == 400
    }

    for name in ["", "a/b", "a".repeat(101)[..]] {
      expect post_run("east", name, "tale", (1, 1), 1).status() == 400
    }

    for (at, status) in [("2027-03-01T09:06:00Z", 400), ("2027-03-01T09:04:00Z", 201)] {
      expect client("east").post("/runs", run_body("v1", "tale", (1, 1), at)).status() == status
    }
  })
}

test "only a machine posts runs" {
  with_server(() => {
    body = run_body("v1", "tale", (1, 1), february(1))
    expect anonymous().post("/runs", body).status() == 401
    expect client("stranger").post("/runs", body).status() == 401
    for name in ["pia", "meg"] { expect client(name).post("/runs", body).status() == 403 }
  })
}

test "a page is clean only once its newest sheet has been checked" {
  with_server(() => {
    _ = post_run("east", "v1", "tale", (1, 10), 5)
    expect page_counts("v1") == (0, 0, 10)
    _ = post_checks("pia", "v1", [page(1, "⠇", "⠇"), page(2, "⠇", "⠇"), page(3, "⠇", "⠃")])
    expect page_counts("v1") == (2, 1, 7)

    // A run that's reported late doesn't replace a newer one.
    _ = post_run("west", "v1", "tale", (1, 3), 4)
    expect page_counts("v1") == (2, 1, 7)

    reprint = post_run("west", "v1", "tale", (2, 3), 6).text_at("run")
    expect page_counts("v1") == (1, 0, 9)
    _ = post_checks("pia", "v1", [page(3, "⠇", "⠇", reprint)])
    expect page_counts("v1") == (2, 0, 8)
  })
}

test "a volume shows its runs, and only the pages that were embossed" {
  with_server(() => {
    late = post_run("east", "v1", "tale", (2000, 2000), 2).text_at("run")
    _ = post_run("west", "v1", "tale", (1, 2), 1)
    _ = post_run("west", "v10", "tale", (3, 4), 1)
    shown = client("meg").get("/volumes/v1")
    expect shown.text_at("runs.0.machine") == "west" and shown.int_at("pages.size") == 3
    expect shown.json_at("pages.2")
      == json.object().put("page", 2000).put("run", late).put("status", "unchecked").finish()
    expect client("meg").get("/volumes/v2").status() == 404
    expect client("east").get("/volumes/v1").status() == 403
  })
}

test "a manager withdraws a mistaken run, unless it has checks" {
  with_server(() => {
    path = "/volumes/v1/runs/{post_run("east", "v1", "tale", (1, 2), 1).text_at("run")}"
    _ = post_checks("pia", "v1", [page(1, "⠁", "⠁")])
    expect client("meg").delete(path).text_at("error") == "run_has_checks"
    expect client("meg").delete("{path}/checks/1").status() == 204
    for name in ["east", "pia"] { expect client(name).delete(path).status() == 403 }
    expect client("meg").delete(path).status() == 204
    expect client("meg").get("/volumes/v1").status() == 404
    expect post_run("east", "v1", "poem", (1, 2), 1).status() == 201
  })
}

test "a run can't be withdrawn and checked at the same time" {
  with_server(() => {
    path = "/volumes/v1/runs/{post_run("east", "v1", "tale", (1, 2), 1).text_at("run")}"
    statuses = simulate(only: [], () => tasks.map_index(2, i => {
      if i == 0 { return client("meg").delete(path).status() }
      post_checks("pia", "v1", [page(1, "⠁", "⠁")]).status()
    }))

    expect statuses == [204, 409] or statuses == [409, 201]
  })
}
