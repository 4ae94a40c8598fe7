// Scenes of the routes for checks. reprints.tests has those of reprints that name no run.

import tasks
import server/scenarios { Reply }
import ./clients { Page, client, page, post_checks, post_run, with_server }
import ./replies { page_counts }
import ./sample_volumes { right, with_two_volumes }

with scenarios

test "a check that's posted again is saved once, and one that differs is refused" {
  with_server(() => {
    _ = post_run("east", "v1", "tale", (1, 10), 1)
    first = post_checks("pia", "v1", [page(1, "⠇⠇", "⠃⠇")])
    expect first.status() == 201 and first.int_at("pages.0.wrong_cells") == 1
    expect post_checks("pia", "v1", [page(1, "⠇⠇", "⠃⠇")]).status() == 200
    for name in ["pia", "paul"] {
      expect post_checks(name, "v1", [page(1, "⠇⠇", "⠇⠇")]).text_at("error") == "already_checked"
    }
  })
}

test "if one page of a post is refused, none is saved" {
  with_server(() => {
    _ = post_run("east", "v1", "tale", (1, 10), 1)
    good = page(1, "⠁", "⠁")
    expect post_checks("pia", "v1", [good, page(11, "⠁", "⠁")]).text_at("error") == "not_embossed"
    expect post_checks("pia", "v1", [good, page(1, "⠁", "⠃")]).text_at("error") == "already_checked"
    expect post_checks("pia", "v1", [good, page(2, "⠁", "a")]).text_at("message")
      == "page 2: line 1, column 1 isn't six-dot braille"
    expect post_checks("pia", "v2", [good]).text_at("error") == "not_embossed"
    expect post_checks("pia", "v1", []).status() == 400
    for name in ["east", "meg"] { expect post_checks(name, "v1", [good]).status() == 403 }
    expect post_checks("pia", "v1", [good]).status() == 201
  })
}

test "a check of a reprinted page has to name its run while the earlier sheet is unchecked" {
  with_server(() => {
    original = post_run("east", "v1", "tale", (1, 10), 1).text_at("run")
    reprint = post_run("west", "v1", "tale", (3, 3), 2).text_at("run")
    expect post_checks("pia", "v1", [page(3, "⠁", "⠁")]).text_at("error") == "run_needed"
    expect post_checks("pia", "v1", [page(4, "⠁", "⠁", reprint)]).text_at("error") == "not_embossed"
    for run in [original, reprint] {
      expect post_checks("pia", "v1", [page(3, "⠁", "⠁", run)]).text_at("pages.0.run") == run
    }
  })
}

test "of two proofreaders who post the same sheet at once, one is refused" {
  with_server(() => {
    _ = post_run("east", "v1", "tale", (1, 10), 1)
    statuses = simulate(only: [], () => tasks.map_index(2, i => {
      post_checks(["pia", "paul"][i], "v1", [page(1, "⠇", ["⠇", "⠃"][i])]).status()
    }))

    expect statuses.sorted() == [201, 409]
  })
}

fn post_two_pages(i: Int) -> Reply {
  post_checks("pia", "v1", [page(2 * i + 1, "⠇", "⠃"), page(2 * i + 2, "⠇", "⠃")])
}

test "whatever fails, an accepted check is kept, and a retry doesn't count it twice" {
  with_server(() => {
    _ = post_run("east", "v1", "tale", (1, 10), 1)
    replies = simulate(() => tasks.map_index(2, i => post_two_pages(i)))
    shown = client("pia").get("/volumes/v1")
    for i, reply in replies {
      status = shown.text_at("pages.{2 * i}.status")
      expect shown.text_at("pages.{2 * i + 1}.status") == status
      if reply.end is :status(201) { expect status == "faulty" }
    }

    for i in 0..2 { expect post_two_pages(i).status() is 200 | 201 }
    expect page_counts("v1") == (0, 4, 6)
  })
}

test "a mistaken check is withdrawn by its author or a manager, and can then be posted again" {
  with_server(() => {
    run = post_run("east", "v1", "tale", (1, 2), 1).text_at("run")
    path = "/volumes/v1/runs/{run}/checks/2"
    for withdrawer in ["pia", "meg"] {
      expect post_checks("pia", "v1", [page(2, "⠁⠇", "⠁⠃")]).status() == 201
      shown = client("paul").get(path)
      expect shown.text_at("proofreader") == "pia" and shown.int_at("wrong.size") == 1
      expect shown.json_at("wrong.0") == `{"line":1,"column":2,"expected":"⠇","found":"⠃"}`

      for name in ["paul", "east"] { expect client(name).delete(path).status() == 403 }
      expect client(withdrawer).delete(path).status() == 204
      expect client(withdrawer).delete(path).status() == 404
      expect page_counts("v1") == (0, 0, 2)
    }
  })
}

test "two proofreaders' identical findings are one check, which is the first one's" {
  with_two_volumes(() => {
    pages: List<Page> = [Page { page: 1, expected: right, found: right }]
    first = post_checks("pia", "v2", pages)
    expect first.status() == 201 and post_checks("paul", "v2", pages).status() == 200

    path = "/volumes/v2/runs/{first.text_at("pages.0.run")}/checks/1"
    expect client("paul").get(path).text_at("proofreader") == "pia"
    expect client("paul").delete(path).status() == 403
      and client("pia").delete(path).status() == 204
    expect page_counts("v2") == (0, 0, 100)
  })
}
