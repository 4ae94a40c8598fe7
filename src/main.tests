// Tests of all the routes together. Like every scene, they run the real server on a simulated
// network, disk and clock.

import server/access_test { Customer }
import server/request_search
import server/scenarios { anonymous }
import ./clients {
  Page, client, february, page, pangram, pangram_without_dot_3, post_checks, post_correction,
  post_repair, post_run, with_server,
}

with scenarios

// Everyone works for one publisher and shares its data, so only their roles keep them apart.
fn set_up_publisher(name: Str) -> Customer {
  run = post_run("east", name, "tale", (1, 3), 1).text_at("run")
  spare = post_run("east", name, "tale", (4, 4), 2).text_at("run")
  _ = post_checks("pia", name, [page(1, pangram, pangram_without_dot_3), page(2, "⠁", "⠁")])
  _ = post_checks("pia", name, [Page { page: 3, expected: ["⠁", "⠃"], found: ["⠁", "⠃"] }])
  _ = client("meg").get("/volumes/{name}/runs/{run}/checks/1")
  _ = client("pia").delete("/volumes/{name}/runs/{run}/checks/2")
  _ = client("meg").delete("/volumes/{name}/runs/{spare}")
  _ = post_correction("tale", 1, february(3))
  _ = client("meg").delete("/repairs/{post_repair("feed", february(3)).text_at("repair")}")
  dismissal = "/causes/{client("meg").get("/causes").text_at("causes.0.id")}/dismissal"
  _ = client("meg").post(dismissal, `{"note":"a smudge"}`)
  _ = client("meg").delete(dismissal)
  (meg, pia, east) = (client("meg"), client("pia"), client("east"))
  Customer {
    people: [meg, pia, east],
    refused: [
      (east, "/* except /runs /healthz"),
      (pia, "/* except /checks /volumes/* /healthz"),
      (pia, "DELETE /volumes/:volume/runs/:run"),
      (meg, "POST /* except /repairs /causes/*"),
    ],
  }
}

test "each route refuses the roles that it isn't for" {
  set_time_limit(5m)
  access_test.run(with_server, set_up_publisher, [:shared("/*")])
}

test "no sequence of requests breaks a rule or panics" (seed: request_search.Seed) {
  request_search.run(with_server, seed, set_up_publisher)
}

test "the health check needs no token" {
  with_server(() => { expect anonymous().get("/healthz").status() == 200 })
}
