// These scenes run the real server on a simulated network, disk and clock.

import server/scenarios { anonymous, kill, start }
import ./clients { client, february, post_run, run_body }

with scenarios

fn with_server(scene: fn()) {
  settings = clients.token_settings()
  scenarios.run(main, settings: settings.map(setting => setting[..]), scene)
}

test "a run is saved once, however often it's posted, and survives a crash" {
  with_server(() => {
    first = post_run("east", "v1", "tale", (1, 10), 1)
    expect first.status() == 201

    kill()
    start([])
    again = post_run("east", "v1", "tale", (1, 10), 1)
    expect again.status() == 200 and again.text_at("run") == first.text_at("run")
  })
}

test "a run can't contradict the volume's other runs" {
  with_server(() => {
    expect post_run("east", "v1", "tale", (1, 10), 1).status() == 201
    expect post_run("east", "v1", "poem", (11, 20), 2).text_at("error") == "other_source"
    expect post_run("west", "v1", "tale", (10, 20), 1).text_at("error") == "run_clash"
    expect post_run("west", "v1", "tale", (11, 20), 1).status() == 201
    expect post_run("west", "v1", "tale", (10, 10), 2).status() == 201
  })
}

test "a run with impossible pages, names or times is refused" {
  with_server(() => {
    for pages in [(0, 5), (6, 5), (1, 2001)] {
      expect post_run("east", "v1", "tale", pages, 1).status() == 400
    }

    for name in ["", "a/b", "a".repeat(101)[..]] {
      expect post_run("east", name, "tale", (1, 1), 1).status() == 400
    }

    for (at, status) in [("2027-03-01T09:06:00Z", 400), ("2027-03-01T09:04:00Z", 201)] {
      expect client("east").post("/runs", run_body("v1", "tale", (1, 1), at)).status() == status
    }
  })
}

test "only a machine posts runs" {
  with_server(() => {
    body = run_body("v1", "tale", (1, 1), february(1))
    expect anonymous().post("/runs", body).status() == 401
    expect client("stranger").post("/runs", body).status() == 401
    for name in ["pia", "meg"] { expect client(name).post("/runs", body).status() == 403 }
  })
}
