// Scenes in which managers record repairs.

import tasks
import server/scenarios { kill, power_loss, start }
import ./clients { client, february, post_correction, post_repair, post_run }
import ./main

with scenarios

fn with_server(scene: fn()) {
  settings = clients.token_settings()
  scenarios.run(main.main, settings: settings.map(setting => setting[..]), scene)
}

fn repair_count() -> Int { client("meg").get("/repairs").int_at("repairs.size") }

fn noted_repair(note: Str) -> Text {
  json.object()
    .put("machine", "east")
    .put("part", "pin_3")
    .put("at", february(5))
    .put("note", note)
    .finish()
}

test "repairs survive a power failure, and are listed earliest first" {
  with_server(() => {
    _ = post_run("east", "v1", "tale", (1, 10), 1)
    later = client("max").post("/repairs", noted_repair("new solenoid"))
    earlier = post_correction("tale", 10, february(4))
    expect later.status() == 201 and earlier.status() == 201

    power_loss()
    start([])
    listed = client("meg").get("/repairs")
    expect listed.int_at("repairs.size") == 2
    expect listed.json_at("repairs.0")
      == json.object()
        .put("repair", earlier.text_at("repair"))
        .put("at", february(4))
        .put("source", "tale")
        .put("page", 10)
        .put("manager", "meg")
        .finish()
    expect listed.json_at("repairs.1")
      == json.object()
        .put("repair", later.text_at("repair"))
        .put("at", february(5))
        .put("machine", "east")
        .put("part", "pin_3")
        .put("note", "new solenoid")
        .put("manager", "max")
        .finish()
  })
}

test "a repeat saves nothing, whatever its note, its manager or its time zone" {
  with_server(() => {
    _ = post_run("east", "v1", "tale", (1, 10), 1)
    id = post_repair("pin_3", february(5)).text_at("repair")
    before = client("meg").get("/repairs").body
    for again in [
      client("max").post("/repairs", noted_repair("again")),
      post_repair("pin_3", "2027-02-05T09:00:00+01:00"),
    ] {
      expect again.status() == 200 and again.text_at("repair") == id
    }

    expect client("meg").get("/repairs").body == before
    expect post_repair("all", february(5)).status() == 201
    expect post_repair("pin_3", february(6)).status() == 201
  })
}

test "a repair of a machine or a page that has no run is refused" {
  with_server(() => {
    _ = post_run("west", "v1", "tale", (3, 10), 1)
    expect post_repair("feed", february(2)).status() == 409
    for (source, number) in [("poem", 3), ("tale", 2), ("tale", 11)] {
      expect post_correction(source, number, february(2)).status() == 409
    }

    expect repair_count() == 0
  })
}

test "a repair with bad fields, a long note or a time in the future is refused" {
  with_server(() => {
    _ = post_run("east", "v1", "tale", (1, 10), 1)
    for fields in [
      `"machine":"east","part":"pin_7"`,
      `"machine":"east","part":"feed","source":"tale","page":1`,
      `"machine":"east","part":"feed","page":1`,
      `"part":"feed","source":"tale","page":1`,
      `"machine":"east"`,
      `"source":"tale"`,
      `"source":"tale","page":0`,
      `"note":"of nothing"`,
    ] {
      body = `{"at":"2027-02-02T08:00:00Z",` + fields + `}`
      expect client("meg").post("/repairs", body).status() == 400
    }

    expect client("meg").post("/repairs", `{"machine":"east","part":"feed"}`).status() == 400
    expect client("meg").post("/repairs", noted_repair("⠿".repeat(501))).status() == 400
    for at in ["yesterday", "2027-03-01T09:06:00Z"] {
      expect post_repair("feed", at).status() == 400
    }

    expect repair_count() == 0

    expect client("meg").post("/repairs", noted_repair("⠿".repeat(500))).status() == 201
    expect post_repair("feed", "2027-03-01T09:04:00Z").status() == 201
  })
}

test "only managers record, read and withdraw repairs" {
  with_server(() => {
    _ = post_run("east", "v1", "tale", (1, 10), 1)
    path = "/repairs/{post_repair("feed", february(2)).text_at("repair")}"
    for name in ["east", "pia"] {
      expect client(name).post("/repairs", noted_repair("mine")).status() == 403
      expect client(name).get("/repairs").status() == 403
      expect client(name).delete(path).status() == 403
    }

    expect client("max").delete(path).status() == 204
    expect client("max").delete(path).status() == 404
    expect repair_count() == 0 and post_repair("feed", february(2)).status() == 201
  })
}

test "a repair that two managers post at once is saved once" {
  with_server(() => {
    _ = post_run("east", "v1", "tale", (1, 10), 1)
    statuses = simulate(only: [], () => tasks.map_index(2, i => {
      client(["meg", "max"][i]).post("/repairs", noted_repair("{i}")).status()
    }))

    expect statuses.sorted() == [200, 201] and repair_count() == 1
  })
}

test "whatever fails, an accepted repair is kept, and a retry doesn't save it twice" {
  with_server(() => {
    _ = post_run("east", "v1", "tale", (1, 10), 1)
    replies = simulate(() => tasks.map_index(2, i => post_repair("feed", february(2 + i))))
    for i, reply in replies {
      status = post_repair("feed", february(2 + i)).status()
      expect status == 200 or (status == 201 and reply.end is not :status(201))
    }

    expect repair_count() == 2
  })
}
