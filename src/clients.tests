// The server that the scenes share, its callers, and the requests that they send.

import json { Json }
import server/scenarios { Reply, TestClient, as_user }
import ./main

fn token_of(name: Str) -> Text { "token-of-{name}-for-tests" }

fn token_list(names: [Str]) -> Text { names.map(name => "{name}:{token_of(name)}").join(",") }

// The machines are east, west and north, the proofreaders pia and paul, and the managers meg and
// max.
pub fn with_server(scene: fn()) {
  settings = [
    "MACHINE_TOKENS={token_list(["east", "west", "north"])}",
    "PROOFREADER_TOKENS={token_list(["pia", "paul"])}",
    "MANAGER_TOKENS={token_list(["meg", "max"])}",
  ]
  scenarios.run(main.main, settings: settings.map(setting => setting[..]), scene)
}

pub fn client(name: Str) -> TestClient {
  as_user(name).with_header("authorization", "Bearer {token_of(name)}")
}

// A day of the month before the scenes begin, as the server writes it.
pub fn february(day: Int) -> Text { "2027-02-{day.zero_pad(2)}T08:00:00.000Z" }

pub fn run_body(volume: Str, source: Str, pages: (Int, Int), at: Str) -> Text {
  json.object()
    .put("volume", volume)
    .put("source", source)
    .put("first_page", pages.0)
    .put("last_page", pages.1)
    .put("embossed_at", at)
    .finish()
}

pub fn post_run(machine: Str, volume: Str, source: Str, pages: (Int, Int), day: Int) -> Reply {
  client(machine).post("/runs", run_body(volume, source, pages, february(day)))
}

pub data Page is Json { page: Int, run: Text? = none, expected: List<Text>, found: List<Text> }

// A page of one line.
pub fn page(number: Int, expected: Text, found: Text, run: Text? = none) -> Page {
  Page { page: number, run, expected: [expected], found: [found] }
}

pub fn post_checks(proofreader: Str, volume: Str, pages: List<Page>) -> Reply {
  client(proofreader)
    .post("/checks", json.object().put("volume", volume).put("pages", pages).finish())
}

// Meg records a repair of one of east's parts.
pub fn post_repair(part: Str, at: Str) -> Reply {
  client("meg")
    .post("/repairs", json.object().put("machine", "east").put("part", part).put("at", at).finish())
}

// Meg records the correction of a source's page.
pub fn post_correction(source: Str, number: Int, at: Str) -> Reply {
  client("meg").post(
    "/repairs",
    json.object().put("source", source).put("page", number).put("at", at).finish(),
  )
}

pub const pangram: Text = "⠞⠓⠑ ⠟⠥⠊⠉⠅ ⠃⠗⠕⠺⠝ ⠋⠕⠭"
pub const pangram_without_dot_3: Text = "⠚⠓⠑ ⠛⠡⠊⠉⠁ ⠃⠓⠑⠺⠙ ⠋⠑⠩"
pub const full_line: Text = "⠞⠓⠑ ⠟⠥⠊⠉⠅ ⠃⠗⠕⠺⠝ ⠋⠕⠭ ⠚⠥⠍⠏⠎ ⠕⠧⠑⠗"
pub const line_without_dot_3: Text = "⠚⠓⠑ ⠛⠡⠊⠉⠁ ⠃⠓⠑⠺⠙ ⠋⠑⠩ ⠚⠡⠉⠋⠊ ⠑⠣⠑⠓"
pub const blank_line: Text = " ".repeat(30)

// Checks 100 pages of 25 full lines. `found` is given the numbers of a page and a line.
pub fn check_whole_volume(volume: Str, found: fn(Int, Int) -> Text) {
  pages = List.filled_by(100, at => Page {
    page: at + 1,
    expected: List.filled(25, full_line),
    found: List.filled_by(25, line => found(at + 1, line + 1)),
  })

  expect post_checks("pia", volume, pages).status() == 201
}
